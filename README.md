# Pull a Peg

A capture game for the terminal. A rubber band surrounds red pegs (capital letters) and blue ones (small letters). On your turn, pull one of yours that the band touches, and score the area that it sweeps as it snaps in. Or spend one of your two shifts to move an inner peg, of either color, to any dot. When no area is left, the higher score wins.

```
9         [n]-----[A]-____                          In the band: 57 of 57
      _-''                '''''-----____
8 [o]' .   .   .   .   .   .   .   .   .'''.'-[p]   Red: 0  (2 shifts left)
   |                                           |      A    1
7 [q]  .   .   .   .   r   .   .   .   s   .   |      C    2
    \                                          |      H    6  exposes F
6    \ .   .   .   B   .   .   t   .   .   u  [C]     I  4.5  exposes G v
       \                                      /
5       \  .   .   .   .   .   .   .   D   ./       Blue: 0  (2 shifts left)
         \                                 /          n    1
4         \.   .   E   .   .   .   F   .  /           o    1
           \                            /             p  6.5  exposes s
3            \ v   .   G   .   .  _.__[H]             q  1.5
              \       ____----''''
2             [I]-''''

1
   1   2   3   4   5   6   7   8   9  10  11  12
Red to move: pull A C H I, or shift.
```

## Playing

Build it with `stet build`, and then:

    tmp/main                          # you're Red, against the computer
    tmp/main --board 11               # the board above
    tmp/main --blue human             # two people
    tmp/main --red hard --blue human  # the computer moves first
    tmp/main --pegs 13 --shifts 3     # more pegs and shifts for each side

Each color is played by `human`, or by the computer at `easy` (takes the biggest prize), `normal` (looks 4 turns ahead) or `hard` (10 turns).

| Type | To |
|-|-|
| `pull H`, or just `h` | pull a peg |
| `shift F 9 5` | move an inner peg to column 9, row 5 |
| `pass` | give up your turn, if you have nothing to pull |
| `peek H`, `peek shift F 9 5` | see the board that a move would leave |
| `hint`, `undo`, `show`, `help`, `quit` | do what they say |

## What's proved, and what's tested

Proved, for every position and every call that returns:
- The band is the convex hull of the remaining pegs, and no two pegs share a hole or a letter.
- While area remains, you can pull exactly those pegs of yours that the band touches, straight stretches included. You can pass exactly when there are none, and your rival then has a pull.
- A pull removes only that peg, and scores the area that the band loses, which is the prize worked out for it beforehand. Both scores plus the area still enclosed equal the starting area.
- A shift moves only one inner peg, to a free hole strictly inside the band. It costs one shift, and changes neither the band nor the scores.
- A refused move changes nothing.

Only tested:
- That the formula for the band's area is right, and that a prize is never negative. It uses whole numbers of half squares, and is compared with a count of holes by Pick's theorem.
- That games end, that wrapping the band ends, and that nothing panics.
- The diagram, the commands, undo, the automatic pass and the deal. test/referee.py plays the built program, and checks the pegs, prizes and scores on each diagram with geometry of its own.
- The computer's search, against a plain minimax, and its levels, against each other. Each move that it makes is checked at run time by the same rules as yours.
