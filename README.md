# Pull a Peg

A capture game for the terminal. A rubber band surrounds red pegs (capital letters) and blue ones (small letters). On your turn, pull one of yours that the band touches, and score the area that it sweeps as it snaps in. Or spend one of your two shifts to move an inner peg, of either color, to any dot. When no area is left, the higher score wins.

```
9         [n]-----[A]-____                          In the band: 57 of 57
      _-''                '''''-----____
8 [o]' .   .   .   .   .   .   .   .   .'''.'-[p]   Red: 0  (2 shifts left)
   |                                           |      A    1
7 [q]  .   .   .   .   r   .   .   .   s   .   |      C    2
    \                                          |      H    6  exposes F
6    \ .   .   .   B   .   .   t   .   .   u  [C]     I  4.5  exposes G v
       \                                      /
5       \  .   .   .   .   .   .   .   D   ./       Blue: 0  (2 shifts left)
         \                                 /          n    1
4         \.   .   E   .   .   .   F   .  /           o    1
           \                            /             p  6.5  exposes s
3            \ v   .   G   .   .  _.__[H]             q  1.5
              \       ____----''''
2             [I]-''''

1
   1   2   3   4   5   6   7   8   9  10  11  12
Red to move: pull A C H I, or shift.
```

## Playing

Build it with `stet build`, and then:

    tmp/main                          # you're Red, against the computer
    tmp/main --board 11               # the board above
    tmp/main --blue human             # two people
    tmp/main --red hard --blue human  # the computer moves first
    tmp/main --pegs 13 --shifts 3     # more pegs and shifts for each side

`--pegs` takes 2 to 13, and is 9 by default. Boards with more than 9 pegs a side can be lopsided, since the deal checks only their first 10 turns. `--shifts` takes 0 to 5, and is 2 by default.

Each color is played by `human`, or by the computer at `easy` (takes the biggest prize), `normal` (looks 4 turns ahead) or `hard` (10 turns, and to the end of the game once 11 pegs are left). No level foresees its rival's shifts. A hint is `hard`'s move, and is therefore no promise.

| Type | To |
|-|-|
| `pull H`, or just `h` | pull a peg |
| `shift F 9 5` | move an inner peg to column 9, row 5 |
| `pass` | give up your turn, if you have nothing to pull |
| `peek H`, `peek shift F 9 5` | see the board that a move would leave |
| `hint`, `undo`, `show`, `help`, `quit` | do what they say |

## What's proved, and what's tested

Proved, for every position:
- **The band** is the convex hull of the remaining pegs: it has each side of the hull once, and nothing else. No two pegs share a hole or a letter.
- **Areas are exact.** Join any peg to each side of the band, and the triangles add up to the band's area, in whole half squares. It's zero just when the pegs are all in line, and that's when the game is over.
- **Pulls and passes.** While area remains, you can pull exactly those pegs of yours that the band touches, straight stretches included. You can pass exactly when there are none, and your rival then has a pull.
- **Scores.** A pull removes only that peg, and scores the area that the band loses. That equals the triangles between the peg and the new band. No score is negative. Both scores plus the area still enclosed equal the starting area.
- **Prizes.** The prize worked out for a peg, yours or your rival's, is the area that the band would sweep without it, and is what pulling it now scores. The pegs that it exposes are just those that the band would newly touch.
- **Shifts.** While area remains and you have a shift left, you can move any inner peg to any free hole strictly inside the band, and make no other shift. It costs one shift, and changes neither the band, the scores nor any other peg. Neither side ever has more than five shifts, since their type allows no more.
- **Every game ends.** Until then there's always a legal move, and a game can't last more than two turns for each peg and each shift, plus one. Turns that are taken back don't count.
- **Commands.** A refused move changes nothing, and nor do `peek`, `hint`, `show`, `help` or a line that isn't a command. Until the game is over, `undo` restores the position before the last move that was typed, as often as there are such moves. No command or turn changes who plays which color, and none but `quit` abandons the game.
- **The computer** always finds a legal move. A person is passed over only when passing is the one legal move.
- **No crash or hang in play.** Answering any typed line, or playing an unasked turn, ends without a panic. That includes drawing the diagram and the prompt.

Where the proofs stop:
- They take the cross product as the area of one triangle, and take it as known that those triangles tile a convex shape. Tests compare the total with a count of holes, by Pick's theorem.
- They're about positions, and commands that have been read. Reading a line as the right command, and printing the right text, are only tested. So is naming the winner.
- They assume that memory lasts, and that the stack holds the computer's search, which goes at most 22 turns deep. They rely on what the standard library claims, including an unproved claim about its sort.

Only tested:
- **The diagram.** The marks of the band, the dots and the shading are compared with a slow model of the hull. test/referee.py plays the built program, and checks the pegs, dots, prizes, scores, shifts, turns and prompts with rules and geometry of its own.
- **The diagram's width, and its lists.** No line is wider than 79 characters, plain or in color. A prize and the report of a pull name each exposed peg once, and no other. Both are checked in every position of random games, with lists of up to 16 pegs.
- **The options and the commands:** their spelling, their ranges, their messages, which seat plays each color and at what level, the level of `hint`, and color on a terminal. Reading the input and the loop around the turns aren't proved either.
- **The deal:** that it ends, shares the pegs evenly, and checks the balance as NOTES.md says. That its pegs have different holes and letters is also checked at run time.
- **How well the computer plays.** Its search is compared with a plain minimax, and its levels with each other. In endgames where its rival has no shifts left, `hard`'s move is compared with every legal one.
