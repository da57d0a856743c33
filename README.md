# Pull a Peg

Pull a Peg is a capture game for the terminal, which you play against the computer or a friend. A rubber band surrounds red pegs and blue ones. On your turn you pull one of yours that the band touches, and score the area that it sweeps as it snaps in. A big snap may expose just the pegs that your rival needs. When no area is left, the higher score wins, and equal scores draw.

## Your first game

Run `stet build` in this folder, which writes the program to tmp/main. Then run `tmp/main --board 11`. You play Red and move first, and the computer plays Blue. In this example, the player types `pull H` at the first prompt and `quit` at the second.

```
$ tmp/main --board 11
Pull a Peg, board 11. Type "help" for the rules.
9         [n]-----[A]-____                          In the band: 57 of 57
      _-''                '''''-----____
8 [o]' .   .   .   .   .   .   .   .   .'''.'-[p]   Red: 0  (2 shifts left)
   |                                           |      A    1
7 [q]  .   .   .   .   r   .   .   .   s   .   |      C    2
    \                                          |      H    6  exposes F
6    \ .   .   .   B   .   .   t   .   .   u  [C]     I  4.5  exposes G v
       \                                      /
5       \  .   .   .   .   .   .   .   D   ./       Blue: 0  (2 shifts left)
         \                                 /          n    1
4         \.   .   E   .   .   .   F   .  /           o    1
           \                            /             p  6.5  exposes s
3            \ v   .   G   .   .  _.__[H]             q  1.5
              \       ____----''''
2             [I]-''''

1
   1   2   3   4   5   6   7   8   9  10  11  12
Red to move: pull A C H I, or shift.
pull H

Red pulls H for 6, and the band snaps onto F.
9         [n]-----[A]-____                          In the band: 51 of 57
      _-''                '''''-----____
8 [o]' .   .   .   .   .   .   .   .   .'''.'-[p]   Red: 6  (2 shifts left)
   |                                           |      A    1
7 [q]  .   .   .   .   r   .   .   .   s   .   |      C    2  exposes D u
    \                                          |      F    2  exposes D G
6    \ .   .   .   B   .   .   t   .   .   u  [C]     I    3  exposes G v
       \                                   _-'
5       \  .   .   .   .   .   .   .   D_-'::       Blue: 0  (2 shifts left)
         \                           _-':::           n    1
4         \.   .   E   .   .   . _[F]:::::            o    1
           \                __-''::::::::             p  6.5  exposes s
3            \ v   .   G_-'':::::::::::               q  1.5
              \   __-''::::
2             [I]'

1
   1   2   3   4   5   6   7   8   9  10  11  12

Blue pulls p for 6.5, and the band snaps onto s.
9         [n]-----[A]_                              In the band: 44.5 of 57
      _-''            ''-__::::::
8 [o]' .   .   .   .   .   .'-__:::::::::::::::     Red: 6  (2 shifts left)
   |                            ''-__::::::::::       A    2
7 [q]  .   .   .   .   r   .   .   . '[s]::::::       C  1.5  exposes D u
    \                                    ''-_::       F    2  exposes D G
6    \ .   .   .   B   .   .   t   .   .   u '[C]     I    3  exposes G v
       \                                   _-'
5       \  .   .   .   .   .   .   .   D_-'         Blue: 6.5  (2 shifts left)
         \                           _-'              n    1
4         \.   .   E   .   .   . _[F]                 o    1
           \                __-''                     q  1.5
3            \ v   .   G_-''                          s  0.5
              \   __-''
2             [I]'

1
   1   2   3   4   5   6   7   8   9  10  11  12
Red to move: pull A C F I, or shift.
quit
The game is left unfinished.
```

Red has the capital letters, and Blue has the small ones. Pegs in brackets touch the band, and the panel gives the prize for each, with the pegs that its pull would expose. A point is the area of one square between the holes, and colons shade what has just been swept.

In place of a pull, you can spend one of your two shifts to move an inner peg, of either color, to any dot. You can pass only if you have nothing to pull.

| Type | To |
|-|-|
| `pull H`, or just `h` | pull a peg |
| `shift F 9 5` | move an inner peg to column 9, row 5 |
| `pass` | give up your turn |
| `peek H`, `peek shift F 9 5` | see the board that a move would leave |
| `hint` | ask what the computer would play at its hard level |
| `undo` | take back the last move that was typed, and any reply |
| `moves` | list the moves that stand, with the scores after each |
| `save FILE` | save the game, now and after every move and undo |
| `show`, `help`, `quit` | draw the board, read the rules, or leave |

These options set up other games.

| Option | What it does |
|-|-|
| `--red`, `--blue` | Each takes `human`, `easy`, `normal` or `hard`. By default, Red is `human` and Blue is `normal`. |
| `--board N` | It deals that board, in place of a random one. |
| `--pegs N` | Each side gets 2 to 13 pegs, or 9 by default. |
| `--shifts N` | Each side gets 0 to 5 shifts, or 2 by default. |
| `--hold N` | Nobody can shift a peg again for 0 to 4 turns, or 0 by default. |
| `--save FILE` | It saves the game from the start. |
| `--load FILE` | It resumes a saved game. Add `--turn N` to retry from just before move N. |

## What's proved, and what's only tested

The compiler proves these rules for every position.
- **The band** is the convex hull of the remaining pegs, and no two pegs share a hole or a letter. Its area is exact, and the game is over just when the pegs are all in line.
- **You can pull** exactly those pegs of yours that the band touches, straight stretches included. You can pass exactly when there are none, and your rival then has a pull.
- **A pull scores** the area that the band loses, and removes only that peg. No score is negative, and both scores plus the area still enclosed equal the starting area.
- **The prize** that's worked out for a peg is what pulling it now scores. The pegs that it exposes are just those that the band would newly touch.
- **A shift** can move any inner peg that isn't held to any free hole strictly inside the band, and nothing else. It costs one shift, and changes neither the band nor the scores. Neither side ever has more than five.
- **A hold** lasts exactly its number of turns. Nobody can shift a held peg, though its owner can pull it.
- **Every game ends,** within two turns for each peg and each shift, plus one, not counting turns that are taken back. Until then there's always a legal move, and the computer finds one. It passes for you only when you have no other move.
- **Only a legal move or an undo changes the game,** and only `quit` abandons it. `undo` restores the position before the last move that was typed.
- **Nothing crashes or hangs** while the game works out its reply to a line, plays a turn or makes sense of a file's text. That doesn't cover reading or writing the file itself.
- **Loaded moves are legal.** Each line that's read as a move is played in order, or the file is refused. The same start and moves always give the same position.
- **A save replaces a file only** if it has just been found to contain exactly what this run last loaded or saved by that name. Loading with `--turn` gives no right to replace anything.

The rest is only tested.
- **What you type and what you see** is tested, including the options, the messages, the diagram and its width of 79 characters, the naming of the winner and the exit code. So is starting with the game that you asked for. The diagram is compared with a slow model, and test/referee.py checks whole games by rules and geometry of its own.
- **Saving** the right text to the right file at the right time is tested, as is loading it back. The tests cut saves at every byte, simulate kills, power cuts and failing disks, and have other runs and people change the files.
- **The deal** is tested to end, to share the pegs evenly and to check their balance.
- **How well the computer plays** is tested against plain searches, and its levels against each other. That it keeps a sure win or draw is tested on random endgames, with two shifts up to 8 pegs and with one up to 11. Its speed is tested on the slowest endgame that could be found.

The proofs take the cross product as the area of a triangle, and take it as known that such triangles tile a convex shape. Tests compare the total with Pick's theorem. The proofs also assume that memory lasts, and that the stack has room for a search 22 turns deep. They rely on what the standard library claims, including an unproved claim about its sort, and on its replacing a file whole and never creating one over another.

## Finer points

### Boards can be lopsided
The deal looks for an even board, but it checks only the first 10 turns of one with more than 9 pegs a side, so those can be lopsided. Small boards can be too. On `--board 211 --pegs 2`, `pull B` takes all 3 points before Blue has a turn.

### The computer
The `easy` level takes the biggest prize, and `normal` looks 4 turns ahead. `hard` looks 10 turns ahead, and to the end of the game once 11 pegs are left.

With 11 pegs or fewer, and a rival who has no shifts left, `hard` and `hint` keep any win that up to two of their shifts can force, on any turns. Failing that, they keep any such draw. So does `normal`, with 5 pegs or fewer. Outside those limits a hint is no promise, since no level foresees its rival's shifts or plans a third of its own.

A reply on a dealt board takes five seconds at most. On a board of your own with all 26 pegs on the band, `hard` can take several seconds.

### Holds
With `--hold N`, a shifted peg is held for the next N turns, counting both players' turns and passes. The panel lists the held pegs, with the turns that each has left, including the current one. A hold stops only shifts, so if the band snaps onto a held peg, its owner can pull it.

### Saving
A later `save` switches files. A save refuses an existing file unless this run loaded or saved it by that very name, and it hasn't changed since. Runs of this game on one machine can't overwrite each other, but another program's change is lost if it comes in the instant between the last check and the replacement.

If a save fails or is refused, the game says so and goes on. The last good save stays whole, though an interrupted one may leave a hidden temporary file beside it. If the last move can't be saved, you're asked to save elsewhere or quit. A run that ends with its save out of date exits with 1.

### Loading
`--load` lists the moves and plays on, or gives the result of a finished game. It keeps the file's seats unless you give `--red` or `--blue`, and `undo` reaches back into the loaded moves. Loading alone saves nothing, so add `--save` with the same name to go on saving. You can't combine `--load` with `--board`, `--pegs`, `--shifts` or `--hold`.

`--turn` needs `--load`, and takes 1 to the number of moves. The file keeps the moves that it drops, so you have to save a retry under a new name.

### A board of your own
You can write a file yourself. Its first three lines give the seats and each side's shifts, as in `red human`, `blue easy` and `shifts 2`. A line such as `hold 2` may come straight after them. The pegs follow in any order, each with its column from 1 to 12 and its row from 1 to 9, as in `peg A 5 9`. A to M are Red's, and n to z are Blue's. Any pegs that enclose some area will do, however uneven the colors. Then comes every move, passes included, as you'd type it.

A file is refused if it has a bad line, a repeated letter or hole, or an illegal move, and the first such line is named. A last line of just `p` or `s` with no newline is bad, since the file may have been cut in the middle of a word. A cut between lines can't be noticed, and the file then loads as an earlier turn, or as a board with fewer pegs.
