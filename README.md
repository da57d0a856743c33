# Pull a Peg

A capture game for the terminal. A rubber band surrounds red pegs (capital letters) and blue ones (small letters). On your turn, pull one of yours that the band touches, and score the area that it sweeps as it snaps in. Or spend one of your two shifts to move an inner peg, of either color, to any dot. When no area is left, the higher score wins.

```
9         [n]-----[A]-____                          In the band: 57 of 57
      _-''                '''''-----____
8 [o]' .   .   .   .   .   .   .   .   .'''.'-[p]   Red: 0  (2 shifts left)
   |                                           |      A    1
7 [q]  .   .   .   .   r   .   .   .   s   .   |      C    2
    \                                          |      H    6  exposes F
6    \ .   .   .   B   .   .   t   .   .   u  [C]     I  4.5  exposes G v
       \                                      /
5       \  .   .   .   .   .   .   .   D   ./       Blue: 0  (2 shifts left)
         \                                 /          n    1
4         \.   .   E   .   .   .   F   .  /           o    1
           \                            /             p  6.5  exposes s
3            \ v   .   G   .   .  _.__[H]             q  1.5
              \       ____----''''
2             [I]-''''

1
   1   2   3   4   5   6   7   8   9  10  11  12
Red to move: pull A C H I, or shift.
```

## Playing

Build it with `stet build`, and then:

    tmp/main                          # you're Red, against the computer
    tmp/main --board 11               # the board above
    tmp/main --blue human             # two people
    tmp/main --red hard --blue human  # the computer moves first
    tmp/main --pegs 13 --shifts 3     # more pegs and shifts for each side
    tmp/main --hold 2                 # a shifted peg is held for two turns
    tmp/main --save game.txt          # keep the game saved as it goes
    tmp/main --load game.txt          # resume it

`--pegs` takes 2 to 13, and is 9 by default. Boards with more than 9 pegs a side can be lopsided, since the deal checks only their first 10 turns. `--shifts` takes 0 to 5, and is 2 by default.

Each color is played by `human`, or by the computer at `easy` (takes the biggest prize), `normal` (looks 4 turns ahead) or `hard` (10 turns, and to the end of the game once 11 pegs are left). A hint is `hard`'s move.

With 11 pegs or fewer, and a rival who has no shifts left, `hard` and `hint` keep any win that can be forced with up to two of their remaining shifts, on any turns, respecting holds. Failing that, they keep any such draw. So does `normal`, with 5 pegs or fewer. A reply on a dealt board takes five seconds at most. Outside those limits a hint is no promise: no level foresees its rival's shifts, or plans a third of its own.

| Type | To |
|-|-|
| `pull H`, or just `h` | pull a peg |
| `shift F 9 5` | move an inner peg to column 9, row 5 |
| `pass` | give up your turn, if you have nothing to pull |
| `peek H`, `peek shift F 9 5` | see the board that a move would leave |
| `moves` | list the moves that stand, with the scores after each |
| `save game.txt` | save the game, now and after every move and undo |
| `hint`, `undo`, `show`, `help`, `quit` | do what they say |

## Holding a shifted peg

`--hold N` makes shifts stick for a while. It takes 0 to 4, and is 0 by default. A peg that's shifted is then held for the next N turns, counting both players' turns, passes included. While the game lasts, the panel ends with the held pegs:

    F is held for 2 turns
    r is held for 1 turn

The count includes the turn now being played. Nobody can shift a held peg, and trying it, or peeking at it, gives `Peg F is held for 2 turns.`, unless there's another reason to refuse the move. If every inner peg is held, the prompt offers no shift, and a player with nothing to pull passes unasked.

A hold doesn't stop a pull. If the band snaps onto a held peg, its owner can pull it like any other.

## Saving and loading

`save FILE` writes the game, and then silently rewrites the file after every move and undo. FILE is the rest of the line, and keeps its case. A later `save` switches files, and `--save FILE` saves from the start. An existing file is refused, unless this run loaded or saved it by that very name. If a write fails, the game says so and goes on, and the next move or undo tries again. A save that fails or is interrupted leaves the last one whole. An interrupted one may leave a hidden temporary file beside it.

A save replaces a file only if it still holds exactly what this run last loaded from it or saved to it. Otherwise you get `g has changed, and wasn't saved over.`, play goes on, and the next move or undo checks again. A file that's gone is written anew. Runs of this game on one machine take turns to save, so they can't overwrite each other. But if another program changes the file in the instant between the last check and the replacement, its change is lost.

If the last move's save fails or is refused, the game asks `The game isn't saved: save FILE, or quit.` until a `save` works, you quit or the input ends. A run exits with 1, finished or not, if its latest rewrite failed or was refused with no good save since.

`--load FILE` lists the moves, draws the board and plays on, or gives the result of a finished game. Loading alone saves nothing.

    tmp/main --load game.txt --save game.txt  # resume, and go on saving
    tmp/main --load game.txt --turn 7         # retry from just before move 7
    tmp/main --load game.txt --blue hard      # change who plays a color

`--turn` takes 1 to the number of moves, and drops that move and the later ones. The file keeps them: `--save` and `save` refuse it as they would any existing file, so save a retry under a new name. `undo` reaches back into loaded moves: one counts as typed if a person now plays its color, unless it was a pass with no other choice.

You can write a file yourself, to set out your own board:

    red human
    blue easy
    shifts 2
    peg A 5 9
    peg B 11 2
    peg n 3 4
    pull A

The first three lines give the seats, and each side's starting shifts. A line such as `hold 2`, from 0 to 4, may come straight after them. Without it the hold is 0, and a save leaves it out if it's 0. The starting pegs follow in any order, with column and row. A to M are Red's, and n to z are Blue's. Any pegs that enclose some area will do, however uneven the colors. Then comes every move, passes included, as you'd type it. Case, extra spaces, blank lines and carriage returns are ignored. With all 26 pegs on the band, `hard` can take several seconds over a move.

The last line needs no newline, unless it's just `p` or `s`. That's a bad line, since the file may be cut short in the middle of a word. A cut between lines can't be noticed: the file loads as an earlier turn, or as a board with fewer pegs.

The program explains itself on standard error, changes no file and exits with 2 if:
- the file has a bad line, a repeated letter or hole, an illegal move or a move after the end, even one that `--turn` would drop. It names the first such line.
- the file can't be read, ends within its first three lines, or has pegs that enclose no area.
- `--save` is refused, or fails.
- `--board`, `--pegs`, `--shifts` or `--hold` comes with `--load`, or `--turn` is out of range or comes without it.

## What's proved, and what's tested

Proved, for every position:
- **The band** is the convex hull of the remaining pegs: it has each side of the hull once, and nothing else. No two pegs share a hole or a letter.
- **Areas are exact.** Join any peg to each side of the band, and the triangles add up to the band's area, in whole half squares. It's zero just when the pegs are all in line, and that's when the game is over.
- **Pulls and passes.** While area remains, you can pull exactly those pegs of yours that the band touches, straight stretches included. You can pass exactly when there are none, and your rival then has a pull.
- **Scores.** A pull removes only that peg, and scores the area that the band loses. That equals the triangles between the peg and the new band. No score is negative. Both scores plus the area still enclosed equal the starting area.
- **Prizes.** The prize worked out for a peg, yours or your rival's, is the area that the band would sweep without it, and is what pulling it now scores. The pegs that it exposes are just those that the band would newly touch.
- **Shifts.** While area remains and you have a shift left, you can move any inner peg that isn't held to any free hole strictly inside the band, and make no other shift. It costs one shift, changes neither the band nor the scores, and moves no other peg. Neither side ever has more than five shifts, since their type allows no more.
- **Holds.** A shift holds its peg for exactly N turns, and every move takes one turn off each other hold. Nobody can shift a held peg, whether the move is typed, loaded or the computer's. Its owner can still pull it, if the band touches it. With N at 0, no peg is ever held.
- **Every game ends.** Until then there's always a legal move, and a game can't last more than two turns for each peg and each shift, plus one. Turns that are taken back don't count.
- **Commands.** Each move that's played is added to the game's list of moves. A refused move changes nothing, and nor do `peek`, `hint`, `moves`, `show`, `help` or a line that isn't a command. No command or turn changes who plays which color, and none but `quit` abandons the game. This leaves out `save`: that it doesn't change the game is only tested.
- **Undo.** Until the game is over, `undo` restores the position before the last move that was typed, with its holds. It drops that move and the later ones from the list. It can be repeated while any typed move is left, loaded ones included.
- **The computer** always finds a legal move, for itself or for a hint. It passes for you only when passing is your one legal move.
- **No crash or hang in play.** Answering any typed line but a `save`, or playing an unasked turn, ends without a panic. That includes drawing the diagram and the prompt, but not writing the file.
- **Loaded moves are legal.** In any game, loaded or not, each move was legal in its turn and gave the next position. Each line that's read as a move is played, in order, or the file is refused. The same start and moves always give the same pegs, holds, scores, shifts and turn. Making sense of any text ends without a panic.
- **What a save may replace.** A save replaces a file only if it was just found to hold exactly what this run last loaded or saved by that name. Otherwise it can only create a new file. Loading with `--turn` gives no right to replace anything. A save that's refused or fails doesn't change which file is kept up to date.

Where the proofs stop:
- They take the cross product as the area of one triangle, and take it as known that those triangles tile a convex shape. Tests compare the total with a count of holes, by Pick's theorem.
- They're about positions, and commands that have been read. Reading a line as the right command, and printing the right text, are only tested. So is naming the winner, and that a game starts with the pegs, shifts and hold that your options or your file asked for.
- They cover the check before a save, and leave the time between that and the write to the standard library. That a save writes the right text, checks and touches no file but the one named, and gives the right message, is only tested.
- They assume that memory lasts, and that the stack holds the computer's search, which goes at most 22 turns deep. They rely on what the standard library claims, including an unproved claim about its sort, and on its replacing a file whole and never creating one over another.

Only tested:
- **The diagram.** The marks of the band, the dots and the shading are compared with a slow model of the hull. test/referee.py plays the built program, and checks the pegs, holds, dots, prizes, scores, shifts, turns and prompts with rules and geometry of its own.
- **The diagram's width, and its lists.** No line is wider than 79 characters, plain or in color. A prize and the report of a pull name each exposed peg once, and no other. Both are checked in every position of random games, with lists of up to 16 pegs.
- **What's said about holds:** the panel's list, the turns that a refusal gives, and that any other reason comes first. The list is compared with a model that looks back through the moves.
- **The options and the commands:** their spelling, their ranges, their messages, which seat plays each color and at what level, the level of `hint`, and color on a terminal. Reading the input, the loop around the turns, the prompt to save a finished game and the exit code aren't proved either.
- **The file's text.** That a saved game loads as the one you left, holds included, is tested on random games, and by test/referee.py at every prompt. Random saves are cut at every byte, and none may load a move that wasn't made. Sorting a file's lines into seats, hold, pegs and moves, `--turn`, the refusals, the text of `moves` and the width of `help` are tested on examples.
- **When files are written, and what survives.** A rewrite follows each move and undo. Simulated kills, power cuts and disk failures leave a whole save and harm no other file. Of two runs that save to one name at once, just one gets it. Random moves, undos and saves, mixed with other people's changes to the files, are compared with a model, as are the prompt after an unsaved last move and the exit code.
- **The deal:** that it ends, shares the pegs evenly, and checks the balance as NOTES.md says. That its pegs have different holes and letters is also checked at run time.
- **How well the computer plays.** Its search, which remembers the positions that it has seen, is compared with a plain minimax, and its levels with each other. That it keeps a sure win or draw is tested on random endgames: against a plain search of two shifts on any turns, with every hold and up to 8 pegs, and against every legal move with up to 11. The five seconds are tested on the slowest endgame that a search for one turned up, which takes about one.
