# Notes

## Rules that must always hold
1. The band is the convex hull of the pegs that remain.
2. I can pull any peg of mine that the band touches, even along a straight stretch, and no other peg.
3. A pull scores exactly the area that the band sweeps, so both scores plus the area still enclosed equal the starting area.
4. A shift costs one of my shifts, and moves one inner peg, of either color, to a free hole inside the band. A hole under the band isn't inside it.
5. A move that's refused costs me nothing, and every game can be played to its end.
6. The prize that the diagram shows is the prize that I get.
7. The computer plays by the same rules as I do.
8. No line of a diagram is wider than 79 characters on screen, in any position.
9. Every peg that a pull would expose is listed under its prize, once, and no other peg is. The report of the pull names the same pegs.
10. Neither side ever has more than five shifts.
11. Loading a saved game gives exactly the pegs, scores, shifts, turn and moves that I left.
12. No file loads unless each of its moves is legal in turn.
13. A save that fails or is interrupted leaves the last one whole, and harms no other file.
14. No line of `help` is wider than 79 characters.
15. No held peg is ever shifted, by me, the computer, a hint or a loaded file.
16. Undoing or loading gives back each hold exactly as it was.
17. With `--hold 0`, no peg is ever held, and games play and save as they did before there were holds.
18. A save replaces only what this run itself last loaded or saved there, and never a file loaded with `--turn`.
19. Once the rival has no shifts left, the computer and hints give up no win that up to two of their shifts can force, on any turns, and failing that no such draw. That holds from 11 pegs down for `hard` and `hint`, and from 5 down for `normal`.
20. A save cut at any byte never loads a move that wasn't made.

## Other rules that a player would notice
- The board has 12 columns and 9 rows of holes, and one point is the area of one square between them.
- Red moves first. Each side has 9 pegs unless `--pegs` says otherwise, from 2 to 13, since each color has half of the alphabet.
- Each side has 2 shifts unless `--shifts` says otherwise, from 0 to 5. Any other value is refused with a message that gives the range, and exit code 2.
- A peg that's shifted is held for the next N turns, counting both players' turns and passes. `--hold` sets N, from 0 to 4, and it's 0 by default. Other values are refused, as for `--shifts`, and so is `--hold` with `--load`.
- A shift of a held peg, or a `peek` at one, is refused with `Peg F is held for 2 turns.` (or `1 turn`), counting the turn now being played. Any other reason for refusing it comes first.
- A hold stops only shifts. A held peg that the band snaps onto is still listed as held, but its owner can pull it, and the hold goes with it.
- While the game lasts and any peg is held, the panel ends with a blank line, and then a line such as `F is held for 2 turns` for each, in alphabetical order.
- A prize line lists five exposed pegs at most. The rest follow in order, five to a line, under the first peg of the list. The later lines of the panel move down, and the board doesn't. The report of a pull stays on one line, however long.
- Only a player with nothing to pull may pass, and may shift instead.
- Pulling a peg along a straight stretch scores nothing, but is still a move. If it's your only outer peg, you can't pass.
- The prompt offers a shift only if one is possible, so not when every inner peg is held. A player who can neither pull nor shift passes without being asked.
- The game ends when the band encloses no area. The higher score wins, and equal scores draw. The program then exits, unless that move couldn't be saved. Either way `undo` can't take the last move back, though `--turn` can resume a saved game before it.
- The same `--board` and `--pegs` always give the same scatter, in later versions too. The outer pegs are shared evenly, and Blue gets an odd one.
- The deal skips scatters that the best pulls would make lopsided. It allows a gap of 2 points, and half a point more for each scatter that it has skipped. It ignores shifts, and with more than 9 pegs a side it checks only the first 10 turns, so those boards can be lopsided.
- Outside rule 19, the computer considers its own shift on the current turn, and only pulls after that. It never foresees your shifts. `hint` gives the move of its hard level.
- The hard level looks 10 turns ahead for just the 12 shifts that look best after 4. With 11 pegs or fewer on the board, it follows each move that it could make now, with pulls, to the end of the game. The normal level does that with 5 or fewer.
- The computer saves a shift that would gain little, unless it's needed for rule 19. Under that rule it plays its usual move if that keeps the result, and otherwise a pull or a pass in preference to a shift. It makes sure of the result, and not of the largest margin.
- `undo` goes back to before the last move that a person typed, and can be repeated. A loaded move counts as typed if a person now plays its color, unless it was a pass with no other choice.
- `moves` lists the moves that stand, each numbered, with its report and the scores after it.
- `save FILE` and `--save FILE` write the game at once, and again after every move and undo. A refused move, or an `undo` with nothing to take back, writes nothing.
- A save never replaces a file unless this run loaded or saved it by that very name, so `./game` isn't `game`. A folder or a broken link counts as an existing file. After a refused or failed `save`, any earlier saving goes on.
- A file has changed if any byte is different, even a space, or if a folder or a pipe has taken its place. Once it holds the old bytes again, saving goes on. One that can't be read gives `Can't save to g.`
- If a save reports a failure, but its text is then found in the file, that text counts as this run's.
- `save` needs a space or a tab after it. A comma is part of the file's name, and `~` isn't expanded.
- A file's first three lines that aren't blank give `red`, `blue` and `shifts`, in that order. Every peg comes before the first move. Every pass has to be written, even one with no other choice.
- A line such as `hold 2`, from 0 to 4, may come straight after `shifts`, and nowhere else. Without one, the hold is 0, and a save leaves out `hold 0`.
- In a file, a tab counts as a space, and commas are allowed only in moves. A byte-order mark at the start is ignored, and the last line needs no newline unless it's just `p` or `s`. Spaces or a carriage return around that letter make no difference.
- `--load` refuses the whole file at its first fault, even one after `--turn`. Pegs that enclose no area are reported at the line of the first move, if there is one.
- `--turn N` drops move N and the later ones from the game. The file keeps them, even if N is its last move. Only once it's gone can the run save by its name.
- A refusal at the start prints only on standard error, changes no file, and exits with 2.
- Commands ignore case, apart from a file's name, and an empty line redraws the board. The end of the input acts as `quit`.
- Only the rewrite after a move or an undo can make a run exit with 1 for being unsaved. A typed `save` that fails or is refused doesn't, even under the name that's being kept up to date.
- Pegs are colored only on a terminal, and not if `NO_COLOR` is set.
