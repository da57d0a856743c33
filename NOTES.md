# Notes

## Rules that must always hold
1. The band is the convex hull of the pegs that remain.
2. I can pull any peg of mine that the band touches, even along a straight stretch, and no other peg.
3. A pull scores exactly the area that the band sweeps, so both scores plus the area still enclosed equal the starting area.
4. A shift costs one of my shifts, and moves one inner peg, of either color, to a free hole inside the band. A hole under the band isn't inside it.
5. Each side starts with 0 to 5 shifts, and never has more than five.
6. No held peg is ever shifted, by me, the computer, a hint or a loaded file. With `--hold 0`, no peg is ever held.
7. A move that's refused costs me nothing, and every game can be played to its end.
8. The prize that the diagram shows is the prize that I get. Every peg that the pull would expose is listed under it, once, and no other peg is. The report of the pull names the same pegs.
9. No line of a diagram or of `help` is ever wider than 79 characters on screen.
10. The computer plays by the same rules as I do.
11. Once the rival has no shifts left, the computer and hints give up no win that up to two of their shifts can force, on any turns, and failing that no such draw. That applies from 11 pegs down for `hard` and `hint`, and from 5 down for `normal`.
12. Undoing or loading gives back exactly the pegs, holds, scores, shifts, turn and moves that I left.
13. No file loads unless each of its moves is legal in turn, and a save that's cut at any byte never loads a move that wasn't made.
14. A save replaces only what this run itself last loaded or saved there, and never a file loaded with `--turn`. One that fails or is interrupted leaves the last one whole, and harms no other file.

## Other rules that a player would notice
These are the ones that neither SPEC.md nor README.md gives.

### Starting
- A refusal at the start prints only on standard error, changes no file, and exits with 2. That covers a bad option, a file that doesn't load, and a `--save` that's refused or fails. For a number that's out of range, it gives the range.
- The same `--board` and `--pegs` always give the same scatter, in later versions too. The outer pegs are shared evenly, and Blue gets an odd one.
- The deal skips scatters that the best pulls would make lopsided, ignoring shifts. It allows a gap of 2 points, and half a point more for each scatter that it has skipped.

### Playing
- Commands ignore case, and an empty line redraws the board. The end of the input acts as `quit`.
- Pulling a peg along a straight stretch scores nothing, but is still a move.
- The prompt offers a shift only if one is possible, so not when every inner peg is held. A player who can neither pull nor shift passes without being asked.
- A shift of a held peg, or a `peek` at one, is refused with `Peg F is held for 2 turns.` (or `1 turn`). Any other reason for refusing it comes first.
- `undo` can be repeated, but can't take back the move that ends the game, since the program then exits. A loaded move counts as typed if a person now plays its color, unless it was a pass with no other choice.

### The diagram
- A prize line lists five exposed pegs at most. The rest follow in order, five to a line, under the first peg of the list. The later lines of the panel move down, and the board doesn't. The report of a pull stays on one line, however long.
- While the game lasts and any peg is held, even on the band, the panel ends with a blank line, and then a line such as `F is held for 2 turns` for each, in alphabetical order.
- Pegs are colored only on a terminal, and not if `NO_COLOR` is set.

### The computer
- Outside rule 11, it considers its own shift on the current turn, and only pulls after that. It saves a shift that would gain little.
- The hard level looks 10 turns ahead for just the 12 shifts that look best after 4. With 11 pegs or fewer, it follows each move that it could make now, with pulls, to the end of the game. The normal level does that with 5 or fewer.
- Under rule 11 it makes sure of the result, and not of the largest margin. It first prefers a shift that improves the result with only pulls to follow, then its usual move, and then a pull or a pass to a shift.

### Saving
- `save` needs a space or a tab after it. The file's name is the rest of the line, with its case and any commas. `~` isn't expanded, and `./game` isn't the same name as `game`.
- Rewrites are silent. A refused move, or an `undo` with nothing to take back, writes nothing.
- A folder or a broken link counts as an existing file. After a refused or failed `save`, any earlier saving goes on.
- A file has changed if any byte is different, or if a folder or a pipe has taken its place. That gives `g has changed, and wasn't saved over.`, and a file that can't be read or written gives `Can't save to g.` The next move or undo tries again, and succeeds if the old bytes are back.
- A file that's gone is written anew, even one that was loaded with `--turn`.
- If a save reports a failure, but its text is then found in the file, that text counts as this run's.
- A save is out of date if the latest rewrite after a move or an undo failed or was refused, with no good save since. A typed `save` that fails doesn't make it so, even under the same name. A finished game then asks `The game isn't saved: save FILE, or quit.` until a save works or you quit.

### A file's text
- Case, extra spaces, tabs, blank lines, carriage returns and a byte-order mark at the start are ignored. Commas are allowed only in moves.
- `red`, `blue`, `shifts` and any `hold` come in that order, and the numbers have the options' ranges. Without `hold`, the hold is 0, and a save leaves out `hold 0`.
- The last line needs no newline, unless it's just `p` or `s`. Spaces or a carriage return around that letter make no difference.
- `--load` refuses the whole file at its first fault, even one after `--turn`. A move after the end is illegal. Pegs that enclose no area are reported at the line of the first move, if there is one.
