# Notes

## Open questions about the spec
- **Whose pegs may be shifted, and how far?** The spec says "your own pegs" of a pull, but just "an inner peg" of a shift. So a shift takes an inner peg of either color to any free hole inside the band.
- **Is a hole under the band "inside" it?** Taken as no: a shifted peg may not touch the band.
- **What if the band touches none of your pegs?** You may shift, or else pass. Nobody who can pull may pass.
- **When does the game end?** When the band encloses no area. The higher score wins, and equal scores draw.
- **How scarce must shifts be?** `--shifts` has no practical limit. Two computers can spend every shift undoing each other's, so with a huge number their game, though finite, won't end in any useful time. The alternatives are a limit on `--shifts`, or a rule against undoing the last shift.
- **Must a crowded board be fair?** Above 9 pegs a side, the deal checks only the first 10 turns, and the best pulls end about three times as far apart. `--board 4 --pegs 10` is lost by 21 points of 69. Checking the whole game would slow the start, and change what those board numbers deal.
- **Should the computer foresee your shifts?** It doesn't, so you can often undo its shift or spoil its plan, and a hint isn't certain while the rival has one. Searching them too would make each turn much slower.
- **Can the last move be taken back?** Not now: the program exits as soon as the game ends. The alternative is one more prompt after the result.

## Rules that must always hold
1. The band is the convex hull of the pegs that remain.
2. I can pull any peg of mine that the band touches, even along a straight stretch, and no other peg.
3. A pull scores exactly the area that the band sweeps, so both scores plus the area still enclosed equal the starting area.
4. A shift costs one of my shifts, and moves one inner peg to a free hole inside the band.
5. A move that's refused costs me nothing, and every game can be played to its end.
6. The prize that the diagram shows is the prize that I get.
7. The computer plays by the same rules as I do.

## Other rules that a player would notice
- The board has 12 columns and 9 rows of holes, and one point is the area of one square between them.
- Red moves first. Each side has 9 pegs unless `--pegs` says otherwise, from 2 to 13, since each color has half of the alphabet.
- Pulling a peg along a straight stretch scores nothing, but is still a move. If it's your only outer peg, you can't pass.
- A player who can neither pull nor shift passes without being asked.
- The same `--board` and `--pegs` always give the same scatter. The outer pegs are shared evenly, and Blue gets an odd one.
- The deal skips scatters that the best pulls would make lopsided. It allows a gap of 2 points, and half a point more for each scatter that it has skipped. It ignores shifts, and with more than 9 pegs a side it checks only the first 10 turns.
- The computer considers its own shift on the current turn, and only pulls after that, so it doesn't foresee your shifts. `hint` gives the move of its hard level.
- The hard level looks 10 turns ahead for just the 12 shifts that look best after 4. With 11 pegs or fewer on the board, it follows every pull and shift to the end of the game. The normal level does that with 5 or fewer.
- The computer saves a shift that would gain little. But once it's searching to the end and you have no shifts left, it always spends one that turns a loss into a draw or a win, or a draw into a win.
- `undo` goes back to before the last move that a person typed, and can be repeated.
- Commands ignore case, and an empty line redraws the board. The end of the input acts as `quit`, which exits with 0.
- Pegs are colored only on a terminal, and not if `NO_COLOR` is set.
