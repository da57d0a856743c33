# Reviews

## 2027-01-09, at 6e3980c: no bug found

### What was tried
All of it was on the built program.
- **Rules and holds.** About 3,600 random games on hand-made boards of 3 to 26 pegs, with cramped grids, uneven colors, every hold and every level, against a separate model. They mixed legal and illegal moves, `peek`, `hint` and `undo`. Panels, prompts, refusals and the saved file agreed at each step, and so did reloading at random turns.
- **The computer.** In 4,314 endgames of 5 to 9 pegs, with holds and no shift left for the rival, the hint gave up no sure win or draw. The slowest board that a search for one turned up, with 25 of its 26 pegs on the band, took 4 to 6 s and 70 MB for a hint. The slowest of 1,200 deals took 0.04 s.
- **Files.** Twelve saves cut at every byte, 3,000 corrupted ones, a doubled one, links, devices, odd and overlong names, a folder removed in play, and 150 kills while saving. Nothing panicked, and no kill left a broken save.
- **The rest.** Odd values for the options, the program piped into itself, and color against plain output with four pegs held.

### For the owner to decide
Each of these is what README.md or NOTES.md describes, so none is counted as a bug. Each could hurt a player.

1. **A held peg can be pulled.** This is the open question in NOTES.md. With `--board 11 --blue human --hold 4`, type `shift G 7 3`, `n`, `I`, `o`, `G`. The panel says `G is held for 1 turn`, yet the prompt offers G, and `Red pulls G for 0.` The ticket says that a held peg "stays in its hole", and that "a move that would disturb it is refused", which would give `Peg G is held for 1 turn.` But SPEC.md and rule 2 allow the pull. If the ticket meant pulls too, this is a bug, and a common one: `hard` against `hard` on boards 0 to 99 pulls a held peg in 9, 31 and 55 games, with a hold of 2, 3 and 4.
2. **A save replaces whatever now has its name, without a word.** Start `--load g --save g` in two terminals. Play four moves in one, and then one move in the other: the four are gone from the file. Likewise, a letter that was moved onto the save's name in play was overwritten at the next move. So was another run's finished game, after `save b1`, `save b2`, that game taking the name b1, and `save b1`. Should a save be refused if the file isn't as this run left it?
3. **`--load g --turn 1 --save g` erases the game's moves at once,** even if you only look and quit. A finished game was cut back to its starting pegs, and `undo` can't bring the moves back. Should the file keep them until a new move is made?
4. **A file that's cut short can load with a move that nobody made.** With `--board 11 --blue human --save g`, play `h` and `n`, and cut the last 6 bytes off the file. Its last line is now `p`, which loads as `Blue pulls p for 6.5`. The `s` of `shift` does the same. It happened at 29 of 4,462 cuts, since a bare letter is a move and the last line needs no newline. It takes a bad copy, as the program's own saves are whole.
5. **If the last move's save fails, there's no second try.** With the save's folder removed before that move, the program prints the result and `Can't save to d/x.`, and exits with 0. There's no prompt at which to save the game elsewhere.
