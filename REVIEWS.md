# Reviews

## 2027-01-09, at 6e3980c: no bug found

### What was tried
All of it was on the built program.
- **Rules and holds.** About 3,600 random games on hand-made boards of 3 to 26 pegs, with cramped grids, uneven colors, every hold and every level, against a separate model. They mixed legal and illegal moves, `peek`, `hint` and `undo`. Panels, prompts, refusals and the saved file agreed at each step, and so did reloading at random turns.
- **The computer.** In 4,314 endgames of 5 to 9 pegs, with holds and no shift left for the rival, the hint gave up no sure win or draw. The slowest board that a search for one turned up, with 25 of its 26 pegs on the band, took 4 to 6 s and 70 MB for a hint. The slowest of 1,200 deals took 0.04 s.
- **Files.** Twelve saves cut at every byte, 3,000 corrupted ones, a doubled one, links, devices, odd and overlong names, a folder removed in play, and 150 kills while saving. Nothing panicked, and no kill left a broken save.
- **The rest.** Odd values for the options, the program piped into itself, and color against plain output with four pegs held.

### For the owner to decide
Each of these is what README.md or NOTES.md describes, so none is counted as a bug. Each could hurt a player.

1. **A held peg can be pulled.** This is the open question in NOTES.md. With `--board 11 --blue human --hold 4`, type `shift G 7 3`, `n`, `I`, `o`, `G`. The panel says `G is held for 1 turn`, yet the prompt offers G, and `Red pulls G for 0.` The ticket says that a held peg "stays in its hole", and that "a move that would disturb it is refused", which would give `Peg G is held for 1 turn.` But SPEC.md and rule 2 allow the pull. If the ticket meant pulls too, this is a bug, and a common one: `hard` against `hard` on boards 0 to 99 pulls a held peg in 9, 31 and 55 games, with a hold of 2, 3 and 4.
2. **A save replaces whatever now has its name, without a word.** Start `--load g --save g` in two terminals. Play four moves in one, and then one move in the other: the four are gone from the file. Likewise, a letter that was moved onto the save's name in play was overwritten at the next move. So was another run's finished game, after `save b1`, `save b2`, that game taking the name b1, and `save b1`. Should a save be refused if the file isn't as this run left it?
3. **`--load g --turn 1 --save g` erases the game's moves at once,** even if you only look and quit. A finished game was cut back to its starting pegs, and `undo` can't bring the moves back. Should the file keep them until a new move is made?
4. **A file that's cut short can load with a move that nobody made.** With `--board 11 --blue human --save g`, play `h` and `n`, and cut the last 6 bytes off the file. Its last line is now `p`, which loads as `Blue pulls p for 6.5`. The `s` of `shift` does the same. It happened at 29 of 4,462 cuts, since a bare letter is a move and the last line needs no newline. It takes a bad copy, as the program's own saves are whole.
5. **If the last move's save fails, there's no second try.** With the save's folder removed before that move, the program prints the result and `Can't save to d/x.`, and exits with 0. There's no prompt at which to save the game elsewhere.

## 2027-01-09, at 777af42: no bug found

### What was tried
All of it was on the built program, in places that the review above didn't look.
- **Earlier versions.** 1,500 random games, with every size, seat and number of shifts, printed and saved the same bytes as the version before holds (rule 17). Their board numbers, the largest and smallest included, dealt the same pegs as two still older versions.
- **All three levels.** 15,365 moves of 1,500 computer games, with every hold, against a separate search. No move was worse than the best pull at its level's depth, and each game named the right winner. Endgames were also compared with a search that lets the computer shift on later turns, which found gap 6.
- **The deal.** The best pulls on boards 0 to 299, at each size from 2 to 9. At 9 pegs a side they end at most 8 points apart. See gap 7 for small boards.
- **The drawing.** The band's marks, the shading, the dots, the brackets and the width in 11,447 diagrams, with peeks and very thin boards.
- **Failing and shared saves.** 656 runs with an error put into one system call, such as a full disk or a failed sync or rename. The file was always whole, and was never out of date without a warning. Four runs saving to one file, while others loaded it or tried to create it. A private file, a hard link and a linked folder.
- **Terminals and odd input.** Ctrl-C, Ctrl-D, a hangup, stopping and continuing, `NO_COLOR` and a dumb terminal. Closed or full standard streams, CR LF, NUL and bytes that aren't UTF-8, a line of 50 MB and a file of 50 MB.

### For the owner to decide
Gaps 1 to 5 above are still open. NOTES.md describes these two as well, so neither is counted as a bug.

6. **`hard` and `hint` can throw away a sure win, even when the rival has no shifts left.** It happens when the win needs a shift on a later turn.
   - Run `--board 81 --red hard --blue hard --save g`, and then `--load g --turn 13 --red human`. There are 9 pegs, Red has one shift, and Blue has none. `hint` says `shift p 6 5`, which `hard` plays, and Blue wins, 37 to 36. But `pull I`, with a shift of p on Red's next turn, wins against every reply. All 41 ways for Blue to play on were checked.
   - With `--board 70 --red normal --blue hard`, Blue has both shifts at move 12, and Red has none. Blue plays `shift D 11 7`, and loses by 37.5 to 34.5. `shift q 11 7`, and then `shift G 9 3`, wins against every reply.

   `hard` gave up a sure win or draw in 3 of 957 standard games that reached such an endgame, and `hint` did in 46 of 1,405 random endgames with two shifts in hand. NOTES.md allows it: the computer "considers its own shift on the current turn, and only pulls after that". But its next two lines say that `hard` "follows every pull and shift to the end of the game", and "always spends one that turns a loss into a draw or a win". And README.md gives only the rival's shifts as the reason that a hint is no promise, so a player would trust this one. Should `hard` plan its later shifts, or should those sentences say that it doesn't? If they're meant as they read, this is a bug.
7. **Small boards can be lopsided too,** though README.md warns only of those above 9 pegs a side. The deal's allowance is in points, however small the area. On `--board 211 --pegs 2`, `pull B` takes all 3 points, and the game is over before Blue has had a turn. With the best pulls, `--board 43 --pegs 3` ends 3 points apart out of 6, and `--board 198 --pegs 4` ends 6 apart out of 15. Since board numbers must keep their deals, should README.md warn of these as well?
