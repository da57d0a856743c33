// Holds, as they're played, saved and loaded.
import server/scenarios { CommandResult, read_file, run_command, write_file }
import ./games { board_11 }
import ./tool { transcript, with_tool }

test "--hold keeps a shifted peg from being shifted for that many turns" with scenarios {
  typed = "shift F 9 5\nshift F 8 4\npeek shift F 8 4\nshift F 10 5\npull F\nn\n"
    + "shift F 8 4\nA\nshift F 8 4\nquit\n"
  with_tool(() => {
    expect run_command("--board 11 --blue human --hold 2", input: typed)
      == CommandResult { stdout: transcript("held") }
  })
}

test "--hold 0 is the default, which holds nothing and isn't saved" with scenarios {
  with_tool(() => {
    typed = "shift F 9 5\nshift F 9 4\n"
    run = run_command("--board 11 --blue human --save a {each("", "--hold 0")}", input: typed)
    expect run.exit_code == 0 and not run.stdout.contains("held")
    expect read_file("a") == board_11 + typed
  })
}

test "holds come back after an undo, and after saving and loading" with scenarios {
  typed = "shift r 7 5\nshift F 7 6\nA\nundo\npeek shift t 8 5\nquit\n"
  with_tool(() => {
    expect run_command("--board 11 --blue human --hold 4 --save game", input: typed)
      == CommandResult { stdout: transcript("held_saved") }
    expect read_file("game")
      == board_11.replace("shifts 2\n", "shifts 2\nhold 4\n") + "shift r 7 5\nshift F 7 6\n"
    expect run_command("--load game", input: "shift r 6 7\nundo\nquit\n")
      == CommandResult { stdout: transcript("held_resumed") }
  })
}

// Blue has nothing to pull, and n is the only inner peg.
fn one_inner_peg_file(hold_line: Str) -> Text {
  "red human\nblue human\nshifts 2\n{hold_line}"
    + "peg A 1 1\npeg B 12 1\npeg C 12 9\npeg D 1 9\npeg E 6 1\npeg n 6 5\n"
}

test "a file's hold applies in play, and can force a pass" with scenarios {
  with_tool(() => {
    write_file("own", one_inner_peg_file("HOLD  2\n"))
    expect run_command("--load own", input: "shift n 7 5\nE\nquit\n")
      == CommandResult { stdout: transcript("held_own_board") }
  })
}

test "a file may shift a peg straight back, unless it has a hold" with scenarios {
  moves = "shift n 7 5\nshift n 6 5\n"
  with_tool(() => {
    write_file("back", one_inner_peg_file(each("", "hold 0\n")) + moves)
    expect run_command("--load back", input: "quit\n")
      == CommandResult { stdout: transcript("shifted_back") }

    write_file("back", one_inner_peg_file("hold 1\n") + moves)
    stderr = "pull-a-peg: back: line 12: Peg n is held for 1 turn.\n"
    expect run_command("--load back") == CommandResult { exit_code: 2, stderr }
  })
}

test "--turn gives back the holds of that turn, and the save keeps its hold" with scenarios {
  with_tool(() => {
    write_file("a", one_inner_peg_file("hold 2\n") + "shift n 7 5\npass\npull E\n")
    run = run_command("--load a --turn 3 --save b", input: "shift n 6 5\n")
    expect run.stdout.contains("   n is held for 1 turn\n")
    expect run.stdout.contains("\nPeg n is held for 1 turn.\n")
    expect read_file("b") == one_inner_peg_file("hold 2\n") + "shift n 7 5\npass\n"
  })
}
