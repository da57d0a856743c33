// Playing a game, from the first line to the last.
import server/scenarios { CommandResult, run_command, write_file }
import ./games { corner_board }
import ./tool { transcript, with_tool }

// A board's number has to keep its meaning, since people note it down for a rematch.
test "board 11 is the one in the README" with scenarios {
  with_tool(() => {
    expect run_command("--board 11").stdout == transcript("board_11")
  })
}

const readme: [u8] = embed "../../README.md"

test "the README's example runs exactly as shown" with scenarios {
  text = readme.utf8_lossy()
  example = text.cut_text("```\n$ tmp/main ").1 else panic("the README has no example")
  lines = example.cut_text("```").0.lines()
  var typed = "", printed = ""
  for index in 1..lines.size {
    line = "{lines[index]}\n"
    if lines[index - 1].contains(" to move: ") { typed.add(line) } else { printed.add(line) }
  }

  with_tool(() => {
    expect run_command(lines[0], input: typed) == CommandResult { stdout: printed }
  })
}

test "quitting, or the end of the input, leaves the game" with scenarios {
  with_tool(() => {
    run = run_command("--board 7", input: each("quit\nhelp\n", ""))
    expect run.exit_code == 0 and run.stderr == ""
    expect run.stdout.starts_with("Pull a Peg, board 7. ")
    expect run.stdout.ends_with(", or shift.\nThe game is left unfinished.\n")
  })
}

test "a line that isn't UTF-8 is just a mistake" with scenarios {
  with_tool(() => {
    expect run_command("", input: [0xff, '\n']).stdout.contains("Type a peg's letter")
  })
}

test "two computers play to the end without any input" with scenarios {
  with_tool(() => {
    run = run_command("--board 7 --pegs 5 --red hard --blue easy")
    expect run.exit_code == 0 and not run.stdout.contains("to move")
    expect run.stdout.contains("In the band: 0 of ") and run.stdout.contains("Red wins, ")
  })
}

test "a small board can be won before Blue has a turn" with scenarios {
  with_tool(() => {
    expect run_command("--board 211 --pegs 2", input: "pull B\n")
      == CommandResult { stdout: transcript("lopsided") }
  })
}

test "a game with a redraw, two mistakes and a typed pass ends in a draw" with scenarios {
  with_tool(() => {
    write_file("corner", corner_board)
    expect run_command("--load corner", input: "\nshift a 13 2\npass\npass\nn\na\n")
      == CommandResult { stdout: transcript("corner") }
  })
}
