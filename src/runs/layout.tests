// How the diagram is laid out and colored in a whole run.
import server/scenarios { run_command }
import ./tool { transcript, with_tool }

test "pegs are colored only on a terminal, and not if NO_COLOR is set" with scenarios {
  (variables, has_terminal) = (each("", "NO_COLOR=1"), each(false, true))
  with_tool(() => {
    run = run_command("{variables} --board 7 --pegs 3 --red easy", has_terminal: has_terminal)
    expect run.exit_code == 0
    expect run.stdout.contains("\u{1b}[1;91mA") == (has_terminal and variables == "")
    expect run.stdout.contains("\u{1b}") == (has_terminal and variables == "")
  })
}

test "a sixth exposed peg goes on the next line, and stays in the report" with scenarios {
  with_tool(() => {
    run = run_command("--board 12 --blue human", input: "pull A\npull n\n")
    expect run.exit_code == 0
    expect run.stdout == transcript("six_exposed")
  })
}

test "a list of exactly five leaves no empty line" with scenarios {
  with_tool(() => {
    run = run_command("--board 24 --pegs 13 --blue human")
    expect run.exit_code == 0
    expect run.stdout == transcript("five_exposed")
  })
}

test "the last prize's list runs on too" with scenarios {
  with_tool(() => {
    run = run_command("--board 335 --pegs 13 --blue human")
    expect run.exit_code == 0
    expect run.stdout == transcript("last_prize_runs_on")
  })
}

test "shifts lengthen a list to ten and eleven, in a peek too" with scenarios {
  moves = "shift u 5 2\nshift v 6 2\nshift s 9 2\nshift G 3 3\n"
  typed = moves + "peek shift H 3 5\nshift H 3 5\npull z\n"
  with_tool(() => {
    run = run_command("--board 335 --pegs 13 --shifts 5 --blue human", input: typed)
    expect run.exit_code == 0
    expect run.stdout == transcript("eleven_exposed")
    expect run.stdout.contains(
      "\nBlue pulls z for 7, and the band snaps onto G H K L M r s u v w x.\n"
    )
  })
}
