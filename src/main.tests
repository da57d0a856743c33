// These tests run the real main on a simulated machine.
import server/scenarios { run_command }

fn with_tool(scene: fn()) { scenarios.run(main, autostart: false, scene) }

test "quitting, or the end of the input, leaves the game" with scenarios {
  with_tool(() => {
    run = run_command("--board 7", input: each("quit\nhelp\n", ""))
    expect run.exit_code == 0 and run.stderr == ""
    expect run.stdout.starts_with("Pull a Peg, board 7. ")
    expect run.stdout.ends_with(", or shift.\nThe game is left unfinished.\n")
  })
}

test "a line that isn't UTF-8 is just a mistake" with scenarios {
  with_tool(() => {
    expect run_command("", input: [0xff, '\n']).stdout.contains("Type a peg's letter")
  })
}

test "a bad option is refused" with scenarios {
  with_tool(() => {
    run = run_command(each("--pegs 1", "--pegs 14", "--shifts -1", "--board x", "--red nobody"))
    expect run.exit_code == 2 and run.stdout == ""
  })
}

test "two computers play to the end without any input" with scenarios {
  with_tool(() => {
    run = run_command("--board 7 --pegs 5 --red hard --blue easy")
    expect run.exit_code == 0 and not run.stdout.contains("to move")
    expect run.stdout.contains("In the band: 0 of ") and run.stdout.contains("Red wins, ")
  })
}
