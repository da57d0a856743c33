// The options: what they choose, what they refuse, and the help.
import server/scenarios { CommandResult, run_command, write_file }
import ../command
import ../computer { Level }
import ../deal { deal }
import ../diagram
import ../game { Game }
import ../wording
import ./games { own_board }
import ./tool { reports_in, with_tool }

test "the options choose the board, the pegs and the shifts" with scenarios {
  (board, pegs, shifts) = each((-3, 2, 0), (5, 6, 3), (100_000, 13, 5))
  with_tool(() => {
    printed = run_command("--board {board} --pegs {pegs} --shifts {shifts}").stdout
    expect printed.contains(diagram.draw(deal(board, pegs, shifts)).join("\n"))
    expect printed.count("({shifts} shifts left)") == 2
  })
}

test "a random board's number deals that board again" with scenarios {
  with_tool(() => {
    first = run_command("--pegs 4").stdout
    number = first.trim_prefix("Pull a Peg, board ").cut('.').0
    expect run_command("--pegs 4 --board {number}").stdout == first
    expect run_command("--pegs 4").stdout != first
  })
}

test "with --shifts 0, no shift is offered or allowed" with scenarios {
  with_tool(() => {
    run = run_command("--board 11 --shifts 0 --blue human", input: "shift F 9 5\n")
    expect run.exit_code == 0 and run.stdout.count("(0 shifts left)") == 2
    expect run.stdout.ends_with("""
      Red to move: pull A C H I.
      You have no shifts left.
      Red to move: pull A C H I.
      The game is left unfinished.

      """)
  })
}

// What each move of a whole game would be reported as, and the lines that Red would type.
fn played_out(take game: Game, red: Level, blue: Level) -> (List<Text>, Text) {
  var reports = List<Text>(), typed = ""
  while not game.is_over() {
    move = computer.choose(game, if game.turn == :red { red } else { blue })
    reports.push(wording.move_report(game, move))
    if game.turn == :red and not game.must_pass() { typed.add("{command.spell(move)}\n") }
    game.play(move)
  }

  (reports + [wording.outcome(game)], typed)
}

// On this board, each pairing of levels gives a different game.
test "each color is played at the level that was asked for" with scenarios {
  (red, blue) = (each(Level.all), each(Level.all))
  with_tool(() => {
    printed = run_command("--board 5 --pegs 5 --red {red.name} --blue {blue.name}").stdout
    expect reports_in(printed) == played_out(deal(5, 5, shifts: 2), red, blue).0
  })
}

test "by default, a person plays Red against the normal level" with scenarios {
  with_tool(() => {
    game = deal(5, 5, shifts: 2)
    (reports, typed) = played_out(game, :easy, :normal)
    expect [Level.easy, :hard].all(other => played_out(game, :easy, other).0 != reports)
    expect reports_in(run_command("--board 5 --pegs 5", input: typed).stdout) == reports
  })
}

test "a bad option is refused" with scenarios {
  with_tool(() => {
    run = run_command(each("--pegs 1", "--pegs 14", "--shifts -1", "--board x", "--red nobody"))
    expect run.exit_code == 2 and run.stdout == ""
  })
}

test "--shifts and --hold refuse all but their ranges, and say what those are" with scenarios {
  (option, most) = each(("--shifts", 5), ("--hold", 4))
  value = each("{most + 1}", "2000", "-1", "2.5", "x", "99999999999999999999")
  with_tool(() => {
    stderr = "pull-a-peg: {option} must be 0 to {most} (see --help)\n"
    expect run_command("{each("--board 11", "--board 1 --red normal")} {option} {value}")
      == CommandResult { exit_code: 2, stderr }
  })
}

test "another bad option isn't blamed on --shifts" with scenarios {
  with_tool(() => {
    run = run_command("--shifts 5 --pegs 14")
    expect run.stderr == "pull-a-peg: --pegs must be 2 to 13 (see --help)\n"
  })
}

test "an option that deals a board is refused with --load, even at its default" with scenarios {
  (option, value) = each(("--board", 11), ("--pegs", 9), ("--shifts", 2), ("--hold", each(0, 2)))
  with_tool(() => {
    write_file("own.txt", own_board)
    stderr = "pull-a-peg: {option} can't be used with --load (see --help)\n"
    expect run_command("--load own.txt {option} {value}") == CommandResult { exit_code: 2, stderr }
  })
}

test "--help gives the range of --shifts" with scenarios {
  with_tool(() => {
    expect run_command("--help").stdout.contains("shifts for each player (2 by default) (0 to 5)")
  })
}

test "help and --help both cover listing, saving, loading, holds and the file" with scenarios {
  about_files = ["moves", "save FILE", "--save FILE", "--load FILE", "--turn N", "peg A 5 9"]
  about_holds = ["--hold N", "0 to 4", "\"hold 2\""]
  with_tool(() => {
    printed = run_command(each("--help", "--board 1 --pegs 2"), input: "help\n").stdout
    for words in about_files[..] + about_holds { expect printed.contains(words) }
  })
}
