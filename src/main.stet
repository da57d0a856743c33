import cli
import io
import terminal
import ./deal { PegCount, deal }
import ./diagram { Style }
import ./game { ShiftCount, max_shifts }
import ./session { Seat, Session }

// Pull a Peg: pull your pegs from a stretched rubber band, and score the area that it sweeps.
data Options {
  red: Seat = :human,      // who plays Red, and moves first
  blue: Seat = :normal,    // who plays Blue
  board: Int?,             // which board to play (default: a random one)
  pegs: PegCount = 9,      // pegs of each color
  shifts: ShiftCount = 2,  // shifts for each player
}

Options is cli.Cli {
  red as "--red", blue as "--blue", board as "--board N", pegs as "--pegs N", shifts as "--shifts N"
}

// Short enough to remember, and to type in for a rematch.
const random_boards = 100_000

// std/cli leaves the range out for a value that isn't an Int, such as 2.5 or one of 20 digits.
fn with_shift_range(take error: cli.Error) -> cli.Error {
  if error.name != "--shifts" or error.reason is not :bad_number | :invalid { return error }
  cli.invalid("pull-a-peg", "--shifts must be 0 to {max_shifts}")
}

fn print_lines(lines: [Text]) {
  for line in lines { Console.print(line) }
}

fn output_style() -> Style {
  match terminal.palette(:output) {
    :plain | :no_color => :plain
    :ansi16 | :ansi256 | :true_color => :colored
  }
}

fn play(take session: Session) {
  var input = io.stdin()
  print_lines(session.board())
  while not session.is_finished() {
    if session.play_unasked() is some(lines) {
      print_lines(lines)
      continue
    }

    Console.print(session.prompt())
    line = match input.read_line() {
      some(bytes) => bytes.utf8_lossy()
      none => "quit"
    }

    print_lines(session.respond(line))
  }
}

fn main() -> u8 {
  options = cli.read<Options>("pull-a-peg") catch e { return cli.report(with_shift_range(e)) }
  board = options.board else Random.below(random_boards)
  Console.print("Pull a Peg, board {board}. Type \"help\" for the rules.")
  game = deal(board, options.pegs, options.shifts)
  play(Session(game, options.red, options.blue, output_style())) catch e {
    return io.report(1, "pull-a-peg: {e}")
  }

  0
}
