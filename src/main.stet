import cli
import io
import system
import terminal
import ./command
import ./deal { PegCount, deal }
import ./diagram { Style }
import ./game { Hold, ShiftCount, max_hold, max_shifts }
import ./game_file { SavedGame, Unsound }
import ./saving { SaveError, Saver }
import ./session { Reply, Seat, Session }
import ./wording

// Pull a Peg: pull your pegs from a stretched rubber band, and score the area that it sweeps.
//
// In play, "moves" lists the moves, and "save FILE" saves as --save does.
// A save replaces a file only if it still holds just what this run last loaded
// from it or saved to it, by that name, and never one that's loaded with --turn.
// If the last move can't be saved, you're asked to save elsewhere. A run that
// ends with its save out of date exits with 1.
// A file has the lines "red human", "blue easy" and "shifts 2", then pegs such
// as "peg A 5 9" (column, row), then moves such as "pull A". You may write one.
// For holds, it has a line such as "hold 2" straight after the shifts.
// --load can't be used with --board, --pegs, --shifts or --hold.
data Options {
  red: Seat?,           // who plays Red, and moves first (human by default)
  blue: Seat?,          // who plays Blue (normal by default)
  board: Int?,          // which board to play (default: a random one)
  pegs: PegCount?,      // pegs of each color (9 by default)
  shifts: ShiftCount?,  // shifts for each player (2 by default)
  hold: Hold?,          // turns before a shifted peg can shift again (0 by default)
  save: cli.File?,      // save to this file, now and after every move and undo
  load: cli.File?,      // resume this saved game, with its own seats unless you give them
  turn: Int?,           // with --load, resume just before move N, and drop it and the later ones
}
  where load is none or board is none, "--board can't be used with --load",
    load is none or pegs is none, "--pegs can't be used with --load",
    load is none or shifts is none, "--shifts can't be used with --load",
    load is none or hold is none, "--hold can't be used with --load",
    load is not none or turn is none, "--turn needs --load"

Options is cli.Cli {
  red as "--red",
  blue as "--blue",
  board as "--board N",
  pegs as "--pegs N",
  shifts as "--shifts N",
  hold as "--hold N",
  save as "--save FILE",
  load as "--load FILE",
  turn as "--turn N"
}

// Short enough to remember, and to type in for a rematch.
const random_boards = 100_000

// std/cli leaves the range out for a value that isn't an Int, such as 2.5 or one of 20 digits.
fn with_range(take error: cli.Error) -> cli.Error {
  if error.reason is not :bad_number | :invalid { return error }
  match error.name {
    "--shifts" => cli.invalid("pull-a-peg", "--shifts must be 0 to {max_shifts}")
    "--hold" => cli.invalid("pull-a-peg", "--hold must be 0 to {max_hold}")
    else => error
  }
}

fn print_lines(lines: [Text]) {
  for line in lines { Console.print(line) }
}

fn output_style() -> Style {
  match terminal.palette(:output) {
    :plain | :no_color => :plain
    :ansi16 | :ansi256 | :true_color => :colored
  }
}

fn file_text(session: Session) -> Text {
  game_file.encode(SavedGame { red: session.red, blue: session.blue, history: session.history })
}

// The end of the input acts as `quit`.
fn ask(prompt: Str, edit input: io.Reader) -> Text {
  Console.print(prompt)
  match input.read_line() {
    some(bytes) => system.decode_file_name(bytes)  // A file's name needn't be UTF-8.
    none => "quit"
  }
}

// Obeys `save FILE`, and returns the reply.
fn save_as(name: Str, session: Session, edit saver: Saver) -> Text {
  saver.save_to(name, file_text(session)) catch e { return wording.save_error(e) }
  wording.saving_to(name)
}

// Brings any save up to date, and returns a line only if that fails.
fn keep_saved(session: Session, edit saver: Saver) -> List<Text> {
  saver.rewrite(file_text(session)) catch e { return [wording.save_error(e)] }
  []
}

// Plays a turn, or answers a typed line.
fn step(edit session: Session, edit input: io.Reader) -> Reply {
  proved require session.history.game.band.area() != 0

  if session.play_unasked() is some(lines) { return :change(lines) }
  line = ask(session.prompt(), edit input)
  session.respond(line)
}

// A finished game has no next move at which to try again, so this asks until it's saved.
fn insist_on_save(session: Session, edit saver: Saver, edit input: io.Reader) {
  while saver.is_behind {
    line = ask(wording.save_prompt, edit input)
    order = command.parse(line) catch _ { continue }
    if order is :quit { return }
    if order is :save(name) { Console.print(save_as(name, session, edit saver)) }
  }
}

fn play(take session: Session, edit saver: Saver) {
  var input = io.stdin()
  while not session.is_finished() {
    print_lines(match step(edit session, edit input) {
      :answer(lines) => lines
      :save(name) => [save_as(name, session, edit saver)]

      // It's saved before it's shown, so a game that's interrupted has every move that was seen.
      :change(lines) => lines + keep_saved(session, edit saver)
    })
  }

  if session.history.game.is_over() { insist_on_save(session, edit saver, edit input) }
}

pub type CannotStart =
  | unreadable(io.Error)
  | unsound(name: Text, Unsound)
  | no_turn_to_retry(name: Text)
  | no_such_turn(last: Int)
  | not_saved(SaveError)

fn new_game(options: Options) -> (Session, List<Text>) {
  board = options.board else Random.below(random_boards)
  game = deal(board, options.pegs else 9, options.shifts else 2, options.hold else 0)
  session = Session(game, options.red else :human, options.blue else :normal, output_style())
  (session, [wording.dealt_greeting(board)] + session.board())
}

fn loaded_game(name: Str, options: Options, edit saver: Saver) -> (Session, List<Text>) {
  // A game that's cut back gains no right to any file, so it can't erase the moves that it dropped.
  claim if options.turn is not none { identical(saver, old saver) }

  text = (if options.turn is none { saver.load(name) } else { saving.look_at(name) }) catch e {
    fail CannotStart.unreadable(e)
  }

  var saved = game_file.decode(text) catch e { fail CannotStart.unsound(name, e) }

  if options.turn is some(turn) {
    count = saved.history.moves.size
    if count == 0 { fail CannotStart.no_turn_to_retry(name) }
    if turn < 1 or turn > count { fail CannotStart.no_such_turn(count) }
    saved.history.rewind(turn - 1)
  }

  (red, blue) = (options.red else saved.red, options.blue else saved.blue)
  session = Session.resume(saved.history, red, blue, output_style())
  (session, [wording.loaded_greeting(name)] + session.recap())
}

// Returns the session, and the lines that open it. The save comes last, so that nothing has been
// written if anything is refused.
fn start(options: Options, edit saver: Saver) -> (Session, List<Text>) {
  (session, opening) = match options.load {
    some(file) => loaded_game(file.text(), options, edit saver)
    none => new_game(options)
  }

  if options.save is some(file) {
    saver.save_to(file.text(), file_text(session)) catch e { fail CannotStart.not_saved(e) }
  }

  (session, opening)
}

fn main() -> u8 {
  options = cli.read<Options>("pull-a-peg") catch e { return cli.report(with_range(e)) }
  var saver = Saver()
  (session, opening) = start(options, edit saver) catch e {
    return io.report(2, "pull-a-peg: {system.unquoted_line(wording.cannot_start(e))}")
  }

  print_lines(opening)
  play(session, edit saver) catch e { return io.report(1, "pull-a-peg: {e}") }

  if saver.is_behind { 1 } else { 0 }
}
