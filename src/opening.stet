// Sets up the session that the options ask for, by dealing a board or loading a game.
import io
import terminal
import ./deal { deal }
import ./diagram { Style }
import ./game_file { Unsound }
import ./history { History }
import ./options { Options }
import ./saving { SaveError, Saver }
import ./session { Session }
import ./wording

// Short enough to remember, and to type in for a rematch.
const random_boards = 100_000

pub type CannotStart =
  | unreadable(io.Error)
  | unsound(name: Text, Unsound)
  | no_turn_to_retry(name: Text)
  | no_such_turn(last: Int)
  | not_saved(SaveError)

// Returns the session, and the lines that open it. The save comes last, so that nothing has been
// written if anything is refused.
pub fn start(options: Options, edit saver: Saver) -> (Session, List<Text>) {
  (session, lines) = match options.load {
    some(file) => loaded_game(file.text(), options, edit saver)
    none => new_game(options)
  }

  if options.save is some(file) {
    saver.save_to(file.text(), game_file.text_of(session)) catch e { fail CannotStart.not_saved(e) }
  }

  (session, lines)
}

fn new_game(options: Options) -> (Session, List<Text>) {
  board = options.board else Random.below(random_boards)
  game = deal(board, options.pegs else 9, options.shifts else 2, options.hold else 0)
  session = Session(game, options.red else :human, options.blue else :normal, output_style())
  (session, [wording.dealt_greeting(board)] + session.board())
}

fn loaded_game(name: Str, options: Options, edit saver: Saver) -> (Session, List<Text>) {
  // A game that's cut back gains no right to any file, so it can't erase the moves that it dropped.
  claim if options.turn is not none { identical(saver, old saver) }

  text = (if options.turn is none { saver.load(name) } else { saving.look_at(name) }) catch e {
    fail CannotStart.unreadable(e)
  }

  var saved = game_file.decode(text) catch e { fail CannotStart.unsound(name, e) }

  if options.turn is some(turn) { rewind_to_turn(edit saved.history, turn, name) }

  (red, blue) = (options.red else saved.red, options.blue else saved.blue)
  session = Session.resume(saved.history, red, blue, output_style())
  (session, [wording.loaded_greeting(name)] + session.recap())
}

// Goes back to just before this move. The first is 1.
fn rewind_to_turn(edit history: History, turn: Int, name: Str) {
  count = history.moves.size
  if count == 0 { fail CannotStart.no_turn_to_retry(name) }
  if turn < 1 or turn > count { fail CannotStart.no_such_turn(count) }
  history.rewind(turn - 1)
}

fn output_style() -> Style {
  match terminal.palette(:output) {
    :plain | :no_color => :plain
    :ansi16 | :ansi256 | :true_color => :colored
  }
}
