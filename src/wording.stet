// The sentences that the game says. The panel's labels are drawn with the diagram, and --help and
// the complaints about a command line are declared with the options.
import ./command { Mistake }
import ./game { Color, Game, Move, Peg, Refusal, max_hold, max_shifts }
import ./game_file { Fault, Unsound }
import ./grid { Hole, area_text, columns, rows }
import ./history { History }
import ./opening { CannotStart }
import ./saving { SaveError }

pub const help = """
  Red has the capital letters, and Blue the small ones. Pegs in [brackets]
  touch the band. Pull one of yours, and you score the area that the band
  sweeps as it snaps in. When no area is left, the higher score wins.

    pull A        pull your peg A (just "a" will do)
    shift C 5 4   spend a shift: move inner peg C, of either color, to the dot
                  at column 5, row 4
    pass          give up your turn, if you have nothing to pull
    peek A        see what a pull would do, or a shift, as in
                  "peek shift C 5 4"
    hint          ask the computer what it would play
    undo          take back the last move typed, and any reply by the computer
    moves         list the moves so far, with the scores after each
    save FILE     save the game to FILE, now and after every move and undo
    show          draw the board again
    help          show this
    quit          leave the game

  With --hold N, from 0 to 4, a shifted peg is held: nobody can shift it for
  the next N turns, counting both players' turns and passes. The panel lists
  the held pegs. If the band snaps onto one, its owner can still pull it.

  A save replaces a file only if it still holds just what this run last loaded
  from it or saved to it, by that name, and never one loaded with --turn.
  If the last move can't be saved, you're asked to save elsewhere, or quit.

  Start with --save FILE to save from the first move, or --load FILE to resume.
  With --load, --turn N goes back to just before move N, --red and --blue
  change the seats, and undo reaches back into the loaded moves.

  To set out your own board, write a file of "red human", "blue easy" and
  "shifts 2", then pegs such as "peg A 5 9" (column, row), then any moves such
  as "pull A", each on a line of its own. A to M are Red's, and n to z Blue's.
  For holds, put a line such as "hold 2" straight after the shifts.
  """

pub const peek_reminder = "That was only a peek. Type \"show\" for the board as it stands."
pub const nothing_to_undo = "There's no move to take back."
pub const left_unfinished = "The game is left unfinished."
pub const save_prompt = "The game isn't saved: save FILE, or quit."

pub fn dealt_greeting(board: Int) -> Text { greeting("board {board}") }
pub fn loaded_greeting(name: Str) -> Text { greeting("from {name}") }
fn greeting(source: Str) -> Text { "Pull a Peg, {source}. Type \"help\" for the rules." }

pub fn hint(move: Move) -> Text { "The computer would {command.spell(move)}." }
pub fn peek_heading(move: Move) -> Text { "If you {command.spell(move)}:" }
pub fn undo_report(color: Color) -> Text { "{color.title} takes back a move." }
pub fn saving_to(name: Str) -> Text { "Saving to {name}." }

fn peg_list(pegs: [Peg]) -> Text { pegs.map(peg => "{peg.letter}").join(" ") }

fn place(hole: Hole) -> Text { "({hole.x}, {hole.y})" }

// Describes a legal move, given the game before it.
pub fn move_report(game: Game, move: Move) -> Text {
  proved require game.allows(move)

  mover = game.turn.title
  match move {
    :pull(letter) => {
      snap = game.snap(letter)
      pull = "{mover} pulls {letter} for {area_text(snap.prize)}"
      if snap.exposed.is_empty() { return "{pull}." }
      "{pull}, and the band snaps onto {peg_list(snap.exposed)}."
    }
    :shift(letter, to) => "{mover} shifts {letter} to {place(to)}."
    :pass => "{mover} has nothing to pull, and passes."
  }
}

pub fn move_list(history: History) -> List<Text> {
  if history.moves.is_empty() { return ["No moves yet."] }
  var lines = List<Text>()
  for index, played in history.moves {
    after = history.position(index + 1)
    scores = "Red {area_text(after.red.score)}, Blue {area_text(after.blue.score)}."
    lines.push("{index + 1}. {move_report(played.before, played.move)} {scores}")
  }

  lines
}

pub fn prompt(game: Game) -> Text {
  outer = game.outer_pegs(game.turn)
  if outer.is_empty() { return "{game.turn.title} to move: shift, or pass." }
  or_shift = if game.can_shift() { ", or shift" } else { "" }
  "{game.turn.title} to move: pull {peg_list(outer)}{or_shift}."
}

pub fn outcome(game: Game) -> Text {
  (red, blue) = (area_text(game.red.score), area_text(game.blue.score))
  match game.lead(:red).sign() {
    1 => "Red wins, {red} to {blue}."
    -1 => "Blue wins, {blue} to {red}."
    else => "It's a draw, at {red} each."
  }
}

pub fn refusal(reason: Refusal) -> Text {
  match reason {
    :game_over => "The game is over."
    :no_such_peg(letter) => "There's no peg {letter} on the board."
    :rivals_peg(letter) => "Peg {letter} is your rival's."
    :not_touching(letter) => "The band doesn't touch peg {letter}."
    :no_shifts_left => "You have no shifts left."
    :not_inner(letter) => "Peg {letter} touches the band, and only inner pegs shift."
    :not_inside(hole) => "The hole at {place(hole)} isn't inside the band. Choose a dot."
    :occupied(hole) => "The hole at {place(hole)} has a peg in it. Choose a dot."
    :held(letter, turns) => "Peg {letter} is held for {turns.with_noun("turn", "turns")}."
    :must_not_pass => "You can't pass while you have a peg to pull."
  }
}

pub fn mistake(reason: Mistake) -> Text {
  match reason {
    :not_understood => "Type a peg's letter to pull it, or \"help\" for the commands."
    :off_the_board => "Columns run from 1 to {columns}, and rows from 1 to {rows}."
  }
}

pub fn save_error(reason: SaveError) -> Text {
  match reason {
    :already_exists(name) => "{name} already exists."
    :has_changed(name) => "{name} has changed, and wasn't saved over."
    :cannot_write(name) => "Can't save to {name}."
  }
}

pub fn cannot_start(reason: CannotStart) -> Text {
  match reason {
    :unreadable(error) => error.unquoted()
    :unsound(name, why) => "{name}: {unsound(why)}"
    :no_turn_to_retry(name) => "--turn needs a move, and {name} has none"
    :no_such_turn(last) => "--turn must be 1 to {last}"
    :not_saved(why) => save_error(why)
  }
}

fn unsound(reason: Unsound) -> Text {
  match reason {
    :bad_line(number, what) => "line {number}: {fault(what)}"
    :ends_early => "The file ends before it has given both seats and the shifts."
    :no_area => "The pegs enclose no area."
  }
}

fn fault(reason: Fault) -> Text {
  match reason {
    :not_a_seat(color) => "Expected \"{color.name}\", and then human, easy, normal or hard."
    :not_shifts => "Expected \"shifts\", and then a number from 0 to {max_shifts}."
    :not_a_hold => "Expected \"hold\", and then a number from 0 to {max_hold}."
    :not_a_peg => "Expected a letter, a column and a row, as in \"peg A 5 9\"."
    :not_a_move => "Expected a move, as in \"pull A\", or a peg before the first move."
    :cut_short => "The last line stops after one letter, so the file may be cut short."
    :off_the_board => mistake(:off_the_board)
    :repeated_letter(letter) => "There's already a peg {letter}."
    :repeated_hole(hole) => "There's already a peg at {place(hole)}."
    :no_area_to_play_in => "The game is over. The pegs above this move enclose no area."
    :illegal(why) => refusal(why)
  }
}
