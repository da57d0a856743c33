// One sitting at the board. It takes typed lines and returns lines to print, and uses no ports.
import ./command { Command, Mistake }
import ./computer { Level }
import ./diagram { Style }
import ./game { Color, Game, Move, Refusal }
import ./wording

// Who plays a color: a person, or the computer at one of its levels.
pub table Seat | level: Level? {
  human        | none
  easy         | :easy
  normal       | :normal
  hard         | :hard
}

pub type Session {
  game: Game,
  red: Seat,
  blue: Seat,
  style: Style,
  past: List<Game> = [],  // The position before each move that a person chose.
  has_quit: Bool = false,
}

pub fn Session.new(
  take game: Game,
  red: Seat = :human,
  blue: Seat = :human,
  style: Style = :plain,
) -> Session {
  Session { game, red, blue, style }
}

fn Session.seat(self, color: Color) -> Seat {
  match color {
    :red => @red
    :blue => @blue
  }
}

pub fn Session.is_finished(self) -> Bool { @has_quit or @game.is_over() }
pub fn Session.board(self) -> List<Text> { diagram.draw(@game, style: @style) }

pub fn Session.prompt(self) -> Text {
  claim terminates
  claim never panics

  wording.prompt(@game)
}

// Plays the turn if there's nobody to ask, and otherwise returns none.
pub fn Session.play_unasked(edit self) -> List<Text>? {
  proved require @game.band.area() != 0
  spec before = old self

  // Nothing is played for a person, apart from a pass when there's no other move.
  claim (result is none)
    == (before.seat(before.game.turn) == :human and not before.game.must_pass())
  claim if result is none { self == before }
  claim if result is not none {
    any move: Move { before.game.after(move) returns next and @game == next }
  }

  claim self == Session { ..before, game: @game }
  claim terminates
  claim never panics except ["deep recursion"]

  move = if @game.must_pass() {
    Move.pass
  } else {
    computer.choose(@game, try @seat(@game.turn).level)
  }

  @play(move) catch _ { panic("the computer's move was refused") }
}

// What each command does to a session. Nothing else changes, such as who plays which color.
spec fn is_effect(order: Command, before: Session, after: Session) -> Bool {
  match order {
    :play(move) => if before.game.allows(move) {
      before.game.after(move) returns game
        and after == Session { ..before, game, past: before.past + [before.game] }
    } else {
      after == before
    }
    :undo => if before.past.is_empty() {
      after == before
    } else {
      after.past + [after.game] == before.past
        and after == Session { ..before, game: after.game, past: after.past }
    }
    :quit => after == Session { ..before, has_quit: true }
    :peek(_) | :hint | :show | :help => after == before
  }
}

pub fn Session.respond(edit self, line: Str) -> List<Text> {
  proved require @game.band.area() != 0
  claim if command.parse(line) returns order {
    is_effect(order, old self, self)
  } else {
    self == old self
  }

  claim terminates
  claim never panics except ["deep recursion"]

  @obey(command.parse(line)) catch e {
    match e {
      Mistake(reason) => [wording.mistake(reason)]
      Refusal(reason) => [wording.refusal(reason)]
    }
  }
}

fn Session.obey(edit self, order: Command) -> List<Text> {
  proved require @game.band.area() != 0
  spec before = old self

  claim if fails { self == before }
  claim if order is :play(move) { succeeds == before.game.allows(move) }
  claim if order is :undo { succeeds }
  claim is_effect(order, before, self)

  match order {
    :play(move) => {
      position = copy @game
      lines = @play(move)
      @past.push(position)
      lines
    }
    :peek(move) => @peek(move)
    :hint => ["The computer would {command.spell(computer.choose(@game, :hard))}."]
    :undo => @undo()
    :show => @board()
    :help => wording.help.lines().map(line => "{line}")
    :quit => {
      @has_quit = true
      ["The game is left unfinished."]
    }
  }
}

fn Session.peek(self, move: Move) -> List<Text> {
  var lines: List<Text> = ["", "If you {command.spell(move)}:"]
  lines.append(diagram.draw(@game.after(move), swept_from: @game.band, style: @style))
  lines.push("That was only a peek. Type \"show\" for the board as it stands.")
  lines
}

fn Session.undo(edit self) -> List<Text> {
  @game = @past.pop() else return ["There's no move to take back."]
  var lines: List<Text> = ["", "{@game.turn.title} takes back a move."]
  lines.append(@board())
  lines
}

fn Session.play(edit self, move: Move) -> List<Text> {
  before = copy @game
  @game.play(move)

  var lines: List<Text> = ["", wording.move_report(before, move)]
  if move is not :pass {
    lines.append(diagram.draw(@game, swept_from: before.band, style: @style))
  }

  if @game.is_over() { lines.push(wording.outcome(@game)) }
  lines
}
