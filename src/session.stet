// One sitting at the board. It takes typed lines and returns lines to print, and uses no ports.
import ./command { Command, Mistake }
import ./computer { Level }
import ./diagram { Style }
import ./game { Color, Game, Move, Refusal }
import ./wording

// Who plays a color: a person, or the computer at one of its levels.
pub table Seat | level: Level? {
  human        | none
  easy         | :easy
  normal       | :normal
  hard         | :hard
}

pub type Session {
  game: Game,
  red: Seat,
  blue: Seat,
  style: Style,
  past: List<Game> = [],  // The position before each move that a person chose.
  has_quit: Bool = false,
}

pub fn Session.new(
  take game: Game,
  red: Seat = :human,
  blue: Seat = :human,
  style: Style = :plain,
) -> Session {
  Session { game, red, blue, style }
}

fn Session.seat(self, color: Color) -> Seat {
  match color {
    :red => @red
    :blue => @blue
  }
}

pub fn Session.is_finished(self) -> Bool { @has_quit or @game.is_over() }
pub fn Session.board(self) -> List<Text> { diagram.draw(@game, style: @style) }
pub fn Session.prompt(self) -> Text { wording.prompt(@game) }

// Plays the turn if there's nobody to ask, and otherwise returns none.
pub fn Session.play_unasked(edit self) -> List<Text>? {
  proved require @game.band.area() != 0
  spec before = old self

  // Nothing is played for a person, apart from a pass when there's no other move.
  claim (result is none)
    == (before.seat(before.game.turn) == :human and not before.game.must_pass())
  claim if result is none { self == before }
  claim if result is not none {
    any move: Move { before.game.after(move) returns next and @game == next }
  }

  claim @past == before.past
  claim terminates
  claim never panics except ["deep recursion"]

  move = if @game.must_pass() {
    Move.pass
  } else {
    computer.choose(@game, try @seat(@game.turn).level)
  }

  @play(move) catch _ { panic("the computer's move was refused") }
}

pub fn Session.respond(edit self, line: Str) -> List<Text> {
  proved require @game.band.area() != 0
  claim terminates
  claim never panics except ["deep recursion"]

  @obey(command.parse(line)) catch e {
    match e {
      Mistake(reason) => [wording.mistake(reason)]
      Refusal(reason) => [wording.refusal(reason)]
    }
  }
}

fn Session.obey(edit self, order: Command) -> List<Text> {
  proved require @game.band.area() != 0
  spec before = old self

  claim if fails { self == before }
  claim if order is :play(move) {
    succeeds == before.game.allows(move)
      and if succeeds {
        @game == before.game.after(move) and @past == before.past + [before.game]
      }
  }

  claim if order is :undo {
    succeeds
      and if before.past.is_empty() { self == before } else { @past + [@game] == before.past }
  }

  claim if order is :peek(_) | :hint | :show | :help { self == before }

  match order {
    :play(move) => {
      position = copy @game
      lines = @play(move)
      @past.push(position)
      lines
    }
    :peek(move) => @peek(move)
    :hint => ["The computer would {command.spell(computer.choose(@game, :hard))}."]
    :undo => @undo()
    :show => @board()
    :help => wording.help.lines().map(line => "{line}")
    :quit => {
      @has_quit = true
      ["The game is left unfinished."]
    }
  }
}

fn Session.peek(self, move: Move) -> List<Text> {
  var lines: List<Text> = ["", "If you {command.spell(move)}:"]
  lines.append(diagram.draw(@game.after(move), swept_from: @game.band, style: @style))
  lines.push("That was only a peek. Type \"show\" for the board as it stands.")
  lines
}

fn Session.undo(edit self) -> List<Text> {
  @game = @past.pop() else return ["There's no move to take back."]
  var lines: List<Text> = ["", "{@game.turn.title} takes back a move."]
  lines.append(@board())
  lines
}

fn Session.play(edit self, move: Move) -> List<Text> {
  before = copy @game
  @game.play(move)

  var lines: List<Text> = ["", wording.move_report(before, move)]
  if move is not :pass {
    lines.append(diagram.draw(@game, swept_from: before.band, style: @style))
  }

  if @game.is_over() { lines.push(wording.outcome(@game)) }
  lines
}
