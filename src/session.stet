// One sitting at the board. It takes typed lines and returns lines to print, and uses no ports.
import ./command { Command, Mistake }
import ./computer { Level }
import ./diagram { Style }
import ./game { Color, Game, Move, Refusal }
import ./history { History, adds }
import ./wording

// Who plays a color: a person, or the computer at one of its levels.
pub table Seat | level: Level? {
  human        | none
  easy         | :easy
  normal       | :normal
  hard         | :hard
}

pub type Session {
  pub readonly history: History,
  pub readonly red: Seat,
  pub readonly blue: Seat,
  style: Style,
  has_quit: Bool = false,
}

// What a typed line comes to. A session can't write files, so it tells its caller when to.
pub type Reply =
  | answer(List<Text>)  // Lines that leave the game as it was.
  | change(List<Text>)  // Lines that show a move or an undo.
  | save(name: Text)    // The player wants the game saved to this file.

pub fn Session.new(
  take game: Game,
  red: Seat = :human,
  blue: Seat = :human,
  style: Style = :plain,
) -> Session {
  Session.resume(History(game), red, blue, style)
}

pub fn Session.resume(take history: History, red: Seat, blue: Seat, style: Style) -> Session {
  Session { history, red, blue, style }
}

fn Session.seat(self, color: Color) -> Seat {
  match color {
    :red => @red
    :blue => @blue
  }
}

// Whether a person is asked for the move in this position. If so, that move counts as typed.
spec fn Session.asks(self, game: Game) -> Bool {
  @seat(game.turn) == :human and not game.must_pass()
}

pub fn Session.is_finished(self) -> Bool { @has_quit or @history.game.is_over() }
pub fn Session.board(self) -> List<Text> { diagram.draw(@history.game, style: @style) }

// The moves so far and the board, with the result if there is one.
pub fn Session.recap(self) -> List<Text> {
  var lines = wording.move_list(@history) + @board()
  if @history.game.is_over() { lines.push(wording.outcome(@history.game)) }
  lines
}

pub fn Session.prompt(self) -> Text {
  claim terminates
  claim never panics

  wording.prompt(@history.game)
}

// Plays the turn if there's nobody to ask, and otherwise returns none.
pub fn Session.play_unasked(edit self) -> List<Text>? {
  proved require @history.game.band.area() != 0
  spec before = old self

  // Nothing is played for a person, apart from a pass when there's no other move.
  claim (result is none) == before.asks(before.history.game)
  claim if result is none { self == before }
  claim if result is not none {
    any move: Move { adds(move, before.history, @history) }
  }

  claim self == Session { ..before, history: @history }
  claim terminates
  claim never panics except ["deep recursion"]

  move = if @history.game.must_pass() {
    Move.pass
  } else {
    computer.choose(@history.game, try @seat(@history.game.turn).level)
  }

  @play(move) catch _ { panic("the computer's move was refused") }
}

spec fn takes_back_last_typed(session: Session, after: History) -> Bool {
  (moves, kept) = (session.history.moves, after.moves.size)
  kept < moves.size
    and after.moves == moves[..kept]
    and after.game == moves[kept].before
    and session.asks(moves[kept].before)
    and every later in kept + 1..moves.size { not session.asks(moves[later].before) }
}

// What each command does to a session. Nothing else changes, such as who plays which color.
spec fn is_effect(order: Command, before: Session, after: Session) -> Bool {
  match order {
    :play(move) => if before.history.game.allows(move) {
      adds(move, before.history, after.history)
        and after == Session { ..before, history: after.history }
    } else {
      after == before
    }
    :undo => if any played in before.history.moves { before.asks(played.before) } {
      takes_back_last_typed(before, after.history)
        and after == Session { ..before, history: after.history }
    } else {
      after == before
    }
    :quit => after == Session { ..before, has_quit: true }
    :peek(_) | :hint | :moves | :save(_) | :show | :help => after == before
  }
}

pub fn Session.respond(edit self, line: Str) -> Reply {
  proved require @history.game.band.area() != 0, @asks(@history.game)
  claim if command.parse(line) returns order {
    is_effect(order, old self, self)
  } else {
    self == old self
  }

  // So the caller misses no change that it has to save.
  claim (result is :change(_)) == (@history != old @history)
  claim terminates
  claim never panics except ["deep recursion"]

  @obey(command.parse(line)) catch e {
    match e {
      Mistake(reason) => :answer([wording.mistake(reason)])
      Refusal(reason) => :answer([wording.refusal(reason)])
    }
  }
}

fn Session.obey(edit self, order: Command) -> Reply {
  proved require @history.game.band.area() != 0
  spec before = old self

  claim if fails { self == before }
  claim if order is :play(move) { succeeds == before.history.game.allows(move) }
  claim if order is :undo { succeeds }
  claim is_effect(order, before, self)
  claim if succeeds { (result is :change(_)) == (@history != before.history) }

  match order {
    :play(move) => :change(@play(move))
    :peek(move) => :answer(@peek(move))
    :hint => :answer([wording.hint(computer.choose(@history.game, :hard))])
    :undo => @undo()
    :moves => :answer(wording.move_list(@history))
    :save(name) => :save(name)
    :show => :answer(@board())
    :help => :answer(wording.help.lines().map(line => "{line}"))
    :quit => {
      @has_quit = true
      :answer([wording.left_unfinished])
    }
  }
}

fn Session.peek(self, move: Move) -> List<Text> {
  var lines: List<Text> = ["", wording.peek_heading(move)]
  lines.append(
    diagram.draw(@history.game.after(move), swept_from: @history.game.band, style: @style)
  )
  lines.push(wording.peek_reminder)
  lines
}

fn Session.undo(edit self) -> Reply {
  last_typed = @history.moves.find_last_where(played => {
    @seat(played.before.turn) == :human and not played.before.must_pass()
  })

  @history.rewind(last_typed else return :answer([wording.nothing_to_undo]))
  var lines: List<Text> = ["", wording.undo_report(@history.game.turn)]
  lines.append(@board())
  :change(lines)
}

fn Session.play(edit self, move: Move) -> List<Text> {
  before = copy @history.game
  @history.play(move)

  var lines: List<Text> = ["", wording.move_report(before, move)]
  if move is not :pass {
    lines.append(diagram.draw(@history.game, swept_from: before.band, style: @style))
  }

  if @history.game.is_over() { lines.push(wording.outcome(@history.game)) }
  lines
}
