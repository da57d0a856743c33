import ./boards { any_board, board, holding, puzzle, square }
import ./deal { deal }
import ./grid { Hole }

fn Reply.lines(self) -> List<Text> {
  match self {
    :answer(lines) | :change(lines) => lines
    :save(_) => panic("a save has no lines")
  }
}

test "a bad line or a refused move is explained, and costs nothing" {
  (line, reply) = each(
    ("z", "There's no peg z on the board."),
    ("n", "Peg n is your rival's."),
    ("d", "The band doesn't touch peg D."),
    ("pass", "You can't pass while you have a peg to pull."),
    ("shift c 2 2", "Peg C touches the band, and only inner pegs shift."),
    ("shift d 1 2", "The hole at (1, 2) isn't inside the band. Choose a dot."),
    ("shift d 4 4", "The hole at (4, 4) has a peg in it. Choose a dot."),
    ("shift d 13 4", "Columns run from 1 to 12, and rows from 1 to 9."),
    ("peek n", "Peg n is your rival's."),
    ("undo", "There's no move to take back."),
    ("what?", "Type a peg's letter to pull it, or \"help\" for the commands."),
  )
  var session = Session(square())
  expect session.respond(line) == :answer([reply])
  expect session == Session(square())
}

test "each move is reported" {
  var session = Session(square())
  expect session.prompt() == "Red to move: pull A B C, or shift."
  expect session.respond("shift d 2 2").lines()[1] == "Red shifts D to (2, 2)."
  expect session.respond("n").lines()[1] == "Blue pulls n for 4."
  expect session.prompt() == "Red to move: pull A B C."
  expect session.respond("shift d 3 3") == :answer(["You have no shifts left."])
  expect session.respond("b").lines()[1] == "Red pulls B for 3, and the band snaps onto p."
}

test "a player who can only pass isn't asked" {
  var session = Session(board([('n', 1, 1), ('o', 2, 1), ('p', 1, 2)]))
  expect session.play_unasked() == ["", "Red has nothing to pull, and passes."]
  expect session.play_unasked() is none
  expect session.respond("n").lines().last() == "Blue wins, 0.5 to 0."
  expect session.is_finished()
}

test "a player who could still shift is asked" {
  var session = Session(board([('n', 1, 1), ('o', 5, 1), ('p', 1, 5), ('A', 2, 2)]))
  expect session.play_unasked() is none
  expect session.prompt() == "Red to move: shift, or pass."
  for line in ["pass", "n"] { _ = session.respond(line) }
  expect session.respond("a").lines().last() == "It's a draw, at 4 each."
}

test "the computer takes its own turns, and no others" {
  var session = Session(square(), blue: :easy)
  expect session.play_unasked() is none
  _ = session.respond("c")
  expect session.play_unasked()?.get(1) == "Blue pulls n for 8, and the band snaps onto D p."
  expect session.play_unasked() is none
}

test "a peek shows the board that the move would give, and changes nothing" {
  move = each("b", "shift d 2 2")
  var session = Session(square())
  peeked = session.respond("peek {move}").lines()
  expect session == Session(square())
  expect peeked[2..peeked.size - 1] == session.respond(move).lines()[2..]
}

test "a hint names a move that can be typed, and changes nothing" {
  start = board([('A', 3, 1), ('B', 7, 5), ('n', 7, 1), ('o', 5, 5), ('p', 1, 5)])
  var session = Session(start)
  expect session.respond("hint") == :answer(["The computer would pull B."])
  expect session == Session(start)
}

test "each seat plays at its own level" {
  (seat, letter) = each((Seat.easy, 'D'), (Seat.normal, 'C'), (Seat.hard, 'B'))
  var session = Session(puzzle(), red: seat, blue: each(Seat.all))
  expect session.play_unasked() is not none
  expect session.history.game == puzzle().after(:pull(letter))
}

test "a hint is the hard level's move, whoever the rival is" {
  var session = Session(puzzle(), blue: each(Seat.all))
  expect session.respond("hint") == :answer(["The computer would pull B."])
}

test "undo takes back a move, the shift that it cost, and the computer's reply" {
  var session = Session(square(), blue: :easy)
  _ = session.respond(each("b", "shift d 2 2"))
  expect session.play_unasked() is not none
  expect session.respond("undo").lines()[1] == "Red takes back a move."
  expect session == Session(square(), blue: :easy)
}

test "undo can be repeated, back to the start" {
  var session = Session(square()), earlier = List<Session>()
  for line in ["c", "shift d 2 2", "b", "n"] {
    earlier.push(session)
    _ = session.respond(line)
  }

  for expected in reverse earlier {
    expect session.respond("undo").lines()[2..] == expected.board()
    expect session == expected
  }

  expect session.respond("undo") == :answer(["There's no move to take back."])
}

test "between two people, undo takes back just the last move, as the help says" {
  var session = Session(square())
  for line in ["c", "n"] { _ = session.respond(line) }
  expect session.respond("undo").lines()[1] == "Blue takes back a move."
  expect session.history.game == square().after(:pull('C'))
  expect session.respond("help")
    .lines()
    .has("  undo          take back the last move typed, and any reply by the computer")
}

test "moves lists the moves that stand, whoever made them, and changes nothing" {
  var session = Session(square(), blue: :easy)
  expect session.respond("moves") == :answer(["No moves yet."])
  for line in ["b", "undo", "shift d 2 2"] {
    _ = session.respond(line)
    _ = session.play_unasked()
  }

  before = copy session
  expect session.respond("moves") == :answer([
    "1. Red shifts D to (2, 2). Red 0, Blue 0.",
    "2. Blue pulls o for 8, and the band snaps onto D p. Red 0, Blue 8.",
  ])
  expect session == before
}

test "moves lists a pass that wasn't asked for" {
  var session = Session(board([('n', 1, 1), ('o', 2, 1), ('p', 1, 2)]))
  _ = session.play_unasked()
  expect session.respond("moves")
    == :answer(["1. Red has nothing to pull, and passes. Red 0, Blue 0."])
}

test "show and help change nothing" {
  var session = Session(square())
  expect session.respond(each("show", "")) == :answer(diagram.draw(square()))
  expect session.respond("help").lines().join("\n") == wording.help
  expect session == Session(square())
}

test "a save is left to the caller, and changes nothing" {
  var session = Session(square())
  expect session.respond("save My Game") == :save("My Game")
  expect session == Session(square())
}

// A number picks one of the pegs or holes that the move could use.
type Action = pull(u8) | shift(u8, u8) | pull_any(u8) | pass | peek(u8) | undo

fn pick<T: Copy>(items: [T], choice: u8) -> T? {
  if items.is_empty() { none } else { items[Int(choice) % items.size] }
}

fn Action.order(self, game: Game) -> Command? {
  match self {
    :pull(peg) => :play(:pull((try pick(game.outer_pegs(game.turn), peg)).letter))
    :shift(peg, hole) => {
      :play(:shift((try pick(game.inner_pegs(), peg)).letter, try pick(game.open_holes(), hole)))
    }
    :pull_any(peg) => :play(:pull((try pick(game.pegs, peg)).letter))
    :pass => :play(:pass)
    :peek(peg) => :peek(:pull((try pick(game.pegs, peg)).letter))
    :undo => :undo
  }
}

test "a session agrees with a plain stack of positions" (
  first: Hole,
  others: [(Hole, Bool); 9],
  actions: [Action; 16],
  has_computer: Bool,
) {
  var game = any_board(first, others), stack = List<Game>()
  var session = Session(game, blue: if has_computer { :easy } else { :human })
  for action in actions {
    while not session.is_finished() and session.play_unasked() is not none {
      expect game.must_pass() or (has_computer and game.turn == :blue)
      game.play(computer.choose(game, :easy))
    }

    expect session.history.game == game and session.is_finished() == game.is_over()
    if game.is_over() { return }
    order = action.order(game) else continue
    match order {
      :play(move) => {
        _ = session.respond(command.spell(move))
        next = game.after(move) catch _ { continue }
        stack.push(replace(edit game, next))
      }
      :peek(move) => _ = session.respond("peek {command.spell(move)}")
      else => {
        _ = session.respond("undo")
        if stack.pop() is some(earlier) { game = earlier }
      }
    }
  }

  expect session.history.game == game
}

test "every diagram in a colored session is colored" {
  var session = Session(square(), style: :colored)
  for line in ["show", "peek b", "b", "undo"] {
    expect session.respond(line).lines().any(printed => printed.contains("\u{1b}[1;91mA"))
  }
}

test "a loaded move counts as typed if a person plays its color, and had a choice" {
  var history = History(board([('A', 1, 1), ('n', 9, 1), ('o', 9, 9), ('p', 1, 9), ('q', 5, 1)]))
  moves: List<Move> = [:pull('A'), :pull('n'), :pass]
  for move in moves { history.play(move) }
  (red, blue, kept) =
    each((Seat.human, Seat.human, 1), (:human, :easy, 0), (:easy, :human, 1), (:easy, :easy, 3))
  var session = Session.resume(history, red, blue, :plain)
  _ = session.respond("undo")
  expect session.history.moves == history.moves[..kept]
}

test "a pass counts as typed if its player could have shifted" {
  var history = History(board([('n', 1, 1), ('o', 5, 1), ('p', 1, 5), ('A', 2, 2)]))
  history.play(:pass)
  var session = Session.resume(history, :human, :easy, :plain)
  expect session.respond("undo").lines()[1] == "Red takes back a move."
}

test "a shift of a held peg, or a peek at one, is refused with the turns that are left" {
  (hold, reply) = each((2, "Peg D is held for 2 turns."), (1, "Peg D is held for 1 turn."))
  var session = Session(holding(square(), hold))
  _ = session.respond("shift d 2 2")
  before = copy session
  expect session.respond(each("shift d 3 3", "peek shift d 3 3")) == :answer([reply])
  expect session == before
}

// Blue has nothing to pull, and n is the only inner peg.
fn fenced_in(hold: Int) -> Game {
  holding(board([('A', 1, 1), ('B', 9, 1), ('C', 9, 9), ('D', 1, 9), ('n', 6, 5)]), hold)
}

test "when every inner peg is held, no shift is offered, and a pass isn't asked for or undone" {
  var session = Session(fenced_in(hold: 2))
  _ = session.respond("shift n 7 5")
  expect session.play_unasked() == ["", "Blue has nothing to pull, and passes."]
  expect session.prompt() == "Red to move: pull A B C D."
  expect session.respond("undo").lines()[1] == "Red takes back a move."
  expect session == Session(fenced_in(hold: 2))
}

test "undo gives back each hold, even one that has run out" {
  var session = Session(holding(square(), 3)), earlier = List<Session>()
  for line in ["shift d 2 2", "shift p 2 4", "a", "o", "d"] {
    earlier.push(session)
    expect session.respond(line).lines().size > 1
  }

  for expected in reverse earlier {
    _ = session.respond("undo")
    expect session == expected
  }
}

test "the computer and a hint would shift this peg straight back, unless it's held" {
  hold = each(0, 1)
  var history = History(deal(2, 5, shifts: 2, hold: hold))
  history.play(:pull('A'))
  history.play(:shift('p', Hole { x: 10, y: 2 }))

  var person = Session.resume(history, :human, :human, :plain)
  expect person.respond("hint").lines()[0].contains("shift p") == (hold == 0)
  var machine = Session.resume(history, :hard, :human, :plain)
  expect machine.play_unasked() is some(lines) and lines[1].contains("shifts p") == (hold == 0)
}
