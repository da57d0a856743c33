import ./boards { board, square }

test "a bad line or a refused move is explained, and costs nothing" {
  (line, reply) = each(
    ("z", "There's no peg z on the board."),
    ("n", "Peg n is your rival's."),
    ("d", "The band doesn't touch peg D."),
    ("pass", "You can't pass while you have a peg to pull."),
    ("shift c 2 2", "Peg C touches the band, and only inner pegs shift."),
    ("shift d 1 2", "The hole at (1, 2) isn't inside the band. Choose a dot."),
    ("shift d 4 4", "The hole at (4, 4) has a peg in it. Choose a dot."),
    ("shift d 13 4", "Columns run from 1 to 12, and rows from 1 to 9."),
    ("peek n", "Peg n is your rival's."),
    ("undo", "There's no move to take back."),
    ("what?", "Type a peg's letter to pull it, or \"help\" for the commands."),
  )
  var session = Session(square())
  expect session.respond(line) == [reply]
  expect session == Session(square())
}

test "each move is reported" {
  var session = Session(square())
  expect session.prompt() == "Red to move: pull A B C, or shift."
  expect session.respond("shift d 2 2")[1] == "Red shifts D to (2, 2)."
  expect session.respond("n")[1] == "Blue pulls n for 4."
  expect session.prompt() == "Red to move: pull A B C."
  expect session.respond("shift d 3 3") == ["You have no shifts left."]
  expect session.respond("b")[1] == "Red pulls B for 3, and the band snaps onto p."
}

test "a player who can only pass isn't asked" {
  var session = Session(board([('n', 1, 1), ('o', 2, 1), ('p', 1, 2)]))
  expect session.play_unasked() == ["", "Red has nothing to pull, and passes."]
  expect session.play_unasked() is none
  expect session.respond("n").last() == "Blue wins, 0.5 to 0."
  expect session.is_finished()
}

test "a player who could still shift is asked" {
  var session = Session(board([('n', 1, 1), ('o', 5, 1), ('p', 1, 5), ('A', 2, 2)]))
  expect session.play_unasked() is none
  expect session.prompt() == "Red to move: shift, or pass."
  for line in ["pass", "n"] { _ = session.respond(line) }
  expect session.respond("a").last() == "It's a draw, at 4 each."
}

test "the computer takes its own turns, and no others" {
  var session = Session(square(), blue: :easy)
  expect session.play_unasked() is none
  _ = session.respond("c")
  expect session.play_unasked()?.get(1) == "Blue pulls n for 8, and the band snaps onto D p."
  expect session.play_unasked() is none
}

test "a peek shows the board that the move would give, and changes nothing" {
  move = each("b", "shift d 2 2")
  var session = Session(square())
  peeked = session.respond("peek {move}")
  expect session == Session(square())
  expect peeked[2..peeked.size - 1] == session.respond(move)[2..]
}

test "a hint names a move that can be typed, and changes nothing" {
  start = board([('A', 3, 1), ('B', 7, 5), ('n', 7, 1), ('o', 5, 5), ('p', 1, 5)])
  var session = Session(start)
  expect session.respond("hint") == ["The computer would pull B."]
  expect session == Session(start)
}

test "undo takes back a move, the shift that it cost, and the computer's reply" {
  var session = Session(square(), blue: :easy)
  _ = session.respond(each("b", "shift d 2 2"))
  expect session.play_unasked() is not none
  expect session.respond("undo")[1] == "Red takes back a move."
  expect session == Session(square(), blue: :easy)
}
