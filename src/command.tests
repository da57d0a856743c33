expect parse(each("m", "M", "pull m", " PULL\tM ")) == :play(:pull('M'))
expect parse(each("n", "N")) == :play(:pull('n'))
expect parse(each("shift c 12 9", "Shift C to 12,9")) == :play(:shift('C', Hole { x: 12, y: 9 }))
expect parse(each("", "  ", "show")) == :show
expect parse(each("help", "?")) == :help
expect parse("peek b") == :peek(:pull('B'))
expect parse("peek shift b 2 3") == :peek(:shift('B', Hole { x: 2, y: 3 }))
expect parse(each("peek", "peek quit")) fails :not_understood
expect parse("hint") == :hint
expect parse("undo") == :undo
expect parse(each("moves", " Moves ")) == :moves
expect parse("quit") == :quit

expect parse(each("save My Game.txt", " SAVE \t My Game.txt \r")) == :save("My Game.txt")
expect parse("save a,  b") == :save("a,  b")
expect parse("save save") == :save("save")
expect parse(each("save", "save  ", "saved x", "save,x", "peek save x")) fails :not_understood

expect parse(
  each("pull", "ab", "1", "é", "pull a b", "shift a 1", "shift a x 1", "shift a 1 y")
) fails :not_understood

expect parse(
  each("shift a 0 1", "shift a 13 1", "shift a 1 10", "shift a 1 -1")
) fails :off_the_board

test "a move reads back as it was spelled" (to: Hole) {
  for peg in "ABCDEFGHIJKLMnopqrstuvwxyz".chars {
    moves: List<Move> = [:pull(peg), :shift(peg, to), :pass]
    for move in moves { expect parse(spell(move)) == :play(move) }
  }
}

test "no line makes the parser panic" (line: Text) {
  _ = parse(line) catch _ { :show }
}
