import ./boards { square }
import ./grid { Hole }

test "a history keeps each move, and can go back to before any of them" {
  moves: List<Move> = [:pull('C'), :shift('D', Hole { x: 2, y: 2 }), :pull('B')]
  var history = History(square()), game = square(), earlier = List<History>()
  for move in moves {
    earlier.push(history)
    history.play(move)
    game.play(move)
    expect history.game == game
  }

  expect history.moves.map(played => played.move) == moves
  count = each(0..3)
  expect history.position(count) == earlier[count].game
  history.rewind(count)
  expect history == earlier[count]
}

test "a refused move isn't kept" {
  var history = History(square())
  expect history.play(:pull('n')) fails :rivals_peg('n')
  expect history == History(square())
}
