test "a scatter has area to win, and shares the pegs evenly" (seed: Int, pegs_each: PegCount) {
  var rng = random.new(seed)
  game = Game.new(scatter(edit rng, pegs_each), shifts: 2)
  expect not game.is_over()
  expect game.pegs.map(peg => peg.letter)
    == "ABCDEFGHIJKLM"[..pegs_each].char_list() + "nopqrstuvwxyz"[..pegs_each].char_list()
  expect game.pegs.all(peg => (peg.color == :red) == (peg.letter is 'A'..='M'))
  expect 0 <= game.outer_pegs(:blue).size - game.outer_pegs(:red).size <= 1
}

expect deal(7, 9, 2) == deal(7, 9, 2)
expect deal(7, 9, 2) != deal(8, 9, 2)

test "every size can be dealt" {
  pegs_each = each(2..=13)
  expect deal(1, pegs_each, shifts: 2).pegs.size == 2 * pegs_each
}

test "equal players finish close on a dealt board" {
  var total_gap = 0, total_area = 0
  for seed in 0..20 {
    var game = deal(seed, 6, shifts: 0)
    while not game.is_over() { game.play(computer.choose(game, :hard)) }
    total_gap += game.lead(:red).abs()
    total_area += game.starting_area
  }

  expect total_gap <= total_area / 20
}
