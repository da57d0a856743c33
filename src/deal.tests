test "a scatter has area to win, and shares the pegs evenly" (seed: Int, pegs_each: PegCount) {
  var rng = random.new(seed)
  game = Game.new(scatter(edit rng, pegs_each), shifts: 2)
  expect not game.is_over()
  expect game.pegs.map(peg => peg.letter)
    == "ABCDEFGHIJKLM"[..pegs_each].char_list() + "nopqrstuvwxyz"[..pegs_each].char_list()
  expect game.pegs.all(peg => (peg.color == :red) == (peg.letter is 'A'..='M'))
  expect 0 <= game.outer_pegs(:blue).size - game.outer_pegs(:red).size <= 1
}

expect deal(7, 9, 2) == deal(7, 9, 2)
expect deal(7, 9, 2) != deal(8, 9, 2)

test "every size can be dealt" {
  pegs_each = each(2..=13)
  expect deal(1, pegs_each, shifts: 2).pegs.size == 2 * pegs_each
}

test "equal players finish close on a dealt board" {
  var total_gap = 0, total_area = 0
  for seed in 0..20 {
    var game = deal(seed, 6, shifts: 0)
    while not game.is_over() { game.play(computer.choose(game, :hard)) }
    total_gap += game.lead(:red).abs()
    total_area += game.starting_area
  }

  expect total_gap <= total_area / 20
}

// More turns than any game without shifts can last.
const whole_game = 100

test "the deal is the first scatter that's even enough" {
  set_time_limit(120s)
  (pegs_each, turns) = each((4, whole_game), (9, whole_game), (10, 10), (13, 10))
  seed = each(0..4)
  var rng = random.new(seed)
  for skipped in 0..100 {
    game = Game.new(scatter(edit rng, pegs_each), shifts: 2)
    if computer.is_even(game, turns, margin: 4 + skipped) {
      expect deal(seed, pegs_each, shifts: 2) == game
      return
    }
  }

  panic("no scatter was even enough")
}

test "a standard board that's lost from the start isn't dealt" {
  seed = each(8, 19)
  var rng = random.new(seed)
  first = Game.new(scatter(edit rng, 9), shifts: 2)
  expect not computer.is_even(first, whole_game, margin: 2 * 20)
  expect computer.is_even(deal(seed, 9, shifts: 2), whole_game, margin: 2 * 4)
}

test "the number of shifts doesn't change the scatter" {
  (seed, shifts) = (each(0..4), each(0, 1, 5))
  expect deal(seed, 5, shifts) == Game.new(deal(seed, 5, shifts: 2).pegs, shifts)
}

test "the hold doesn't change the scatter" {
  (seed, hold) = (each(0..4), each(1, 4))
  expect deal(seed, 5, shifts: 2, hold: hold) == Game.new(deal(seed, 5, shifts: 2).pegs, 2, hold)
}

// With four pegs, a few draws in a thousand are all in line.
test "a scatter that's all in line is drawn again" {
  var rng = random.new(0)
  for _ in 0..3000 {
    expect not Game.new(scatter(edit rng, 2), shifts: 0).is_over()
  }
}
