test "a deal has area to win, and shares the pegs evenly" (seed: Int, pegs_each: PegCount) {
  game = deal(seed, pegs_each, shifts: 2)
  expect not game.is_over()
  expect game.pegs.map(peg => peg.letter)
    == "ABCDEFGHIJKLM"[..pegs_each].char_list() + "nopqrstuvwxyz"[..pegs_each].char_list()
  expect game.pegs.all(peg => (peg.color == :red) == (peg.letter is 'A'..='M'))
  expect 0 <= game.outer_pegs(:blue).size - game.outer_pegs(:red).size <= 1
}

expect deal(7, 9, 2) == deal(7, 9, 2)
expect deal(7, 9, 2) != deal(8, 9, 2)
