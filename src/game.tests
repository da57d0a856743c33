import random
import ./boards { any_board, board, holding, random_move, square }
import ./model

test "a pull scores what the band sweeps, and exposes the peg behind" {
  var game = square()
  expect game.starting_area == 32
  expect game.outer_pegs(:blue).map(peg => peg.letter) == ['n', 'o']
  game.play(:pull('B'))
  expect game.red.score == 8 and game.band.area() == 24 and game.turn == :blue
  expect game.outer_pegs(:blue).map(peg => peg.letter) == ['n', 'o', 'p']
}

test "a peg along a straight stretch can be pulled, for nothing" {
  game = square().after(:pull('C'))
  expect game.red.score == 0 and game.pegs.size == 6 and game.turn == :blue
}

expect square().after(:pull('Z')) fails :no_such_peg('Z')
expect square().after(:pull('n')) fails :rivals_peg('n')
expect square().after(:pull('D')) fails :not_touching('D')
expect square().after(:pass) fails :must_not_pass

test "a player with no outer peg passes, and the last triangle ends the game" {
  var game = board([('n', 1, 1), ('o', 5, 1), ('p', 1, 5), ('A', 2, 2)])
  game.play(:pass)
  game.play(:pull('n'))
  expect not game.is_over()
  game.play(:pull('A'))
  expect game.is_over() and game.red.score == 8 and game.blue.score == 8
  expect game.after(:pull('o')) fails :game_over
  expect game.after(:pass) fails :game_over
}

fn Game.holes(self) -> List<Hole> { @pegs.map(peg => peg.hole) }

test "any game ends, and scores as the model does" (
  first: Hole,
  others: List<(Hole, Bool)>,
  choices: [u8; 26],
) {
  var game = any_board(first, others)
  for choice in choices {
    holes = game.holes()
    mover = game.turn
    expect game.is_over() == (model.area(holes) == 0)
    if game.is_over() { break }

    mine = game.pegs.filter(peg => peg.color == mover and model.place(holes, peg.hole) == :touching)
    expect game.outer_pegs(mover) == mine
    if mine.is_empty() {
      game.play(:pass)
      continue
    }

    score = game.player(mover).score
    game.play(:pull(mine[Int(choice) % mine.size].letter))
    prize = model.area(holes) - model.area(game.holes())
    expect prize >= 0 and game.player(mover).score == score + prize
  }

  expect game.is_over() and game.red.score + game.blue.score == game.starting_area
}

test "a shift moves an inner peg of either color, and changes a prize" {
  letter = each('D', 'p')
  game = square().after(:shift(letter, Hole { x: 2, y: 4 }))
  expect game.red == Player { score: 0, shifts: 0 } and game.blue.shifts == 1
  expect game.after(:pull('o')).blue.score == 8
  expect square().after(:pull('C')).after(:pull('o')).blue.score == 16
}

expect square().after(:shift('Z', Hole { x: 2, y: 2 })) fails :no_such_peg('Z')
expect square().after(:shift('C', Hole { x: 2, y: 2 })) fails :not_inner('C')
expect square().after(:shift('D', Hole { x: 1, y: 3 })) fails :not_inside(_)
expect square().after(:shift('D', Hole { x: 9, y: 3 })) fails :not_inside(_)
expect square().after(:shift('D', Hole { x: 4, y: 4 })) fails :occupied(_)
expect square().after(:shift('D', Hole { x: 3, y: 3 })) fails :occupied(_)

test "shifts run out" {
  game = square().after(:shift('D', Hole { x: 2, y: 2 })).after(:pull('n'))
  expect game.after(:shift('D', Hole { x: 3, y: 3 })) fails :no_shifts_left
}

test "the shifts allowed are the model's" (first: Hole, others: [(Hole, Bool); 8], choice: u8) {
  game = any_board(first, others)
  holes = game.holes()
  peg = game.pegs[Int(choice) % game.pegs.size]
  is_inner = model.place(holes, peg.hole) == :inside
  for to in all_holes() {
    is_allowed = is_inner and model.place(holes, to) == :inside and not holes.has(to)
    next = game.after(:shift(peg.letter, to)) catch _ {
      expect not is_allowed
      continue
    }

    expect is_allowed and model.area(next.holes()) == game.starting_area
  }
}

test "a pass is forced just when there's no other move" (
  first: Hole,
  others: [(Hole, Bool); 6],
  choices: [u8; 16],
) {
  var game = any_board(first, others)
  for choice in choices {
    if game.is_over() { return }
    var tries = List<Move>()
    for peg in game.pegs {
      tries.push(:pull(peg.letter))
      for hole in all_holes() { tries.push(:shift(peg.letter, hole)) }
    }

    positions = tries.filter_map(move => game.after_if_legal(move))
    expect game.must_pass() == positions.is_empty()
    game = if positions.is_empty() {
      game.after(:pass)
    } else {
      positions[Int(choice) % positions.size]
    }
  }
}

fn Game.after_if_legal(self, move: Move) -> Game? {
  @after(move) catch _ { return none }
}

test "a shifted peg is held for just the next N turns, whatever is played in them" {
  hold = each(0..=4)
  red = [('A', 1, 1), ('B', 12, 1), ('C', 12, 9), ('D', 1, 9), ('E', 6, 1)]
  var game = holding(board(red + [('n', 6, 5), ('o', 3, 3), ('p', 9, 3)]), hold)
  game.play(:shift('n', Hole { x: 7, y: 5 }))

  back = Move.shift('n', Hole { x: 6, y: 5 })
  moves: List<Move> = [
    :pass,
    :pull('E'),
    :shift('o', Hole { x: 4, y: 4 }),
    :shift('p', Hole { x: 9, y: 4 }),
  ]
  for index, move in moves[..hold] {
    expect game.after(back) fails :held('n', hold - index)
    game.play(move)
  }

  expect game.after(back).pegs.any(peg => peg.hole == Hole { x: 6, y: 5 })
}

test "any other reason for refusing a shift comes before the hold" {
  (start, to) = (Game.new(square().pegs, shifts: 1, hold: 4), Hole { x: 3, y: 2 })
  game = start.after(:shift('p', Hole { x: 2, y: 4 }))
  expect game.after(:shift('p', to)) fails :held('p', 4)
  expect game.after(:shift('p', Hole { x: 1, y: 3 })) fails :not_inside(_)
  expect game.after(:shift('p', each(Hole { x: 3, y: 3 }, Hole { x: 2, y: 4 }))) fails :occupied(_)
  expect game.after(:pull('n')).after(:shift('p', to)) fails :no_shifts_left
  expect game.after(:pull('o')).after(:pull('C')).after(:shift('p', to)) fails :not_inner('p')
}

test "a held peg that the band snaps onto can be pulled, so its owner can't pass" {
  var game = holding(board([('n', 1, 1), ('o', 9, 1), ('p', 1, 9), ('A', 3, 3)]), 4)
  game.play(:shift('A', Hole { x: 2, y: 2 }))
  game.play(:pull('n'))
  expect game.outer_pegs(:red).map(peg => (peg.letter, peg.held_for)) == [('A', 3)]
  expect game.after(:pass) fails :must_not_pass
  expect game.after(:pull('A')).red.score == game.band.area()
}

test "holds agree with a model that looks back through the moves" (
  first: Hole,
  others: [(Hole, Bool); 8],
  hold: Hold,
  seed: Int,
) {
  var rng = random.new(seed), game = holding(any_board(first, others), hold), moves = List<Move>()
  while not game.is_over() {
    var can_shift = false
    for peg in game.pegs {
      turns = model.held_for(moves, hold, peg.letter)
      expect peg.held_for == turns
      to = game.open_holes().first() else continue
      if game.player(game.turn).shifts == 0 or not game.inner_pegs().has(peg) { continue }
      expect (game.after_if_legal(:shift(peg.letter, to)) is none) == (turns > 0)
      if turns == 0 { can_shift = true }
    }

    expect game.can_shift() == can_shift
    move = random_move(edit rng, game)
    game.play(move)
    moves.push(move)
  }
}
