import random
import ./boards { any_board, board, endgame, holding, lettered_peg, nth_letter }
import ./deal
import ./game { Color, Hold }
import ./grid { Hole, all_holes }
import ./model

// Tries every line of pulls, with no pruning.
fn minimax(game: Game, depth: Int) -> Halves {
  if depth == 0 or game.is_over() {
    return game.player(game.turn).score - game.player(game.turn.rival()).score
  }

  var leads = List<Halves>()
  for peg in game.pegs {
    next = game.after(:pull(peg.letter)) catch _ { continue }
    leads.push(-minimax(next, depth - 1))
  }

  leads.max() else -minimax(game.after(:pass), depth - 1)
}

type Depth = Int where 1 <= it <= 6

test "pruning never changes the answer" (first: Hole, others: [(Hole, Bool); 9], depth: Depth) {
  game = any_board(first, others)
  if game.is_over() { return }
  best = best_of(game, plain_moves(game), depth)
  expect best.lead == minimax(game, depth)
  expect best.lead == -minimax(game.after(best.move), depth - 1)
}

test "remembering positions never changes the answer, however uneven the colors" {
  var rng = random.new(each(0..4))
  (red_count, depth) = (each(4..=8), each(5, 16))
  var pegs = deal.scatter(edit rng, 4)
  for index in 0..pegs.size {
    color: Color = if index < red_count { :red } else { :blue }
    pegs[index] = lettered_peg(nth_letter(color, index), pegs[index].hole)
  }

  game = Game.new(pegs, shifts: 0)
  expect best_of(game, plain_moves(game), depth).lead == minimax(game, depth)
}

test "hard soon finds a move when one color has all eleven pegs" {
  corners = [(5, 1), (8, 1), (11, 3), (12, 6), (9, 9), (5, 9), (2, 7), (1, 4), (2, 2), (11, 8)]
  var pegs: List<(Char, Int, Int)> = [('K', 6, 5)]
  for index, (x, y) in corners { pegs.push((nth_letter(:red, index), x, y)) }
  game = board(pegs)
  expect best_of(game, plain_moves(game), depth: 22).lead == game.starting_area
}

test "a board is even just when the best pulls end within the margin" (
  first: Hole,
  others: [(Hole, Bool); 7],
  depth: Depth,
) {
  game = any_board(first, others)
  gap = minimax(game, depth).abs()
  expect is_even(game, depth, gap) and is_even(game, depth, gap + 1)
  if gap > 0 { expect not is_even(game, depth, gap - 1) }
}

test "each level looks as far ahead as the README says" {
  (level, turns) = each((Level.easy, 1), (Level.normal, 4), (Level.hard, 10))
  for seed in 0..12 {
    var rng = random.new(seed)
    game = Game.new(deal.scatter(edit rng, 8), shifts: 0)
    expect choose(game, level) == best_of(game, plain_moves(game), turns).move
  }
}

test "looking ahead turns down a big snap that would lose the game" {
  // A is worth 8, and loses by 12 to 8. B is worth only 4, and wins by the same score.
  game = board([('A', 3, 1), ('B', 7, 5), ('n', 7, 1), ('o', 5, 5), ('p', 1, 5)])
  expect choose(game, :easy) == :pull('A')
  expect choose(game, :normal) == :pull('B')
}

// Plays a board from both sides, and returns the first level's lead over the two games.
fn lead_over(level: Level, rival: Level, start: Game) -> Halves {
  var total = 0
  for color in Color.all {
    var position = copy start
    while not position.is_over() {
      position.play(choose(position, if position.turn == color { level } else { rival }))
    }

    total += position.lead(color)
  }

  total
}

test "each level beats the one below it" {
  set_time_limit(120s)
  (level, rival) = each((Level.normal, Level.easy), (Level.hard, Level.normal))
  (pegs_each, shifts) = each((6, 0), (9, 2))
  var wins = 0
  for seed in 0..10 {
    var rng = random.new(seed)
    start = Game.new(deal.scatter(edit rng, pegs_each), shifts)
    if lead_over(level, rival, start) > 0 { wins += 1 }
  }

  expect wins >= 7
}

test "a shift is spent to spoil the rival's prize" {
  game = board([('n', 1, 1), ('o', 9, 1), ('p', 1, 9), ('A', 2, 2)])
  expect game.snap('o').prize == 2 * 28

  move = choose(game, :normal)
  expect move is :shift('A', _)
  expect "nop".char_list().map(letter => game.after(move).snap(letter).prize).max() == 2 * 24
}

test "a shift is kept when it would gain nothing" {
  game = board([('A', 1, 1), ('B', 9, 1), ('C', 1, 9), ('D', 2, 2)])
  expect choose(game, each(Level.all)) is :pull(_)
}

// The final lead of the player to move, who plays at the hard level against a rival who does too.
fn lead_when_played_out(take game: Game) -> Halves {
  mover = game.turn
  while not game.is_over() { game.play(choose(game, :hard)) }
  game.lead(mover)
}

test "a winning shift is found, though other shifts look better at first" {
  red = [('A', 8, 7), ('B', 7, 6), ('C', 12, 6), ('D', 3, 3)]
  start = board(red + [('n', 2, 4), ('o', 11, 4), ('p', 6, 3), ('q', 5, 1)])
  expect lead_when_played_out(start.after(:shift('B', Hole { x: 6, y: 2 }))) == 9
}

test "a shift that wins the game is spent, however little it gains" {
  red = [('A', 8, 8), ('B', 6, 4), ('C', 12, 3), ('D', 5, 2)]
  start = board(red + [('n', 1, 6), ('o', 8, 6), ('p', 1, 4), ('q', 4, 1)])
  expect lead_when_played_out(start.after(:shift('B', Hole { x: 4, y: 2 }))) == 1
}

// Whether the best pulls win (1), draw (0) or lose (-1) for the player to move.
fn result_of_pulls(game: Game) -> Int {
  var memory = Memory()
  search(game, 100, -1, 1, edit memory).sign()
}

// The best result of any legal move, if only pulls follow it. A later shift may force a better one.
fn result_of_best_move(game: Game) -> Int {
  var best = result_of_pulls(game)
  for peg in game.pegs {
    for hole in all_holes() {
      next = game.after(:shift(peg.letter, hole)) catch _ { continue }
      best = max(best, -result_of_pulls(next))
      if best == 1 { return best }
    }
  }

  best
}

test "once its rival is out of shifts, hard gives up no sure win or draw in an endgame" {
  set_time_limit(120s)
  pegs_left = each(7, 8, 10, 11)
  for seed in 0..200 {
    var rng = random.new(seed)
    pegs = deal.scatter(edit rng, (pegs_left + 1) / 2)
    var game = Game.new(pegs[..pegs_left], shifts: 1)
    if not game.can_shift() { continue }
    game.play(:shift(game.inner_pegs()[0].letter, game.open_holes()[0]))
    result = result_of_best_move(game)
    next = game.after(choose(game, :hard))

    // It passes that result up only for a better one, which a later shift can force.
    if -result_of_pulls(next) != result { expect forced_result(next, game.turn, 1) > result }
    expect lead_when_played_out(game).sign() >= result
  }
}

// The best result that `color` can force with up to this many shifts, if the rival has none.
fn forced_result(game: Game, color: Color, shifts: Int) -> Int {
  if model.can_force(game, color, shifts, goal: 1) { return 1 }
  if model.can_force(game, color, shifts, goal: 0) { 0 } else { -1 }
}

test "no win or draw is given up that two shifts could force, on any turns" {
  set_time_limit(120s)
  (level, pegs_left) = each((Level.normal, 5), (Level.hard, 7), (Level.hard, 8))
  hold = each(0..=4)
  var rng = random.new(hold)
  for _ in 0..60 {
    game = endgame(edit rng, pegs_left, hold)
    shifts = min(game.player(game.turn).shifts, 2)
    move = choose(game, level)
    expect forced_result(game.after(move), game.turn, shifts - Int(move is :shift(_, _)))
      == forced_result(game, game.turn, shifts)
  }
}

test "every level finishes any game with legal moves" (
  first: Hole,
  others: [(Hole, Bool); 7],
  level: Level,
) {
  var game = any_board(first, others), turns = 0
  while not game.is_over() {
    game.play(choose(game, level))
    turns += 1
    expect turns <= 2 * (8 + 4)
  }
}

test "no level shifts a peg that's held" (
  first: Hole,
  others: [(Hole, Bool); 7],
  level: Level,
  hold: Hold,
) {
  var game = holding(any_board(first, others), hold), moves = List<Move>()
  while not game.is_over() {
    move = choose(game, level)
    if move is :shift(letter, _) { expect model.held_for(moves, hold, letter) == 0 }
    game.play(move)
    moves.push(move)
  }
}

// Has the planner find the largest lead that it can force, and checks that against the model.
fn check_best_lead(edit planner: Planner, game: Game, shifts: Int) {
  var best = -game.starting_area
  while planner.can_force(game, shifts, best + 1) { best += 1 }
  expect model.can_force(game, planner.color, shifts, best)
  expect not model.can_force(game, planner.color, shifts, best + 1)
}

test "one planner's memory never changes an answer, whatever the goal or the shifts" {
  set_time_limit(120s)
  hold = each(0..=4)
  var rng = random.new(hold)
  for _ in 0..8 {
    game = endgame(edit rng, 7, hold)
    var planner = Planner { color: game.turn }
    for shifts in 0..=min(game.player(game.turn).shifts, 2) {
      check_best_lead(edit planner, game, shifts)
    }
  }
}

test "a planner tells apart positions that differ only in a hold" {
  var rng = random.new(each(0..10))
  start = Game.new(deal.scatter(edit rng, 4), shifts: 2)
  if not start.can_shift() { return }
  move = rng.sample(all_shifts(start), 1)[0]
  var planner = Planner { color: :red }
  for hold in 0..=4 {
    check_best_lead(edit planner, holding(start, hold).after(move), shifts: 1)
  }
}
