// Boards for tests to share.
import random
import ./game { Color, Game, Hold, Move, Peg, max_shifts }
import ./grid { Hole, all_holes }

const red_letters = "ABCDEFGHIJKLM"
const blue_letters = "nopqrstuvwxyz"

// Every board here gets its pegs from this, so letters and colors go together as in a real game.
pub fn lettered_peg(letter: Char, hole: Hole) -> Peg {
  require (red_letters + blue_letters).char_list().has(letter)

  Peg { letter, color: if letter is 'A'..='Z' { :red } else { :blue }, hole }
}

// The color's letter at this position, counting from 0.
pub fn nth_letter(color: Color, index: Int) -> Char {
  Char(if color == :red { red_letters[index] } else { blue_letters[index] })
}

// Each side has one shift.
pub fn board(pegs: [(Char, Int, Int)]) -> Game {
  Game.new(pegs.map(((letter, x, y)) => lettered_peg(letter, Hole { x, y })), shifts: 1)
}

//   o . . . B
//   . . . p .
//   . . D . .
//   . . . . .
//   A . C . n
pub fn square() -> Game {
  board([('A', 1, 1), ('B', 5, 5), ('C', 3, 1), ('D', 3, 3), ('n', 5, 1), ('o', 1, 5), ('p', 4, 4)])
}

// The same start, but each side has five shifts, and they hold their pegs.
pub fn holding(start: Game, hold: Hold) -> Game { Game.new(start.pegs, max_shifts, hold) }

// Red's move differs at each level: easy pulls D, normal pulls C, and hard pulls B.
pub fn puzzle() -> Game {
  red = [('A', 8, 7), ('B', 10, 6), ('C', 12, 5), ('D', 11, 4)]
  board(red + [('n', 3, 7), ('o', 1, 5), ('p', 2, 3), ('q', 4, 3)])
}

// Makes a board of a test's generated inputs. Unlike a deal, it may have any mix of colors, and no
// area. It has up to 13 pegs, and where two share a hole, the first stays.
pub fn any_board(first: Hole, others: [(Hole, Bool)]) -> Game {
  var pegs: List<Peg> = [lettered_peg('A', first)]
  for (hole, is_red) in others.first_items(12) {
    if pegs.any(peg => peg.hole == hole) { continue }
    pegs.push(lettered_peg(nth_letter(if is_red { :red } else { :blue }, pegs.size), hole))
  }

  Game.new(pegs, shifts: 2)
}

// Up to 26 pegs. Many stand along two walls behind a lone one in the corner, so its pull exposes
// far more than a pull on a plain scatter would.
pub fn walled(edit rng: random.Rng) -> Game {
  (left, bottom) = (2 + rng.below(2), 2 + rng.below(2))
  behind = all_holes().filter(hole => hole.x >= left and hole.y >= bottom)
  walls = behind.filter(hole => hole.x == left or hole.y == bottom)
  var holes: List<Hole> = [Hole { x: 1, y: 1 }]
  holes.append(rng.sample(walls, walls.size - rng.below(6)))
  holes.append(rng.sample(behind.filter(hole => not walls.has(hole)), 7))

  var pegs = List<Peg>()
  for index, letter in rng.sample((red_letters + blue_letters).char_list(), holes.size) {
    pegs.push(lettered_peg(letter, holes[index]))
  }

  Game.new(pegs, shifts: rng.below(max_shifts + 1))
}

fn random_shift(edit rng: random.Rng, game: Game) -> Move {
  (peg, hole) = (rng.sample(game.shiftable_pegs(), 1)[0], rng.sample(game.open_holes(), 1)[0])
  :shift(peg.letter, hole)
}

pub fn random_move(edit rng: random.Rng, game: Game) -> Move {
  if game.can_shift() and rng.below(4) == 0 { return random_shift(edit rng, game) }
  if rng.choice(game.outer_pegs(game.turn)) is some(peg) { :pull(peg.letter) } else { :pass }
}

// A position with this many pegs and close scores, where only the player to move has shifts left.
// The board is cramped, so that a slow model can try every shift.
pub fn endgame(edit rng: random.Rng, pegs_left: Int, hold: Hold) -> Game {
  holes = all_holes().filter(hole => hole.x <= 6 and hole.y <= 6)
  loop {
    shifts = 1 + rng.below(3)
    var pegs = List<Peg>()
    for index, hole in rng.sample(holes, pegs_left + shifts) {
      color = Color.all[rng.below(2)]
      pegs.push(lettered_peg(nth_letter(color, index), hole))
    }

    var game = Game.new(pegs, shifts, hold)
    spender = Color.all[rng.below(2)]
    while not game.is_over() and (game.player(spender).shifts > 0 or game.turn == spender) {
      is_spending = game.turn == spender and game.can_shift()
      game.play(
        if is_spending { random_shift(edit rng, game) } else { random_move(edit rng, game) }
      )
    }

    if game.pegs.size == pegs_left
        and game.player(game.turn).shifts > 0
        and 3 * game.lead(:red).abs() < game.band.area() {
      return game
    }
  }
}

// Every position of some random games on crowded boards, from the first to the last.
pub fn crowded_positions() -> List<Game> {
  var rng = random.new(0), positions = List<Game>()
  for _ in 0..60 {
    var game = walled(edit rng)
    positions.push(game)
    while not game.is_over() {
      game.play(random_move(edit rng, game))
      positions.push(game)
    }
  }

  positions
}

test "the crowded positions have a pull that exposes each number of pegs up to 16" {
  var counts = Set<Int>()
  for game in crowded_positions().filter(it => not it.is_over()) {
    for peg in game.pegs { counts.add(game.snap(peg.letter).exposed.size) }
  }

  for count in 0..=16 { expect counts.has(count) }
}
