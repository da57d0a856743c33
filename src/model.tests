// Slow models. The band's shares no geometry with the program, and never finds a corner.
import ./game { Color, Game, Move, Peg }
import ./grid { Halves, Hole, all_holes }

pub type Place = outside | touching | inside

fn turn(a: Hole, b: Hole, c: Hole) -> Int {
  a.x * (b.y - c.y) + b.x * (c.y - a.y) + c.x * (a.y - b.y)
}

// The lines through two pegs that have no peg to their right.
pub fn fences(pegs: [Hole]) -> List<(Hole, Hole)> {
  var lines = List<(Hole, Hole)>()
  for a in pegs {
    for b in pegs {
      if a != b and pegs.all(peg => turn(a, b, peg) >= 0) { lines.push((a, b)) }
    }
  }

  lines
}

fn place_among(pegs: [Hole], lines: [(Hole, Hole)], hole: Hole) -> Place {
  is_in_box = pegs.any(peg => peg.x <= hole.x)
    and pegs.any(peg => peg.x >= hole.x)
    and pegs.any(peg => peg.y <= hole.y)
    and pegs.any(peg => peg.y >= hole.y)
  if not is_in_box or lines.any(((a, b)) => turn(a, b, hole) < 0) { return :outside }
  if lines.is_empty() or lines.any(((a, b)) => turn(a, b, hole) == 0) { :touching } else { :inside }
}

pub fn place(pegs: [Hole], hole: Hole) -> Place { place_among(pegs, fences(pegs), hole) }

// Counts holes, and applies Pick's theorem.
pub fn area(pegs: [Hole]) -> Halves {
  lines = fences(pegs)
  if lines.all(((a, b)) => pegs.all(peg => turn(a, b, peg) == 0)) { return 0 }
  places = all_holes().map(hole => place_among(pegs, lines, hole))
  2 * places.count(it => it == :inside) + places.count(it => it == :touching) - 2
}

pub fn outer(pegs: [Peg]) -> List<Peg> {
  holes = pegs.map(peg => peg.hole)
  lines = fences(holes)
  pegs.filter(peg => place_among(holes, lines, peg.hole) == :touching)
}

// The letters of the pegs that the band would newly touch if one were pulled.
pub fn exposed(pegs: [Peg], pulled: Peg) -> List<Text> {
  before = outer(pegs)
  outer(pegs.filter(peg => peg != pulled))
    .filter(peg => not before.has(peg))
    .map(peg => "{peg.letter}")
}

// How many of the `hold` turns after a peg's last shift haven't been played yet.
pub fn held_for(moves: [Move], hold: Int, letter: Char) -> Int {
  at = moves.find_last_where(move => move is :shift(peg, _) and peg == letter) else return 0
  max(hold - moves[at + 1..].size, 0)
}

// Whether `color` can end at least `goal` ahead against every reply, if it spends no more than this
// many shifts. It follows each line to the end of the game, and remembers nothing.
pub fn can_force(game: Game, color: Color, shifts: Int, goal: Halves) -> Bool {
  if game.is_over() {
    return game.player(color).score - game.player(color.rival()).score >= goal
  }

  is_mine = game.turn == color
  var moves: List<Move> = [Move.pass] + game.pegs.map(peg => Move.pull(peg.letter))
  if is_mine and shifts > 0 {
    for hole in game.open_holes() {
      for peg in game.inner_pegs() { moves.push(:shift(peg.letter, hole)) }
    }
  }

  for move in moves {
    next = game.after(move) catch _ { continue }
    if can_force(next, color, shifts - Int(move is :shift(_, _)), goal) == is_mine {
      return is_mine
    }
  }

  not is_mine
}
