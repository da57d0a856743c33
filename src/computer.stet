// The computer's play: an alpha-beta search through the layers of pegs.
import ./game { Game, Move }
import ./grid { Halves, columns, rows }

// `depth` is how many turns it looks ahead, counting its own.
pub table Level | depth: Size {
  easy          | 1
  normal        | 4
  hard          | 10
}

// No lead can be as large as this.
const beyond_any_lead = 2 * columns * rows

// A move, and the lead that the player who makes it can expect.
data Choice { move: Move, lead: Halves }

pub fn choose(game: Game, level: Level) -> Move {
  require not game.is_over()

  best_of(game, plain_moves(game), level.depth).move
}

// The pulls, or else the pass.
fn plain_moves(game: Game) -> List<Move> {
  pulls: List<Move> = game.outer_pegs(game.turn).map(peg => Move.pull(peg.letter))
  if pulls.is_empty() { [:pass] } else { pulls }
}

fn after(game: Game, move: Move) -> Game {
  game.after(move) catch _ { panic("the search tried an illegal move") }
}

// Of moves that are equally good, returns the first.
fn best_of(game: Game, moves: [Move], depth: Int) -> Choice {
  require not moves.is_empty()

  var best = Choice { move: moves[0], lead: -beyond_any_lead }
  for move in moves {
    lead = -search(after(game, move), depth - 1, -beyond_any_lead, -best.lead)
    if lead > best.lead { best = Choice { move, lead } }
  }

  best
}

// The lead of the player to move after `depth` more turns, if both pull their best and neither
// shifts. A result that isn't between `floor` and `ceiling` is only a bound.
fn search(game: Game, depth: Int, floor: Halves, ceiling: Halves) -> Halves {
  if depth <= 0 or game.is_over() { return game.lead(game.turn) }

  // Trying the largest prizes first rules out the most.
  var positions = plain_moves(game).map(move => after(game, move))
  positions.sort_by(next => next.band.area())

  var best = floor
  for next in positions {
    best = max(best, -search(next, depth - 1, -ceiling, -best))
    if best >= ceiling { break }
  }

  best
}
