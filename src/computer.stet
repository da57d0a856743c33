// The computer's play: an alpha-beta search through the layers of pegs.
import ./band { area_limit }
import ./game { Color, Game, Move, max_hold }
import ./grid { Halves, columns, rows }

part endgame

// `depth` is how many turns it looks ahead, counting its own. The gains that a deep search finds in
// a shift are far off, and easy for the rival to spoil with another, so it needs more `caution`.
pub table Level | depth: Size | caution: Size {
  easy          | 1           | 1
  normal        | 4           | 1
  hard          | 10          | 3
}

// No lead can be as large as this.
const beyond_any_lead = 2 * columns * rows

const shortlist_depth = 4
const shortlist_size = 12

// A move, and the lead that the player who makes it can expect.
data Choice { move: Move, lead: Halves }

// The best pull or pass, and the best shift if there is one, supposing that only pulls follow.
data Candidates { plain: Choice, shift: Choice? }

spec fn are_legal(candidates: Candidates, game: Game) -> Bool {
  game.allows(candidates.plain.move)
    and candidates.plain.lead.abs() <= area_limit
    and if candidates.shift is some(shift) { game.allows_a_shift() and game.allows(shift.move) }
}

// The holes of each color's pegs, a bit for each.
type Holes = [[u16; rows]; 2]

// All that decides how `search` goes on: the pegs, whose turn it is, and how many turns are left.
data SearchKey { holes: Holes, turn: Color, depth: Int }

// What's known so far of how much a player can add to their lead.
data Gain { least: Change = -2 * area_limit, most: Change = 2 * area_limit }
type Change = Int where -2 * area_limit <= it <= 2 * area_limit

// Where one color has most of the pegs, there's little to prune, and the same pulls come up in
// every order. Without this, such a board would take hours.
type Memory = Map<SearchKey, Gain>

fn holes_of(game: Game) -> Holes {
  var holes = [[u16(0); rows]; 2]
  for peg in game.pegs {
    holes[Int(peg.color)][peg.hole.y - 1] |= u16(1) << peg.hole.x
  }

  holes
}

pub fn choose(game: Game, level: Level) -> Move {
  require not game.is_over()
  claim game.allows(result)
  claim terminates
  claim never panics except ["deep recursion"]

  candidates = best_candidates(game, level)
  usual = usual_move(game, level, candidates)
  if is_sure(game, level) { surest_move(game, usual, candidates) } else { usual }
}

// The last two pegs are never pulled, so a shift and all the pulls now fit in the level's depth.
// From here on, every move is searched to the end of the game, passes and all.
fn is_endgame(game: Game, level: Level) -> Bool { game.pegs.size <= level.depth + 1 }

// Whether the level can see every reply that its rival has.
fn is_sure(game: Game, level: Level) -> Bool {
  is_endgame(game, level) and game.player(game.turn.rival()).shifts == 0
}

fn best_candidates(game: Game, level: Level) -> Candidates {
  proved require game.band.area() != 0
  claim are_legal(result, game)

  depth = if is_endgame(game, level) { 2 * game.pegs.size } else { level.depth }
  plain = best_of(game, plain_moves(game), depth)
  if not game.can_shift() { return Candidates { plain, shift: none } }
  moves = if is_endgame(game, level) { all_shifts(game) } else { promising_shifts(game, depth) }
  Candidates { plain, shift: best_of(game, moves, depth) }
}

// Goes by the lead alone. Keeping a sure win or draw is left to `surest_move`.
fn usual_move(game: Game, level: Level, candidates: Candidates) -> Move {
  proved require are_legal(candidates, game)
  claim game.allows(result)

  plain = candidates.plain
  shift = candidates.shift else return plain.move
  if shift.lead > plain.lead + price_of_shift(game, level) { shift.move } else { plain.move }
}

// Shifts are scarce, so one has to gain more than this to be worth spending now. The price is
// higher if the rival can answer in kind, which the search doesn't foresee, and it falls to nothing
// as the inner pegs run out. The numbers come from self-play.
fn price_of_shift(game: Game, level: Level) -> Halves {
  proved require game.allows_a_shift()
  claim result.abs() <= level.caution * area_limit

  (mine, rivals) = (game.player(game.turn).shifts, game.player(game.turn.rival()).shifts)
  share = game.band.area() / if mine > rivals { 10 } else { 4 }
  price = share * min(game.inner_pegs().size - 1, 4) / 4
  if rivals > 0 { price * level.caution } else { price }
}

// There may be hundreds of shifts, so a shallow search picks the few that get a deep one.
fn promising_shifts(game: Game, depth: Int) -> List<Move> {
  proved require game.band.area() != 0, game.allows_a_shift(), depth >= 0
  claim not result.is_empty() and every move in result { game.allows(move) }

  var choices = all_shifts(game).map(move => best_of(game, [move], min(depth, shortlist_depth)))
  choices.sort_by(choice => -choice.lead)
  choices.first_items(shortlist_size).map(choice => choice.move)
}

fn all_shifts(game: Game) -> List<Move> {
  proved require game.allows_a_shift()
  claim not result.is_empty() and every move in result { game.allows(move) }

  holes = game.open_holes()
  var moves = List<Move>()
  for peg in game.shiftable_pegs() {
    for hole in holes { moves.push(:shift(peg.letter, hole)) }
  }

  moves
}

// The pulls, or else the pass.
fn plain_moves(game: Game) -> List<Move> {
  claim not result.is_empty() and every move in result { game.allows(move) }
  claim every move in result { move is not :shift(_, _) }

  pulls: List<Move> = game.outer_pegs(game.turn).map(peg => Move.pull(peg.letter))
  if pulls.is_empty() { [:pass] } else { pulls }
}

fn after(game: Game, move: Move) -> Game {
  proved require game.band.area() != 0, game.allows(move)

  game.after(move) catch _ { panic("the search tried an illegal move") }
}

// Of moves that are equally good, returns the first.
fn best_of(game: Game, moves: [Move], depth: Int) -> Choice {
  require not moves.is_empty()
  proved require game.band.area() != 0, depth >= 0, every move in moves { game.allows(move) }
  claim moves.has(result.move) and result.lead.abs() <= area_limit

  var best = Choice { move: moves[0], lead: -beyond_any_lead }, memory = Memory()
  for move in moves {
    lead = -search(after(game, move), depth - 1, -beyond_any_lead, -best.lead, edit memory)
    if lead > best.lead { best = Choice { move, lead } }
  }

  best
}

// The lead of the player to move after `depth` more turns, if both pull their best and neither
// shifts. A result that isn't between `floor` and `ceiling` is only a bound.
fn search(game: Game, depth: Int, floor: Halves, ceiling: Halves, edit memory: Memory) -> Halves {
  proved require floor.abs() <= area_limit, ceiling.abs() <= area_limit
  claim result.abs() <= area_limit

  lead = game.lead(game.turn)
  if depth <= 0 or game.is_over() { return lead }

  key = SearchKey { holes: holes_of(game), turn: game.turn, depth }
  var gain = memory.get(key) else Gain {}
  if lead + gain.most <= floor { return floor }
  if lead + gain.least >= ceiling { return ceiling }
  if gain.least == gain.most { return lead + gain.least }

  // Trying the largest prizes first rules out the most.
  var positions = plain_moves(game).map(move => after(game, move))
  positions.sort_by(next => next.band.area())

  var best = floor
  for next in positions {
    best = max(best, -search(next, depth - 1, -ceiling, -best, edit memory))
    if best >= ceiling { break }
  }

  if best > floor { gain.least = best - lead }
  if best < ceiling { gain.most = best - lead }
  memory[key] = gain
  best
}

// Whether the scores stay within `margin` of each other after `depth` turns of the best pulls.
pub fn is_even(game: Game, depth: Size, margin: Halves) -> Bool {
  require 0 <= margin < area_limit

  var memory = Memory()
  search(game, depth, -margin - 1, margin + 1, edit memory).abs() <= margin
}
