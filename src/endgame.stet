// Plans the computer's shifts to the end of the game, once its rival has none left.
part of computer

// Each one more would make the search many times longer.
const planned_shifts = 2
type Budget = Int where 0 <= it <= planned_shifts

// The smallest final leads that draw, and that win.
const goals: [Halves; 2] = [0, 1]

// All that decides what can be forced from a position. A turn starts at most one hold, so no two
// have the same number of turns left. `held[0]` is the hole of any peg with one left, and so on.
data PlannerKey { holes: Holes, turn: Color, shifts: u8, held: [SmallHole?; max_hold] }

// A Hole in two bytes. With whole Holes in its keys, a long search takes over half as much memory
// again.
data SmallHole { x: u8, y: u8 }

// A search for what one color can force, against a rival who only pulls or passes.
type Planner {
  color: Color,
  memory: Map<PlannerKey, Gain> = Map(),

  // The pull that last served a player's aim, with that many pegs left. Most shifts make little
  // difference, so trying it first halves the time.
  favorites: Map<(Color, Int), Move> = Map(),
}

// Keeps any win that can be forced, and failing that any draw. Of the moves that do, it takes:
// 1. the best shift, whatever its price, if pulls alone give a better result after it than without;
// 2. or else the usual move;
// 3. or else the first that the planner finds, which tries pulls before shifts.
// The planner would keep the result without the first, but often by another move, since it's
// content to shift later, and cares nothing for the margin.
fn surest_move(game: Game, usual: Move, candidates: Candidates) -> Move {
  proved require game.band.area() != 0, game.allows(usual), are_legal(candidates, game)
  claim game.allows(result)

  var best = usual
  if candidates.shift is some(shift) and shift.lead.sign() > candidates.plain.lead.sign() {
    best = shift.move
  }

  shifts = min(game.player(game.turn).shifts, planned_shifts)
  var planner = Planner { color: game.turn }
  for goal in goals {
    if planner.can_force_after(game, best, shifts, goal) { continue }
    best = planner.forcing_move(game, shifts, goal) else break
  }

  best
}

// Whether the planner's color can end at least `goal` ahead, with no more than this many shifts.
fn Planner.can_force(edit self, game: Game, shifts: Budget, goal: Halves) -> Bool {
  proved require goal.abs() <= area_limit
  decreases (game.most_turns_left(), 2)

  // These settle a finished game too, since it has no area.
  (needed, area) = (goal - game.lead(@color), game.band.area())
  if needed <= -area { return true }
  if needed > area { return false }

  key = planner_key(game, shifts)
  var gain = @memory.get(key) else Gain {}
  if needed <= gain.least { return true }
  if needed > gain.most { return false }

  is_forced = if game.turn == @color {
    @forcing_move(game, shifts, goal) is not none
  } else {
    not @rival_can_spoil(game, shifts, goal)
  }

  if is_forced { gain.least = needed } else { gain.most = needed - 1 }
  @memory[key] = gain
  is_forced
}

// On the planner's own turn, the first move that makes sure of the goal.
fn Planner.forcing_move(edit self, game: Game, shifts: Budget, goal: Halves) -> Move? {
  proved require game.band.area() != 0, goal.abs() <= area_limit
  claim if result is some(move) { game.allows(move) }
  decreases (game.most_turns_left(), 1)

  for move in @favorite_first(game) {
    if @can_force_after(game, move, shifts, goal) {
      @favorites[stage(game)] = move
      return move
    }
  }

  if shifts == 0 or not game.can_shift() { return none }
  for move in all_shifts(game) {
    if @can_force_after(game, move, shifts, goal) { return move }
  }

  none
}

// On the rival's turn, whether some pull or pass puts the goal out of reach.
fn Planner.rival_can_spoil(edit self, game: Game, shifts: Budget, goal: Halves) -> Bool {
  proved require game.band.area() != 0, goal.abs() <= area_limit
  decreases (game.most_turns_left(), 1)

  for move in @favorite_first(game) {
    if not @can_force_after(game, move, shifts, goal) {
      @favorites[stage(game)] = move
      return true
    }
  }

  false
}

// Whether the planner's color can still force the goal after this move, whoever makes it.
fn Planner.can_force_after(
  edit self,
  game: Game,
  move: Move,
  shifts: Budget,
  goal: Halves,
) -> Bool {
  proved require game.band.area() != 0, game.allows(move), goal.abs() <= area_limit
  proved require if move is :shift(_, _) { shifts > 0 }
  decreases (game.most_turns_left(), 0)

  left = if move is :shift(_, _) { shifts - 1 } else { shifts }
  @can_force(after(game, move), left, goal)
}

// The pulls, or else the pass, in the order to try them.
fn Planner.favorite_first(self, game: Game) -> List<Move> {
  claim every move in result { game.allows(move) and move is not :shift(_, _) }

  var moves = plain_moves(game)
  if @favorites.get(stage(game)) is some(favorite) and moves.find(favorite) is some(at) {
    moves.swap(0, at)
  }

  moves
}

fn stage(game: Game) -> (Color, Int) { (game.turn, game.pegs.size) }

fn planner_key(game: Game, shifts: Budget) -> PlannerKey {
  // A hold stops only shifts, so with none to make, it makes no difference.
  var held: [SmallHole?; max_hold] = [none; max_hold]
  for peg in game.pegs {
    if shifts > 0 and peg.held_for > 0 {
      held[peg.held_for - 1] = SmallHole { x: u8(peg.hole.x), y: u8(peg.hole.y) }
    }
  }

  PlannerKey { holes: holes_of(game), turn: game.turn, shifts: u8(shifts), held }
}
