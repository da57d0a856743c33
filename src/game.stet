// The rules. Only this module can change a Game, and only by `play`.
import ./band {
  Band, are_in_line, only_a_line_has_no_area, area_is_exact, area_is_limited, area_limit, is_hull,
  is_left_of, is_on, loses_what_it_sweeps, swept, wrap,
}
import ./grid { Halves, Hole, all_holes }

pub table Color | title: Str {
  red           | "Red"
  blue          | "Blue"
}

pub fn Color.rival(self) -> Color {
  match self {
    :red => :blue
    :blue => :red
  }
}

// Shifts are scarce.
pub const max_shifts = 5
pub type ShiftCount = Int where 0 <= it <= max_shifts

// The turns for which a peg can't be shifted, counting both players' turns and passes.
pub const max_hold = 4
pub type Hold = Int where 0 <= it <= max_hold

// `held_for` counts the turn that's now being played.
pub data Peg { letter: Char, color: Color, hole: Hole, held_for: Hold = 0 }
pub data Player { score: Halves = 0, shifts: ShiftCount }
pub type Move = pull(Char) | shift(Char, Hole) | pass

pub type Refusal =
  | game_over
  | no_such_peg(Char)
  | rivals_peg(Char)
  | not_touching(Char)
  | no_shifts_left
  | not_inner(Char)
  | not_inside(Hole)
  | occupied(Hole)
  | held(Char, turns: Hold)
  | must_not_pass

pub type Game {
  pub readonly pegs: List<Peg>,
  pub readonly band: Band,
  pub readonly starting_area: Halves,
  pub readonly red: Player,
  pub readonly blue: Player,
  pub readonly turn: Color,
  pub readonly hold: Hold,  // How long each shift holds its peg.
}
  claim is_hull(@band, @pegs.map(peg => peg.hole))
  claim @red.score + @blue.score + @band.area() == @starting_area
  claim are_distinct(@pegs)
  claim @red.score >= 0 and @blue.score >= 0 and @band.area() >= 0
  claim @starting_area <= area_limit
  claim every peg in @pegs { peg.held_for <= @hold }  // So with a hold of 0, no peg is ever held.

spec fn are_distinct(pegs: [Peg]) -> Bool {
  every i in 0..pegs.size {
    every j in 0..i {
      pegs[i].letter != pegs[j].letter and pegs[i].hole != pegs[j].hole
    }
  }
}

// Red moves first.
pub fn Game.new(take pegs: List<Peg>, shifts: ShiftCount, hold: Hold = 0) -> Game {
  require not pegs.is_empty(), every peg in pegs { peg.held_for == 0 }
  require every i in 0..pegs.size {
    every j in 0..i {
      pegs[i].letter != pegs[j].letter and pegs[i].hole != pegs[j].hole
    }
  }

  claim result.pegs == old pegs and result.turn == :red and result.hold == hold
  claim result.red == Player { score: 0, shifts } and result.blue == result.red

  band = band_around(pegs)
  proof area_is_exact(band, pegs.map(peg => peg.hole), pegs[0].hole)
  proof area_is_limited(band)
  player = Player { shifts }
  Game { starting_area: band.area(), pegs, band, red: player, blue: player, turn: :red, hold }
}

fn band_around(pegs: [Peg]) -> Band { wrap(pegs.map(peg => peg.hole)) }

pub fn Game.player(self, color: Color) -> Player {
  match color {
    :red => @red
    :blue => @blue
  }
}

// How far the color is ahead, which is negative if it's behind.
pub fn Game.lead(self, color: Color) -> Halves {
  @player(color).score - @player(color.rival()).score
}

pub fn Game.is_over(self) -> Bool {
  claim result == are_in_line(@pegs.map(peg => peg.hole))

  proof only_a_line_has_no_area(@band, @pegs.map(peg => peg.hole))
  @band.area() == 0
}

// The pegs of this color that the band touches.
pub fn Game.outer_pegs(self, color: Color) -> List<Peg> {
  claim every peg in result { @pegs.has(peg) }
  claim every peg in @pegs { result.has(peg) == (peg.color == color and @is_outer(peg)) }

  @pegs.filter(peg => peg.color == color and @band.touches(peg.hole))
}

pub fn Game.is_free(self, hole: Hole) -> Bool { @pegs.all(peg => peg.hole != hole) }

pub fn Game.inner_pegs(self) -> List<Peg> {
  claim every peg in result { @pegs.has(peg) }
  claim every peg in @pegs { result.has(peg) == not @is_outer(peg) }

  @pegs.filter(peg => not @band.touches(peg.hole))
}

// The inner pegs that aren't held.
pub fn Game.shiftable_pegs(self) -> List<Peg> {
  claim every peg in result { @pegs.has(peg) }
  claim every peg in @pegs { result.has(peg) == @may_shift(peg) }

  @pegs.filter(peg => peg.held_for == 0 and not @band.touches(peg.hole))
}

// The holes that a peg could be shifted to.
pub fn Game.open_holes(self) -> List<Hole> {
  claim every hole: Hole { result.has(hole) == @is_open(hole) }

  all_holes().filter(hole => @band.surrounds(hole) and @is_free(hole))
}

pub fn Game.can_shift(self) -> Bool {
  claim result == @allows_a_shift()

  prove if @shiftable_pegs().first() is some(peg) and @open_holes().first() is some(to) {
    @pegs.has(peg) and @allows(:shift(peg.letter, to)) == (@player(@turn).shifts > 0)
  }

  @player(@turn).shifts > 0 and not @shiftable_pegs().is_empty() and not @open_holes().is_empty()
}

pub fn Game.must_pass(self) -> Bool {
  claim result == (@allows(:pass) and not @allows_a_shift())

  @outer_pegs(@turn).is_empty() and not @can_shift()
}

fn Game.index_of(self, letter: Char) -> Int {
  @pegs.find_where(peg => peg.letter == letter) else fail Refusal.no_such_peg(letter)
}

pub spec fn Game.is_outer(self, peg: Peg) -> Bool {
  any stretch in @band.stretches { is_on(stretch, peg.hole) }
}

spec fn Game.may_pull(self, peg: Peg) -> Bool { peg.color == @turn and @is_outer(peg) }
pub spec fn Game.may_shift(self, peg: Peg) -> Bool { peg.held_for == 0 and not @is_outer(peg) }

pub spec fn Game.is_open(self, hole: Hole) -> Bool {
  (every peg in @pegs { peg.hole != hole })
    and every stretch in @band.stretches { is_left_of(stretch, hole) }
}

pub spec fn Game.allows(self, move: Move) -> Bool {
  match move {
    :pull(letter) => any peg in @pegs { peg.letter == letter and @may_pull(peg) }
    :shift(letter, to) => @player(@turn).shifts > 0
      and (any peg in @pegs { peg.letter == letter and @may_shift(peg) })
      and @is_open(to)
    :pass => every peg in @pegs { not @may_pull(peg) }
  }
}

pub spec fn Game.allows_a_shift(self) -> Bool {
  any peg in @pegs {
    any to: Hole { @allows(:shift(peg.letter, to)) }
  }
}

// The most turns that the game can still last. Each pull uses up a peg and each shift a shift, and
// there's at most one pass before either.
pub spec fn Game.most_turns_left(self) -> Int {
  2 * (@pegs.size + @red.shifts + @blue.shifts) + if @allows(:pass) { 1 } else { 0 }
}

// Each hold is a turn shorter, and nothing else is different.
spec fn a_turn_later(pegs: [Peg]) -> [Peg] {
  pegs.map(peg => Peg { ..peg, held_for: max(peg.held_for - 1, 0) })
}

// Makes a move for the player whose turn it is, or fails with a Refusal.
pub fn Game.play(edit self, move: Move) {
  spec before = old self
  spec mover = before.turn

  claim succeeds == (before.band.area() != 0 and before.allows(move))
  claim if fails { self == before } else { @turn != mover }
  claim @starting_area == before.starting_area and @hold == before.hold
  claim @player(mover.rival()) == before.player(mover.rival())

  // A pull takes that peg alone, and scores the area that the band loses.
  claim if succeeds and move is :pull(letter) {
    @player(mover).score == before.player(mover).score + before.band.area() - @band.area()
      and @player(mover).shifts == before.player(mover).shifts
      and any index, peg in before.pegs {
        peg.letter == letter and @pegs == a_turn_later(before.pegs).without(index)
      }
  }

  // That's the area between the peg and the new band, and no move lowers a score.
  claim if succeeds and move is :pull(letter) {
    every peg in before.pegs {
      if peg.letter == letter {
        @player(mover).score == before.player(mover).score + swept(@band, peg.hole)
      }
    }
  }

  claim @red.score >= before.red.score and @blue.score >= before.blue.score

  // A shift moves and holds that peg alone, leaves the band as it was, and costs one shift.
  claim if succeeds and move is :shift(letter, to) {
    @band == before.band
      and @player(mover).score == before.player(mover).score
      and @player(mover).shifts == before.player(mover).shifts - 1
      and any index, peg in before.pegs {
        peg.letter == letter
          and @pegs == a_turn_later(before.pegs)
            .with_item_at(index, Peg { ..peg, hole: to, held_for: @hold })
      }
  }

  claim if succeeds and move is :pass {
    @pegs == a_turn_later(before.pegs)
      and @band == before.band
      and @player(mover) == before.player(mover)
  }

  // No move puts a held peg in another hole.
  claim every peg in before.pegs {
    every later in @pegs {
      if later.letter == peg.letter and peg.held_for > 0 { later.hole == peg.hole }
    }
  }

  // Every game ends, however it's played.
  claim if succeeds { 0 <= @most_turns_left() < before.most_turns_left() }
  claim terminates
  claim never panics

  proof some_peg_is_outer(self)
  if @is_over() { fail Refusal.game_over }
  match move {
    :pull(letter) => @pull(letter)
    :shift(letter, to) => @shift(letter, to)
    :pass => if not @outer_pegs(@turn).is_empty() { fail Refusal.must_not_pass }
  }

  @update_holds(move)
  @turn = @turn.rival()
}

// As a turn ends, the peg that it shifted starts its hold, and the other holds run down.
fn Game.update_holds(edit self, move: Move) {
  for edit peg in @pegs {
    if move is :shift(letter, _) and letter == peg.letter {
      peg.held_for = @hold
    } else if peg.held_for > 0 {
      peg.held_for -= 1
    }
  }
}

// A hold doesn't stop a pull, since a player may pull any peg of theirs that the band touches.
fn Game.pull(edit self, letter: Char) {
  index = @index_of(letter)
  if @pegs[index].color != @turn { fail Refusal.rivals_peg(letter) }
  if not @band.touches(@pegs[index].hole) { fail Refusal.not_touching(letter) }

  area_before = @band.area()
  spec before = self
  _ = @pegs.remove(index)
  @band = band_around(@pegs)
  proof pull_sweeps(before.band, before.pegs, index, @band)
  prize = area_before - @band.area()
  edit mover = if @turn == :red { @red } else { @blue }
  mover.score += prize
}

proof fn pull_sweeps(before: Band, pegs: [Peg], index: Int, after: Band) {
  require 0 <= index < pegs.size, is_hull(before, pegs.map(peg => peg.hole))
  require is_hull(after, pegs.without(index).map(peg => peg.hole))
  claim before.area() - after.area() == swept(after, pegs[index].hole)
  claim 0 <= after.area() <= before.area()

  spec holes = pegs.map(peg => peg.hole)
  spec rest = pegs.without(index).map(peg => peg.hole)
  prove rest == holes.without(index)
  loses_what_it_sweeps(before, holes, after, rest, holes[index])
  area_is_exact(after, rest, after.stretches[0].from)
}

fn Game.shift(edit self, letter: Char, to: Hole) {
  if @player(@turn).shifts == 0 { fail Refusal.no_shifts_left }
  index = @index_of(letter)
  if @band.touches(@pegs[index].hole) { fail Refusal.not_inner(letter) }
  if not @band.surrounds(to) { fail Refusal.not_inside(to) }
  if not @is_free(to) { fail Refusal.occupied(to) }
  if @pegs[index].held_for > 0 { fail Refusal.held(letter, @pegs[index].held_for) }

  proof shift_keeps_hull(@band, @pegs, index, to)
  @pegs[index].hole = to
  edit mover = if @turn == :red { @red } else { @blue }
  mover.shifts -= 1
}

// The peg that moves isn't a corner, so the same band still fits.
proof fn shift_keeps_hull(band: Band, pegs: [Peg], index: Int, to: Hole) {
  require 0 <= index < pegs.size, is_hull(band, pegs.map(peg => peg.hole))
  require every stretch in band.stretches {
    not is_on(stretch, pegs[index].hole) and is_left_of(stretch, to)
  }

  claim is_hull(
    band,
    pegs.with_item_at(index, Peg { ..pegs[index], hole: to }).map(peg => peg.hole),
  )

  spec holes = pegs.map(peg => peg.hole)
  spec moved = pegs.with_item_at(index, Peg { ..pegs[index], hole: to }).map(peg => peg.hole)
  prove moved == holes.with_item_at(index, to)
}

// The game as it would be after the move.
pub fn Game.after(self, move: Move) -> Game {
  claim terminates
  claim never panics

  var next = copy self
  next.play(move)
  next
}

// What pulling a peg would do: the area that it would score, and the pegs that the band would newly
// touch.
pub data Snap { prize: Halves, band: Band, exposed: List<Peg> }

// Looks ahead to the pull of a peg, whoever's turn it is.
pub fn Game.snap(self, letter: Char) -> Snap {
  require not @is_over()
  proved require any peg in @pegs { peg.letter == letter }
  claim result.prize >= 0

  // This covers the rival's pegs too, whose prizes are shown though they can't be pulled yet.
  claim any index, peg in @pegs {
    peg.letter == letter
      and is_hull(result.band, @pegs.without(index).map(other => other.hole))
      and result.prize == swept(result.band, peg.hole)
  }

  claim every peg in result.exposed { @pegs.has(peg) }
  claim every peg in @pegs {
    result.exposed.has(peg)
      == (peg.letter != letter
        and not @is_outer(peg)
        and any stretch in result.band.stretches { is_on(stretch, peg.hole) })
  }

  claim terminates
  claim never panics

  index = @index_of(letter) catch _ { panic("only a peg on the board has a prize") }
  var rest = copy @pegs
  _ = rest.remove(index)
  band = band_around(rest)
  proof pull_sweeps(@band, @pegs, index, band)
  prove every peg in @pegs { rest.has(peg) == (peg.letter != letter) }
  exposed = rest.filter(peg => band.touches(peg.hole) and not @band.touches(peg.hole))
  prove every peg in @pegs {
    exposed.has(peg) == (rest.has(peg) and band.touches(peg.hole) and not @band.touches(peg.hole))
  }

  prove every peg in @pegs { @band.touches(peg.hole) == @is_outer(peg) }
  prove every peg in @pegs {
    band.touches(peg.hole) == any stretch in band.stretches { is_on(stretch, peg.hole) }
  }

  Snap { prize: @band.area() - band.area(), band, exposed }
}

// The prize that's on offer for a peg is what its pull scores.
pub proof fn prize_is_paid(game: Game, letter: Char) {
  claim if game.after(:pull(letter)) returns next {
    next.player(game.turn).score == game.player(game.turn).score + game.snap(letter).prize
  }
}

// The game never gets stuck: if one player has to pass, the other has a peg to pull.
pub proof fn pass_leaves_a_pull(game: Game) {
  claim if game.after(:pass) returns next {
    next.band.area() != 0 and any peg in next.pegs { next.allows(:pull(peg.letter)) }
  }
}

// Until the game is over, the player to move has a move that `play` accepts.
pub proof fn there_is_a_move(game: Game) {
  claim game.allows(:pass) or any peg in game.pegs { game.allows(:pull(peg.letter)) }
}

proof fn some_peg_is_outer(game: Game) {
  claim any peg in game.pegs { game.is_outer(peg) }
}
