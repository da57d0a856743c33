// Scatters the pegs for a new game.
import random
import ./band { wrap }
import ./computer
import ./game { Color, Game, Hold, Peg, ShiftCount }
import ./grid { Hole, all_holes }
import ./letters

// Each color has half of the alphabet, and it takes three pegs to enclose anything.
pub type PegCount = Int where 2 <= it <= 13

// Many scatters are lost from the start for one side, so this looks for an even one. It asks for
// less each time, so it soon finds one. The same seed always gives the same board.
pub fn deal(seed: Int, pegs_each: PegCount, shifts: ShiftCount, hold: Hold = 0) -> Game {
  var rng = random.new(seed), margin = 4
  loop {
    game = Game.new(scatter(edit rng, pegs_each), shifts, hold)
    if computer.is_even(game, foresight(pegs_each), margin) { return game }
    margin += 1
  }
}

// How many turns of a scatter are checked: the whole game, passes and all, unless the board is so
// crowded that it would keep the player waiting.
fn foresight(pegs_each: PegCount) -> Size {
  if pegs_each <= 9 { 4 * pegs_each } else { 10 }
}

// Any scatter with some area in it, however uneven.
pub fn scatter(edit rng: random.Rng, pegs_each: PegCount) -> List<Peg> {
  loop {
    var holes = rng.sample(all_holes(), 2 * pegs_each)
    band = wrap(holes)
    if band.area() == 0 { continue }

    // Dealing the outer holes first shares them evenly. Blue, who moves second, gets an odd one.
    holes.sort_by(hole => band.surrounds(hole))
    var red = List<Hole>(), blue = List<Hole>()
    for index, hole in holes {
      if index % 2 == 0 { blue.push(hole) } else { red.push(hole) }
    }

    return lettered(red, :red) + lettered(blue, :blue)
  }
}

// Letters run in reading order, so that a peg is easy to find.
fn lettered(holes: [Hole], color: Color) -> List<Peg> {
  var pegs = List<Peg>()
  for index, hole in holes.sorted_by(it => (-it.y, it.x)) {
    pegs.push(Peg { letter: letters.nth(color, index), color, hole })
  }

  pegs
}
