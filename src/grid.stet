// The pegboard: its holes, and exact areas between them.

pub const columns = 12
pub const rows = 9

pub type Column = Int where 1 <= it <= columns
pub type Row = Int where 1 <= it <= rows

// x runs to the right, and y runs up.
pub data Hole { x: Column, y: Row }

// An area, counted in half squares. Any polygon with its corners in holes has a whole number of
// them, so nothing is ever rounded.
pub type Halves = Int

pub fn all_holes() -> List<Hole> {
  claim every hole: Hole { result.has(hole) }

  var holes = List<Hole>()
  for y in 1..=rows {
    for x in 1..=columns { holes.push(Hole { x, y }) }
  }

  holes
}

// Writes an area in whole squares, as in "7" or "7.5".
pub fn area_text(area: Halves) -> Text {
  require area >= 0

  if area % 2 == 0 { "{area / 2}" } else { "{area / 2}.5" }
}

expect all_holes().size == 108
expect [0, 1, 14, 15].map(area_text) == ["0", "0.5", "7", "7.5"]
