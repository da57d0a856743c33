// Draws the board, with each side's score and prizes beside it.
import ./band { Band, Stretch }
import ./game { Color, Game, Peg }
import ./grid { Hole, area_text, columns, rows }

// Characters from one hole to the next. They're about twice as tall as wide, so squares look
// square.
const across = 4
const down = 2

// There's a margin of one character on each side, for the brackets around a peg.
const width = across * (columns - 1) + 3
const height = down * (rows - 1) + 1

// With any more, a line of the diagram would pass 79 characters, and a terminal would fold it.
const exposed_per_line = 5

// Where a prize's list starts in the panel. A painted line can't be measured, as it has escapes.
const list_indent = "  n 14.5  exposes ".size

const shallow_marks: [Char; 3] = ['\'', '-', '_']

fn column_of(hole: Hole) -> Int { across * (hole.x - 1) + 1 }
fn line_of(hole: Hole) -> Int { down * (rows - hole.y) }

pub type Style = plain | colored

// `code` selects the ink on a terminal.
table Ink | code: Str {
  red     | "1;91"
  blue    | "1;94"
  rubber  | "33"
  faint   | "2"
}

fn ink_of(color: Color) -> Ink {
  match color {
    :red => :red
    :blue => :blue
  }
}

fn Style.paint(self, text: Str, ink: Ink) -> Text {
  match self {
    :plain => text
    :colored => "\u{1b}[{ink.code}m{text}\u{1b}[0m"
  }
}

data Cell { mark: Char, ink: Ink }

type Canvas { cells: List<Cell?> = List.filled(width * height, none) }
  claim @cells.size == width * height

fn Canvas.put(edit self, column: Int, line: Int, mark: Char, ink: Ink) {
  // Nothing is drawn off the edge, where it would wrap onto another line.
  proved require 0 <= column < width, 0 <= line < height

  @cells[line * width + column] = Cell { mark, ink }
}

fn Canvas.line(self, line: Int, style: Style) -> Text {
  var text = ""
  for cell in @cells[line * width..(line + 1) * width] {
    if cell is some(drawn) {
      text.add(style.paint("{drawn.mark}", drawn.ink))
    } else {
      text.push(' ')
    }
  }

  text
}

// The whole number nearest to the point that's `step` of `steps` along the way.
fn part_way(from: Int, to: Int, step: Int, steps: Int) -> Int {
  proved require 0 <= step < steps
  claim min(from, to) <= result <= max(from, to)
  claim 2 * ((result - from) * steps - (to - from) * step).abs() <= steps

  from + (2 * (to - from) * step + steps).floor_div(2 * steps)
}

// A steep stretch gets one mark on each line. A shallow one gets one in each column, which sits
// high, midway or low in its line.
fn Canvas.draw_stretch(edit self, stretch: Stretch) {
  (from_column, to_column) = (column_of(stretch.from), column_of(stretch.to))
  (from_line, to_line) = (line_of(stretch.from), line_of(stretch.to))
  (run, drop) = (to_column - from_column, to_line - from_line)
  if run.abs() <= 2 * drop.abs() {
    mark = if 2 * run.abs() < drop.abs() { '|' } else if run * drop > 0 { '\\' } else { '/' }
    for step in 0..drop.abs() {
      column = part_way(from_column, to_column, step, drop.abs())
      @put(column, from_line + step * drop.sign(), mark, :rubber)
    }
  } else {
    for step in 0..run.abs() {
      third = part_way(3 * from_line + 1, 3 * to_line + 1, step, run.abs())
      @put(from_column + step * run.sign(), third / 3, shallow_marks[third % 3], :rubber)
    }
  }
}

fn Canvas.draw_peg(edit self, peg: Peg, band: Band) {
  (column, line) = (column_of(peg.hole), line_of(peg.hole))
  @put(column, line, peg.letter, ink_of(peg.color))
  if band.touches(peg.hole) {
    @put(column - 1, line, '[', :rubber)
    @put(column + 1, line, ']', :rubber)
  }
}

// Whether a character's position is strictly inside the band. It may lie between holes, so this
// scales the band up to characters.
fn is_inside(band: Band, column: Int, line: Int) -> Bool {
  band.stretches.all(stretch => {
    (from_column, from_line) = (column_of(stretch.from), line_of(stretch.from))
    (run, drop) = (column_of(stretch.to) - from_column, line_of(stretch.to) - from_line)
    run * (line - from_line) < drop * (column - from_column)
  })
}

fn Canvas.shade(edit self, outer: Band, inner: Band) {
  for line in 0..height {
    for column in 0..width {
      if is_inside(outer, column, line) and not is_inside(inner, column, line) {
        @put(column, line, ':', :faint)
      }
    }
  }
}

fn board(game: Game, swept_from: Band) -> Canvas {
  var canvas = Canvas {}
  canvas.shade(swept_from, game.band)
  for stretch in game.band.stretches { canvas.draw_stretch(stretch) }
  for hole in game.open_holes() { canvas.put(column_of(hole), line_of(hole), '.', :faint) }
  for peg in game.pegs { canvas.draw_peg(peg, game.band) }
  canvas
}

fn letter(peg: Peg, style: Style) -> Text { style.paint("{peg.letter}", ink_of(peg.color)) }

fn prize_lines(game: Game, peg: Peg, style: Style) -> List<Text> {
  proved require game.pegs.has(peg)

  snap = game.snap(peg.letter)
  prize = "  {letter(peg, style)} {area_text(snap.prize).pad_start(4)}"
  if snap.exposed.is_empty() { return [prize] }
  var lines = List<Text>()
  for pegs in snap.exposed.chunks(exposed_per_line) {
    start = if lines.is_empty() { "{prize}  exposes " } else { " ".repeat(list_indent) }
    lines.push(start + pegs.map(exposed => letter(exposed, style)).join(" "))
  }

  lines
}

fn side_panel(game: Game, color: Color, style: Style) -> List<Text> {
  player = game.player(color)
  allowance = player.shifts.with_noun("shift", "shifts")
  title = style.paint(color.title, ink_of(color))
  var lines: List<Text> = ["{title}: {area_text(player.score)}  ({allowance} left)"]
  if game.is_over() { return lines }
  outer = game.outer_pegs(color)
  if outer.is_empty() { lines.push("  nothing to pull") }
  for peg in outer { lines.append(prize_lines(game, peg, style)) }
  lines
}

fn hold_lines(game: Game, style: Style) -> List<Text> {
  held = game.pegs.filter(peg => peg.held_for > 0)
  held.sorted_by(peg => peg.letter).map(peg => {
    "{letter(peg, style)} is held for {peg.held_for.with_noun("turn", "turns")}"
  })
}

fn panel(game: Game, style: Style) -> List<Text> {
  var lines: List<Text> = [
    "In the band: {area_text(game.band.area())} of {area_text(game.starting_area)}",
  ]

  for color in Color.all {
    lines.push("")
    lines.append(side_panel(game, color, style))
  }

  holds = hold_lines(game, style)
  if not holds.is_empty() and not game.is_over() {
    lines.push("")
    lines.append(holds)
  }

  lines
}

fn board_lines(canvas: Canvas, style: Style) -> List<Text> {
  var lines = List<Text>()
  for line in 0..height {
    label = if line % down == 0 { "{rows - line / down}" } else { " " }
    lines.push("{label} {canvas.line(line, style)}")
  }

  var axis = ""
  for x in 1..=columns { axis.add("{x}".pad_start(across)) }
  lines.push("{axis} ")
  lines
}

// Given where the band was before, this shades the area that it has just swept.
pub fn draw(game: Game, swept_from: Band? = none, style: Style = :plain) -> List<Text> {
  left = board_lines(board(game, swept_from else game.band), style)
  right = panel(game, style)
  var lines = List<Text>()
  for index in 0..max(left.size, right.size) {
    var line = if index < left.size { copy left[index] } else { " ".repeat(width + 2) }
    if index < right.size { line.add("   {right[index]}") }
    lines.push(line.trim_end())
  }

  lines
}
