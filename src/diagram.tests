import random
import ./boards { any_board, crowded_positions, holding, random_move, square, walled }
import ./game { Hold, Move, ShiftCount }
import ./grid { Hole, all_holes }
import ./model

// A printed line has the row's number and the board, then a gap, and then the panel.
const board_width = 49
const gap = "   "

// What each line of a plain diagram has in its panel, down to the last that has anything.
fn panel_in(lines: [Text]) -> List<Text> {
  var right = List<Text>()
  for line in lines {
    rest = line[line.first_bytes(board_width).size..]
    expect rest.is_empty() or rest.starts_with(gap)
    right.push(rest.trim_prefix(gap))
  }

  while right.last() == "" { _ = right.pop() }
  right
}

test "the diagram shows the band, the pegs and each prize" {
  expect draw(square()).join("\n") == """
    9                                                   In the band: 16 of 16

    8                                                   Red: 0  (1 shift left)
                                                          A    4
    7                                                     B    4  exposes p
                                                          C    0
    6
                                                        Blue: 0  (1 shift left)
    5 [o]-------------[B]                                 n    4
       |               |                                  o    8  exposes D p
    4  |   .   .   p   |
       |               |
    3  |   .   D   .   |
       |               |
    2  |   .   .   .   |
       |               |
    1 [A]-----[C]-----[n]
       1   2   3   4   5   6   7   8   9  10  11  12
    """
}

test "each peg is drawn at its hole, in brackets if it touches" (
  first: Hole,
  others: List<(Hole, Bool)>,
) {
  game = any_board(first, others)
  lines = draw(game)
  for peg in game.pegs {
    line = lines.first_where(it => it.starts_with("{peg.hole.y} ")) else panic("a row is missing")
    column = 4 * peg.hole.x - 1
    expect Char(line[column]) == peg.letter
    expect (line[column - 1] == '[') == game.band.touches(peg.hole)
  }
}

test "a panel that's taller than the board is shown whole" {
  var pegs = List<Peg>()
  for index, hole in all_holes().filter(it => it.y == 1 or it.y == 9) {
    pegs.push(Peg { letter: Char(u8(index) + 'A'), color: :red, hole })
  }

  lines = draw(Game.new(pegs, shifts: 0))
  expect lines.size == 30 and lines[26].trim() == "X    4" and lines[29].trim() == "nothing to pull"
}

test "the area that a pull swept is shaded" {
  lines = draw(square().after(:pull('C')).after(:pull('o')), swept_from: square().band)
  expect lines[8..17].map(line => line.first_bytes(22).trim_end()).join("\n") == """
    5                 [B]
        :::::::::::::/ |
    4   ::::::::::[p]  |
        :::::::::/     |
    3   ::::::[D]  .   |
        :::::/         |
    2   :::/   .   .   |
        :/             |
    1 [A]-------------[n]
    """
}

// What a terminal shows, without the escapes that color it.
fn on_screen(text: Str) -> Text {
  var bare = text.replace("\u{1b}[0m", "")
  for ink in Ink.all { bare = bare.replace("\u{1b}[{ink.code}m", "") }
  bare
}

test "color adds only escapes, and pegs get their own" {
  colored = draw(square(), style: :colored).join("\n")
  expect colored.contains("\u{1b}[1;91mD") and colored.contains("\u{1b}[1;94mp")
  expect on_screen(colored) == draw(square()).join("\n")
}

test "the band has a mark for each slope" {
  game = boards.board([('A', 1, 2), ('B', 8, 1), ('n', 12, 4), ('o', 11, 9), ('p', 3, 8)])
  expect draw(game).map(line => line.first_bytes(board_width).trim_end()).join("\n") == """
    9                                   _____-[o]
                        _____-----''''''       |
    8         [p]-'.'''.   .   .   .   .   .   .|
              /                                 |
    7         /.   .   .   .   .   .   .   .   . |
             /                                   |
    6       /  .   .   .   .   .   .   .   .   . |
            /                                     |
    5      /   .   .   .   .   .   .   .   .   .  |
          /                                        |
    4     /.   .   .   .   .   .   .   .   .   .  [n]
         /                                      -'
    3   /  .   .   .   .   .   .   .   .   . _-'
        /                                 _-'
    2 [A]-_.__ .   .   .   .   .   .   .-'
              '''''-----____         _-'
    1                       '''''-[B]
       1   2   3   4   5   6   7   8   9  10  11  12
    """
}

// A character's place in the printed diagram, counted from the top left.
data Spot { column: Int, line: Int }

fn spot_of(hole: Hole) -> Spot { Spot { column: 4 * hole.x - 1, line: 18 - 2 * hole.y } }

// A straight piece of the model's band, on the page.
data Piece { from: Spot, run: Int, drop: Int }

fn pieces_around(game: Game) -> List<Piece> {
  model.fences(game.pegs.map(peg => peg.hole)).map(((a, b)) => {
    (from, to) = (spot_of(a), spot_of(b))
    Piece { from, run: to.column - from.column, drop: to.line - from.line }
  })
}

// Whether the piece passes through the spot just where this mark's ink would be: to within half a
// column for a steep mark, and a sixth of a line for a shallow one.
fn Piece.is_drawn_by(self, mark: Char, spot: Spot) -> Bool {
  (right, below) = (spot.column - @from.column, spot.line - @from.line)
  if @run.abs() > 2 * @drop.abs() {
    thirds_below = match mark {
      '\'' => 3 * below - 1
      '-' => 3 * below
      '_' => 3 * below + 1
      else => return false
    }

    return right * (right - @run) <= 0
      and 2 * (thirds_below * @run - 3 * right * @drop).abs() <= @run.abs()
  }

  leans_the_same_way = match mark {
    '|' => 2 * @run.abs() < @drop.abs()
    '/' => 2 * @run.abs() >= @drop.abs() and @run.sign() != @drop.sign()
    '\\' => 2 * @run.abs() >= @drop.abs() and @run.sign() == @drop.sign()
    else => false
  }

  leans_the_same_way
    and below * (below - @drop) <= 0
    and 2 * (right * @drop - below * @run).abs() <= @drop.abs()
}

const band_marks = "'-_|/\\"

fn mark_at(lines: [Text], spot: Spot) -> Char { Char(lines[spot.line].get(spot.column) else ' ') }

// Every spot between the row numbers and the panel.
fn board_spots() -> List<Spot> {
  var spots = List<Spot>()
  for line in 0..17 {
    for column in 2..board_width { spots.push(Spot { column, line }) }
  }

  spots
}

fn expect_real_band(game: Game) {
  (lines, pieces, spots) = (draw(game), pieces_around(game), board_spots())
  marks = band_marks.char_list()
  for spot in spots {
    mark = mark_at(lines, spot)
    if marks.has(mark) { expect pieces.any(piece => piece.is_drawn_by(mark, spot)) }
  }

  // A peg, a dot or another stretch may cover the band, but it has no gaps.
  inked = spots.filter(spot => mark_at(lines, spot) != ' ')
  for piece in pieces {
    passed = inked.filter(spot => marks.any(mark => piece.is_drawn_by(mark, spot)))
    if piece.run.abs() > 2 * piece.drop.abs() {
      expect Set.of(passed.map(spot => spot.column)).size == piece.run.abs() + 1
    } else {
      expect Set.of(passed.map(spot => spot.line)).size == piece.drop.abs() + 1
    }
  }
}

test "the band that's drawn is the real band" (first: Hole, others: List<(Hole, Bool)>) {
  expect_real_band(any_board(first, others))
}

test "a stretch of any slope and length is drawn where it lies" {
  corner = each(Hole { x: 1, y: 1 }, Hole { x: 1, y: 9 })
  for hole in all_holes() { expect_real_band(any_board(corner, [(hole, false)])) }
}

test "the dots are the free holes inside the band" (first: Hole, others: List<(Hole, Bool)>) {
  game = any_board(first, others)
  (lines, holes) = (draw(game), game.pegs.map(peg => peg.hole))
  dots = board_spots().filter(spot => mark_at(lines, spot) == '.')
  open = all_holes().filter(hole => model.place(holes, hole) == :inside and not holes.has(hole))
  expect Set.of(dots) == Set.of(open.map(spot_of))
}

fn is_within(pieces: [Piece], spot: Spot) -> Bool {
  not pieces.is_empty() and pieces.all(piece => {
    piece.drop * (spot.column - piece.from.column) > piece.run * (spot.line - piece.from.line)
  })
}

test "the shading covers what a pull swept, and nothing else" (
  first: Hole,
  others: [(Hole, Bool); 6],
) {
  before = any_board(first, others)
  for peg in before.pegs {
    after = before.after(:pull(peg.letter)) catch _ { continue }
    lines = draw(after, swept_from: before.band)
    (outer, inner) = (pieces_around(before), pieces_around(after))
    for spot in board_spots() {
      is_swept = is_within(outer, spot) and not is_within(inner, spot)
      expect mark_at(lines, spot) != if is_swept { ' ' } else { ':' }
    }
  }
}

test "each side's panel has its own score and shifts, whoever is to move" {
  shifted = square().after(:shift('D', Hole { x: 2, y: 2 }))
  (game, blue_score) = each((shifted, 0), (shifted.after(:pull('n')), 4))
  lines = draw(game)
  expect lines.any(line => line.ends_with("Red: 0  (0 shifts left)"))
  expect lines.any(line => line.ends_with("Blue: {blue_score}  (1 shift left)"))
}

// For each prize in a plain diagram, its peg's letter and then the letters that are listed under
// it.
fn listed_pegs(lines: [Text]) -> List<List<Text>> {
  var lists = List<List<Text>>()
  for line in panel_in(lines).filter(it => not it.is_empty()) {
    words = line.words().map(word => "{word}")
    if words[0].size > 1 { continue }  // It isn't about a peg.
    if words.any(word => word[0].is_digit()) { lists.push([]) }
    lists[lists.size - 1].append(words.filter(word => word.size == 1 and word[0].is_letter()))
  }

  lists
}

test "each prize lists the pegs that its pull would expose, once each, and no others" {
  for game in crowded_positions().filter(it => not it.is_over()) {
    outer = model.outer(game.pegs).sorted_by(peg => Int(peg.color))
    expect listed_pegs(draw(game))
      == outer.map(peg => ["{peg.letter}"] + model.exposed(game.pegs, peg))
  }
}

fn expect_no_wide_line(game: Game, style: Style) {
  for line in draw(game, style: style) { expect on_screen(line).char_count() <= 79 }
}

test "no line of a crowded diagram is wider than 79 characters" {
  style = each(Style.all)
  for game in crowded_positions() { expect_no_wide_line(game, style) }
}

// Scores and prizes are widest when a few pegs enclose much of the board.
test "no line is wider than 79 characters as a sparse board is cleared" (
  first: Hole,
  others: [(Hole, Bool); 6],
  shifts: ShiftCount,
  style: Style,
) {
  var game = Game.new(any_board(first, others).pegs, shifts)
  expect_no_wide_line(game, style)
  while not game.is_over() {
    game.play(
      if game.outer_pegs(game.turn).first() is some(peg) { :pull(peg.letter) } else { :pass }
    )
    expect_no_wide_line(game, style)
  }
}

test "a list goes five to a line, under its first peg" {
  for game in crowded_positions().filter(it => not it.is_over()) {
    right = panel_in(draw(game))
    for peg in model.outer(game.pegs) {
      top = right.find_where(line => line.starts_with("  {peg.letter} ")) else panic("no prize")
      exposed = model.exposed(game.pegs, peg)
      if exposed.is_empty() { continue }
      column = right[top].find_bytes("exposes ") else panic("no list")
      for index, name in exposed {
        expect right[top + index / 5][column + 8 + 2 * (index % 5)] == name[0]
      }
    }
  }
}

test "in color, a long list has the same layout, and each peg keeps its color" {
  for game in crowded_positions() {
    (plain, colored) = (draw(game), draw(game, style: :colored).join("\n"))
    expect on_screen(colored) == plain.join("\n")

    // A peg is painted once on the board, and wherever the panel names it.
    named = listed_pegs(plain).flat_map(list => list)
    for peg in game.pegs {
      code = if peg.color == :red { "1;91" } else { "1;94" }
      expect colored.count("\u{1b}[{code}m{peg.letter}\u{1b}[0m")
        == 1 + named.count(name => name == "{peg.letter}")
    }
  }
}

test "the panel ends with the held pegs, in alphabetical order and in their colors" {
  var game = Game.new(square().pegs.reversed(), shifts: 1, hold: 2)
  game.play(:shift('p', Hole { x: 2, y: 4 }))
  game.play(:shift('D', Hole { x: 2, y: 2 }))
  expect panel_in(draw(game))
    .join("\n")
    .ends_with("n    4\n\nD is held for 2 turns\np is held for 1 turn")

  colored = draw(game, style: :colored).join("\n")
  expect colored.contains("\u{1b}[1;91mD\u{1b}[0m is held")
  expect colored.contains("\u{1b}[1;94mp\u{1b}[0m is held")
  expect on_screen(colored) == draw(game).join("\n")
}

test "a held peg is listed on the band too, but not once the game is over" {
  var game = holding(boards.board([('n', 1, 1), ('B', 9, 1), ('p', 1, 9), ('A', 3, 3)]), 4)
  game.play(:shift('A', Hole { x: 2, y: 2 }))
  game.play(:pull('n'))
  expect panel_in(draw(game)).join("\n").ends_with("\n\nA is held for 3 turns")
  game.play(:pull('B'))
  expect game.is_over() and panel_in(draw(game)).join("\n").ends_with("(5 shifts left)")
}

test "a crowded panel lists just the model's holds, within 79 characters" (seed: Int, hold: Hold) {
  var rng = random.new(seed), moves = List<Move>()
  var game = holding(walled(edit rng), hold)
  while not game.is_over() {
    var holds = List<Text>()
    for name in game.pegs.map(peg => peg.letter).sorted() {
      turns = model.held_for(moves, hold, name)
      if turns > 0 {
        holds.push("{name} is held for {turns} turn{if turns > 1 { "s" } else { "" }}")
      }
    }

    right = panel_in(draw(game)).join("\n")
    expect right.count("held") == holds.size
    expect holds.is_empty() or right.ends_with("\n\n" + holds.join("\n"))
    expect_no_wide_line(game, :colored)

    move = random_move(edit rng, game)
    game.play(move)
    moves.push(move)
  }
}
