import ./boards { scatter, square }
import ./grid { Hole, all_holes }

test "the diagram shows the band, the pegs and each prize" {
  expect draw(square()).join("\n") == """
    9                                                   In the band: 16 of 16

    8                                                   Red: 0  (1 shift left)
                                                          A    4
    7                                                     B    4  exposes p
                                                          C    0
    6
                                                        Blue: 0  (1 shift left)
    5 [o]-------------[B]                                 n    4
       |               |                                  o    8  exposes D p
    4  |   .   .   p   |
       |               |
    3  |   .   D   .   |
       |               |
    2  |   .   .   .   |
       |               |
    1 [A]-----[C]-----[n]
       1   2   3   4   5   6   7   8   9  10  11  12
    """
}

test "each peg is drawn at its hole, in brackets if it touches" (
  first: Hole,
  others: List<(Hole, Bool)>,
) {
  game = scatter(first, others)
  lines = draw(game)
  for peg in game.pegs {
    line = lines.first_where(it => it.starts_with("{peg.hole.y} ")) else panic("a row is missing")
    column = 4 * peg.hole.x - 1
    expect Char(line[column]) == peg.letter
    expect (line[column - 1] == '[') == game.band.touches(peg.hole)
  }
}

test "a panel that's taller than the board is shown whole" {
  var pegs = List<Peg>()
  for index, hole in all_holes().filter(it => it.y == 1 or it.y == 9) {
    pegs.push(Peg { letter: Char(u8(index) + 'A'), color: :red, hole })
  }

  lines = draw(Game.new(pegs, shifts: 0))
  expect lines.size == 30 and lines[26].trim() == "X    4" and lines[29].trim() == "nothing to pull"
}

test "the area that a pull swept is shaded" {
  lines = draw(square().after(:pull('C')).after(:pull('o')), swept_from: square().band)
  expect lines[8..17].map(line => line.first_bytes(22).trim_end()).join("\n") == """
    5                 [B]
        :::::::::::::/ |
    4   ::::::::::[p]  |
        :::::::::/     |
    3   ::::::[D]  .   |
        :::::/         |
    2   :::/   .   .   |
        :/             |
    1 [A]-------------[n]
    """
}

test "color adds only escapes, and pegs get their own" {
  colored = draw(square(), style: :colored).join("\n")
  expect colored.contains("\u{1b}[1;91mD") and colored.contains("\u{1b}[1;94mp")

  var bare = colored.replace("\u{1b}[0m", "")
  for ink in Ink.all { bare = bare.replace("\u{1b}[{ink.code}m", "") }
  expect bare == draw(square()).join("\n")
}
