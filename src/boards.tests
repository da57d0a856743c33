// Boards for tests to share.
import ./game { Game, Peg }
import ./grid { Hole }

// Capital letters are red, and small ones are blue. Each side has one shift.
pub fn board(pegs: [(Char, Int, Int)]) -> Game {
  placed = pegs.map(((letter, x, y)) => Peg {
    letter,
    color: if letter is 'A'..='Z' { :red } else { :blue },
    hole: Hole { x, y },
  })

  Game.new(placed, shifts: 1)
}

//   o . . . B
//   . . . p .
//   . . D . .
//   . . . . .
//   A . C . n
pub fn square() -> Game {
  board([('A', 1, 1), ('B', 5, 5), ('C', 3, 1), ('D', 3, 3), ('n', 5, 1), ('o', 1, 5), ('p', 4, 4)])
}

// Red's move differs at each level: easy pulls D, normal pulls C, and hard pulls B.
pub fn puzzle() -> Game {
  red = [('A', 8, 7), ('B', 10, 6), ('C', 12, 5), ('D', 11, 4)]
  board(red + [('n', 3, 7), ('o', 1, 5), ('p', 2, 3), ('q', 4, 3)])
}

// Up to 13 pegs, of any mix of colors. Where two share a hole, the first stays.
pub fn scatter(first: Hole, others: [(Hole, Bool)]) -> Game {
  var pegs: List<Peg> = [Peg { letter: 'A', color: :red, hole: first }]
  for (hole, is_red) in others.first_items(12) {
    if pegs.any(peg => peg.hole == hole) { continue }
    letter = Char(u8(pegs.size) + if is_red { 'A' } else { 'n' })
    pegs.push(Peg { letter, color: if is_red { :red } else { :blue }, hole })
  }

  Game.new(pegs, shifts: 2)
}
