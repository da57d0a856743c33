// Saved games for the tests in this folder to share.

pub const board_11 = """
  red human
  blue human
  shifts 2
  peg A 5 9
  peg B 5 6
  peg C 12 6
  peg D 10 5
  peg E 5 4
  peg F 9 4
  peg G 6 3
  peg H 10 3
  peg I 4 2
  peg n 3 9
  peg o 1 8
  peg p 12 8
  peg q 1 7
  peg r 6 7
  peg s 10 7
  peg t 8 6
  peg u 11 6
  peg v 4 3

  """

pub const own_board = """
  red human
  blue human
  shifts 1
  peg A 2 8
  peg B 10 8
  peg C 10 2
  peg D 2 2
  peg E 4 7
  peg n 6 5
  peg o 8 4

  """

pub const own_moves = "pull A\nshift o 8 3\nshift n 7 5\npass\npull C\npull o\npull B\npull n\n"

// A game of four moves, with no passes.
const hexagon = "red human\nblue human\nshifts 0\n"
  + "peg A 2 1\npeg B 6 3\npeg C 2 5\npeg n 5 1\npeg o 5 5\npeg p 1 3\n"

pub const hexagon_moves: List<Text> = ["pull A\n", "pull n\n", "pull B\n", "pull o\n"]

pub fn hexagon_after(count: Int) -> Text { hexagon + hexagon_moves[..count].join("") }

// Plays board 11, and saves it as "My Game.txt" on the way.
pub const typed_with_save = "moves\nh\nSAVE  My Game.txt \nshift D 4 5\npull A\nundo\nmoves\nquit\n"

// Red has nothing to pull at first.
pub const corner_board =
  "red human\nblue human\nshifts 1\n" + "peg A 2 2\npeg n 1 1\npeg o 5 1\npeg p 1 5\n"

// Three moves, which leave five pegs, and Blue to move with the only shift.
pub const five_pegs_game = "red human\nblue normal\nshifts 1\n"
  + "peg A 9 4\npeg B 1 9\npeg n 1 6\npeg o 5 7\npeg p 4 5\npeg q 1 8\npeg r 6 4\n"
  + "shift p 3 6\npull q\npull A\n"
