// The text of a saved game: its seats, its starting position and its moves.
import ./command
import ./history { History }
import ./session { Seat }

pub data SavedGame { red: Seat, blue: Seat, history: History }

pub fn encode(saved: SavedGame) -> Text {
  start = saved.history.position(0)
  var text = "red {saved.red.name}\nblue {saved.blue.name}\nshifts {start.red.shifts}\n"
  for peg in start.pegs { text.add("peg {peg.letter} {peg.hole.x} {peg.hole.y}\n") }
  for played in saved.history.moves { text.add("{command.spell(played.move)}\n") }
  text
}
