// Reads the lines that a player types.
import ./game { Move }
import ./grid { Column, Hole, Row }
import ./letters

pub type Command = play(Move) | peek(Move) | hint | undo | moves | save(Text) | show | help | quit
pub type Mistake = not_understood | off_the_board

const separators = ascii_set(" \t,")

// Case matters only in a file's name, since the two colors never share a letter.
pub fn parse(line: Str) -> Command {
  if file_to_save(line) is some(name) { return :save(name) }

  lower = line.lower_ascii()
  words = lower.split_in(separators).filter(word => not word.is_empty())
  match words {
    [] | ["show"] => :show
    ["help"] | ["?"] => :help
    ["quit"] => :quit
    ["hint"] => :hint
    ["undo"] => :undo
    ["moves"] => :moves
    ["peek", ..] => :peek(move_from(words[1..]))
    else => :play(move_from(words))
  }
}

// The FILE of `save FILE` is the rest of the line, with any spaces and commas inside it.
fn file_to_save(line: Str) -> Str? {
  trimmed = line.trim()
  first_word = try trimmed.words().first()
  name = trimmed[first_word.size..].trim()
  if first_word.lower_ascii() == "save" and not name.is_empty() { name } else { none }
}

fn move_from(words: [Str]) -> Move {
  match words {
    ["pass"] => :pass
    ["pull", peg] | [peg] => :pull(letter(peg))
    ["shift", peg, x, y] | ["shift", peg, "to", x, y] => :shift(letter(peg), hole(x, y))
    else => fail Mistake.not_understood
  }
}

// Returns the letter as the diagram shows it, whichever case it was typed in.
pub fn letter(word: Str) -> Char {
  if word.size != 1 or not word[0].is_letter() { fail Mistake.not_understood }
  letters.as_shown(word[0])
}

pub fn hole(column: Str, row: Str) -> Hole {
  x = column.to_int() else fail Mistake.not_understood
  y = row.to_int() else fail Mistake.not_understood
  Hole {
    x: Column.of(x) else fail Mistake.off_the_board,
    y: Row.of(y) else fail Mistake.off_the_board,
  }
}

// The line that makes this move.
pub fn spell(move: Move) -> Text {
  match move {
    :pull(peg) => "pull {peg}"
    :shift(peg, to) => "shift {peg} {to.x} {to.y}"
    :pass => "pass"
  }
}
