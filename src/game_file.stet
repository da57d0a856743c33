// The text of a saved game: its seats, its starting position and its moves.
import ./band { wrap }
import ./command { Mistake }
import ./game { Color, Game, Move, Peg, Refusal, max_hold, max_shifts }
import ./grid { Hole }
import ./history { History }
import ./letters
import ./session { Seat, Session }

pub data SavedGame { red: Seat, blue: Seat, history: History }

pub type Fault =
  | not_a_seat(Color)
  | not_shifts
  | not_a_hold
  | not_a_peg
  | not_a_move
  | cut_short
  | off_the_board
  | repeated_letter(Char)
  | repeated_hole(Hole)
  | no_area_to_play_in
  | illegal(Refusal)

pub type Unsound = bad_line(number: Int, Fault) | ends_early | no_area

pub fn encode(saved: SavedGame) -> Text {
  start = saved.history.position(0)
  var text = "red {saved.red.name}\nblue {saved.blue.name}\nshifts {start.red.shifts}\n"
  if start.hold > 0 { text.add("hold {start.hold}\n") }
  for peg in start.pegs { text.add("peg {peg.letter} {peg.hole.x} {peg.hole.y}\n") }
  for played in saved.history.moves { text.add("{command.spell(played.move)}\n") }
  text
}

pub fn text_of(session: Session) -> Text {
  encode(SavedGame { red: session.red, blue: session.blue, history: session.history })
}

// A line that isn't blank, in small letters. Blank lines count toward its number.
data Line { number: Int, text: Text, has_newline: Bool }

fn Line.first_word_is(self, word: Str) -> Bool { @text.words().first() == word }

// A lone letter reads as a pull, but "peg", "pull", "pass" and "shift" begin with these two.
fn Line.may_be_cut(self) -> Bool { not @has_newline and @text.trim() is "p" | "s" }

fn Line.bad(self, fault: Fault) -> Unsound { :bad_line(@number, fault) }

// Fails with the first thing that's wrong, reading from the top.
pub fn decode(text: Str) -> SavedGame {
  claim terminates
  claim never panics

  lines = filled_lines(text)
  if lines.last() is some(last) and last.may_be_cut() {
    // A bad line above it comes first. But if the file just lacks something, the cut explains that.
    _ = read_game(lines[..lines.size - 1]) catch e {
      if e is :bad_line(_, _) { fail e }
    }

    fail last.bad(:cut_short)
  }

  read_game(lines)
}

fn read_game(lines: [Line]) -> SavedGame {
  red = read_seat(lines.get(0) else fail Unsound.ends_early, :red)
  blue = read_seat(lines.get(1) else fail Unsound.ends_early, :blue)
  third = lines.get(2) else fail Unsound.ends_early
  shifts = read_setting(third, "shifts", max_shifts, :not_shifts)
  has_hold = lines.size > 3 and lines[3].first_word_is("hold")
  hold = if has_hold { read_setting(lines[3], "hold", max_hold, :not_a_hold) } else { 0 }
  rest = if has_hold { lines[4..] } else { lines[3..] }

  peg_count = rest.find_where(line => not line.first_word_is("peg")) else rest.size
  pegs = read_pegs(rest[..peg_count])

  if pegs.is_empty() or wrap(pegs.map(peg => peg.hole)).area() == 0 {
    line = rest.get(peg_count) else fail Unsound.no_area
    _ = read_move(line)  // A misspelled peg is the likelier cause, so that's reported first.
    fail line.bad(:no_area_to_play_in)
  }

  SavedGame { red, blue, history: replay(Game.new(pegs, shifts, hold), rest[peg_count..]) }
}

fn filled_lines(text: Str) -> List<Line> {
  plain = text.trim_prefix("\u{feff}").replace("\r", "").lower_ascii()
  newlines = plain.count("\n")
  var lines = List<Line>(), number = 0
  for line in plain.split('\n') {
    number += 1
    if not line.is_blank() {
      lines.push(Line { number, text: line, has_newline: number <= newlines })
    }
  }

  lines
}

fn read_seat(line: Line, color: Color) -> Seat {
  [word, name] = line.text.words().list() else fail line.bad(:not_a_seat(color))
  if word != color.name { fail line.bad(:not_a_seat(color)) }
  Seat.from_name(name) else fail line.bad(:not_a_seat(color))
}

// Reads a line such as "shifts 2", whose number runs from 0 to `most`.
fn read_setting(line: Line, name: Str, most: Int, fault: Fault) -> Int {
  claim if succeeds { 0 <= result <= most }

  [word, digits] = line.text.words().list() else fail line.bad(fault)
  number = digits.to_int() else fail line.bad(fault)
  if word != name or number < 0 or number > most { fail line.bad(fault) }
  number
}

// Returns them in alphabetical order, as they're dealt, which decides the computer's ties.
fn read_pegs(lines: [Line]) -> List<Peg> {
  var pegs = List<Peg>()
  for line in lines {
    peg = read_peg(line)
    if pegs.any(it => it.letter == peg.letter) { fail line.bad(:repeated_letter(peg.letter)) }
    if pegs.any(it => it.hole == peg.hole) { fail line.bad(:repeated_hole(peg.hole)) }
    pegs.insert(pegs.count(it => it.letter < peg.letter), peg)
  }

  pegs
}

fn read_peg(line: Line) -> Peg {
  [_, name, column, row] = line.text.words().list() else fail line.bad(:not_a_peg)
  (letter, hole) = (command.letter(name), command.hole(column, row)) catch e {
    fail line.bad(if e is :off_the_board { :off_the_board } else { :not_a_peg })
  }

  Peg { letter, color: letters.owner(name[0]), hole }
}

fn read_move(line: Line) -> Move {
  order = command.parse(line.text) catch e {
    fail line.bad(if e is :off_the_board { :off_the_board } else { :not_a_move })
  }

  :play(move) = order else fail line.bad(:not_a_move)
  move
}

fn replay(take start: Game, lines: [Line]) -> History {
  // No move is skipped or changed, so History's claim covers every one of the lines.
  claim if succeeds {
    result.position(0) == old start and result.moves.size == lines.size
  }

  claim if succeeds {
    every index, played in result.moves {
      command.parse(lines[index].text) returns order and order == :play(played.move)
    }
  }

  var history = History(start)
  for at, line in lines {
    invariant history.position(0) == old start and history.moves.size == at

    move = read_move(line)
    history.play(move) catch e { fail line.bad(:illegal(e)) }
  }

  history
}
