import random
import ./boards { random_move, square, walled }
import ./game { Hold }

const square_text = """
  red human
  blue easy
  shifts 1
  peg A 1 1
  peg B 5 5
  peg C 3 1
  peg D 3 3
  peg n 5 1
  peg o 1 5
  peg p 4 4

  """

test "a file gives its seats, its pegs and its moves" {
  var history = History(square())
  history.play(:pull('C'))
  history.play(:shift('D', Hole { x: 2, y: 2 }))
  expect decode(square_text + "pull C\nshift D 2 2\n")
    == SavedGame { red: :human, blue: :easy, history }
}

test "reading ignores case, spacing, carriage returns and the order of the pegs" {
  text = square_text + "pull C\nshift D 2 2\n"
  loose = each(
    text.upper_ascii(),
    text.lower_ascii(),
    text.replace(" ", " \t ").replace("\n", "  \n "),
    text.replace("\n", each("\r\n", "\r\r\n", "\n\n \r\n")),
    "\n" + text,
    "\u{feff}" + text,
    copy text.trim(),
    text.replace("peg A 1 1\n", "").replace("pull", "peg A 1 1\npull"),
    square_text + "c\nShift d to 2, 2\n",
  )
  expect decode(loose) == decode(text)
}

test "M is Red's, N is Blue's, and one color may have every peg" {
  pegs =
    decode("red easy\nblue hard\nshifts 0\npeg N 1 1\npeg m 2 1\npeg z 1 2\n").history.game.pegs
  expect pegs.map(peg => (peg.letter, peg.color)) == [('M', :red), ('n', :blue), ('z', :blue)]
  expect decode(
    "red easy\nblue hard\nshifts 5\npeg n 1 1\npeg o 2 1\npeg p 1 2\npass\nn\n"
  ).history.game.is_over()
}

test "the first bad line is named, with what's wrong" {
  (number, line, fault) = each(
    (1, "blue easy", Fault.not_a_seat(:red)),
    (1, "red", :not_a_seat(:red)),
    (2, "blue clever", :not_a_seat(:blue)),
    (2, "blue easy now", :not_a_seat(:blue)),
    (3, each("shifts 6", "shifts -1", "shifts x", "shift 1", "peg A 1 1"), :not_shifts),
    (5, each("peg", "peg B 5", "peg BB 5 5", "peg é 5 5", "peg B x 5", "peg B 5, 5"), :not_a_peg),
    (5, each("peg B 13 5", "peg B 5 10", "peg B 0 5"), :off_the_board),
    (5, "pge B 5 5", :not_a_move),
    (5, "peg a 5 5", :repeated_letter('A')),
    (5, "peg B 1 1", :repeated_hole(Hole { x: 1, y: 1 })),
    (11, each("undo", "show", ",", "peek a", "save x", "red human"), :not_a_move),
    (11, "shift D 13 1", :off_the_board),
    (11, "pull n", :illegal(:rivals_peg('n'))),
    (11, "pass", :illegal(:must_not_pass)),
    (12, "peg E 2 2", :not_a_move),
    (12, "pull C", :illegal(:no_such_peg('C'))),
  )
  var lines = (square_text + "pull C\npull n\npull n\nnonsense\n").lines().map(it => copy it)
  lines[number - 1] = line
  expect decode(lines.join("\n")) fails :bad_line(number, fault)
  expect decode("\n \r\n" + lines.join("\n")) fails :bad_line(number + 2, fault)
}

test "a pass can't be left out, and no move may follow the end" {
  start = "red human\nblue human\nshifts 0\npeg n 1 1\npeg o 2 1\npeg p 1 2\n"
  expect decode(start + "n\n") fails :bad_line(7, :illegal(:rivals_peg('n')))
  expect decode(start + "pass\nn\npass\n") fails :bad_line(9, :illegal(:game_over))
}

expect decode(each("", "\n\n\n\n", "red human\n", "red human\n\nblue easy\n\n")) fails :ends_early
expect decode("red nobody\n") fails :bad_line(1, :not_a_seat(:red))

test "pegs that enclose no area are refused" {
  pegs = each("", "peg A 1 1\n", "peg A 1 1\npeg n 3 2\npeg B 7 4\n")
  text = "red human\nblue hard\nshifts 2\n{pegs}"
  expect decode(text) fails :no_area
  number = text.lines().size + 1
  expect decode(text + "pull A\n") fails :bad_line(number, :no_area_to_play_in)
}

fn random_history(seed: Int, hold: Hold) -> History {
  var rng = random.new(seed)
  crowded = walled(edit rng)
  pegs = crowded.pegs.sorted_by(peg => peg.letter)
  var history = History(Game.new(pegs, crowded.red.shifts, hold))
  for _ in 0..rng.below(50) {
    if not history.game.is_over() { history.play(random_move(edit rng, history.game)) }
  }

  history
}

test "a game reads back exactly, after any move" (seed: Int, red: Seat, blue: Seat, hold: Hold) {
  saved = SavedGame { red, blue, history: random_history(seed, hold) }
  expect decode(encode(saved)) == saved
}

test "a save that's cut at any byte loads only moves that were made" {
  seed = each(0..40)
  history = random_history(seed, hold: seed % 5)
  text = encode(SavedGame { red: :human, blue: :hard, history })
  for size in 0..text.size {
    moves = (decode(text[..size]) catch _ { continue }).history.moves
    expect moves.map(it => it.move) == history.moves.first_items(moves.size).map(it => it.move)
    expect moves.is_empty() or moves[0].before == history.position(0)
  }
}

test "a last line of just p or s, with no newline, may be cut short wherever it comes" {
  lines = (square_text + "pull C\n").lines()
  count = each(0..=lines.size)
  text = lines[..count].map(line => "{line}\n").join("") + each("p", "P", "s", "S", " p \r")
  expect decode(text) fails :bad_line(count + 1, :cut_short)
}

expect decode(square_text + "pull n\np") fails :bad_line(11, :illegal(:rivals_peg('n')))

test "a newline makes p or s a pull, and other last lines need none" {
  text = square_text.replace("peg n", "peg s").replace("peg p 4 4", "peg p 5 3") + "pull C\n"
  (line, letter) = each(("p\n", 'p'), ("S\r\n ", 's'), ("pull p", 'p'), ("o", 'o'))
  expect decode(text + line).history.moves.last()?.move == :pull(letter)
}

test "a damaged file is refused, or has a move for each of its last lines" (
  position: u16,
  new_byte: u8?,
) {
  var bytes = copy (square_text + "pull C\nshift D 2 2\npull B\npull n\n").bytes
  index = Int(position) % bytes.size
  if new_byte is some(byte) { bytes[index] = byte } else { bytes.truncate(index) }
  text = bytes.utf8_lossy()
  saved = decode(text) catch _ { return }
  expect encode(saved).lines().size == text.lines().count(line => not line.is_blank())
}

fn with_fourth_line(line: Str) -> Text { square_text.replace("shifts 1\n", "shifts 1\n{line}\n") }

test "the hold follows the shifts, and is left out if it's 0" {
  hold = each(0..=4)
  saved = decode(with_fourth_line(each("hold {hold}", "\r\n HOLD \t {hold} \r")))
  expect saved.history.game == Game.new(square().pegs, shifts: 1, hold: hold)
  expect encode(saved) == if hold == 0 { square_text } else { with_fourth_line("hold {hold}") }
}

test "a hold that's out of range, repeated or out of place is refused" {
  (text, number, fault) = each(
    (with_fourth_line(each("hold 5", "hold -1", "hold 1.5", "hold x")), 4, Fault.not_a_hold),
    (with_fourth_line(each("hold", "hold 2 2", "hold 2,")), 4, Fault.not_a_hold),
    (with_fourth_line("hold 2\nhold 2"), 5, Fault.not_a_move),
    (square_text.replace("shifts", "hold 2\nshifts"), 3, Fault.not_shifts),
    (square_text + "hold 2\n", 11, Fault.not_a_move),
  )
  expect decode(text) fails :bad_line(number, fault)
}

expect decode("red human\nblue hard\nshifts 2\nhold 2\n") fails :no_area
