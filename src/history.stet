// A game, with every move that led to it.
import ./game { Game, Move }

// A move, and the position that it was made in.
pub data Played { before: Game, move: Move }

pub type History { pub readonly moves: List<Played>, pub readonly game: Game }
  // Each move was legal in its turn, and gave the next position.
  claim every index, played in @moves {
    leads_to(played, if index + 1 < @moves.size { @moves[index + 1].before } else { @game })
  }

spec fn leads_to(played: Played, position: Game) -> Bool {
  played.before.band.area() != 0
    and played.before.allows(played.move)
    and played.before.after(played.move) returns next
    and next == position
}

pub spec fn adds(move: Move, before: History, after: History) -> Bool {
  before.game.after(move) returns next
    and after.game == next
    and after.moves == before.moves + [Played { before: before.game, move }]
}

pub fn History.new(take game: Game) -> History { History { moves: [], game } }

// The position after this many moves.
pub fn History.position(self, count: Int) -> Game {
  require 0 <= count <= @moves.size

  if count < @moves.size { @moves[count].before } else { @game }
}

// Makes a move, or fails with a Refusal.
pub fn History.play(edit self, move: Move) {
  spec before = old self

  claim succeeds == (before.game.band.area() != 0 and before.game.allows(move))
  claim if fails { self == before } else { adds(move, before, self) }

  next = @game.after(move)
  @moves.push(Played { before: replace(edit @game, next), move })
}

// Keeps this many moves, and drops the later ones.
pub fn History.rewind(edit self, count: Int) {
  require 0 <= count <= @moves.size

  @game = @position(count)
  @moves.truncate(count)
}

// So a file needs only the start and the moves: they settle every peg, hold, score, shift and turn.
pub proof fn moves_settle_the_game(a: History, b: History, count: Int) {
  require 0 <= count <= a.moves.size, a.moves.size == b.moves.size, a.position(0) == b.position(0)
  require every index in 0..count { a.moves[index].move == b.moves[index].move }
  claim a.position(count) == b.position(count)

  if count > 0 { moves_settle_the_game(a, b, count - 1) }
}

// However a game was played or loaded, a peg that's shifted isn't shifted again in the next `hold`
// turns.
pub proof fn shifts_stick(history: History, letter: Char, first: Int, second: Int) {
  require 0 <= first < second < history.moves.size
  require is_shift_of(history.moves[first].move, letter),
    is_shift_of(history.moves[second].move, letter)
  claim second - first > history.position(0).hold

  hold_never_changes(history, first)
  hold_lasts(history, letter, first, second)
}

spec fn is_shift_of(move: Move, letter: Char) -> Bool { move is :shift(peg, _) and peg == letter }

proof fn hold_never_changes(history: History, count: Int) {
  require 0 <= count <= history.moves.size
  claim history.position(count).hold == history.position(0).hold

  if count > 0 { hold_never_changes(history, count - 1) }
}

proof fn hold_lasts(history: History, letter: Char, shifted: Int, count: Int) {
  require 0 <= shifted < count <= history.moves.size,
    is_shift_of(history.moves[shifted].move, letter)
  claim history.position(count).hold == history.position(shifted).hold
  claim every peg in history.position(count).pegs {
    if peg.letter == letter {
      peg.held_for >= history.position(count).hold - (count - shifted - 1)
    }
  }

  if count > shifted + 1 { hold_lasts(history, letter, shifted, count - 1) }
  holds_run_down(history.moves[count - 1], history.position(count))
}

proof fn holds_run_down(played: Played, next: Game) {
  require leads_to(played, next)
  claim every later in next.pegs {
    if is_shift_of(played.move, later.letter) {
      later.held_for == next.hold
    } else {
      any peg in played.before.pegs {
        peg.letter == later.letter and later.held_for == max(peg.held_for - 1, 0)
      }
    }
  }
}
