// A game, with every move that led to it.
import ./game { Game, Move }

// A move, and the position that it was made in.
pub data Played { before: Game, move: Move }

pub type History { pub readonly moves: List<Played>, pub readonly game: Game }
  // Each move was legal in its turn, and gave the next position.
  claim every index, played in @moves {
    leads_to(played, if index + 1 < @moves.size { @moves[index + 1].before } else { @game })
  }

spec fn leads_to(played: Played, position: Game) -> Bool {
  played.before.band.area() != 0
    and played.before.allows(played.move)
    and played.before.after(played.move) returns next
    and next == position
}

pub spec fn adds(move: Move, before: History, after: History) -> Bool {
  before.game.after(move) returns next
    and after.game == next
    and after.moves == before.moves + [Played { before: before.game, move }]
}

pub fn History.new(take game: Game) -> History { History { moves: [], game } }

// The position after this many moves.
pub fn History.position(self, count: Int) -> Game {
  require 0 <= count <= @moves.size

  if count < @moves.size { @moves[count].before } else { @game }
}

// Makes a move, or fails with a Refusal.
pub fn History.play(edit self, move: Move) {
  spec before = old self

  claim succeeds == (before.game.band.area() != 0 and before.game.allows(move))
  claim if fails { self == before } else { adds(move, before, self) }

  next = @game.after(move)
  @moves.push(Played { before: replace(edit @game, next), move })
}

// Keeps this many moves, and drops the later ones.
pub fn History.rewind(edit self, count: Int) {
  require 0 <= count <= @moves.size

  @game = @position(count)
  @moves.truncate(count)
}

// So a file needs only the start and the moves: they settle every peg, score, shift and turn.
pub proof fn moves_settle_the_game(a: History, b: History, count: Int) {
  require 0 <= count <= a.moves.size, a.moves.size == b.moves.size, a.position(0) == b.position(0)
  require every index in 0..count { a.moves[index].move == b.moves[index].move }
  claim a.position(count) == b.position(count)

  if count > 0 { moves_settle_the_game(a, b, count - 1) }
}
