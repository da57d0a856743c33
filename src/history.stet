// A game, with every move that led to it.
import ./game { Game, Move }

// A move, and the position that it was made in.
pub data Played { before: Game, move: Move }

pub type History { pub readonly moves: List<Played>, pub readonly game: Game }
  // Each move was legal in its turn, and gave the next position.
  claim every index, played in @moves {
    leads_to(played, if index + 1 < @moves.size { @moves[index + 1].before } else { @game })
  }

spec fn leads_to(played: Played, position: Game) -> Bool {
  played.before.band.area() != 0
    and played.before.allows(played.move)
    and played.before.after(played.move) returns next
    and next == position
}

pub fn History.new(take game: Game) -> History { History { moves: [], game } }

// The position after this many moves.
pub fn History.position(self, count: Int) -> Game {
  require 0 <= count <= @moves.size

  if count < @moves.size { @moves[count].before } else { @game }
}

// Makes a move, or fails with a Refusal.
pub fn History.play(edit self, move: Move) {
  next = @game.after(move)
  @moves.push(Played { before: replace(edit @game, next), move })
}

// Keeps this many moves, and drops the later ones.
pub fn History.rewind(edit self, count: Int) {
  require 0 <= count <= @moves.size

  @game = @position(count)
  @moves.truncate(count)
}
