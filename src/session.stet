// One sitting at the board. It takes typed lines and returns lines to print, and uses no ports.
import ./command { Command, Mistake }
import ./diagram
import ./game { Game, Move, Refusal }
import ./wording

pub type Session { game: Game, has_quit: Bool = false }

pub fn Session.new(take game: Game) -> Session { Session { game } }

pub fn Session.is_finished(self) -> Bool { @has_quit or @game.is_over() }
pub fn Session.board(self) -> List<Text> { diagram.draw(@game) }
pub fn Session.prompt(self) -> Text { wording.prompt(@game) }

// Plays the turn if there's nobody to ask, and otherwise returns none.
pub fn Session.play_unasked(edit self) -> List<Text>? {
  if not @game.must_pass() { return none }
  @play(:pass) catch _ { panic("the forced pass was refused") }
}

pub fn Session.respond(edit self, line: Str) -> List<Text> {
  @obey(command.parse(line)) catch e {
    match e {
      Mistake(reason) => [wording.mistake(reason)]
      Refusal(reason) => [wording.refusal(reason)]
    }
  }
}

fn Session.obey(edit self, order: Command) -> List<Text> {
  match order {
    :play(move) => @play(move)
    :show => @board()
    :help => wording.help.lines().map(line => "{line}")
    :quit => {
      @has_quit = true
      ["The game is left unfinished."]
    }
  }
}

fn Session.play(edit self, move: Move) -> List<Text> {
  before = copy @game
  @game.play(move)

  var lines: List<Text> = ["", wording.move_report(before, move)]
  if move is not :pass { lines.append(@board()) }
  if @game.is_over() { lines.push(wording.outcome(@game)) }
  lines
}
