// The loop of a game: it asks for lines, prints the session's replies, and keeps the game saved.
import io
import system
import ./command
import ./game_file
import ./saving { Saver }
import ./session { Reply, Session }
import ./wording

pub fn play(take session: Session, first_lines: [Text], edit saver: Saver) {
  print_lines(first_lines)
  var input = io.stdin()
  while not session.is_finished() {
    print_lines(match step(edit session, edit input) {
      :answer(lines) => lines
      :save(name) => [save_as(name, session, edit saver)]

      // It's saved before it's shown, so a game that's interrupted has every move that was seen.
      :change(lines) => lines + keep_saved(session, edit saver)
    })
  }

  if session.history.game.is_over() { insist_on_save(session, edit saver, edit input) }
}

// Plays a turn, or answers a typed line.
fn step(edit session: Session, edit input: io.Reader) -> Reply {
  proved require session.history.game.band.area() != 0

  if session.play_unasked() is some(lines) { return :change(lines) }
  line = ask(session.prompt(), edit input)
  session.respond(line)
}

// A finished game has no next move at which to try again, so this asks until it's saved.
fn insist_on_save(session: Session, edit saver: Saver, edit input: io.Reader) {
  while saver.is_behind {
    line = ask(wording.save_prompt, edit input)
    order = command.parse(line) catch _ { continue }
    if order is :quit { return }
    if order is :save(name) { Console.print(save_as(name, session, edit saver)) }
  }
}

// The end of the input acts as `quit`.
fn ask(prompt: Str, edit input: io.Reader) -> Text {
  Console.print(prompt)
  match input.read_line() {
    some(bytes) => system.decode_file_name(bytes)  // A file's name needn't be UTF-8.
    none => "quit"
  }
}

// Obeys `save FILE`, and returns the reply.
fn save_as(name: Str, session: Session, edit saver: Saver) -> Text {
  saver.save_to(name, game_file.text_of(session)) catch e { return wording.save_error(e) }
  wording.saving_to(name)
}

// Brings any save up to date, and returns a line only if that fails.
fn keep_saved(session: Session, edit saver: Saver) -> List<Text> {
  saver.rewrite(game_file.text_of(session)) catch e { return [wording.save_error(e)] }
  []
}

fn print_lines(lines: [Text]) {
  for line in lines { Console.print(line) }
}
