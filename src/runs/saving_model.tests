// Compares saving with a model, while someone else changes the files.
import server/scenarios { HostProcess, read_file, start_command, write_file }
import ./games { hexagon_after, hexagon_moves }
import ./tool { about_saving, not_saved, remove_file, reply_to, with_tool }

type Name = g | other

// What the player types, and what someone else does to the files meanwhile.
type Event =
  | move
  | undo
  | save(Name)
  | remove(Name)
  | write_letter(Name)
  | write_game(Name, moves: u8)  // Perhaps the very text that this run saved, or is about to.
  | add_blank_line(Name)

// A plain model of one run's saving.
type Desk {
  files: Map<Name, Text>,
  own: Map<Name, Text>,  // What the run last loaded or saved under each name.
  current: Name? = none,
  move_count: Int,
  is_behind: Bool = false,  // The latest rewrite was refused, with no good save since.
}

fn Desk.is_over(self) -> Bool { @move_count == hexagon_moves.size }

// What follows a reply: a finished game asks to be saved until it is.
fn Desk.reminder(self) -> List<Text> {
  if @is_over() and @is_behind { [copy not_saved.trim()] } else { [] }
}

// Returns what the run has to say if it's refused.
fn Desk.save(edit self, name: Name) -> Text? {
  if @files.get(name) is some(text) {
    own = @own.get(name) else return "{name.name} already exists."
    if text != own { return "{name.name} has changed, and wasn't saved over." }
  }

  @files[name] = hexagon_after(@move_count)
  @own[name] = hexagon_after(@move_count)
  @current = name
  @is_behind = false
  none
}

fn Desk.write(edit self, name: Name, text: Str) {
  @files[name] = text
  write_file(name.name, text)
}

fn Desk.play(edit self, process: HostProcess, line: Str, step: Int) {
  @move_count += step
  var said = List<Text>()
  if copy @current is some(name) and @save(name) is some(refusal) {
    said.push(refusal)
    @is_behind = true
  }

  expect about_saving(reply_to(process, line)) == said + @reminder()
}

fn Desk.act(edit self, process: HostProcess, event: Event) {
  match event {
    :move | :undo if @is_over() => expect reply_to(process, "undo") == not_saved
    :move => if @move_count < 3 { @play(process, hexagon_moves[@move_count].trim(), 1) }
    :undo => if @move_count > 0 { @play(process, "undo", -1) }
    :save(name) => {
      said = @save(name) else "Saving to {name.name}."
      expect about_saving(reply_to(process, "save {name.name}")) == [said] + @reminder()
    }
    :remove(name) => {
      _ = @files.swap_remove(name)
      remove_file("./{name.name}")
    }
    :write_letter(name) => @write(name, "Keep this.\n")
    :write_game(name, moves) => @write(name, hexagon_after(moves % 5))
    :add_blank_line(name) => @write(name, (@files.get(name) else "") + "\n")
  }

  for name in Name.all { expect read_file(name.name) == @files.get(name) }
}

test "a run replaces only what it last loaded or saved, and says if its save is behind" (
  looks_back: Bool,
  events: [Event; 12],
  ending: [Event; 4]?,
) with scenarios {
  with_tool(() => {
    var desk = Desk { files: Map(), own: Map(), move_count: if looks_back { 1 } else { 2 } }
    desk.write(:g, hexagon_after(2))
    if not looks_back { desk.own[:g] = hexagon_after(2) }
    process = start_command(if looks_back { "--load g --turn 2" } else { "--load g" })
    _ = reply_to(process, "moves")
    for event in events { desk.act(process, event) }

    if ending is some(last_events) {
      for move in hexagon_moves[desk.move_count..] { desk.play(process, move.trim(), 1) }
      for event in last_events {
        if desk.is_behind { desk.act(process, event) }
      }
    }

    // The exit code says whether the file that follows the game has all of it.
    process.close_input()
    expect process.wait_for_exit(1m) == Int(desk.is_behind)
    for name in Name.all { expect read_file(name.name) == desk.files.get(name) }
  })
}
