// The tests in this folder run the real main on a simulated machine. These are their helpers.
import io
import server/scenarios { HostProcess, becomes_true, main_host }
import ../main

pub fn with_tool(scene: fn()) { scenarios.run(main.main, autostart: false, scene) }
pub fn remove_file(path: Path) { main_host().run_function(() => io.remove_tree(path)) }

const transcripts = embed "../../test/transcripts/"

// All that a run is expected to print.
pub fn transcript(name: Str) -> Text {
  (_, bytes) = transcripts.first_where(file => file.0 == "{name}.txt") else panic("no transcript")
  bytes.utf8_lossy()
}

pub const not_saved = "The game isn't saved: save FILE, or quit.\n"

// Types a line, and returns what's printed up to the next prompt, or the end of the run.
pub fn reply_to(process: HostProcess, line: Str) -> Text {
  expect becomes_true(1m, () => process.stdout().contains(" to move: "))
  start = process.stdout().size
  process.type_text("{line}\n")
  expect becomes_true(1m, () => {
    reply = copy process.stdout()[start..]
    reply.contains(" to move: ") or reply.contains(not_saved) or process.exit_code() is not none
  })

  process.stdout()[start..]
}

// The lines of a reply that aren't about the board.
pub fn about_saving(reply: Str) -> List<Text> {
  reply.lines()
    .filter(line => line.lower_ascii().contains("sav") or line.contains("exists"))
    .map(line => copy line)
}

fn is_report(line: Str) -> Bool {
  ["Red ", "Blue ", "It's "].any(start => line.starts_with(start)) and not line.contains("to move")
}

pub fn reports_in(printed: Str) -> List<Text> {
  printed.lines().filter(is_report).map(line => copy line)
}
