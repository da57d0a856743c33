import cli
import io
import system
import ./opening
import ./options
import ./play { play }
import ./saving { Saver }
import ./wording

fn main() -> u8 {
  chosen = options.read() catch e { return cli.report(e) }
  var saver = Saver()
  (session, first_lines) = opening.start(chosen, edit saver) catch e {
    return io.report(2, "pull-a-peg: {system.unquoted_line(wording.cannot_start(e))}")
  }

  play(session, first_lines, edit saver) catch e { return io.report(1, "pull-a-peg: {e}") }

  if saver.is_behind { 1 } else { 0 }
}
