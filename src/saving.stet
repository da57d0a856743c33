// Keeps a game saved, without ever replacing someone else's file.
import io
import system

pub type SaveError = already_exists(Text) | cannot_write(Text)

pub type Saver {
  own_names: Set<Text> = Set(),  // The files that this run may replace, spelled as they were given.
  current: Text? = none,         // The file that follows the game.
}

pub fn Saver.new() -> Saver { Saver {} }

// The player may save wherever their own account can.
fn path_of(name: Str) -> Path { system.any_path(name) }

// Reads a file, which this run may then save to.
pub fn Saver.load(edit self, name: Str) -> Text {
  bytes = io.read(path_of(name))
  @own_names.add(name)
  bytes.utf8_lossy()
}

// Writes the file, and makes it the one that `rewrite` keeps up to date.
pub fn Saver.save_to(edit self, name: Str, text: Str) {
  if @own_names.has(name) { replace_file(name, text) } else { create_file(name, text) }
  @own_names.add(name)
  @current = name
}

pub fn Saver.rewrite(self, text: Str) {
  if @current is some(name) { replace_file(name, text) }
}

fn replace_file(name: Str, text: Str) {
  io.save(path_of(name), text) catch e {
    if e.reason is not :busy { fail SaveError.cannot_write(name) }

    // Another run is trying to create this file, and will be refused. `update` waits for that.
    io.update(path_of(name), _ => copy text.bytes) catch _ { fail SaveError.cannot_write(name) }
  }
}

fn create_file(name: Str, text: Str) {
  io.save_new(path_of(name), text) catch e {
    fail if e.reason is :exists { SaveError.already_exists(name) } else { :cannot_write(name) }
  }
}
