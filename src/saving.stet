// Keeps a game saved, without ever replacing someone else's file.
import io
import system

pub type SaveError = already_exists(Text) | cannot_write(Text)

pub type Saver {
  own_names: Set<Text> = Set(),  // The files that this run may replace, spelled as they were given.
  current: Text? = none,         // The file that follows the game.
}
  claim if @current is some(name) { @own_names.has(name) }

pub fn Saver.new() -> Saver { Saver {} }

// The player may save wherever their own account can.
fn path_of(name: Str) -> Path { system.any_path(name) }

// Reads a file, which this run may then save to.
pub fn Saver.load(edit self, name: Str) -> Text {
  claim every own in @own_names { (old @own_names).has(own) or (succeeds and own == name) }

  bytes = io.read(path_of(name))
  @own_names.add(name)
  bytes.utf8_lossy()
}

// Writes the file, and makes it the one that `rewrite` keeps up to date.
pub fn Saver.save_to(edit self, name: Str, text: Str) {
  claim before replace_file(replaced, _) { (old @own_names).has(replaced) }
  claim never uses files except [replace_file, io.save_new]
  claim if fails { identical(self, old self) }
  claim if succeeds { @current == name }
  claim every own in @own_names { (old @own_names).has(own) or own == name }

  if @own_names.has(name) { replace_file(name, text) } else { create_file(name, text) }
  @own_names.add(name)
  @current = name
}

pub fn Saver.rewrite(self, text: Str) {
  claim before replace_file(replaced, _) { @own_names.has(replaced) }
  claim never uses files except [replace_file]

  if @current is some(name) { replace_file(name, text) }
}

fn replace_file(name: Str, text: Str) {
  io.save(path_of(name), text) catch e {
    if e.reason is not :busy { fail SaveError.cannot_write(name) }

    // Another run is trying to create this file, and will be refused. `update` waits for that.
    io.update(path_of(name), _ => copy text.bytes) catch _ { fail SaveError.cannot_write(name) }
  }
}

fn create_file(name: Str, text: Str) {
  io.save_new(path_of(name), text) catch e {
    fail if e.reason is :exists { SaveError.already_exists(name) } else { :cannot_write(name) }
  }
}
