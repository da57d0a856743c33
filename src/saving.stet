// Keeps a game saved, without ever replacing someone else's work.
import file_changes { Snapshot }
import io
import system

pub type SaveError = already_exists(Text) | has_changed(Text) | cannot_write(Text)

pub type Saver {
  // What this run last loaded from each file or saved to it, by the name as it was given.
  own: Map<Text, List<u8>> = Map(),
  current: Text? = none,                 // The file that follows the game.
  pub readonly is_behind: Bool = false,  // The latest rewrite failed, with no good save since.
}
  claim if @current is some(name) { @own.has(name) } else { not @is_behind }

pub fn Saver.new() -> Saver { Saver {} }

// The player may save wherever their own account can.
fn path_of(name: Str) -> Path { system.any_path(name) }

// Reads a file, without gaining the right to replace it.
pub fn look_at(name: Str) -> Text { io.read(path_of(name)).utf8_lossy() }

// Reads a file, which this run may then save to.
pub fn Saver.load(edit self, name: Str) -> Text {
  claim if fails { identical(self, old self) }
  claim if succeeds {
    any io.read(_, _) returned bytes { @owns(name, bytes, old self) }
  }

  bytes = io.read(path_of(name))
  @own[name] = bytes
  bytes.utf8_lossy()
}

// These bytes are now the run's own under this name, and its other files are as they were.
spec fn Saver.owns(self, name: Str, bytes: [u8], before: Saver) -> Bool {
  (@own.get(name) is some(own) and own == bytes)
    and every other: Text { other == name or @own.get(other) == before.own.get(other) }
}

// Writes the file, and makes it the one that `rewrite` keeps up to date.
pub fn Saver.save_to(edit self, name: Str, text: Str) {
  claim before Snapshot.replace_if_unchanged(found, _, _, _) { (old self).may_replace(name, found) }
  claim never uses files except [files.read, Snapshot.replace_if_unchanged, io.save_new]
  claim @current == if succeeds { name } else { old @current }
  claim @is_behind == (fails and old @is_behind)
  claim @owns(name, text.bytes, old self) or (fails and identical(self, old self))

  // A failed save changes nothing, unless it went to the run's own file and left its text there.
  claim if fails and not identical(self, old self) {
    Snapshot.replace_if_unchanged called and has_text returned true
  }

  if @own.has(name) { @replace_file(name, text) } else { create_file(name, text) }
  @own[name] = text.bytes
  @current = name
  @is_behind = false
}

pub fn Saver.rewrite(edit self, text: Str) {
  claim never uses files except [Saver.save_to]
  claim before Saver.save_to(_, name, _) { old @current == name }
  claim @is_behind == fails

  name = copy @current else return
  @is_behind = true
  @save_to(name, text)
}

spec fn Saver.may_replace(self, name: Str, found: Snapshot) -> Bool {
  @own.has(name) and (found.bytes is none or found.bytes == @own.get(name))
}

fn Saver.replace_file(edit self, name: Str, text: Str) {
  require @own.has(name)

  found = snapshot(path_of(name), max_bytes: @own[name].size) catch e {
    fail replace_error(name, e)
  }

  if found.bytes is some(bytes) and bytes != @own[name] { fail SaveError.has_changed(name) }
  found.replace_if_unchanged(path_of(name), text) catch e {
    // A save can fail after its file is in place, and that mustn't pass for someone else's work.
    if e.reason is not :changed and has_text(name, text) { @own[name] = text.bytes }
    fail replace_error(name, e)
  }
}

// Reads only a plain file, since a named pipe would keep the game waiting.
fn snapshot(path: Path, max_bytes: Int) -> Snapshot {
  if io.stat(path) is some(stat) and stat.kind != :file { fail io.error(path, :not_file) }
  file_changes.snapshot(path, max_bytes)
}

fn replace_error(name: Str, error: io.Error) -> SaveError {
  match error.reason {
    :changed | :too_large | :not_file => :has_changed(name)
    else => :cannot_write(name)
  }
}

// False if the file can't be read, since it's then not known to be this run's.
fn has_text(name: Str, text: Str) -> Bool {
  (io.read(path_of(name), max_bytes: text.size) catch _ { return false }) == text.bytes
}

fn create_file(name: Str, text: Str) {
  io.save_new(path_of(name), text) catch e {
    fail if e.reason is :exists { SaveError.already_exists(name) } else { :cannot_write(name) }
  }
}
