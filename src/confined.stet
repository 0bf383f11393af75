// Reads the files in the quota folder, and can't be led out of it by a link.
//
// Whoever can write to the folder can swap in a link just after any look at it. So `links` only
// proposes where a name leads, and the file is then reached through the open folder, which follows
// no link at all.
import io
import system { Stat }
import ./links

pub data LinkedOutside { path: Text }

// Without a limit, someone who keeps swapping a name could keep a run busy for ever.
pub const max_tries = 20

// Calls `look` with the open folder, and the name below it that `path` leads to.
fn at_end<T: Owned>(path: Path, folder: Path, look: fn(io.Folder, Str) -> T fails io.Error) -> T {
  var tries = 0
  loop {
    tries += 1
    {
      name = links.end_inside(path, folder) else fail LinkedOutside { path: path.display() }
      return look(io.Folder.open_to_read(folder), name)
    } catch io.Error(e) {
      // Each of these can mean that a file has just become a link, or a link a file.
      if e.reason is not :link | :invalid | :denied or tries == max_tries {
        fail io.error(path, e.reason)
      }
    }
  }
}

// In each of these, `path` is a name in `folder`.
pub fn read(path: Path, folder: Path) -> List<u8> {
  at_end(path, folder, (opened, name) => opened.read(name))
}

pub fn read_if_there(path: Path, folder: Path) -> List<u8>? {
  read(path, folder) catch io.Error { reason: :missing, .. } { none }
}

pub fn read_text(path: Path, folder: Path) -> Text {
  read(path, folder).into_text() else fail io.error(path, :not_utf8)
}

pub fn stat(path: Path, folder: Path) -> Stat? {
  at_end(path, folder, (opened, name) => {
    found = opened.stat(name)
    if found?.kind == :link { fail opened.error(name, :link) }
    found
  }) catch io.Error { reason: :missing | :not_folder, .. } {
    none
  }
}
