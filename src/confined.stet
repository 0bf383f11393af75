// Reads the quota folder's files and the template. No link in the folder can lead a read out of it.
//
// Whoever can write to the folder can swap in a link just after any look at it. So `destinations`
// only proposes where a name leads, and the file is then reached through the open folder, which
// follows no link at all.
import io
import system { Stat }
import ./destinations

pub data LinkedOutside { path: Text }

pub data TemplateLinkedOutside { path: Text }

// Without a limit, someone who keeps swapping a name could keep a run busy for ever.
const max_tries = 20

// Calls `attempt` again if a file may just have become a link, or a link a file. An io.Error is
// given the name `path`, which is the one that the administrator knows.
fn despite_swaps<T: Owned, E>(path: Path, attempt: fn() -> T fails E | io.Error) -> T {
  var tries = 0
  loop {
    tries += 1
    return attempt() catch io.Error(e) {
      if e.reason is :link | :invalid | :denied and tries < max_tries { continue }
      fail io.error(path, e.reason)
    }
  }
}

// Calls `look` with the open folder, and the name below it that `path` leads to.
fn at_end<T: Owned>(path: Path, folder: Path, look: fn(io.Folder, Str) -> T fails io.Error) -> T {
  despite_swaps(path, () => {
    :inside(name) = destinations.of_own_file(path, folder)
      else fail LinkedOutside { path: path.display() }
    look(io.Folder.open_to_read(folder), name)
  })
}

fn text_of(take bytes: List<u8>, path: Path) -> Text {
  bytes.into_text() else fail io.error(path, :not_utf8)
}

// In this and the next three, `path` is a name in `folder`.
pub fn read(path: Path, folder: Path) -> List<u8> {
  at_end(path, folder, (opened, name) => opened.read(name))
}

pub fn read_if_there(path: Path, folder: Path) -> List<u8>? {
  read(path, folder) catch io.Error { reason: :missing, .. } { none }
}

pub fn read_text(path: Path, folder: Path) -> Text { text_of(read(path, folder), path) }

pub fn stat(path: Path, folder: Path) -> Stat? {
  at_end(path, folder, (opened, name) => {
    found = opened.stat(name)
    if found?.kind == :link { fail opened.error(name, :link) }
    found
  }) catch io.Error { reason: :missing | :not_folder, .. } {
    none
  }
}

// No name in the folder is on this path, so nobody who writes there can change where it leads.
fn read_outside(path: Path) -> List<u8> { io.read(path) }

// A template may be anywhere, but a link in the folder can't lead out to one.
pub fn read_template(path: Path, folder: Path) -> Text {
  bytes = despite_swaps(path, () => match destinations.of_template(path, folder) {
    :inside(name) => io.Folder.open_to_read(folder).read(name)
    :outside(direct) => read_outside(direct)
    :linked_out => fail TemplateLinkedOutside { path: path.display() }
  })

  text_of(bytes, path)
}
