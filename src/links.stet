// Finds out whether a symbolic link leads out of its folder.
//
// Just asking the system won't do. It says nothing of a link to a missing file, and the runtime
// prints a message of its own for a look at any place that package.stet doesn't list.
import file_details
import io
import system

const max_links = 40  // The system takes any more for a loop.

// An absolute path, as the names that lead to it.
type Place = List<Text>

fn names_in(path: Str) -> List<Text> {
  path.split('/').filter(name => name != "" and name != ".").map(name => copy name)
}

// A folder, and the place where it really is.
type Home { folder: Path, place: Place }

fn Home.holds(self, place: Place) -> Bool { place.first_items(@place.size) == @place }

// The path of what's at `place`, and its kind, if that's below this folder and exists.
fn Home.look_at(self, place: Place) -> (Path, system.FileKind)? {
  if not @holds(place) { return none }
  path = try @folder.inside(place[@place.size..].join("/"))
  (path, try file_details.metadata(path, follow: false)?.kind)
}

// Where these names lead from this folder, if the only links are the ones inside it.
fn Home.follow(self, names: [Text]) -> Place {
  var place = copy @place, pending = names.reversed(), links = 0
  while links <= max_links and pending.pop() is some(name) {
    if name == ".." {
      _ = place.pop()
      continue
    }

    place.push(name)
    some((path, :link)) = @look_at(place) else continue
    target = system.decode_file_name(file_details.link_target(path))
    place.truncate(if target.starts_with("/") { 0 } else { place.size - 1 })
    pending.append(names_in(target).reversed())
    links += 1
  }

  place
}

// A link outside may be another name for this folder. So a place that seems to be outside can still
// be inside, but only if its last names lead to something here.
fn Home.may_hold(self, place: Place) -> Bool {
  if @holds(place) { return true }
  for at in 0..place.size {
    if @look_at(@follow(place[at..])) is not none { return true }
  }

  false
}

// `path` is a name in `folder`.
pub fn leads_outside(path: Path, folder: Path) -> Bool {
  if file_details.metadata(path, follow: false)?.kind != :link { return false }
  home = Home { folder, place: names_in(io.real_path(folder)) }
  if not home.may_hold(home.follow(names_in(path.display()).last_items(1))) { return true }
  not (io.is_within(path, folder) catch io.Error { reason: :denied, .. } { false })
}
