// Finds out whether a symbolic link leads out of the quota folder, or stands in the way of a save.
//
// Just asking the system won't do. It says nothing of a link to a missing file, or of the links on
// the way, and the runtime prints a message of its own when it denies a write.
import file_details
import io
import system

const max_links = 40  // The system takes any more for a loop.

// `holder` is the folder that the link is in.
data Link { path: Path, holder: Path }

// Where a path ends, even if nothing is there, and the links on the way.
data Route { end: Path, links: List<Link> }

fn names_in(path: Str) -> List<Text> {
  path.split('/').filter(name => name != "" and name != ".").map(name => copy name)
}

fn is_link(path: Path) -> Bool { file_details.metadata(path, follow: false)?.kind == :link }

// Follows these names from the folder `start`.
fn route_of(start: Str, names: [Text]) -> Route {
  var reached: Text = start, pending = names.reversed(), links = List<Link>()
  while links.size <= max_links and pending.pop() is some(name) {
    next = "{reached.trim_suffix("/")}/{name}"
    path = system.any_path(next)
    if not is_link(path) {
      reached = next
      continue
    }

    links.push(Link { path, holder: system.any_path(reached) })
    target = system.decode_file_name(file_details.link_target(path))
    if target.starts_with("/") { reached = "/" }
    pending.append(names_in(target).reversed())
  }

  Route { end: system.any_path(reached), links }
}

// A place that can't be reached, such as a current folder that has been removed, holds nothing.
fn holds(place: Path, path: Path) -> Bool {
  io.is_within(path, place) catch e {
    if e.reason is not :missing | :denied | :not_folder | :invalid { fail e }
    false
  }
}

// The runtime won't write to `folder` through a link in any place that package.stet lets this
// program edit, unless one of the places besides `folder` holds both.
fn Link.is_distrusted(self, folder: Path) -> Bool {
  places: List<Path> = [".", io.temp_folder(), "/tmp"]
  around = places.filter(place => holds(place, @holder))
  (not around.is_empty() or holds(folder, @holder))
    and not around.any(place => holds(place, folder))
}

pub fn blocks_writing(folder: Path) -> Bool {
  text = folder.display()
  route = route_of(if text.starts_with("/") { "/" } else { "." }, names_in(text))
  route.links.any(link => link.is_distrusted(folder))
}

// A link outside may only be another name for the folder, or for one above it.
fn Link.keeps_to(self, folder: Path) -> Bool {
  holds(folder, @holder) or (holds(@path, folder) and not @is_distrusted(folder))
}

// `path` is a name in `folder`.
pub fn leads_outside(path: Path, folder: Path) -> Bool {
  if not is_link(path) { return false }
  {
    route = route_of(io.real_path(folder), names_in(path.display()).last_items(1))
    not route.links.all(link => link.keeps_to(folder)) or not io.is_within(route.end, folder)
  } catch io.Error { reason: :denied, .. } {
    true
  }
}
