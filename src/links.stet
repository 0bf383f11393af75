// Follows a path one link at a time.
//
// Just asking the system won't do. It says nothing of a link to a missing file, or of the links on
// the way.
import file_details
import io
import system { FileKind, FsError }

const max_links = 40  // The system takes any more for a loop.

// `holder` is the folder that the link is in.
pub data Link { path: Path, holder: Text }

pub fn Link.holder_path(self) -> Path { system.any_path(@holder) }

// Where a path ends, even if nothing is there, and the links on the way. If the system wouldn't get
// to the path's last name, `end` is where it would stop, with the reason in `obstacle`.
pub data Route { end: Text, links: List<Link> = [], obstacle: FsError? = none }

pub fn Route.end_path(self) -> Path { system.any_path(@end) }

pub fn names_in(path: Str) -> List<Text> {
  path.split('/').filter(name => name != "" and name != ".").map(name => copy name)
}

fn kind_of(path: Path) -> FileKind? { file_details.metadata(path, follow: false)?.kind }

pub fn is_link(path: Path) -> Bool { kind_of(path) == :link }

pub fn is_unreachable(e: io.Error) -> Bool {
  e.reason is :missing | :denied | :not_folder | :invalid
}

// `folder` has no link in it, so `..` just takes off its last name.
fn step(folder: Str, name: Str) -> Text {
  if name == ".." and folder.cut_last('/') is (above, some(last)) and last != ".." {
    return if above == "" { "/" } else { copy above }
  }

  "{folder.trim_suffix("/")}/{name}"
}

// The last comes first. Empty ones are kept, since a slash after a file's name is an error.
fn parts_to_follow(path: Str) -> List<Text> { path.split('/').map(part => copy part).reversed() }

// Follows `text` from the folder `start`.
pub fn route_of(start: Str, text: Str) -> Route {
  var route = Route { end: if text.starts_with("/") { "/" } else { start } }
  var pending = parts_to_follow(text)
  while route.obstacle is none and pending.pop() is some(name) {
    if name is "" | "." { continue }
    next = step(route.end, name)
    path = system.any_path(next)
    kind = kind_of(path)
    if kind != :link {
      route.end = next
      if kind != :folder and not pending.is_empty() {
        route.obstacle = if kind is none { :missing } else { :not_folder }
      }

      continue
    }

    route.links.push(Link { path, holder: route.end })
    if route.links.size > max_links { return Route { ..route, obstacle: :invalid } }
    target = system.decode_file_name(file_details.link_target(path))
    if target.starts_with("/") { route.end = "/" }
    pending.append(parts_to_follow(target))
  }

  route
}

// `place` is a route's end or a link's holder, so it has no link in it.
pub fn absolute(place: Str) -> Text {
  if place.starts_with("/") { return place }
  var reached = io.real_path(".")
  for name in names_in(place) { reached = step(reached, name) }
  reached
}
