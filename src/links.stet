// Finds out whether a path leads into or out of the quota folder, and whether a symbolic link
// stands in the way of a save.
//
// Just asking the system won't do. It says nothing of a link to a missing file, or of the links on
// the way, and the runtime prints a message of its own when it denies a write.
import file_details
import io
import system { FileKind, FsError }

const max_links = 40  // The system takes any more for a loop.

// `holder` is the folder that the link is in.
data Link { path: Path, holder: Text }

// Where a path ends, even if nothing is there, and the links on the way. If the system wouldn't get
// to the path's last name, `end` is where it would stop, with the reason in `obstacle`.
data Route { end: Text, links: List<Link> = [], obstacle: FsError? = none }

fn names_in(path: Str) -> List<Text> {
  path.split('/').filter(name => name != "" and name != ".").map(name => copy name)
}

fn kind_of(path: Path) -> FileKind? { file_details.metadata(path, follow: false)?.kind }

// `folder` has no link in it, so `..` just takes off its last name.
fn step(folder: Str, name: Str) -> Text {
  if name == ".." and folder.cut_last('/') is (above, some(last)) and last != ".." {
    return if above == "" { "/" } else { copy above }
  }

  "{folder.trim_suffix("/")}/{name}"
}

// The last comes first. Empty ones are kept, since a slash after a file's name is an error.
fn parts_to_follow(path: Str) -> List<Text> { path.split('/').map(part => copy part).reversed() }

// Follows `text` from the folder `start`.
fn route_of(start: Str, text: Str) -> Route {
  var route = Route { end: if text.starts_with("/") { "/" } else { start } }
  var pending = parts_to_follow(text)
  while route.obstacle is none and pending.pop() is some(name) {
    if name is "" | "." { continue }
    next = step(route.end, name)
    path = system.any_path(next)
    kind = kind_of(path)
    if kind != :link {
      route.end = next
      if kind != :folder and not pending.is_empty() {
        route.obstacle = if kind is none { :missing } else { :not_folder }
      }

      continue
    }

    route.links.push(Link { path, holder: route.end })
    if route.links.size > max_links { return Route { ..route, obstacle: :invalid } }
    target = system.decode_file_name(file_details.link_target(path))
    if target.starts_with("/") { route.end = "/" }
    pending.append(parts_to_follow(target))
  }

  route
}

fn is_unreachable(e: io.Error) -> Bool { e.reason is :missing | :denied | :not_folder | :invalid }

// A place that can't be reached, such as a current folder that has been removed, holds nothing.
fn holds(place: Path, path: Path) -> Bool {
  io.is_within(path, place) catch e {
    if not is_unreachable(e) { fail e }
    false
  }
}

// The runtime won't write to `folder` through a link in any place that package.stet lets this
// program edit, unless one of the places besides `folder` holds both.
fn Link.is_distrusted(self, folder: Path) -> Bool {
  places: List<Path> = [".", io.temp_folder(), "/tmp"]
  holder = system.any_path(@holder)
  around = places.filter(place => holds(place, holder))
  (not around.is_empty() or holds(folder, holder)) and not around.any(place => holds(place, folder))
}

pub fn blocks_writing(folder: Path) -> Bool {
  route_of(".", folder.display()).links.any(link => link.is_distrusted(folder))
}

// A link outside may only be another name for the folder, or for one above it.
fn Link.keeps_to(self, folder: Path) -> Bool {
  holds(folder, system.any_path(@holder)) or (holds(@path, folder) and not @is_distrusted(folder))
}

fn absolute(place: Str) -> Text {
  if place.starts_with("/") { return place }
  var reached = io.real_path(".")
  for name in names_in(place) { reached = step(reached, name) }
  reached
}

// `folder` is a real path, and `place` is on a route. They're compared as text, so that no link
// that's made meanwhile can change the answer.
fn name_below(folder: Str, place: Str) -> Text? {
  (top, names) = (names_in(folder), names_in(absolute(place)))
  if names.first_items(top.size) == top { names[top.size..].join("/") } else { none }
}

// The file that this route, which is that of `path`, ends at below the real path `top`.
fn Route.file_below(self, top: Str, path: Path) -> Text? {
  name = try name_below(top, @end)
  if @obstacle is some(reason) { fail io.error(path, reason) }
  if name == "" { fail io.error(path, :is_folder) }
  name
}

// Where `path`, which is a name in `folder`, leads for now. That's a path from the folder with no
// link in it, or none if it's outside.
pub fn end_inside(path: Path, folder: Path) -> Text? {
  name = names_in(path.display()).last_items(1).join("")
  if kind_of(path) != :link { return name }
  {
    top = io.real_path(folder)
    route = route_of(top, name)
    if route.links.all(link => link.keeps_to(folder)) { route.file_below(top, path) } else { none }
  } catch io.Error { reason: :denied, .. } {
    none
  }
}

// The shell has opened such a file already, and the runtime won't follow its links through /proc.
fn is_descriptor(path: Str) -> Bool {
  path.starts_with("/")
    and names_in(path) is ["dev", "stdin"] | ["dev", "fd", _] | ["proc", _, "fd", _]
}

// `outside` has a path that doesn't go through the folder.
pub type Destination = inside(Text) | outside(Path) | linked_out

// Where `path`, which may be anywhere, leads for now.
pub fn destination_of(path: Path, folder: Path) -> Destination {
  if is_descriptor(path.display()) { return :outside(path) }
  top = io.real_path(folder) catch e {
    if not is_unreachable(e) { fail e }
    return :outside(path)
  }

  route = route_of(".", path.display())
  if route.file_below(top, path) is some(name) { return :inside(name) }
  if route.links.any(link => name_below(top, link.holder) is not none) { return :linked_out }
  if route.obstacle is some(reason) { fail io.error(path, reason) }
  :outside(system.any_path(route.end))
}
