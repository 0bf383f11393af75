// Works out where a read leads for now: to a file in the quota folder, or out of it.
import io
import ./layout
import ./links { Link, Route, names_in }
import ./save_access

pub type Destination =
  | inside(Text)   // a name below the folder, with no link in it
  | outside(Path)  // a path that doesn't go through the folder
  | linked_out     // a link in the folder leads out of it

// This alone decides what's inside the folder, whose real path is `top`. `place` is on a route.
// They're compared as text, so that no link that's made meanwhile can change the answer.
fn name_below(top: Str, place: Str) -> Text? {
  (above, names) = (names_in(top), names_in(links.absolute(place)))
  if names.first_items(above.size) == above { names[above.size..].join("/") } else { none }
}

fn is_inside(link: Link, top: Str) -> Bool { name_below(top, link.holder) is not none }

// `route` is that of `path`.
fn end_of(route: Route, top: Str, path: Path) -> Destination {
  below = name_below(top, route.end)
  if below is none and route.links.any(link => is_inside(link, top)) { return :linked_out }
  if route.obstacle is some(reason) { fail io.error(path, reason) }
  name = below else return :outside(route.end_path())
  if name == "" { fail io.error(path, :is_folder) }
  :inside(name)
}

// `path` is a name in `folder`, so it's either inside or linked out. A link outside may only be on
// its way as another name for the folder, or for one above it.
pub fn of_own_file(path: Path, folder: Path) -> Destination {
  name = layout.name_of(path)
  if not links.is_link(path) { return :inside(name) }
  {
    top = io.real_path(folder)
    route = links.route_of(top, name)
    stays = route.links.all(link => is_inside(link, top) or save_access.is_way_in(link, folder))
    if stays { end_of(route, top, path) } else { :linked_out }
  } catch io.Error { reason: :denied, .. } {
    :linked_out
  }
}

// The shell has opened such a file already, and the runtime won't follow its links through /proc.
fn is_descriptor(path: Str) -> Bool {
  path.starts_with("/")
    and names_in(path) is ["dev", "stdin"] | ["dev", "fd", _] | ["proc", _, "fd", _]
}

// `path` may be anywhere, and may go by any links outside the folder.
pub fn of_template(path: Path, folder: Path) -> Destination {
  if is_descriptor(path.display()) { return :outside(path) }
  top = io.real_path(folder) catch e {
    if not links.is_unreachable(e) { fail e }
    return :outside(path)
  }

  end_of(links.route_of(".", path.display()), top, path)
}
