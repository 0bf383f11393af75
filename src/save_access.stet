// Foresees whether the runtime will let a save go through a link. The runtime would only refuse at
// the save, with a message of its own whose advice is to change package.stet.
import io
import ./links { Link }

pub data BehindLink { real_path: Text }

// This asks the system, so a link that's made meanwhile can change the answer. That's safe for
// deciding whether to refuse, but not for choosing the file to read, which destinations.stet does.
//
// A place that can't be reached, such as a current folder that has been removed, holds nothing.
fn holds(place: Path, path: Path) -> Bool {
  io.is_within(path, place) catch e {
    if not links.is_unreachable(e) { fail e }
    false
  }
}

// The runtime won't write to `folder` through a link in any place that package.stet lets this
// program edit, unless one of the places besides `folder` holds both.
fn is_distrusted(link: Link, folder: Path) -> Bool {
  places: List<Path> = [".", io.temp_folder(), "/tmp"]
  holder = link.holder_path()
  around = places.filter(place => holds(place, holder))
  (not around.is_empty() or holds(folder, holder)) and not around.any(place => holds(place, folder))
}

// Whether the link leads to the folder or to one above it, and a save could go through it.
pub fn is_way_in(link: Link, folder: Path) -> Bool {
  holds(link.path, folder) and not is_distrusted(link, folder)
}

pub fn refuse_folder_behind_link(folder: Path) {
  if links.route_of(".", folder.display()).links.any(link => is_distrusted(link, folder)) {
    fail BehindLink { real_path: io.real_path(folder) }
  }
}
