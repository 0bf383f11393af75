// The files that several of these tests start from, and the output that they share.
import file_details
import io
import server/scenarios { CommandResult, read_file, write_file }
import ../helpers { sample_quotas, sample_usage }

pub const saved = "Saved. The old quota file is in ./quotas.bak.\n"
pub const dry = "Dry run: nothing was saved.\n"
pub const no_match = CommandResult { stdout: "No accounts match.\n" }

pub fn no_usage_message(account: Str) -> Text {
  "{account} has a grace start but no line in usage, so nothing was changed"
}

pub const ann_in_grace = "user ann space 5G 9G 7d 2020-01-03T09:00:00Z files 1000 2000 7d -\n"
pub const bo_within = "user bo space 5G 9G 7d - files 1000 2000 7d -\n"

// A command for `set_up_box`, and what it prints. It begins no grace period.
pub const trim_ann = "-d box -t trim ann"
pub const ann_summary = "user ann\n  space soft: 5G -> 4.5G\n"

// Gives box/ the sample files. The template `trim` is outside it.
pub fn set_up_box() {
  write_file("box/quotas", sample_quotas)
  write_file("box/usage", sample_usage)
  write_file("trim", "space soft 4.5G\n")
}

pub fn names_in_box() -> List<Text> { io.list_names("box") }

// What each name in box/ holds.
pub fn box_files() -> Map<Text, Text?> {
  Map.of(names_in_box(), name => (name, read_file("box/{name}")))
}

// Moves a file from box/ to other/, and leaves a link.
pub fn move_out_of_box(name: Str) {
  io.make_folders("other")
  io.rename("box/{name}", "other/{name}")
  file_details.make_symlink_below(io.Folder.open_to_edit("."), "box/{name}", "../other/{name}")
}

pub const all_on_5g = """
  user ann space 5G 6G 7d - files 1000 2000 7d -
  user bo space 5G 6G 7d - files 1000 2000 7d -
  user cy space 5G 6G 7d - files 1000 2000 7d -

  """

pub const ann_on_6g = all_on_5g.replace("ann space 5G", "ann space 6G")
pub const ann_on_1k = all_on_5g.replace("ann space 5G", "ann space 1K")

pub const ann_on_3g =
  all_on_5g.replace("ann space 5G 6G 7d -", "ann space 3G 6G 7d 2027-01-03T09:00:00Z")

// Gives ann, bo and cy 4G each. The template `lower` sets a soft level of 3G.
pub fn set_up_three(quotas: Str) {
  write_file("quotas", quotas)
  write_file("usage", "user ann 4G 800\nuser bo 4G 800\nuser cy 4G 800\n")
  write_file("lower", "space soft 3G\n")
}

pub const ann_put_back = """
  user ann
    space soft: 3G -> 5G
    space: 4G in use, within the soft level, so grace is cleared

  """

pub type Small = Int where 0 <= it <= 4
