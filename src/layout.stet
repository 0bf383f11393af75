// The names of the files in the quota folder.
import file_trees
import ./links

pub fn quotas_path(folder: Path) -> Path { "{folder}/quotas" }
pub fn backup_path(folder: Path) -> Path { "{folder}/quotas.bak" }
pub fn usage_path(folder: Path) -> Path { "{folder}/usage" }
pub fn lock_path(folder: Path) -> Path { "{folder}/" }  // It's the folder itself that's locked.

// The working files of a save. The older backup's name ends in .undo because it's kept to take back
// a save that fails, and not for --undo.
pub fn new_backup_path(folder: Path) -> Path { "{folder}/quotas.bak.new" }
pub fn older_backup_path(folder: Path) -> Path { "{folder}/quotas.bak.undo" }

// Whether this is the hidden file that a new quota file is written to.
pub fn is_unfinished_quotas(name: Str) -> Bool {
  name.starts_with(".quotas.") and file_trees.is_unfinished(name)
}

// The name that one of these paths has in the folder.
pub fn name_of(path: Path) -> Text { links.names_in(path.display()).last_items(1).join("") }
