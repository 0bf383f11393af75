// Reads and updates the quota folder under its lock.
import file_changes { Snapshot }
import file_details
import io
import system { Stat }
import ./changes { State, Wanted }
import ./confined
import ./layout {
  backup_path, is_unfinished_quotas, lock_path, new_backup_path, older_backup_path, quotas_path,
  usage_path,
}
import ./lines { bad_file }
import ./quota_file { QuotaFile, keeps_other_lines }
import ./saving { not_saved }
import ./usage

pub data NotLocked { cause: io.Error }

pub data SavedMeanwhile {}

// Both are names in the folder.
pub data CutOff { backup: Text, older_backup: Text }

// The quota file at one moment. The bytes alone would miss two saves that cancel out, and the stat
// alone would miss a write that keeps the size and the time.
pub data Version { stat: Stat?, bytes: List<u8>? }

// This takes no lock, so the bytes may be half written. They're only for comparing.
pub fn current_version(folder: Path) -> Version {
  path = quotas_path(folder)
  stat = confined.stat(path, folder) else return Version { stat: none, bytes: none }
  bytes = confined.read_if_there(path, folder) catch io.Error { reason: :changed, .. } {
    fail SavedMeanwhile {}
  }

  Version { stat, bytes }
}

fn refuse_save_since(version: Version, folder: Path, quotas_text: Str) {
  stat = confined.stat(quotas_path(folder), folder)
  if version.bytes != quotas_text.bytes or version.stat != stat { fail SavedMeanwhile {} }
}

// Between its backup and its replacement, a save has the older backup only in a working file.
fn refuse_cut_off_save(folder: Path, quotas_text: Str, backup_text: Str) {
  if backup_text != quotas_text { return }
  older = confined.read_if_there(older_backup_path(folder), folder) else return
  if older == quotas_text.bytes { return }
  fail CutOff {
    backup: layout.name_of(backup_path(folder)),
    older_backup: layout.name_of(older_backup_path(folder)),
  }
}

fn read_backup(folder: Path, quotas_text: Str) -> QuotaFile {
  claim if succeeds {
    last confined.read_text(from, top) returned contents
      and top == folder
      and from == backup_path(folder)
      and result.source_lines() == contents.parts('\n')
  }

  path = backup_path(folder)
  text = confined.read_text(path, folder)
  refuse_cut_off_save(folder, quotas_text, text)
  QuotaFile.parse(text) catch problem { fail bad_file(path, problem) }
}

// `undoing` is the version that an undo started from, and is none for any other edit.
fn state_of(folder: Path, quotas_text: Str, undoing: Version?) -> State {
  claim if succeeds and undoing is some(version) { version.bytes == quotas_text.bytes }

  if undoing is some(version) { refuse_save_since(version, folder, quotas_text) }
  usage_text = confined.read_text(usage_path(folder), folder)
  State {
    file: QuotaFile.parse(quotas_text) catch problem {
      fail bad_file(quotas_path(folder), problem)
    },
    usage: usage.parse(usage_text) catch problem { fail bad_file(usage_path(folder), problem) },
    backup: if undoing is not none { read_backup(folder, quotas_text) } else { none },
  }
}

// Waits for any save that's under way. The lock is released once the files are read, so that an
// open editor or a slow reader of the output holds nobody up.
pub fn load(folder: Path, undoing: Version? = none) -> State {
  // Locking the folder itself creates nothing.
  claim never uses files except [files.read, io.Folder.lock]
  claim before io.Folder.lock(_, _, _) {
    last io.Folder.open_to_read(path) returned _ and path == lock_path(folder)
  }

  // `io.lock` would need package.stet's leave to write there.
  _lock = io.Folder.open_to_read(lock_path(folder)).lock(shared: true) catch cause {
    fail NotLocked { cause }
  }

  state_of(folder, confined.read_text(quotas_path(folder), folder), undoing)
}

// Sets the limits that `decide` chooses from the latest state, while other runs wait. Returns
// false, and rewrites neither the quota file nor its backup, if those are the limits that it
// already has.
pub fn update<E>(
  folder: Path,
  decide: fn(State) -> Wanted fails E,
  undoing: Version? = none,
) -> Bool {
  // The quota file is only replaced once the contents that it's expected to have are backed up.
  claim before Snapshot.replace_if_unchanged(seen, path, _, _) {
    last saving.back_up(backup_folder, contents) returned _
      and seen.bytes == contents
      and backup_folder == folder
      and path == quotas_path(folder)
  }

  // What replaces those contents has all of their lines, except for the accounts that changed, and
  // is the text that has those accounts' new records.
  claim before Snapshot.replace_if_unchanged(seen, _, written, _) {
    seen.bytes is some(contents)
      and last State.changed_records returned changed
      and keeps_other_lines(contents.parts('\n'), written, changed)
      and last QuotaFile.text_with(_, records) returned text
      and identical(records, changed)
      and written == text
  }

  // An undo only replaces the contents that it started from.
  claim before Snapshot.replace_if_unchanged(seen, _, _, _) {
    if undoing is some(version) { seen.bytes == version.bytes }
  }

  // Every file is read after any other run has finished saving.
  claim before io.Folder.read(_, _, _) {
    last io.lock(locked, _, is_shared) returned _ and locked == lock_path(folder) and not is_shared
  }

  // It's read through this folder, and no other.
  claim before io.Folder.read(_, _, _) {
    last io.Folder.open_to_read(path) returned _ and path == folder
  }

  // An edit is saved by one replacement, and is only reported as saved if that worked.
  claim Snapshot.replace_if_unchanged.calls.size <= 1
  claim if succeeds { result == Snapshot.replace_if_unchanged returned _ }

  // "No changes" is only the answer if the chosen limits are the ones on record.
  claim if succeeds {
    last State.is_changed_by returned is_changed and result == is_changed
  }

  claim never uses files except [
    files.read,
    io.lock,
    io.sync_parent,
    io.stage,
    io.rename,
    io.remove,
    file_details.make_hard_link,
    Snapshot.replace_if_unchanged,
  ]

  // Only the backup and the working files are removed or renamed.
  claim before io.remove(path, _) {
    path == new_backup_path(folder)
      or path == older_backup_path(folder)
      or path == backup_path(folder)
      or last is_unfinished_quotas returned true
  }

  claim before io.rename(from, to, _) {
    (from == new_backup_path(folder) or from == older_backup_path(folder))
      and to == backup_path(folder)
  }

  // The time that new grace periods get is within a second after the clock's latest reading.
  claim before State.changed_records(_, _, now) {
    last Clock.now returned reading and 0s <= now - reading < 1s
  } except [decide]

  // That reading is taken once the backup is done, so a slow backup costs nobody any grace.
  claim before Clock.now() { saving.back_up returned _ } except [decide]

  _lock = io.lock(lock_path(folder)) catch cause { fail NotLocked { cause } }
  old_text = confined.read_text(quotas_path(folder), folder)
  state = state_of(folder, old_text, undoing)
  wanted = decide(state)
  if not state.is_changed_by(wanted) {
    // An earlier run may have made this same change, and been stopped before it was durable.
    io.sync_parent(quotas_path(folder)) catch e { fail not_saved(e) }
    return false
  }

  saving.save(folder, old_text, state, wanted) catch io.Error(e) { fail not_saved(e) }
  true
}

// Does all that `update` does up to the save. Returns whether there would be anything to save.
fn rehearse<E>(
  folder: Path,
  decide: fn(State) -> Wanted fails E,
  undoing: Version? = none,
) -> Bool {
  state = load(folder, undoing)
  if not state.is_changed_by(decide(state)) { return false }
  saving.refuse_links_to_backup(folder) catch io.Error(e) { fail not_saved(e) }
  true
}

// Returns whether the limits that `decide` chooses differ from those on record.
pub fn update_or_rehearse<E>(
  folder: Path,
  is_dry_run: Bool,
  decide: fn(State) -> Wanted fails E,
  undoing: Version? = none,
) -> Bool {
  if is_dry_run { rehearse(folder, decide, undoing) } else { update(folder, decide, undoing) }
}
