// Reads and updates the quota folder under its lock.
import file_changes { Snapshot }
import file_details
import io
import ./changes { State, Wanted }
import ./confined
import ./layout {
  backup_path, is_unfinished_quotas, lock_path, new_backup_path, older_backup_path, quotas_path,
  usage_path,
}
import ./lines { bad_file }
import ./quota_file { QuotaFile, keeps_other_lines }
import ./saving { not_saved }
import ./usage

pub data NotLocked { cause: io.Error }

// The folder while its lock is held, which is until this is dropped.
pub type Locked { lock: io.Lock, pub readonly folder: Path, pub readonly quotas_text: Text }

// Waits for any save that's under way, and shares the lock with other readers.
pub fn lock_to_read(folder: Path) -> Locked {
  // Locking the folder itself creates nothing.
  claim never uses files except [files.read, io.Folder.lock]
  claim before io.Folder.lock(_, _, _) {
    last io.Folder.open_to_read(path) returned _ and path == lock_path(folder)
  }

  // `io.lock` would need package.stet's leave to write there.
  lock = io.Folder.open_to_read(lock_path(folder)).lock(shared: true) catch cause {
    fail NotLocked { cause }
  }

  Locked { lock, folder, quotas_text: confined.read_text(quotas_path(folder), folder) }
}

// Waits for every other run, and makes them wait.
pub fn lock_to_save(folder: Path) -> Locked {
  claim never uses files except [files.read, io.lock]

  lock = io.lock(lock_path(folder)) catch cause { fail NotLocked { cause } }
  Locked { lock, folder, quotas_text: confined.read_text(quotas_path(folder), folder) }
}

pub spec fn has_locked_to_save(folder: Path) -> Bool {
  last io.lock(locked, _, is_shared) returned _ and locked == lock_path(folder) and not is_shared
}

pub spec fn Locked.is_source_of(self, state: State) -> Bool {
  state.file.source_lines() == @quotas_text.parts('\n')
}

pub fn Locked.read_state(self) -> State {
  claim if succeeds { @is_source_of(result) }

  usage_text = confined.read_text(usage_path(@folder), @folder)
  State {
    file: QuotaFile.parse(@quotas_text) catch problem {
      fail bad_file(quotas_path(@folder), problem)
    },
    usage: usage.parse(usage_text) catch problem { fail bad_file(usage_path(@folder), problem) },
  }
}

// The lock is released once the files are read, so that an open editor or a slow reader of the
// output holds nobody up.
pub fn load(folder: Path) -> State {
  locked = lock_to_read(folder)
  locked.read_state()
}

// Gives accounts the wanted limits. Returns false, and rewrites neither the quota file nor its
// backup, if those are the limits that they already have.
pub fn update(locked: Locked, state: State, wanted: Wanted) -> Bool {
  proved require locked.is_source_of(state)

  // The quota file is only replaced once the contents that it's expected to have are backed up.
  claim before Snapshot.replace_if_unchanged(seen, path, _, _) {
    last saving.back_up(backup_folder, contents) returned _
      and seen.bytes == contents
      and seen.bytes == locked.quotas_text.bytes
      and backup_folder == locked.folder
      and path == quotas_path(locked.folder)
  }

  // What replaces those contents has all of their lines, except for the accounts that changed, and
  // is the text that has those accounts' new records.
  claim before Snapshot.replace_if_unchanged(seen, _, written, _) {
    seen.bytes is some(contents)
      and last State.changed_records returned changed
      and keeps_other_lines(contents.parts('\n'), written, changed)
      and last QuotaFile.text_with(_, records) returned text
      and identical(records, changed)
      and written == text
  }

  // Files are read through this folder, and no other.
  claim before io.Folder.read(_, _, _) {
    last io.Folder.open_to_read(path) returned _ and path == locked.folder
  }

  // An edit is saved by one replacement, and is only reported as saved if that worked.
  claim Snapshot.replace_if_unchanged.calls.size <= 1
  claim if succeeds { result == Snapshot.replace_if_unchanged returned _ }

  // "No changes" is only the answer if the chosen limits are the ones on record.
  claim if succeeds {
    last State.is_changed_by returned is_changed and result == is_changed
  }

  claim never uses files except [
    files.read,
    io.sync_parent,
    io.stage,
    io.rename,
    io.remove,
    file_details.make_hard_link,
    Snapshot.replace_if_unchanged,
  ]

  // Only the backup and the working files are removed or renamed.
  claim before io.remove(path, _) {
    path == new_backup_path(locked.folder)
      or path == older_backup_path(locked.folder)
      or path == backup_path(locked.folder)
      or last is_unfinished_quotas returned true
  }

  claim before io.rename(from, to, _) {
    (from == new_backup_path(locked.folder) or from == older_backup_path(locked.folder))
      and to == backup_path(locked.folder)
  }

  // The time that new grace periods get is within a second after the clock's latest reading.
  claim before State.changed_records(_, _, now) {
    last Clock.now returned reading and 0s <= now - reading < 1s
  }

  // That reading is taken once the backup is done, so a slow backup costs nobody any grace.
  claim before Clock.now() { saving.back_up returned _ }

  if not state.is_changed_by(wanted) {
    // An earlier run may have made this same change, and been stopped before it was durable.
    io.sync_parent(quotas_path(locked.folder)) catch e { fail not_saved(e) }
    return false
  }

  saving.save(locked.folder, locked.quotas_text, state, wanted) catch io.Error(e) {
    fail not_saved(e)
  }

  true
}

// Does all that `update` does up to the save. Returns whether there would be anything to save.
pub fn rehearse(folder: Path, state: State, wanted: Wanted) -> Bool {
  if not state.is_changed_by(wanted) { return false }
  saving.refuse_links_to_backup(folder) catch io.Error(e) { fail not_saved(e) }
  true
}
