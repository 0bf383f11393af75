// Backs up the quota file and replaces it, and puts the older backup back if that fails.
import file_changes { Snapshot }
import file_details
import io
import unix { Metadata }
import ./changes { State, Wanted }
import ./confined { LinkedOutside }
import ./layout {
  backup_path, is_unfinished_quotas, new_backup_path, older_backup_path, quotas_path,
}
import ./links

pub data LinkedToBackup { quotas: Text, backup: Text }

// A save failed without changing the quota file. The backup is as it was too, unless there's a
// `restore_error`.
pub data NotSaved { reason: Text, restore_error: io.Error? = none }

// A save failed when it was too late to be sure that the quota file is unchanged.
pub data Unconfirmed { cause: io.Error }

pub fn not_saved(cause: io.Error) -> NotSaved { NotSaved { reason: cause.unquoted() } }

// A save follows a symbolic link, so one that leads to `backup` would overwrite it. A hard link
// does no harm, since each name is given a new file.
fn refuse_link_to(backup: Path, quotas: Path) {
  if not links.is_link(quotas) { return }

  // A link that can't be followed can't be written through either.
  is_same = io.is_same_file(quotas, backup) catch io.Error { reason: :denied, .. } { false }
  if is_same {
    fail LinkedToBackup { quotas: quotas.display(), backup: backup.display() }
  }
}

pub fn refuse_links_to_backup(folder: Path) {
  for path in [backup_path(folder), new_backup_path(folder), older_backup_path(folder)] {
    refuse_link_to(path, quotas_path(folder))
  }
}

// It's staged and not just saved, so that it gets the quota file's owner and permissions.
fn back_up(folder: Path, contents: [u8]) {
  // The file that holds these contents is the one that becomes the backup, and durably.
  claim before io.rename(from, to, is_durable) {
    last io.stage(_, staged, at, _) returned _
      and staged == contents
      and from == at
      and to == backup_path(folder)
      and is_durable
  }

  claim if succeeds { io.rename returned _ }

  new_backup = new_backup_path(folder)
  io.remove(new_backup)  // A crash may have left one.
  io.stage(quotas_path(folder), contents, at: new_backup)
  io.rename(new_backup, backup_path(folder))
}

// The system says that `from` is missing if it's replaced during the call. After this many tries,
// it's taken to be so.
const max_hard_link_tries = 20

fn make_hard_link(from: Path, at: Path) {
  for _ in 1..max_hard_link_tries {
    return file_details.make_hard_link(from, at) catch io.Error { reason: :missing, .. } {
      continue
    }
  }

  file_details.make_hard_link(from, at)
}

// Keeps the backup under a second name, so that it can be put back. A hard link takes no space, so
// it's only copied where one can't be made.
fn keep_older_backup(folder: Path) {
  (backup, older) = (backup_path(folder), older_backup_path(folder))
  io.remove(older, durable: false)  // A crash may have left one.
  make_hard_link(backup, older) catch _ {
    io.stage(backup, confined.read(backup, folder), at: older)
  }
}

// One that can't be removed does no harm, and is left for the next save.
fn remove_working_files(folder: Path) {
  for path in [new_backup_path(folder), older_backup_path(folder)] {
    as_cleanup(() => io.remove(path, durable: false)) catch _ {}
  }
}

// A failing disk can stop a replacement from removing its own hidden file.
fn remove_unfinished_quotas(folder: Path) {
  as_cleanup(() => {
    for name in io.list_names(folder) {
      if is_unfinished_quotas(name) { io.remove("{folder}/{name}", durable: false) }
    }
  }) catch _ {}
}

// Makes the backup what it was before the save, which is `older`. This writes and syncs nothing, so
// it works on a full disk.
fn restore_backup(folder: Path, older: Metadata?) {
  backup = backup_path(folder)
  as_cleanup(() => {
    if file_details.metadata(backup, follow: false)?.inode == older?.inode { return }
    if older is none {
      io.remove(backup, durable: false)
    } else {
      io.rename(older_backup_path(folder), backup, durable: false)
    }
  })
}

// Only fails with an io.Error if it has left the quota file alone.
fn replace_quotas(folder: Path, old_text: Str, new_text: Str) {
  // This fails if a program that ignores the lock has written the file since it was read.
  seen = Snapshot { bytes: copy old_text.bytes }
  seen.replace_if_unchanged(quotas_path(folder), new_text) catch cause {
    if cause.reason is :changed { fail cause }

    // The last sync can fail with the new file already in place.
    current = as_cleanup(() => confined.read(quotas_path(folder), folder)) catch e {
      // The runtime denies a write through a link out of the folder before it begins.
      if e is LinkedOutside(_) and cause.reason is :denied { fail cause }
      fail Unconfirmed { cause }
    }

    if current == old_text.bytes { fail cause }
    remove_working_files(folder)
    fail Unconfirmed { cause }
  }
}

// Grace starts are kept in whole seconds. Rounding down would put one before the change.
fn moment_of_change() -> Moment { Clock.now().round_up(1s) }

// The caller holds the lock, and read `state` from `old_text`.
pub fn save(folder: Path, old_text: Str, state: State, wanted: Wanted) {
  // Once the quota file has been replaced, its backup stays.
  claim before restore_backup(_, _) { not Snapshot.replace_if_unchanged returned _ }

  refuse_links_to_backup(folder)
  older = file_details.metadata(backup_path(folder), follow: false)
  {
    if older is not none { keep_older_backup(folder) }
    back_up(folder, old_text)

    // The clock is read after all that may wait, so that nobody's grace is spent on that.
    changed = state.changed_records(wanted, moment_of_change())
    replace_quotas(folder, old_text, state.file.text_with(changed))
  } catch io.Error(cause) {
    restore_backup(folder, older) catch e { fail NotSaved { ..not_saved(cause), restore_error: e } }
    remove_working_files(folder)
    remove_unfinished_quotas(folder)
    fail cause
  }

  remove_working_files(folder)
}
