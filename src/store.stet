// The folder that holds the quota file, its backup and the usage file.
import file_changes { Snapshot }
import file_details
import io
import ./changes { State, Wanted }
import ./lines { Problem }
import ./quota_file { QuotaFile, keeps_other_lines }
import ./usage

pub fn quotas_path(folder: Path) -> Path { "{folder}/quotas" }
pub fn backup_path(folder: Path) -> Path { "{folder}/quotas.bak" }
fn usage_path(folder: Path) -> Path { "{folder}/usage" }
fn lock_path(folder: Path) -> Path { "{folder}/" }  // It's the folder itself that's locked.

pub data BadFile { path: Text, problems: List<Problem> }

pub data LinkedToBackup { quotas: Text, backup: Text }

fn bad_file(path: Path, problem: Problem) -> BadFile {
  BadFile { path: path.display(), problems: [problem] }
}

fn state_of(folder: Path, quotas_text: Str) -> State {
  usage_text = io.read_text(usage_path(folder))
  State {
    file: QuotaFile.parse(quotas_text) catch problem {
      fail bad_file(quotas_path(folder), problem)
    },
    usage: usage.parse(usage_text) catch problem { fail bad_file(usage_path(folder), problem) },
  }
}

pub fn load(folder: Path) -> State { state_of(folder, io.read_text(quotas_path(folder))) }

// A save follows a symbolic link, so one that leads to `backup` would overwrite it. A hard link
// does no harm, since each name is given a new file.
fn refuse_link_to(backup: Path, quotas: Path) {
  is_link = file_details.metadata(quotas, follow: false)?.kind == :link
  if is_link and io.is_same_file(quotas, backup) {
    fail LinkedToBackup { quotas: quotas.display(), backup: backup.display() }
  }
}

// It's staged and not just saved, so that it gets the quota file's owner and permissions.
fn back_up(folder: Path, contents: [u8]) {
  // The file that holds these contents is the one that becomes the backup, and durably.
  claim before io.rename(from, to, is_durable) {
    last io.stage(_, staged, at, _) returned _
      and staged == contents
      and from == at
      and to == backup_path(folder)
      and is_durable
  }

  claim if succeeds { io.rename returned _ }

  draft: Path = "{folder}/quotas.bak.new"
  refuse_link_to(backup_path(folder), quotas_path(folder))
  refuse_link_to(draft, quotas_path(folder))
  io.remove(draft)  // A crash may have left one.
  io.stage(quotas_path(folder), contents, at: draft)
  io.rename(draft, backup_path(folder))
}

// Grace starts are kept in whole seconds. Rounding down would put one before the change.
fn moment_of_change() -> Moment { Clock.now().round_up(1s) }

// Sets the limits that `decide` chooses from the latest state, while other runs wait. Returns
// false, and rewrites neither the quota file nor its backup, if those are the limits that it
// already has.
pub fn update<E>(folder: Path, decide: fn(State) -> Wanted fails E) -> Bool {
  // The quota file is only replaced once the contents that it's expected to have are backed up.
  claim before Snapshot.replace_if_unchanged(seen, path, _, _) {
    last back_up(backup_folder, contents) returned _
      and seen.bytes == contents
      and backup_folder == folder
      and path == quotas_path(folder)
  }

  // What replaces those contents has all of their lines, except for the accounts that changed, and
  // is the text that has those accounts' new records.
  claim before Snapshot.replace_if_unchanged(seen, _, written, _) {
    seen.bytes is some(contents)
      and last State.changed_records returned changed
      and keeps_other_lines(contents.parts('\n'), written, changed)
      and last QuotaFile.text_with(_, records) returned text
      and identical(records, changed)
      and written == text
  }

  // Both files are read after any other run has finished saving.
  claim before io.read_text(_, _) {
    last io.lock(locked, _, is_shared) returned _ and locked == lock_path(folder) and not is_shared
  }

  // An edit is saved by one replacement, and is only reported as saved if that worked.
  claim Snapshot.replace_if_unchanged.calls.size <= 1
  claim if succeeds { result == Snapshot.replace_if_unchanged returned _ }

  // "No changes" is only the answer if the chosen limits are the ones on record.
  claim if succeeds {
    last State.is_changed_by returned is_changed and result == is_changed
  }

  claim never uses files except [
    files.read,
    io.lock,
    io.sync_parent,
    back_up,
    Snapshot.replace_if_unchanged,
  ]

  // The time that new grace periods get is within a second after the clock's latest reading.
  claim before State.changed_records(_, _, now) {
    last Clock.now returned reading and 0s <= now - reading < 1s
  }

  // That reading is taken once the backup is done, so a slow backup costs nobody any grace.
  claim before Clock.now() { back_up returned _ }

  _lock = io.lock(lock_path(folder))
  old_text = io.read_text(quotas_path(folder))
  state = state_of(folder, old_text)
  wanted = decide(state)
  if not state.is_changed_by(wanted) {
    // An earlier run may have made this same change, and been stopped before it was durable.
    io.sync_parent(quotas_path(folder))
    return false
  }

  back_up(folder, old_text)

  // The clock is read after all that may wait, so that nobody's grace is spent on that.
  changed = state.changed_records(wanted, moment_of_change())

  // This fails if a program that ignores the lock has written the file since it was read.
  seen = Snapshot { bytes: copy old_text.bytes }
  seen.replace_if_unchanged(quotas_path(folder), state.file.text_with(changed))
  true
}
