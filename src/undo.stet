// An undo is an edit whose limits come from the backup. It's refused if that may not be the backup
// that the administrator has in mind.
import file_changes { Snapshot }
import io
import system { Stat }
import ./accounts { Account }
import ./changes { Limits, State, Wanted, limits_in }
import ./choice { Choice }
import ./confined
import ./jobs { Job, Outcome, Plan }
import ./layout { backup_path, older_backup_path, quotas_path }
import ./lines { bad_file }
import ./quota { Limit }
import ./quota_file { QuotaFile }
import ./store { Locked }

pub data SavedMeanwhile {}

// Both are names in the folder.
pub data CutOff { backup: Text, older_backup: Text }

// The quota file at one moment. The bytes alone would miss two saves that cancel out, and the stat
// alone would miss a write that keeps the size and the time.
data Version { stat: Stat?, bytes: List<u8>? }

// This takes no lock, so the bytes may be half written. They're only for comparing.
fn current_version(folder: Path) -> Version {
  path = quotas_path(folder)
  stat = confined.stat(path, folder) else return Version { stat: none, bytes: none }
  bytes = confined.read_if_there(path, folder) catch io.Error { reason: :changed, .. } {
    fail SavedMeanwhile {}
  }

  Version { stat, bytes }
}

// After a wait for the lock, the backup may be that of somebody else's save.
fn refuse_save_since(version: Version, locked: Locked) {
  claim if succeeds { version.bytes == locked.quotas_text.bytes }

  stat = confined.stat(quotas_path(locked.folder), locked.folder)
  if version.bytes != locked.quotas_text.bytes or version.stat != stat { fail SavedMeanwhile {} }
}

// Between its backup and its replacement, a save has the older backup only in a working file.
fn refuse_cut_off_save(locked: Locked, backup_text: Str) {
  if backup_text != locked.quotas_text { return }
  older_path = older_backup_path(locked.folder)
  older = confined.read_if_there(older_path, locked.folder) else return
  if older == locked.quotas_text.bytes { return }
  fail CutOff {
    backup: layout.name_of(backup_path(locked.folder)),
    older_backup: layout.name_of(older_path),
  }
}

fn parse_backup(folder: Path, text: Str) -> QuotaFile {
  claim if succeeds { result.source_lines() == text.parts('\n') }

  QuotaFile.parse(text) catch problem { fail bad_file(backup_path(folder), problem) }
}

// Whether `backup` has the lines of the latest text that was read, which is the folder's backup.
spec fn has_just_read(folder: Path, backup: QuotaFile) -> Bool {
  last confined.read_text(from, top) returned contents
    and top == folder
    and from == backup_path(folder)
    and backup.source_lines() == contents.parts('\n')
}

spec fn is_unlimited_for_a_week(limit: Limit) -> Bool {
  limit.soft is :unlimited and limit.hard is :unlimited and limit.grace == 168h
}

// Whether these are the soft levels, hard levels and grace periods that the backup has for the
// account.
spec fn is_as_in(backup: QuotaFile, account: Account, limits: Limits) -> Bool {
  match backup.records.get(account) {
    some(record) => limits.space == record.space.limit and limits.files == record.files.limit
    none => is_unlimited_for_a_week(limits.space) and is_unlimited_for_a_week(limits.files)
  }
}

// The backup's grace starts are left out. Bringing one back could backdate somebody's grace, or
// replace a start that they have to keep.
fn limits_from(backup: QuotaFile, accounts: [Account]) -> Wanted {
  claim every account: Account { result.has(account) == accounts.has(account) }
  claim every account, limits in result { is_as_in(backup, account, limits) }

  Map.of(accounts, account => (account, limits_in(backup, account)))
}

pub fn apply_backup(job: Job) -> Outcome {
  // What's saved is the limits in the backup that has just been read.
  claim before State.changed_records(_, saved, _) {
    last parse_backup returned backup
      and has_just_read(job.folder, backup)
      and every account, limits in saved { is_as_in(backup, account, limits) }
  }

  // They're given to exactly those who are chosen by the files that they're saved over.
  claim before State.changed_records(latest, saved, _) {
    last Choice.accounts(_, _, now) returned _ and every account: Account {
      saved.has(account) == job.choice.includes(latest, account, now)
    }
  }

  // "No changes" goes by the same limits, for everyone who's chosen.
  claim before State.is_changed_by(latest, compared) {
    last parse_backup returned backup
      and has_just_read(job.folder, backup)
      and last Choice.accounts(_, _, now) returned _
      and every account: Account {
        if job.choice.includes(latest, account, now) {
          compared.get(account) is some(limits) and is_as_in(backup, account, limits)
        }
      }
  }

  // The quota file is looked at once, before any wait, and only those contents are saved over.
  claim current_version.calls.size <= 1
  claim before current_version(_) { io.lock never called and io.Folder.lock never called }
  claim before Snapshot.replace_if_unchanged(replaced, _, _, _) {
    last current_version(folder) returned first
      and folder == job.folder
      and replaced.bytes == first.bytes
  }

  // Apart from that look, every file is read once the lock is held.
  claim before io.Folder.read(_, _, _) { current_version never returned _ or job.has_locked() }

  started_from = current_version(job.folder)
  locked = job.lock()
  refuse_save_since(started_from, locked)
  state = locked.read_state()
  backup = {
    text = confined.read_text(backup_path(job.folder), job.folder)
    refuse_cut_off_save(locked, text)
    parse_backup(job.folder, text)
  }

  jobs.commit(job, locked, state, now => {
    chosen = job.choice.accounts(state, now)
    Plan { wanted: limits_from(backup, chosen), chosen_count: chosen.size }
  })
}
