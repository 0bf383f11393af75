// Runs an edit, from choosing the accounts to the save, or lists those that would be chosen.
import file_changes { Snapshot }
import io
import ./accounts { Account }
import ./changes { State, Wanted }
import ./choice { Choice }
import ./confined
import ./editor { Draft }
import ./lines { BadFile, Problems }
import ./saving { NotSaved }
import ./store
import ./summary
import ./template
import ./undo

pub data Conflict { accounts: List<Account> }
pub data NoUsage { accounts: List<Account> }
pub data DraftInFolder {}

// Whose limits to edit, and where.
pub data Job { choice: Choice, folder: Path, is_dry_run: Bool }

// The limits that are wanted, and how many accounts were chosen for the edit.
data Plan { wanted: Wanted, chosen_count: Size }

pub type Outcome = saved | previewed | unchanged | nobody_chosen

// Refuses the plan, or prints what it will do.
fn review(plan: Plan, choice: Choice, state: State, now: Moment) {
  unmeasured = state.starts_without_usage(plan.wanted)
  if not unmeasured.is_empty() { fail NoUsage { accounts: unmeasured } }
  var report = summary.text(state, plan.wanted, now)
  if choice.is_by_rule() and plan.chosen_count > 0 {
    report += summary.total_line(state, plan.wanted, plan.chosen_count, now)
  }

  io.write_stdout(report) catch e { fail saving.not_saved(e) }
}

// Shows a summary of the limits that `decide` chooses, and then saves them, unless it's a dry run.
fn commit<E>(
  job: Job,
  decide: fn(State, Moment) -> Plan fails E,
  undoing: store.Version? = none,
) -> Outcome {
  var is_anyone_chosen = false
  has_changes = store.update_or_rehearse(job.folder, job.is_dry_run, state => {
    now = Clock.now()  // This is only for the tests and the summary. The store times the change.
    plan = decide(state, now)
    is_anyone_chosen = plan.chosen_count > 0
    review(plan, job.choice, state, now)
    plan.wanted
  }, undoing)

  if not is_anyone_chosen { return :nobody_chosen }
  if not has_changes { :unchanged } else if job.is_dry_run { :previewed } else { :saved }
}

pub fn apply_template(job: Job, path: Path) -> Outcome {
  // What's saved is the template's edit, made to the same records that it replaces.
  claim before State.changed_records(latest, saved, _) {
    last template.apply(_, edited, _) returned wanted
      and identical(saved, wanted)
      and identical(latest, edited)
  }

  // It's made to exactly those who are chosen by the files that it's saved over.
  claim before State.changed_records(latest, saved, _) {
    last Choice.accounts(_, _, now) returned _ and every account: Account {
      saved.has(account) == job.choice.includes(latest, account, now)
    }
  }

  {
    settings = template.parse(confined.read_template(path, job.folder))
    commit(job, (state, now) => {
      chosen = job.choice.accounts(state, now)
      Plan { wanted: template.apply(settings, state, chosen), chosen_count: chosen.size }
    })
  } catch Problems(problems) {
    fail BadFile { path: path.display(), problems: problems.all }
  }
}

pub fn apply_backup(job: Job) -> Outcome {
  // What's saved is the limits in the backup that the store has just read.
  claim before State.changed_records(_, saved, _) {
    last store.read_backup(folder, _) returned backup
      and folder == job.folder
      and every account, limits in saved { undo.is_as_in(backup, account, limits) }
  }

  // They're given to exactly those who are chosen by the files that they're saved over.
  claim before State.changed_records(latest, saved, _) {
    last Choice.accounts(_, _, now) returned _ and every account: Account {
      saved.has(account) == job.choice.includes(latest, account, now)
    }
  }

  // "No changes" goes by the same limits, for everyone who's chosen.
  claim before State.is_changed_by(latest, compared) {
    last store.read_backup returned backup
      and last Choice.accounts(_, _, now) returned _
      and every account: Account {
        if job.choice.includes(latest, account, now) {
          compared.get(account) is some(limits) and undo.is_as_in(backup, account, limits)
        }
      }
  }

  // The quota file is looked at once, before any wait, and only those contents are saved over.
  claim store.current_version.calls.size <= 1
  claim before store.current_version(_) { io.lock never called and io.Folder.lock never called }
  claim before Snapshot.replace_if_unchanged(replaced, _, _, _) {
    last store.current_version(folder) returned first
      and folder == job.folder
      and replaced.bytes == first.bytes
  }

  // After a wait for the lock, the backup may be that of somebody else's save.
  started_from = store.current_version(job.folder)
  commit(job, (state, now) => {
    backup = state.backup else panic("the store was asked for the backup")
    chosen = job.choice.accounts(state, now)
    Plan { wanted: undo.apply(backup, chosen), chosen_count: chosen.size }
  }, undoing: started_from)
}

// No lock is held while the editor is open. So the files are read again afterward, and grace is
// judged by the usage and the grace starts that they have then.
pub fn edit_by_hand(job: Job, edit draft: Draft) -> Outcome {
  // What's saved is what the editor gave. Any record that it replaces still has the limits that
  // were shown there, so nobody else's change is undone.
  claim before State.changed_records(latest, saved, _) {
    last editor.ask(seen, _, _) returned asked
      and identical(saved, asked)
      and every account, limits in saved {
        latest.limits(account) == limits or latest.limits(account) == seen.limits(account)
      }
  }

  // A conflict is only reported if an edited account has one.
  claim if fails Conflict(conflict) {
    conflict.accounts.size > 0
      and last State.conflicts returned found
      and conflict.accounts == found
  }

  shown = store.load(job.folder)
  chosen = job.choice.accounts(shown, Clock.now())
  if chosen.is_empty() { return :nobody_chosen }

  // A dry run has to keep the text, and mustn't add a file to the folder.
  if job.is_dry_run and io.is_same_file(io.temp_folder(), job.folder) { fail DraftInFolder {} }
  wanted = editor.ask(shown, chosen, edit draft)
  commit(job, (latest, _) => {
    conflicts = latest.conflicts(shown, wanted)
    if not conflicts.is_empty() { fail Conflict { accounts: conflicts } }
    Plan { wanted, chosen_count: chosen.size }
  }) catch failure {
    // Both files were fine when the editor opened, so it's the save that has failed.
    match failure {
      io.Error(e) => fail saving.not_saved(e)
      BadFile(file) => fail NotSaved { reason: file.messages().join("; ") }
      else => fail failure
    }
  }
}

pub fn list_names(choice: Choice, folder: Path) {
  state = store.load(folder)
  names = choice.accounts(state, Clock.now()).map(account => "{account.name}\n")
  io.write_stdout(names.join("")) catch io.Error { reason: :closed, .. } {}  // As after `| head`.
}
