// Runs an edit, from choosing the accounts to the save, or lists those that would be chosen.
import io
import ./accounts { Account }
import ./changes { State, Wanted }
import ./choice { Choice }
import ./confined
import ./editor { Draft }
import ./lines { BadFile, Problems }
import ./saving { NotSaved }
import ./store { Locked }
import ./summary
import ./template

pub data Conflict { accounts: List<Account> }
pub data NoUsage { accounts: List<Account> }
pub data DraftInFolder {}

// Whose limits to edit, and where.
pub data Job { choice: Choice, folder: Path, is_dry_run: Bool }

// The limits that are wanted, and how many accounts were chosen for the edit.
pub data Plan { wanted: Wanted, chosen_count: Size }

pub type Outcome = saved | previewed | unchanged | nobody_chosen

pub fn Job.lock(self) -> Locked {
  if @is_dry_run { store.lock_to_read(@folder) } else { store.lock_to_save(@folder) }
}

// Whether the job has waited for any other run to finish saving.
pub spec fn Job.has_locked(self) -> Bool {
  if @is_dry_run { io.Folder.lock returned _ } else { store.has_locked_to_save(@folder) }
}

// Refuses the plan that `decide` makes, or prints what it will do.
fn review<E>(choice: Choice, state: State, decide: fn(Moment) -> Plan fails E) -> Plan {
  now = Clock.now()  // This is only for the tests and the summary. The store times the change.
  plan = decide(now)
  unmeasured = state.starts_without_usage(plan.wanted)
  if not unmeasured.is_empty() { fail NoUsage { accounts: unmeasured } }
  var report = summary.text(state, plan.wanted, now)
  if choice.is_by_rule() and plan.chosen_count > 0 {
    report += summary.total_line(state, plan.wanted, plan.chosen_count, now)
  }

  io.write_stdout(report) catch e { fail saving.not_saved(e) }
  plan
}

fn Plan.outcome_without_changes(self) -> Outcome {
  if @chosen_count == 0 { :nobody_chosen } else { :unchanged }
}

// Shows a summary of the limits that `decide` chooses, and then saves them, unless it's a dry run.
pub fn commit<E>(
  job: Job,
  take locked: Locked,
  state: State,
  decide: fn(Moment) -> Plan fails E,
) -> Outcome {
  proved require locked.is_source_of(state)

  if job.is_dry_run {
    _ = take locked  // A slow reader of the summary then holds nobody up.
    plan = review(job.choice, state, decide)
    has_changes = store.rehearse(job.folder, state, plan.wanted)
    return if has_changes { :previewed } else { plan.outcome_without_changes() }
  }

  plan = review(job.choice, state, decide)
  if store.update(locked, state, plan.wanted) { :saved } else { plan.outcome_without_changes() }
}

// For an edit that only goes by `quotas` and `usage`.
fn lock_and_commit<E>(job: Job, decide: fn(State, Moment) -> Plan fails E) -> Outcome {
  claim before io.Folder.read(_, _, _) { job.has_locked() }

  locked = job.lock()
  state = locked.read_state()
  commit(job, locked, state, now => decide(state, now))
}

pub fn apply_template(job: Job, path: Path) -> Outcome {
  // What's saved is the template's edit, made to the same records that it replaces.
  claim before State.changed_records(latest, saved, _) {
    last template.apply(_, edited, _) returned wanted
      and identical(saved, wanted)
      and identical(latest, edited)
  }

  // It's made to exactly those who are chosen by the files that it's saved over.
  claim before State.changed_records(latest, saved, _) {
    last Choice.accounts(_, _, now) returned _ and every account: Account {
      saved.has(account) == job.choice.includes(latest, account, now)
    }
  }

  {
    settings = template.parse(confined.read_template(path, job.folder))
    lock_and_commit(job, (state, now) => {
      chosen = job.choice.accounts(state, now)
      Plan { wanted: template.apply(settings, state, chosen), chosen_count: chosen.size }
    })
  } catch Problems(problems) {
    fail BadFile { path: path.display(), problems: problems.all }
  }
}

// No lock is held while the editor is open. So the files are read again afterward, and grace is
// judged by the usage and the grace starts that they have then.
pub fn edit_by_hand(job: Job, edit draft: Draft) -> Outcome {
  // What's saved is what the editor gave. Any record that it replaces still has the limits that
  // were shown there, so nobody else's change is undone.
  claim before State.changed_records(latest, saved, _) {
    last editor.ask(seen, _, _) returned asked
      and identical(saved, asked)
      and every account, limits in saved {
        latest.limits(account) == limits or latest.limits(account) == seen.limits(account)
      }
  }

  // A conflict is only reported if an edited account has one.
  claim if fails Conflict(conflict) {
    conflict.accounts.size > 0
      and last State.conflicts returned found
      and conflict.accounts == found
  }

  shown = store.load(job.folder)
  chosen = job.choice.accounts(shown, Clock.now())
  if chosen.is_empty() { return :nobody_chosen }

  // A dry run has to keep the text, and mustn't add a file to the folder.
  if job.is_dry_run and io.is_same_file(io.temp_folder(), job.folder) { fail DraftInFolder {} }
  wanted = editor.ask(shown, chosen, edit draft)
  lock_and_commit(job, (latest, _) => {
    conflicts = latest.conflicts(shown, wanted)
    if not conflicts.is_empty() { fail Conflict { accounts: conflicts } }
    Plan { wanted, chosen_count: chosen.size }
  }) catch failure {
    // Both files were fine when the editor opened, so it's the save that has failed.
    match failure {
      io.Error(e) => fail saving.not_saved(e)
      BadFile(file) => fail NotSaved { reason: file.messages().join("; ") }
      else => fail failure
    }
  }
}

pub fn list_names(choice: Choice, folder: Path) {
  state = store.load(folder)
  names = choice.accounts(state, Clock.now()).map(account => "{account.name}\n")
  io.write_stdout(names.join("")) catch io.Error { reason: :closed, .. } {}  // As after `| head`.
}
