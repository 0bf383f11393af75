import cli
import exec { ExitStatus }
import file_changes { Snapshot }
import io
import sockets
import system
import user
import ./accounts { Account }
import ./changes { State, Wanted }
import ./choice { Choice, Unknown, UnknownExcepted }
import ./command_line { Options, read_options }
import ./confined { LinkedOutside, TemplateLinkedOutside }
import ./editor { Draft, Stopped }
import ./layout
import ./lines { BadFile, Problems }
import ./quota_file { QuotaFile }
import ./save_access { BehindLink }
import ./saving { LinkedToBackup, NotSaved, Unconfirmed }
import ./store { CutOff, NotLocked, SavedMeanwhile }
import ./summary
import ./template
import ./undo

// Apart from the editor's temporary files, everything is written by the function that backs up
// first.
claim never uses files except [files.read, store.load, store.update, editor.run_editor, Draft.keep]

// package.stet has to allow reading anywhere, so a read by path would follow a link out of the
// quota folder, and an open folder's can't. `read_outside` is for a template that's elsewhere, and
// the replacement only compares what it reads.
claim never uses Fs.read except [
  io.Folder.read,
  confined.read_outside,
  user.any_editor,
  Snapshot.replace_if_unchanged,
]

claim never uses confined.read_outside except [confined.read_template]

// package.stet has to allow any program, but only the editor is run.
claim never uses programs except [user.any_editor]

// Whatever is written, an account's grace starts only change if `usage` has a line for it.
claim before QuotaFile.text_with(_, records) {
  last State.changed_records(state, _, _) returned changed
    and identical(records, changed)
    and every account, next in changed {
      state.usage.has(account)
        or (next.space.grace_start == state.record(account).space.grace_start
          and next.files.grace_start == state.record(account).files.grace_start)
    }
}

// What's saved is the edit that the summary was made from, which is all that a dry run shows.
claim before State.changed_records(state, saved, _) {
  last summary.text(shown, previewed, _) returned _
    and identical(state, shown)
    and identical(saved, previewed)
}

data Conflict { accounts: List<Account> }
data NoUsage { accounts: List<Account> }
data DraftInFolder {}

// Whose limits to edit, and where.
data Job { choice: Choice, folder: Path, is_dry_run: Bool }

// The limits that are wanted, and how many accounts were chosen for the edit.
data Plan { wanted: Wanted, chosen_count: Size }

type Outcome = saved | previewed | unchanged | nobody_chosen | listed

// Refuses the plan, or prints what it will do.
fn review(plan: Plan, choice: Choice, state: State, now: Moment) {
  unmeasured = state.starts_without_usage(plan.wanted)
  if not unmeasured.is_empty() { fail NoUsage { accounts: unmeasured } }
  var report = summary.text(state, plan.wanted, now)
  if choice.is_by_rule() and plan.chosen_count > 0 {
    report += summary.total_line(state, plan.wanted, plan.chosen_count, now)
  }

  io.write_stdout(report) catch e { fail saving.not_saved(e) }
}

// Shows a summary of the limits that `decide` chooses, and then saves them, unless it's a dry run.
fn commit<E>(
  job: Job,
  decide: fn(State, Moment) -> Plan fails E,
  undoing: store.Version? = none,
) -> Outcome {
  var is_anyone_chosen = false
  has_changes = store.update_or_rehearse(job.folder, job.is_dry_run, state => {
    now = Clock.now()  // This is only for the tests and the summary. The store times the change.
    plan = decide(state, now)
    is_anyone_chosen = plan.chosen_count > 0
    review(plan, job.choice, state, now)
    plan.wanted
  }, undoing)

  if not is_anyone_chosen { return :nobody_chosen }
  if not has_changes { :unchanged } else if job.is_dry_run { :previewed } else { :saved }
}

fn apply_template(job: Job, path: Path) -> Outcome {
  // What's saved is the template's edit, made to the same records that it replaces.
  claim before State.changed_records(latest, saved, _) {
    last template.apply(_, edited, _) returned wanted
      and identical(saved, wanted)
      and identical(latest, edited)
  }

  // It's made to exactly those who are chosen by the files that it's saved over.
  claim before State.changed_records(latest, saved, _) {
    last Choice.accounts(_, _, now) returned _ and every account: Account {
      saved.has(account) == job.choice.includes(latest, account, now)
    }
  }

  {
    settings = template.parse(confined.read_template(path, job.folder))
    commit(job, (state, now) => {
      chosen = job.choice.accounts(state, now)
      Plan { wanted: template.apply(settings, state, chosen), chosen_count: chosen.size }
    })
  } catch Problems(problems) {
    fail BadFile { path: path.display(), problems: problems.all }
  }
}

fn apply_backup(job: Job) -> Outcome {
  // What's saved is the limits in the backup that the store has just read.
  claim before State.changed_records(_, saved, _) {
    last store.read_backup(folder, _) returned backup
      and folder == job.folder
      and every account, limits in saved { undo.is_as_in(backup, account, limits) }
  }

  // They're given to exactly those who are chosen by the files that they're saved over.
  claim before State.changed_records(latest, saved, _) {
    last Choice.accounts(_, _, now) returned _ and every account: Account {
      saved.has(account) == job.choice.includes(latest, account, now)
    }
  }

  // "No changes" goes by the same limits, for everyone who's chosen.
  claim before State.is_changed_by(latest, compared) {
    last store.read_backup returned backup
      and last Choice.accounts(_, _, now) returned _
      and every account: Account {
        if job.choice.includes(latest, account, now) {
          compared.get(account) is some(limits) and undo.is_as_in(backup, account, limits)
        }
      }
  }

  // The quota file is looked at once, before any wait, and only those contents are saved over.
  claim store.current_version.calls.size <= 1
  claim before store.current_version(_) { io.lock never called and io.Folder.lock never called }
  claim before Snapshot.replace_if_unchanged(replaced, _, _, _) {
    last store.current_version(folder) returned first
      and folder == job.folder
      and replaced.bytes == first.bytes
  }

  // After a wait for the lock, the backup may be that of somebody else's save.
  started_from = store.current_version(job.folder)
  commit(job, (state, now) => {
    backup = state.backup else panic("the store was asked for the backup")
    chosen = job.choice.accounts(state, now)
    Plan { wanted: undo.apply(backup, chosen), chosen_count: chosen.size }
  }, undoing: started_from)
}

// No lock is held while the editor is open. So the files are read again afterward, and grace is
// judged by the usage and the grace starts that they have then.
fn edit_by_hand(job: Job, edit draft: Draft) -> Outcome {
  // What's saved is what the editor gave. Any record that it replaces still has the limits that
  // were shown there, so nobody else's change is undone.
  claim before State.changed_records(latest, saved, _) {
    last editor.ask(seen, _, _) returned asked
      and identical(saved, asked)
      and every account, limits in saved {
        latest.limits(account) == limits or latest.limits(account) == seen.limits(account)
      }
  }

  // A conflict is only reported if an edited account has one.
  claim if fails Conflict(conflict) {
    conflict.accounts.size > 0
      and last State.conflicts returned found
      and conflict.accounts == found
  }

  shown = store.load(job.folder)
  chosen = job.choice.accounts(shown, Clock.now())
  if chosen.is_empty() { return :nobody_chosen }

  // A dry run has to keep the text, and mustn't add a file to the folder.
  if job.is_dry_run and io.is_same_file(io.temp_folder(), job.folder) { fail DraftInFolder {} }
  wanted = editor.ask(shown, chosen, edit draft)
  commit(job, (latest, _) => {
    conflicts = latest.conflicts(shown, wanted)
    if not conflicts.is_empty() { fail Conflict { accounts: conflicts } }
    Plan { wanted, chosen_count: chosen.size }
  }) catch failure {
    // Both files were fine when the editor opened, so it's the save that has failed.
    match failure {
      io.Error(e) => fail saving.not_saved(e)
      BadFile(file) => fail NotSaved { reason: file.messages().join("; ") }
      else => fail failure
    }
  }
}

fn list_names(choice: Choice, folder: Path) {
  state = store.load(folder)
  names = choice.accounts(state, Clock.now()).map(account => "{account.name}\n")
  io.write_stdout(names.join("")) catch io.Error { reason: :closed, .. } {}  // As after `| head`.
}

fn run(options: Options, choice: Choice, edit draft: Draft) -> Outcome {
  // Only `store.update` writes the quota file or its backup, and neither of these reaches it.
  claim if options.dry_run or options.list { store.update never called }
  claim if options.list { editor.run_editor never called }

  // No file of the folder's is read as text before the lock has been waited for. The template is
  // read before that, and so are the bytes of `quotas` that an undo keeps for comparing.
  claim before confined.read_text(_, _) { io.lock returned _ or io.Folder.lock returned _ }

  // The folder that files are read through is the quota folder.
  claim before io.Folder.read(_, _, _) {
    last io.Folder.open_to_read(path) returned _ and path == options.folder()
  }

  // Whatever else it does, the command never changes an account that was excepted.
  claim before State.changed_records(_, saved, _) {
    every account, _ in saved { not choice.excepted.has(account.name) }
  }

  folder = options.folder()
  if not options.list and not options.dry_run { save_access.refuse_folder_behind_link(folder) }
  job = Job { choice, folder, is_dry_run: options.dry_run }
  outcome: Outcome = if options.list {
    list_names(choice, folder)
    :listed
  } else if options.template is some(file) {
    apply_template(job, file.path())
  } else if options.undo {
    apply_backup(job)
  } else {
    edit_by_hand(job, edit draft)
  }

  match outcome {
    :saved =>
      Console.print("Saved. The old quota file is in {layout.backup_path(folder).display()}.")
    :previewed => Console.print("Dry run: nothing was saved.")
    :unchanged => Console.print("No changes.")
    :nobody_chosen => Console.print("No accounts match.")
    :listed => {}
  }

  outcome
}

fn complain(message: Str) { Log.line("editquota: {system.unquoted_line(message)}") }

fn ending_text(status: ExitStatus) -> Text {
  match status {
    :exited(code) => "exited with code {code}"
    :killed(signal) => "was killed by signal {signal}"
    :canceled => "was stopped"
    :failed(reason) => "couldn't be run ({reason})"
    else => "couldn't be run ({status})"
  }
}

fn complain_of_editor(stopped: Stopped) {
  match stopped {
    :no_editor => complain("set VISUAL or EDITOR to the editor that you want")
    :editor_failed(status) => complain("the editor {ending_text(status)}, so nothing was changed")
    :gave_up(problems) => {
      for problem in problems { complain("line {problem.line_number}: {problem.message}") }
      complain("the text still has errors, so nothing was changed")
    }
  }
}

// Returns false if the text is lost.
fn report_draft(draft: Draft) -> Bool {
  kept = as_cleanup(() => draft.keep()) catch e {
    complain("your text couldn't be kept: {e.unquoted()}")
    return false
  }

  if kept is some(path) { complain("your text is in {path}") }
  true
}

// Returns the exit code.
fn run_and_report(options: Options, choice: Choice) -> u8 {
  var draft = Draft.nothing
  outcome = run(options, choice, edit draft) catch failure {
    match failure {
      io.Error(e) => complain(e.unquoted())
      Stopped(stopped) => complain_of_editor(stopped)
      BadFile(file) => for message in file.messages() { complain(message) }
      NotLocked(lock) => complain("{lock.cause.unquoted()}, so nothing was changed")
      NotSaved(save) => {
        complain("{save.reason}, so nothing was changed")
        if save.restore_error is some(e) {
          complain("but the backup couldn't be put back as it was: {e.unquoted()}")
        }
      }
      Unconfirmed(save) => complain("{save.cause.unquoted()}, so the edit may not have been saved")
      SavedMeanwhile(_) => complain("somebody else saved meanwhile, so nothing was changed")
      CutOff(names) => {
        advice = "renaming {names.older_backup} to {names.backup} brings the backup back"
        complain("a save was cut off, so nothing was changed. In the quota folder, {advice}")
      }
      BehindLink(folder) => {
        problem =
          "can't save through a link in the current folder, a temporary one or the quota folder"
        complain("{problem}, so nothing was changed. Use --dir {folder.real_path}")
      }
      LinkedOutside(link) => complain("{link.path} is a link to a file outside its folder")
      TemplateLinkedOutside(link) => {
        problem = "{link.path} goes by a link out of the quota folder"
        advice = "Name the template by its own path, or keep the link in another folder"
        complain("{problem}, so nothing was changed. {advice}")
      }
      LinkedToBackup(link) => {
        problem = "{link.quotas} is a link to the same file as {link.backup}"
        complain("{problem}, so nothing was changed. Make it a copy")
      }
      Unknown(unknown) => for account in unknown.accounts {
        complain("{account} has no quota and no usage. If the name is right, add --new")
      }
      UnknownExcepted(unknown) => for account in unknown.accounts {
        complain("{account} has no quota and no usage, so --except can't leave it out")
      }
      DraftInFolder(_) => {
        complain("a dry run can't keep your text in the quota folder. Set TMPDIR to another one")
      }
      Conflict(conflict) => for account in conflict.accounts {
        complain("somebody else changed the limits of {account} meanwhile, so nothing was changed")
      }
      NoUsage(missing) => for account in missing.accounts {
        complain("{account} has a grace start but no line in usage, so nothing was changed")
      }
    }

    _ = report_draft(draft)
    return 1
  }

  if outcome is :previewed and not report_draft(draft) { 1 } else { 0 }
}

fn main() -> u8 {
  options = read_options() catch e { return cli.report(e) }
  choice = options.choice() catch e { return cli.report(e) }

  // A signal makes the run fail like any other, so that the text is kept.
  (exit_code, received) =
    sockets.until_signal([:int, :quit, :term, :hup], 5s, () => run_and_report(options, choice))
  if received is some(signal) { Signals.exit_with_signal(signal) }
  exit_code
}
