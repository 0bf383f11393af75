import cli
import exec { ExitStatus }
import file_changes { Snapshot }
import io
import sockets
import system
import user
import ./changes { State }
import ./choice { Choice, Unknown, UnknownExcepted }
import ./command_line { Options, read_options }
import ./confined { LinkedOutside, TemplateLinkedOutside }
import ./editor { Draft, Stopped }
import ./jobs { Conflict, DraftInFolder, Job, NoUsage }
import ./layout
import ./lines { BadFile }
import ./quota_file { QuotaFile }
import ./save_access { BehindLink }
import ./saving { LinkedToBackup, NotSaved, Unconfirmed }
import ./store { CutOff, NotLocked, SavedMeanwhile }
import ./summary

// Apart from the editor's temporary files, everything is written by the function that backs up
// first.
claim never uses files except [files.read, store.load, store.update, editor.run_editor, Draft.keep]

// package.stet has to allow reading anywhere, so a read by path would follow a link out of the
// quota folder, and an open folder's can't. `read_outside` is for a template that's elsewhere, and
// the replacement only compares what it reads.
claim never uses Fs.read except [
  io.Folder.read,
  confined.read_outside,
  user.any_editor,
  Snapshot.replace_if_unchanged,
]

claim never uses confined.read_outside except [confined.read_template]

// package.stet has to allow any program, but only the editor is run.
claim never uses programs except [user.any_editor]

// Whatever is written, an account's grace starts only change if `usage` has a line for it.
claim before QuotaFile.text_with(_, records) {
  last State.changed_records(state, _, _) returned changed
    and identical(records, changed)
    and every account, next in changed {
      state.usage.has(account)
        or (next.space.grace_start == state.record(account).space.grace_start
          and next.files.grace_start == state.record(account).files.grace_start)
    }
}

// What's saved is the edit that the summary was made from, which is all that a dry run shows.
claim before State.changed_records(state, saved, _) {
  last summary.text(shown, previewed, _) returned _
    and identical(state, shown)
    and identical(saved, previewed)
}

fn run(options: Options, choice: Choice, edit draft: Draft) {
  // Only `store.update` writes the quota file or its backup, and neither of these reaches it.
  claim if options.dry_run or options.list { store.update never called }
  claim if options.list { editor.run_editor never called }

  // No file of the folder's is read as text before the lock has been waited for. The template is
  // read before that, and so are the bytes of `quotas` that an undo keeps for comparing.
  claim before confined.read_text(_, _) { io.lock returned _ or io.Folder.lock returned _ }

  // The folder that files are read through is the quota folder.
  claim before io.Folder.read(_, _, _) {
    last io.Folder.open_to_read(path) returned _ and path == options.folder()
  }

  // Whatever else it does, the command never changes an account that was excepted.
  claim before State.changed_records(_, saved, _) {
    every account, _ in saved { not choice.excepted.has(account.name) }
  }

  folder = options.folder()
  if options.list { return jobs.list_names(choice, folder) }
  if not options.dry_run { save_access.refuse_folder_behind_link(folder) }
  job = Job { choice, folder, is_dry_run: options.dry_run }
  outcome = if options.template is some(file) {
    jobs.apply_template(job, file.path())
  } else if options.undo {
    jobs.apply_backup(job)
  } else {
    jobs.edit_by_hand(job, edit draft)
  }

  if outcome is not :previewed { draft = :nothing }  // Nothing that was typed is left to save.
  match outcome {
    :saved =>
      Console.print("Saved. The old quota file is in {layout.backup_path(folder).display()}.")
    :previewed => Console.print("Dry run: nothing was saved.")
    :unchanged => Console.print("No changes.")
    :nobody_chosen => Console.print("No accounts match.")
  }
}

fn complain(message: Str) { Log.line("editquota: {system.unquoted_line(message)}") }

fn ending_text(status: ExitStatus) -> Text {
  match status {
    :exited(code) => "exited with code {code}"
    :killed(signal) => "was killed by signal {signal}"
    :canceled => "was stopped"
    :failed(reason) => "couldn't be run ({reason})"
    else => "couldn't be run ({status})"
  }
}

fn complain_of_editor(stopped: Stopped) {
  match stopped {
    :no_editor => complain("set VISUAL or EDITOR to the editor that you want")
    :editor_failed(status) => complain("the editor {ending_text(status)}, so nothing was changed")
    :gave_up(problems) => {
      for problem in problems { complain("line {problem.line_number}: {problem.message}") }
      complain("the text still has errors, so nothing was changed")
    }
  }
}

// Returns false if the text is lost.
fn report_draft(draft: Draft) -> Bool {
  kept = as_cleanup(() => draft.keep()) catch e {
    complain("your text couldn't be kept: {e.unquoted()}")
    return false
  }

  if kept is some(path) { complain("your text is in {path}") }
  true
}

// Returns the exit code.
fn run_and_report(options: Options, choice: Choice) -> u8 {
  var draft = Draft.nothing
  run(options, choice, edit draft) catch failure {
    match failure {
      io.Error(e) => complain(e.unquoted())
      Stopped(stopped) => complain_of_editor(stopped)
      BadFile(file) => for message in file.messages() { complain(message) }
      NotLocked(lock) => complain("{lock.cause.unquoted()}, so nothing was changed")
      NotSaved(save) => {
        complain("{save.reason}, so nothing was changed")
        if save.restore_error is some(e) {
          complain("but the backup couldn't be put back as it was: {e.unquoted()}")
        }
      }
      Unconfirmed(save) => complain("{save.cause.unquoted()}, so the edit may not have been saved")
      SavedMeanwhile(_) => complain("somebody else saved meanwhile, so nothing was changed")
      CutOff(names) => {
        advice = "renaming {names.older_backup} to {names.backup} brings the backup back"
        complain("a save was cut off, so nothing was changed. In the quota folder, {advice}")
      }
      BehindLink(folder) => {
        problem =
          "can't save through a link in the current folder, a temporary one or the quota folder"
        complain("{problem}, so nothing was changed. Use --dir {folder.real_path}")
      }
      LinkedOutside(link) => complain("{link.path} is a link to a file outside its folder")
      TemplateLinkedOutside(link) => {
        problem = "{link.path} goes by a link out of the quota folder"
        advice = "Name the template by its own path, or keep the link in another folder"
        complain("{problem}, so nothing was changed. {advice}")
      }
      LinkedToBackup(link) => {
        problem = "{link.quotas} is a link to the same file as {link.backup}"
        complain("{problem}, so nothing was changed. Make it a copy")
      }
      Unknown(unknown) => for account in unknown.accounts {
        complain("{account} has no quota and no usage. If the name is right, add --new")
      }
      UnknownExcepted(unknown) => for account in unknown.accounts {
        complain("{account} has no quota and no usage, so --except can't leave it out")
      }
      DraftInFolder(_) => {
        complain("a dry run can't keep your text in the quota folder. Set TMPDIR to another one")
      }
      Conflict(conflict) => for account in conflict.accounts {
        complain("somebody else changed the limits of {account} meanwhile, so nothing was changed")
      }
      NoUsage(missing) => for account in missing.accounts {
        complain("{account} has a grace start but no line in usage, so nothing was changed")
      }
    }

    _ = report_draft(draft)
    return 1
  }

  if report_draft(draft) { 0 } else { 1 }
}

fn main() -> u8 {
  options = read_options() catch e { return cli.report(e) }
  choice = options.choice() catch e { return cli.report(e) }

  // A signal makes the run fail like any other, so that the text is kept.
  (exit_code, received) =
    sockets.until_signal([:int, :quit, :term, :hup], 5s, () => run_and_report(options, choice))
  if received is some(signal) { Signals.exit_with_signal(signal) }
  exit_code
}
