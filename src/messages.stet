// Says how a run ended: its last line, or else why it failed.
import exec { ExitStatus }
import io
import system
import ./choice { Unknown, UnknownExcepted }
import ./confined { LinkedOutside, TemplateLinkedOutside }
import ./editor { Stopped }
import ./jobs { Conflict, DraftInFolder, NoUsage, Outcome }
import ./layout
import ./lines { BadFile }
import ./save_access { BehindLink }
import ./saving { LinkedToBackup, NotSaved, Unconfirmed }
import ./store { NotLocked }
import ./undo { CutOff, SavedMeanwhile }

pub fn print_outcome(outcome: Outcome, folder: Path) {
  match outcome {
    :saved =>
      Console.print("Saved. The old quota file is in {layout.backup_path(folder).display()}.")
    :previewed => Console.print("Dry run: nothing was saved.")
    :unchanged => Console.print("No changes.")
    :nobody_chosen => Console.print("No accounts match.")
  }
}

fn complain(message: Str) { Log.line("editquota: {system.unquoted_line(message)}") }

fn ending_text(status: ExitStatus) -> Text {
  match status {
    :exited(code) => "exited with code {code}"
    :killed(signal) => "was killed by signal {signal}"
    :canceled => "was stopped"
    :failed(reason) => "couldn't be run ({reason})"
    else => "couldn't be run ({status})"
  }
}

fn complain_of_editor(stopped: Stopped) {
  match stopped {
    :no_editor => complain("set VISUAL or EDITOR to the editor that you want")
    :editor_failed(status) => complain("the editor {ending_text(status)}, so nothing was changed")
    :gave_up(problems) => {
      for problem in problems { complain("line {problem.line_number}: {problem.message}") }
      complain("the text still has errors, so nothing was changed")
    }
  }
}

pub fn report_kept_text(path: Str) { complain("your text is in {path}") }

pub fn report_lost_text(cause: io.Error) {
  complain("your text couldn't be kept: {cause.unquoted()}")
}

// Returns whether `work` succeeded.
pub fn explain_any_failure(
  work: fn() fails io.Error | BadFile | LinkedOutside | TemplateLinkedOutside  // reading
    | Unknown | UnknownExcepted | Conflict | NoUsage  // the accounts
      | Stopped | DraftInFolder | SavedMeanwhile | CutOff  // the editor, or an undo
        // the lock, or the save
        | NotLocked | NotSaved | Unconfirmed | BehindLink | LinkedToBackup,
) -> Bool {
  work() catch failure {
    match failure {
      io.Error(e) => complain(e.unquoted())
      Stopped(stopped) => complain_of_editor(stopped)
      BadFile(file) => for message in file.messages() { complain(message) }
      NotLocked(lock) => complain("{lock.cause.unquoted()}, so nothing was changed")
      NotSaved(save) => {
        complain("{save.reason}, so nothing was changed")
        if save.restore_error is some(e) {
          complain("but the backup couldn't be put back as it was: {e.unquoted()}")
        }
      }
      Unconfirmed(save) => complain("{save.cause.unquoted()}, so the edit may not have been saved")
      SavedMeanwhile(_) => complain("somebody else saved meanwhile, so nothing was changed")
      CutOff(names) => {
        advice = "renaming {names.older_backup} to {names.backup} brings the backup back"
        complain("a save was cut off, so nothing was changed. In the quota folder, {advice}")
      }
      BehindLink(folder) => {
        problem =
          "can't save through a link in the current folder, a temporary one or the quota folder"
        complain("{problem}, so nothing was changed. Use --dir {folder.real_path}")
      }
      LinkedOutside(link) => complain("{link.path} is a link to a file outside its folder")
      TemplateLinkedOutside(link) => {
        problem = "{link.path} goes by a link out of the quota folder"
        advice = "Name the template by its own path, or keep the link in another folder"
        complain("{problem}, so nothing was changed. {advice}")
      }
      LinkedToBackup(link) => {
        problem = "{link.quotas} is a link to the same file as {link.backup}"
        complain("{problem}, so nothing was changed. Make it a copy")
      }
      Unknown(unknown) => for account in unknown.accounts {
        complain("{account} has no quota and no usage. If the name is right, add --new")
      }
      UnknownExcepted(unknown) => for account in unknown.accounts {
        complain("{account} has no quota and no usage, so --except can't leave it out")
      }
      DraftInFolder(_) => {
        complain("a dry run can't keep your text in the quota folder. Set TMPDIR to another one")
      }
      Conflict(conflict) => for account in conflict.accounts {
        complain("somebody else changed the limits of {account} meanwhile, so nothing was changed")
      }
      NoUsage(missing) => for account in missing.accounts {
        complain("{account} has a grace start but no line in usage, so nothing was changed")
      }
    }

    return false
  }

  true
}
