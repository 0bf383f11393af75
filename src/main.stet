import cli
import file_changes { Snapshot }
import io
import sockets
import user
import ./changes { State }
import ./choice { Choice }
import ./command_line { Options, read_options }
import ./confined
import ./editor { Draft }
import ./jobs { Job }
import ./layout
import ./messages
import ./quota_file { QuotaFile }
import ./save_access
import ./store
import ./summary
import ./undo

// Apart from the editor's temporary files, everything is written by the function that backs up
// first.
claim never uses files except [
  files.read,
  store.lock_to_read,
  store.lock_to_save,
  store.update,
  editor.run_editor,
  Draft.keep,
]

// package.stet has to allow reading anywhere, so a read by path would follow a link out of the
// quota folder, and an open folder's can't. `read_outside` is for a template that's elsewhere, and
// the replacement only compares what it reads.
claim never uses Fs.read except [
  io.Folder.read,
  confined.read_outside,
  user.any_editor,
  Snapshot.replace_if_unchanged,
]

claim never uses confined.read_outside except [confined.read_template]

// package.stet has to allow any program, but only the editor is run.
claim never uses programs except [user.any_editor]

// Whatever is written, an account's grace starts only change if `usage` has a line for it.
claim before QuotaFile.text_with(_, records) {
  last State.changed_records(state, _, _) returned changed
    and identical(records, changed)
    and every account, next in changed {
      state.usage.has(account)
        or (next.space.grace_start == state.record(account).space.grace_start
          and next.files.grace_start == state.record(account).files.grace_start)
    }
}

// What's saved is the edit that the summary was made from, which is all that a dry run shows.
claim before State.changed_records(state, saved, _) {
  last summary.text(shown, previewed, _) returned _
    and identical(state, shown)
    and identical(saved, previewed)
}

fn run(options: Options, choice: Choice, edit draft: Draft) {
  // Only `store.update` writes the quota file or its backup, and neither of these reaches it.
  claim if options.dry_run or options.list {
    store.update never called and store.lock_to_save never called
  }

  claim if options.list { editor.run_editor never called }

  // No file of the folder's is read as text before the lock has been waited for. The template is
  // read before that, and so are the bytes of `quotas` that an undo keeps for comparing.
  claim before confined.read_text(_, _) { io.lock returned _ or io.Folder.lock returned _ }

  // The folder that files are read through is the quota folder.
  claim before io.Folder.read(_, _, _) {
    last io.Folder.open_to_read(path) returned _ and path == options.folder()
  }

  // The file that's replaced is that folder's, and the save has taken its lock.
  claim before Snapshot.replace_if_unchanged(_, path, _, _) {
    path == layout.quotas_path(options.folder()) and store.has_locked_to_save(options.folder())
  }

  // Whatever else it does, the command never changes an account that was excepted.
  claim before State.changed_records(_, saved, _) {
    every account, _ in saved { not choice.excepted.has(account.name) }
  }

  folder = options.folder()
  if options.list { return jobs.list_names(choice, folder) }
  if not options.dry_run { save_access.refuse_folder_behind_link(folder) }
  job = Job { choice, folder, is_dry_run: options.dry_run }
  outcome = if options.template is some(file) {
    jobs.apply_template(job, file.path())
  } else if options.undo {
    undo.apply_backup(job)
  } else {
    jobs.edit_by_hand(job, edit draft)
  }

  if outcome is not :previewed { draft = :nothing }  // Nothing that was typed is left to save.
  messages.print_outcome(outcome, folder)
}

// Returns the exit code.
fn run_and_report(options: Options, choice: Choice) -> u8 {
  var draft = Draft.nothing
  is_done = messages.explain_any_failure(() => run(options, choice, edit draft))
  kept = as_cleanup(() => draft.keep()) catch e {
    messages.report_lost_text(e)
    return 1
  }

  if kept is some(path) { messages.report_kept_text(path) }
  if is_done { 0 } else { 1 }
}

fn main() -> u8 {
  options = read_options() catch e { return cli.report(e) }
  choice = options.choice() catch e { return cli.report(e) }

  // A signal makes the run fail like any other, so that the text is kept.
  (exit_code, received) =
    sockets.until_signal([:int, :quit, :term, :hup], 5s, () => run_and_report(options, choice))
  if received is some(signal) { Signals.exit_with_signal(signal) }
  exit_code
}
