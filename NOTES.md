# Notes

## Rules that must always hold
1. No limit has its hard level below its soft level.
2. If a lowered soft level leaves me over it, my grace begins at the moment of the change, and never earlier.
3. If I was already over the soft level, and still am, I keep the grace start that I had. It's never cleared or replaced unless `usage` has a line for me.
4. If my text wasn't changed, my record stays the same, byte for byte.
5. The old quota file is safe in the backup before the new one replaces it.
6. An edit is saved whole or not at all. A save that can't write the new file leaves the quota file and its backup as they were.
7. An edit never undoes what somebody else saved meanwhile, and an undo never reverses a save that was finished after I started it.
8. A template or an undo only changes the accounts that I chose. So it never changes one that's excepted, or one that fails a test on the files as the save reads them, once it has the lock.
9. After an undo, each chosen account has the soft levels, hard levels and grace periods that the backup had for it.
10. A dry run or a list changes nothing in the folder, the backup included.
11. On the same files at the same time, a dry run shows exactly the changes that the real run makes.
12. Accounts are never chosen from, or shown from, a quota file that the lock's holder is still writing.
13. Limits, usage and names are never taken from a file outside the quota folder by way of a link in it, whenever that link was made. That covers a template too.

## Other rules

### Limits and grace
- Being exactly at a level isn't being over it. A level of 0 allows nothing, and `unlimited` is above every number.
- A hard level may be set below what an account already keeps. The summary warns of usage above it whenever any part of that limit changes.
- An account with no line in `quotas` is unlimited, with 7 days' grace, and gets a line at the end when that changes.
- A change to any part of a limit settles that limit's grace start, and never the other resource's. The start is cleared if the account is within its new soft level. If it's over, grace begins anew unless it was over the old level too and has a start on record.
- A start is kept when the length of its grace period changes, so a shorter one may have run out already, which the summary says. Grace has run out from the very moment that it ends.
- Grace begins just before the new quota file is written, rounded up to a whole second. So it can be earlier than the replacement by the time that writing takes.
- Times are shown in UTC, and a changed line's starts are rewritten in UTC, to the microsecond.

### Accounts with no line in `usage`
- Changing any part of a limit that has a start on record refuses the whole edit, with no summary. `--new` doesn't lift that, but a line such as `user ann 0 0` does.
- After any other change, the account's paragraph of the summary ends with a warning, if it's in `quotas`.
- The editor's text says that there's no line, in place of an amount. It shows a start, but not when that grace ends.

### Choosing accounts
- Names keep their order. Otherwise accounts come in the order of `quotas`, and then of `usage`. If nobody is left, an edit prints `No accounts match.`
- A name straight after `--except NAME` or `--except=NAME` is a wrong command line, unless `--` comes between. So is `--list` with `--template`, `--undo` or `--dry-run`, and `--undo` with `--template`.
- With `--all` or `--where`, a `Total:` line follows the summary. It counts the accounts that were chosen, those that change, and those whose paragraph says that grace begins, that it ran out, or that usage is above a hard level.
- Tests look at the limits before the edit, and never at the backup. A template or an undo chooses by the files and the time once it has the lock. The editor chooses when it opens, and its total counts everyone who was opened. A change is saved even to someone who has since stopped passing.
- A name that's in neither file is refused even if it would fail a test, and with `--list` too. An excepted one is refused even with `--new`. Excepting someone who wouldn't have been chosen is accepted. With `--group`, `--except` names a group.
- Whatever refuses an edit refuses all of it, but only chosen accounts count, apart from names that are in neither file. A bad line in either file, in the template or in an undo's backup is refused even if nobody is chosen.
- In a test, `used` may be compared with `unlimited`, but `grace` may not. A percentage may be above 100, and any percentage of a soft level of 0 is 0. `expired` needs the excess and the grace to be of the same resource. A `#` doesn't begin a comment.
- A list has one name to a line, and ends quietly if its reader stops early, as `head` does.

### The editor
- A setting or a block that's deleted from the text stays as it was. So does a value that's only respelled, such as 5120M for 5G.
- Usage and grace starts can't be edited. They're read again after the editor closes, and the save goes by those.
- Closing the reopened editor without a change gives up. So does an editor that exits with an error.
- If somebody else changes an account's limits while you're editing that account, and you change them to something else, your whole edit is refused.
- The text of an edit that's refused, previewed or stopped by a signal is kept in a private temporary file, which the message names. If that file can't be written, the message says why, and even a dry run exits with 1. After `No changes.`, no text is kept.
- While the editor is open, Ctrl-C is left to it. At other times, Ctrl-C, a hang-up or a plain `kill` gives the command 5 seconds to keep the text, and a second Ctrl-C ends it at once, as a crash would.

### Saving
- Every command waits for the lock, but the editor, a dry run and a list hold nobody up once they've read the files.
- The summary asks for no confirmation. If it can't be printed, nothing is saved.
- A save needs room for the new backup and the new quota file, since it keeps the older backup until both are written. Its working files are `quotas.bak.new` and `quotas.bak.undo`.
- A changed line of `quotas` keeps its place and its comment, and a last line with no line feed gets one if an account is added after it. If nothing changes, the backup isn't replaced either.
- When a save fails with `quotas` unchanged, the message includes "nothing was changed", after any summary, and no working file stays in the folder, unless the disk won't remove it. If it fails once `quotas` may have been replaced, the message says that the edit may not have been saved, and the backup has the old file.
- After a crash, the backup is the older one or the new one. If a failing disk won't let the older one be renamed back, the message says so, and it stays in `quotas.bak.undo`. The next save removes any working files, even if it then fails.

### Dry runs
- A dry run does everything up to the save, and then prints `Dry run: nothing was saved.`
- A dry run gives every refusal, including that of a link to the backup. It doesn't foresee a write that would fail, as on a full disk, without permission, with a folder in the backup's place, or through a link that `--dir` can't save through.
- A dry run with the editor is refused before that opens if the quota folder is itself the temporary folder, and asks for another `TMPDIR`.

### Undoing
- An undo takes only limits from the backup, and not comments or spelling. Someone whose grace began with the wrong edit keeps that start if they're still over, and it may have run out.
- An undo also reverses a change of limits that was made in `quotas` by hand before it started.
- An undo starts when it first looks at `quotas`, just after reading its command line. Any write to `quotas` from then until it has the lock refuses it, whoever is chosen and in a dry run too, even a `touch` or one that leaves the same bytes. A change to `usage`, to the backup or to permissions doesn't, and nor does a save that had already replaced `quotas`.
- "Either file" never includes the backup. An account that's only there isn't chosen by `--all`, and naming it takes `--new`.
- An undo only looks at `quotas.bak.undo` if the backup is the same as `quotas`. It's refused as cut off if that file differs from them, whoever is chosen and in a dry run too, and is also refused if that file can't be read. Other edits go ahead.

### Files and links
- `quotas`, `usage` and an undo's backup have to exist, and be UTF-8. A bad or repeated line stops the command, with its line number. A byte-order mark at the start of a line is skipped, and stays in `quotas`.
- A file in the quota folder, even a template, has to be a regular one, so a named pipe is refused. So is one that keeps changing between a file and a link all through 20 tries to read it.
- The folder's files may be symbolic links to others inside it. A link out of the folder is refused by its name, with nothing changed, even if nothing is there. That's checked before any editor opens, and again at the save. One that only gets back inside by way of an outside link is refused too, unless that link is to the folder or one above it, and `--dir` could save through it.
- `--dir` and `--template` may name links, from any folder, within the limits in README.md. A `--dir` that can't be saved through is refused before any editor opens, but works for a list or a dry run.
- Apart from an undo, a save replaces a backup that links out of the folder, and doesn't read it. But if no hard link can be made to that backup, the save is refused.
- A save is refused if `quotas` is a link to the same file as the backup, or as a working file.
- A template may be `/dev/stdin`, `/dev/fd/N` or `/proc/self/fd/N`. Any other path that goes through `/proc` is refused, since its links can't be checked.
