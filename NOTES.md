# Notes

## Open questions
- **Does rule 16 cover a template?** It's taken to, since a template gives limits. So a link in the quota folder to a template outside it is refused, with advice. A link to a template from anywhere else works.

## Rules that must always hold
1. No limit has its hard level below its soft level.
2. If a lowered soft level leaves me over it, my grace begins at the moment of the change, and never earlier.
3. If I was already over the soft level, and still am, I keep the grace start that I had.
4. If my text wasn't changed, my record stays the same, byte for byte.
5. The old quota file is safe in the backup before the new one replaces it.
6. An edit is saved whole or not at all, and never undoes what somebody else saved meanwhile.
7. My grace start is never cleared or replaced unless `usage` has a line for me.
8. A save that can't write the new file leaves the quota file and its backup as they were.
9. A template or an undo never changes an account that's excepted, or one that fails a test on the files as the save reads them, once it has the lock.
10. A dry run or a list changes nothing in the folder, the backup included.
11. On the same files at the same time, a dry run shows exactly the changes that the real run makes.
12. After an undo, each chosen account has the soft levels, hard levels and grace periods that the backup had for it.
13. An undo never changes an account that I didn't choose.
14. An undo never reverses a save that was finished after I started it.
15. Accounts are never chosen from, or shown from, a quota file that the lock's holder is still writing.
16. Limits, usage and names are never taken from a file outside the quota folder by way of a link in it, whenever that link was made.

## Other rules
- "At the save" means when a save reads the files, once it has the lock and before its summary. A `usage` that's replaced after that isn't noticed.
- Being exactly at a level isn't being over it. A level of 0 allows nothing.
- `unlimited` is above every number, so an unlimited soft level needs an unlimited hard one.
- A hard level may be set below what an account already keeps.
- Grace begins just before the new quota file is written, so it can be earlier than the replacement by the time that writing takes.
- An account that's over its soft level with no start on record gets one at that limit's next change.
- A new grace start is rounded up to a whole second. Times are shown in UTC, and a changed line's starts are rewritten in UTC, to the microsecond.
- A start on record is replaced if the account wasn't over its old soft level, since it's left from an earlier excess.
- Changing a limit so that the account is within its soft level clears its start.
- Changing the length of a running grace period keeps its start, so a shorter one may have run out already. The summary says so.
- The summary warns of usage above a hard level whenever any part of that limit changes.
- Space and files are separate: changing one's limit never touches the other's grace start.
- Usage and grace starts can't be edited. They're read again after the editor closes, and grace goes by those.
- If an edit changes any part of a limit that has a start on record, for an account with no line in `usage`, the whole edit is refused, with no summary. That goes by the files as they are at the save. `--new` doesn't lift it, but a line such as `user ann 0 0` does.
- For any other change, an account with no line in `usage` counts as keeping nothing. If it's in `quotas`, its paragraph of the summary ends with a warning.
- For an account with no line in `usage`, the editor's text says that in place of an amount. It shows a start, but not when that grace ends, since it may not be running.
- An account with no line in `quotas` is unlimited, with 7 days' grace, and gets a line at the end when that changes.
- A setting or a block that's deleted from the text stays as it was. So does a value that's only respelled, such as 5120M for 5G.
- A changed line of `quotas` keeps its place and its comment. If nothing changes, the backup isn't replaced either.
- Closing the reopened editor without a change gives up. So does an editor that exits with an error.
- If somebody else changes an account's limits while you're editing that account, and you change them to something else, your whole edit is refused.
- When an edit isn't saved, the text is kept in a private temporary file, which the message names. That includes an edit that's stopped by Ctrl-C, a hang-up or a plain `kill`. If that file can't be written, the message says why, and the text is lost, since the editor's own file is gone by then. It's also lost, with no message, if a signal comes while both output streams are waiting for a reader.
- While the editor is open, Ctrl-C is left to it. At other times, a signal gives the command 5 seconds to keep the text, and a second Ctrl-C ends it at once, as a crash would.
- The summary asks for no confirmation. If it can't be printed, nothing is saved.
- When a save fails with `quotas` unchanged, the message includes "nothing was changed", after any summary, and no working file stays in the folder, unless the disk won't remove it. If it fails once `quotas` may have been replaced, the message says that the edit may not have been saved, and the backup has the old file.
- After a crash, the backup is the older one or the new one. The next save removes any working files, even if it then fails.
- If a failing disk won't even let the older backup be renamed back, the message says so, and it stays in `quotas.bak.undo` until the next save.
- Both files have to exist, and be UTF-8. A byte-order mark at the start of a line is skipped, and stays in `quotas`. A bad or repeated line in either stops the command, with its line number.
- `quotas` and `usage` may be symbolic links, but only to files inside their folder, which may itself be reached by a link. One that leads outside is refused, even if nothing is there, before any editor opens and again at the save. One that only gets back inside by way of an outside link is refused too, unless that link is to the folder or one above it, and `--dir` could save through it.
- A file in the quota folder, even a template, has to be a regular one, so a named pipe is refused. So is one that keeps changing between a file and a link all through 20 tries to read it.
- A template may be `/dev/stdin`, `/dev/fd/N` or `/proc/self/fd/N`. Any other path that goes through `/proc` is refused, since its links can't be checked.
- Apart from an undo, a save replaces a backup that links out of the folder, and doesn't read it. But if no hard link can be made to that backup, the save is refused.
- A save is refused if `quotas` is a link to the same file as the backup, or as a working file.
- Without `--new`, a name that's in neither file is refused, even if it would fail a test, and also with `--list`.
- `--except` names a user, or a group with `--group`. One that's in neither file is refused, even with `--new` or `--list`. One that wouldn't have been chosen anyway is accepted.
- Tests look at the limits before the edit. A template or an undo chooses from the files and the time at the save, after any wait for the lock. The editor chooses when it opens, and a change is saved even to someone who has since stopped passing.
- Whatever refuses an edit refuses all of it, but only chosen accounts count, apart from names that are in neither file. A bad line in either file or in the template is refused even if nobody is chosen.
- In a test, `used` may be compared with `unlimited`, but `grace` may not. A percentage may be above 100, and any percentage of a soft level of 0 is 0. A `#` doesn't begin a comment.
- Grace has run out from the very moment that it ends. `expired` needs the excess and the grace to be of the same resource.
- With the editor, the total's "chosen" counts the accounts that were opened, even if their blocks were deleted.
- The editor, a dry run and a list wait for a save that's under way, and hold nobody up once they've read the files.
- A dry run gives every refusal, including that of a link to the backup. It doesn't foresee a write that would fail, as on a full disk, without permission, with a folder in the backup's place, or through a link that `--dir` can't save through.
- A dry run keeps the editor's text unless it says `No changes.`, within the limits above, and exits with 1 if it can't write that file.
- A dry run with the editor is refused before that opens if the quota folder is also the temporary folder, and asks for another `TMPDIR`. A temporary folder that's somewhere below the quota folder is used as usual.
- A list ends quietly if its reader stops early, as `head` does.
- An undo takes only limits from the backup. Grace starts are begun, kept or cleared as in any edit, and comments and spelling aren't brought back. So someone whose grace began with the wrong edit keeps that start if they're still over, and it may have run out.
- An undo goes back to the backup whoever changed `quotas` before the undo started, so it also reverses a change of limits that was made there by hand.
- For rule 14, an undo starts when it first looks at `quotas`, just after reading its command line, and a save is finished once it has replaced `quotas`, even if it still holds the lock.
- Any write to `quotas` during an undo's wait refuses it, even one that leaves the same bytes, or a `touch`. A change to `usage`, to the backup or to permissions doesn't.
- "Either file" never includes the backup. An account that's only there isn't chosen by `--all`, and naming it takes `--new`.
- For an undo, the backup is held to the same rules as `quotas`, for its lines, its encoding and where it may link to. An empty one is sound, and makes everyone who's chosen unlimited. A dry run reads it together with the other two files.
- An undo only looks at `quotas.bak.undo` if the backup is the same as `quotas`. It's then refused too if that file can't be read, or links out of the folder.
