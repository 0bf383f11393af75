# Reviews

## 2027-01-07, at 89bb32a
Two bugs, both refusals of a good command. Neither changes a file.

### Bugs
Both start from these files:

    mkdir box home
    echo 'user ann space 5G 6G 7d - files 1000 2000 7d -' > box/quotas
    echo 'user ann 4G 800' > box/usage
    echo 'space soft 3G' > box/t

**1. A quota folder or a template can't be reached by a link in the current folder.** Try it outside `/tmp` and `$TMPDIR`.

    cd home
    ln -s ../box via
    ln -s ../box/t students
    editquota --dir via --list --all
    editquota --dir ../box --template students --dry-run ann

- Right answer: `ann`, and then a preview of `5G -> 3G`. NOTES.md says that the folder "may itself be reached by a link", and nothing restricts where a template is. The same links work from `box`, as `../home/via` and `../home/students`.
- What it did: both exit 1. The first prints `Limits: denied a read of "via/.", since a symbolic link leads it out of its folder`, with advice to edit package.stet, and then `editquota: via/: access is denied, so nothing was changed`. The second ends with `editquota: students: access is denied`.
- The editor, a template and `--undo` are all refused with `--dir via`. So is the link's absolute path, a link partway along the path, and a link in `/tmp` that's used from another folder. An administrator with a link in their home to the quota folder would meet this at once.

**2. A `--dir` that ends in `/.` is refused.**

    editquota --dir box/. --list --all

- Right answer: `ann`, as with `box`, `box/` and `box/./`, which name the same folder.
- What it did: exit 1, with `editquota: (an invalid path, such as one with a name that's empty, . or .., or contains a slash): the path or the operation is invalid, so nothing was changed`.
- `./.` and `../.` fail too, and so does a template. The editor does open, and the edit is only refused once it has been typed, though its text is kept.

### For the owner to decide
Each of these was seen, and could hurt someone. README.md or NOTES.md already names all but the fourth.

1. **An undo doesn't bring back grace.** bo keeps 6G against a soft level of 5G, and his grace ran out in 2020. A template gives him 10G, and `--undo bo` then gives him 7 new days. That undo also replaces the backup, which had the only copy of his old start. It can cost someone grace too: ann's began when a wrong edit took her from 5G to 3G, and she has since grown to 5.5G. After the undo, her grace for 5G has already run out. Should an undo restore the backup's starts?
2. **An undo that waits for the lock reverses the other person's save, and not mine.** I lowered ann, and ran `--undo --all` while somebody was saving a change to bo. It took back bo's change, left ann's, and exited 0. ann's old limits were then in neither file. Should it be refused?
3. **After an undo is cut off, trying again says `No changes.` and exits 0, with the wrong limits still there.** It doesn't take a crash. With a million accounts, pressing Ctrl-C twice just after the backup is written does it, with no message. The old limits are then only in `quotas.bak.undo`, which the next save removes. Should an undo say so when it finds that file?
4. **A pager stalls a save, which then goes by old usage.** With 50,000 accounts and the summary piped to a slow reader, the command waits with the lock held, and even `--list` waits behind it. If `usage` is replaced meanwhile, the save doesn't notice. One user had dropped to 1G, and was still changed by `--where 'space used > 3G'` and given a grace start. Another had risen above the old and new soft levels, and had their start cleared. That matches the summary, but rule 9 in NOTES.md says "the files as they are at the save". Should a save be refused if `usage` has changed?
5. **A file that's cut short can pass for a whole one.** With an empty `quotas.bak`, `--undo --all` makes everyone unlimited and clears their grace starts. If `usage` ends in `user bo 6G 15`, cut from `1500`, lowering his files limit from 1000 to 900 clears his start. The summary shows both, but asks for no confirmation. Should an empty backup, or a `usage` with no last line feed, be refused?

### What else was tried, and held
- Odd and extreme sizes, periods and times, names such as `user` and `-x`, CR LF, a byte-order mark and no last line feed.
- A backup that's a link to itself, the other files, a working file, nothing or a place outside, with an undo and with a template. The owner and permissions of a linked `quotas` and its backup.
- vim in a terminal, with Ctrl-C, Ctrl-Z and an error to mend. Editors that empty or remove the file, or save a Latin-1 comment. Odd values of `TMPDIR`, a template from a pipe, and `--list` fed back as names.
- Forty saves at once, and a single Ctrl-C or `kill` at several stages of a large undo.
- A million accounts, which take about 6 s to undo and 12 s through the editor.
