# Reviews

## 2027-01-07, at 89bb32a
Two bugs, both refusals of a good command. Neither changes a file.

### Bugs
Both start from these files:

    mkdir box home
    echo 'user ann space 5G 6G 7d - files 1000 2000 7d -' > box/quotas
    echo 'user ann 4G 800' > box/usage
    echo 'space soft 3G' > box/t

**1. A quota folder or a template can't be reached by a link in the current folder.** Try it outside `/tmp` and `$TMPDIR`.

    cd home
    ln -s ../box via
    ln -s ../box/t students
    editquota --dir via --list --all
    editquota --dir ../box --template students --dry-run ann

- Right answer: `ann`, and then a preview of `5G -> 3G`. NOTES.md says that the folder "may itself be reached by a link", and nothing restricts where a template is. The same links work from `box`, as `../home/via` and `../home/students`.
- What it did: both exit 1. The first prints `Limits: denied a read of "via/.", since a symbolic link leads it out of its folder`, with advice to edit package.stet, and then `editquota: via/: access is denied, so nothing was changed`. The second ends with `editquota: students: access is denied`.
- The editor, a template and `--undo` are all refused with `--dir via`. So is the link's absolute path, a link partway along the path, and a link in `/tmp` that's used from another folder. An administrator with a link in their home to the quota folder would meet this at once.

**2. A `--dir` that ends in `/.` is refused.**

    editquota --dir box/. --list --all

- Right answer: `ann`, as with `box`, `box/` and `box/./`, which name the same folder.
- What it did: exit 1, with `editquota: (an invalid path, such as one with a name that's empty, . or .., or contains a slash): the path or the operation is invalid, so nothing was changed`.
- `./.` and `../.` fail too, and so does a template. The editor does open, and the edit is only refused once it has been typed, though its text is kept.

### For the owner to decide
Each of these was seen, and could hurt someone. README.md or NOTES.md already names all but the fourth.

1. **An undo doesn't bring back grace.** bo keeps 6G against a soft level of 5G, and his grace ran out in 2020. A template gives him 10G, and `--undo bo` then gives him 7 new days. That undo also replaces the backup, which had the only copy of his old start. It can cost someone grace too: ann's began when a wrong edit took her from 5G to 3G, and she has since grown to 5.5G. After the undo, her grace for 5G has already run out. Should an undo restore the backup's starts?
2. **An undo that waits for the lock reverses the other person's save, and not mine.** I lowered ann, and ran `--undo --all` while somebody was saving a change to bo. It took back bo's change, left ann's, and exited 0. ann's old limits were then in neither file. Should it be refused?
3. **After an undo is cut off, trying again says `No changes.` and exits 0, with the wrong limits still there.** It doesn't take a crash. With a million accounts, pressing Ctrl-C twice just after the backup is written does it, with no message. The old limits are then only in `quotas.bak.undo`, which the next save removes. Should an undo say so when it finds that file?
4. **A pager stalls a save, which then goes by old usage.** With 50,000 accounts and the summary piped to a slow reader, the command waits with the lock held, and even `--list` waits behind it. If `usage` is replaced meanwhile, the save doesn't notice. One user had dropped to 1G, and was still changed by `--where 'space used > 3G'` and given a grace start. Another had risen above the old and new soft levels, and had their start cleared. That matches the summary, but rule 9 in NOTES.md says "the files as they are at the save". Should a save be refused if `usage` has changed?
5. **A file that's cut short can pass for a whole one.** With an empty `quotas.bak`, `--undo --all` makes everyone unlimited and clears their grace starts. If `usage` ends in `user bo 6G 15`, cut from `1500`, lowering his files limit from 1000 to 900 clears his start. The summary shows both, but asks for no confirmation. Should an empty backup, or a `usage` with no last line feed, be refused?

### What else was tried, and held
- Odd and extreme sizes, periods and times, names such as `user` and `-x`, CR LF, a byte-order mark and no last line feed.
- A backup that's a link to itself, the other files, a working file, nothing or a place outside, with an undo and with a template. The owner and permissions of a linked `quotas` and its backup.
- vim in a terminal, with Ctrl-C, Ctrl-Z and an error to mend. Editors that empty or remove the file, or save a Latin-1 comment. Odd values of `TMPDIR`, a template from a pipe, and `--list` fed back as names.
- Forty saves at once, and a single Ctrl-C or `kill` at several stages of a large undo.
- A million accounts, which take about 6 s to undo and 12 s through the editor.

## 2027-01-07, at 27689be
A second look at the same code, in the places that the review above left out. It found three more bugs. The two above are still open.

### Bugs
Each starts from this, in bash and in a new folder:

    mkdir box tmp && export TMPDIR=$PWD/tmp && cd box
    printf 'user %s space 5G 6G 7d - files 1000 2000 7d -\n' ann bo cy > quotas
    printf 'user %s 4G 800\n' ann bo cy > usage
    echo 'space soft 3G' > ../t
    export EDITOR='sed -i s/5G/3G/'

**1. With the editor, accounts are chosen from a half-written `quotas`, though its writer holds the lock.** Here another program takes the lock as README.md asks, and slowly writes the same three lines back.

    cp quotas ../whole
    flock . sh -c '{ head -n 1 ../whole; sleep 3; tail -n +2 ../whole; } > quotas' &
    sleep 1; editquota --where 'space soft = 5G'

- Right answer: ann, bo and cy all go to 3G, since all three have 5G both before and after that write. That's what happens with `--template ../t`.
- What it did: it opened only ann, printed `Total: chosen 1, changed 1, …` and `Saved.`, and exited 0. bo and cy kept 5G, with no warning.
- With `--dry-run` it also chooses only ann, though NOTES.md says that a dry run waits for a save that's under way. If the file is still empty, it prints `No accounts match.` and exits 0.
- `editquota bo` shows his limits as `unlimited`. Changing one is then refused with `somebody else changed the limits of user bo`, though nobody did.

**2. One Ctrl-C loses the typed text, if the summary and the messages are both waiting for a pager.** It takes a summary of over 1 MB, which is about 12,000 of these accounts.

    seq 20000 | sed 's/.*/user u& space 5G 6G 7d - files 1000 2000 7d -/' > quotas
    seq 20000 | sed 's/.*/user u& 4G 800/' > usage
    editquota --all 2>&1 | less     # Press Ctrl-C once, wait 7 seconds, and quit.

- Right answer: nothing is saved, and the text is in a file in `$TMPDIR`. NOTES.md promises that for "an edit that's stopped by Ctrl-C, a hang-up or a plain `kill`". It does happen without `2>&1`.
- What it did: it ended by the signal after about 5 seconds, with `quotas` unchanged and `$TMPDIR` empty. The edit is gone, though the disk had room for it.
- A hang-up, a `kill` and `--dry-run` lose it too. Without a terminal, `timeout 3 editquota --all 2>&1 | sleep 12` shows the same.

**3. An edit that was saved exits 101 if its last line can't be printed.** The limit on file size stands in for a log on a disk that fills up.

    head -c 930 /dev/zero > ../log
    (ulimit -f 1; editquota --template ../t ann >> ../log); echo $?

- Right answer: README.md gives 0 for an edit that was saved, and has no code 101. At the least, the message should say that it was saved. A script that takes this for a failure, and repeats an `--undo`, would reverse it.
- What it did: it saved ann's 3G, printed only `The program couldn't write its standard output.`, and exited 101. A real "no space" error on that write does the same. So does `No changes.` sent to `/dev/full`, so 101 doesn't tell whether anything was saved.

### For the owner to decide
Each of these was seen. README.md or NOTES.md already names the third and fourth.

1. **`--except bo cy` changes cy, and nobody else.** With `--where 'space soft = 5G' --except bo cy`, `cy` counts as a NAME. So the template was saved for one of the two who were meant to be spared, and ann was left. With `--all`, the same slip is refused. Should a name straight after `--except NAME` be refused?
2. **A second `--template` silently replaces the first.** With `-t space -t files ann`, only `files` counts, and it exits 0. The same goes for `--dir`. Since `--where` and `--except` add up, should these repeats be refused?
3. **A disk that fills up during an edit loses the text.** The editor had already written all of it, but that file is removed before the save. When the save and the new copy then both failed for lack of room, only the first part of the text was left. The message does say so. Should the editor's file stay until the save is over?
4. **A link that's swapped in during a save can replace a file outside the folder.** While the summary waited for its reader, I made `box/quotas` a link to `../other/quotas`. Run from the folder above with `--dir box`, it replaced `other/quotas` and said `Saved.` Run from `box`, it was refused. The outside file has to have the same contents as `quotas`. Should links be checked again just before the write?
5. **Reading the folder is enough to hold up every save.** Behind `flock -s box sleep 13`, a template waited all that time, and said why only after 10 seconds. There's no time limit, and the lock needs only permission to read. So a user who can read the folder could put off a cut to their own quota. I didn't try it as a second user. Should README.md say to keep the folder private?

### What else was tried, and held
- About 1,200 runs of the built program with a disk error, a `kill` or a `kill -9` at each step of a save, with `quotas` plain or linked. The old file was always in `quotas` or its backup, and the save after a `kill -9` removed the working files. One stayed only when the disk refused every removal.
- One Ctrl-C at 14 moments after editing a million accounts, a terminal that's closed during vim or the wait for the lock, `nohup`, and Ctrl-C or `Ctrl-\` in an editor that catches them.
- Closed standard streams, a summary sent to a full disk, and a pager that quits early.
- Each way to spell `-d`, folders and templates with odd names, a current folder that's `/` or removed, a quota folder inside another, and a link to the folder that's moved during the wait for the lock.
- ACLs and extended attributes on `quotas` and its backup, and a default ACL on the folder.
- Headings that are deleted, commented out or repeated in the editor, odd spellings of sizes, and a leap second.
- 300,000 errors in one text or from one template, 300,000 new lines, and 90,000 names on the command line. Each took under 8 s.
