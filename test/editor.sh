#!/bin/sh
# Runs the built program, $PROGRAM, with real editors that are scripts. It starts in an empty folder.
set -eu
unset VISUAL
mkdir box scratch
export TMPDIR="$PWD/scratch"

cat > box/quotas <<'END'
user ann  space 5G 6G 7d -  files 1000 2000 7d -
user bo	  space 1024M 3G 7d 2020-01-01T00:00:00Z  files 1000 2000 7d -  # warned
END
printf 'user ann 4G 800\nuser bo 2G 10\n' > box/usage
chmod 640 box/quotas
cp box/quotas original

# This editor makes a mistake, and mends it when it's shown the error.
cat > editor <<'END'
set -e
if grep -q '^#! ERROR: space hard (6G) is below space soft (30G)' "$1"; then
  sed 's/30G/3G/' "$1" > "$1.new"
else
  sed 's/5G  /30G /' "$1" > "$1.new"
fi
mv "$1.new" "$1"
END

began=$(date +%s)
EDITOR='sh editor' "$PROGRAM" --dir box ann bo > out
grep -qx '  space soft: 5G -> 3G' out
cmp original box/quotas.bak
[ "$(grep '^user bo' box/quotas)" = "$(grep '^user bo' original)" ]
start=$(date -d "$(awk '$2 == "ann" { print $7 }' box/quotas)" +%s)
[ "$start" -ge "$began" ]
[ "$start" -le $(($(date +%s) + 1)) ]
[ "$(stat -c %a box/quotas)" = 640 ]
[ "$(stat -c %a box/quotas.bak)" = 640 ]
[ -z "$(ls -A scratch)" ]

# An editor that never mends its mistake isn't run for ever, and its text is kept.
cp box/quotas before
code=0
EDITOR='sed -i s/6G/1G/' "$PROGRAM" --dir box ann 2> err || code=$?
[ "$code" = 1 ]
cmp before box/quotas
draft=$(sed -n 's/^editquota: your text is in //p' err)
grep -q 'space hard   1G' "$draft"
[ "$(stat -c %a "$draft")" = 600 ]

# Nothing is saved if the editor is killed, even after it has written a valid change.
cat > editor <<'END'
sed -i s/6G/9G/ "$1"
kill -9 $$
END
code=0
EDITOR='sh editor' "$PROGRAM" --dir box ann 2> err || code=$?
[ "$code" = 1 ]
cmp before box/quotas
grep -qx 'editquota: the editor was killed by signal 9, so nothing was changed' err
grep -q 'space hard   9G' "$(sed -n 's/^editquota: your text is in //p' err)"

# It's the shell that finds an editor to be missing, so that's reported by its exit code.
code=0
EDITOR=./no-such-editor "$PROGRAM" --dir box ann 2> err || code=$?
[ "$code" = 1 ]
cmp before box/quotas
grep -qx 'editquota: the editor exited with code 127, so nothing was changed' err

# Runs that overlap all keep their changes.
echo 'files soft 7' > template
for n in 1 2 3 4 5 6 7 8; do "$PROGRAM" --dir box --new --template template "new$n" > /dev/null & done
wait
[ "$(grep -c '^user new. .* files 7 unlimited' box/quotas)" = 8 ]

# A quota file that's a link to its backup is refused, since the save would overwrite the backup.
cp box/quotas.bak before
ln -sf quotas.bak box/quotas
code=0
"$PROGRAM" --dir box --template template ann > out 2> err || code=$?
[ "$code" = 1 ]
cmp before box/quotas.bak
grep -qx 'editquota: box/quotas is a link to the same file as box/quotas.bak, so nothing was changed. Make it a copy' err
