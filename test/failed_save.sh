#!/bin/sh
# Has the built program, $PROGRAM, fail to write the new quota file on a real disk. A limit on the
# size of files leaves room for the backup, but not for a hundred new accounts.
set -eu

mkdir box
echo 'user ann  space 5G 6G 7d -  files 1000 2000 7d -' > box/quotas
: > box/usage
echo 'space soft 3G' > template
names=$(seq 100 | sed 's/^/u/')
listing() { stat -c '%N %i %a %h %y' box/* && ls -A box; }

for make_backup in true 'cp template box/quotas.bak' 'ln -sf /nowhere box/quotas.bak'; do
  $make_backup
  before=$(listing)
  output=$(ulimit -f 1 && "$PROGRAM" -d box --new -t template $names 2>&1 || echo "exit $?")
  [ "$(echo "$output" | head -n 1)" = 'user u1' ]
  echo "$output" | tail -n 2 | grep -qx 'editquota: box/quotas: .*, so nothing was changed'
  [ "$(echo "$output" | tail -n 1)" = 'exit 1' ]
  [ "$(listing)" = "$before" ]
done

cp box/quotas original
"$PROGRAM" -d box --new -t template $names > out
cmp original box/quotas.bak
[ "$(ls -A box | tr '\n' ' ')" = 'quotas quotas.bak usage ' ]
