#!/bin/sh
# Chooses among a million users, and previews and saves an edit of most of them.
set -eu

mkdir box
seq 1000000 | sed 's/.*/user u& space 5G 6G 7d - files 1000 2000 7d -/' > box/quotas
seq 1000000 | sed 's/.*/user u& 4G 10/; /0 4G/s/4G/1G/' > box/usage
cp box/quotas original
echo 'space soft 3G' > template
spared=$(seq 5000 | sed 's/.*/--except u&1/')
run() { "$PROGRAM" --dir box --where 'space used >= 80%' --where 'space soft = 5G' $spared "$@"; }
listing() { stat -c '%n %i %s %y %z' box box/*; }

before=$(listing)
run --list > names
[ "$(wc -l < names)" = 895000 ]
run --template template --dry-run > preview
[ "$(tail -n 2 preview)" = 'Total: chosen 895000, changed 895000, grace begins 895000, grace ran out 0, above hard 0
Dry run: nothing was saved.' ]
[ "$(listing)" = "$before" ]

run --template template > out
sed '$s/^Saved\..*/Dry run: nothing was saved./' out | cmp - preview
awk '$4 == "3G" { print $2 }' box/quotas | cmp - names
cmp original box/quotas.bak
