#!/bin/sh
# Undoes an edit of a million users, but for 5,000 of them.
set -eu

seq 1000000 | sed 's/.*/user u&  space 5G 6G 7d -  files 1000 2000 7d -/' > original
sed 's/5G 6G 7d -/3G 6G 7d 2020-01-03T09:00:00Z/' original > edited
seq 1000000 | sed 's/.*/user u& 4G 10/' > usage
cp original quotas.bak
cp edited quotas

"$PROGRAM" --undo --all $(seq 5000 | sed 's/.*/--except u&/') > out
[ "$(tail -n 2 out)" = 'Total: chosen 995000, changed 995000, grace begins 0, grace ran out 0, above hard 0
Saved. The old quota file is in ./quotas.bak.' ]
{ head -n 5000 edited && tail -n 995000 original; } | cmp - quotas
cmp edited quotas.bak
