#!/bin/sh
# Edits 20,000 users at once in a quota file of 200,000, from a template and in the editor.
set -eu
unset VISUAL

seq 200000 | sed 's/.*/user u&   space 5G 6G 7d -  files 1000 2000 7d -/' > quotas
seq 200000 | sed 's/.*/user u& 4G 10/' > usage
tail -n 180000 quotas > others
names=$(seq 20000 | sed 's/^/u/')

echo 'space soft 3G' > template
"$PROGRAM" --template template $names > out
[ "$(grep -c 'grace begins now' out)" = 20000 ]
[ "$(grep -c ' space 3G 6G 7d 2' quotas)" = 20000 ]

# Every block has an error the first time, which is mended the second.
cat > editor <<'END'
if grep -q '^#!' "$1"; then sed -i 's/hard   1G/hard   8G/' "$1"; else sed -i 's/6G/1G/' "$1"; fi
END
EDITOR='sh editor' "$PROGRAM" $names > out
[ "$(grep -c ' space 3G 8G 7d 2' quotas)" = 20000 ]
tail -n 180000 quotas | cmp - others
