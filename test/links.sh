#!/bin/sh
# Runs the built program, $PROGRAM, with each file as each kind of link, from each kind of place.
# It's a script because what the runtime allows, and what it prints, depend on the real paths.
set -eu
unset VISUAL
top=$PWD
export TMPDIR="$top/scratch"

echo 'user ann  space 5G 6G 7d -  files 1000 2000 7d -' > quotas.sample
echo 'user ann 4G 800' > usage.sample
echo 'space soft 3G' > template
cat > editor <<END
touch "$top/opened"
sed -i 's/soft   5G/soft 3G/' "\$1"
END
export EDITOR="sh '$top/editor'"

# Makes box/$name a link to $target, with that file's contents in every place that it may lead.
set_up() {
  rm -rf box box2 other scratch via opened
  mkdir -p box/sub box2 other scratch
  cp quotas.sample box/quotas
  cp usage.sample box/usage
  for file in box/real box/sub/real box2/far "other/$name" other/real scratch/far; do
    cp "$name.sample" "$file"
  done
  ln -s box via
  ln -s ../other box/door
  ln -s sub box/inner_door
  ln -s "../other/$name" box/hop
  ln -s real box/inner_hop
  ln -s ../box/real other/back
  ln -sfn "$target" "box/$name"
}

# Edits ann from the folder $1, with --dir $2, and any further arguments.
edit() {
  code=0
  (cd "$1" && dir=$2 && shift 2 && "$PROGRAM" --dir "$dir" "$@" ann) > out 2> err || code=$?
}

listing() { ls -AliR --full-time box box2 other; }
fail() { echo "box/$name -> $target, from $1 with --dir $2:" "$(cat out err)" >&2 && exit 1; }

expect_refusal() {
  set_up
  before=$(listing)
  edit "$@"
  [ "$code" = 1 ] && [ ! -s out ] && [ ! -e opened ] && [ "$(listing)" = "$before" ] &&
    [ "$(cat err)" = "editquota: $2/$name is a link to a file outside its folder" ] || fail "$@"
}

expect_save() {
  set_up
  edit "$@"
  [ "$code" = 0 ] && [ ! -s err ] && [ -L "box/$name" ] && grep -q 'space 3G 6G 7d 2' box/quotas &&
    cmp -s quotas.sample box/quotas.bak || fail "$@"
}

from_everywhere() {
  "$1" . box
  "$1" . box --template "$top/template"
  "$1" box .
  "$1" . via
  "$1" other ../box
  "$1" / "$top/box" --template "$top/template"
}

for name in quotas usage; do
  for target in "../other/$name" "$top/other/$name" ../box2/far "$TMPDIR/far" "door/$name" hop \
    "sub/../../other/$name" door/../box2/far .. ../other/missing /nowhere/missing "/nowhere/$name" \
    /etc/passwd /dev/null ../other/real ../other/back; do
    from_everywhere expect_refusal
  done

  for target in real ./sub/real sub/../real inner_door/real inner_hop ../box/real "$top/box/real" \
    ../via/real "$top/via/sub/real" "$top/via/inner_hop"; do
    from_everywhere expect_save
  done

  # A link that's made while the editor is open is refused at the save, and the text is kept.
  target=real
  set_up
  export EDITOR="ln -sf ../other/$name box/$name; sh editor"
  edit . box
  export EDITOR="sh '$top/editor'"
  draft=$(sed -n '2s/^editquota: your text is in //p' err)
  [ "$code" = 1 ] && [ ! -s out ] && cmp -s "$name.sample" "other/$name" &&
    [ "$(head -n 1 err)" = "editquota: box/$name is a link to a file outside its folder" ] &&
    [ ! -e box/quotas.bak ] && grep -q 'soft 3G' "$draft" || fail . box
done

# An undo holds the backup to the same rule. Any other edit just replaces the link.
name=quotas.bak
echo 'user ann  space 3G 6G 7d -  files 1000 2000 7d -' > quotas.bak.sample
undoing() {
  for option in --undo '--undo --dry-run'; do
    "$1" . box $option
    "$1" box . $option
    "$1" . via $option
    "$1" / "$top/box" $option
  done
}

for target in "../other/$name" "$top/other/$name" "$TMPDIR/far" "door/$name" hop .. \
  ../other/missing /etc/passwd; do
  undoing expect_refusal
  edit . box --template "$top/template"
  [ "$code" = 0 ] && [ ! -s err ] && [ ! -L "box/$name" ] && cmp -s quotas.sample "box/$name" &&
    cmp -s "$name.sample" "other/$name" || fail . box
done

for target in real inner_door/real "$top/via/inner_hop"; do
  set_up
  edit . box --undo
  [ "$code" = 0 ] && [ ! -s err ] && grep -q 'space 3G 6G 7d 2' box/quotas &&
    cmp -s quotas.sample "box/$name" && cmp -s "$name.sample" box/real || fail . box
done
