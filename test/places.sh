#!/bin/sh
# Runs the built program, $PROGRAM, from several folders, with links to the quota folder and to a
# template. The runtime treats all of /tmp as one place, so the folders have to be outside it.
set -eu
unset VISUAL
top=$(cd -P "$(mktemp -d /var/tmp/editquota.XXXXXX)" && pwd)
in_tmp=$(mktemp -d /tmp/editquota.XXXXXX)
trap 'rm -rf "$top" "$in_tmp"' EXIT
cd "$top"
export TMPDIR="$top/scratch"

mkdir box box/sub home other scratch
printf 'user %s space 5G 6G 7d - files 1000 2000 7d -\n' ann bo cy > original
sed '/ann/s/5G/3G/' original > lowered
printf 'user %s 4G 800\n' ann bo cy > box/usage
echo 'space soft 3G' > other/lower
for holder in home other scratch "$in_tmp"; do
  ln -s "$top/box" "$holder/via"
  ln -s "$top/other/lower" "$holder/students"
done
cp other/lower box/sub/lower
ln -s sub/lower box/inner
ln -s ../other/lower box/students
ln -s ../box/students home/relay
ln -s .. home/up
ln -s ../home/via other/hop
ln -s . box/self
export EDITOR="touch '$top/opened'; sed -i 's/soft   5G/soft 3G/'"

# Runs the program from the folder $1, with any further arguments, and with everyone on 5G.
run() {
  rm -f opened
  cp original box/quotas
  cp lowered box/quotas.bak
  command="$*"
  code=0
  (cd "$1" && shift && "$PROGRAM" "$@") > out 2> err || code=$?
}

fail() { echo "from $command: exit $code:" "$(cat out err)" >&2 && exit 1; }

expect_list() {
  run "$@" --list --all
  [ "$code" = 0 ] && [ ! -s err ] && [ "$(cat out)" = "$(printf 'ann\nbo\ncy')" ] || fail
}

expect_save() {
  run "$@" ann
  [ "$code" = 0 ] && [ ! -s err ] && grep -q '^user ann  space 3G' box/quotas || fail
}

expect_preview() {
  run "$@" --dry-run ann
  [ "$code" = 0 ] && ! grep -qv '^editquota: your text is in ' err && grep -q '5G -> 3G' out &&
    cmp -s original box/quotas || fail
}

expect_advice() {
  run "$@" ann
  problem="can't save through a link in the current folder, a temporary one or the quota folder"
  [ "$code" = 1 ] && [ ! -s out ] && [ ! -e opened ] && cmp -s original box/quotas &&
    cmp -s lowered box/quotas.bak &&
    [ "$(cat err)" = "editquota: $problem, so nothing was changed. Use --dir $top/box" ] || fail
}

# From the folder $1, with --dir $2 and the template $3.
expect_template_refusal() {
  run "$1" --dir "$2" --template "$3" ann
  [ "$code" = 1 ] && [ ! -s out ] && cmp -s original box/quotas && cmp -s lowered box/quotas.bak &&
    grep -q "^editquota: $3 goes by a link out of the quota folder, .*by its own path" err || fail
}

# From the folder $2, with --dir $3, all that only reads has to work, and $1 checks each save.
try_folder() {
  expect_list "$2" --dir "$3"
  for method in '' "--template=$top/other/lower" --undo; do
    expect_preview "$2" --dir "$3" $method
    "$1" "$2" --dir "$3" $method
  done
}

expect_list home --dir via
expect_save home --dir "$top/box" --template students
expect_save / --dir "$top/box"
expect_save box --template ../home/students
expect_save box/sub --dir .. --template ../../home/students
expect_template_refusal box . students
expect_template_refusal box/sub .. ../students
for pipe in /dev/stdin /dev/fd/0; do cat other/lower | expect_save box --template $pipe; done

for from in home other box scratch "$in_tmp" . / /usr; do
  for template in "$top/home/students" "$top/scratch/students" "$in_tmp/students" \
    "$top/box/inner" "$top/home/via/inner" "$top/box/sub/../../other/lower"; do
    expect_save "$from" --dir "$top/box" --template "$template"
  done

  for template in "$top/box/students" "$top/home/via/students" "$top/home/relay"; do
    expect_template_refusal "$from" "$top/box" "$template"
  done

  for dir in "$top/box" "$top/box/self" "$top/home/via" "$top/home/up/box" "$top/other/via" \
    "$top/other/hop" "$top/scratch/via" "$in_tmp/via"; do
    # A link can be saved through if the current folder holds both it and the quota folder, or if
    # it's in none of the folders that the program may edit.
    case "$from $dir" in
      "/ "* | ". $top/"* | "box "*/self) check=expect_save ;;
      "home $top/home/"* | "home "*/hop | "other $top/other/"*) check=expect_advice ;;
      */self | *" $top/scratch/via" | *" $in_tmp/via") check=expect_advice ;;
      *) check=expect_save ;;
    esac

    try_folder "$check" "$from" "$dir"
  done
done

for dir in via ./via/ up/box via/../box ../other/hop; do try_folder expect_advice home "$dir"; done
try_folder expect_save home ../other/via
try_folder expect_save . home/via

# A temporary folder that isn't one holds no link.
(TMPDIR=$top/original/tmp && expect_save home --dir ../other/via --undo)

# If it's the quota file's own link that can't be saved through, that's refused before any editor.
mv box/quotas box/real
ln -s ../home/via/real box/quotas
expect_save other --dir ../box
run home --dir ../box ann
[ "$code" = 1 ] && [ ! -e opened ] &&
  [ "$(cat err)" = 'editquota: ../box/quotas is a link to a file outside its folder' ] || fail
