#!/bin/sh
# Runs the built program, $PROGRAM, from several folders, with links to the quota folder and to a
# template. The runtime treats all of /tmp as one place, so the folders have to be outside it.
set -eu
unset VISUAL
top=$(cd -P "$(mktemp -d /var/tmp/editquota.XXXXXX)" && pwd)
trap 'rm -rf "$top"' EXIT
cd "$top"
export TMPDIR="$top/scratch"

mkdir box home other scratch
printf 'user %s space 5G 6G 7d - files 1000 2000 7d -\n' ann bo cy > original
printf 'user %s 4G 800\n' ann bo cy > box/usage
echo 'space soft 3G' > other/lower
ln -s ../box home/via
ln -s ../other/lower home/students
export EDITOR="touch '$top/opened'; sed -i 's/soft   5G/soft 3G/'"

# Runs the program from the folder $1, with any further arguments, and with everyone on 5G.
run() {
  rm -f opened
  cp original box/quotas
  command="$*"
  code=0
  (cd "$1" && shift && "$PROGRAM" "$@") > out 2> err || code=$?
}

fail() { echo "from $command: exit $code:" "$(cat out err)" >&2 && exit 1; }

expect_list() {
  run "$@" --list --all
  [ "$code" = 0 ] && [ ! -s err ] && [ "$(cat out)" = "$(printf 'ann\nbo\ncy')" ] || fail
}

expect_save() {
  run "$@" ann
  [ "$code" = 0 ] && [ ! -s err ] && grep -q '^user ann  space 3G' box/quotas || fail
}

expect_list home --dir via
expect_save home --dir "$top/box" --template students
expect_save / --dir "$top/box"
