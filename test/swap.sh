#!/bin/sh
# Runs the built program, $PROGRAM, while another process keeps replacing a file in the folder, in
# turn with the true one and with a link out of the folder. It's the real system that has to keep
# the reads inside.
set -eu
mkdir box other
cd box
line() { echo "user $1 space $2 6G 7d - files 1000 2000 7d -"; }

set_up() {
  rm -f quotas usage quotas.bak lower
  line ann 5G > quotas
  line ann 6G > quotas.bak
  echo 'user ann 4G 800' > usage
  echo 'space soft 6G' > lower
}

{ line ann 1K && line secret 1K; } | tee ../other/quotas > ../other/quotas.bak
echo 'user secret 1 1' > ../other/usage
echo 'space soft 1K' > ../other/lower

# Stops once ../swapping is gone, as it is when the script ends.
keep_swapping() {
  while [ -e ../swapping ]; do
    ln -sf "../other/$name" link && mv link "$name"
    cp ../true file && mv file "$name"
  done
}
trap 'rm -f ../swapping; wait' EXIT

# Swaps the file $1, and runs the program with any further arguments.
try_swapping() {
  name=$1
  shift
  set_up
  cp "$name" ../true
  right=$("$PROGRAM" "$@")
  set_up
  touch ../swapping
  keep_swapping &
  for _ in $(seq 300); do
    if [ "$name" = quotas.bak ]; then  # The last run may have saved.
      line ann 5G > quotas
      cp ../true mine && mv mine quotas.bak
    fi

    code=0
    out=$("$PROGRAM" "$@" 2> ../err) || code=$?
    case $code in
      0) [ "$out" = "$right" ] ;;
      1) [ -z "$out" ] && grep -q "^editquota: .*$name[: ]" ../err &&
        { [ "$name" = quotas ] || [ "$(cat quotas)" = "$(line ann 5G)" ]; } ;;
      *) false ;;
    esac || { echo "swapping $name, $*: exit $code:" "$out" "$(cat ../err)" >&2 && exit 1; }
  done
  rm ../swapping
  wait
}

try_swapping quotas.bak --undo ann
try_swapping quotas --list --all
try_swapping quotas --template lower --dry-run ann
try_swapping usage --list --all
try_swapping lower --template lower --dry-run ann
