#!/bin/sh
# Releases each program in callers/, and each example in README.md, as a project of its own, and
# runs it. The callers are kept as .txt, since they only compile where the package has been added.
#
# A release that proves anything also proves some of the package's claims again, for the caller's
# types, which is slow and may fail. So a program that has no claim must have nothing to prove.
# With --with-claim each caller has one, and those proofs have to be found.
set -eu

mode=${1:-}
package=$PWD
projects=$(mktemp -d)
trap 'rm -rf "$projects"' EXIT
status=0

# Makes a project whose main file is the standard input.
create() {
  mkdir -p "$projects/$1/src"
  cp package.stet "$projects/$1"
  cat > "$projects/$1/src/main.stet"
}

# Releases a project and runs it. It has to print the second argument, if there is one.
release() {
  if (
    cd "$projects/$1" &&
      stet add "$package" local/like_for_like &&
      stet release &&
      out/main > printed &&
      { [ $# = 1 ] || echo "$2" | diff - printed; } &&
      { [ "$mode" = --with-claim ] || proved_nothing; }
  ) > "$projects/log" 2>&1; then
    echo "$1: released"
  else
    echo "$1: FAILED"
    cat "$projects/log"
    status=1
  fi
}

proved_nothing() {
  grep -q 'not proved here, because they all belong to packages' out/main.report && return
  echo "Its release had to prove some of the package's claims."
  return 1
}

for caller in test/callers/*.main.txt; do
  name=$(basename "$caller" .main.txt)
  create "$name" < "$caller"
  if [ "$mode" = --with-claim ]; then
    cat test/callers/every_call.txt
  else
    grep -v '^  claim ' test/callers/every_call.txt
  fi > "$projects/$name/src/every_call.stet"
  release "$name" 10
done

for count in $(seq "$(grep -c '^```stet$' README.md)"); do
  awk -v wanted="$count" '
    /^```/ { is_in = $0 == "```stet" && ++seen == wanted; next }
    is_in' README.md | create "readme_$count"
  release "readme_$count"
done

exit $status
