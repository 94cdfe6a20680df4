#!/bin/sh
# Releases each program in callers/, and each example in README.md, as a project of its own, and
# runs it. The callers are kept as .txt, since they only compile where the package has been added.
# Each says at its top what it guards, and makes every call through callers/shared/every_call.txt.
#
# A release that proves anything also proves some of the package's claims again, for the caller's
# types, which is slow and may fail. So a program that has no claim must have nothing to prove.
# With --with-claim each caller has one, and those proofs have to be found.
set -eu

if [ "${1:-}" = --with-claim ]; then mode=with_claim; else mode=without_claim; fi
package=$PWD
projects=$(mktemp -d)
trap 'rm -rf "$projects"' EXIT
status=0

# Makes an empty project of this name, and sets $project to its folder.
create() {
  project=$projects/$1
  mkdir -p "$project/src"
  cp package.stet "$project"
}

# Releases $project and runs it. It has to print just what's in its file `expected`.
release() {
  if (
    cd "$project" &&
      stet add "$package" local/like_for_like &&
      stet release &&
      out/main > printed &&
      diff expected printed &&
      { [ $mode = with_claim ] || proved_nothing; }
  ) > "$projects/log" 2>&1; then
    echo "$(basename "$project"): released"
  else
    echo "$(basename "$project"): FAILED"
    cat "$projects/log"
    status=1
  fi
}

proved_nothing() {
  grep -q 'not proved here, because they all belong to packages' out/main.report && return
  echo "Its release had to prove some of the package's claims."
  return 1
}

# Prints one of README.md's fenced blocks, given its language and its place among that language's.
readme_block() {
  awk -v language="$1" -v wanted="$2" '
    /^```/ { is_in = $0 == "```" language && ++seen == wanted; next }
    is_in' README.md
}

for caller in test/callers/*.txt; do
  create "$(basename "$caller" .txt)"
  cp "$caller" "$project/src/main.stet"
  cp test/callers/shared/every_call.txt "$project/src/every_call.stet"
  cp "test/callers/shared/change_$mode.txt" "$project/src/change.stet"
  echo passed > "$project/expected"
  release
done

# Each example is followed by a text block of what it prints.
for count in $(seq "$(grep -c '^```stet$' README.md)"); do
  create "readme_$count"
  readme_block stet "$count" > "$project/src/main.stet"
  readme_block text "$count" > "$project/expected"
  release
done

exit $status
