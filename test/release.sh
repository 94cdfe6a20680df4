#!/bin/sh
# Releases each program in callers/ as a project of its own, as a user would, and runs it. They're
# kept as .txt, since they only compile in a project that has added the package.
set -eu

package=$PWD
projects=$(mktemp -d)
trap 'rm -rf "$projects"' EXIT
status=0

for caller in test/callers/*.main.txt; do
  name=$(basename "$caller" .main.txt)
  mkdir -p "$projects/$name/src"
  cp package.stet "$projects/$name"
  cp "$caller" "$projects/$name/src/main.stet"
  cp test/callers/every_call.txt "$projects/$name/src/every_call.stet"

  if (
    cd "$projects/$name" &&
      stet add "$package" local/like_for_like &&
      stet release &&
      test "$(out/main)" = 10
  ) > "$projects/log" 2>&1; then
    echo "$name: released, and prints 10"
  else
    echo "$name: FAILED"
    cat "$projects/log"
    status=1
  fi
done

exit $status
