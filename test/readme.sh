#!/bin/sh
# Adds the package to a new program as README.md says to, and runs README.md's examples there. Each
# has to print what the comments at the ends of its lines say. README.md says that every call
# returns, so adding the package mustn't warn that one may not.
set -eu
package=$PWD
program=$(mktemp -d)
trap 'rm -rf "$program"' EXIT

cd "$program"
stet new . tool empty
stet add "$package" calendar/periods > added.txt 2>&1 || { cat added.txt; exit 1; }
if grep 'may not terminate' added.txt; then exit 1; fi

awk '/^```/ { inside = /^```stet$/; count += inside; next }
  inside { print > ("example" count ".txt") }' "$package/README.md"

for example in example*.txt; do
  cp "$example" src/main.stet
  sed -n 's|^ *Console.print(.*)  // ||p' src/main.stet > expected.txt
  test -s expected.txt

  stet run > printed.txt
  diff expected.txt printed.txt
done
