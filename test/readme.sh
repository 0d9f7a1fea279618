#!/bin/sh
# Runs README.md's example in a project of its own, and expects what README.md says that it prints.
set -eu

package=$PWD
project=$(mktemp -d)
trap 'rm -rf "$project"' EXIT

mkdir "$project/src"
head -n 1 package.stet > "$project/package.stet"

# The second block of code goes at the end of the first one's `main`.
block() { awk -v wanted="$1" '/^```/ { fences++; next } fences == 2 * wanted - 1' README.md; }
{ block 1 | sed '$d'; echo; block 2; echo '}'; } > "$project/src/main.stet"
expected=$(grep '^It prints ' README.md | grep -o '`[^`]*`' | tr -d '`')

cd "$project"
stet add "$package" me/ant_colony
printed=$(stet run src/main.stet)
if [ -z "$expected" ] || [ "$printed" != "$expected" ]; then
  echo "README.md says that its example prints '$expected', but it printed '$printed'" >&2
  exit 1
fi
