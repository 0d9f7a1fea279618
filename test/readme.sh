#!/bin/sh
# Runs README.md's example in a project of its own, and expects what README.md says that it prints.
set -eu

package=$PWD
project=$(mktemp -d)
trap 'rm -rf "$project"' EXIT

mkdir "$project/src"
head -n 1 package.stet > "$project/package.stet"
sed -n '/^```stet$/,/^```$/p' README.md | sed '1d;$d' > "$project/src/main.stet"
expected=$(sed -n 's/^It prints `\([^`]*\)`.*/\1/p' README.md)

cd "$project"
stet add "$package" me/ant_colony
printed=$(stet run src/main.stet)
if [ -z "$expected" ] || [ "$printed" != "$expected" ]; then
  echo "README.md says that its example prints '$expected', but it printed '$printed'" >&2
  exit 1
fi
