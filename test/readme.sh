#!/bin/sh
# Runs README.md's examples in a project of its own, and expects what README.md says that they print.
set -eu

package=$PWD
readme=$package/README.md
project=$(mktemp -d)
trap 'rm -rf "$project"' EXIT

mkdir "$project/src"
head -n 1 package.stet > "$project/package.stet"

block() { awk -v wanted="$1" '/^```/ { fences++; next } fences == 2 * wanted - 1' "$readme"; }
prints() { grep '^It prints ' "$readme" | sed -n "$1p" | grep -o '`[^`]*`' | tr -d '`'; }

expect_prints() {
  printed=$(stet run src/main.stet)
  if [ -z "$1" ] || [ "$printed" != "$1" ]; then
    echo "An example in README.md should print '$1', but it printed '$printed'" >&2
    exit 1
  fi
}

cd "$project"
block 1 > src/main.stet
stet add "$package" me/ant_colony
expect_prints "$(prints 1)"

# Each later block of code goes, by itself, at the end of the first one's `main`.
for number in $(seq 2 "$(grep -c '^```stet' "$readme")"); do
  { block 1 | sed '$d'; echo; block "$number"; echo '}'; } > src/main.stet
  expect_prints "$(prints 1; prints "$number")"
done

# Copies standard input, with one more item at the end of the bag's list.
with_item() { awk -v item="$1" '/^    \],$/ { print "      Item { " item " }," } { print }'; }

block 1 | with_item 'name: "stove", kilos: 5, value: 45' > src/main.stet
expect_prints "stove and stove: 90"
block 1 | with_item 'name: "leaflet", kilos: 0, value: 0' > src/main.stet
expect_prints "food and leaflet and stove: 85"
block 1 | with_item 'name: "map", kilos: 0, value: 7' > src/main.stet
expect_prints "food and map and stove: 92"
