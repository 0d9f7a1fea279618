#!/bin/sh
# Runs README.md's examples in a project of its own, and expects what README.md says that they print.
set -eu

package=$PWD
readme=$package/README.md
scratch=$(mktemp -d)
trap 'rm -rf "$scratch"' EXIT

# `block LABEL N` prints the Nth block of code that has this label after its opening fence.
block() {
  awk -v fence="\`\`\`$1" -v wanted="$2" '/^```/ { is_wanted = $0 == fence && ++seen == wanted; next } is_wanted' "$readme"
}

bag() { block stet 1; }
advice() { block stet 2; }

# `prints N` gives the lines that the Nth example is said to print.
prints() { grep '^It prints ' "$readme" | sed -n "$1p" | grep -o '`[^`]*`' | tr -d '`'; }

expect_prints() {
  printed=$(stet run src/main.stet)
  if [ -z "$1" ] || [ "$printed" != "$1" ]; then
    echo "An example in README.md should print '$1', but it printed '$printed'" >&2
    exit 1
  fi
}

# demo/bag.tests tries this code on other input, so demo/bag.stet has to be just what README.md
# shows. Only its imports differ, since it's inside the package.
{ bag; echo; advice; } | grep -v '^import ' > "$scratch/shown"
grep -v '^import ' demo/bag.stet | diff "$scratch/shown" -

cd "$scratch"
stet new bag tool empty
cd bag
stet add "$package" me/ant_colony
bag > src/main.stet
expect_prints "$(prints 1)"

# Each of the other examples goes, by itself, before the brace that ends the bag's `main`.
for number in $(seq "$(grep -c '^```stet in-main$' "$readme")"); do
  { bag | sed '$d'; echo; block 'stet in-main' "$number"; echo '}'; echo; advice; } > src/main.stet
  expect_prints "$(prints 1; prints $((number + 1)))"
done
