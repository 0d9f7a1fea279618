#!/bin/sh
# Runs README.md's examples in a project of its own, and expects what README.md says that they print.
# It also tries the bag on other items, and the advice for changed rules on other changes.
set -eu

package=$PWD
readme=$package/README.md
project=$(mktemp -d)
trap 'rm -rf "$project"' EXIT

mkdir "$project/src"
head -n 1 package.stet > "$project/package.stet"

block() { awk -v wanted="$1" '/^```/ { fences++; next } fences == 2 * wanted - 1' "$readme"; }
prints() { grep '^It prints ' "$readme" | sed -n "$1p" | grep -o '`[^`]*`' | tr -d '`'; }

expect_prints() {
  printed=$(stet run src/main.stet)
  if [ -z "$1" ] || [ "$printed" != "$1" ]; then
    echo "An example in README.md should print '$1', but it printed '$printed'" >&2
    exit 1
  fi
}

cd "$project"
block 1 > src/main.stet
stet add "$package" me/ant_colony
expect_prints "$(prints 1)"

# Each later block of code goes, by itself, at the end of the first one's `main`.
for number in $(seq 2 "$(grep -c '^```stet' "$readme")"); do
  { block 1 | sed '$d'; echo; block "$number"; echo '}'; } > src/main.stet
  expect_prints "$(prints 1; prints "$number")"
done

# Copies standard input, with one more item at the end of the bag's list.
with_item() { awk -v item="$1" '/^    \],$/ { print "      Item { " item " }," } { print }'; }

block 1 | with_item 'name: "stove", kilos: 5, value: 45' > src/main.stet
expect_prints "stove and stove: 90"
block 1 | with_item 'name: "leaflet", kilos: 0, value: 0' > src/main.stet
expect_prints "food and leaflet and stove: 85"
block 1 | with_item 'name: "map", kilos: 0, value: 7' > src/main.stet
expect_prints "food and map and stove: 92"

# The first example becomes a function of its items and its limit, to be tried on many others.
block 1 | sed -e 's/^fn main() {$/fn pack(items: List<Item>, max_kilos: Int) {/' \
  -e '/^    items: \[$/,/^    \],$/d' -e 's/^    max_kilos: 10,$/    items, max_kilos,/' > src/bag.stet
cat > src/bag.tests <<'END'
import me/ant_colony { Pairing }
import system { FakeStdout }

// Returns the names and the value that the example prints.
fn packed(items: List<Item>, max_kilos: Int) -> (Text, F64) {
  var stdout = FakeStdout.new()
  with Console = edit stdout { pack(items, max_kilos) }
  printed = stdout.out.utf8_lossy()
  (names, value) = printed.cut(':')
  expect not printed.contains(" -")
  (names, value?.trim().to_float() else panic("no value was printed"))
}

// Returns the same for every bag that can be packed.
fn every_bag(items: [Item], max_kilos: Int) -> List<(Text, F64)> {
  var bags: List<List<Item>> = [[]]
  for item in items {
    bags += bags.map(bag => bag + [item]).filter(bag => bag.sum(it => i128(it.kilos)) <= max_kilos)
  }

  bags.map(bag => (bag.map(it => it.name).sorted().join(" and "), bag.sum(it => F64(it.value))))
}

test "the example packs the best bag, from any few items" {
  set_time_limit(120s)
  unit = each(1, Int.max_value() / 3)
  var items = List<Item>()
  for _ in 0..each(0..=3) {
    (kilos, value) = (each(0, 1, 2), each(0, 2, 3))
    items.push(Item { name: "{kilos} for {value}", kilos: kilos * unit, value: value * unit })
  }

  max_kilos = each(0, 3) * unit
  bag = packed(items, max_kilos)
  bags = every_bag(items, max_kilos)
  expect bags.any(other => other.0 == bag.0 and other.1 == bag.1)
  expect bags.all(other => other.1 <= bag.1)
}

const tent = Item { name: "tent", kilos: 6, value: 60 }
const stove = Item { name: "stove", kilos: 5, value: 45 }
const food = Item { name: "food", kilos: 5, value: 40 }
const canoe = Item { name: "canoe", kilos: 10, value: 200 }
const original = Packing { items: [tent, stove, food], max_kilos: 10 }

// Of 100 seeds, counts those that settle on the original bag's rules, go on under these as
// README.md advises, and end with this value.
fn seeds_that_find(value: F64, changed: Packing, settings: Settings) -> Int {
  var count = 0, stdout = FakeStdout.new()
  for seed in 0..100 {
    var rng = random.new(seed), colony = Colony<Int>.new(settings)
    colony.run(original, 100, n => rng.below(n))
    with Console = edit stdout { go_on(edit colony, edit rng, changed) }
    if colony.best?.cost == -value { count += 1 }
  }

  count
}

test "the advice for changed rules finds the tent, or a valuable new item" {
  expect seeds_that_find(60.0, Packing { ..original, max_kilos: 9 }, Settings {}) >= 95
  with_canoe = Packing { ..original, items: [tent, stove, food, canoe] }
  expect seeds_that_find(200.0, with_canoe, Settings {}) >= 95
}

test "the advice finds the best bag after each kind of change, under every pairing" {
  set_time_limit(120s)
  changed = each(
    Packing { ..original, max_kilos: 9 },
    Packing { ..original, max_kilos: 11 },
    Packing { ..original, items: [tent, stove, food, canoe] },
    Packing { ..original, items: [tent, stove] },
    Packing { ..original, items: [Item { ..tent, value: 90 }, stove, food] },
    Packing { ..original, items: [tent, stove, Item { ..food, kilos: 6 }] },
  )

  best = every_bag(changed.items, changed.max_kilos).max_by(bag => bag.1) else panic("no bag")
  settings = Settings { pairing: each(Pairing.all) }
  expect seeds_that_find(best.1, changed, settings) >= 95
}
END

# The advice for changed rules is whatever follows them in their example.
{
  echo 'fn go_on(edit colony: Colony<Int>, edit rng: random.Rng, smaller: Packing) {'
  awk '/^```/ { is_advice = 0 } is_advice; /^  smaller = / { is_advice = 1 }' "$readme"
  echo '}'
} >> src/bag.stet
stet test src/bag.tests
