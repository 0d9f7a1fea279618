// Tries README.md's bag on other items, and its advice for changed rules on other changes.
// test/readme.sh checks that bag.stet is just what README.md shows.
import ant_colony { Pairing }

const tent = Item { name: "tent", kilos: 6, value: 60 }
const stove = Item { name: "stove", kilos: 5, value: 45 }
const food = Item { name: "food", kilos: 5, value: 40 }
const canoe = Item { name: "canoe", kilos: 10, value: 200 }
const original = Packing { items: [tent, stove, food], max_kilos: 10 }

// Returns what the example would print.
fn packed(items: List<Item>, max_kilos: Int) -> Text {
  packing = Packing { items, max_kilos }
  best = pack(packing).best else panic("a bag is never a dead end")
  packing.describe(best.pieces)
}

test "the example packs items that are alike, and those that weigh nothing" {
  leaflet = Item { name: "leaflet", kilos: 0, value: 0 }
  map = Item { name: "map", kilos: 0, value: 7 }
  expect packed([tent, stove, food, stove], 10) == "stove and stove: 90"
  expect packed([tent, stove, food, leaflet], 10) == "food and leaflet and stove: 85"
  expect packed([tent, stove, food, map], 10) == "food and map and stove: 92"
}

// Returns the names and the value of every bag that can be packed.
fn every_bag(items: [Item], max_kilos: Int) -> List<(Text, F64)> {
  var bags: List<List<Item>> = [[]]
  for item in items {
    bags += bags.map(bag => bag + [item]).filter(bag => bag.sum(it => i128(it.kilos)) <= max_kilos)
  }

  bags.map(bag => (bag.map(it => it.name).sorted().join(" and "), bag.sum(it => F64(it.value))))
}

test "the example packs the best bag, from any few items" {
  set_time_limit(120s)
  unit = each(1, Int.max_value() / 3)
  var items = List<Item>()
  for _ in 0..each(0..=3) {
    (kilos, value) = (each(0, 1, 2), each(0, 2, 3))
    items.push(Item { name: "{kilos} for {value}", kilos: kilos * unit, value: value * unit })
  }

  max_kilos = each(0, 3) * unit
  printed = packed(items, max_kilos)
  bags = every_bag(items, max_kilos)
  (_, value) = bags.first_where(bag => printed == "{bag.0}: {bag.1}") else panic("no such bag")
  expect bags.all(other => other.1 <= value) and not printed.contains(" -")
}

// Of 100 seeds, counts those that settle on the original bag's rules, go on under these as
// README.md advises, and end with this value.
fn seeds_that_find(value: F64, changed: Packing, settings: Settings) -> Int {
  var count = 0
  for seed in 0..100 {
    var rng = random.new(seed), colony = Colony<Int>.new(settings)
    colony.run(original, 100, n => rng.below(n))
    go_on(edit colony, changed, edit rng)
    if colony.best?.cost == -value { count += 1 }
  }

  count
}

test "the advice finds the best bag after each kind of change, under every pairing" {
  set_time_limit(120s)
  changed = each(
    Packing { ..original, max_kilos: 9 },
    Packing { ..original, max_kilos: 11 },
    Packing { ..original, items: [tent, stove, food, canoe] },
    Packing { ..original, items: [tent, stove] },
    Packing { ..original, items: [Item { ..tent, value: 90 }, stove, food] },
    Packing { ..original, items: [tent, stove, Item { ..food, kilos: 6 }] },
  )

  best = every_bag(changed.items, changed.max_kilos).max_by(bag => bag.1) else panic("no bag")
  settings = Settings { pairing: each(Pairing.all) }
  expect seeds_that_find(best.1, changed, settings) >= 95
}
