// Saving a colony: resuming a search, the two saved forms, and saves that are damaged.
import ant_colony { Colony, Offer, Pairing, Rules, Settings }
import bytes { Anywhere, Bytes }
import codec
import json { Json }
import random
import /demo/round_trip { sample_deliveries }
import ./helpers/camping { Item, Packing, new_colony }
import ./helpers/doors { Doors }
import ./helpers/mazes { Maze }
import ./helpers/saves { Format, open_json, read_back }
import ./helpers/trips { uncross }

// Resuming a search.

test "a saved search resumes as if it hadn't stopped" (maze: Maze, settings: Settings, seed: Int) {
  var rng = random.new(seed), colony = Colony<Int>.new(Settings { ..settings, ants: 3 })
  colony.run(maze, each(0, 5), n => rng.below(n))

  var resumed = read_back(colony, each(Format.all))
  var resumed_rng = json.decode_strict<random.Rng>(json.encode(rng))
  colony.run(maze, 5, n => rng.below(n))
  resumed.run(maze, 5, n => resumed_rng.below(n))
  expect resumed == colony
}

test "a change of settings is saved, and can be made to a colony that was read from a save" {
  var unchanged = new_colony()
  unchanged.run(Packing {}, 1, _ => 0)

  var unbroken = copy unchanged
  unbroken.change_settings(floor: 0.01)

  var saved_after = read_back(unbroken, each(Format.all))
  var saved_before = read_back(unchanged, each(Format.all))
  expect saved_after.strengths.settings.floor == 0.01
  saved_before.change_settings(floor: 0.01)

  unbroken.run(Packing {}, 5, _ => 0)
  saved_after.run(Packing {}, 5, _ => 0)
  saved_before.run(Packing {}, 5, _ => 0)
  expect json.encode(saved_after) == json.encode(unbroken)
  expect json.encode(saved_before) == json.encode(unbroken)
}

test "a polished search that's saved and resumed matches an unbroken one" {
  rules = sample_deliveries()
  settings = Settings { ants: 3, pairing: each(Pairing.all) }
  var rng = random.new(2), unbroken = Colony<Int>.new(settings)
  expect unbroken.run_polished(rules, 10, n => rng.below(n), 2, trip => uncross(rules.stops, trip))
    == 0

  var same_rng = random.new(2), resumed = Colony<Int>.new(settings), improved = 0
  for _ in 0..10 {
    resumed = read_back(resumed, :json)
    round = resumed.run_polished_round(
      rules,
      n => same_rng.below(n),
      2,
      trip => uncross(rules.stops, trip),
    )
    if round.is_polished { improved += 1 }
  }

  expect json.encode(resumed) == json.encode(unbroken) and improved > 0
}

// Picks three of its pieces, and may repeat one. The cost depends on which, and on their order.
data Picks<Piece> { pieces: List<Piece> }

Picks<Piece: Key + Copy + Owned> is Rules<Piece> {
  fn start(self) -> List<Int> { [] }

  fn offers(self, positions: List<Int>) -> List<Offer<Piece>> {
    if positions.size < 3 { @pieces.map(piece => Offer<Piece> { piece }) } else { [] }
  }

  fn add(self, edit positions: List<Int>, piece: Piece) {
    positions.push(@pieces.find(piece) else panic("that piece wasn't offered"))
  }

  fn cost(self, positions: List<Int>) -> F64? {
    var cost = 0.0
    for at, position in positions { cost += F64(position) / F64(at + 3) }
    -cost
  }
}

fn expect_resumes<Piece: Key + Copy + Owned + Json + Bytes<Anywhere>>(pieces: [Piece], seed: Int) {
  rules = Picks<Piece> { pieces }
  settings = Settings { ants: 2, rate: 0.3, floor: 0.2, ceiling: 3.0, pairing: each(Pairing.all) }
  var rng = random.new(seed), unbroken = Colony<Piece>.new(settings)
  unbroken.run(rules, 8, n => rng.below(n))

  // This one is saved and read back before every round, in each format by turns.
  var same_rng = random.new(seed), resumed = Colony<Piece>.new(settings)
  for round in 0..8 {
    reopened = read_back(resumed, Format.all[round % 2])
    expect reopened == resumed
    resumed = reopened
    resumed.run(rules, 1, n => same_rng.below(n))
  }

  expect resumed == unbroken and resumed.best is not none
}

data Parcel { name: Text, kilos: Int, note: Text? }

Parcel is Json
Parcel is Bytes

test "records can be saved as pieces" (pieces: List<Parcel>, seed: Int) {
  expect_resumes(pieces, seed)
}

test "pairs can be saved as pieces" (pieces: List<(Int, Text)>, seed: Int) {
  expect_resumes(pieces, seed)
}

type Move = visit(Text) | stop

Move is Json
Move is Bytes

test "variants can be saved as pieces" (pieces: List<Move>, seed: Int) {
  expect_resumes(pieces, seed)
}

test "pieces that a format could mix up stay apart" (seed: Int) {
  match each(0..4) {
    0 => expect_resumes<Int?>([none, 0, 1], seed)
    1 => expect_resumes<Int>([1 << 53, (1 << 53) + 1, Int.min_value(), Int.max_value()], seed)
    2 => expect_resumes<Text>(["", "null", "\"", "\\", "a\n", "é", "🐜"], seed)
    else => expect_resumes<List<Int>>([[], [0], [0, 0]], seed)
  }
}

// The saved forms.

fn saved_colony() -> Text {
  var colony = Colony<Int>.new(Settings { ants: 1, rate: 0.5, floor: 1.0, ceiling: 16.0 })
  colony.run(Doors { costs: [7.0] }, 1, _ => 0)
  json.encode(colony)
}

// Users keep these files, so a change here has to go on reading the old form.
test "the saved form stays the same" {
  expect saved_colony()
    == `{"strengths":{`
      + `"settings":{"ants":1,"rate":0.5,"floor":1,"ceiling":16,"pairing":"in_order"},`
      + `"baseline":4.25,"learned":[[{"piece":0},12.25],[{"first":0},12.25]]},`
      + `"best":{"pieces":[0],"cost":7},"rounds":1}`
}

const saved_hex = "833814ed80cdd982df3064db4100e20000000000001c4001830e13ba75d1c8856521e4322a"
  + "4a5b77fab4e20000000000003040e2000000000000e03fc0c88801e2000000000000f03fe2"
  + "000000000000114064c1400600e20000000000802840c1c09000e20000000000802840"

fn read_hex(hex: Str) -> Colony<Int>? {
  bytes.try_decode<Colony<Int>>(codec.from_hex(hex) else panic("that isn't hex"))
}

test "a colony that an earlier version saved as bytes can be read" {
  expect read_hex(saved_hex) == open_json<Int>(saved_colony())
}

const whole = `{"strengths":{`
  + `"settings":{"ants":3,"rate":0.5,"floor":0.2,"ceiling":2,"pairing":"unpaired"},`
  + `"baseline":0.275,"learned":[[{"piece":1},1.775]]},`
  + `"best":{"pieces":[1],"cost":0},"rounds":2}`

test "a whole save opens, however it's read" {
  colony = open_json<Int>(whole)
  expect colony.strengths.settings
    == Settings { ants: 3, rate: 0.5, floor: 0.2, ceiling: 2.0, pairing: :unpaired }
  expect colony.rounds == 2 and json.encode(colony) == whole
  expect json.decode<Colony<Int>>(whole) == colony
}

test "a new colony's save opens, though it has no best" {
  saved = json.encode(Colony<Int>.new())
  expect not saved.contains("best") and open_json<Int>(saved) == Colony<Int>.new()
}

data Job is Json { settings: Settings }

test "settings in a user's own record still have their defaults" {
  expect json.decode_strict<Job>(`{"settings":{"ants":3}}`).settings == Settings { ants: 3 }
}

// Damaged saves.

// Even a plain `decode`, which README.md warns against, has to refuse these.
fn expect_refused(damaged: Str) {
  expect open_json<Int>(damaged) fails json.Error { .. }
  expect json.decode<Colony<Int>>(damaged) fails json.Error { .. }
}

test "saved bytes that break the rules are refused" {
  // These are a learned strength, the baseline, the floor, the rate and the best cost.
  (good, bad) = each((12.25, 16.5), (4.25, 0.5), (1.0, 0.0), (0.5, 1.5), (7.0, F64.infinity()))
  damaged = saved_hex.replace(hex_of(good), hex_of(each(bad, F64.nan())))
  expect read_hex(damaged) is none
}

fn hex_of(number: F64) -> Text { codec.hex(number.bits().le_bytes()) }

test "a saved colony that breaks the rules is refused" {
  (good, bad) = each(
    ("12.25", "16.5"),
    ("12.25", "0.5"),
    ("4.25", "0.5"),
    (`"floor":1`, `"floor":0`),
    (`"floor":1`, `"floor":17`),
    (`"ants":1`, `"ants":0`),
    (`"rate":0.5`, `"rate":1.5`),
  )

  expect_refused(saved_colony().replace(good, bad))
}

test "a save that lacks a setting or its count of rounds is refused, however it's read" {
  member = each(
    `"ants":3,`,
    `"rate":0.5,`,
    `"floor":0.2,`,
    `"ceiling":2,`,
    `,"pairing":"unpaired"`,
    `,"rounds":2`,
  )

  damaged = whole.replace(member, "")
  expect json.parse(damaged) succeeds
  expect_refused(damaged)
}

test "a save whose best is misspelled is refused" {
  expect open_json<Int>(whole.replace("best", "bset")) fails json.Error { .. }
}

// Returns a copy of the JSON for each member at any depth, with that member's name. In the copy,
// the member is lost, or its name is misspelled.
fn damaged_copies(tree: json.Tree, is_lost: Bool) -> List<(Text, json.Tree)> {
  var copies = List<(Text, json.Tree)>()
  if tree is :object(fields) {
    for at, name in fields.names {
      var damaged = copy tree
      _ = damaged.remove(name)
      if not is_lost { _ = damaged.put("{name}x", fields.values[at]) }
      copies.push((name, damaged))

      for (inner_name, inner) in damaged_copies(fields.values[at], is_lost) {
        damaged = tree
        _ = damaged.put(name, inner)
        copies.push((inner_name, damaged))
      }
    }
  }

  if tree is :list(items) {
    for at, item in items {
      for (name, inner) in damaged_copies(item, is_lost) {
        var damaged = copy items
        damaged[at] = inner
        copies.push((name, :list(damaged)))
      }
    }
  }

  copies
}

// It finds the members in the save itself, so it also covers any that are added later.
test "no member but the best can be lost from a save, and none can be misspelled" (
  settings: Settings,
  seed: Int,
) {
  var rng = random.new(seed), colony = Colony<Item>.new(Settings { ..settings, ants: 2 })
  colony.run(Packing {}, each(0, 2), n => rng.below(n))
  tree = json.parse(json.encode(colony)).tree()
  expect open_json<Item>(tree.json()) == colony

  for (name, damaged) in damaged_copies(tree, true) {
    expect name == "best" or json.try_decode<Colony<Item>>(damaged.json()) is none
  }

  for (_, damaged) in damaged_copies(tree, false) {
    expect open_json<Item>(damaged.json()) fails json.Error { .. }
  }
}
