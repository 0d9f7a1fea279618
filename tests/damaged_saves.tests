// Saves that have lost a member, or had a name misspelled.
import ant_colony { Colony, Settings }
import json { Json }
import random
import ./helpers/camping { Item, Packing }

const whole = `{"strengths":{`
  + `"settings":{"ants":3,"rate":0.5,"floor":0.2,"ceiling":2,"pairing":"unpaired"},`
  + `"baseline":0.275,"learned":[[{"piece":1},1.775]]},`
  + `"best":{"pieces":[1],"cost":0},"rounds":2}`

// This is how README.md reads a save.
fn open<Piece: Key + Copy + Owned + Json>(saved: Str) -> Colony<Piece> {
  json.decode_strict<Colony<Piece>>(saved)
}

test "a whole save opens" {
  colony = open<Int>(whole)
  expect colony.strengths.settings
    == Settings { ants: 3, rate: 0.5, floor: 0.2, ceiling: 2.0, pairing: :unpaired }
  expect colony.rounds == 2 and json.encode(colony) == whole
}

test "a new colony's save opens, though it has no best" {
  saved = json.encode(Colony<Int>.new())
  expect not saved.contains("best") and open<Int>(saved) == Colony<Int>.new()
}

test "a save that lacks a setting or its count of rounds is refused, however it's read" {
  member = each(
    `"ants":3,`,
    `"rate":0.5,`,
    `"floor":0.2,`,
    `"ceiling":2,`,
    `,"pairing":"unpaired"`,
    `,"rounds":2`,
  )

  damaged = whole.replace(member, "")
  expect json.parse(damaged) succeeds
  expect open<Int>(damaged) fails json.Error { .. }
  expect json.decode<Colony<Int>>(damaged) fails json.Error { .. }
}

test "a save whose best is misspelled is refused" {
  expect open<Int>(whole.replace("best", "bset")) fails json.Error { .. }
}

data Job is Json { settings: Settings }

test "settings in a user's own record still have their defaults" {
  expect json.decode_strict<Job>(`{"settings":{"ants":3}}`).settings == Settings { ants: 3 }
}

// Returns a copy of the JSON for each member at any depth, with that member's name. In the copy,
// the member is lost, or its name is misspelled.
fn damaged_copies(tree: json.Tree, is_lost: Bool) -> List<(Text, json.Tree)> {
  var copies = List<(Text, json.Tree)>()
  if tree is :object(fields) {
    for at, name in fields.names {
      var damaged = copy tree
      _ = damaged.remove(name)
      if not is_lost { _ = damaged.put("{name}x", fields.values[at]) }
      copies.push((name, damaged))

      for (inner_name, inner) in damaged_copies(fields.values[at], is_lost) {
        damaged = tree
        _ = damaged.put(name, inner)
        copies.push((inner_name, damaged))
      }
    }
  }

  if tree is :list(items) {
    for at, item in items {
      for (name, inner) in damaged_copies(item, is_lost) {
        var damaged = copy items
        damaged[at] = inner
        copies.push((name, :list(damaged)))
      }
    }
  }

  copies
}

// It finds the members in the save itself, so it also covers any that are added later.
test "no member but the best can be lost from a save, and none can be misspelled" (
  settings: Settings,
  seed: Int,
) {
  var rng = random.new(seed), colony = Colony<Item>.new(Settings { ..settings, ants: 2 })
  colony.run(Packing {}, each(0, 2), n => rng.below(n))
  tree = json.parse(json.encode(colony)).tree()
  expect open<Item>(tree.json()) == colony

  for (name, damaged) in damaged_copies(tree, true) {
    expect name == "best" or json.try_decode<Colony<Item>>(damaged.json()) is none
  }

  for (_, damaged) in damaged_copies(tree, false) {
    expect open<Item>(damaged.json()) fails json.Error { .. }
  }
}
