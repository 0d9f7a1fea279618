// Changing the settings of a colony that packs README.md's bag. With numbers that are all 0, every
// ant packs the tent.
import ant_colony { Answer, Colony, Settings }
import bytes
import json
import sim
import tasks
import ./bag { Item, Packing, expect_strength, food, new_colony, stove, tent }

const packing = Packing {}
const original = Settings { ants: 20, rate: 0.5, floor: 0.2, ceiling: 1.0, pairing: :unpaired }
const just_the_tent = Answer<Item> { pieces: [tent], cost: -60.0 }

// The tent's strength is 0.8, and the others' are 0.3.
fn after_one_round() -> Colony<Item> {
  var colony = new_colony()
  colony.run(packing, 1, _ => 0)
  colony
}

fn expect_strengths(colony: Colony<Item>, of_tent: F64, of_others: F64) {
  expect_strength(colony, :piece(tent), of_tent)
  for item in [stove, food] { expect_strength(colony, :piece(item), of_others) }
}

test "the next round has the new number of ants" {
  var colony = after_one_round(), taken = 0
  colony.change_settings(ants: 3)
  expect colony.strengths.settings == Settings { ..original, ants: 3 }
  expect colony.best == just_the_tent and colony.rounds == 1
  expect_strengths(colony, 0.8, 0.3)

  colony.run(packing, 1, _ => {
    taken += 1
    0
  })

  expect taken == 12 and colony.rounds == 2
  expect_strengths(colony, 0.9, 0.2)
}

test "plain and polished rounds learn at the new rate" {
  var colony = after_one_round()
  colony.change_settings(rate: 0.25)

  var polished = copy colony
  colony.run(packing, 1, _ => 0)
  expect_strengths(colony, 0.85, 0.225)
  _ = polished.run_polished_round(packing, _ => 0, 1, _ => [stove, food])
  expect_strengths(polished, 0.6, 0.475)
}

test "strengths go on fading to a lower floor" {
  var colony = after_one_round()
  colony.change_settings(floor: 0.01)
  expect_strengths(colony, 0.8, 0.3)
  colony.run(packing, 3, _ => 0)
  expect_strengths(colony, 0.975, 0.0375)
  colony.run(packing, 2, _ => 0)
  expect_strengths(colony, 0.99375, 0.01)
}

test "narrower limits keep the strengths that are within them" {
  var colony = after_one_round()
  colony.change_settings(floor: 0.25, ceiling: 0.9)
  expect_strengths(colony, 0.8, 0.3)
  colony.run(packing, 1, _ => 0)
  expect_strengths(colony, 0.85, 0.25)
}

test "a strength that's outside the new limits moves to the nearer one, and doesn't move back" {
  // In the last two, one of the limits would be refused if it came by itself.
  (floor, ceiling, of_tent, of_others) = each(
    (0.5, 1.0, 0.8, 0.5),
    (0.2, 0.5, 0.5, 0.3),
    (0.4, 0.7, 0.7, 0.4),
    (0.5, 0.5, 0.5, 0.5),
    (2.0, 3.0, 2.0, 2.0),
    (0.01, 0.1, 0.1, 0.1),
  )

  var colony = after_one_round()
  colony.change_settings(floor: floor, ceiling: ceiling)
  expect_strengths(colony, of_tent, of_others)
  expect colony.best == just_the_tent and colony.rounds == 1
  expect read_back(colony) == colony

  colony.change_settings(floor: 0.01, ceiling: 3.0)
  expect_strengths(colony, of_tent, of_others)
}

test "a choice that new limits leave at the baseline is forgotten once it fades" {
  var colony = after_one_round()
  colony.change_settings(floor: 0.9)
  _ = colony.suggest(packing, [stove, food], 1)
  expect colony.strengths.learned.keys() == [:piece(stove), :piece(food)]
}

test "changes add up, and lessons and a restarted colony follow them" {
  var colony = after_one_round()
  colony.change_settings(rate: 0.25)
  colony.change_settings(ceiling: 2.0)
  _ = colony.suggest(packing, [stove, food], 1)
  expect_strengths(colony, 0.6, 0.725)

  restarted = colony.restarted()
  expect_strengths(restarted, 0.6, 0.725)
  expect restarted.strengths.settings == Settings { ..original, rate: 0.25, ceiling: 2.0 }
}

// Saves a colony and reads it again, in each format.
fn read_back(colony: Colony<Item>) -> Colony<Item> {
  if each(true, false) {
    json.decode<Colony<Item>>(json.encode(colony))
  } else {
    bytes.try_decode<Colony<Item>>(bytes.encode(colony)) else panic("unreadable")
  }
}

test "a change is saved, and can be made to a colony that was read from a save" {
  var unbroken = after_one_round()
  unbroken.change_settings(floor: 0.01)

  var saved_after = read_back(unbroken), saved_before = read_back(after_one_round())
  expect saved_after.strengths.settings.floor == 0.01
  saved_before.change_settings(floor: 0.01)

  unbroken.run(packing, 5, _ => 0)
  saved_after.run(packing, 5, _ => 0)
  saved_before.run(packing, 5, _ => 0)
  expect json.encode(saved_after) == json.encode(unbroken)
  expect json.encode(saved_before) == json.encode(unbroken)
}

test "the same settings change nothing, even where a learned strength equals the baseline" {
  settings = each(Settings { ants: 2, floor: 2.0, ceiling: 2.0 }, Settings { rate: 1e-20 })
  var colony = Colony<Item>.new(settings)
  colony.run(packing, 1, _ => 0)
  expect colony.strengths.learned.get(:piece(tent)) == colony.strengths.baseline

  saved = json.encode(colony)
  colony.change_settings(settings.ants, settings.rate, settings.floor, settings.ceiling)
  expect json.encode(colony) == saved
  colony.change_settings()
  expect json.encode(colony) == saved
}

// Whether this change panics.
fn is_refused(
  ants: Int? = none,
  rate: F64? = none,
  floor: F64? = none,
  ceiling: F64? = none,
) -> Bool {
  sim.allow_panics(1)
  tasks.isolated(() => {
    var colony = after_one_round()
    colony.change_settings(ants, rate, floor, ceiling)
    false
  }) catch tasks.StopReport { reason: :panic, .. } {
    true
  }
}

test "a setting that's out of range is refused" {
  expect is_refused(ants: 0) and is_refused(ants: -1)
  for rate in [0.0, 1.5, F64.nan()] { expect is_refused(rate: rate) }
  for limit in [0.0, -1.0, F64.infinity(), F64.nan()] {
    expect is_refused(floor: limit) and is_refused(ceiling: limit)
  }

  expect not is_refused(1, 1.0, 5e-324, F64.max_value())
}

test "a floor above the ceiling is refused, whichever of them was named" {
  expect is_refused(floor: 1.5) and is_refused(ceiling: 0.1)
  expect is_refused(floor: 0.6, ceiling: 0.5)
  expect not is_refused(floor: 1.0) and not is_refused(ceiling: 0.2)
}

test "a change that's refused doesn't lose the search" {
  var colony = Colony<Item>.new(), is_caught = false
  {
    colony.run(packing, 10, _ => 0)
    colony.change_settings(ceiling: 0.001)
  } catch _ {
    is_caught = true
  }

  expect is_caught and colony.rounds == 10
}
