// Saves that have lost a member, or had a name misspelled.
import ant_colony { Colony, Settings }
import json { Json }

const whole = `{"strengths":{`
  + `"settings":{"ants":3,"rate":0.5,"floor":0.2,"ceiling":2,"pairing":"unpaired"},`
  + `"baseline":0.275,"learned":[[{"piece":1},1.775]]},`
  + `"best":{"pieces":[1],"cost":0},"rounds":2}`

// This is how README.md reads a save.
fn open(saved: Str) -> Colony<Int> { json.decode<Colony<Int>>(saved) }

test "a whole save opens" {
  colony = open(whole)
  expect colony.strengths.settings
    == Settings { ants: 3, rate: 0.5, floor: 0.2, ceiling: 2.0, pairing: :unpaired }
  expect colony.rounds == 2 and json.encode(colony) == whole
}

test "a new colony's save opens, though it has no best" {
  saved = json.encode(Colony<Int>.new())
  expect not saved.contains("best") and open(saved) == Colony<Int>.new()
}

test "a save that lacks a setting or its count of rounds is refused, however it's read" {
  member = each(
    `"ants":3,`,
    `"rate":0.5,`,
    `"floor":0.2,`,
    `"ceiling":2,`,
    `,"pairing":"unpaired"`,
    `,"rounds":2`,
  )

  damaged = whole.replace(member, "")
  expect json.parse(damaged) succeeds
  expect open(damaged) fails json.Error { .. }
  expect json.decode<Colony<Int>>(damaged) fails json.Error { .. }
}

test "a save whose best is misspelled is refused" {
  expect open(whole.replace("best", "bset")) fails json.Error { .. }
}

data Job is Json { settings: Settings }

test "settings in a user's own record still have their defaults" {
  expect json.decode_strict<Job>(`{"settings":{"ants":3}}`).settings == Settings { ants: 3 }
}
