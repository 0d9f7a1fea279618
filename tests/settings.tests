// The settings, and changing them. With numbers that are all 0, every ant packs the tent.
import ant_colony { Answer, BadSettings, Colony, Pairing, Settings }
import json
import random
import ./helpers/camping { Item, Packing, expect_strength, food, new_colony, stove, tent }
import ./helpers/doors { Doors }
import ./helpers/mazes { Few, Maze, every_choice }
import ./helpers/saves { Format, read_back }
import ./helpers/trips { numbers_taken }

const packing = Packing {}
const original = Settings { ants: 20, rate: 0.5, floor: 0.2, ceiling: 1.0, pairing: :unpaired }
const just_the_tent = Answer<Item> { pieces: [tent], cost: -60.0 }

// The tent's strength is 0.8, and the others' are 0.3.
fn after_one_round() -> Colony<Item> {
  var colony = new_colony()
  colony.run(packing, 1, _ => 0)
  colony
}

fn expect_strengths(colony: Colony<Item>, of_tent: F64, of_others: F64) {
  expect_strength(colony, :piece(tent), of_tent)
  for item in [stove, food] { expect_strength(colony, :piece(item), of_others) }
}

test "the defaults are those in README.md" {
  expect Colony<Int>.new().strengths.settings
    == Settings { ants: 20, rate: 0.1, floor: 0.003, ceiling: 1.0, pairing: :in_order }
}

test "the next round has the new number of ants" {
  var colony = after_one_round(), taken = 0
  colony.change_settings(ants: 3)
  expect colony.strengths.settings == Settings { ..original, ants: 3 }
  expect colony.best == just_the_tent and colony.rounds == 1
  expect_strengths(colony, 0.8, 0.3)

  colony.run(packing, 1, _ => {
    taken += 1
    0
  })

  expect taken == 12 and colony.rounds == 2
  expect_strengths(colony, 0.9, 0.2)
}

test "plain and polished rounds learn at the new rate" {
  var colony = after_one_round()
  colony.change_settings(rate: 0.25)

  var polished = copy colony
  colony.run(packing, 1, _ => 0)
  expect_strengths(colony, 0.85, 0.225)
  _ = polished.run_polished_round(packing, _ => 0, 1, _ => [stove, food])
  expect_strengths(polished, 0.6, 0.475)
}

test "strengths go on fading to a lower floor" {
  var colony = after_one_round()
  colony.change_settings(floor: 0.01)
  expect_strengths(colony, 0.8, 0.3)
  colony.run(packing, 3, _ => 0)
  expect_strengths(colony, 0.975, 0.0375)
  colony.run(packing, 2, _ => 0)
  expect_strengths(colony, 0.99375, 0.01)
}

test "narrower limits keep the strengths that are within them" {
  var colony = after_one_round()
  colony.change_settings(floor: 0.25, ceiling: 0.9)
  expect_strengths(colony, 0.8, 0.3)
  colony.run(packing, 1, _ => 0)
  expect_strengths(colony, 0.85, 0.25)
}

test "a strength that's outside the new limits moves to the nearer one, and doesn't move back" {
  // In the last two, one of the limits would be refused if it came by itself.
  (floor, ceiling, of_tent, of_others) = each(
    (0.5, 1.0, 0.8, 0.5),
    (0.2, 0.5, 0.5, 0.3),
    (0.4, 0.7, 0.7, 0.4),
    (0.5, 0.5, 0.5, 0.5),
    (2.0, 3.0, 2.0, 2.0),
    (0.01, 0.1, 0.1, 0.1),
  )

  var colony = after_one_round()
  colony.change_settings(floor: floor, ceiling: ceiling)
  expect_strengths(colony, of_tent, of_others)
  expect colony.best == just_the_tent and colony.rounds == 1
  expect read_back(colony, each(Format.all)) == colony

  colony.change_settings(floor: 0.01, ceiling: 3.0)
  expect_strengths(colony, of_tent, of_others)
}

test "new limits don't put a new colony's strengths halfway, and don't forget a choice" {
  var colony = Colony<Int>.new()
  colony.change_settings(floor: 0.5, ceiling: 10.0)
  expect (colony.strengths.baseline - 0.5015).abs() < 1e-12 and colony.strengths.learned.is_empty()

  _ = colony.suggest(Doors { costs: [1.0] }, [0], 1)
  colony.change_settings(floor: 5.0)
  expect colony.strengths.baseline == 5.0 and colony.strengths.learned.size == 2
  expect colony.strengths.learned.get(each(:piece(0), :first(0))) == 5.0
}

test "a choice that new limits leave at the baseline is forgotten once it fades" {
  var colony = after_one_round()
  colony.change_settings(floor: 0.9)
  _ = colony.suggest(packing, [stove, food], 1)
  expect colony.strengths.learned.keys() == [:piece(stove), :piece(food)]
}

test "changes add up, and lessons and a restarted colony follow them" {
  var colony = after_one_round()
  colony.change_settings(rate: 0.25)
  colony.change_settings(ceiling: 2.0)
  _ = colony.suggest(packing, [stove, food], 1)
  expect_strengths(colony, 0.6, 0.725)

  restarted = colony.restarted()
  expect_strengths(restarted, 0.6, 0.725)
  expect restarted.strengths.settings == Settings { ..original, rate: 0.25, ceiling: 2.0 }
}

test "the same settings change nothing, even where a learned strength equals the baseline" {
  settings = each(Settings { ants: 2, floor: 2.0, ceiling: 2.0 }, Settings { rate: 1e-20 })
  var colony = Colony<Item>.new(settings)
  colony.run(packing, 1, _ => 0)
  expect colony.strengths.learned.get(:piece(tent)) == colony.strengths.baseline

  saved = json.encode(colony)
  colony.change_settings(settings.ants, settings.rate, settings.floor, settings.ceiling)
  expect json.encode(colony) == saved
  colony.change_settings()
  expect json.encode(colony) == saved
}

test "changing the settings to what they are leaves the search as it was" {
  settings = Settings { pairing: each(Pairing.all) }
  var rng = random.new(2), plain = Colony<Int>.new(settings)
  taken = numbers_taken(edit plain, edit rng, 30)

  var same_rng = random.new(2), colony = Colony<Int>.new(settings)
  taken_before = numbers_taken(edit colony, edit same_rng, 10)
  colony.change_settings(settings.ants, settings.rate, settings.floor, settings.ceiling)
  taken_after = numbers_taken(edit colony, edit same_rng, 20)
  expect json.encode(colony) == json.encode(plain) and taken_before + taken_after == taken
}

// Returns why this change is refused, if it is, and expects a refusal to change nothing.
fn refusal(
  ants: Int? = none,
  rate: F64? = none,
  floor: F64? = none,
  ceiling: F64? = none,
) -> BadSettings? {
  var colony = after_one_round()
  colony.change_settings(ants, rate, floor, ceiling) catch problem {
    expect json.encode(colony) == json.encode(after_one_round())
    return problem
  }

  none
}

test "a setting that's out of range is refused" {
  for ants in [0, -1] { expect refusal(ants: ants) == :ants(ants) }
  for rate in [0.0, 1.5] { expect refusal(rate: rate) == :rate(rate) }
  for limit in [0.0, -1.0, F64.infinity()] {
    expect refusal(floor: limit) == :floor(limit) and refusal(ceiling: limit) == :ceiling(limit)
  }

  expect refusal(rate: F64.nan()) is some(:rate(rate)) and rate.is_nan()
  expect refusal(floor: F64.nan()) is some(:floor(floor)) and floor.is_nan()
  expect refusal(ceiling: F64.nan()) is some(:ceiling(ceiling)) and ceiling.is_nan()
  expect refusal(1, 1.0, 5e-324, F64.max_value()) is none
}

test "a floor above the ceiling is refused, whichever of them was named" {
  expect refusal(floor: 1.5) == :floor_above_ceiling(1.5, 1.0)
  expect refusal(ceiling: 0.1) == :floor_above_ceiling(0.2, 0.1)
  expect refusal(floor: 0.6, ceiling: 0.5) == :floor_above_ceiling(0.6, 0.5)
  expect refusal(floor: 1.0) is none and refusal(ceiling: 0.2) is none
  expect refusal(floor: 2.0, ceiling: 3.0) is none
}

test "a refusal gives the first setting that's wrong, and the good ones aren't taken" {
  expect refusal(ants: 0, floor: 0.0) == :ants(0)
  expect refusal(0, 1.5, 0.0, -1.0) == :ants(0)
  expect refusal(ants: 50, rate: 1.5) == :rate(1.5)
  expect refusal(50, 1.5, 0.0, -1.0) == :rate(1.5)
  expect refusal(50, 1.5, 0.6, 0.5) == :rate(1.5)
  expect refusal(50, 0.1, 0.0, -1.0) == :floor(0.0)
  expect refusal(50, 0.1, 0.6, -1.0) == :ceiling(-1.0)
  expect refusal(50, 0.1, 0.6, 0.5) == :floor_above_ceiling(0.6, 0.5)
}

test "a change that's refused doesn't lose the search" {
  var rng = random.new(1), colony = Colony<Item>.new()
  colony.run(packing, 10, n => rng.below(n))

  var same_rng = copy rng, unasked = copy colony
  problem = BadSettings.floor_above_ceiling(0.003, 0.001)
  expect colony.change_settings(ceiling: 0.001) fails BadSettings(problem)
  expect json.encode(colony) == json.encode(unasked)

  colony.run(packing, 10, n => rng.below(n))
  unasked.run(packing, 10, n => same_rng.below(n))
  expect json.encode(colony) == json.encode(unasked)
}

test "as its settings change, a colony follows them and can still be saved" (
  maze: Maze,
  changes: List<(Few, Settings)>,
  pairing: Pairing,
  seed: Int,
) {
  var rng = random.new(seed), colony = Colony<Int>.new(Settings { pairing })
  for (extra_ants, generated) in changes {
    before = copy colony
    settings = Settings { ..generated, ants: 1 + extra_ants, pairing }
    colony.change_settings(settings.ants, settings.rate, settings.floor, settings.ceiling)
    expect colony.strengths.settings == settings
    expect colony.best == before.best and colony.rounds == before.rounds
    expect read_back(colony, :json) == colony

    round = colony.run_round(maze, n => rng.below(n))
    expect (round.best is none) == (round.dead_ends == settings.ants)
    for choice in every_choice() {
      expect settings.floor <= colony.strengths.get(choice) <= settings.ceiling
    }
  }
}
