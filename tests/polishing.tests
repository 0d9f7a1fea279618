// Polishing answers for a camping bag. A source that always gives 0 has every ant pack the tent.
import ant_colony { Answer, BadAnswer, BadRules, Round }
import json
import ./helpers/camping { Item, Packing, expect_strength, food, new_colony, stove, tent }

const packing = Packing {}
const just_tent = Answer<Item> { pieces: [tent], cost: -60.0 }
const meal = Answer<Item> { pieces: [stove, food], cost: -85.0 }

test "a round learns from a polished answer that beats its ants'" {
  var colony = new_colony(), given = List<Answer<Item>>()
  round = colony.run_polished_round(packing, _ => 0, 3, answer => {
    given.push(answer)
    [stove, food]
  })

  expect given == [just_tent]
  expect round == Round<Item> { best: meal, is_polished: true }
  expect colony.best == meal and colony.rounds == 1
  expect_strength(colony, :piece(each(stove, food)), 0.8)
  expect_strength(colony, :piece(tent), 0.3)
}

test "a polished answer that the rules don't allow is dropped" {
  var colony = new_colony()
  round = colony.run_polished_round(packing, _ => 0, 3, _ => [tent, stove])
  expect round == Round<Item> { best: just_tent, dropped: [:not_offered(2)] }
  expect_strength(colony, :piece(tent), 0.8)
  expect_strength(colony, :piece(each(stove, food)), 0.3)
}

test "a run says how many answers were dropped in all" {
  var colony = new_colony()
  expect colony.run_polished(packing, 4, _ => 0, 3, _ => [tent, stove]) == 4
  expect colony.run_polished(packing, 2, _ => 0, 3, _ => [stove, food]) == 0
  expect colony.run_polished(packing, 0, _ => 0, 3, _ => panic("it polished")) == 0
  expect colony.rounds == 6 and colony.best == meal
}

test "a polished answer that only ties with the colony's best doesn't replace it" {
  var colony = new_colony()
  _ = colony.suggest(packing, [food, stove], 0)
  expect colony.run_polished_round(packing, _ => 0, 1, _ => [stove, food]).best == meal
  expect colony.best?.pieces == [food, stove]
}

data OutOfPolish {}

test "the polisher's failure reaches the user, and the round changes nothing" {
  var colony = new_colony()
  expect colony.run_polished_round(
    packing,
    _ => 0,
    3,
    _ => fail OutOfPolish {},
  ) fails OutOfPolish {}
  expect colony.run_polished_round(
    packing,
    _ => 0,
    3,
    _ => fail BadAnswer.unfinished,
  ) fails BadAnswer.unfinished
  expect json.encode(colony) == json.encode(new_colony())
}

test "a polished run that fails keeps the rounds before that one" {
  var colony = new_colony(), expected = new_colony(), calls = 0
  _ = expected.run_polished(packing, 2, _ => 0, 3, _ => [stove, food])
  expect colony.run_polished(packing, 5, _ => 0, 3, _ => {
    calls += 1
    if calls == 3 { fail OutOfPolish {} }
    [stove, food]
  }) fails OutOfPolish {}

  expect colony == expected and calls == 3
}

data OutOfNumbers {}

test "the source and the polisher can fail with different errors" {
  var colony = new_colony()
  has_numbers = each(false, true)
  source = {
    _ = colony.run_polished(
      packing,
      1,
      _ => if has_numbers { 0 } else { fail OutOfNumbers {} },
      1,
      _ => fail OutOfPolish {},
    )
    "neither"
  } catch error {
    match error {
      OutOfNumbers {} => "source"
      OutOfPolish {} => "polisher"
      else => "package"
    }
  }

  expect source == if has_numbers { "polisher" } else { "source" }
}

test "a polished round refuses a stale best before anything else" {
  var colony = new_colony()
  _ = colony.suggest(packing, [tent], 0)
  dearer = Packing { fee: 1.0 }
  expect colony.run_polished_round(
    dearer,
    _ => panic("an ant ran"),
    1,
    _ => panic("it polished"),
  ) fails BadRules.stale_best(_)
}
