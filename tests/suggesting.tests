// Suggesting answers, and learning from their lessons.
import ant_colony { Answer, BadAnswer, BadRules, Colony, Pairing, Settings, Suggestion }
import json
import random
import ./helpers/camping { Item, Packing, expect_strength, food, new_colony, stove, tent }
import ./helpers/doors { Doors, colony_of }
import ./helpers/mazes { Maze, every_path }
import ./helpers/quotes { NoQuote, Quote }
import ./helpers/saves { read_back }

const packing = Packing {}

fn taught_once(pairing: Pairing = :unpaired) -> Colony<Item> {
  var colony = new_colony(pairing)
  expect colony.suggest(packing, [tent], 0) == Suggestion { cost: -60.0, is_new_best: true }
  expect colony.best == Answer<Item> { pieces: [tent], cost: -60.0 }
  for item in [tent, stove, food] { expect_strength(colony, :piece(item), 0.6) }

  expect colony.suggest(packing, [stove, food], 2) == Suggestion { cost: -85.0, is_new_best: true }
  colony
}

test "a cheaper suggestion becomes the best, and its lessons are learned" {
  colony = taught_once(each(Pairing.unpaired, Pairing.in_order))
  expect colony.best == Answer<Item> { pieces: [stove, food], cost: -85.0 } and colony.rounds == 0
  expect_strength(colony, :piece(each(stove, food)), 0.9)
  expect_strength(colony, :piece(tent), 0.2)
}

test "a suggestion teaches its pairings" {
  colony = taught_once(:in_order)
  expect_strength(colony, :first(stove), 0.9)
  expect_strength(colony, :pairing(stove, food), 0.9)
  expect_strength(colony, :pairing(food, stove), 0.2)
}

fn taught_twice() -> Colony<Item> {
  var colony = read_back(taught_once(), :json)
  expect colony.suggest(packing, [food, stove], 0) == Suggestion { cost: -85.0, is_new_best: false }
  expect colony.suggest(packing, [tent], 1) == Suggestion { cost: -60.0, is_new_best: false }
  colony
}

test "a suggestion that's no cheaper is learned from, but doesn't replace the best" {
  colony = taught_twice()
  expect colony.best == Answer<Item> { pieces: [stove, food], cost: -85.0 }
  expect_strength(colony, :piece(tent), 0.6)
  expect_strength(colony, :piece(each(stove, food)), 0.45)
}

test "a suggestion that the rules don't allow is refused, and changes nothing" {
  var colony = taught_twice()
  saved = json.encode(colony)
  expect colony.suggest(packing, [tent, stove], 5) fails BadAnswer.not_offered(2)
  expect colony.suggest(packing, [stove, stove], 5) fails BadAnswer.not_offered(2)
  expect colony.suggest(packing, [stove, food, tent], 5) fails BadAnswer.not_offered(3)
  expect colony.suggest(packing, [stove], 5) fails BadAnswer.unfinished
  expect colony.suggest(packing, [], 5) fails BadAnswer.unfinished
  expect json.encode(colony) == saved
}

test "a suggestion that's a dead end is refused, and changes nothing" {
  var colony = new_colony()
  banned = Packing { is_food_banned: true }
  expect colony.suggest(banned, [stove, food], 5) fails BadAnswer.dead_end
  expect json.encode(colony) == json.encode(new_colony())
}

test "a suggestion whose cost isn't finite is refused, and changes nothing" {
  var colony = new_colony()
  fee = each(F64.nan(), F64.infinity(), -F64.infinity())
  expect colony.suggest(Packing { fee }, [tent], 5) fails BadRules.cost(_)
  expect json.encode(colony) == json.encode(new_colony())
}

test "an offer with no appeal counts as offered" {
  brick = Item { name: "brick", kilos: 10, value: 0 }
  var colony = new_colony()
  expect colony.suggest(Packing { items: [tent, brick] }, [brick], 0).is_new_best
}

test "a negative appeal isn't refused until an ant meets it" {
  doors = Doors { costs: [2.0, 1.0], appeals: [-1.0, -1.0] }
  var colony = Colony<Int>.new()
  expect colony.suggest(doors, [1], 0) == Suggestion { cost: 1.0, is_new_best: true }

  before = copy colony
  problem = BadRules.appeal(-1.0)
  expect colony.run_round(doors, _ => 0) fails BadRules(problem)
  expect colony == before
}

test "a stale best is refused before the suggestion is looked at" {
  var colony = taught_twice()
  pieces = each<List<Item>>([tent], [stove, food], [tent, stove], [])
  expect colony.suggest(Packing { fee: 1.0 }, pieces, 5) fails BadRules.stale_best(
    :cost_changed(_, _)
  )
  expect json.encode(colony) == json.encode(taught_twice())
}

test "an old best can be carried over to changed rules" {
  dearer = Packing { fee: 1.0 }
  stale = taught_twice()
  best = stale.best else panic("there's a best")
  var rng = random.new(1), colony = stale.restarted()
  expect colony.suggest(dearer, best.pieces, 0) == Suggestion { cost: -84.0, is_new_best: true }

  colony.run(dearer, 10, n => rng.below(n))
  expect colony.best == Answer<Item> { pieces: [stove, food], cost: -84.0 } and colony.rounds == 10
}

test "the user's own failure reaches the user from a suggestion" {
  var colony = colony_of(1)
  expect colony.suggest(Quote { price: none }, [], 1) fails NoQuote {}
  expect colony == colony_of(1)
  expect colony.suggest(Quote { price: 2.0 }, [], 1) == Suggestion { cost: 2.0, is_new_best: true }
}

test "a maze takes just the suggestions that it allows" (maze: Maze, settings: Settings) {
  var colony = Colony<Int>.new(settings)
  for pieces in every_path() {
    before = copy colony
    if maze.flaw_in(pieces) is some(flaw) {
      expect colony.suggest(maze, pieces, 1) fails BadAnswer(flaw)
      expect colony == before
    } else {
      told = colony.suggest(maze, pieces, 1)
      answer = Answer<Int> { pieces, cost: told.cost }
      expect maze.allows(answer) and colony.rounds == 0
      expect told.is_new_best == (told.cost < (before.best?.cost else F64.infinity()))
      expect colony.best == if told.is_new_best { answer } else { before.best }
    }
  }
}

test "a lesson teaches just what a round does" (maze: Maze, settings: Settings, seed: Int) {
  var rng = random.new(seed), colony = Colony<Int>.new(Settings { ..settings, ants: 1 })
  colony.run(maze, 3, n => rng.below(n))

  // Numbers that are all 0 pick the first offer, so each round has the same best.
  var taught = copy colony
  lessons = each(1, 4)
  answer = colony.run_round(maze, _ => 0).best else return
  colony.run(maze, lessons - 1, _ => 0)
  _ = taught.suggest(maze, answer.pieces, lessons)
  expect json.encode(taught.strengths) == json.encode(colony.strengths)
  expect taught.best == colony.best and taught.rounds == 3
}
