// Going on under rules that have changed: the check of the best answer, and restarting.
import ant_colony { BadRules, Colony, Offer, Rules, Settings }
import json
import random
import ./helpers/camping { Item, Packing, food, stove, tent }
import ./helpers/doors { colony_of }
import ./helpers/mazes { Fork, Maze }
import ./helpers/quotes { NoQuote, Quote }
import ./helpers/saves { open_json, read_back }

// The colony after 50 rounds, both as it is and as it's read back from JSON.
fn packed() -> Colony<Item> {
  var rng = random.new(1), colony = Colony<Item>.new(Settings { pairing: :unpaired })
  colony.run(Packing {}, 50, n => rng.below(n))
  expect colony.best?.cost == -85.0
  if each(false, true) { read_back(colony, :json) } else { colony }
}

// Expects a refusal that takes no random number and changes nothing, and returns it.
fn refusal(packing: Packing) -> BadRules {
  var colony = packed()
  saved = json.encode(colony)
  {
    if each(false, true) {
      colony.run(packing, 500, _ => panic("the round wasn't refused"))
    } else {
      _ = colony.run_round(packing, _ => panic("the round wasn't refused"))
    }
  } catch BadRules(problem) {
    expect json.encode(colony) == saved
    return problem
  }

  panic("the round wasn't refused")
}

test "a best answer with a piece that's no longer offered is refused" {
  expect refusal(Packing { max_kilos: 9 }) == :stale_best(:not_offered(2))
}

test "a best answer that's now unfinished is refused" {
  expect refusal(Packing { max_kilos: 16 }) == :stale_best(:unfinished)
}

test "a best answer whose cost has changed is refused" {
  expect refusal(Packing { fee: 1.0 }) == :stale_best(:cost_changed(-85.0, -84.0))
  expect refusal(Packing { fee: -1.0 }) == :stale_best(:cost_changed(-85.0, -86.0))

  // This is the nearest cost that a float can hold.
  fee = 64.0 * F64.epsilon()
  expect refusal(Packing { fee }) == :stale_best(:cost_changed(-85.0, fee - 85.0))
}

test "a best answer that's now a dead end is refused" {
  expect refusal(Packing { is_food_banned: true }) == :stale_best(:dead_end)
}

test "a cost that isn't finite is the fault of the rules, and not of the best answer" {
  expect refusal(Packing { fee: each(F64.nan(), F64.infinity()) }) is :cost(_)
}

test "a best answer that was edited in a save is refused" {
  var colony = open_json<Item>(json.encode(packed()).replace(`"cost":-85`, `"cost":-99`))
  expect colony.run(Packing {}, 1, Random.below) fails BadRules.stale_best(_)
}

test "running no rounds checks nothing" {
  var colony = packed()
  before = copy colony
  colony.run(Packing { max_kilos: 9 }, 0, _ => panic("no number is needed"))
  expect colony == before
}

test "a search goes on under other rules that agree with its best answer" {
  anvil = Item { name: "anvil", kilos: 20, value: 500 }
  var rng = random.new(2), colony = packed()
  colony.run(Packing { items: [tent, stove, food, anvil], appeal_power: 2 }, 10, n => rng.below(n))
  expect colony.best?.cost == -85.0 and colony.rounds == 60
}

test "a restarted colony keeps what was learned, and goes on under the new rules" {
  original = packed()
  var rng = random.new(2), colony = original.restarted()
  expect colony.best is none and colony.rounds == 0 and colony.strengths == original.strengths

  colony.run(Packing { max_kilos: 9 }, 500, n => rng.below(n))
  expect colony.best?.pieces == [tent] and colony.best?.cost == -60.0
  expect original.best?.cost == -85.0 and original.rounds == 50
}

// Rules that ask a port, so that a test can count their calls, and change a cost during a run.
port Shop {
  has_room(count: Int) -> Bool
  price() -> F64
}

data FakeShop {}

FakeShop is Shop {
  fn has_room(self, count: Int) -> Bool { count < 3 }
  fn price(self) -> F64 { 1.0 }
}

data Basket {}

Basket is Rules<Int> {
  fn start(self) -> Int { 0 }

  fn offers(self, count: Int) -> List<Offer<Int>> {
    if Shop.has_room(count) { [Offer { piece: count }] } else { [] }
  }

  fn add(self, edit count: Int, _piece: Int) { count += 1 }
  fn cost(self, _count: Int) -> F64? { Shop.price() }
}

test "the check is one more ant's work in each round that has a best" with Shop = FakeShop {} {
  var colony = Colony<Int>.new(Settings { ants: 5 })
  colony.run(Basket {}, 3, Random.below)
  ants = 5 + 6 + 6
  expect Shop.price.calls.size == ants and Shop.has_room.calls.size == 4 * ants
}

test "a cost that changes during a run stops it at the next round" with Shop = FakeShop {} {
  var colony = Colony<Int>.new(Settings { ants: 1 })
  Shop.price.answer_next(2.0)
  expect colony.run(Basket {}, 5, Random.below) fails BadRules.stale_best(:cost_changed(_, _))
  expect colony.rounds == 1
}

test "the user's own failure reaches the user from the check of the best answer" {
  var colony = colony_of(1)
  colony.run(Quote { price: 1.0 }, 1, Random.below)
  before = copy colony
  expect colony.run(Quote { price: none }, 1, Random.below) fails NoQuote {}
  expect colony == before
}

test "as a maze changes, a round runs just when it allows the best answer" (
  first: Maze,
  changes: List<(Size, Fork)>,
  seed: Int,
) {
  var rng = random.new(seed), colony = Colony<Int>.new(Settings { ants: 3 }), maze = copy first
  for (at, fork) in changes {
    before = copy colony
    if colony.best is some(best) and not maze.allows(best) {
      expect colony.run(maze, 1, _ => panic("the round wasn't refused")) fails BadRules.stale_best(
        _
      )
      expect colony == before
    } else {
      colony.run(maze, 1, n => rng.below(n))
      if colony.best is some(best) { expect maze.allows(best) }
    }

    maze.forks[at % maze.forks.size] = fork
  }
}
