// Whole searches: that they learn, on problems whose best answers are known, and that they repeat.
import ant_colony { Colony, Offer, Pairing, Rules, Settings }
import random
import /demo/round_trip { sample_deliveries }
import ./helpers/jobs { Jobs }

// A search may miss the optimum, so this asks that it gets at least three times as close with
// learning as without.
fn expect_learning_nears<R: Rules<Int>>(optimum: F64, rules: R, pairing: Pairing) {
  learning = mean_excess(optimum, rules, Settings { pairing })
  guessing = mean_excess(optimum, rules, Settings { pairing, floor: 1.0, ceiling: 1.0 })
  expect 3.0 * learning < guessing
}

// A mean of just four searches misses that mark for about one set of seeds in 20.
const seed_count = 16

// How much more than the optimum the best answer costs, over several searches.
fn mean_excess<R: Rules<Int>>(optimum: F64, rules: R, settings: Settings) -> F64 {
  var total = 0.0
  for seed in 0..seed_count {
    var rng = random.new(seed), colony = Colony<Int>.new(settings)
    colony.run(rules, 100, n => rng.below(n))
    best = colony.best else panic("these problems have no dead ends")
    expect best.cost >= optimum
    total += best.cost - optimum
  }

  total / F64(seed_count)
}

// Offers the numbers below `count` that haven't been used. They all appeal alike.
fn unused(count: Size, used: [Int]) -> List<Offer<Int>> {
  List.filled_by(count, piece => Offer<Int> { piece }).filter(offer => not used.has(offer.piece))
}

// Visits each of the points 0 to 13 on a line. The shortest path goes from one end to the other.
data Line {}

Line is Rules<Int> {
  fn start(self) -> List<Int> { [] }
  fn offers(self, path: List<Int>) -> List<Offer<Int>> { unused(14, path) }
  fn add(self, edit path: List<Int>, point: Int) { path.push(point) }

  fn cost(self, path: List<Int>) -> F64? {
    var length = 0
    for at in 1..path.size { length += (path[at] - path[at - 1]).abs() }
    F64(length)
  }
}

test "it learns an order" {
  expect_learning_nears(13.0, Line {}, each(:in_order, :either_way))
}

// Packs the most value into a bag. An item is a weight and a value.
data Bag { items: List<(Int, Int)>, capacity: Size }

Bag is Rules<Int> {
  fn start(self) -> List<Int> { [] }

  fn offers(self, packed: List<Int>) -> List<Offer<Int>> {
    room = @capacity - packed.sum(item => @items[item].0)
    unused(@items.size, packed).filter(offer => @items[offer.piece].0 <= room)
  }

  fn add(self, edit packed: List<Int>, item: Int) { packed.push(item) }
  fn cost(self, packed: List<Int>) -> F64? { -F64(packed.sum(item => @items[item].1)) }
}

// The exact answer, by dynamic programming.
fn Bag.most_value(self) -> Int {
  var within = List.filled(@capacity + 1, 0)
  for (weight, value) in @items {
    for room in reverse weight..@capacity + 1 {
      within[room] = max(within[room], within[room - weight] + value)
    }
  }

  within[@capacity]
}

test "it learns which pieces to take" {
  var rng = random.new(1)
  items = List.filled_by(30, _ => (rng.between(10, 50), rng.between(10, 99)))
  bag = Bag { items, capacity: 250 }
  expect_learning_nears(-F64(bag.most_value()), bag, :unpaired)
}

// Picks 10 of 30 people, who work in three offices. Nobody is better than anybody else, but each
// two from different offices cost 1.
data Team {}

Team is Rules<Int> {
  fn start(self) -> List<Int> { [] }

  fn offers(self, team: List<Int>) -> List<Offer<Int>> {
    if team.size < 10 { unused(30, team) } else { [] }
  }

  fn add(self, edit team: List<Int>, person: Int) { team.push(person) }
  fn cost(self, team: List<Int>) -> F64? { F64(team.sum(a => team.count(b => a % 3 < b % 3))) }
}

test "it learns which pieces go together" { expect_learning_nears(0.0, Team {}, :together) }

// Places eight queens, one to a row, so that none attacks another. A piece is a square's number.
// Most ants get stuck before the last row.
data Queens {}

Queens is Rules<Int> {
  fn start(self) -> List<Int> { [] }

  fn offers(self, queens: List<Int>) -> List<Offer<Int>> {
    if queens.size == 8 { return [] }
    row = List.filled_by(8, column => Offer<Int> { piece: queens.size * 8 + column })
    row.filter(offer => not queens.any(queen => attacks(queen, offer.piece)))
  }

  fn add(self, edit queens: List<Int>, square: Int) { queens.push(square) }
  fn cost(self, queens: List<Int>) -> F64? {
    if queens.size == 8 { 0.0 } else { none }
  }
}

fn attacks(a: Int, b: Int) -> Bool {
  a % 8 == b % 8 or (a % 8 - b % 8).abs() == (a / 8 - b / 8).abs()
}

test "it learns to avoid dead ends" {
  var rng = random.new(each(0..3)), colony = Colony<Int>.new()
  expect colony.run_round(Queens {}, n => rng.below(n)).dead_ends >= 12
  colony.run(Queens {}, 60, n => rng.below(n))
  expect colony.run_round(Queens {}, n => rng.below(n)).dead_ends <= 2
  expect colony.best?.pieces.size == 8
}

// Users rely on a seed to repeat a search, so no change to the package may alter these.
test "a seed finds what it always has" {
  pairing = each(Pairing.all)
  trip: List<Int> = match pairing {
    :in_order => [0, 9, 13, 5, 1, 3, 12, 14, 6, 10, 4, 8, 15, 2, 7, 11, 0]
    :either_way => [0, 9, 13, 12, 15, 2, 8, 10, 4, 6, 5, 11, 1, 3, 14, 7, 0]
    :together | :unpaired => [0, 12, 4, 8, 2, 7, 13, 11, 9, 14, 10, 6, 3, 1, 5, 15, 0]
  }

  var rng = random.new(7), colony = Colony<Int>.new(Settings { ants: 2, pairing })
  colony.run(sample_deliveries(), 10, n => rng.below(n))
  expect colony.best?.pieces == trip and rng.below(1_000_000) == 94_421
}

test "a seed gives jobs to the slots that it always has, when pieces go together" {
  (names_slots, costs) =
    each((true, [514.0, 470.0, 560.0, 542.0, 478.0]), (false, [514.0, 478.0, 574.0, 498.0, 506.0]))

  var colony = Colony<(Int, Int)>.new(Settings { ants: 2, rate: 0.5, pairing: :together }), x = 1
  for cost in costs {
    round = colony.run_round(Jobs { count: 40, names_slots }, n => {
      x = x * 48271 % 2147483647
      x % n
    })

    expect round.best?.cost == cost
  }

  expect x == 758111439
}
