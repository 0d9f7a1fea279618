import random
import ./settings { Pairing, Settings }
import ./strengths { Choice }

// Spells a word of three letters, with no letter twice in a row. It has to end in "c".
data Spelling { appeal: F64 = 1.0, price: F64 = 1.0 }

Spelling is Rules<Text> {
  fn start(self) -> Text { "" }

  fn offers(self, word: Text) -> List<Offer<Text>> {
    if word.size == 3 { return [] }
    ["a", "b", "c"]
      .filter(letter => not word.ends_with(letter))
      .map(letter => Offer<Text> { piece: letter, appeal: @appeal })
  }

  fn add(self, edit word: Text, letter: Text) { word.add(letter) }
  fn cost(self, word: Text) -> F64? {
    if word.ends_with("c") { @price } else { none }
  }
}

// Sends out one ant that has learned nothing.
fn spell(spelling: Spelling, random_below: fn(Int) -> Int) -> Answer<Text>? {
  strengths = Strengths<Text>.new(Settings {})
  build(spelling, IndexedStrengths.new(strengths), random_below)
}

test "ants build every answer that the rules allow, and no other" {
  var rng = random.new(1), words = Set<Text>()
  for _ in 0..200 {
    if spell(Spelling {}, n => rng.below(n)) is some(answer) { words.add(answer.pieces.join("")) }
  }

  expect words.keys().sorted() == ["abc", "bac", "cac", "cbc"]
}

test "a dead end isn't an answer" { expect spell(Spelling {}, _ => 0) is none }

test "any appeal from 0 to infinity will do" {
  spelling = Spelling { appeal: each(0.0, 5e-324, 1e308, F64.infinity()), price: -2.0 }
  answer = spell(spelling, n => n - 1)
  expect answer == Answer<Text> { pieces: ["c", "b", "c"], cost: -2.0 }
}

test "an appeal that's negative or not a number is refused" {
  spelling = Spelling { appeal: each(-1.0, F64.nan()) }
  expect spell(spelling, _ => 0) fails BadRules.appeal(_)
}

test "a cost that isn't finite is refused" {
  spelling = Spelling { price: each(F64.nan(), F64.infinity(), -F64.infinity()) }
  expect spell(spelling, n => n - 1) fails BadRules.cost(_)
}

// The choices in this answer are at 3/4 of the ceiling, and all others are at 1/4.
fn taught(pairing: Pairing, answer: [Int]) -> Strengths<Int> {
  var strengths = Strengths<Int>.new(Settings { rate: 0.5, floor: 1e-300, ceiling: 4.0, pairing })
  strengths.learn_from(answer)
  strengths
}

fn weigh(offers: [Offer<Int>], chosen: [Int], strengths: Strengths<Int>) -> List<F64> {
  var ant = Ant<Int> { chosen }
  ant.weigh(offers, IndexedStrengths.new(strengths))
}

test "a weight is the product of the appeal and both strengths" {
  offers = [Offer { piece: 1 }, Offer { piece: 2 }, Offer { piece: 3, appeal: 2.0 }]
  expect weigh(offers, [], taught(:in_order, [1, 2])) == [9.0 / 32.0, 3.0 / 32.0, 1.0 / 16.0]
  expect weigh(offers, [3, 1], taught(:in_order, [1, 2])) == [3.0 / 32.0, 9.0 / 32.0, 1.0 / 16.0]
  expect weigh(offers, [1], taught(:unpaired, [1, 2])) == [3.0 / 8.0, 3.0 / 8.0, 1.0 / 4.0]
}

test "pieces that go together are weighed by their mean pairing with all that were chosen" {
  strengths = taught(:together, [1, 2, 3])
  indexed = IndexedStrengths.new(strengths)
  var ant = Ant<Int> {}
  expect ant.weigh([Offer { piece: 1 }], indexed) == [0.75]
  ant.chosen.push(3)
  expect ant.weigh([Offer { piece: 1 }], indexed) == [0.75 * 0.75]

  // The piece isn't offered for a while, and is then offered twice.
  ant.chosen.extend([7, 2, 8])
  expect ant.weigh([Offer { piece: 1 }, Offer { piece: 1 }], indexed) == [0.75 * 0.5, 0.75 * 0.5]
}

test "a piece that holds its slot is weighed by its pairings with the earlier slots" {
  settings = Settings { rate: 0.5, floor: 0.2, ceiling: 1.0, pairing: :together }
  var strengths = Strengths<(Int, Int)>.new(settings)
  strengths.learn_from([(0, 0), (1, 1), (2, 2), (3, 3)])

  indexed = IndexedStrengths.new(strengths)
  var ant = Ant<(Int, Int)> { chosen: [(0, 0), (1, 3)] }
  weights = ant.weigh([Offer { piece: (2, 1) }, Offer { piece: (2, 2) }], indexed)
  expect (weights[0] / (weights[0] + weights[1]) - 9.0 / 53.0).abs() < 1e-12
}

// This runs out of time if each step goes over all the pieces that have been chosen.
test "a long answer is weighed in good time once all have faded to a very low floor" {
  var strengths = Strengths<Int>.new(Settings { rate: 1.0, floor: 1e-200, pairing: :together })
  strengths.learn_from([])
  offers = [Offer { piece: 0 }, Offer { piece: 1, appeal: 0.5 }]
  indexed = IndexedStrengths.new(strengths)
  var ant = Ant<Int> {}
  for at in 0..100_000 {
    weights = ant.weigh(offers, indexed)
    expect (weights[1] / weights[0] - 0.5).abs() < 1e-10
    ant.chosen.push(at % 2)
  }
}

test "weights keep their proportions where a total of pairings overflows" {
  settings = Settings { rate: 1.0, floor: 1e150, ceiling: 1e308, pairing: :together }
  var strengths = Strengths<Int>.new(settings)
  strengths.learn_from([1, 2])

  // Piece 1's strengths are each 1e158 times piece 3's, which their appeals nearly make up for.
  offers = [Offer { piece: 1, appeal: 1e-158 }, Offer { piece: 3, appeal: 4e158 }]
  weights = weigh(offers, [2, 2], strengths)
  expect (weights[0] / weights[1] - 0.25).abs() < 1e-10
}

type Few = Int where 0 <= it < 3
type Appeal = F64 where it >= 0.0
data Step { offers: List<(Few, Appeal)>, chosen: Few }

test "an offer's chance is in proportion to its appeal and strengths, whatever the settings" (
  generated: Settings,
  answers: List<List<Few>>,
  steps: List<Step>,
) {
  limits = each(
    generated,
    Settings { rate: 0.3 },
    Settings { rate: 1.0, floor: 1e-160 },
    Settings { rate: 1.0, floor: 5e-324, ceiling: F64.max_value() },
  )
  var strengths = Strengths<Int>.new(Settings { ..limits, pairing: each(Pairing.all) })
  for answer in answers { strengths.learn_from(answer.map(piece => Int(piece))) }

  indexed = IndexedStrengths.new(strengths)
  var ant = Ant<Int> {}
  for step in steps {
    offers = step.offers.map(((piece, appeal)) => Offer<Int> { piece, appeal })
    weights = ant.weigh(offers, indexed)
    logs = offers.map(offer => plain_log_weight(offer, offers, ant.chosen, strengths))
    favorite = logs.find_max_by(log => log) else continue
    for at, weight in weights {
      // A draw can't tell weights apart that are any closer than this.
      share = lottery.share_of(weight, weights[favorite])
      expect (share - (logs[at] - logs[favorite]).exp()).abs() < 1e-10
    }

    ant.chosen.push(step.chosen)
  }
}

// The logarithm of an offer's weight, by the rules in README.md and NOTES.md.
fn plain_log_weight(
  offer: Offer<Int>,
  offers: [Offer<Int>],
  chosen: [Int],
  strengths: Strengths<Int>,
) -> F64 {
  appeal = if offers.any(other => not other.appeal.is_finite()) {
    if offer.appeal.is_finite() { 0.0 } else { 1.0 }
  } else if offers.all(other => other.appeal == 0.0) {
    1.0
  } else {
    offer.appeal
  }

  pairings: List<Choice<Int>> = match strengths.settings.pairing {
    :unpaired => []
    :together => chosen.map(partner => Choice<Int>.pairing(partner, offer.piece))
    :in_order | :either_way if chosen.is_empty() => [:first(offer.piece)]
    :in_order | :either_way => [:pairing(chosen[chosen.size - 1], offer.piece)]
  }

  unpaired = appeal.ln() + strengths.get(:piece(offer.piece)).ln()
  logs = pairings.map(pairing => strengths.get(pairing).ln())
  top = logs.max_by(log => log) else return unpaired
  unpaired + top + (logs.sum(log => (log - top).exp()) / F64(logs.size)).ln()
}
