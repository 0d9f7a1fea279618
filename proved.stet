// This file is only here for its proofs, and the package's users can't import it.
//
// Generic code is proved for the types that the package gives it. So this gives it rules that are
// read from tables, which can describe any finite problem, and any list of random numbers.
import bytes
import json
import ./ant_colony { BadAnswer, BadRules, Colony, Offer, PolishCount, Rules, Suggestion }
import ./promises { is_valid }
import ./rules { has_flaw }

// Each partial answer has a number, and the empty one's is 0.
pub data AnyRules<Piece: Key + Copy + Owned> {
  offered: Map<Int, List<Offer<Piece>>>,
  next: Map<(Int, Piece), Int>,
  costs: Map<Int, F64>,

  // The answers for which `cost` fails.
  uncostable: Set<Int>,
}

pub data CostFailed {}

AnyRules<Piece: Key + Copy + Owned> is Rules<Piece> {
  fn start(self) -> Int { 0 }
  fn offers(self, partial: Int) -> List<Offer<Piece>> { @offered.get(partial) else [] }

  fn add(self, edit partial: Int, piece: Piece) {
    partial = @next.get((partial, piece)) else partial
  }

  fn cost(self, partial: Int) -> F64? fails CostFailed {
    if @uncostable.has(partial) { fail CostFailed {} }
    @costs.get(partial)
  }
}

pub data OutOfNumbers {}

pub fn search(
  edit colony: Colony<Int>,
  rules: AnyRules<Int>,
  rounds: Size,
  edit numbers: List<Int>,
) {
  colony.run(rules, rounds, _ => numbers.pop() else fail OutOfNumbers {})
}

pub data Record { name: Text, place: (Int, Int) }

pub fn search_records(
  edit colony: Colony<Record>,
  rules: AnyRules<Record>,
  rounds: Size,
  edit numbers: List<Int>,
) {
  colony.run(rules, rounds, _ => numbers.pop() else fail OutOfNumbers {})
}

pub data PolisherFailed {}

// Its polisher returns whatever is next in `replies`, and fails when they run out.
pub fn polished_search(
  edit colony: Colony<Int>,
  rules: AnyRules<Int>,
  rounds: Size,
  edit numbers: List<Int>,
  count: PolishCount,
  edit replies: List<List<Int>?>,
) -> Int {
  colony.run_polished(
    rules,
    rounds,
    _ => numbers.pop() else fail OutOfNumbers {},
    count,
    _ => replies.pop() else fail PolisherFailed {},
  )
}

pub fn polished_search_records(
  edit colony: Colony<Record>,
  rules: AnyRules<Record>,
  rounds: Size,
  edit numbers: List<Int>,
  count: PolishCount,
  edit replies: List<List<Record>?>,
) -> Int {
  colony.run_polished(
    rules,
    rounds,
    _ => numbers.pop() else fail OutOfNumbers {},
    count,
    _ => replies.pop() else fail PolisherFailed {},
  )
}

pub fn suggestion(
  edit colony: Colony<Int>,
  rules: AnyRules<Int>,
  pieces: [Int],
  lessons: Size,
) -> Suggestion {
  // A stale best comes first, and otherwise a refusal says the first thing that's wrong.
  claim if fails BadAnswer(flaw) {
    is_valid(rules, old colony.best) and has_flaw(rules, pieces, flaw)
  }

  claim if fails BadRules.stale_best(_) { not is_valid(rules, old colony.best) }

  colony.suggest(rules, pieces, lessons)
}

pub fn suggestion_of_records(
  edit colony: Colony<Record>,
  rules: AnyRules<Record>,
  pieces: [Record],
  lessons: Size,
) -> Suggestion {
  colony.suggest(rules, pieces, lessons)
}

// Whatever has been learned and whatever numbers are asked for, a change never ends the program.
pub fn change(edit colony: Colony<Int>, ants: Int?, rate: F64?, floor: F64?, ceiling: F64?) {
  claim never panics

  colony.change_settings(ants, rate, floor, ceiling)
}

pub fn change_records(
  edit colony: Colony<Record>,
  ants: Int?,
  rate: F64?,
  floor: F64?,
  ceiling: F64?,
) {
  claim never panics

  colony.change_settings(ants, rate, floor, ceiling)
}

// A search is never refused if its appeals, costs and random numbers are all in range, and the
// rules agree with any best answer that it starts with.
pub fn search_in_range(
  edit colony: Colony<Int>,
  rules: AnyRules<Int>,
  rounds: Size,
  edit numbers: List<Int>,
) {
  require every _, offers in rules.offered {
    every offer in offers { offer.appeal >= 0.0 }
  }

  require every _, cost in rules.costs { cost.is_finite() }
  require rules.uncostable.is_empty()

  claim if is_valid(rules, old colony.best) { succeeds }

  colony.run(rules, rounds, limit => (numbers.pop() else 0).floor_mod(limit))
}

// Nor is a polished one, whatever the polisher returns.
pub fn polished_search_in_range(
  edit colony: Colony<Int>,
  rules: AnyRules<Int>,
  rounds: Size,
  edit numbers: List<Int>,
  count: PolishCount,
  edit replies: List<List<Int>>,
) -> Int {
  require every _, offers in rules.offered {
    every offer in offers { offer.appeal >= 0.0 }
  }

  require every _, cost in rules.costs { cost.is_finite() }
  require rules.uncostable.is_empty()

  claim if is_valid(rules, old colony.best) { succeeds }

  colony.run_polished(
    rules,
    rounds,
    limit => (numbers.pop() else 0).floor_mod(limit),
    count,
    _ => replies.pop(),
  )
}

// The rules are only asked to add a piece that's in the last list of offers that they gave.
pub fn suggest_and_search(
  edit colony: Colony<Int>,
  rules: AnyRules<Int>,
  pieces: [Int],
  edit numbers: List<Int>,
  count: PolishCount,
  edit replies: List<List<Int>>,
) {
  claim before AnyRules<Int>.add(_, _, piece) {
    last AnyRules<Int>.offers returned offers and offers.any(offer => offer.piece == piece)
  }

  _ = colony.suggest(rules, pieces, 1)
  _ = colony.run_round(rules, _ => numbers.pop() else fail OutOfNumbers {})
  _ = colony.run_polished_round(
    rules,
    _ => numbers.pop() else fail OutOfNumbers {},
    count,
    _ => replies.pop(),
  )
}

pub data AskedOutOfRange {}

// Whatever the rules offer, the source is only ever asked for an n from 1 to 65,536.
pub fn search_with_small_source(
  edit colony: Colony<Int>,
  rules: AnyRules<Int>,
  rounds: Size,
  edit numbers: List<Int>,
) {
  claim never fails AskedOutOfRange {}

  colony.run(rules, rounds, limit => {
    if not (1 <= limit <= 65_536) { fail AskedOutOfRange {} }
    numbers.pop() else fail OutOfNumbers {}
  })
}

pub fn polished_search_with_small_source(
  edit colony: Colony<Int>,
  rules: AnyRules<Int>,
  rounds: Size,
  edit numbers: List<Int>,
  count: PolishCount,
  edit replies: List<List<Int>>,
) -> Int {
  claim never fails AskedOutOfRange {}

  colony.run_polished(
    rules,
    rounds,
    limit => {
      if not (1 <= limit <= 65_536) { fail AskedOutOfRange {} }
      numbers.pop() else fail OutOfNumbers {}
    },
    count,
    _ => replies.pop(),
  )
}

// A colony reads back just as it was saved, in either format.
pub proof fn reads_back(colony: Colony<Int>) {
  claim json.is_copy(json.try_decode<Colony<Int>>(json.encode(colony)), colony)
  claim json.is_copy(json.decode_strict<Colony<Int>>(json.encode(colony)) catch _ { none }, colony)
  claim bytes.is_copy(bytes.try_decode<Colony<Int>>(bytes.encode(colony)), colony)
}
