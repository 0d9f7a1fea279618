// This file is only here for its proofs, and the package's users can't import it.
//
// Generic code is proved for the types that the package gives it. So this gives it rules that are
// read from tables, which can describe any finite problem, and any list of random numbers.
import bytes
import json
import ./ant_colony { Colony, Offer, Rules, is_valid }

// Each partial answer has a number, and the empty one's is 0.
pub data AnyRules<Piece: Key + Copy + Owned> {
  offered: Map<Int, List<Offer<Piece>>>,
  next: Map<(Int, Piece), Int>,
  costs: Map<Int, F64>,

  // The answers for which `cost` fails.
  uncostable: Set<Int>,
}

pub data CostFailed {}

AnyRules<Piece: Key + Copy + Owned> is Rules<Piece> {
  fn start(self) -> Int { 0 }
  fn offers(self, partial: Int) -> List<Offer<Piece>> { @offered.get(partial) else [] }

  fn add(self, edit partial: Int, piece: Piece) {
    partial = @next.get((partial, piece)) else partial
  }

  fn cost(self, partial: Int) -> F64? fails CostFailed {
    if @uncostable.has(partial) { fail CostFailed {} }
    @costs.get(partial)
  }
}

pub data OutOfNumbers {}

pub fn search(
  edit colony: Colony<Int>,
  rules: AnyRules<Int>,
  rounds: Size,
  edit numbers: List<Int>,
) {
  colony.run(rules, rounds, _ => numbers.pop() else fail OutOfNumbers {})
}

pub data Record { name: Text, place: (Int, Int) }

pub fn search_records(
  edit colony: Colony<Record>,
  rules: AnyRules<Record>,
  rounds: Size,
  edit numbers: List<Int>,
) {
  colony.run(rules, rounds, _ => numbers.pop() else fail OutOfNumbers {})
}

// A search is never refused if its appeals, costs and random numbers are all in range, and the
// rules agree with any best answer that it starts with.
pub fn search_in_range(
  edit colony: Colony<Int>,
  rules: AnyRules<Int>,
  rounds: Size,
  edit numbers: List<Int>,
) {
  require every _, offers in rules.offered {
    every offer in offers { offer.appeal >= 0.0 }
  }

  require every _, cost in rules.costs { cost.is_finite() }
  require rules.uncostable.is_empty()

  claim if is_valid(rules, old colony.best) { succeeds }

  colony.run(rules, rounds, limit => (numbers.pop() else 0).floor_mod(limit))
}

pub data AskedOutOfRange {}

// Whatever the rules offer, the source is only ever asked for an n from 1 to 65,536.
pub fn search_with_small_source(
  edit colony: Colony<Int>,
  rules: AnyRules<Int>,
  rounds: Size,
  edit numbers: List<Int>,
) {
  claim never fails AskedOutOfRange {}

  colony.run(rules, rounds, limit => {
    if not (1 <= limit <= 65_536) { fail AskedOutOfRange {} }
    numbers.pop() else fail OutOfNumbers {}
  })
}

// A colony reads back just as it was saved, in either format.
pub proof fn reads_back(colony: Colony<Int>) {
  claim json.is_copy(json.try_decode<Colony<Int>>(json.encode(colony)), colony)
  claim bytes.is_copy(bytes.try_decode<Colony<Int>>(bytes.encode(colony)), colony)
}
