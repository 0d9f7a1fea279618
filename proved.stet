// This file is only here for its proofs, and the package's users can't import it.
//
// Generic code is proved for the types that the package gives it. So this gives it rules that are
// read from tables, which can describe any finite problem, and any list of random numbers.
import bytes
import json
import ./ant_colony { Colony, Offer, Rules }

// Each partial answer has a number, and the empty one's is 0.
pub data AnyRules {
  offered: Map<Int, List<Offer<Int>>>,
  next: Map<(Int, Int), Int>,
  costs: Map<Int, F64>,
}

AnyRules is Rules<Int> {
  fn start(self) -> Int { 0 }
  fn offers(self, partial: Int) -> List<Offer<Int>> { @offered.get(partial) else [] }
  fn add(self, edit partial: Int, piece: Int) { partial = @next.get((partial, piece)) else partial }
  fn cost(self, partial: Int) -> F64? { @costs.get(partial) }
}

pub data OutOfNumbers {}

pub fn search(edit colony: Colony<Int>, rules: AnyRules, rounds: Size, edit numbers: List<Int>) {
  colony.run(rules, rounds, _ => numbers.pop() else fail OutOfNumbers {})
}

// A search is never refused if its appeals, costs and random numbers are all in range.
pub fn search_in_range(
  edit colony: Colony<Int>,
  rules: AnyRules,
  rounds: Size,
  edit numbers: List<Int>,
) {
  require every _, offers in rules.offered {
    every offer in offers { offer.appeal >= 0.0 }
  }

  require every _, cost in rules.costs { cost.is_finite() }

  claim succeeds

  colony.run(rules, rounds, limit => (numbers.pop() else 0).floor_mod(limit))
}

// A colony reads back just as it was saved, in either format.
pub proof fn reads_back(colony: Colony<Int>) {
  claim json.is_copy(json.try_decode<Colony<Int>>(json.encode(colony)), colony)
  claim bytes.is_copy(bytes.try_decode<Colony<Int>>(bytes.encode(colony)), colony)
}
