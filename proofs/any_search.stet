// Just for proved.stet: stand-ins for all that a user can supply.
import /ant_colony { Answer, Colony, Offer, PolishCount, Rules }

// Rules that are read from tables, which can describe any finite problem. Each partial answer has a
// number, and the empty one's is 0.
pub data AnyRules<Piece: Key + Copy + Owned> {
  offered: Map<Int, List<Offer<Piece>>>,
  next: Map<(Int, Piece), Int>,
  costs: Map<Int, F64>,

  // The answers for which `cost` fails.
  uncostable: Set<Int>,
}

pub data CostFailed {}

pub AnyRules<Piece: Key + Copy + Owned> is Rules<Piece> {
  fn start(self) -> Int { 0 }
  fn offers(self, partial: Int) -> List<Offer<Piece>> { @offered.get(partial) else [] }

  fn add(self, edit partial: Int, piece: Piece) {
    partial = @next.get((partial, piece)) else partial
  }

  fn cost(self, partial: Int) -> F64? fails CostFailed {
    if @uncostable.has(partial) { fail CostFailed {} }
    @costs.get(partial)
  }
}

// A run of either kind. It's a polished one if it has a count.
pub data AnyRun { rounds: Size, count: PolishCount? }

pub fn AnyRun.make<Piece: Key + Copy + Owned, E>(
  self,
  edit colony: Colony<Piece>,
  rules: AnyRules<Piece>,
  random_below: fn(Int) -> Int fails E,
  polisher: fn(Answer<Piece>) -> List<Piece>? fails E,
) {
  if @count is some(count) {
    _ = colony.run_polished(rules, @rounds, random_below, count, polisher)
  } else {
    colony.run(rules, @rounds, random_below)
  }
}

pub data RanOut {}

// Lets a closure give any numbers or polished answers, and fail at any point.
pub fn next<T>(edit given: List<T>) -> T { given.pop() else fail RanOut {} }
