// A program that uses the package. It plans a van's round trip, saves the search partway through,
// resumes it, and shows what was learned.
import ant_colony { Colony, Settings }
import json
import random
import ./round_trip { Deliveries, sample_deliveries }

fn search(edit colony: Colony<Int>, deliveries: Deliveries, edit rng: random.Rng, rounds: Size) {
  for _ in 0..rounds {
    before = colony.best?.cost
    _ = colony.run_round(deliveries, n => rng.below(n))
    if colony.best is some(best) and best.cost != before {
      Console.print("Round {colony.rounds}: {best.cost.to_fixed(1)} km")
    }
  }
}

fn main() {
  deliveries = sample_deliveries()
  var rng = random.new(2), colony = Colony<Int>.new(Settings { pairing: :either_way })
  search(edit colony, deliveries, edit rng, 5)

  // This text could go in a file. Save `rng` too, if a later run has to repeat this one exactly.
  saved = json.encode(colony)

  // A plain `decode` would skip a misspelled name, and could lose the best trip.
  var resumed = json.decode_strict<Colony<Int>>(saved)
  Console.print("Saved and resumed after {resumed.rounds} rounds")
  search(edit resumed, deliveries, edit rng, 55)

  best = resumed.best else panic("these rules have no dead ends")
  Console.print("\nThe best trip, with the strength of each road:")
  for leg in 1..best.pieces.size {
    (from, to) = (best.pieces[leg - 1], best.pieces[leg])
    road = "{deliveries.stops[from].name} to {deliveries.stops[to].name}"
    Console.print("  {road.pad_end(20)}{resumed.strengths.get(:pairing(from, to)).to_fixed(3)}")
  }

  Console.print("  {"A road never used".pad_end(20)}{resumed.strengths.baseline.to_fixed(3)}")
}
