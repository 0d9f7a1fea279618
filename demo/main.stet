// A program that uses the package. It plans a van's round trip, saves the search partway through,
// resumes it, and shows what was learned.
import ant_colony { Colony, Offer, Rules, Settings }
import json
import random

data Stop { name: Text, east_km: F64, north_km: F64 }

fn distance(a: Stop, b: Stop) -> F64 { (a.east_km - b.east_km).hypot(a.north_km - b.north_km) }

// The van starts and ends at the first stop. A piece is a stop's position in the list.
data Deliveries { stops: List<Stop> }

const depot = 0

// A trip so far. `at` is none until the van has been put at the depot.
data Trip { at: Int? = none, unvisited: List<Int>, km: F64 = 0.0 }

Deliveries is Rules<Int> {
  fn start(self) -> Trip {
    Trip { unvisited: List.filled_by(@stops.size, stop => stop) }
  }

  // The depot is both the first piece and the last, so the roads to and from it are learned too.
  fn offers(self, trip: Trip) -> List<Offer<Int>> {
    here = trip.at else return [Offer { piece: depot }]
    if trip.unvisited.is_empty() and here != depot { return [Offer { piece: depot }] }

    // Nearer stops appeal more, and squaring makes that count for more.
    trip.unvisited.map(stop => {
      Offer { piece: stop, appeal: 1.0 / distance(@stops[here], @stops[stop]).powi(2) }
    })
  }

  fn add(self, edit trip: Trip, stop: Int) {
    if trip.at is some(here) { trip.km += distance(@stops[here], @stops[stop]) }
    trip.at = stop
    trip.unvisited.retain(other => other != stop)
  }

  fn cost(self, trip: Trip) -> F64? { trip.km }
}

const places = [
  ("Depot", 12.0, 10.0),
  ("Abbey", 2.0, 17.0),
  ("Bridge", 21.0, 4.0),
  ("Castle", 9.0, 21.0),
  ("Dairy", 25.0, 15.0),
  ("Elms", 4.0, 3.0),
  ("Ferry", 17.0, 19.0),
  ("Green", 14.0, 1.0),
  ("Harbor", 28.0, 7.0),
  ("Inn", 7.0, 11.0),
  ("Jetty", 23.0, 22.0),
  ("Kiln", 1.0, 9.0),
  ("Lodge", 18.0, 11.0),
  ("Mill", 9.0, 6.0),
  ("Nursery", 12.0, 15.0),
  ("Orchard", 20.0, 8.0),
]

fn search(edit colony: Colony<Int>, deliveries: Deliveries, edit rng: random.Rng, rounds: Size) {
  for _ in 0..rounds {
    before = colony.best?.cost
    _ = colony.run_round(deliveries, n => rng.below(n))
    if colony.best is some(best) and best.cost != before {
      Console.print("Round {colony.rounds}: {best.cost.to_fixed(1)} km")
    }
  }
}

fn main() {
  deliveries = Deliveries {
    stops: places.map(((name, east_km, north_km)) => Stop { name, east_km, north_km }),
  }

  var rng = random.new(2), colony = Colony<Int>.new(Settings { pairing: :either_way })
  search(edit colony, deliveries, edit rng, 5)

  // This text could go in a file. Save `rng` too, if a later run has to repeat this one exactly.
  saved = json.encode(colony)

  // A plain `decode` would skip a misspelled name, and could lose the best trip.
  var resumed = json.decode_strict<Colony<Int>>(saved)
  Console.print("Saved and resumed after {resumed.rounds} rounds")
  search(edit resumed, deliveries, edit rng, 55)

  best = resumed.best else panic("these rules have no dead ends")
  Console.print("\nThe best trip, with the strength of each road:")
  for leg in 1..best.pieces.size {
    (from, to) = (best.pieces[leg - 1], best.pieces[leg])
    road = "{deliveries.stops[from].name} to {deliveries.stops[to].name}"
    Console.print("  {road.pad_end(20)}{resumed.strengths.get(:pairing(from, to)).to_fixed(3)}")
  }

  Console.print("  {"A road never used".pad_end(20)}{resumed.strengths.baseline.to_fixed(3)}")
}
