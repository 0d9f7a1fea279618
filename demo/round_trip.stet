// The rules for a van's round trip, and some places to visit.
import ant_colony { Offer, Rules }

pub data Stop { name: Text, east_km: F64, north_km: F64 }

pub fn distance(a: Stop, b: Stop) -> F64 { (a.east_km - b.east_km).hypot(a.north_km - b.north_km) }

// The van starts and ends at the first stop. A piece is a stop's position in the list.
pub data Deliveries { stops: List<Stop> }

const depot = 0

// A trip so far. `at` is none until the van has been put at the depot.
pub data Trip { at: Int? = none, unvisited: List<Int>, km: F64 = 0.0 }

pub Deliveries is Rules<Int> {
  fn start(self) -> Trip {
    Trip { unvisited: List.filled_by(@stops.size, stop => stop) }
  }

  // The depot is both the first piece and the last, so the roads to and from it are learned too.
  fn offers(self, trip: Trip) -> List<Offer<Int>> {
    here = trip.at else return [Offer { piece: depot }]
    if trip.unvisited.is_empty() and here != depot { return [Offer { piece: depot }] }

    // Nearer stops appeal more, and squaring makes that count for more.
    trip.unvisited.map(stop => {
      Offer { piece: stop, appeal: 1.0 / distance(@stops[here], @stops[stop]).powi(2) }
    })
  }

  fn add(self, edit trip: Trip, stop: Int) {
    if trip.at is some(here) { trip.km += distance(@stops[here], @stops[stop]) }
    trip.at = stop
    trip.unvisited.retain(other => other != stop)
  }

  fn cost(self, trip: Trip) -> F64? { trip.km }
}

const places = [
  ("Depot", 12.0, 10.0),
  ("Abbey", 2.0, 17.0),
  ("Bridge", 21.0, 4.0),
  ("Castle", 9.0, 21.0),
  ("Dairy", 25.0, 15.0),
  ("Elms", 4.0, 3.0),
  ("Ferry", 17.0, 19.0),
  ("Green", 14.0, 1.0),
  ("Harbor", 28.0, 7.0),
  ("Inn", 7.0, 11.0),
  ("Jetty", 23.0, 22.0),
  ("Kiln", 1.0, 9.0),
  ("Lodge", 18.0, 11.0),
  ("Mill", 9.0, 6.0),
  ("Nursery", 12.0, 15.0),
  ("Orchard", 20.0, 8.0),
]

pub fn sample_deliveries() -> Deliveries {
  Deliveries { stops: places.map(((name, east_km, north_km)) => Stop { name, east_km, north_km }) }
}
