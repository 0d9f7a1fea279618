// Searching for the demo's round trip.
import ant_colony { Answer, Colony }
import random
import /demo/round_trip { Stop, distance, sample_deliveries }

// Runs more rounds of the round trip, and returns how many random numbers they took.
pub fn numbers_taken(edit colony: Colony<Int>, edit rng: random.Rng, rounds: Size) -> Int {
  var taken = 0
  colony.run(sample_deliveries(), rounds, n => {
    taken += 1
    rng.below(n)
  })

  taken
}

// Reverses the first stretch of the trip where that makes it shorter.
pub fn uncross(stops: [Stop], answer: Answer<Int>) -> List<Int>? {
  trip = answer.pieces.map(stop => stops[stop])
  for from in 1..trip.size {
    for to in from + 2..trip.size {
      now = distance(trip[from - 1], trip[from]) + distance(trip[to - 1], trip[to])
      if distance(trip[from - 1], trip[to - 1]) + distance(trip[from], trip[to]) < now {
        var pieces = copy answer.pieces
        pieces[from..to].reverse()
        return pieces
      }
    }
  }

  none
}
