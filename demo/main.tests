import ant_colony { Pairing }
import system { FakeLog, FakeStdout }

// An exhaustive search finds no trip shorter than 107.7 km. About three seeds in five find that
// one, and the demo's is among them.
test "the demo finds the shortest trip" {
  var stdout = FakeStdout.new()
  code = with Console = edit stdout, Log = FakeLog.new() { main() }
  expect code == 0
  expect stdout.out.utf8_lossy().contains(": 107.7 km\n\nThe best trip")
  expect stdout.out.utf8_lossy().contains("Saved and resumed after 5 rounds")
}

fn deliveries() -> Deliveries {
  Deliveries { stops: places.map(((name, east_km, north_km)) => Stop { name, east_km, north_km }) }
}

// These were recorded before there was polishing.
test "a seed finds what it always has" {
  pairing = each(Pairing.all)
  trip: List<Int> = match pairing {
    :in_order => [0, 9, 13, 5, 1, 3, 12, 14, 6, 10, 4, 8, 15, 2, 7, 11, 0]
    :either_way => [0, 9, 13, 12, 15, 2, 8, 10, 4, 6, 5, 11, 1, 3, 14, 7, 0]
    :together | :unpaired => [0, 12, 4, 8, 2, 7, 13, 11, 9, 14, 10, 6, 3, 1, 5, 15, 0]
  }

  var rng = random.new(7), colony = Colony<Int>.new(Settings { ants: 2, pairing })
  colony.run(deliveries(), 10, n => rng.below(n))
  expect colony.best?.pieces == trip and rng.below(1_000_000) == 94_421
}
