import ant_colony { Answer, Pairing }
import system { FakeLog, FakeStdout }

// An exhaustive search finds no trip shorter than 107.7 km. About three seeds in five find that
// one, and the demo's is among them.
test "the demo finds the shortest trip" {
  var stdout = FakeStdout.new()
  code = with Console = edit stdout, Log = FakeLog.new() { main() }
  expect code == 0
  expect stdout.out.utf8_lossy().contains(": 107.7 km\n\nThe best trip")
  expect stdout.out.utf8_lossy().contains("Saved and resumed after 5 rounds")
}

fn deliveries() -> Deliveries {
  Deliveries { stops: places.map(((name, east_km, north_km)) => Stop { name, east_km, north_km }) }
}

// These were recorded before there was polishing.
test "a seed finds what it always has" {
  pairing = each(Pairing.all)
  trip: List<Int> = match pairing {
    :in_order => [0, 9, 13, 5, 1, 3, 12, 14, 6, 10, 4, 8, 15, 2, 7, 11, 0]
    :either_way => [0, 9, 13, 12, 15, 2, 8, 10, 4, 6, 5, 11, 1, 3, 14, 7, 0]
    :together | :unpaired => [0, 12, 4, 8, 2, 7, 13, 11, 9, 14, 10, 6, 3, 1, 5, 15, 0]
  }

  var rng = random.new(7), colony = Colony<Int>.new(Settings { ants: 2, pairing })
  colony.run(deliveries(), 10, n => rng.below(n))
  expect colony.best?.pieces == trip and rng.below(1_000_000) == 94_421
}

// Runs more rounds of the round trip, and returns how many random numbers they took.
fn numbers_taken(edit colony: Colony<Int>, edit rng: random.Rng, rounds: Size) -> Int {
  var taken = 0
  colony.run(deliveries(), rounds, n => {
    taken += 1
    rng.below(n)
  })

  taken
}

test "changing the settings to what they are leaves the search as it was" {
  settings = Settings { pairing: each(Pairing.all) }
  var rng = random.new(2), plain = Colony<Int>.new(settings)
  taken = numbers_taken(edit plain, edit rng, 30)

  var same_rng = random.new(2), colony = Colony<Int>.new(settings)
  taken_before = numbers_taken(edit colony, edit same_rng, 10)
  colony.change_settings(settings.ants, settings.rate, settings.floor, settings.ceiling)
  taken_after = numbers_taken(edit colony, edit same_rng, 20)
  expect json.encode(colony) == json.encode(plain) and taken_before + taken_after == taken
}

type Meddling = nothing | same | cut_short

test "a polisher that never does better leaves the search as it was" {
  settings = Settings { pairing: each(Pairing.all) }
  var rng = random.new(2), plain = Colony<Int>.new(settings), taken = 0
  plain.run(deliveries(), 30, n => {
    taken += 1
    rng.below(n)
  })

  meddling = each(Meddling.all)
  var same_rng = random.new(2), colony = Colony<Int>.new(settings), also_taken = 0, calls = 0
  dropped = colony.run_polished(
    deliveries(),
    30,
    n => {
      also_taken += 1
      same_rng.below(n)
    },
    5,
    answer => {
      calls += 1
      match meddling {
        :nothing => none
        :same => answer.pieces
        :cut_short => copy answer.pieces[..answer.pieces.size - 1]
      }
    },
  )

  expect json.encode(colony) == json.encode(plain) and also_taken == taken
  expect 30 < calls <= 150 and dropped == if meddling is :cut_short { calls } else { 0 }
}

// Reverses the first stretch of the trip where that makes it shorter.
fn uncross(stops: [Stop], answer: Answer<Int>) -> List<Int>? {
  trip = answer.pieces.map(stop => stops[stop])
  for from in 1..trip.size {
    for to in from + 2..trip.size {
      now = distance(trip[from - 1], trip[from]) + distance(trip[to - 1], trip[to])
      if distance(trip[from - 1], trip[to - 1]) + distance(trip[from], trip[to]) < now {
        var pieces = copy answer.pieces
        pieces[from..to].reverse()
        return pieces
      }
    }
  }

  none
}

test "a polished search that's saved and resumed matches an unbroken one" {
  rules = deliveries()
  settings = Settings { ants: 3, pairing: each(Pairing.all) }
  var rng = random.new(2), unbroken = Colony<Int>.new(settings)
  expect unbroken.run_polished(rules, 10, n => rng.below(n), 2, trip => uncross(rules.stops, trip))
    == 0

  var same_rng = random.new(2), resumed = Colony<Int>.new(settings), improved = 0
  for _ in 0..10 {
    resumed = json.decode<Colony<Int>>(json.encode(resumed))
    round = resumed.run_polished_round(
      rules,
      n => same_rng.below(n),
      2,
      trip => uncross(rules.stops, trip),
    )
    if round.is_polished { improved += 1 }
  }

  expect json.encode(resumed) == json.encode(unbroken) and improved > 0
}
