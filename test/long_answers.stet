// Checks that a round's time goes with the number of offers, and not with the square of an answer's
// length. One long answer has to take about as long as many short ones with as many offers in all.
import ant_colony { Colony, Offer, Pairing, Rules, Settings }
import random
import ./timing { keeps_pace, time_of }

const short_length = 50
const long_length = 8000

// They should take the same time. Work that's quadratic makes the long one about 100 times slower.
const max_slowdown = 10

// Fills a crate with `length` pieces, each of any of four kinds.
data Crate { length: Size, is_dead_end: Bool }

Crate is Rules<Int> {
  fn start(self) -> Int { 0 }

  fn offers(self, packed: Int) -> List<Offer<Int>> {
    if packed == @length { return [] }
    List.filled_by(4, piece => Offer<Int> { piece })
  }

  fn add(self, edit packed: Int, _piece: Int) { packed += 1 }
  fn cost(self, _packed: Int) -> F64? {
    if @is_dead_end { none } else { 0.0 }
  }
}

// Times as many searches as it takes for their crates to add up to a long one.
fn time_searches(crate: Crate, settings: Settings) -> Duration {
  var rng = random.new(1)
  time_of(Colony<Int>.new(settings), colony => {
    for _ in 0..long_length / crate.length {
      colony = Colony<Int>.new(settings)
      colony.run(crate, 2, n => rng.below(n))
    }
  })
}

fn is_in_time(settings: Settings, is_dead_end: Bool) -> Bool {
  keeps_pace(
    "{settings}: a long {if is_dead_end { "dead end" } else { "answer" }}",
    max_slowdown,
    () => time_searches(Crate { length: long_length, is_dead_end }, settings),
    () => time_searches(Crate { length: short_length, is_dead_end }, settings),
  )
}

// At a rate of 1, the first round takes each strength to a limit, and the second has to weigh it.
const limits = [
  Settings {},
  Settings { rate: 1.0, floor: 1e-200 },
  Settings { rate: 1.0, floor: 5e-324, ceiling: F64.max_value() },
  Settings { floor: 1.0, ceiling: 1.0 },
]

fn main() -> u8 {
  var code: u8 = 0
  for limit in limits {
    for pairing in Pairing.all {
      for is_dead_end in [false, true] {
        if not is_in_time(Settings { ..limit, ants: 1, pairing }, is_dead_end) { code = 1 }
      }
    }
  }

  code
}
