// Checks that giving jobs to slots takes about as long whether or not a piece holds its slot. There
// are as many offers and strengths either way.
import ant_colony { Colony, Settings }
import random
import /tests/helpers/jobs { Jobs }

const slot_count = 400
const max_slowdown = 4

// Times rounds 1 and 2, and lowers `fastest` wherever they beat it.
fn time_rounds(jobs: Jobs, edit fastest: [Duration; 2]) {
  var rng = random.new(1), colony = Colony<(Int, Int)>.new(Settings { pairing: :together })
  for edit time in fastest {
    started = Clock.monotonic()
    colony.run(jobs, 1, n => rng.below(n))
    time = min(time, Clock.monotonic() - started)
  }
}

fn main() -> u8 {
  // Each gets a few tries, by turns, so that a busy machine doesn't fail the check.
  var named = [24h; 2], unnamed = [24h; 2], code: u8 = 0
  for _ in 0..3 {
    time_rounds(Jobs { count: slot_count, names_slots: true }, edit named)
    time_rounds(Jobs { count: slot_count, names_slots: false }, edit unnamed)
  }

  for at in 0..2 {
    Console.print("Round {at + 1}: (slot, job) took {named[at]}, and (0, job) took {unnamed[at]}")
    if named[at] > unnamed[at] * max_slowdown { code = 1 }
  }

  code
}
