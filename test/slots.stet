// Checks that giving jobs to slots takes about as long whether or not a piece holds its slot. There
// are as many offers and strengths either way.
import ant_colony { Colony, Settings }
import random
import /tests/helpers/jobs { Jobs }
import ./timing { keeps_pace, time_of }

const slot_count = 400
const max_slowdown = 4

// Times one round of a search. The first is 1.
fn time_round(round: Int, names_slots: Bool) -> Duration {
  jobs = Jobs { count: slot_count, names_slots }
  var rng = random.new(1), colony = Colony<(Int, Int)>.new(Settings { pairing: :together })
  colony.run(jobs, round - 1, n => rng.below(n))
  time_of(colony, tried => tried.run(jobs, 1, n => rng.below(n)))
}

fn main() -> u8 {
  var code: u8 = 0
  for round in 1..=2 {
    is_quick = keeps_pace(
      "With pieces of (slot, job), round {round}",
      max_slowdown,
      () => time_round(round, true),
      () => time_round(round, false),
    )

    if not is_quick { code = 1 }
  }

  code
}
