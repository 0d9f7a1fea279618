// Checks that a round's time goes with its offers and its strengths, under every pairing, however
// pieces come and go. A round with no pairings shows what the offers cost, and a lesson shows what
// the strengths do.
import ant_colony { Colony, Offer, Pairing, Rules, Settings }
import random
import ./timing { keeps_pace, time_of }

// They should take about as long. Going over all the chosen pieces for each offer takes from 10 to
// several hundred times as long.
const max_slowdown = 8

// An answer is built in stretches, each of which offers its pieces in one of these ways.
table Stretch | steps: Int {
  // Many pieces that are only offered at that step.
  slots       | 200
  // Pieces that are offered every tenth step, until they're taken.
  rota        | 200
  // The same two pieces each time.
  filler      | 20_000
  // The first of those, beside a new piece that has no appeal.
  decoys      | 5000
}

data Problem { stretches: List<Stretch> }
data Progress { stretch: Int = 0, step: Int = 0, taken: Set<(Int, Int)> = Set() }

Problem is Rules<(Int, Int)> {
  fn start(self) -> Progress { Progress {} }

  fn offers(self, progress: Progress) -> List<Offer<(Int, Int)>> {
    stretch = @stretches.get(progress.stretch) else return []
    step = progress.step
    match stretch {
      :slots => List.filled_by(50, job => Offer<(Int, Int)> { piece: (step, job) })
      :rota => List
        .filled_by(50, job => Offer<(Int, Int)> { piece: (step % 10, job + 50) })
        .filter(offer => not progress.taken.has(offer.piece))
      :filler => [Offer { piece: (0, -1) }, Offer { piece: (1, -1) }]
      :decoys => [Offer { piece: (0, -1) }, Offer { piece: (step, -2), appeal: 0.0 }]
    }
  }

  fn add(self, edit progress: Progress, piece: (Int, Int)) {
    progress.taken.add(piece)
    progress.step += 1
    if progress.step == @stretches[progress.stretch].steps {
      progress.stretch += 1
      progress.step = 0
    }
  }

  fn cost(self, _progress: Progress) -> F64? { 0.0 }
}

fn time_round(colony: Colony<(Int, Int)>, problem: Problem) -> Duration {
  var rng = random.new(2)
  time_of(colony, tried => tried.run(problem, 1, n => rng.below(n)))
}

fn is_in_time(problem: Problem, pairing: Pairing) -> Bool {
  var rng = random.new(1), colony = Colony<(Int, Int)>.new(Settings { ants: 5, pairing })
  unpaired = Colony<(Int, Int)>.new(Settings { ants: 5, pairing: :unpaired })
  for round in 1..=2 {
    before = copy colony
    colony.run(problem, 1, n => rng.below(n))
    best = colony.best else panic("there are no dead ends")
    is_quick = keeps_pace(
      "{problem.stretches}, {pairing}: round {round}",
      max_slowdown,
      () => time_round(before, problem),
      () => time_round(unpaired, problem)
        + time_of(colony, tried => { _ = tried.suggest(problem, best.pieces, 1) }),
    )

    if not is_quick { return false }
  }

  true
}

fn main() -> u8 {
  var code: u8 = 0
  for first in Stretch.all {
    for second in Stretch.all {
      problem = Problem { stretches: if first == second { [first] } else { [first, second] } }
      for pairing in Pairing.all {
        if not is_in_time(problem, pairing) { code = 1 }
      }
    }
  }

  code
}
