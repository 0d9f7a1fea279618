// Ant colony optimization, for problems where it's easy to build a valid answer piece by piece.
//
// Give a type of yours a line for Rules, and pass it to a Colony's `run`. Each round builds many
// answers, strengthens the choices in the best of them, and lets the rest fade.
//
// The words that this file's claims use are defined in promises.stet.

pub module

import bytes { Bytes }
import json { Json }
import ./ant
import ./lottery
import ./pairing_sums { IndexedStrengths }
import ./promises {
  has_same_settings, is_after_a_round, is_after_a_run, is_just_what_ants_found, is_no_worse,
  is_no_worse_than_polished, is_valid, keeps_round, keeps_the_better, reports_its_ants,
  reports_its_polishing,
}
import ./rules { allows, check_best, judge }
import ./saved_settings
import ./settings
import ./shortlist { Shortlist }
import ./strengths { has_learned }

pub trait Rules<Piece> = rules.Rules<Piece>
pub type Offer<Piece> = rules.Offer<Piece>
pub type Answer<Piece> = rules.Answer<Piece>
pub type BadRules = rules.BadRules
pub type Disagreement = rules.Disagreement
pub type BadAnswer = rules.BadAnswer
pub type BadRandomNumber = lottery.BadRandomNumber

pub type Settings = settings.Settings
pub type BadSettings = settings.BadSettings
pub type Pairing = settings.Pairing
pub type AntCount = settings.AntCount
pub type PolishCount = shortlist.PolishCount
pub type Rate = settings.Rate
pub type Strength = settings.Strength

pub type Choice<Piece> = strengths.Choice<Piece>
pub type Strengths<Piece: Key + Copy + Owned> = strengths.Strengths<Piece>

// Use it as `Settings`. It's only listed because the public field `strengths.settings` has this
// type.
pub type WholeSettings = saved_settings.WholeSettings

// The whole state of a search, apart from its random numbers.
pub type Colony<Piece: Key + Copy + Owned> {
  pub readonly strengths: Strengths<Piece>,

  // The cheapest answer so far, or none if there hasn't been one. Of several that tie, it's the
  // first.
  pub readonly best: Answer<Piece>? = none,

  // It has no default, so that a save that has lost it is refused.
  pub readonly rounds: Size,
}
  // The best cost never rises.
  claim every pub method { is_no_worse(@best, old @best) }
  claim every pub method except [change_settings] { has_same_settings(self, old self) }

  // A failure changes nothing, though a run keeps the rounds before it.
  claim every pub method except [run, run_polished] {
    if fails { identical(self, old self) }
  }

// A colony can be saved in either format if its pieces can. Reading one tests its strengths.
pub Colony<Piece: Json> is Json
pub Colony<Piece: Bytes<For>> is Bytes

// What happened in one round. `best` is none if all of its ants reached dead ends.
pub data Round<Piece> {
  best: Answer<Piece>? = none,
  dead_ends: Size = 0,

  // Whether `best` came from the polisher.
  is_polished: Bool = false,

  // Why each polished answer that the rules don't allow was dropped, in order.
  dropped: List<BadAnswer> = [],
}

// What came of a suggestion.
pub data Suggestion { cost: F64, is_new_best: Bool }

pub fn Colony.new(settings: Settings = Settings {}) -> Colony<Piece> {
  claim result.best is none and result.rounds == 0 and result.strengths.learned.is_empty()
  claim identical(result.strengths.settings, settings)

  Colony { strengths: Strengths.new(settings), rounds: 0 }
}

// Returns a new colony with this one's settings and strengths, but no best answer and no rounds.
// Use it to go on under changed rules, and raise its floor to a tenth of its ceiling. Otherwise it
// hardly tries new pieces, or those that it has learned to avoid. On a large problem, lower the
// floor again after some rounds, since so high a floor makes answers much worse.
pub fn Colony.restarted(self) -> Colony<Piece> {
  claim result.best is none and result.rounds == 0 and identical(result.strengths, @strengths)

  Colony { strengths: copy @strengths, rounds: 0 }
}

// Changes the settings that you name, as in `change_settings(floor: 0.0001)`. A strength that's
// outside the new limits moves to the nearer one, and all else is kept. If the settings that result
// are out of range, it fails with the first that's wrong, and changes nothing.
pub fn Colony.change_settings(
  edit self,
  ants: Int? = none,
  rate: F64? = none,
  floor: F64? = none,
  ceiling: F64? = none,
) fails BadSettings {
  spec new_ants = ants else old @strengths.settings.ants
  spec new_rate = rate else old @strengths.settings.rate
  spec new_floor = floor else old @strengths.settings.floor
  spec new_ceiling = ceiling else old @strengths.settings.ceiling

  claim identical(@best, old @best) and @rounds == old @rounds

  // It's accepted just when a new colony could have the settings that result.
  claim succeeds
    == (new_ants >= 1 and 0.0 < new_rate <= 1.0 and 0.0 < new_floor <= new_ceiling < F64.infinity())

  // Just the settings that are named change.
  claim if succeeds { @strengths.settings.ants == new_ants }
  claim if succeeds { @strengths.settings.rate == new_rate }
  claim if succeeds { @strengths.settings.floor == new_floor }
  claim if succeeds { @strengths.settings.ceiling == new_ceiling }
  claim @strengths.settings.pairing == old @strengths.settings.pairing

  // A strength only moves as far as the new limits force it to.
  claim every choice: Choice<Piece> {
    was = (old @strengths).get(choice)
    @strengths.get(choice) == min(max(was, @strengths.settings.floor), @strengths.settings.ceiling)
  }

  // What was learned is never turned upside down.
  claim every a: Choice<Piece> {
    every b: Choice<Piece> {
      if (old @strengths).get(a) <= (old @strengths).get(b) {
        @strengths.get(a) <= @strengths.get(b)
      }
    }
  }

  claim if @strengths.settings == old @strengths.settings { identical(self, old self) }

  current = @strengths.settings
  @strengths.change_settings(
    Settings.checked(
      ants else current.ants,
      rate else current.rate,
      floor else current.floor,
      ceiling else current.ceiling,
      current.pairing,
    )
  )
}

// Offers the colony an answer of your own, which becomes `best` if it's cheaper. Either way, each
// lesson moves the strengths as a round would whose best was this answer. It fails with `BadAnswer`
// if the rules don't allow the pieces, or as a round does if they disagree with `best`, and then
// changes nothing.
pub fn Colony.suggest<Piece: Key + Copy + Owned, R: Rules<Piece>>(
  edit self,
  rules: R,
  pieces: [Piece],
  lessons: Size,
) -> Suggestion fails BadAnswer | BadRules | R.Failure {
  claim @rounds == old @rounds

  // It's accepted just when the rules agree with the old best and allow the pieces.
  claim if succeeds {
    is_valid(rules, old @best) and allows(rules, pieces, result.cost)
  }

  claim if fails and is_valid(rules, old @best) {
    every cost: F64 { not (cost.is_finite() and allows(rules, pieces, cost)) }
  }

  claim if succeeds {
    suggested = Answer<Piece> { pieces, cost: result.cost }
    keeps_the_better(old @best, suggested, @best)
      and result.is_new_best == not is_no_worse(old @best, suggested)
  }

  claim if succeeds { is_valid(rules, @best) }
  claim if succeeds { has_learned(old @strengths, pieces, lessons, @strengths) }

  if @best is some(best) { check_best(rules, best) }

  answer = match judge(rules, pieces) {
    :allowed(cost) => Answer<Piece> { pieces, cost }
    :refused(flaw) => fail flaw
  }

  for _ in 0..lessons { @strengths.learn_from(pieces) }

  suggestion = Suggestion { cost: answer.cost, is_new_best: beats(answer, @best) }
  if suggestion.is_new_best { @best = answer }
  suggestion
}

// Runs this many more rounds. `random_below(n)` has to give a number in 0..n, as `rng.below` does.
// n is never above 65,536. If a round fails, those before it are kept.
pub fn Colony.run<Piece: Key + Copy + Owned, R: Rules<Piece>, E>(
  edit self,
  rules: R,
  rounds: Size,
  random_below: fn(Int) -> Int fails E,
) fails BadRules | BadRandomNumber | R.Failure | E {
  claim if succeeds { @rounds == old @rounds + rounds }
  claim is_after_a_run(rules, old self, self)

  // It counts and keeps each round that succeeds, and fails with the first that doesn't.
  claim @rounds
    == old @rounds + Colony<Piece>.run_round.calls.count(call => call.result is not none)
  claim every Colony<Piece>.run_round(left) returned round { keeps_round(self, left, round) }
  claim before Colony<Piece>.run_round(colony) {
    has_same_settings(colony, old self) and Colony<Piece>.run_round never failed
  }

  claim fails == (Colony<Piece>.run_round failed _)

  for _ in 0..rounds { _ = @run_round(rules, random_below) }
}

// Runs one round, for a caller that shows progress or decides when to stop. It fails with
// `:stale_best` if the rules disagree with `best`. A round that fails changes nothing.
pub fn Colony.run_round<Piece: Key + Copy + Owned, R: Rules<Piece>, E>(
  edit self,
  rules: R,
  random_below: fn(Int) -> Int fails E,
) -> Round<Piece> fails BadRules | BadRandomNumber | R.Failure | E {
  // A stale best is refused first, and each ant runs under these rules and the colony's strengths.
  claim if not is_valid(rules, old @best) { fails and ant.build<Piece, R> never called }
  claim before ant.build<Piece, R>(its_rules, indexed) {
    identical(its_rules, rules) and identical(indexed.strengths, old @strengths)
  }

  claim if succeeds { reports_its_ants<Piece, R>(result, @strengths.settings.ants) }
  claim if succeeds { is_after_a_round(rules, old self, result, self) }
  claim if succeeds {
    is_just_what_ants_found<Piece, R>(result, @strengths.settings.ants)
  }

  round = @send_ants(rules, random_below, _ => {})
  @end_round(round.best)
  round
}

// Runs this many more rounds as `run_polished_round` does, and returns how many polished answers
// were dropped in all. If a round fails, those before it are kept.
pub fn Colony.run_polished<Piece: Key + Copy + Owned, R: Rules<Piece>, E>(
  edit self,
  rules: R,
  rounds: Size,
  random_below: fn(Int) -> Int fails E,
  count: PolishCount,
  polisher: fn(Answer<Piece>) -> List<Piece>? fails E,
) -> Int fails BadRules | BadRandomNumber | R.Failure | E {
  claim if succeeds { @rounds == old @rounds + rounds }
  claim is_after_a_run(rules, old self, self)

  // It counts and keeps each round that succeeds, and fails with the first that doesn't.
  claim @rounds
    == old @rounds + Colony<Piece>.run_polished_round.calls.count(call => call.result is not none)
  claim every Colony<Piece>.run_polished_round(left) returned round {
    keeps_round(self, left, round)
  }

  claim before Colony<Piece>.run_polished_round(colony) {
    has_same_settings(colony, old self) and Colony<Piece>.run_polished_round never failed
  }

  claim fails == (Colony<Piece>.run_polished_round failed _)

  // Every round gets the same count, and all that they drop is counted.
  claim before Colony<Piece>.run_polished_round(count: its_count) { its_count == count }
  claim if succeeds {
    result == Colony<Piece>.run_polished_round.calls.sum(call => call.result?.dropped.size else 0)
  }

  var dropped = 0
  for _ in 0..rounds {
    dropped += @run_polished_round(rules, random_below, count, polisher).dropped.size
  }

  dropped
}

// Runs one round, and then gives `count` of its ants' cheapest different answers to `polisher`,
// the cheapest first. That returns other pieces to try, or none. The round learns from the cheapest
// answer of all, and drops any that the rules don't allow. A round that fails changes nothing.
pub fn Colony.run_polished_round<Piece: Key + Copy + Owned, R: Rules<Piece>, E>(
  edit self,
  rules: R,
  random_below: fn(Int) -> Int fails E,
  count: PolishCount,
  polisher: fn(Answer<Piece>) -> List<Piece>? fails E,
) -> Round<Piece> fails BadRules | BadRandomNumber | R.Failure | E {
  // A stale best is refused first, and each ant runs under these rules and the colony's strengths.
  claim if not is_valid(rules, old @best) { fails and ant.build<Piece, R> never called }
  claim before ant.build<Piece, R>(its_rules, indexed) {
    identical(its_rules, rules) and identical(indexed.strengths, old @strengths)
  }

  claim if succeeds { reports_its_ants<Piece, R>(result, @strengths.settings.ants) }
  claim if succeeds { is_after_a_round(rules, old self, result, self) }

  // The polisher waits for all the ants, never gets a dead end, and its failure isn't hidden.
  claim before polish<Piece>(answer) {
    ant.build<Piece, R>.calls.size == (old @strengths).settings.ants and is_valid(rules, answer)
  }

  claim polish<Piece>.calls.size <= count
  claim if succeeds {
    polish<Piece> never failed and reports_its_polishing(rules, result)
  }

  var candidates = Shortlist<Piece>.new(count)
  var round = @send_ants(rules, random_below, answer => {
    invariant candidates.count == count
    invariant every kept in candidates.answers { is_valid(rules, kept) }

    candidates.add(answer)
  })

  for done, answer in candidates.cheapest_first() {
    invariant polish<Piece>.calls.size == done
    invariant reports_its_ants<Piece, R>(round, @strengths.settings.ants)
    invariant is_no_worse_than_polished(rules, round.best)

    pieces = polish(answer, polisher) else continue
    match judge(rules, pieces) {
      :allowed(cost) => {
        polished = Answer { pieces, cost }
        if beats(polished, round.best) {
          round.best = polished
          round.is_polished = true
        }
      }
      :refused(flaw) => round.dropped.push(flaw)
    }
  }

  @end_round(round.best)
  round
}

// A claim can't name a closure's calls, so the polisher is only ever called through this.
fn polish<Piece, E>(
  answer: Answer<Piece>,
  polisher: fn(Answer<Piece>) -> List<Piece>? fails E,
) -> List<Piece>? fails E {
  polisher(answer)
}

// Checks the best answer, and then runs a round's ants. Each answer is passed to `on_answer`.
fn Colony.send_ants<Piece: Key + Copy + Owned, R: Rules<Piece>, E>(
  self,
  rules: R,
  random_below: fn(Int) -> Int fails E,
  on_answer: fn(Answer<Piece>),
) -> Round<Piece> fails BadRules | BadRandomNumber | R.Failure | E {
  if @best is some(best) { check_best(rules, best) }

  indexed = IndexedStrengths.new(@strengths)
  var round = Round<Piece> {}
  for _ in 0..@strengths.settings.ants {
    match ant.build(rules, indexed, random_below) {
      some(answer) => {
        on_answer(answer)
        if beats(answer, round.best) { round.best = answer }
      }
      none => round.dead_ends += 1
    }
  }

  round
}

// Learns from a round's best answer. It's the only part of a round that changes the colony, and it
// can't fail.
fn Colony.end_round(edit self, round_best: Answer<Piece>?) {
  if round_best is some(winner) {
    @strengths.learn_from(winner.pieces)
    if beats(winner, @best) { @best = winner }
  } else {
    @strengths.learn_from([])
  }

  @rounds += 1
}

fn beats<Piece>(answer: Answer<Piece>, best: Answer<Piece>?) -> Bool {
  if best is some(other) { answer.cost < other.cost } else { true }
}
