// Ant colony optimization, for problems where it's easy to build a valid answer piece by piece.
//
// Give a type of yours a line for Rules, and pass it to a Colony's `run`. Each round builds many
// answers, strengthens the choices in the best of them, and lets the rest fade.

pub module

import bytes { Bytes }
import json { Json }
import ./ant
import ./learning { strength_after, strength_after_rounds }
import ./lottery
import ./pairing_sums { IndexedStrengths }
import ./rules { allows, check_best, is_valid_answer, judge }
import ./saved_settings
import ./settings
import ./shortlist { Shortlist }
import ./strengths { makes_choice }

pub trait Rules<Piece> = rules.Rules<Piece>
pub type Offer<Piece> = rules.Offer<Piece>
pub type Answer<Piece> = rules.Answer<Piece>
pub type BadRules = rules.BadRules
pub type Disagreement = rules.Disagreement
pub type BadAnswer = rules.BadAnswer
pub type BadRandomNumber = lottery.BadRandomNumber

pub type Settings = settings.Settings
pub type BadSettings = settings.BadSettings
pub type Pairing = settings.Pairing
pub type AntCount = settings.AntCount
pub type PolishCount = shortlist.PolishCount
pub type Rate = settings.Rate
pub type Strength = settings.Strength

pub type Choice<Piece> = strengths.Choice<Piece>
pub type Strengths<Piece: Key + Copy + Owned> = strengths.Strengths<Piece>

// Use it as `Settings`. It's only listed because the public field `strengths.settings` has this
// type.
pub type WholeSettings = saved_settings.WholeSettings

// The whole state of a search, apart from its random numbers.
pub type Colony<Piece: Key + Copy + Owned> {
  pub readonly strengths: Strengths<Piece>,

  // The cheapest answer so far, or none if there hasn't been one. Of several that tie, it's the
  // first.
  pub readonly best: Answer<Piece>? = none,

  // It has no default, so that a save that has lost it is refused.
  pub readonly rounds: Size,
}

// A colony can be saved in either format if its pieces can. Reading one tests its strengths.
pub Colony<Piece: Json> is Json
pub Colony<Piece: Bytes<For>> is Bytes

// What happened in one round. `best` is none if all of its ants reached dead ends.
pub data Round<Piece> {
  best: Answer<Piece>? = none,
  dead_ends: Size = 0,

  // Whether `best` came from the polisher.
  is_polished: Bool = false,

  // Why each polished answer that the rules don't allow was dropped, in order.
  dropped: List<BadAnswer> = [],
}

// What came of a suggestion.
pub data Suggestion { cost: F64, is_new_best: Bool }

pub fn Colony.new(settings: Settings = Settings {}) -> Colony<Piece> {
  claim result.best is none and result.rounds == 0 and result.strengths.learned.is_empty()
  claim identical(result.strengths.settings, settings)

  Colony { strengths: Strengths.new(settings), rounds: 0 }
}

// Returns a new colony with this one's settings and strengths, but no best answer and no rounds.
// Use it to go on under changed rules, and raise its floor to a tenth of its ceiling. Otherwise it
// hardly tries new pieces, or those that it has learned to avoid.
pub fn Colony.restarted(self) -> Colony<Piece> {
  claim result.best is none and result.rounds == 0 and identical(result.strengths, @strengths)

  Colony { strengths: @strengths, rounds: 0 }
}

// Changes the settings that you name, as in `change_settings(floor: 0.0001)`. A strength that's
// outside the new limits moves to the nearer one, and all else is kept. If the settings that result
// are out of range, it fails with the first that's wrong, and changes nothing.
pub fn Colony.change_settings(
  edit self,
  ants: Int? = none,
  rate: F64? = none,
  floor: F64? = none,
  ceiling: F64? = none,
) fails BadSettings {
  spec new_ants = ants else old @strengths.settings.ants
  spec new_rate = rate else old @strengths.settings.rate
  spec new_floor = floor else old @strengths.settings.floor
  spec new_ceiling = ceiling else old @strengths.settings.ceiling

  claim identical(@best, old @best) and @rounds == old @rounds
  claim if fails { identical(self, old self) }

  // It's accepted just when a new colony could have the settings that result.
  claim succeeds
    == (new_ants >= 1 and 0.0 < new_rate <= 1.0 and 0.0 < new_floor <= new_ceiling < F64.infinity())

  // Just the settings that are named change.
  claim if succeeds { @strengths.settings.ants == new_ants }
  claim if succeeds { @strengths.settings.rate == new_rate }
  claim if succeeds { @strengths.settings.floor == new_floor }
  claim if succeeds { @strengths.settings.ceiling == new_ceiling }
  claim @strengths.settings.pairing == old @strengths.settings.pairing

  // A strength only moves as far as the new limits force it to.
  claim every choice: Choice<Piece> {
    was = (old @strengths).get(choice)
    @strengths.get(choice) == min(max(was, @strengths.settings.floor), @strengths.settings.ceiling)
  }

  // What was learned is never turned upside down.
  claim every a: Choice<Piece> {
    every b: Choice<Piece> {
      if (old @strengths).get(a) <= (old @strengths).get(b) {
        @strengths.get(a) <= @strengths.get(b)
      }
    }
  }

  claim if @strengths.settings == old @strengths.settings { identical(self, old self) }

  current = @strengths.settings
  @strengths.change_settings(
    Settings.checked(
      ants else current.ants,
      rate else current.rate,
      floor else current.floor,
      ceiling else current.ceiling,
      current.pairing,
    )
  )
}

// Offers the colony an answer of your own, which becomes `best` if it's cheaper. Either way, each
// lesson moves the strengths as a round would whose best was this answer. It fails with `BadAnswer`
// if the rules don't allow the pieces, or as a round does if they disagree with `best`, and then
// changes nothing.
pub fn Colony.suggest<Piece: Key + Copy + Owned, R: Rules<Piece>>(
  edit self,
  rules: R,
  pieces: [Piece],
  lessons: Size,
) -> Suggestion fails BadAnswer | BadRules | R.Failure {
  claim if fails { identical(self, old self) }
  claim @rounds == old @rounds and identical(@strengths.settings, old @strengths.settings)

  // It's accepted just when the rules agree with the old best and allow the pieces.
  claim if succeeds {
    is_valid(rules, old @best) and allows(rules, pieces, result.cost)
  }

  claim if fails and is_valid(rules, old @best) {
    every cost: F64 { not (cost.is_finite() and allows(rules, pieces, cost)) }
  }

  // It becomes the best just when it's cheaper, or there was none.
  claim if succeeds {
    result.is_new_best == not (old @best is some(rival) and rival.cost <= result.cost)
  }

  claim if succeeds {
    if result.is_new_best {
      @best is some(best) and best.pieces == pieces and best.cost == result.cost
    } else {
      identical(@best, old @best)
    }
  }

  claim if succeeds { is_valid(rules, @best) and is_no_worse(@best, old @best) }

  // Each lesson moves each strength by just what a round would.
  claim if succeeds {
    every choice: Choice<Piece> {
      is_made = makes_choice(pieces, @strengths.settings.pairing, choice)
      @strengths.get(choice) == strength_after_rounds(
        @strengths.settings,
        (old @strengths).get(choice),
        is_made,
        lessons,
      )
    }
  }

  if @best is some(best) { check_best(rules, best) }

  answer = match judge(rules, pieces) {
    :allowed(cost) => Answer<Piece> { pieces, cost }
    :refused(flaw) => fail flaw
  }

  for _ in 0..lessons { @strengths.learn_from(pieces) }

  suggestion = Suggestion { cost: answer.cost, is_new_best: beats(answer, @best) }
  if suggestion.is_new_best { @best = answer }
  suggestion
}

// Runs this many more rounds. `random_below(n)` has to give a number in 0..n, as `rng.below` does.
// n is never above 65,536. If a round fails, those before it are kept.
pub fn Colony.run<Piece: Key + Copy + Owned, R: Rules<Piece>, E>(
  edit self,
  rules: R,
  rounds: Size,
  random_below: fn(Int) -> Int fails E,
) fails BadRules | BadRandomNumber | R.Failure | E {
  claim if succeeds { @rounds == old @rounds + rounds }
  claim is_no_worse(@best, old @best)
  claim if @rounds > old @rounds or is_valid(rules, old @best) { is_valid(rules, @best) }

  // Every round has the settings that the run began with, and they outlast it.
  claim identical(@strengths.settings, old @strengths.settings)
  claim before Colony<Piece>.run_round(colony) {
    identical(colony.strengths.settings, old @strengths.settings)
  }

  // Even if it fails, the colony is just as the last round that succeeded left it.
  claim @rounds
    == old @rounds + Colony<Piece>.run_round.calls.count(call => call.result is not none)
  claim if @rounds == old @rounds { identical(self, old self) }
  claim every Colony<Piece>.run_round(left) returned _ {
    left.rounds < @rounds or identical(self, left)
  }

  // No round's best is lost, and the first failure ends the run and reaches the caller.
  claim every Colony<Piece>.run_round returned round { is_no_worse(@best, round.best) }
  claim before Colony<Piece>.run_round { Colony<Piece>.run_round never failed }
  claim fails == (Colony<Piece>.run_round failed _)

  for _ in 0..rounds { _ = @run_round(rules, random_below) }
}

// Runs one round, for a caller that shows progress or decides when to stop. It fails with
// `:stale_best` if the rules disagree with `best`. A round that fails changes nothing.
pub fn Colony.run_round<Piece: Key + Copy + Owned, R: Rules<Piece>, E>(
  edit self,
  rules: R,
  random_below: fn(Int) -> Int fails E,
) -> Round<Piece> fails BadRules | BadRandomNumber | R.Failure | E {
  claim if succeeds { @rounds == old @rounds + 1 } else { identical(self, old self) }
  claim identical(@strengths.settings, old @strengths.settings)

  // Wherever the colony came from, these rules allow its best answer, and give it that cost.
  claim if succeeds { is_valid(rules, @best) }

  // Rules that disagree with the old best are refused before any ant sets out.
  claim if not is_valid(rules, old @best) { fails and ant.build<Piece, R> never called }

  // The round's best is a real answer, and it's only missing if every ant reached a dead end.
  claim if succeeds { is_valid(rules, result.best) }
  claim if succeeds {
    (result.best is none) == (result.dead_ends == @strengths.settings.ants)
  }

  // Every ant runs under these rules and the colony's strengths, and `dead_ends` counts just those
  // that reached one.
  claim before ant.build<Piece, R>(its_rules, indexed) {
    identical(its_rules, rules) and identical(indexed.strengths, old @strengths)
  }

  claim if succeeds { ant.build<Piece, R>.calls.size == @strengths.settings.ants }
  claim if succeeds {
    result.dead_ends == ant.build<Piece, R>.calls.count(call => call.result is some(none))
  }

  // It reports just what its ants found. A polished round starts from the same report.
  claim if succeeds {
    any Colony<Piece>.send_ants returned found { identical(result, found) }
  }

  // The round's best is an answer that one of its ants built, and none built a cheaper one.
  claim if succeeds {
    any ant.build<Piece, R> returned built { identical(built, result.best) }
  }

  claim if succeeds {
    every ant.build<Piece, R> returned built { is_no_worse(result.best, built) }
  }

  // The colony keeps the better of its old best and the round's, and the old one if they tie.
  claim if succeeds {
    is_no_worse(@best, old @best) and is_no_worse(@best, result.best)
  }

  claim if succeeds { identical(@best, old @best) or identical(@best, result.best) }
  claim if succeeds and is_no_worse(old @best, result.best) { identical(@best, old @best) }

  // Only that answer's choices can gain, so a dead end earns nothing.
  claim if succeeds {
    every choice: Choice<Piece> {
      if result.best is some(winner)
          and makes_choice(winner.pieces, @strengths.settings.pairing, choice) {
        @strengths.get(choice) >= (old @strengths).get(choice)
      } else {
        @strengths.get(choice) <= (old @strengths).get(choice)
      }
    }
  }

  // Each strength moves by just what the settings say.
  claim if succeeds {
    every choice: Choice<Piece> {
      is_in_best = result.best is some(winner)
        and makes_choice(winner.pieces, @strengths.settings.pairing, choice)
      @strengths.get(choice)
        == strength_after(@strengths.settings, (old @strengths).get(choice), is_in_best)
    }
  }

  round = @send_ants(rules, random_below, _ => {})
  @end_round(round.best)
  round
}

// Runs this many more rounds as `run_polished_round` does, and returns how many polished answers
// were dropped in all. If a round fails, those before it are kept.
pub fn Colony.run_polished<Piece: Key + Copy + Owned, R: Rules<Piece>, E>(
  edit self,
  rules: R,
  rounds: Size,
  random_below: fn(Int) -> Int fails E,
  count: PolishCount,
  polisher: fn(Answer<Piece>) -> List<Piece>? fails E,
) -> Int fails BadRules | BadRandomNumber | R.Failure | E {
  claim if succeeds { @rounds == old @rounds + rounds }
  claim is_no_worse(@best, old @best)
  claim if @rounds > old @rounds or is_valid(rules, old @best) { is_valid(rules, @best) }

  // Every round has the settings that the run began with, and they outlast it.
  claim identical(@strengths.settings, old @strengths.settings)
  claim before Colony<Piece>.run_polished_round(colony) {
    identical(colony.strengths.settings, old @strengths.settings)
  }

  // Even if it fails, the colony is just as the last round that succeeded left it.
  claim @rounds
    == old @rounds + Colony<Piece>.run_polished_round.calls.count(call => call.result is not none)
  claim if @rounds == old @rounds { identical(self, old self) }
  claim every Colony<Piece>.run_polished_round(left) returned _ {
    left.rounds < @rounds or identical(self, left)
  }

  // No round's best is lost, and the first failure ends the run and reaches the caller.
  claim every Colony<Piece>.run_polished_round returned round { is_no_worse(@best, round.best) }
  claim before Colony<Piece>.run_polished_round { Colony<Piece>.run_polished_round never failed }
  claim fails == (Colony<Piece>.run_polished_round failed _)

  // Every round gets the same count, and all that they drop is counted.
  claim before Colony<Piece>.run_polished_round(count: its_count) { its_count == count }
  claim if succeeds {
    result == Colony<Piece>.run_polished_round.calls.sum(call => call.result?.dropped.size else 0)
  }

  var dropped = 0
  for _ in 0..rounds {
    dropped += @run_polished_round(rules, random_below, count, polisher).dropped.size
  }

  dropped
}

// Runs one round, and then gives `count` of its ants' cheapest different answers to `polisher`,
// the cheapest first. That returns other pieces to try, or none. The round learns from the cheapest
// answer of all, and drops any that the rules don't allow. A round that fails changes nothing.
pub fn Colony.run_polished_round<Piece: Key + Copy + Owned, R: Rules<Piece>, E>(
  edit self,
  rules: R,
  random_below: fn(Int) -> Int fails E,
  count: PolishCount,
  polisher: fn(Answer<Piece>) -> List<Piece>? fails E,
) -> Round<Piece> fails BadRules | BadRandomNumber | R.Failure | E {
  claim if succeeds { @rounds == old @rounds + 1 } else { identical(self, old self) }
  claim identical(@strengths.settings, old @strengths.settings)

  // Whatever the polisher returns, these rules allow what's kept and learned from, at its cost.
  claim if succeeds { is_valid(rules, @best) and is_valid(rules, result.best) }
  claim if not is_valid(rules, old @best) { fails and ant.build<Piece, R> never called }

  // The ants run as they do in any round, and `dead_ends` counts only theirs.
  claim before ant.build<Piece, R>(its_rules, indexed) {
    identical(its_rules, rules) and identical(indexed.strengths, old @strengths)
  }

  claim if succeeds { ant.build<Piece, R>.calls.size == @strengths.settings.ants }
  claim if succeeds {
    result.dead_ends == ant.build<Piece, R>.calls.count(call => call.result is some(none))
  }

  // The polisher waits for all the ants, never gets a dead end, and its failure isn't hidden.
  claim before polish<Piece>(answer) {
    ant.build<Piece, R>.calls.size == (old @strengths).settings.ants
      and is_valid_answer(rules, answer)
  }

  claim polish<Piece>.calls.size <= count
  claim if succeeds { polish<Piece> never failed }

  // No ant's answer is cheaper than the round's best, and nor is any allowed polished one.
  claim if succeeds {
    every ant.build<Piece, R> returned built { is_no_worse(result.best, built) }
  }

  claim if succeeds { is_no_worse_than_polished(rules, result.best) }

  // The best that the ants found stands, unless the polisher returned something cheaper.
  claim if succeeds {
    any Colony<Piece>.send_ants returned found {
      if result.is_polished {
        not is_no_worse(found.best, result.best)
      } else {
        identical(result.best, found.best)
      }
    }
  }

  claim if succeeds and result.is_polished {
    any polish<Piece> returned pieces { result.best is some(best) and pieces == best.pieces }
  }

  // The colony keeps the better of its old best and the round's, and the old one if they tie.
  claim if succeeds {
    identical(@best, if is_no_worse(old @best, result.best) { old @best } else { result.best })
  }

  // It learns from the round's best, once.
  claim if succeeds {
    every choice: Choice<Piece> {
      is_in_best = result.best is some(winner)
        and makes_choice(winner.pieces, @strengths.settings.pairing, choice)
      @strengths.get(choice)
        == strength_after(@strengths.settings, (old @strengths).get(choice), is_in_best)
    }
  }

  var candidates = Shortlist<Piece>.new(count)
  var round = @send_ants(rules, random_below, answer => {
    invariant candidates.count == count
    invariant every kept in candidates.answers { is_valid_answer(rules, kept) }

    candidates.add(answer)
  })

  for done, answer in candidates.cheapest_first() {
    invariant polish<Piece>.calls.size == done
    invariant is_no_worse_than_polished(rules, round.best)

    pieces = polish(answer, polisher) else continue
    match judge(rules, pieces) {
      :allowed(cost) => {
        polished = Answer { pieces, cost }
        if beats(polished, round.best) {
          round.best = polished
          round.is_polished = true
        }
      }
      :refused(flaw) => round.dropped.push(flaw)
    }
  }

  @end_round(round.best)
  round
}

// A claim can't name a closure's calls, so the polisher is only ever called through this.
fn polish<Piece, E>(
  answer: Answer<Piece>,
  polisher: fn(Answer<Piece>) -> List<Piece>? fails E,
) -> List<Piece>? fails E {
  polisher(answer)
}

// Checks the best answer, and then runs a round's ants. Each answer is passed to `on_answer`.
fn Colony.send_ants<Piece: Key + Copy + Owned, R: Rules<Piece>, E>(
  self,
  rules: R,
  random_below: fn(Int) -> Int fails E,
  on_answer: fn(Answer<Piece>),
) -> Round<Piece> fails BadRules | BadRandomNumber | R.Failure | E {
  if @best is some(best) { check_best(rules, best) }

  indexed = IndexedStrengths.new(@strengths)
  var round = Round<Piece> {}
  for _ in 0..@strengths.settings.ants {
    match ant.build(rules, indexed, random_below) {
      some(answer) => {
        on_answer(answer)
        if beats(answer, round.best) { round.best = answer }
      }
      none => round.dead_ends += 1
    }
  }

  round
}

// Learns from a round's best answer. It's the only part of a round that changes the colony, and it
// can't fail.
fn Colony.end_round(edit self, round_best: Answer<Piece>?) {
  if round_best is some(winner) {
    @strengths.learn_from(winner.pieces)
    if beats(winner, @best) { @best = winner }
  } else {
    @strengths.learn_from([])
  }

  @rounds += 1
}

fn beats<Piece>(answer: Answer<Piece>, best: Answer<Piece>?) -> Bool {
  if best is some(other) { answer.cost < other.cost } else { true }
}

spec fn is_no_worse<Piece>(best: Answer<Piece>?, other: Answer<Piece>?) -> Bool {
  if other is some(rival) { best is some(answer) and answer.cost <= rival.cost } else { true }
}

// Whether nothing that the polisher has returned so far is both allowed and cheaper than `best`.
spec fn is_no_worse_than_polished<Piece: Key, R: Rules<Piece>>(
  rules: R,
  best: Answer<Piece>?,
) -> Bool {
  every polish<Piece> returned reply {
    every cost: F64 {
      if reply is some(pieces) and cost.is_finite() and allows(rules, pieces, cost) {
        best is some(answer) and answer.cost <= cost
      }
    }
  }
}

internal spec fn is_valid<Piece: Key, R: Rules<Piece>>(rules: R, best: Answer<Piece>?) -> Bool {
  if best is some(answer) { is_valid_answer(rules, answer) } else { true }
}
