// The words for what a colony promises, which the claims in ant_colony.stet use. None of this runs.
import ./ant
import ./ant_colony { Colony, Round }
import ./rules { Answer, Rules, allows, is_valid_answer }
import ./strengths { Strengths, has_learned }

// Whether the rules allow this answer at its cost, if there is one.
pub spec fn is_valid<Piece: Key, R: Rules<Piece>>(rules: R, best: Answer<Piece>?) -> Bool {
  if best is some(answer) { is_valid_answer(rules, answer) } else { true }
}

// Having no answer is worse than having any.
pub spec fn is_no_worse<Piece>(best: Answer<Piece>?, other: Answer<Piece>?) -> Bool {
  if other is some(rival) { best is some(answer) and answer.cost <= rival.cost } else { true }
}

// Whether `kept` is the better of the two answers, and the earlier one if they tie.
pub spec fn keeps_the_better<Piece>(
  earlier: Answer<Piece>?,
  later: Answer<Piece>?,
  kept: Answer<Piece>?,
) -> Bool {
  identical(kept, if is_no_worse(earlier, later) { earlier } else { later })
}

pub spec fn has_same_settings<Piece: Key + Copy + Owned>(
  a: Colony<Piece>,
  b: Colony<Piece>,
) -> Bool {
  identical(a.strengths.settings, b.strengths.settings)
}

// What every round promises, polished or not.

// Whether `end` is what this round should make of `start`. Wherever the colony came from, these
// rules allow what it keeps and learns from. It learns from the round's best, once.
pub spec fn is_after_a_round<Piece: Key + Copy + Owned, R: Rules<Piece>>(
  rules: R,
  start: Colony<Piece>,
  round: Round<Piece>,
  end: Colony<Piece>,
) -> Bool {
  end.rounds == start.rounds + 1
    and is_valid(rules, round.best)
    and is_valid(rules, end.best)
    and keeps_the_better(start.best, round.best, end.best)
    and has_learned(start.strengths, round.best?.pieces else [], 1, end.strengths)
}

// Whether this many ants ran, `dead_ends` counts just those that reached one, and none built an
// answer that's cheaper than the round's best.
pub spec fn reports_its_ants<Piece: Key + Copy + Owned, R: Rules<Piece>>(
  round: Round<Piece>,
  ants: Int,
) -> Bool {
  ant.build<Piece, R>.calls.size == ants
    and round.dead_ends == ant.build<Piece, R>.calls.count(call => call.result is some(none))
    and every ant.build<Piece, R> returned built { is_no_worse(round.best, built) }
}

// What a round with no polisher promises too.

// Whether the round is just the ants' report, from which a polished round starts too. Its best is
// an answer that one of them built, and it's only missing if they all reached dead ends.
pub spec fn is_just_what_ants_found<Piece: Key + Copy + Owned, R: Rules<Piece>>(
  round: Round<Piece>,
  ants: Int,
) -> Bool {
  (round.best is none) == (round.dead_ends == ants)
    and any Colony<Piece>.send_ants returned found { identical(round, found) }
    and any ant.build<Piece, R> returned built { identical(built, round.best) }
}

// What a polished round promises too.

// Whether the round's best is the ants', unless the polisher returned something cheaper that the
// rules allow. Then it's the cheapest of those.
pub spec fn reports_its_polishing<Piece: Key + Copy + Owned, R: Rules<Piece>>(
  rules: R,
  round: Round<Piece>,
) -> Bool {
  is_no_worse_than_polished(rules, round.best)
    and any Colony<Piece>.send_ants returned found {
      if round.is_polished {
        not is_no_worse(found.best, round.best)
      } else {
        identical(round.best, found.best)
      }
    }
    and if round.is_polished {
      any ant_colony.polish<Piece> returned pieces {
        round.best is some(best) and pieces == best.pieces
      }
    }
}

// Whether nothing that the polisher has returned so far is both allowed and cheaper than `best`.
pub spec fn is_no_worse_than_polished<Piece: Key, R: Rules<Piece>>(
  rules: R,
  best: Answer<Piece>?,
) -> Bool {
  every ant_colony.polish<Piece> returned reply {
    every cost: F64 {
      if reply is some(pieces) and cost.is_finite() and allows(rules, pieces, cost) {
        best is some(answer) and answer.cost <= cost
      }
    }
  }
}

// What every run promises, even if it fails.

// Whether a run that counted no round changed nothing, and the rules agree with the best answer
// once a round has been counted, or if they did at the start.
pub spec fn is_after_a_run<Piece: Key + Copy + Owned, R: Rules<Piece>>(
  rules: R,
  start: Colony<Piece>,
  end: Colony<Piece>,
) -> Bool {
  has_run = end.rounds > start.rounds
  (has_run or identical(end, start))
    and if has_run or is_valid(rules, start.best) { is_valid(rules, end.best) }
}

// Whether a run hasn't lost this round's best, and is just as the round `left` it, if it's the
// last.
pub spec fn keeps_round<Piece: Key + Copy + Owned>(
  end: Colony<Piece>,
  left: Colony<Piece>,
  round: Round<Piece>,
) -> Bool {
  is_no_worse(end.best, round.best) and (left.rounds < end.rounds or identical(end, left))
}
