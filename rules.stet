// What the user supplies: the rules by which an answer is built, and its cost.

// A piece that's allowed next. With equal strengths, its chance is in proportion to its appeal,
// which can be anything from 0 to infinity.
pub data Offer<Piece> { piece: Piece, appeal: F64 = 1.0 }

// An ant begins with `start`, and adds one of the `offers` at a time. When there are none left,
// `cost` says what it has built. So the rules must run out of offers, or the ant never stops.
//
// Strengths are kept by piece, so equal pieces share what's learned about them.
pub trait Rules<Piece> {
  // Whatever the rules need to know about an unfinished answer.
  type Partial: Copy + Owned

  // What `cost` can fail with. It's worked out for you.
  type Failure

  start(self) -> Self.Partial
  offers(self, partial: Self.Partial) -> List<Offer<Piece>>
  add(self, edit partial: Self.Partial, piece: Piece)

  // Returns a finite number, where lower is better, or none for a dead end. It has to give
  // exactly the same number each time for the same answer.
  cost(self, partial: Self.Partial) -> F64? fails Self.Failure
}

// A finished answer, with its pieces in the order that they were chosen.
pub data Answer<Piece> { pieces: List<Piece>, cost: F64 } where cost.is_finite()

// The rules gave a number that can't be used, or they disagree with the colony's best answer.
pub type BadRules = appeal(F64) | cost(F64) | stale_best(Disagreement)

BadRules is Shown {
  fn text(self) -> Text {
    match self {
      :appeal(appeal) => "an appeal must be 0 or more, but the rules gave {appeal}"
      :cost(cost) => "a cost must be finite, or none for a dead end, but the rules gave {cost}"
      :stale_best(how) => "the rules disagree with the colony's best answer: {how}"
    }
  }
}

// What the rules now say against an answer that was built earlier.
pub type Disagreement =
  // The piece at this step isn't on offer. The first step is 1.
  | not_offered(Int)
  // Something is still on offer after the last piece.
  | unfinished
  | dead_end
  // The old cost and the new.
  | cost_changed(F64, F64)

Disagreement is Shown {
  fn text(self) -> Text {
    match self {
      :not_offered(step) => "its piece at step {step} isn't offered"
      :unfinished => "it's unfinished, since more is on offer after its last piece"
      :dead_end => "it's now a dead end"
      :cost_changed(was, now) => "its cost has changed from {was} to {now}"
    }
  }
}

// Why the rules don't allow a list of pieces.
pub type BadAnswer =
  // The piece at this step isn't on offer. The first step is 1.
  | not_offered(Int)
  // Something is still on offer after the last piece.
  | unfinished
  | dead_end

BadAnswer is Shown {
  fn text(self) -> Text {
    match self {
      :not_offered(step) => "the answer's piece at step {step} isn't offered"
      :unfinished => "the answer is unfinished, since more is on offer after its last piece"
      :dead_end => "the answer is a dead end"
    }
  }
}

// This is a result and not a failure, so that it can't be mistaken for a failure of the user's own.
pub type Verdict = allowed(F64) | refused(BadAnswer)

// Builds an answer from these pieces, and returns its cost or the first thing that's wrong with it.
pub fn judge<Piece: Key + Owned, R: Rules<Piece>>(rules: R, pieces: [Piece]) -> Verdict
    fails BadRules | R.Failure {
  claim if succeeds and result is :allowed(cost) {
    cost.is_finite() and allows(rules, pieces, cost)
  }

  claim if succeeds and result is :refused(flaw) { has_flaw(rules, pieces, flaw) }

  // It only fails on a finished answer, whose cost fails or isn't finite.
  claim if fails {
    is_finished(rules, pieces)
      and ((rules.cost(partial_after(rules, pieces)) is some(cost)
          and not cost.is_finite()) catch _ {
            true
          })
  }

  var partial = rules.start()
  for at, piece in pieces {
    invariant identical(partial, partial_after(rules, pieces[..at]))
    invariant were_offered(rules, pieces[..at])  // It stops at the first piece that isn't.

    offers = rules.offers(partial)
    offer =
      offers.first_where(other => other.piece == piece) else return :refused(:not_offered(at + 1))
    rules.add(edit partial, offer.piece)
  }

  if not rules.offers(partial).is_empty() { return :refused(:unfinished) }
  cost = rules.cost(partial) else return :refused(:dead_end)
  if not cost.is_finite() { fail BadRules.cost(cost) }
  :allowed(cost)
}

// Builds a colony's best answer again, and fails unless these rules agree with it.
pub fn check_best<Piece: Key + Owned, R: Rules<Piece>>(rules: R, best: Answer<Piece>)
    fails BadRules | R.Failure {
  claim succeeds == is_valid_answer(rules, best)

  how: Disagreement = match judge(rules, best.pieces) {
    :allowed(cost) if cost == best.cost => return
    :allowed(cost) => :cost_changed(best.cost, cost)
    :refused(:not_offered(step)) => :not_offered(step)
    :refused(:unfinished) => :unfinished
    :refused(:dead_end) => :dead_end
  }

  fail BadRules.stale_best(how)
}

// What the rules make of these pieces, added in order.
pub spec fn partial_after<Piece, R: Rules<Piece>>(rules: R, pieces: [Piece]) -> R.Partial {
  if pieces.size == 0 { return rules.start() }
  with_piece(rules, partial_after(rules, pieces[..pieces.size - 1]), pieces[pieces.size - 1])
}

// If a spec function called `add` itself, every user would have to prove that theirs can't panic.
fn with_piece<Piece, R: Rules<Piece>>(
  rules: R,
  take partial: R.Partial,
  piece: Piece,
) -> R.Partial {
  var extended = partial
  rules.add(edit extended, piece)
  extended
}

// Whether each piece was on offer at the step where it was chosen.
pub spec fn were_offered<Piece: Key, R: Rules<Piece>>(rules: R, pieces: [Piece]) -> Bool {
  every at in 0..pieces.size {
    any offer in rules.offers(partial_after(rules, pieces[..at])) { offer.piece == pieces[at] }
  }
}

// Whether each piece was on offer, and nothing is after the last.
spec fn is_finished<Piece: Key, R: Rules<Piece>>(rules: R, pieces: [Piece]) -> Bool {
  were_offered(rules, pieces) and rules.offers(partial_after(rules, pieces)).size == 0
}

// Whether the rules allow these pieces, agree that they're finished and aren't a dead end, and give
// them this cost.
pub spec fn allows<Piece: Key, R: Rules<Piece>>(rules: R, pieces: [Piece], cost: F64) -> Bool {
  is_finished(rules, pieces) and (rules.cost(partial_after(rules, pieces)) catch _ { none }) == cost
}

pub spec fn is_valid_answer<Piece: Key, R: Rules<Piece>>(rules: R, answer: Answer<Piece>) -> Bool {
  allows(rules, answer.pieces, answer.cost)
}

// Whether this is the first thing that's wrong with these pieces.
pub spec fn has_flaw<Piece: Key, R: Rules<Piece>>(
  rules: R,
  pieces: [Piece],
  flaw: BadAnswer,
) -> Bool {
  match flaw {
    :not_offered(step) => 1 <= step <= pieces.size
      and were_offered(rules, pieces[..step - 1])
      and every offer in rules.offers(partial_after(rules, pieces[..step - 1])) {
        offer.piece != pieces[step - 1]
      }
    :unfinished => were_offered(rules, pieces) and not is_finished(rules, pieces)
    :dead_end => were_offered(rules, pieces) and is_dead_end(rules, pieces)
  }
}

// Whether the rules have nothing more to offer after these pieces, and give them no cost.
pub spec fn is_dead_end<Piece, R: Rules<Piece>>(rules: R, pieces: [Piece]) -> Bool {
  partial = partial_after(rules, pieces)
  rules.offers(partial).size == 0 and ((rules.cost(partial) is none) catch _ { false })
}
