// One ant, which builds one answer.
part proofs/can_choose

import ./lottery { BadRandomNumber }
import ./pairing_sums { IndexedStrengths, Ledger, PairingSum }
import ./rules {
  Answer, BadRules, Offer, Rules, is_dead_end, is_valid_answer, partial_after, were_offered,
}
import ./strengths { Strengths, choice_after }

type Ant<Piece: Key + Copy + Owned> { chosen: List<Piece> = [], ledger: Ledger = Ledger.new() }

// Builds an answer, or returns none if it reaches a dead end.
pub fn build<Piece: Key + Copy + Owned, R: Rules<Piece>, E>(
  rules: R,
  indexed: IndexedStrengths<Piece>,
  random_below: fn(Int) -> Int fails E,
) -> Answer<Piece>? fails BadRules | BadRandomNumber | R.Failure | E {
  claim if succeeds and result is some(answer) { is_valid_answer(rules, answer) }

  // Each choice is among all that the rules offer at that step, and `can_choose` shows that any of
  // those can win. The answer is made of the winners.
  claim before Ant<Piece>.choose(chooser, among) {
    identical(among, rules.offers(partial_after(rules, chooser.chosen)))
  }

  claim if succeeds and result is some(answer) { answer.pieces == winners<Piece>() }

  // An ant is only given up if the rules call what it built a dead end.
  claim if succeeds { (result is none) == is_dead_end(rules, winners<Piece>()) }

  var ant = Ant<Piece> {}, partial = rules.start()
  loop {
    invariant identical(partial, partial_after(rules, ant.chosen))
    invariant were_offered(rules, ant.chosen)  // Each pass adds only a piece that's on offer.
    invariant ant.chosen == winners<Piece>()   // The piece that it adds is the draw's winner.

    offers = rules.offers(partial)
    if offers.is_empty() { break }
    piece = ant.choose(offers, indexed, random_below)
    rules.add(edit partial, piece)
    ant.chosen.push(piece)
  }

  cost = try rules.cost(partial)
  if not cost.is_finite() { fail BadRules.cost(cost) }
  Answer { pieces: ant.chosen, cost }
}

// Holds a draw among the offers, and returns the piece that wins.
fn Ant.choose<Piece: Key + Copy + Owned, E>(
  edit self,
  offers: [Offer<Piece>],
  indexed: IndexedStrengths<Piece>,
  random_below: fn(Int) -> Int fails E,
) -> Piece fails BadRules | BadRandomNumber | E {
  require offers.size > 0

  offers[lottery.draw(@weigh(offers, indexed), random_below)].piece
}

// An offer's weight is its appeal, times its piece's strength, times the strength of its pairing
// with what has been chosen. Each is scaled to at most 1, so that the product can't overflow.
fn Ant.weigh(edit self, offers: [Offer<Piece>], indexed: IndexedStrengths<Piece>) -> List<F64>
    fails BadRules {
  claim fails == offers.any(offer => not (offer.appeal >= 0.0))
  claim if succeeds { result.size == offers.size }

  var top_appeal = 0.0
  for offer in offers {
    if offer.appeal.is_nan() or offer.appeal < 0.0 { fail :appeal(offer.appeal) }
    if offer.appeal > top_appeal { top_appeal = offer.appeal }
  }

  weights = offers.map(offer => {
    alone = indexed.strengths.scaled(:piece(offer.piece))
    paired = @bond_with(offer.piece, indexed).scaled(indexed.strengths)
    lottery.share_of(offer.appeal, top_appeal) * alone * paired
  })

  if weights.any(weight => weight >= least_safe_weight) { return weights }

  // Under a very low floor, the products can all underflow and lose their proportions. Logarithms
  // are slower, but keep them.
  logs = offers.map(offer => @log_weight(offer, top_appeal, indexed))
  top_log = logs.max_by(log => log) else return []
  logs.map(log => (log - top_log).exp())
}

// If the heaviest weight is at least this, one that underflows is too light to count beside it.
const least_safe_weight = 1e-280

// The logarithm of an offer's weight, apart from a factor that all of a step's offers share.
fn Ant.log_weight(
  edit self,
  offer: Offer<Piece>,
  top_appeal: F64,
  indexed: IndexedStrengths<Piece>,
) -> F64 {
  appeal = if offer.appeal == top_appeal { 0.0 } else { offer.appeal.ln() - top_appeal.ln() }
  alone = indexed.strengths.get(:piece(offer.piece)).ln()
  paired = @bond_with(offer.piece, indexed).log(indexed.strengths)
  appeal + alone + paired
}

// How strongly a piece is paired with what has been chosen: by one strength, by the mean of
// several, or not at all.
type Bond = single(F64) | mean(PairingSum) | absent

fn Ant.bond_with(edit self, piece: Piece, indexed: IndexedStrengths<Piece>) -> Bond {
  match indexed.strengths.settings.pairing {
    :in_order | :either_way => :single(indexed.strengths.get(choice_after(@chosen, piece)))
    :together => :mean(@ledger.update_sum(piece, @chosen, indexed))
    :unpaired => :absent
  }
}

// Its strength as a share of the ceiling.
fn Bond.scaled<Piece: Key + Copy + Owned>(self, strengths: Strengths<Piece>) -> F64 {
  match self {
    :single(strength) => strength / strengths.settings.ceiling
    :mean(sum) => sum.scaled_mean(strengths)
    :absent => 1.0
  }
}

// The logarithm of its strength, apart from a factor that all of a step's offers share.
fn Bond.log<Piece: Key + Copy + Owned>(self, strengths: Strengths<Piece>) -> F64 {
  match self {
    :single(strength) => strength.ln()
    :mean(sum) => sum.log_scaled_mean(strengths)
    :absent => 0.0
  }
}

// The pieces that `choose` has returned so far, in order.
spec fn winners<Piece: Key + Copy + Owned>() -> [Piece] {
  Ant<Piece>.choose.calls.filter_map(call => call.result)
}
