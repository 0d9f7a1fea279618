// One ant, which builds one answer.
import ./lottery { BadRandomNumber }
import ./rules {
  Answer, BadRules, Offer, Rules, is_dead_end, is_valid_answer, partial_after, were_offered,
}
import ./strengths { Strengths, choice_after }
import ./tallies { Partners, Tallies }

type Ant<Piece: Key + Copy + Owned> { chosen: List<Piece> = [], tallies: Tallies = Tallies.new() }

// Builds an answer, or returns none if it reaches a dead end. `partners` has to be made from
// `strengths`.
pub fn build<Piece: Key + Copy + Owned, R: Rules<Piece>, E>(
  rules: R,
  strengths: Strengths<Piece>,
  partners: Partners<Piece>,
  random_below: fn(Int) -> Int fails E,
) -> Answer<Piece>? fails BadRules | BadRandomNumber | R.Failure | E {
  claim if succeeds and result is some(answer) { is_valid_answer(rules, answer) }

  // Each choice is among all that the rules offer at that step, and `can_choose` shows that any of
  // those can win. The answer is made of the winners.
  claim before Ant<Piece>.choose(chooser, among) {
    identical(among, rules.offers(partial_after(rules, chooser.chosen)))
  }

  claim if succeeds and result is some(answer) { answer.pieces == winners<Piece>() }

  // An ant is only given up if the rules call what it built a dead end.
  claim if succeeds { (result is none) == is_dead_end(rules, winners<Piece>()) }

  var ant = Ant<Piece> {}, partial = rules.start()
  loop {
    invariant identical(partial, partial_after(rules, ant.chosen))
    invariant were_offered(rules, ant.chosen)  // Each pass adds only a piece that's on offer.
    invariant ant.chosen == winners<Piece>()

    offers = rules.offers(partial)
    if offers.is_empty() { break }
    piece = ant.choose(offers, strengths, partners, random_below)
    rules.add(edit partial, piece)
    ant.chosen.push(piece)
  }

  cost = try rules.cost(partial)
  if not cost.is_finite() { fail BadRules.cost(cost) }
  Answer { pieces: ant.chosen, cost }
}

// Holds a draw among the offers, and returns the piece that wins.
fn Ant.choose<Piece: Key + Copy + Owned, E>(
  edit self,
  offers: [Offer<Piece>],
  strengths: Strengths<Piece>,
  partners: Partners<Piece>,
  random_below: fn(Int) -> Int fails E,
) -> Piece fails BadRules | BadRandomNumber | E {
  require offers.size > 0

  offers[lottery.draw(@weigh(offers, strengths, partners), random_below)].piece
}

// An offer's weight is its appeal, times its piece's strength, times the strength of its pairing
// with what has been chosen. Each is scaled to at most 1, so that the product can't overflow.
fn Ant.weigh(
  edit self,
  offers: [Offer<Piece>],
  strengths: Strengths<Piece>,
  partners: Partners<Piece>,
) -> List<F64> fails BadRules {
  claim fails == offers.any(offer => not (offer.appeal >= 0.0))
  claim if succeeds { result.size == offers.size }

  var top_appeal = 0.0
  for offer in offers {
    if offer.appeal.is_nan() or offer.appeal < 0.0 { fail :appeal(offer.appeal) }
    if offer.appeal > top_appeal { top_appeal = offer.appeal }
  }

  weights = offers.map(offer => {
    alone = strengths.scaled(:piece(offer.piece))
    paired = match strengths.settings.pairing {
      :in_order | :either_way => strengths.scaled(choice_after(@chosen, offer.piece))
      :together => @tallies.tally(offer.piece, @chosen, strengths, partners).scaled_mean(strengths)
      :unpaired => 1.0
    }

    lottery.share_of(offer.appeal, top_appeal) * alone * paired
  })

  if weights.any(weight => weight >= least_safe_weight) { return weights }

  // Under a very low floor, the products can all underflow and lose their proportions. Logarithms
  // are slower, but keep them.
  logs = offers.map(offer => @log_weight(offer, top_appeal, strengths, partners))
  top_log = logs.max_by(log => log) else return []
  logs.map(log => (log - top_log).exp())
}

// If the heaviest weight is at least this, one that underflows is too light to count beside it.
const least_safe_weight = 1e-280

// The logarithm of an offer's weight, apart from a factor that all of a step's offers share.
fn Ant.log_weight(
  edit self,
  offer: Offer<Piece>,
  top_appeal: F64,
  strengths: Strengths<Piece>,
  partners: Partners<Piece>,
) -> F64 {
  appeal = if offer.appeal == top_appeal { 0.0 } else { offer.appeal.ln() - top_appeal.ln() }
  alone = strengths.get(:piece(offer.piece)).ln()
  paired = match strengths.settings.pairing {
    :in_order | :either_way => strengths.get(choice_after(@chosen, offer.piece)).ln()
    :together =>
      @tallies.tally(offer.piece, @chosen, strengths, partners).log_scaled_mean(strengths)
    :unpaired => 0.0
  }

  appeal + alone + paired
}

// The pieces that `choose` has returned so far, in order.
spec fn winners<Piece: Key + Copy + Owned>() -> [Piece] {
  Ant<Piece>.choose.calls.filter_map(call => call.result)
}

// A law about `choose`, which is only here for its claim: whatever has been chosen and learned,
// each offer has random numbers that pick it.
pub fn can_choose<Piece: Key + Copy + Owned>(
  ant: Ant<Piece>,
  offers: [Offer<Piece>],
  strengths: Strengths<Piece>,
  partners: Partners<Piece>,
  wanted: Int,
) -> Bool fails BadRules | BadRandomNumber {
  require 0 <= wanted < offers.size
  require offers.all(offer => offer.appeal >= 0.0)

  claim succeeds and result

  var scout = copy ant, chooser = copy ant
  var script = lottery.Script.to_win(scout.weigh(offers, strengths, partners), wanted)
  piece = chooser.choose(offers, strengths, partners, limit => script.next_below(limit))
  piece == offers[wanted].piece
}
