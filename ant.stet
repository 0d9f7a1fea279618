// One ant, which builds one answer.
import ./lottery { BadRandomNumber }
import ./rules { Answer, BadRules, Offer, Rules }
import ./strengths { Choice, Strengths }

// Builds an answer, or returns none if it reaches a dead end.
pub fn build<Piece: Key + Copy + Owned, R: Rules<Piece>, E>(
  rules: R,
  strengths: Strengths<Piece>,
  random_below: fn(Int) -> Int fails E,
) -> Answer<Piece>? fails BadRules | BadRandomNumber | R.Failure | E {
  var partial = rules.start(), pieces = List<Piece>()
  loop {
    offers = rules.offers(partial)
    if offers.is_empty() { break }
    piece = offers[lottery.draw(weigh(offers, pieces, strengths), random_below)].piece
    rules.add(edit partial, piece)
    pieces.push(piece)
  }

  cost = try rules.cost(partial)
  if not cost.is_finite() { fail BadRules.cost(cost) }
  Answer { pieces, cost }
}

// An offer's weight is its appeal, times its piece's strength, times the strength of its pairing
// with what has been chosen. Each is scaled to at most 1, so that the product can't overflow.
fn weigh<Piece: Key + Copy + Owned>(
  offers: [Offer<Piece>],
  chosen: [Piece],
  strengths: Strengths<Piece>,
) -> List<F64> fails BadRules {
  var top_appeal = 0.0
  for offer in offers {
    if offer.appeal.is_nan() or offer.appeal < 0.0 { fail :appeal(offer.appeal) }
    if offer.appeal > top_appeal { top_appeal = offer.appeal }
  }

  ceiling = strengths.settings.ceiling
  offers.map(offer => {
    alone = strengths.get(:piece(offer.piece))
    paired = match strengths.settings.pairing {
      :unpaired => ceiling
      :in_order | :either_way => strengths.get(choice_after(chosen, offer.piece))
    }

    lottery.share_of(offer.appeal, top_appeal) * (alone / ceiling) * (paired / ceiling)
  })
}

fn choice_after<Piece: Copy>(chosen: [Piece], piece: Piece) -> Choice<Piece> {
  if chosen.last() is some(previous) { :pairing(previous, piece) } else { :first(piece) }
}
