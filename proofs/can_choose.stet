// Just for its claim. It isn't in proved.stet, since it needs the ant's private parts.
part of ant

// Whatever has been chosen and learned, each offer has random numbers that pick it.
pub fn can_choose<Piece: Key + Copy + Owned>(
  ant: Ant<Piece>,
  offers: [Offer<Piece>],
  indexed: IndexedStrengths<Piece>,
  wanted: Int,
) -> Bool fails BadRules | BadRandomNumber {
  require 0 <= wanted < offers.size
  require offers.all(offer => offer.appeal >= 0.0)

  claim succeeds and result

  var scout = copy ant, chooser = copy ant
  var script = lottery.Script.to_win(scout.weigh(offers, indexed), wanted)
  piece = chooser.choose(offers, indexed, limit => script.next_below(limit))
  piece == offers[wanted].piece
}
