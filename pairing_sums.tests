import json
import random
import ./settings { Settings }

// With this many, a piece has enough partners that some are looked up between handouts.
const piece_count = 100

// Some pieces have no pairings. Those that are learned in order only go one way, as a save's may.
fn any_strengths(edit rng: random.Rng) -> Strengths<Int> {
  settings = Settings { rate: 0.3, ceiling: 5.0, pairing: each(:together, :in_order) }
  var strengths = Strengths<Int>.new(settings)
  for _ in 0..3 {
    strengths.learn_from(List.filled_by(rng.below(piece_count), _ => rng.below(piece_count)))
  }

  json.decode_strict<Strengths<Int>>(json.encode(strengths).replace("in_order", "together"))
}

test "a sum gives the mean of a piece's pairings, however pieces are offered and chosen" {
  var rng = random.new(each(0..5))
  strengths = any_strengths(edit rng)
  indexed = IndexedStrengths.new(strengths)
  (most_offers, kinds_chosen) = (each(2, 30), each(3, piece_count))

  var ledger = Ledger.new(), chosen = List<Int>()
  for _ in 0..100 {
    chosen.push(rng.below(kinds_chosen))
    for _ in 0..rng.below(most_offers) {
      piece = rng.below(piece_count)
      total = chosen.sum(partner => strengths.get(:pairing(partner, piece)))
      share = total / F64(chosen.size) / strengths.settings.ceiling
      sum = ledger.update_sum(piece, chosen, indexed)
      expect (sum.scaled_mean(strengths) - share).abs() < 1e-12
      expect (sum.log_scaled_mean(strengths) - share.ln()).abs() < 1e-12
    }
  }
}
