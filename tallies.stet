// For pairings that are `together`: how strongly a piece is paired with all that an ant has chosen.
//
// Only learned pairings rise above the baseline, and there are two ways to add those up. An offered
// piece can look up its pairing with each chosen one, which is slow if new pieces keep coming. Or a
// chosen piece can hand out its pairings to all of its partners, which is slow if it has many, and
// is chosen again and again. So pieces look theirs up until that has cost as much as a handout.
import ./strengths { Strengths }

// About how many pairings can be handed out in the time that it takes to look one up.
const lookup_cost = 16

// The learned pairings, arranged for handing out. A round's ants share them.
pub type Partners<Piece: Key + Copy + Owned> {
  // Each piece that's in any of them, with those in which it comes first. Their second piece is
  // given by its position in this Map.
  of_piece: Map<Piece, List<(Int, F64)>>,
}

pub fn partners_in<Piece: Key + Copy + Owned>(strengths: Strengths<Piece>) -> Partners<Piece> {
  var of_piece = Map<Piece, List<(Int, F64)>>()
  if strengths.settings.pairing is :together {
    for choice, strength in strengths.learned {
      :pairing(first, second) = choice else continue
      position = of_piece.position_or_insert(second, [])
      of_piece.get_or_insert(first, []).push((position, strength))
    }
  }

  Partners { of_piece }
}

// How far some pairings are above the baseline, in all. Under extreme limits, `total` can overflow
// and `scaled_total` can underflow, but never both.
type Excess { total: F64 = 0.0, scaled_total: F64 = 0.0 }

fn Excess.add<Piece: Key + Copy + Owned>(
  edit self,
  strength: F64,
  times: Int,
  strengths: Strengths<Piece>,
) {
  above = strength - strengths.baseline
  @total += above * F64(times)
  @scaled_total += above / strengths.settings.ceiling * F64(times)
}

// A piece's pairings with the first `count` chosen pieces.
pub type Tally { count: Size = 0, excess: Excess = Excess {} }

// The mean strength as a share of the ceiling, or 1 if there's nothing to pair with yet.
pub fn Tally.scaled_mean<Piece: Key + Copy + Owned>(self, strengths: Strengths<Piece>) -> F64 {
  if @count == 0 { return 1.0 }
  strengths.baseline / strengths.settings.ceiling + @excess.scaled_total / F64(@count)
}

// The logarithm of that share, even if the share itself is too small for a float.
pub fn Tally.log_scaled_mean<Piece: Key + Copy + Owned>(self, strengths: Strengths<Piece>) -> F64 {
  total = strengths.baseline * F64(@count) + @excess.total
  if @count == 0 or not total.is_finite() { return @scaled_mean(strengths).ln() }
  total.ln() - F64(@count).ln() - strengths.settings.ceiling.ln()
}

type Account {
  // What has been handed out to a piece, and its tally when it was last offered.
  handed: Excess = Excess {},
  tally: Tally = Tally {},

  // How often it has been chosen since the last handout.
  times_waiting: Size = 0,
}

// One ant's running totals. It knows a piece by its position in `Partners`.
pub type Tallies {
  accounts: List<Account> = [],

  // The first `handed_count` chosen pieces have handed out their pairings. Those from there to
  // `seen_count` are waiting to, and each is listed once.
  handed_count: Size = 0,
  seen_count: Size = 0,
  waiting: List<Int> = [],

  // How many pairings the waiting pieces would hand out, less the cost of the lookups since.
  budget: Int = 0,
}

pub fn Tallies.new() -> Tallies { Tallies {} }

// Returns a piece's tally with all of `chosen`, which may only grow from one call to the next.
pub fn Tallies.tally<Piece: Key + Copy + Owned>(
  edit self,
  piece: Piece,
  chosen: [Piece],
  strengths: Strengths<Piece>,
  partners: Partners<Piece>,
) -> Tally {
  position = partners.of_piece.position(piece) else return Tally { count: chosen.size }
  @catch_up(chosen, partners)
  if @budget < 0 { @hand_out(strengths, partners) }

  edit account = @accounts[position]
  edit tally = account.tally
  if tally.count < @handed_count {
    tally = Tally { count: @handed_count, excess: account.handed }
  }

  for partner in chosen[tally.count..] {
    tally.excess.add(strengths.get(:pairing(partner, piece)), 1, strengths)
    @budget -= lookup_cost
  }

  tally.count = chosen.size
  tally
}

// Adds the pieces that have been chosen since the last call to those that are waiting.
fn Tallies.catch_up<Piece: Key + Copy + Owned>(
  edit self,
  chosen: [Piece],
  partners: Partners<Piece>,
) {
  @accounts.grow_to(partners.of_piece.size, Account {})
  for piece in chosen[@seen_count..] {
    position = partners.of_piece.position(piece) else continue
    @accounts[position].times_waiting += 1
    if @accounts[position].times_waiting == 1 {
      @waiting.push(position)
      @budget += partners.of_piece.value_at(position).size
    }
  }

  @seen_count = chosen.size
}

fn Tallies.hand_out<Piece: Key + Copy + Owned>(
  edit self,
  strengths: Strengths<Piece>,
  partners: Partners<Piece>,
) {
  for position in @waiting {
    times = replace(edit @accounts[position].times_waiting, 0)
    for (partner, strength) in partners.of_piece.value_at(position) {
      @accounts[partner].handed.add(strength, times, strengths)
    }
  }

  @waiting.clear()
  @handed_count = @seen_count
  @budget = 0
}
