// For pairings that are `together`: adding up a piece's pairings with all that an ant has chosen.
//
// Only learned pairings rise above the baseline, and there are two ways to add those up. An offered
// piece can look up its pairing with each chosen one, which is slow if new pieces keep coming. Or a
// chosen piece can hand out its pairings to all of its partners, which is slow if it has many, and
// is chosen again and again. So pieces look theirs up until that has cost as much as a handout.
import ./strengths { Strengths }

// About how many pairings can be handed out in the time that it takes to look one up.
const lookup_cost = 16

// The strengths, with their learned pairings arranged for handing out. A round's ants share them.
// They're borrowed, so they can't change while the index is in use.
pub type IndexedStrengths<Piece: Key + Copy + Owned> {
  pub readonly strengths: read Strengths<Piece>,

  // Each piece that's in any learned pairing, with those in which it comes first. Their second
  // piece is given by its position in this Map. It's empty unless the pairing is `together`.
  partners: Map<Piece, List<(Int, F64)>>,
}

pub fn IndexedStrengths.new(strengths: Strengths<Piece>) -> IndexedStrengths<Piece> {
  var partners = Map<Piece, List<(Int, F64)>>()
  if strengths.settings.pairing is :together {
    for choice, strength in strengths.learned {
      :pairing(first, second) = choice else continue
      position = partners.position_or_insert(second, [])
      partners.get_or_insert(first, []).push((position, strength))
    }
  }

  IndexedStrengths { strengths, partners }
}

// How far some pairings are above the baseline, in all. Under extreme limits, `total` can overflow
// and `scaled_total` can underflow, but never both.
type Excess { total: F64 = 0.0, scaled_total: F64 = 0.0 }

fn Excess.add<Piece: Key + Copy + Owned>(
  edit self,
  strength: F64,
  times: Int,
  strengths: Strengths<Piece>,
) {
  above = strength - strengths.baseline
  @total += above * F64(times)
  @scaled_total += above / strengths.settings.ceiling * F64(times)
}

// A piece's pairings with the first `count` chosen pieces.
pub type PairingSum { count: Size = 0, excess: Excess = Excess {} }

// The mean strength as a share of the ceiling, or 1 if there's nothing to pair with yet.
pub fn PairingSum.scaled_mean<Piece: Key + Copy + Owned>(self, strengths: Strengths<Piece>) -> F64 {
  if @count == 0 { return 1.0 }
  strengths.baseline / strengths.settings.ceiling + @excess.scaled_total / F64(@count)
}

// The logarithm of that share, even if the share itself is too small for a float.
pub fn PairingSum.log_scaled_mean<Piece: Key + Copy + Owned>(
  self,
  strengths: Strengths<Piece>,
) -> F64 {
  total = strengths.baseline * F64(@count) + @excess.total
  if @count == 0 or not total.is_finite() { return @scaled_mean(strengths).ln() }
  total.ln() - F64(@count).ln() - strengths.settings.ceiling.ln()
}

// What a ledger keeps for one piece.
type Account {
  // What has been handed out to the piece, and its sum when it was last offered.
  handed: Excess = Excess {},
  last_sum: PairingSum = PairingSum {},

  // How often it has been chosen since the last handout.
  times_waiting: Size = 0,
}

// One ant's running totals.
pub type Ledger {
  // These are in the order of the index's `partners`.
  accounts: List<Account> = [],

  // The first `handed_count` chosen pieces have handed out their pairings. Those from there to
  // `seen_count` are waiting to, and each is listed once.
  handed_count: Size = 0,
  seen_count: Size = 0,
  waiting: List<Int> = [],

  // How many pairings the waiting pieces would hand out, less the cost of the lookups since.
  budget: Int = 0,
}

pub fn Ledger.new() -> Ledger { Ledger {} }

// Brings a piece's sum up to date with all of `chosen`, and returns it. `chosen` may only grow from
// one call to the next.
pub fn Ledger.update_sum<Piece: Key + Copy + Owned>(
  edit self,
  piece: Piece,
  chosen: [Piece],
  indexed: IndexedStrengths<Piece>,
) -> PairingSum {
  position = indexed.partners.position(piece) else return PairingSum { count: chosen.size }
  @catch_up(chosen, indexed)
  if @budget < 0 { @hand_out(indexed) }
  @look_up_rest(position, piece, chosen, indexed.strengths)
}

// Adds the pieces that have been chosen since the last call to those that are waiting.
fn Ledger.catch_up<Piece: Key + Copy + Owned>(
  edit self,
  chosen: [Piece],
  indexed: IndexedStrengths<Piece>,
) {
  @accounts.grow_to(indexed.partners.size, Account {})
  for piece in chosen[@seen_count..] {
    position = indexed.partners.position(piece) else continue
    @accounts[position].times_waiting += 1
    if @accounts[position].times_waiting == 1 {
      @waiting.push(position)
      @budget += indexed.partners.value_at(position).size
    }
  }

  @seen_count = chosen.size
}

// Has each waiting piece add its pairings to its partners' accounts.
fn Ledger.hand_out<Piece: Key + Copy + Owned>(edit self, indexed: IndexedStrengths<Piece>) {
  for position in @waiting {
    times = replace(edit @accounts[position].times_waiting, 0)
    for (partner, strength) in indexed.partners.value_at(position) {
      @accounts[partner].handed.add(strength, times, indexed.strengths)
    }
  }

  @waiting.clear()
  @handed_count = @seen_count
  @budget = 0
}

// Starts from the piece's last sum, or from what it has been handed if that covers more, and looks
// up its pairings with the rest of `chosen`. Returns its new sum.
fn Ledger.look_up_rest<Piece: Key + Copy + Owned>(
  edit self,
  position: Int,
  piece: Piece,
  chosen: [Piece],
  strengths: Strengths<Piece>,
) -> PairingSum {
  edit account = @accounts[position]
  edit sum = account.last_sum
  if sum.count < @handed_count {
    sum = PairingSum { count: @handed_count, excess: account.handed }
  }

  for partner in chosen[sum.count..] {
    sum.excess.add(strengths.get(:pairing(partner, piece)), 1, strengths)
    @budget -= lookup_cost
  }

  sum.count = chosen.size
  sum
}
