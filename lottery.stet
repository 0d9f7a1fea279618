// A weighted random choice in which every entrant has a chance.
//
// Weights are turned into whole tickets, and everyone holds at least one. A choice made from the
// floats themselves could round a small weight away, and so rule out a piece that's allowed.

// How many tickets the heaviest entrant gets, beyond the one that everyone has. A billion entrants
// could all hold this many, and the total would still fit in an Int.
const most_extra_tickets = 1 << 32

// The caller's source of random numbers was asked for one in 0..limit, and gave `number`.
pub data BadRandomNumber { number: Int, limit: Int }

BadRandomNumber is Shown {
  fn text(self) -> Text { "the random number {@number} isn't from 0 to {@limit - 1}" }
}

// Returns the position of the winner. `random_below(n)` has to give a number in 0..n.
pub fn draw<E>(weights: [F64], random_below: fn(Int) -> Int fails E) -> Int
    fails BadRandomNumber | E {
  require weights.size > 0

  claim if succeeds { 0 <= result < weights.size }

  if weights.size == 1 { return 0 }
  tickets = deal_tickets(weights)
  limit = tickets.sum()
  number = random_below(limit)
  holder_of(tickets, number) else fail BadRandomNumber { number, limit }
}

// Returns `value` as a share of `largest`, from 0 to 1. Testing for a tie first gives an answer
// where the division has none: when the largest is 0 or infinite.
pub fn share_of(value: F64, largest: F64) -> F64 {
  if value == largest { 1.0 } else { value / largest }
}

// Returns how many tickets each entrant holds.
fn deal_tickets(weights: [F64]) -> List<Int> {
  claim result.size == weights.size
  claim every count in result { count >= 1 }

  var heaviest = 0.0
  for weight in weights {
    if weight > heaviest { heaviest = weight }
  }

  weights.map(weight => {
    extra = share_of(weight, heaviest) * F64(most_extra_tickets)
    1 + extra.to_int_clamped(0, most_extra_tickets)
  })
}

// Tickets are numbered from 0, in the order of their holders. Returns none if there's no such one.
fn holder_of(tickets: [Int], number: Int) -> Int? {
  claim if result is some(holder) {
    0 <= holder < tickets.size and tickets[..holder].sum() <= number < tickets[..holder + 1].sum()
  }

  claim if 0 <= number < tickets.sum() { result is not none }

  if number < 0 { return none }
  var dealt = 0
  for holder, count in tickets {
    dealt += count
    if number < dealt { return holder }
  }

  none
}

// A law about `draw`, which is only here for its claim: whatever the weights are, an entrant wins
// if the number of its first ticket comes up, and that number is one that can be drawn.
pub fn can_win(weights: [F64], entrant: Int) -> Bool fails BadRandomNumber {
  require 0 <= entrant < weights.size

  claim succeeds and result

  ticket = first_ticket(weights, entrant)
  draw(weights, limit => if ticket < limit { ticket } else { -1 }) == entrant
}

// Returns the lowest random number by which this entrant wins. Only laws need it.
pub fn first_ticket(weights: [F64], entrant: Int) -> Int {
  // A plain `require` would let a law panic for an entrant that was left out, and so still hold.
  proved require 0 <= entrant < weights.size

  claim holder_of(deal_tickets(weights), result) == entrant
  claim result < deal_tickets(weights).sum()

  tickets = deal_tickets(weights)
  first = tickets[..entrant].sum()

  // No other entrant holds that ticket.
  prove every earlier in 0..entrant { tickets[..earlier + 1].sum() <= first }
  prove every later in entrant + 1..tickets.size { first < tickets[..later].sum() }

  first
}
