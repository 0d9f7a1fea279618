// A weighted random choice in which every entrant has a chance.
//
// Weights are turned into whole tickets, and everyone holds at least one. A choice made from the
// floats themselves could round a small weight away, and so rule out a piece that's allowed.
part proofs/winning_numbers

// How many tickets the heaviest entrant gets, beyond the one that everyone has. A billion entrants
// could all hold this many, and the total would still fit in an Int.
const most_extra_tickets = 1 << 32

// A draw asks for a few small numbers, so that a small generator will do, and uses them as the
// digits of a large one. The base is the largest prime below 65,536. With a power of two, `x % n`
// would only keep a generator's low bits, which in a simple one soon repeat.
const base = 65_521
const numbers_per_draw = 4

// How many ways those digits can come up. It's more than any Int, so no ticket is left out.
const outcome_count: i128 = i128(base) * base * base * base

// The caller's source of random numbers was asked for one in 0..limit, and gave `number`.
pub data BadRandomNumber { number: Int, limit: Int }

BadRandomNumber is Shown {
  fn text(self) -> Text { "the random number {@number} isn't from 0 to {@limit - 1}" }
}

// Returns the position of the winner. `random_below(n)` has to give a number in 0..n.
pub fn draw<E>(weights: [F64], random_below: fn(Int) -> Int fails E) -> Int
    fails BadRandomNumber | E {
  require weights.size > 0

  claim if succeeds { 0 <= result < weights.size }
  claim terminates

  if weights.size == 1 { return 0 }
  winner(weights, random_outcome(random_below))
}

// Returns the position of the entrant who wins if this outcome comes up.
fn winner(weights: [F64], outcome: i128) -> Int {
  proved require weights.size > 0 and 0 <= outcome < outcome_count

  claim 0 <= result < weights.size

  tickets = deal_tickets(weights)
  ticket = ticket_for(outcome, tickets.sum())
  prove 0 <= ticket < tickets.sum()  // This rules out the panic, which no claim would notice.
  holder_of(tickets, ticket) else panic("every ticket has a holder")
}

// Returns a number in 0..outcome_count, each equally likely.
fn random_outcome<E>(random_below: fn(Int) -> Int fails E) -> i128 fails BadRandomNumber | E {
  claim if succeeds { 0 <= result < outcome_count }

  var outcome: i128 = 0
  for _ in 0..numbers_per_draw {
    number = random_below(base)
    if not (0 <= number < base) { fail BadRandomNumber { number, limit: base } }
    outcome = outcome * base + number
  }

  outcome
}

// Shares the outcomes among the tickets, in order. One ticket may get a single outcome more than
// another. Drawing again would even that out, but might never end.
fn ticket_for(outcome: i128, ticket_count: Int) -> Int {
  claim if 0 <= outcome < outcome_count and ticket_count > 0 { 0 <= result < ticket_count }

  Int(outcome * ticket_count / outcome_count)
}

// Returns `value` as a share of `largest`, from 0 to 1. Testing for a tie first gives an answer
// where the division has none: when the largest is 0 or infinite.
pub fn share_of(value: F64, largest: F64) -> F64 {
  if value == largest { 1.0 } else { value / largest }
}

// Returns how many tickets each entrant holds.
fn deal_tickets(weights: [F64]) -> List<Int> {
  claim result.size == weights.size
  claim every count in result { count >= 1 }
  claim result.sum() >= weights.size

  var heaviest = 0.0
  for weight in weights {
    if weight > heaviest { heaviest = weight }
  }

  weights.map(weight => {
    extra = share_of(weight, heaviest) * F64(most_extra_tickets)
    1 + extra.to_int_clamped(0, most_extra_tickets)
  })
}

// Tickets are numbered from 0, in the order of their holders. Returns none if there's no such one.
fn holder_of(tickets: [Int], number: Int) -> Int? {
  claim if result is some(holder) {
    0 <= holder < tickets.size and tickets[..holder].sum() <= number < tickets[..holder + 1].sum()
  }

  claim if 0 <= number < tickets.sum() { result is not none }

  if number < 0 { return none }
  var dealt = 0
  for holder, count in tickets {
    dealt += count
    if number < dealt { return holder }
  }

  none
}
