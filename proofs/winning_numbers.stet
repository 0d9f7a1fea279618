// Just for the proof of `can_choose`: works out random numbers by which any entrant wins a draw.
part of lottery

// A source that gives the numbers for one draw.
pub type Script { numbers: [Int; numbers_per_draw], given: Size = 0 }

pub fn Script.to_win(weights: [F64], entrant: Int) -> Script {
  proved require 0 <= entrant < weights.size

  claim result.given == 0 and every number in result.numbers { 0 <= number < base }
  claim winner(weights, value_of(result.numbers)) == entrant

  outcome = first_outcome(first_ticket(weights, entrant), deal_tickets(weights).sum())
  Script { numbers: digits_of(outcome) }
}

// If it has no number that's below the limit, it gives one that will be refused.
pub fn Script.next_below(edit self, limit: Int) -> Int {
  number = @numbers.get(@given) else -1
  @given += 1
  if number < limit { number } else { -1 }
}

spec fn value_of(digits: [Int; numbers_per_draw]) -> Int {
  ((digits[0] * base + digits[1]) * base + digits[2]) * base + digits[3]
}

fn digits_of(outcome: i128) -> [Int; numbers_per_draw] {
  proved require 0 <= outcome < outcome_count

  claim every digit in result { 0 <= digit < base }
  claim value_of(result) == outcome

  [
    Int(outcome / base / base / base),
    Int(outcome / base / base % base),
    Int(outcome / base % base),
    Int(outcome % base),
  ]
}

// Returns the lowest outcome by which this ticket wins.
fn first_outcome(ticket: Int, ticket_count: Int) -> i128 {
  proved require 0 <= ticket < ticket_count

  claim 0 <= result < outcome_count and ticket_for(result, ticket_count) == ticket

  (ticket * outcome_count + ticket_count - 1) / ticket_count
}

// Returns the lowest ticket that this entrant holds.
fn first_ticket(weights: [F64], entrant: Int) -> Int {
  // A plain `require` would let a law panic for an entrant that was left out, and so still hold.
  proved require 0 <= entrant < weights.size

  claim holder_of(deal_tickets(weights), result) == entrant
  claim 0 <= result < deal_tickets(weights).sum()

  tickets = deal_tickets(weights)
  first = tickets[..entrant].sum()

  // No other entrant holds that ticket.
  prove every earlier in 0..entrant { tickets[..earlier + 1].sum() <= first }
  prove every later in entrant + 1..tickets.size { first < tickets[..later].sum() }

  first
}
