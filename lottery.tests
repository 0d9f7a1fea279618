import random

const most = (1 << 32) + 1

test deal_tickets {
  [2.0, 1.0, 0.0]       => [most, most / 2 + 1, 1]
  [1e-300, 1e300]       => [1, most]
  [0.0, 0.0]            => [most, most]
  [F64.infinity(), 5.0] => [most, 1]
}

test holder_of {
  [2, 1], -1 => none
  [2, 1], 0  => 0
  [2, 1], 1  => 0
  [2, 1], 2  => 1
  [2, 1], 3  => none
}

test "entrants win in proportion to their weights" {
  var rng = random.new(1), wins = [0; 3]
  for _ in 0..10_000 { wins[draw([1.0, 3.0, 6.0], n => rng.below(n))] += 1 }
  for entrant, expected in [1000, 3000, 6000] { expect (wins[entrant] - expected).abs() < 150 }
}

test "an entrant with no weight can still win" {
  expect draw([0.0, 1e300], _ => 0) == 0
  expect draw([1e300, 0.0], n => n - 1) == 1
}

test "a random number that's out of range is refused" {
  expect draw([1.0, 1.0], _ => -1) fails BadRandomNumber { number: -1, .. }
  expect draw([1.0, 1.0], n => n) fails BadRandomNumber { .. }
}

test "each of a draw's numbers is checked" {
  bad = each(Int.min_value(), -1, base, Int.max_value())
  var numbers = List.filled(numbers_per_draw, 0)
  numbers[each(0..numbers_per_draw)] = bad
  expect draw([1.0, 1.0], _ => numbers.remove(0)) fails BadRandomNumber { number: bad, limit: base }
}

test "an entrant with no weight has about one chance in four billion against the favorite" {
  count = deal_tickets([0.0, 1.0]).sum()
  expect ticket_for(outcome_count / 4_300_000_000, count) == 0
  expect ticket_for(outcome_count / 4_290_000_000, count) == 1
}

test "a generator whose low bits soon repeat doesn't repeat its draws" {
  var x = 1, outcomes = Set<i128>()
  for _ in 0..20_000 {
    outcomes.add(random_outcome(n => {
      x = (x * 1664525 + 1013904223) % (1 << 32)
      x % n
    }))
  }

  expect outcomes.size == 20_000
}
