import random

const most = (1 << 32) + 1

test deal_tickets {
  [2.0, 1.0, 0.0]       => [most, most / 2 + 1, 1]
  [1e-300, 1e300]       => [1, most]
  [0.0, 0.0]            => [most, most]
  [F64.infinity(), 5.0] => [most, 1]
}

test holder_of {
  [2, 1], -1 => none
  [2, 1], 0  => 0
  [2, 1], 1  => 0
  [2, 1], 2  => 1
  [2, 1], 3  => none
}

test "entrants win in proportion to their weights" {
  var rng = random.new(1), wins = [0; 3]
  for _ in 0..10_000 { wins[draw([1.0, 3.0, 6.0], n => rng.below(n))] += 1 }
  for entrant, expected in [1000, 3000, 6000] { expect (wins[entrant] - expected).abs() < 150 }
}

test "an entrant with no weight can still win" {
  expect draw([0.0, 1e300], _ => 0) == 0
  expect draw([1e300, 0.0], n => n - 1) == 1
}

test "a random number that's out of range is refused" {
  expect draw([1.0, 1.0], _ => -1) fails BadRandomNumber { number: -1, .. }
  expect draw([1.0, 1.0], n => n) fails BadRandomNumber { .. }
}
