// With these, every strength starts at 8.5, and the arithmetic is exact.
fn halving(pairing: Pairing) -> Strengths<Int> {
  Strengths.new(Settings { rate: 0.5, floor: 1.0, ceiling: 16.0, pairing })
}

test "an answer's choices gain, and the rest fade" {
  var strengths = halving(:in_order)
  strengths.learn_from([1, 2])

  gained: List<Choice<Int>> = [:piece(1), :piece(2), :first(1), :pairing(1, 2)]
  faded: List<Choice<Int>> = [:piece(3), :first(2), :pairing(2, 1), :pairing(1, 3)]
  for choice in gained { expect strengths.get(choice) == 12.25 }
  for choice in faded { expect strengths.get(choice) == 4.25 }
}

// At a rate of a half, a rate can't be told from what it leaves.
test "the rate is the share that's lost, or the share of the way to the ceiling that's gained" {
  var strengths = Strengths<Int>.new(Settings { rate: 0.25, floor: 4.0, ceiling: 12.0 })
  expect strengths.get(:piece(1)) == 8.0
  for (gained, faded) in [(9.0, 6.0), (9.75, 4.5), (10.3125, 4.0)] {
    strengths.learn_from([1])
    expect strengths.get(:piece(1)) == gained and strengths.get(:piece(2)) == faded
  }
}

test "a pairing that goes either way is learned in both directions" {
  var strengths = halving(:either_way)
  strengths.learn_from([1, 2, 3])
  expect strengths.get(:pairing(1, 2)) == 12.25 and strengths.get(:pairing(2, 1)) == 12.25
  expect strengths.get(:pairing(1, 3)) == 4.25
}

test "pieces that go together are all paired with each other" {
  var strengths = halving(:together)
  strengths.learn_from([1, 2, 3])
  (a, b) = (each(1..=4), each(1..=4))
  expect strengths.get(:pairing(a, b)) == if a != b and a != 4 and b != 4 { 12.25 } else { 4.25 }
  expect strengths.get(:first(a)) == 4.25
}

test "without pairings, only pieces are learned" {
  var strengths = halving(:unpaired)
  strengths.learn_from([1, 2])
  expect strengths.learned.keys() == [:piece(1), :piece(2)]
}

test "a choice that's made twice gains once" {
  var strengths = halving(:in_order)
  strengths.learn_from([1, 1, 1])
  expect strengths.get(:piece(1)) == 12.25 and strengths.get(:pairing(1, 1)) == 12.25
}

test "a long answer with few kinds of piece lists few choices" {
  pieces = List.filled_by(2000, at => at % 4)
  expect choices_in(pieces, :together).size <= 3 * pieces.size
}

test "strengths stop at the floor and the ceiling, and faded ones are forgotten" {
  var strengths = halving(:unpaired)
  strengths.learn_from([1])
  for _ in 0..100 { strengths.learn_from([2]) }
  expect strengths.get(:piece(1)) == 1.0 and strengths.get(:piece(2)) == 16.0
  expect strengths.learned.keys() == [:piece(2)]
}

type Few = Int where 0 <= it < 3

// Each step is an answer to learn from, perhaps after a change of settings.
test "strengths agree with a full table" (
  steps: List<(Settings?, List<Few>)>,
  generated: Settings,
) {
  limits = each(
    generated,
    Settings {},
    Settings { rate: 0.5, floor: 1.0, ceiling: 16.0 },
    Settings { rate: 0.3, floor: 2.0, ceiling: 5.0 },
    Settings { rate: 1.0, floor: 5e-324, ceiling: F64.max_value() },
    Settings { floor: 2.0, ceiling: 2.0 },
  )

  has_changes = each(false, true)
  var settings = Settings { ..limits, pairing: each(Pairing.all) }
  var strengths = Strengths<Int>.new(settings)
  start = settings.floor + (settings.ceiling - settings.floor) / 2.0
  var singles = [start; 3], firsts = [start; 3], pairs = [[start; 3]; 3]
  for (change, answer) in steps {
    if has_changes and change is some(changed) {
      settings = Settings { ..changed, pairing: settings.pairing }
      strengths.change_settings(settings)
      keep_within(settings, edit singles)
      keep_within(settings, edit firsts)
      for edit row in pairs { keep_within(settings, edit row) }
    }

    strengths.learn_from(answer.map(piece => Int(piece)))
    for a in 0..3 {
      is_first = settings.pairing is :in_order | :either_way and answer.size > 0 and answer[0] == a
      singles[a] = next_strength(settings, singles[a], answer.any(piece => piece == a))
      firsts[a] = next_strength(settings, firsts[a], is_first)
      expect strengths.get(:piece(a)) == singles[a] and strengths.get(:first(a)) == firsts[a]

      for b in 0..3 {
        pairs[a][b] =
          next_strength(settings, pairs[a][b], are_paired(answer, settings.pairing, a, b))
        expect strengths.get(:pairing(a, b)) == pairs[a][b]
      }
    }
  }
}

fn keep_within(settings: Settings, edit row: [F64; 3]) {
  for edit strength in row {
    if strength < settings.floor { strength = settings.floor }
    if strength > settings.ceiling { strength = settings.ceiling }
  }
}

fn next_strength(settings: Settings, strength: F64, is_chosen: Bool) -> F64 {
  if is_chosen {
    min(strength + (settings.ceiling - strength) * settings.rate, settings.ceiling)
  } else {
    max(strength * (1.0 - settings.rate), settings.floor)
  }
}

fn are_paired(answer: [Few], pairing: Pairing, a: Int, b: Int) -> Bool {
  match pairing {
    :in_order => follows(answer, a, b)
    :either_way => follows(answer, a, b) or follows(answer, b, a)
    :together if a == b => answer.count(piece => piece == a) >= 2
    :together => answer.any(piece => piece == a) and answer.any(piece => piece == b)
    :unpaired => false
  }
}

fn follows(answer: [Few], earlier: Int, later: Int) -> Bool {
  for at in 1..answer.size {
    if answer[at - 1] == earlier and answer[at] == later { return true }
  }

  false
}
