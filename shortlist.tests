fn shortlisted(answers: [Answer<Int>], count: PolishCount) -> List<Answer<Int>> {
  var shortlist = Shortlist<Int>.new(count)
  for answer in answers {
    shortlist.add(answer)
    expect shortlist.answers.size / 2 < count and shortlist.held.size == shortlist.answers.size
  }

  shortlist.cheapest_first()
}

// A slow model, which picks the first of the cheapest again and again.
fn picked_by_hand(answers: [Answer<Int>], count: PolishCount) -> List<Answer<Int>> {
  var picked = List<Answer<Int>>()
  while picked.size < count {
    left = answers.filter(answer => picked.all(other => other.pieces != answer.pieces))
    next = left.first_where(answer => left.all(other => answer.cost <= other.cost)) else break
    picked.push(next)
  }

  picked
}

type Few = Int where 0 <= it < 4

test "it has the cheapest different answers, with ties in order" (
  costs: [Few; 16],
  built: List<(Few, Few)>,
) {
  answers = built.map(((a, b)) => Answer<Int> { pieces: [a, b], cost: F64(costs[4 * a + b]) })
  count = each(1, 2, 3, 7, Int.max_value())
  expect shortlisted(answers, count) == picked_by_hand(answers, count)
}

test "many ties stay in order, and 0 ties with -0" {
  answers = List.filled_by(200, piece => {
    Answer<Int> { pieces: [piece], cost: if piece % 3 == 0 { 0.0 } else { -0.0 } }
  })

  count = each(1, 5, 60, 200)
  expect shortlisted(answers + answers, count) == answers[..count]
}

test "the same pieces in another order aren't a repeat" {
  forward = Answer<Int> { pieces: [1, 2], cost: 5.0 }
  backward = Answer<Int> { pieces: [2, 1], cost: 5.0 }
  expect shortlisted([forward, forward, backward], 2) == [forward, backward]
}
