// Picks which of a round's answers go to the polisher.
import ./rules { Answer }

pub type PolishCount = Int where it >= 1

// The cheapest few different answers of those that it's given. It holds at most twice as many as
// it needs, however many ants there are.
pub type Shortlist<Piece: Key + Copy + Owned> {
  pub readonly count: PolishCount,
  pub readonly answers: List<Answer<Piece>> = [],

  // The pieces of each of `answers`. A repeat of one that has been let go costs the same and comes
  // later, so it can't make the list either.
  held: Set<List<Piece>> = Set(),
}

pub fn Shortlist.new(count: PolishCount) -> Shortlist<Piece> { Shortlist { count } }

pub fn Shortlist.add(edit self, answer: Answer<Piece>) {
  claim @count == old @count
  claim every kept in @answers { identical(kept, answer) or is_among(kept, old @answers) }

  if not @held.add(answer.pieces) { return }
  @answers.push(answer)
  if @answers.size / 2 >= @count { @trim() }
}

// Returns up to `count` answers. Those that tie are in the order that they were added.
pub fn Shortlist.cheapest_first(take self) -> List<Answer<Piece>> {
  claim result.size <= @count
  claim every kept in result { is_among(kept, @answers) }

  var shortlist = self
  shortlist.trim()
  shortlist.answers
}

fn Shortlist.trim(edit self) {
  claim @count == old @count and @answers.size <= @count
  claim every kept in @answers { is_among(kept, old @answers) }

  @answers.sort_by(answer => answer.cost)
  if @answers.size <= @count { return }
  for answer in @answers.split_off(@count) { _ = @held.swap_remove(answer.pieces) }
}

spec fn is_among<Piece>(answer: Answer<Piece>, answers: [Answer<Piece>]) -> Bool {
  any other in answers { identical(other, answer) }
}
