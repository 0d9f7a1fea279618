// Any rules at all, for up to three steps among three pieces: the table says what's allowed after
// each partial answer, and what it costs if nothing is.
import ant_colony { Answer, BadAnswer, Choice, Offer, Rules }

pub type Few = Int where 0 <= it < 3
pub type Small = Int where -2 <= it <= 2
pub data Fork { allowed: List<(Few, u8)>, cost: Small? }
pub data Maze { forks: List<Fork> } where forks.size > 0

fn Maze.fork_after(self, path: [Int]) -> Fork {
  var number = 0
  for piece in path { number = number * 3 + piece + 1 }
  @forks[number % @forks.size]
}

pub Maze is Rules<Int> {
  fn start(self) -> List<Int> { [] }

  fn offers(self, path: List<Int>) -> List<Offer<Int>> {
    if path.size == 3 { return [] }
    @fork_after(path).allowed.map(((piece, appeal)) => Offer<Int> { piece, appeal: F64(appeal) })
  }

  fn add(self, edit path: List<Int>, piece: Int) { path.push(piece) }
  fn cost(self, path: List<Int>) -> F64? { F64(try @fork_after(path).cost) }
}

pub fn Maze.allows(self, answer: Answer<Int>) -> Bool {
  for at, piece in answer.pieces {
    if not @offers(copy answer.pieces[..at]).any(offer => offer.piece == piece) { return false }
  }

  @offers(answer.pieces).is_empty() and @cost(answer.pieces) == answer.cost
}

// The first thing that's wrong with these pieces, if anything is.
pub fn Maze.flaw_in(self, pieces: [Int]) -> BadAnswer? {
  for at, piece in pieces {
    offers = @offers(copy pieces[..at])
    if offers.all(offer => offer.piece != piece) { return :not_offered(at + 1) }
  }

  if not @offers(copy pieces).is_empty() { return :unfinished }
  if @cost(copy pieces) is none { :dead_end } else { none }
}

// Every list of up to three of a maze's pieces.
pub fn every_path() -> List<List<Int>> {
  var paths: List<List<Int>> = [[]]
  for at in 0..1 + 3 + 9 {
    for piece in 0..3 { paths.push(paths[at] + [piece]) }
  }

  paths
}

pub fn every_choice() -> List<Choice<Int>> {
  var choices = List<Choice<Int>>()
  for a in 0..3 {
    choices.extend([:piece(a), :first(a)])
    for b in 0..3 { choices.push(:pairing(a, b)) }
  }

  choices
}
