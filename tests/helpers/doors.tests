// The simplest rules: an answer is a single door, and costs what's behind it.
import ant_colony { AntCount, Colony, Offer, Round, Rules, Settings }

// The doors are offered in order. Those that have no appeal listed have 1.
pub data Doors { costs: List<F64?>, appeals: List<F64> = [] }

pub Doors is Rules<Int> {
  fn start(self) -> Int? { none }

  fn offers(self, opened: Int?) -> List<Offer<Int>> {
    if opened is not none { return [] }
    List.filled_by(@costs.size, door => {
      Offer<Int> { piece: door, appeal: @appeals.get(door) else 1.0 }
    })
  }

  fn add(self, edit opened: Int?, door: Int) { opened = door }
  fn cost(self, opened: Int?) -> F64? { @costs[try opened] }
}

// It learns slowly, so that its ants can be aimed.
pub fn colony_of(ants: AntCount) -> Colony<Int> { Colony.new(Settings { ants, rate: 0.01 }) }

// How many random numbers an ant takes to choose among several doors.
pub const numbers_per_draw = 4

// Random numbers by which each ant draws the middle ticket of the next of `targets`. That opens the
// door that was aimed at, as long as the doors' appeals and strengths are close.
pub data Aim { doors: Doors, targets: List<Int>, asked: Size = 0 }

pub fn Aim.below(edit self, limit: Int) -> Int {
  door = @targets[@asked / numbers_per_draw]
  @asked += 1
  limit * (2 * door + 1) / (2 * @doors.costs.size)
}

pub fn aimed_round(edit colony: Colony<Int>, doors: Doors, targets: [Int]) -> Round<Int> {
  var aim = Aim { doors, targets }
  colony.run_round(doors, limit => aim.below(limit))
}
