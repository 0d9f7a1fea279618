// Each offer's chance of being chosen, and the random numbers that a choice takes.
import ant_colony { Answer, BadRandomNumber, Colony, Settings }
import random
import ./helpers/doors { Doors, aimed_round, colony_of }
import ./helpers/mazes { Fork, Maze }

fn free_doors(appeals: [F64]) -> Doors { Doors { costs: appeals.map(_ => some(0.0)), appeals } }
fn equal_doors(count: Size) -> Doors { free_doors(List.filled(count, 1.0)) }

// One ant, which learns nothing.
fn lone_ant() -> Colony<Int> { Colony.new(Settings { ants: 1, floor: 1.0, ceiling: 1.0 }) }

fn door_taken(edit colony: Colony<Int>, doors: Doors, random_below: fn(Int) -> Int) -> Int {
  answer = colony.run_round(doors, random_below).best else panic("no door is a dead end")
  answer.pieces[0]
}

// How often each door is taken in this many rounds.
fn visits(doors: Doors, rounds: Size, random_below: fn(Int) -> Int) -> List<Int> {
  var colony = lone_ant(), counts = List.filled(doors.appeals.size, 0)
  for _ in 0..rounds { counts[door_taken(edit colony, doors, random_below)] += 1 }
  counts
}

test "a 32-bit number modulo n takes equal doors equally often" {
  var rng = random.new(1)
  for count in visits(equal_doors(10), 20_000, n => rng.below(1 << 32) % n) {
    expect 1800 <= count <= 2200
  }
}

test "a 31-bit generator takes doors in proportion to their appeals" {
  var x = 1
  counts = visits(free_doors([1.0, 3.0]), 20_000, n => {
    x = x * 48271 % 2147483647
    x % n
  })

  expect 14_700 <= counts[1] <= 15_300
}

type Width = Int where 16 <= it <= 62

test "a generator of any width gives each door its chance" (
  appeals: [u8; 4],
  bits: Width,
  seed: Int,
) {
  doors = free_doors(List.filled_by(4, door => 1.0 + F64(appeals[door])))
  total = doors.appeals.sum(appeal => appeal)
  var rng = random.new(seed)

  // The margin is over eight standard deviations.
  for door, count in visits(doors, 2000, n => rng.below(1 << bits) % n) {
    expect (F64(count) / 2000.0 - doors.appeals[door] / total).abs() < 0.09
  }
}

test "the first and last of 100,000 doors are reached by small numbers" {
  var colony = lone_ant(), largest = 0
  is_last = each(false, true)
  door = door_taken(edit colony, equal_doors(100_000), n => {
    largest = max(largest, n)
    if is_last { n - 1 } else { 0 }
  })

  expect largest <= 65_536
  expect door == if is_last { 99_999 } else { 0 }
}

test "a number that's out of range is refused among 100,000 doors" {
  var colony = lone_ant()
  expect colony.run(equal_doors(100_000), 1, n => n) fails BadRandomNumber { .. }
  expect colony == lone_ant()
}

test "a piece that has long been passed over can still be chosen" {
  var colony = Colony<Int>.new(Settings { ants: 1, rate: 1.0, floor: 5e-324 })
  doors = Doors { costs: [2.0, 1.0] }
  colony.run(doors, 100, _ => 0)
  expect colony.best?.cost == 2.0 and colony.rounds == 100
  colony.run(doors, 1, limit => limit - 1)
  expect colony.best?.cost == 1.0
}

test "an offer with no appeal stays a last resort once all have faded to a very low floor" {
  // Both pieces lead to dead ends, and then both lead to answers.
  start = Fork { allowed: [(0, 0), (1, 1)], cost: none }
  closed = Fork { allowed: [], cost: none }
  open = Fork { allowed: [], cost: 1 }
  var colony = Colony<Int>.new(Settings { ants: 1, rate: 0.5, floor: 1e-200 })
  colony.run(Maze { forks: [start, closed, closed] }, 700, _ => 0)

  // These numbers draw the ticket that's under a millionth of the way along.
  var numbers: List<Int> = [0, 4000, 0, 0]
  round = colony.run_round(Maze { forks: [start, open, open] }, _ => numbers.remove(0))
  expect round.best == Answer<Int> { pieces: [1], cost: 1.0 }
}

test "each of a great many offers can be chosen" {
  doors = Doors { costs: List.filled_by(1000, door => some(F64(door))) }
  for door in 0..1000 {
    var colony = colony_of(1)
    expect aimed_round(edit colony, doors, [door]).best
      == Answer<Int> { pieces: [door], cost: F64(door) }
  }
}

test "a piece that's offered twice has both chances" {
  end = Fork { allowed: [], cost: 1 }
  maze = Maze { forks: [Fork { allowed: [(0, 1), (1, 1), (0, 1)], cost: none }, end, end] }
  var wins = [0; 2]
  for part in 0..30 {
    var colony = colony_of(1)
    round = colony.run_round(maze, limit => limit * (2 * part + 1) / 60)
    if round.best is some(answer) { wins[answer.pieces[0]] += 1 }
  }

  expect wins == [20, 10]
}

test "a step with a single offer takes no random number" {
  var colony = colony_of(1)
  expect colony.run(Doors { costs: [1.0] }, 1, _ => panic("no number is needed")) succeeds
}
