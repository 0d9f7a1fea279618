// Searches whose random numbers come from small generators.
import ant_colony { BadRandomNumber, Colony, Settings }
import random
import ./helpers/doors { Doors }

fn free_doors(appeals: [F64]) -> Doors { Doors { costs: appeals.map(_ => some(0.0)), appeals } }
fn equal_doors(count: Size) -> Doors { free_doors(List.filled(count, 1.0)) }

// One ant, which learns nothing.
fn lone_ant() -> Colony<Int> { Colony.new(Settings { ants: 1, floor: 1.0, ceiling: 1.0 }) }

fn door_taken(edit colony: Colony<Int>, doors: Doors, random_below: fn(Int) -> Int) -> Int {
  answer = colony.run_round(doors, random_below).best else panic("no door is a dead end")
  answer.pieces[0]
}

// How often each door is taken in this many rounds.
fn visits(doors: Doors, rounds: Size, random_below: fn(Int) -> Int) -> List<Int> {
  var colony = lone_ant(), counts = List.filled(doors.appeals.size, 0)
  for _ in 0..rounds { counts[door_taken(edit colony, doors, random_below)] += 1 }
  counts
}

test "a 32-bit number modulo n takes equal doors equally often" {
  var rng = random.new(1)
  for count in visits(equal_doors(10), 20_000, n => rng.below(1 << 32) % n) {
    expect 1800 <= count <= 2200
  }
}

test "a 31-bit generator takes doors in proportion to their appeals" {
  var x = 1
  counts = visits(free_doors([1.0, 3.0]), 20_000, n => {
    x = x * 48271 % 2147483647
    x % n
  })

  expect 14_700 <= counts[1] <= 15_300
}

type Width = Int where 16 <= it <= 62

test "a generator of any width gives each door its chance" (
  appeals: [u8; 4],
  bits: Width,
  seed: Int,
) {
  doors = free_doors(List.filled_by(4, door => 1.0 + F64(appeals[door])))
  total = doors.appeals.sum(appeal => appeal)
  var rng = random.new(seed)

  // The margin is over eight standard deviations.
  for door, count in visits(doors, 2000, n => rng.below(1 << bits) % n) {
    expect (F64(count) / 2000.0 - doors.appeals[door] / total).abs() < 0.09
  }
}

test "the first and last of 100,000 doors are reached by small numbers" {
  var colony = lone_ant(), largest = 0
  is_last = each(false, true)
  door = door_taken(edit colony, equal_doors(100_000), n => {
    largest = max(largest, n)
    if is_last { n - 1 } else { 0 }
  })

  expect largest <= 65_536
  expect door == if is_last { 99_999 } else { 0 }
}

test "a number that's out of range is refused among 100,000 doors" {
  var colony = lone_ant()
  expect colony.run(equal_doors(100_000), 1, n => n) fails BadRandomNumber { .. }
  expect colony == lone_ant()
}
