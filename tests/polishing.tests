// Polishing the ants' answers. With numbers that are all 0, every ant packs the tent.
import ant_colony {
  Answer, BadAnswer, BadRules, Colony, Offer, Pairing, PolishCount, Round, Rules, Settings,
}
import json
import random
import /demo/round_trip { sample_deliveries }
import ./helpers/camping { Item, Packing, expect_strength, food, new_colony, stove, tent }
import ./helpers/doors { Aim, Doors, colony_of, numbers_per_draw }
import ./helpers/mazes { Maze, every_path }
import ./helpers/trips { numbers_taken }

const packing = Packing {}
const just_tent = Answer<Item> { pieces: [tent], cost: -60.0 }
const meal = Answer<Item> { pieces: [stove, food], cost: -85.0 }

test "a round learns from a polished answer that beats its ants'" {
  var colony = new_colony(), given = List<Answer<Item>>()
  round = colony.run_polished_round(packing, _ => 0, 3, answer => {
    given.push(answer)
    [stove, food]
  })

  expect given == [just_tent]
  expect round == Round<Item> { best: meal, is_polished: true }
  expect colony.best == meal and colony.rounds == 1
  expect_strength(colony, :piece(each(stove, food)), 0.8)
  expect_strength(colony, :piece(tent), 0.3)
}

test "a polished answer that the rules don't allow is dropped" {
  var colony = new_colony()
  round = colony.run_polished_round(packing, _ => 0, 3, _ => [tent, stove])
  expect round == Round<Item> { best: just_tent, dropped: [:not_offered(2)] }
  expect_strength(colony, :piece(tent), 0.8)
  expect_strength(colony, :piece(each(stove, food)), 0.3)
}

test "a run says how many answers were dropped in all" {
  var colony = new_colony()
  expect colony.run_polished(packing, 4, _ => 0, 3, _ => [tent, stove]) == 4
  expect colony.run_polished(packing, 2, _ => 0, 3, _ => [stove, food]) == 0
  expect colony.run_polished(packing, 0, _ => 0, 3, _ => panic("it polished")) == 0
  expect colony.rounds == 6 and colony.best == meal
}

test "a polished answer that only ties with the colony's best doesn't replace it" {
  var colony = new_colony()
  _ = colony.suggest(packing, [food, stove], 0)
  expect colony.run_polished_round(packing, _ => 0, 1, _ => [stove, food]).best == meal
  expect colony.best?.pieces == [food, stove]
}

data OutOfPolish {}

test "the polisher's failure reaches the user, and the round changes nothing" {
  var colony = new_colony()
  expect colony.run_polished_round(
    packing,
    _ => 0,
    3,
    _ => fail OutOfPolish {},
  ) fails OutOfPolish {}
  expect colony.run_polished_round(
    packing,
    _ => 0,
    3,
    _ => fail BadAnswer.unfinished,
  ) fails BadAnswer.unfinished
  expect json.encode(colony) == json.encode(new_colony())
}

test "a polished run that fails keeps the rounds before that one" {
  var colony = new_colony(), expected = new_colony(), calls = 0
  _ = expected.run_polished(packing, 2, _ => 0, 3, _ => [stove, food])
  expect colony.run_polished(packing, 5, _ => 0, 3, _ => {
    calls += 1
    if calls == 3 { fail OutOfPolish {} }
    [stove, food]
  }) fails OutOfPolish {}

  expect colony == expected and calls == 3
}

data OutOfNumbers {}

test "the source and the polisher can fail with different errors" {
  var colony = new_colony()
  has_numbers = each(false, true)
  source = {
    _ = colony.run_polished(
      packing,
      1,
      _ => if has_numbers { 0 } else { fail OutOfNumbers {} },
      1,
      _ => fail OutOfPolish {},
    )
    "neither"
  } catch error {
    match error {
      OutOfNumbers {} => "source"
      OutOfPolish {} => "polisher"
      else => "package"
    }
  }

  expect source == if has_numbers { "polisher" } else { "source" }
}

test "a polished round refuses a stale best before anything else" {
  var colony = new_colony()
  _ = colony.suggest(packing, [tent], 0)
  dearer = Packing { fee: 1.0 }
  expect colony.run_polished_round(
    dearer,
    _ => panic("an ant ran"),
    1,
    _ => panic("it polished"),
  ) fails BadRules.stale_best(_)
}

// Six ants take A, C, D, C, B and E. It returns the round, and the doors that the polisher got.
fn polish_doors(count: PolishCount, polisher: fn(Int) -> List<Int>?) -> (Round<Int>, Text) {
  doors = Doors { costs: [3.0, 1.0, 1.0, none, 2.0] }
  var colony = colony_of(6), aim = Aim { doors, targets: [0, 2, 3, 2, 1, 4] }, given = ""
  round = colony.run_polished_round(doors, limit => aim.below(limit), count, answer => {
    door = answer.pieces[0]
    expect answer.cost == doors.costs[door]
    given.push("ABCDE"[door])
    polisher(door)
  })

  expect aim.asked == 6 * numbers_per_draw and colony.best == round.best
  (round, given)
}

const door_c = Answer<Int> { pieces: [2], cost: 1.0 }

test "the polisher gets the cheapest different answers, with ties in order" {
  (count, doors) = each((1, "C"), (3, "CBE"), (9, "CBEA"), (Int.max_value(), "CBEA"))
  expect polish_doors(count, _ => none) == (Round<Int> { best: door_c, dead_ends: 1 }, doors)
}

test "an ant's answer wins a tie with a polished one" {
  expect polish_doors(3, _ => [1]) == (Round<Int> { best: door_c, dead_ends: 1 }, "CBE")
}

test "a polished dead end is dropped, and isn't counted among the ants'" {
  expect polish_doors(3, _ => [3]).0
    == Round<Int> { best: door_c, dead_ends: 1, dropped: [:dead_end, :dead_end, :dead_end] }
}

test "a round says why each answer was dropped, in order" {
  returned: List<List<Int>> = [[7], [], [3], [], [0, 0]]
  expect polish_doors(9, door => returned[door]).0.dropped
    == [:dead_end, :unfinished, :not_offered(2), :not_offered(1)]
}

test "of polished answers that tie, the first wins" {
  doors = Doors { costs: [5.0, 1.0, 1.0, 6.0] }
  var colony = colony_of(2), aim = Aim { doors, targets: [3, 0] }
  round = colony.run_polished_round(
    doors,
    limit => aim.below(limit),
    2,
    answer => if answer.pieces[0] == 0 { [2] } else { [1] },
  )

  expect round == Round<Int> { best: door_c, is_polished: true }
}

test "a round of dead ends polishes nothing" {
  var colony = colony_of(2)
  round = colony.run_polished_round(Doors { costs: [none] }, _ => 0, 2, _ => panic("it was called"))
  expect round == Round<Int> { dead_ends: 2 } and colony.rounds == 1
}

test "a polished answer whose cost isn't finite fails the round, which changes nothing" {
  doors = Doors { costs: [1.0, each(F64.nan(), F64.infinity(), -F64.infinity())] }
  var colony = colony_of(1)
  expect colony.run_polished_round(doors, _ => 0, 1, _ => [1]) fails BadRules.cost(_)
  expect colony == colony_of(1)
}

test "a polished answer that fails the round is the last that the polisher is asked for" {
  doors = Doors { costs: [1.0, F64.infinity(), 2.0] }
  var colony = Colony<Int>.new(Settings { ants: 2 }), aim = Aim { doors, targets: [0, 2] }
  var given = List<Int>()
  before = copy colony
  expect colony.run_polished_round(doors, limit => aim.below(limit), 2, answer => {
    given.extend(answer.pieces)
    [1]
  }) fails BadRules.cost(_)

  expect given == [0] and colony == before
}

// Its second door fails with a type that the package uses too.
data Trap {}

Trap is Rules<Int> {
  fn start(self) -> Int? { none }
  fn offers(self, opened: Int?) -> List<Offer<Int>> { Doors { costs: [1.0, 1.0] }.offers(opened) }
  fn add(self, edit opened: Int?, door: Int) { opened = door }
  fn cost(self, opened: Int?) -> F64? fails BadAnswer {
    if opened == 1 { fail BadAnswer.dead_end }
    1.0
  }
}

test "a cost that fails on a polished answer isn't taken for a dropped one" {
  var colony = colony_of(1)
  expect colony.run_polished_round(Trap {}, _ => 0, 1, _ => [1]) fails BadAnswer.dead_end
  expect colony == colony_of(1)
}

test "in any maze, a polished round is a plain one with a better best" (
  maze: Maze,
  settings: Settings,
  seed: Int,
) {
  paths = every_path()
  var rng = random.new(seed), whim = random.new(seed ^ 1)
  var colony = Colony<Int>.new(Settings { ..settings, ants: 3 })
  for _ in 0..6 {
    var plain = copy colony, plain_rng = copy rng, taught = copy colony
    var expected = plain.run_round(maze, n => plain_rng.below(n))

    // The polisher returns an allowed answer, or any list at all.
    choices = if whim.below(2) == 0 {
      paths
    } else {
      paths.filter(path => maze.flaw_in(path) is none)
    }

    var returned = List<List<Int>>()
    round = colony.run_polished_round(maze, n => rng.below(n), 2, _ => {
      pieces = try whim.choice(choices)
      returned.push(pieces)
      pieces
    })

    for pieces in returned {
      if maze.flaw_in(pieces) is some(flaw) {
        expected.dropped.push(flaw)
      } else if maze.cost(pieces) is some(cost)
          and expected.best is some(best)
          and cost < best.cost {
        expected = Round { ..expected, best: Answer { pieces, cost }, is_polished: true }
      }
    }

    expect round == expected
      and colony.rounds == plain.rounds
      and rng.below(999) == plain_rng.below(999)
    if round.is_polished and round.best is some(best) {
      _ = taught.suggest(maze, best.pieces, 1)
      expect colony.strengths == taught.strengths and colony.best == taught.best
    } else {
      expect json.encode(colony) == json.encode(plain)
    }
  }
}

type Meddling = nothing | same | cut_short

test "a polisher that never does better leaves the search as it was" {
  settings = Settings { pairing: each(Pairing.all) }
  var rng = random.new(2), plain = Colony<Int>.new(settings)
  taken = numbers_taken(edit plain, edit rng, 30)

  meddling = each(Meddling.all)
  var same_rng = random.new(2), colony = Colony<Int>.new(settings), also_taken = 0, calls = 0
  dropped = colony.run_polished(
    sample_deliveries(),
    30,
    n => {
      also_taken += 1
      same_rng.below(n)
    },
    5,
    answer => {
      calls += 1
      match meddling {
        :nothing => none
        :same => answer.pieces
        :cut_short => copy answer.pieces[..answer.pieces.size - 1]
      }
    },
  )

  expect json.encode(colony) == json.encode(plain) and also_taken == taken
  expect 30 < calls <= 150 and dropped == if meddling is :cut_short { calls } else { 0 }
}
