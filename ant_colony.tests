import random
import ./tests/helpers/doors { Doors, aimed_round, colony_of, numbers_per_draw }
import ./tests/helpers/mazes { Few, Fork, Maze, Small, every_choice }
import ./tests/helpers/quotes { NoQuote, Quote }
import ./tests/helpers/saves { read_back }

test "the rules hold in any maze" (maze: Maze, settings: Settings, seed: Int) {
  var rng = random.new(seed), colony = Colony<Int>.new(Settings { ..settings, ants: 3 })
  var lowest = F64.infinity()
  for _ in 0..8 {
    before = copy colony
    round = colony.run_round(maze, n => rng.below(n))
    expect (round.best is none) == (round.dead_ends == 3)

    if round.best is some(answer) {
      expect maze.allows(answer)
      lowest = min(lowest, answer.cost)
    }

    expect (colony.best?.cost else F64.infinity()) == lowest
    for choice in every_choice() {
      strength = colony.strengths.get(choice)
      expect settings.floor <= strength <= settings.ceiling
      if round.best is none { expect strength <= before.strengths.get(choice) }
    }
  }
}

test "as a maze changes, a round runs just when it allows the best answer" (
  first: Maze,
  changes: List<(Size, Fork)>,
  seed: Int,
) {
  var rng = random.new(seed), colony = Colony<Int>.new(Settings { ants: 3 }), maze = copy first
  for (at, fork) in changes {
    before = copy colony
    if colony.best is some(best) and not maze.allows(best) {
      expect colony.run(maze, 1, _ => panic("the round wasn't refused")) fails BadRules.stale_best(
        _
      )
      expect colony == before
    } else {
      colony.run(maze, 1, n => rng.below(n))
      if colony.best is some(best) { expect maze.allows(best) }
    }

    maze.forks[at % maze.forks.size] = fork
  }
}

test "as its settings change, a colony follows them and can still be saved" (
  maze: Maze,
  changes: List<(Few, Settings)>,
  pairing: Pairing,
  seed: Int,
) {
  var rng = random.new(seed), colony = Colony<Int>.new(Settings { pairing })
  for (extra_ants, generated) in changes {
    before = copy colony
    settings = Settings { ..generated, ants: 1 + extra_ants, pairing }
    colony.change_settings(settings.ants, settings.rate, settings.floor, settings.ceiling)
    expect colony.strengths.settings == settings
    expect colony.best == before.best and colony.rounds == before.rounds
    expect read_back(colony, :json) == colony

    round = colony.run_round(maze, n => rng.below(n))
    expect (round.best is none) == (round.dead_ends == settings.ants)
    for choice in every_choice() {
      expect settings.floor <= colony.strengths.get(choice) <= settings.ceiling
    }
  }
}

test "only the round's cheapest answer is reinforced, and the first wins a tie" {
  var colony = colony_of(4)
  start = colony.strengths.baseline
  round = aimed_round(edit colony, Doors { costs: [5.0, none, -3.0, -3.0] }, [0, 1, 2, 3])
  expect round == Round<Int> { best: Answer { pieces: [2], cost: -3.0 }, dead_ends: 1 }
  expect colony.best == round.best and colony.rounds == 1
  expect colony.strengths.get(:piece(2)) > start
  expect colony.strengths.get(:piece(each(0, 1, 3))) < start
}

test "a round reports the first of its cheapest answers" (costs: [Small?; 3], aims: List<Few>) {
  if aims.is_empty() { return }
  doors = Doors { costs: costs.map(cost => cost.map(whole => F64(whole))) }
  answers = aims.filter_map(door => Answer<Int> { pieces: [door], cost: try doors.costs[door] })
  var colony = colony_of(aims.size)
  round = aimed_round(edit colony, doors, aims.map(door => Int(door)))
  expect round.best == answers.sorted_by(answer => answer.cost).first()
  expect round.dead_ends == aims.size - answers.size
}

test "a round that does no better is learned from, but doesn't replace the best" {
  var colony = colony_of(1)
  doors = Doors { costs: [1.0, each(1.0, 9.0)] }
  _ = aimed_round(edit colony, doors, [0])
  before = colony.strengths.get(:piece(1))
  _ = aimed_round(edit colony, doors, [1])
  expect colony.best == Answer<Int> { pieces: [0], cost: 1.0 }
  expect colony.strengths.get(:piece(1)) > before
}

test "a round of dead ends keeps the best, and everything fades" {
  var colony = colony_of(2)
  doors = Doors { costs: [1.0, none] }
  _ = aimed_round(edit colony, doors, [0, 0])
  before = copy colony
  expect aimed_round(edit colony, doors, [1, 1]) == Round<Int> { best: none, dead_ends: 2 }
  expect colony.best == before.best
  expect every_choice().all(choice => colony.strengths.get(choice) < before.strengths.get(choice))
}

test "a piece that has long been passed over can still be chosen" {
  var colony = Colony<Int>.new(Settings { ants: 1, rate: 1.0, floor: 5e-324 })
  doors = Doors { costs: [2.0, 1.0] }
  colony.run(doors, 100, _ => 0)
  expect colony.best?.cost == 2.0 and colony.rounds == 100
  colony.run(doors, 1, limit => limit - 1)
  expect colony.best?.cost == 1.0
}

test "an offer with no appeal stays a last resort once all have faded to a very low floor" {
  // Both pieces lead to dead ends, and then both lead to answers.
  start = Fork { allowed: [(0, 0), (1, 1)], cost: none }
  closed = Fork { allowed: [], cost: none }
  open = Fork { allowed: [], cost: 1 }
  var colony = Colony<Int>.new(Settings { ants: 1, rate: 0.5, floor: 1e-200 })
  colony.run(Maze { forks: [start, closed, closed] }, 700, _ => 0)

  // These numbers draw the ticket that's under a millionth of the way along.
  var numbers: List<Int> = [0, 4000, 0, 0]
  round = colony.run_round(Maze { forks: [start, open, open] }, _ => numbers.remove(0))
  expect round.best == Answer<Int> { pieces: [1], cost: 1.0 }
}

test "each of a great many offers can be chosen" {
  doors = Doors { costs: List.filled_by(1000, door => some(F64(door))) }
  for door in 0..1000 {
    var colony = colony_of(1)
    expect aimed_round(edit colony, doors, [door]).best
      == Answer<Int> { pieces: [door], cost: F64(door) }
  }
}

test "a round that fails changes nothing" {
  var colony = colony_of(2)
  before = copy colony
  expect aimed_round(edit colony, Doors { costs: [1.0, F64.nan()] }, [0, 1]) fails BadRules.cost(_)
  expect aimed_round(edit colony, Doors { costs: [1.0, 2.0] }, [0, 7]) fails BadRandomNumber { .. }
  expect colony == before
}

data OutOfNumbers {}

test "a run that fails keeps the rounds before that one, and can go on" (seed: Int) {
  doors = Doors { costs: [3.0, none, 1.0, 2.0] }
  finished = each(0, 1, 4)
  var rng = random.new(seed), expected = colony_of(2)
  expected.run(doors, finished, n => rng.below(n))

  // Each ant has one draw, so the numbers run out at each point of the next round's two draws.
  var same_rng = random.new(seed), colony = colony_of(2)
  var numbers_left = 2 * finished * numbers_per_draw + each(0..2 * numbers_per_draw)
  expect colony.run(doors, 5, n => {
    numbers_left -= 1
    if numbers_left < 0 { fail OutOfNumbers {} }
    same_rng.below(n)
  }) fails OutOfNumbers {}

  expect colony == expected and colony.rounds == finished and numbers_left == -1

  expected.run(doors, 2, _ => 0)
  colony.run(doors, 2, _ => 0)
  expect colony == expected and colony.rounds == finished + 2
}

test "a step with a single offer takes no random number" {
  var colony = colony_of(1)
  expect colony.run(Doors { costs: [1.0] }, 1, _ => fail OutOfNumbers {}) succeeds
}

test "a piece that's offered twice has both chances" {
  end = Fork { allowed: [], cost: 1 }
  maze = Maze { forks: [Fork { allowed: [(0, 1), (1, 1), (0, 1)], cost: none }, end, end] }
  var wins = [0; 2]
  for part in 0..30 {
    var colony = colony_of(1)
    round = colony.run_round(maze, limit => limit * (2 * part + 1) / 60)
    if round.best is some(answer) { wins[answer.pieces[0]] += 1 }
  }

  expect wins == [20, 10]
}

test "an answer can be empty" {
  var colony = colony_of(1)
  colony.run(Quote { price: 0.0 }, 1, Random.below)
  expect colony.best == Answer<Int> { pieces: [], cost: 0.0 }
}

test "an empty answer can be a dead end" {
  var colony = colony_of(2)
  expect colony.run_round(Doors { costs: [] }, Random.below) == Round<Int> { dead_ends: 2 }
}

test "the user's own failure reaches the user" {
  var colony = colony_of(1)
  expect colony.run(Quote { price: none }, 1, Random.below) fails NoQuote {}
}

test "the user's own failure reaches the user from the check of the best answer" {
  var colony = colony_of(1)
  colony.run(Quote { price: 1.0 }, 1, Random.below)
  before = copy colony
  expect colony.run(Quote { price: none }, 1, Random.below) fails NoQuote {}
  expect colony == before
}

test "a failure says what was wrong" {
  expect "{BadRules.appeal(-1.5)}" == "an appeal must be 0 or more, but the rules gave -1.5"
  expect "{BadRules.cost(F64.nan())}".starts_with("a cost must be finite, or none for a dead end")
  expect "{BadAnswer.not_offered(2)}" == "the answer's piece at step 2 isn't offered"
  expect "{BadAnswer.unfinished}".starts_with("the answer is unfinished")
  expect "{BadAnswer.dead_end}" == "the answer is a dead end"
  expect "{BadRandomNumber { number: 9, limit: 9 }}" == "the random number 9 isn't from 0 to 8"
}

test "the defaults are those in README.md" {
  expect Colony<Int>.new().strengths.settings
    == Settings { ants: 20, rate: 0.1, floor: 0.003, ceiling: 1.0, pairing: :in_order }
}
