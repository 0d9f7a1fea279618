// Plain rounds and runs: which answer is kept and learned from, dead ends, and failures.
import ant_colony { Answer, BadRandomNumber, BadRules, Colony, Round, Settings }
import random
import ./helpers/doors { Doors, aimed_round, colony_of, numbers_per_draw }
import ./helpers/mazes { Few, Maze, Small, every_choice }
import ./helpers/quotes { NoQuote, Quote }

test "the rules hold in any maze" (maze: Maze, settings: Settings, seed: Int) {
  var rng = random.new(seed), colony = Colony<Int>.new(Settings { ..settings, ants: 3 })
  var lowest = F64.infinity()
  for _ in 0..8 {
    before = copy colony
    round = colony.run_round(maze, n => rng.below(n))
    expect (round.best is none) == (round.dead_ends == 3)

    if round.best is some(answer) {
      expect maze.allows(answer)
      lowest = min(lowest, answer.cost)
    }

    expect (colony.best?.cost else F64.infinity()) == lowest
    for choice in every_choice() {
      strength = colony.strengths.get(choice)
      expect settings.floor <= strength <= settings.ceiling
      if round.best is none { expect strength <= before.strengths.get(choice) }
    }
  }
}

test "only the round's cheapest answer is reinforced, and the first wins a tie" {
  var colony = colony_of(4)
  start = colony.strengths.baseline
  round = aimed_round(edit colony, Doors { costs: [5.0, none, -3.0, -3.0] }, [0, 1, 2, 3])
  expect round == Round<Int> { best: Answer { pieces: [2], cost: -3.0 }, dead_ends: 1 }
  expect colony.best == round.best and colony.rounds == 1
  expect colony.strengths.get(:piece(2)) > start
  expect colony.strengths.get(:piece(each(0, 1, 3))) < start
}

test "a round reports the first of its cheapest answers" (costs: [Small?; 3], aims: List<Few>) {
  if aims.is_empty() { return }
  doors = Doors { costs: costs.map(cost => cost.map(whole => F64(whole))) }
  answers = aims.filter_map(door => Answer<Int> { pieces: [door], cost: try doors.costs[door] })
  var colony = colony_of(aims.size)
  round = aimed_round(edit colony, doors, aims.map(door => Int(door)))
  expect round.best == answers.sorted_by(answer => answer.cost).first()
  expect round.dead_ends == aims.size - answers.size
}

test "a round that does no better is learned from, but doesn't replace the best" {
  var colony = colony_of(1)
  doors = Doors { costs: [1.0, each(1.0, 9.0)] }
  _ = aimed_round(edit colony, doors, [0])
  before = colony.strengths.get(:piece(1))
  _ = aimed_round(edit colony, doors, [1])
  expect colony.best == Answer<Int> { pieces: [0], cost: 1.0 }
  expect colony.strengths.get(:piece(1)) > before
}

test "a round of dead ends keeps the best, and everything fades" {
  var colony = colony_of(2)
  doors = Doors { costs: [1.0, none] }
  _ = aimed_round(edit colony, doors, [0, 0])
  before = copy colony
  expect aimed_round(edit colony, doors, [1, 1]) == Round<Int> { best: none, dead_ends: 2 }
  expect colony.best == before.best
  expect every_choice().all(choice => colony.strengths.get(choice) < before.strengths.get(choice))
}

test "the best answer fades like any other, unless it's a round's best" {
  doors = Doors { costs: [2.0, 1.0] }
  var colony = Colony<Int>.new(Settings { rate: 0.5, floor: 0.2 })
  _ = colony.suggest(doors, [1], 1)
  colony.run(doors, 1, _ => 0)
  expect colony.best?.pieces == [1]
  expect (colony.strengths.get(:piece(1)) - 0.4).abs() < 1e-12
  expect (colony.strengths.get(:piece(0)) - 0.65).abs() < 1e-12
}

test "56 rounds of dead ends erase all that the defaults have learned, but keep the best" {
  doors = Doors { costs: [none, 1.0] }
  var colony = Colony<Int>.new()
  _ = colony.suggest(doors, [1], 1000)
  colony.run(doors, 55, _ => 0)
  expect colony.strengths.get(:piece(1)).to_fixed(6) == "0.003043"
  expect colony.strengths.learned.size == 2

  colony.run(doors, 1, _ => 0)
  expect colony.strengths.get(:piece(1)) == 0.003 and colony.strengths.learned.is_empty()
  expect colony.best?.pieces == [1]
}

test "a round that fails changes nothing" {
  var colony = colony_of(2)
  before = copy colony
  expect aimed_round(edit colony, Doors { costs: [1.0, F64.nan()] }, [0, 1]) fails BadRules.cost(_)
  expect aimed_round(edit colony, Doors { costs: [1.0, 2.0] }, [0, 7]) fails BadRandomNumber { .. }
  expect colony == before
}

data OutOfNumbers {}

test "a run that fails keeps the rounds before that one, and can go on" (seed: Int) {
  doors = Doors { costs: [3.0, none, 1.0, 2.0] }
  finished = each(0, 1, 4)
  var rng = random.new(seed), expected = colony_of(2)
  expected.run(doors, finished, n => rng.below(n))

  // Each ant has one draw, so the numbers run out at each point of the next round's two draws.
  var same_rng = random.new(seed), colony = colony_of(2)
  var numbers_left = 2 * finished * numbers_per_draw + each(0..2 * numbers_per_draw)
  expect colony.run(doors, 5, n => {
    numbers_left -= 1
    if numbers_left < 0 { fail OutOfNumbers {} }
    same_rng.below(n)
  }) fails OutOfNumbers {}

  expect colony == expected and colony.rounds == finished and numbers_left == -1

  expected.run(doors, 2, _ => 0)
  colony.run(doors, 2, _ => 0)
  expect colony == expected and colony.rounds == finished + 2
}

test "an answer can be empty" {
  var colony = colony_of(1)
  colony.run(Quote { price: 0.0 }, 1, Random.below)
  expect colony.best == Answer<Int> { pieces: [], cost: 0.0 }
}

test "an empty answer can be a dead end" {
  var colony = colony_of(2)
  expect colony.run_round(Doors { costs: [] }, Random.below) == Round<Int> { dead_ends: 2 }
}

test "the user's own failure reaches the user" {
  var colony = colony_of(1)
  expect colony.run(Quote { price: none }, 1, Random.below) fails NoQuote {}
}
