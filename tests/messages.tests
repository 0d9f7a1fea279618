// The words of each failure.
import ant_colony { BadAnswer, BadRandomNumber, BadRules, BadSettings }

test "a number that can't be used is given, with what's allowed" {
  expect "{BadRules.appeal(-1.0)}" == "an appeal must be 0 or more, but the rules gave -1"
  expect "{BadRules.appeal(-1.5)}" == "an appeal must be 0 or more, but the rules gave -1.5"
  expect "{BadRules.cost(F64.nan())}".starts_with("a cost must be finite, or none for a dead end")
  expect "{BadRandomNumber { number: 9, limit: 9 }}" == "the random number 9 isn't from 0 to 8"
}

test "a refused answer says what's wrong with it" {
  expect "{BadAnswer.not_offered(2)}" == "the answer's piece at step 2 isn't offered"
  expect "{BadAnswer.unfinished}"
    == "the answer is unfinished, since more is on offer after its last piece"
  expect "{BadAnswer.dead_end}" == "the answer is a dead end"
}

test "a stale best says what disagrees" {
  start = "the rules disagree with the colony's best answer: "
  expect "{BadRules.stale_best(:not_offered(2))}" == start + "its piece at step 2 isn't offered"
  expect "{BadRules.stale_best(:unfinished)}"
    == start + "it's unfinished, since more is on offer after its last piece"
  expect "{BadRules.stale_best(:dead_end)}" == start + "it's now a dead end"
  expect "{BadRules.stale_best(:cost_changed(1.0, 2.5))}"
    == start + "its cost has changed from 1 to 2.5"
}

test "a refused change gives the setting, its value and what's allowed" {
  expect "{BadSettings.ants(0)}" == "ants must be 1 or more, but is 0"
  expect "{BadSettings.rate(1.5)}" == "rate must be above 0 and at most 1, but is 1.5"
  expect "{BadSettings.floor(-1.0)}" == "floor must be finite and above 0, but is -1"
  expect "{BadSettings.ceiling(0.0)}" == "ceiling must be finite and above 0, but is 0"
  expect "{BadSettings.floor_above_ceiling(0.003, 0.001)}"
    == "floor must be at most ceiling, but floor is 0.003 and ceiling is 0.001"
}
