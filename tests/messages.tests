// The words of each failure.
import ant_colony { BadAnswer, BadRandomNumber, BadRules, BadSettings }

test "a failure says what was wrong" {
  expect "{BadRules.appeal(-1.5)}" == "an appeal must be 0 or more, but the rules gave -1.5"
  expect "{BadRules.cost(F64.nan())}".starts_with("a cost must be finite, or none for a dead end")
  expect "{BadAnswer.not_offered(2)}" == "the answer's piece at step 2 isn't offered"
  expect "{BadAnswer.unfinished}".starts_with("the answer is unfinished")
  expect "{BadAnswer.dead_end}" == "the answer is a dead end"
  expect "{BadRandomNumber { number: 9, limit: 9 }}" == "the random number 9 isn't from 0 to 8"
}

test "a refusal gives the setting, its value and what's allowed" {
  expect "{BadSettings.ants(0)}" == "ants must be 1 or more, but is 0"
  expect "{BadSettings.rate(1.5)}" == "rate must be above 0 and at most 1, but is 1.5"
  expect "{BadSettings.floor(-1.0)}" == "floor must be finite and above 0, but is -1"
  expect "{BadSettings.ceiling(0.0)}" == "ceiling must be finite and above 0, but is 0"
  expect "{BadSettings.floor_above_ceiling(0.003, 0.001)}"
    == "floor must be at most ceiling, but floor is 0.003 and ceiling is 0.001"
}
