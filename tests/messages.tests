// What faults and failures say when they're printed.

import debounce { BadText, Fault, NotAnInput, SetupError, TimeWentBack }

test "a fault names its inputs" {
  faults: List<Fault> = [:worn(1), :chattering(2), :disagreeing(3, 4)]
  expect faults.map(fault => "{fault}")
    == ["input 1 is worn", "input 2 is chattering", "inputs 3 and 4 disagree"]
}

test "a failure says what to change" {
  (error, message) = each(
    (SetupError.repeated_bit(1), "bit 1 is listed as an input twice"),
    (SetupError.bad_waits(1), "input 1 needs 0 < min_wait <= first_wait <= max_wait"),
    (SetupError.bad_max_burst(1), "input 1 needs max_burst >= 0"),
    (
      SetupError.bad_wear_limits(1),
      "input 1 needs wear_factor >= 1, wear_margin >= 0 and baseline >= 0",
    ),
    (SetupError.not_an_input(1), "bit 1 is in a pair, but isn't an input"),
    (SetupError.paired_with_itself(1), "input 1 is paired with itself"),
    (SetupError.repeated_pair(1, 2), "inputs 1 and 2 are paired twice"),
    (SetupError.bad_timeout(1, 2), "the pair of inputs 1 and 2 needs timeout > 0"),
  )
  expect "{error}" == message
}

test "a sample from the past is told both times" {
  error = TimeWentBack { latest: 2s, given: 1s }
  expect "{error}" == "a sample dated 1s came after one dated 2s"
}

test "bad text is told apart from bad settings" {
  expect "{BadText {}}" == "the text isn't a whole saved history that this version can read"
}

test "a refused replacement names its bit" {
  error = NotAnInput { bit: 5 }
  expect "{error}" == "bit 5 isn't an input"
}
