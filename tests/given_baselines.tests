// A baseline that the settings give, and what applies once they no longer do.

import debounce { BounceTimes, Input }
import ./helpers { plain, restart, status_of, watching, without_edges }
import ./presses { press, steady }

const given = Input { bit: 0, baseline: BounceTimes { turning_on: 1ms } }

test "a baseline that's left out after a replacement doesn't judge the new switch" {
  var button = watching(given)
  expect button.replace_switch(0) + restart(edit button, [plain], 0) == []
  expect status_of(button).baseline == BounceTimes {}
  expect without_edges(press(edit button, 1, 100, steady(5ms))) == []
  expect status_of(button).baseline.turning_on == 5ms
}

test "a baseline is learned while one is given, and applies once that's left out" {
  var button = watching(given)
  events = press(edit button, 1, 15, steady(5ms)) + press(edit button, 16, 30, steady(3ms))
  expect without_edges(events) == [:flagged(:worn(0), 15.014s)]
  expect status_of(button).baseline.turning_on == 1ms

  expect restart(edit button, [plain], 0) == []
  expect button.faults() == [:worn(0)] and status_of(button).baseline.turning_on == 5ms
  expect without_edges(press(edit button, 1, 1, steady(3ms))) == [:cleared(:worn(0), 1.0085s)]
}
