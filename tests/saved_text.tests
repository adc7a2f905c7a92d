// The text that a history is saved as.

import debounce { BounceTimes, Debouncer, Input, Pair }
import ../core/history { History, SavedInput }
import ../core/wear { Wear }
import ./helpers { feed, operate, status_of, watching }

test "a save holds each input's state, and the faults" {
  var button = watching(Input { bit: 0 })
  _ = feed(edit button, [(1000, 1), (2000, 1)])
  saved = SavedInput {
    bit: 0,
    is_on: true,
    aim: 22125us,
    changes: 1,
    glitches: 0,
    wear: after_one_clean_press(),
  }

  expect History.from_text(button.save()) == History { inputs: [saved], faults: [] }
}

fn after_one_clean_press() -> Wear {
  var wear = Wear.new(BounceTimes {})
  wear.record(Input { bit: 0 }, true, 0s)
  wear
}

test "a save is one line of printable text, which starts with its version" {
  var button = watching(Input { bit: 0 })
  _ = operate(edit button, each(0, 1, 2, 40), 3ms, 1ms)
  text = button.save()
  expect text.starts_with("debounce-history-1:")
  expect text.bytes.all(byte => byte is '!'..='~')
}

test "a save of 64 inputs and 64 pairs is under 64KB, with every number at its largest" {
  longest = Duration.from_ms(Int.max_value())
  var history = History { inputs: [], faults: [] }
  for bit in 0..64 {
    var wear = Wear.new(BounceTimes {})
    for change in 0..58 { wear.record(Input { bit }, change % 2 == 0, longest) }
    count = Int.max_value()
    history.inputs.push(SavedInput {
      bit,
      is_on: true,
      aim: longest,
      changes: count,
      glitches: count,
      wear,
    })

    history.faults.extend([:worn(bit), :chattering(bit), :disagreeing(bit, 63 - bit)])
  }

  expect history.to_text().size < 64_000
}

// Users have texts like this one on disk, so don't regenerate it.
const version_1_text =
  "debounce-history-1:gi6ejv6iBsRp+oJAg2etIsRj7BngLgAAAYJvUjiPhQsEV0S6dbXHXeAZcBfpD3AXcBdwF"
    + "3AXcBdwF3AXcBdwF3AXcBdwF3AXcBdwFxnoAwEBhQsEV0S6dbXHXeAZ0AfpD9AH0AfQB9AH0AfQB9AH0AfQB9AH0"
    + "AfQB9AH0AfQBxnQBwAAGB8ZqGEBAACCb1I4j4ULBFdEunW1x13g4E8AAAAAAAAAAAAAAAAAAADgAACFCwRXRLp1t"
    + "cdd4OBPAAAAAAAAAAAAAAAAAAAA4AAAAGPBp7oAwXSiAcLM9QAB:74dd448c"

test "a text that version 1 wrote still resumes" {
  pair = Pair { first: 0, second: 1, should_be: :same, timeout: 100ms }
  (panel, events) =
    Debouncer.resume(version_1_text, [Input { bit: 0 }, Input { bit: 1 }], 0s, 1, [pair])
  expect events == [:cleared(:chattering(1), 0s)]
  expect panel.faults() == [:worn(0), :disagreeing(0, 1)]

  status = status_of(panel)
  expect status.is_on and status.wait == 12ms and status.changes == 31 and status.glitches == 0
  expect status.recent_bounce == BounceTimes { turning_on: 6ms, turning_off: 2ms }
  expect status.baseline == BounceTimes { turning_on: 1ms, turning_off: 2ms }
}
