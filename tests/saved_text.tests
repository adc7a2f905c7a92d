// The text that a history is saved as.

import debounce { BounceTimes, Debouncer, Input, Pair }
import ../core/history { History, SavedInput }
import ../core/wear { Wear }
import ./helpers { feed, flip, longest, plain, restart, status_of, watching, without_edges }
import ./presses { clean, press, presses, rebound, steady }

test "a save holds each input's state, and the faults" {
  var button = watching(plain)
  _ = feed(edit button, [(1000, 1), (2000, 1)])
  saved = SavedInput {
    bit: 0,
    is_on: true,
    aim: 22125us,
    changes: 1,
    glitches: 0,
    wear: after_one_clean_press(),
  }

  expect History.from_text(button.save()) == History { inputs: [saved], faults: [] }
}

fn after_one_clean_press() -> Wear {
  var wear = Wear.new()
  wear.record(Input { bit: 0 }, true, 0s)
  wear
}

test "a save is one line of printable text, which starts with its version" {
  var button = watching(plain)
  change_count = each(0, 1, 2, 40)
  flickers = presses(1, 20, rebound(3ms), rebound(1ms))
  _ = flip(edit button, flickers[..3 * change_count], until: 21s)
  text = button.save()
  expect text.starts_with("debounce-history-2:")
  expect text.bytes.all(byte => byte is '!'..='~')
}

test "a save of 64 inputs and 64 pairs is under 64KB, with every number at its largest" {
  var history = History { inputs: [], faults: [] }
  for bit in 0..64 {
    var wear = Wear.new()
    for change in 0..58 { wear.record(Input { bit }, change % 2 == 0, longest) }
    count = Int.max_value()
    history.inputs.push(SavedInput {
      bit,
      is_on: true,
      aim: longest,
      changes: count,
      glitches: count,
      wear,
    })

    history.faults.extend([:worn(bit), :chattering(bit), :disagreeing(bit, 63 - bit)])
  }

  expect history.to_text().size < 64_000
}

// Users have texts like this one on disk, so don't regenerate it.
const version_1_text =
  "debounce-history-1:gi6ejv6iBsRp+oJAg2etIsRj7BngLgAAAYJvUjiPhQsEV0S6dbXHXeAZcBfpD3AXcBdwF"
    + "3AXcBdwF3AXcBdwF3AXcBdwF3AXcBdwFxnoAwEBhQsEV0S6dbXHXeAZ0AfpD9AH0AfQB9AH0AfQB9AH0AfQB9AH0"
    + "AfQB9AH0AfQBxnQBwAAGB8ZqGEBAACCb1I4j4ULBFdEunW1x13g4E8AAAAAAAAAAAAAAAAAAADgAACFCwRXRLp1t"
    + "cdd4OBPAAAAAAAAAAAAAAAAAAAA4AAAAGPBp7oAwXSiAcLM9QAB:74dd448c"

test "a text that version 1 wrote still resumes" {
  pair = Pair { first: 0, second: 1, should_be: :same, timeout: 100ms }
  (panel, events) =
    Debouncer.resume(version_1_text, [Input { bit: 0 }, Input { bit: 1 }], 0s, 1, [pair])
  expect events == [:cleared(:chattering(1), 0s)]
  expect panel.faults() == [:worn(0), :disagreeing(0, 1)]

  status = status_of(panel)
  expect status.is_on and status.wait == 12ms and status.changes == 31 and status.glitches == 0
  expect status.recent_bounce == BounceTimes { turning_on: 6ms, turning_off: 2ms }
  expect status.baseline == BounceTimes { turning_on: 1ms, turning_off: 2ms }
}

// Resumes bit 0 with the defaults, and then restarts it any number of times.
fn resumed(text: Str, restart_count: Int) -> Debouncer {
  var button = Debouncer.resume(text, [plain], 0s, 0).0
  for _ in 0..restart_count { expect restart(edit button, [plain], 0) == [] }
  button
}

// Version 1 saved these with a baseline of 1ms given for turning on. The first has no presses, and
// the second has 15 of 5ms and then 15 of 3ms.
const version_1_given =
  "debounce-history-1:gi6ejv6hBsRp+oJAg2etIsRj7BmoYQAAAIJvUjiPhQsEV0S6dbXHXeDgTwAAAAAAAAAAA"
    + "AAAAAAAABnoAwAAhQsEV0S6dbXHXeDgTwAAAAAAAAAAAAAAAAAAAOAAAABg:c92dce1e"

const version_1_given_and_worn =
  "debounce-history-1:gi6ejv6hBsRp+oJAg2etIsRj7Bl8FQAAAIJvUjiPhQsEV0S6dbXHXeAZuAvpD7gLuAu4C"
    + "7gLuAu4C7gLuAu4C7gLuAu4C7gLuAu4CxnoAwABhQsEV0S6dbXHXeAATwAAAAAAAAAAAAAAAAAAAAAAABg8YcGnu"
    + "gA=:7bc41855"

test "a baseline that was given to version 1 counts as learned" {
  var button = resumed(version_1_given_and_worn, each(0, 1))
  expect status_of(button).baseline.turning_on == 1ms
  expect without_edges(press(edit button, 1, 1, steady(3ms))) == []
  expect button.faults() == [:worn(0)]
}

test "a baseline that version 1 saved before 15 changes applies until the switch is replaced" {
  var button = resumed(version_1_given, each(0, 1))
  expect without_edges(press(edit button, 1, 15, steady(5ms))) == [:flagged(:worn(0), 15.014s)]
  expect status_of(button).baseline.turning_on == 1ms
  _ = button.replace_switch(0)
  expect status_of(button).baseline == BounceTimes {}
}

// Version 1 saved these after 3 presses of 3ms, and after 27 more that were clean.
const version_1_learning =
  "debounce-history-1:gi6ejv6hBsRp+oJAg2etIsRj7BklNAAAAIJvUjiPhQsEV0S6dbXHXeDg6Q+4C7gLuAsAA"
    + "AAAAAAAAAAAAAAAAAAAAAAAAAAAAADgAwCFCwRXRLp1tcdd4OBPAAAAAAAAAAAAAAAAAAAA4AMABmA=:286660f8"

const version_1_learned =
  "debounce-history-1:gi6ejv6hBsRp+oJAg2etIsRj7BnVBwAAAIJvUjiPhQsEV0S6dbXHXeAATwAAAAAAAAAAA"
    + "AAAAAAAAAAAAIULBFdEunW1x13gAE8AAAAAAAAAAAAAAAAAAAAAAAAYPGA=:7cfcf00e"

test "a baseline that version 1 learned keeps its limit, until the switch is replaced" {
  var button = resumed(version_1_learned, each(0, 1, 2))
  expect without_edges(press(edit button, 1, 15, steady(5ms))) == [:flagged(:worn(0), 8.014s)]

  _ = button.replace_switch(0)
  events = press(edit button, 16, 18, steady(3ms)) + press(edit button, 19, 30, clean)
  expect without_edges(events + press(edit button, 31, 45, steady(5ms))) == []
}

test "a baseline that version 1 had yet to learn allows for the bounces that it saw" {
  var button = resumed(version_1_learning, each(0, 1))
  expect without_edges(press(edit button, 1, 12, clean) + press(edit button, 13, 27, steady(5ms)))
    == []
  expect without_edges(press(edit button, 28, 42, steady(6ms))) == [:flagged(:worn(0), 35.01675s)]
}

// Version 2 saved this after the same presses as version_1_learned. Don't regenerate it either.
const version_2_text =
  "debounce-history-2:gi6ejv6hBsRp+oJAg2etIsRj7BnVBwAAAIJvUjiPhgsETEJXRLp1tcdd4AAZuAtPAAAAA"
    + "AAAAAAAAAAAAAAAAAAAhgsETEJXRLp1tcdd4AAATwAAAAAAAAAAAAAAAAAAAAAAABg8YA==:462dfd20"

test "a text that version 2 wrote still resumes, with its limit" {
  var button = resumed(version_2_text, 0)
  expect without_edges(press(edit button, 1, 15, steady(5ms))) == []
  expect without_edges(press(edit button, 16, 30, steady(6ms))) == [:flagged(:worn(0), 23.01675s)]
}
