// What becomes of faults and pairs across a restart.

import debounce { BounceTimes, Debouncer, Event, Input, Pair }
import ./helpers { feed, flip, longest, off, on, plain, restart, watching }
import ./presses { press, rebound, starting_at }

const both: List<Input> = [Input { bit: 0 }, Input { bit: 1 }]
const twins = Pair { first: 0, second: 1, should_be: :same, timeout: 100ms }

// Flickers some bits every millisecond for just over a second.
fn chatter(from_ms: Int, word: u64, bits: u64) -> List<(Int, u64)> {
  List.filled_by(1003, index => (from_ms + index, if index % 2 == 0 { word ^ bits } else { word }))
}

test "chatter is cleared at the first sample" {
  var button = watching(plain)
  expect feed(edit button, chatter(1000, 0, 1)) == [:flagged(:chattering(0), 2001ms)]
  expect restart(edit button, [plain], 0) == [:cleared(:chattering(0), 0s)]
  expect button.faults() == []
}

// Returns a debouncer whose pair has disagreed from the start until some time.
fn parted_until(until: Duration) -> Debouncer {
  var panel = Debouncer.new(both, 0s, 1, [twins])
  _ = panel.update(until, 1)
  panel
}

test "an unflagged pair that disagrees is timed from the first sample" {
  var panel = parted_until(90ms)
  expect restart(edit panel, both, 1, [twins]) == []
  expect panel.next_deadline == 100ms
  expect panel.update(1s, 1) == [:flagged(:disagreeing(0, 1), 100ms)]
}

test "a flagged pair stays flagged until it agrees, even under a longer timeout" {
  var panel = parted_until(1s)
  pair = Pair { ..twins, timeout: each(100ms, 10s, longest) }
  expect restart(edit panel, both, 1, [pair]) == []
  expect panel.faults() == [:disagreeing(0, 1)] and panel.next_deadline is none
  expect feed(edit panel, [(1000, 3), (2000, 3)])
    == [on(1, 1s, 1025ms), :cleared(:disagreeing(0, 1), 1025ms)]
}

test "a flagged pair is cleared if it's dropped, or agrees under its new relation" {
  var panel = parted_until(1s)
  pairs: List<Pair> = each([], [Pair { ..twins, should_be: :opposite }])
  expect restart(edit panel, both, 1, pairs) == [:cleared(:disagreeing(0, 1), 0s)]
  expect panel.faults() == [] and panel.update(1s, 1) == []
}

test "the same inputs in the other order are another pair" {
  var panel = parted_until(1s)
  expect restart(edit panel, both, 1, [Pair { ..twins, first: 1, second: 0 }])
    == [:cleared(:disagreeing(0, 1), 0s)]
  expect panel.update(1s, 1) == [:flagged(:disagreeing(1, 0), 100ms)]
}

test "a pair goes by saved levels until the first word's changes are confirmed" {
  var panel = parted_until(1s)
  expect restart(edit panel, both, 3, [twins]) == []
  expect panel.update(1s, 3) == [on(1, 0s, 25ms), :cleared(:disagreeing(0, 1), 25ms)]

  expect restart(edit panel, both, 1, [twins]) == []
  expect panel.update(1s, 1) == [off(1, 0s, 25ms), :flagged(:disagreeing(0, 1), 125ms)]
}

test "an eager edge from the first word can clear a pair, and two together don't" {
  inputs = both.map(input => Input { ..input, method: :eager })
  var met = parted_until(1s), crossed = parted_until(1s)
  expect restart(edit met, inputs, 3, [twins]) == [on(1, 0s, 0s), :cleared(:disagreeing(0, 1), 0s)]
  expect restart(edit crossed, inputs, 2, [twins]) == [off(0, 0s, 0s), on(1, 0s, 0s)]
  expect crossed.faults() == [:disagreeing(0, 1)]
}

test "a pair that's resumed flagged is flagged again at once if it agrees for no time" {
  start = each(0s, -longest)
  inputs = [Input { bit: 0, method: :eager }, Input { bit: 1 }]
  var panel = Debouncer.resume(parted_until(1s).save(), inputs, start, 1, [twins]).0
  expect panel.update(start + 1ms, 3) == []
  at = start + 26ms
  expect panel.update(at, 2) == [
    off(0, at, at),
    on(1, start + 1ms, at),
    :cleared(:disagreeing(0, 1), at),
    :flagged(:disagreeing(0, 1), at),
  ]
}

test "a pair that was resumed flagged gets its whole timeout the next time that it parts" {
  inputs = both.map(input => Input { ..input, method: :eager })
  var panel = parted_until(1s)
  _ = restart(edit panel, inputs, 3, [twins])
  expect feed(edit panel, [(1000, 2), (2000, 2)])
    == [off(0, 1s, 1s), :flagged(:disagreeing(0, 1), 1100ms)]
}

test "clears come first, in the order that the old run listed its faults" {
  worn = Input { bit: 0, baseline: BounceTimes { turning_on: 0s } }
  pairs = [Pair { ..twins, first: 2, second: 1, should_be: :opposite }, twins]
  var panel = Debouncer.new([Input { bit: 2 }, worn, Input { bit: 1 }], 0s, 0, pairs)
  _ = press(edit panel, 1, 15, rebound(5ms))
  _ = flip(edit panel, starting_at(16s, rebound(5ms)), until: 17s)
  _ = feed(edit panel, chatter(40_000, 1, 5))
  faults = panel.faults()
  expect faults
    == [:chattering(2), :worn(0), :chattering(0), :disagreeing(2, 1), :disagreeing(0, 1)]

  events = restart(edit panel, [Input { bit: 1, method: :eager }, Input { bit: 2 }], 2)
  expect events[..5] == faults.map(fault => Event.cleared(fault, 0s))
  expect events[5..] == [on(1, 0s, 0s)]
  expect panel.faults() == []
}
