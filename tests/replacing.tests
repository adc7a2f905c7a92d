// Starting afresh when a switch has been replaced.

import debounce { BounceTimes, Burst, Debouncer, Event, Input, Method, NotAnInput, Pair, Status }
import ./helpers { feed, flip, off, on, plain, restart, status_of, watching, without_edges }
import ./presses { press, steady }

const unused = Status {
  is_on: false,
  is_bouncing: false,
  wait: 25ms,
  last_burst: none,
  changes: 0,
  glitches: 0,
  recent_bounce: BounceTimes {},
  baseline: BounceTimes {},
  is_worn: false,
  is_chattering: false,
}

// Returns a debouncer whose first few bits have worn out, and whose latest sample is at 26s.
fn worn_out(count: Int) -> Debouncer {
  var panel = Debouncer.new(List.filled_by(count, bit => Input { bit }), 0s, 0)
  bits = (u64(1) << count) - 1
  events = press(edit panel, 1, 15, steady(1ms), bits: bits)
    + press(edit panel, 16, 25, steady(6ms), bits: bits)
  expect without_edges(events) == List.filled_by(count, bit => Event.flagged(:worn(bit), 23.01675s))
  expect panel.update(26s, 0) == []
  panel
}

test "replacing a worn switch clears its wear once, and forgets its history" {
  var button = worn_out(1)
  expect button.replace_switch(0) == [:cleared(:worn(0), 26s)]
  expect button.faults() == [] and status_of(button) == unused
  expect button.replace_switch(0) == []
}

test "the new switch learns its own baseline, and is flagged in its turn" {
  var button = worn_out(1)
  _ = button.replace_switch(0)
  expect without_edges(press(edit button, 31, 45, steady(5ms))) == []
  expect status_of(button).changes == 30
  expect status_of(button).baseline == BounceTimes { turning_on: 5ms, turning_off: 0s }
  expect without_edges(press(edit button, 46, 60, steady(13ms))) == [:flagged(:worn(0), 53.036s)]
}

test "a text that's saved after a replacement has the new switch's history" {
  var button = worn_out(1)
  _ = button.replace_switch(0)
  expect restart(edit button, [plain], 0) == []
  expect button.faults() == [] and status_of(button) == unused
}

test "only the present settings give the new switch a wait and a baseline" {
  baseline = BounceTimes { turning_on: 2ms }
  var button = watching(Input { bit: 0, first_wait: 10ms, baseline })
  _ = press(edit button, 1, 15, steady(1ms))
  expect button.replace_switch(0) == []
  expect status_of(button) == Status { ..unused, wait: 10ms, baseline }

  expect restart(edit button, [plain], 0) + button.replace_switch(0) == []
  expect status_of(button) == unused
}

test "a switch that's replaced while it's on stays on" {
  var door = watching(plain)
  _ = feed(edit door, [(1000, 1), (2000, 1)])
  expect door.replace_switch(0) == []
  expect status_of(door) == Status { ..unused, is_on: true }
  expect feed(edit door, [(3000, 0), (4000, 0)]) == [off(0, 3s, 3.025s)]
  expect status_of(door).changes == 1
}

test "other inputs are left alone, and a bit that isn't one is refused" {
  var panel = worn_out(2)
  before = status_of(panel, 0)
  expect panel.replace_switch(1) == [:cleared(:worn(1), 26s)]
  expect panel.faults() == [:worn(0)] and status_of(panel, 0) == before

  saved = panel.save()
  expect panel.replace_switch(5) fails NotAnInput { bit: 5 }
  expect panel.save() == saved
}

fn paired(first_word: u64) -> Debouncer {
  pair = Pair { first: 0, second: 1, should_be: :same, timeout: 100ms }
  Debouncer.new([plain, Input { bit: 1 }], 0s, first_word, [pair])
}

test "a pair keeps its timer and its flag when its switches are replaced" {
  var door = paired(1)
  expect door.update(90ms, 1) + door.replace_switch(0) == []
  expect door.next_deadline == 100ms
  expect door.update(1s, 1) == [:flagged(:disagreeing(0, 1), 100ms)]
  expect door.replace_switch(1) == []
  expect door.faults() == [:disagreeing(0, 1)]
}

test "a change that's under way gets its edge and its date, but isn't the new switch's" {
  var button = watching(Input { bit: 0, method: each(Method.settle, Method.integrate) })
  expect feed(edit button, [(1000, 1), (1020, 1)]) + button.replace_switch(0) == []
  expect status_of(button) == Status { ..unused, is_bouncing: true }
  expect button.save() == watching(plain).save()

  // It has held for just max_wait, so it mustn't be lost.
  expect button.update(1025ms, 0) == [on(0, 1s, 1025ms)]
  expect status_of(button) == Status { ..unused, is_on: true, is_bouncing: true }
  expect button.update(2s, 0) == [off(0, 1025ms, 1050ms)]
  expect status_of(button).changes == 1
}

test "a spike that's under way makes no edge, and isn't the new switch's" {
  var button = watching(plain)
  expect button.update(1s, 1) + button.replace_switch(0) == []
  expect feed(edit button, [(1001, 0), (2000, 0)]) == []
  expect status_of(button) == unused
}

test "an eager glitch that's under way is still taken back" {
  var key = watching(Input { bit: 0, method: :eager })
  expect feed(edit key, [(1000, 1), (1001, 0)]) == [on(0, 1s, 1s)]
  expect key.replace_switch(0) == []
  expect key.update(2s, 0) == [off(0, 1s, 1026ms)]
  expect status_of(key) == unused
}

test "a change that's under way goes by first_wait, if that's longer than the old wait" {
  var button = worn_out(1)
  expect button.update(27s, 1) + button.replace_switch(0) == [:cleared(:worn(0), 27s)]
  expect button.next_deadline == 27.025s
}

test "a change that's under way goes by the old wait, if that's longer than first_wait" {
  var button = watching(Input { bit: 0, first_wait: 4ms })
  _ = feed(edit button, [(1000, 1), (1003, 0), (1006, 1), (2000, 0), (2010, 0)])
  expect status_of(button).wait == 12ms
  expect button.replace_switch(0) == [] and status_of(button).wait == 4ms
  expect button.update(3s, 0) == [off(0, 2s, 2012ms)]
  expect status_of(button) == Status { ..unused, wait: 4ms }
}

test "a change that's under way keeps the old wait through a second replacement" {
  var button = watching(Input { bit: 0, first_wait: 4ms })
  _ = feed(edit button, [(1000, 1), (1003, 0), (1006, 1), (2000, 0)])
  expect button.replace_switch(0) + button.update(2.01s, 0) + button.replace_switch(0) == []
  expect button.update(3s, 0) == [off(0, 2s, 2.012s)]
  expect status_of(button) == Status { ..unused, wait: 4ms }
}

test "a restart forgets a replaced switch's burst, so the one that it starts is the new switch's" {
  var button = watching(plain)
  expect button.update(1s, 1) + button.replace_switch(0) + restart(edit button, [plain], 1) == []
  expect button.update(1s, 1) == [on(0, 0s, 25ms)]

  last_burst = Burst { started_at: 0s, last_flicker: 0s, flickers: 1 }
  expect status_of(button) == Status { ..unused, is_on: true, changes: 1, last_burst }
}

test "a pair hears of a change that was under way" {
  var door = paired(1)
  _ = door.update(1s, 3)
  expect door.replace_switch(1) == []
  expect door.update(2s, 3) == [on(1, 1s, 1025ms), :cleared(:disagreeing(0, 1), 1025ms)]
}

test "a burst that's back at the reported level goes on, but isn't the new switch's" {
  var button = watching(plain)
  expect feed(edit button, [(1000, 1), (1001, 0)]) + button.replace_switch(0) == []
  expect status_of(button) == Status { ..unused, is_bouncing: true }
  expect button.next_deadline == 1026ms
  expect button.update(1026ms, 0) == []
  expect status_of(button) == unused and button.next_deadline is none
}

test "a press gives one edge, whichever of its flickers the replacement follows" {
  method = each(Method.all)
  var button = watching(Input { bit: 0, method })
  samples: List<(Int, u64)> = [(1000, 1), (1001, 0), (1002, 1), (1003, 0), (1004, 1), (2000, 1)]
  seen = each(1..=5)
  events = feed(edit button, samples[..seen])
    + button.replace_switch(0)
    + feed(edit button, samples[seen..])
  expect events == [on(0, 1s, if method is :eager { 1s } else { 1029ms })]
  expect status_of(button) == Status { ..unused, is_on: true }
}

test "chatter that outlasts a replacement is still one burst" {
  var button = watching(plain)
  samples = List.filled_by(2501, index => (1000 + index, u64(1 - index % 2)))
  expect feed(edit button, samples[..1004]) == [:flagged(:chattering(0), 2.001s)]
  expect button.replace_switch(0) == [:cleared(:chattering(0), 2.003s)]
  expect feed(edit button, samples[1004..]) == [:flagged(:chattering(0), 3.004s)]
  expect button.update(4s, 1) == [on(0, 1s, 3.525s), :cleared(:chattering(0), 3.525s)]
  expect status_of(button) == Status { ..unused, is_on: true }
}

test "chatter is cleared at either level, and the new switch's is timed from the replacement" {
  var button = worn_out(1)
  count = each(150, 151)
  _ = flip(edit button, List.filled_by(count, index => 30s - index * 10ms), until: 30s)
  expect button.replace_switch(0) == [:cleared(:worn(0), 30s), :cleared(:chattering(0), 30s)]
  expect button.faults() == []

  noise = List.filled_by(120, index => (30_000 + index * 10, u64((count + index + 1) % 2)))
  expect feed(edit button, noise) == [:flagged(:chattering(0), 31.01s)]
}
