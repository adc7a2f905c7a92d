import debounce { Debouncer, Input, TimeWentBack }
import ./helpers { feed, off, on, plain, watching }

test "a bouncing press is one edge, dated from its first flicker" {
  var button = watching(plain)
  expect feed(edit button, [(100, 1), (101, 0), (103, 1), (127, 1)]) == []
  expect button.next_deadline == 128ms
  expect button.update(128ms, 1) == [on(0, 100ms, 128ms)]
  expect button.next_deadline is none
}

test "a late sample doesn't move an edge's dates" {
  var button = watching(plain)
  expect feed(edit button, [(100, 1), (101, 0), (103, 1), (9_000_000, 0)]) == [on(0, 100ms, 128ms)]
}

test "a glitch makes no edge, and doesn't date the next one" {
  var button = watching(plain)
  expect feed(edit button, [(100, 1), (101, 0), (200, 1), (300, 1)]) == [on(0, 200ms, 225ms)]
}

test "a press has to outlast its own bounce by max_wait" {
  var long = watching(plain), short = watching(plain)
  expect feed(edit long, [(100, 1), (105, 0), (110, 1), (135, 0), (200, 0)])
    == [on(0, 100ms, 135ms), off(0, 135ms, 159_375us)]
  expect feed(edit short, [(100, 1), (105, 0), (110, 1), (134, 0), (200, 0)]) == []
}

test "an active-low input is on while its bit is 0" {
  var button = watching(Input { bit: 63, is_active_low: true })
  expect feed(edit button, [(100, u64(1) << 63), (200, u64(1) << 63)]) == [off(63, 100ms, 125ms)]
}

test "bits that aren't inputs are ignored" {
  var button = watching(Input { bit: 1 })
  expect feed(edit button, [(100, 0b101), (200, 0b101)]) == []
  var empty = Debouncer.new([], 0s, 0)
  expect feed(edit empty, [(100, 1), (200, 1)]) == []
}

test "edges come in order of confirmation, and ties in the order that the inputs were listed" {
  inputs = [Input { bit: 2 }, Input { bit: 0 }, Input { bit: 1, max_wait: 5ms }]
  var panel = Debouncer.new(inputs, 0s, 0)
  events = feed(edit panel, [(100, 0b111), (200, 0b111)])
  expect events == [on(1, 100ms, 105ms), on(2, 100ms, 125ms), on(0, 100ms, 125ms)]
}

test "times may be negative, and may repeat" {
  var button = Debouncer.new([plain], -1s, 0)
  expect feed(edit button, [(-10, 1), (-10, 0), (-10, 1), (50, 1)]) == [on(0, -10ms, 15ms)]
}

test "a sample from the past is refused, and changes nothing" {
  var button = watching(plain)
  expect button.update(100ms, 1) == []
  expect button.update(99ms, 0) fails TimeWentBack { latest: 100ms, given: 99ms }
  expect button.update(200ms, 1) == [on(0, 100ms, 125ms)]
}

test "a sample from before the first is refused" {
  var button = Debouncer.new([plain], 100ms, 0)
  expect button.update(99ms, 0) fails TimeWentBack { latest: 100ms, given: 99ms }
}

test "a bit can't be an input twice" {
  expect Debouncer.new([Input { bit: 3 }, Input { bit: 3 }], 0s, 0) fails :repeated_bit(3)
}
