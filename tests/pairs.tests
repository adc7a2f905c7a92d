import debounce { Bit, Debouncer, Input, Pair, Relation }
import ./helpers { feed, off, on, without_edges }

const inputs = [Input { bit: 0, min_wait: 25ms }, Input { bit: 1, min_wait: 25ms }]
const pair = Pair { first: 0, second: 1, should_be: :same, timeout: 100ms }

fn paired(should_be: Relation, word: u64) -> Debouncer {
  Debouncer.new(inputs, 0s, word, [Pair { ..pair, should_be }])
}

test "contacts may move a little apart" {
  var door = paired(:same, 0b00), changeover = paired(:opposite, 0b10)
  expect without_edges(feed(edit door, [(0, 0b01), (99, 0b11), (900, 0b11)])) == []
  expect without_edges(feed(edit changeover, [(0, 0b00), (99, 0b01), (900, 0b01)])) == []
}

test "a pair is flagged at its timeout, and cleared when it agrees again" {
  var door = paired(:same, 0b00)
  expect feed(edit door, [(0, 0b01), (124, 0b01)]) == [on(0, 0s, 25ms)]
  expect door.next_deadline == 125ms and door.faults() == []
  expect door.update(125ms, 0b01) == [:flagged(:disagreeing(0, 1), 125ms)]
  expect door.next_deadline is none and door.faults() == [:disagreeing(0, 1)]

  events = feed(edit door, [(500, 0b11), (900, 0b11)])
  expect events == [on(1, 500ms, 525ms), :cleared(:disagreeing(0, 1), 525ms)]
  expect door.faults() == []
}

test "a disagreement that timed out and ended between two samples is still reported" {
  var door = paired(:same, 0b00)
  _ = feed(edit door, [(0, 0b01), (110, 0b11)])
  expect door.update(1s, 0b11) == [
    :flagged(:disagreeing(0, 1), 125ms),
    on(1, 110ms, 135ms),
    :cleared(:disagreeing(0, 1), 135ms),
  ]
}

test "a pair that disagrees from the start is flagged" {
  var changeover = paired(:opposite, 0b00)
  expect changeover.next_deadline == 100ms
  expect changeover.update(1s, 0b00) == [:flagged(:disagreeing(0, 1), 100ms)]
}

test "a pair compares levels and not bits, so one of its inputs may be active low" {
  var door = Debouncer.new([Input { bit: 0 }, Input { bit: 1, is_active_low: true }], 0s, 2, [pair])
  expect feed(edit door, [(1000, 1), (2000, 3), (3000, 3)]) == [
    on(0, 1s, 1.025s),
    on(1, 1s, 1.025s),
    off(1, 2s, 2.022125s),
    :flagged(:disagreeing(0, 1), 2.122125s),
  ]
}

test "a glitch on a stuck contact doesn't put off the flag" {
  var door = paired(:same, 0b01)
  events = feed(edit door, [(90, 0b11), (91, 0b01), (100, 0b01)])
  expect events == [:flagged(:disagreeing(0, 1), 100ms)]
}

test "each glitch on a stuck eager contact starts its pair's timer again" {
  eager = inputs.map(input => Input { ..input, method: :eager })
  var door = Debouncer.new(eager, 0s, 0b01, [Pair { ..pair, timeout: 500ms }])
  for ms in 300..=30_000 by 300 {
    expect without_edges(feed(edit door, [(ms, 0b11), (ms + 1, 0b01)])) == []
  }

  // The last glitch is taken back at 30.026s.
  expect without_edges(door.update(31s, 0b01)) == [:flagged(:disagreeing(0, 1), 30.526s)]
}

test "shorted contacts that move at the same instant never agree" {
  var changeover = paired(:opposite, 0b00)
  events = feed(edit changeover, [(50, 0b11), (200, 0b00), (900, 0b00)])
  expect without_edges(events) == [:flagged(:disagreeing(0, 1), 100ms)]
}

// Bit 0 is confirmed 10ms after it moves, and bit 1 at once. Bit 2 is in no pair.
fn mixed_door() -> Debouncer {
  settling = Input { bit: 0, min_wait: 10ms, max_wait: 10ms }
  eager = Input { ..settling, bit: 1, method: :eager }
  Debouncer.new([settling, eager, Input { bit: 2 }], 0s, 0b010, [pair])
}

test "an agreement of no length doesn't put off the flag, even if another input samples it" {
  samples: List<(Int, u64)> = each(
    [(50, 0b011), (60, 0b001), (500, 0b001)],
    [(50, 0b011), (60, 0b111), (60, 0b101), (500, 0b101)],
    [(50, 0b011), (60, 0b011), (60, 0b001), (500, 0b001)],
  )
  var door = mixed_door()
  expect without_edges(feed(edit door, samples)) == [:flagged(:disagreeing(0, 1), 100ms)]
}

test "an agreement of a microsecond starts the timer again" {
  var door = mixed_door()
  events = door.update(50ms, 0b011) + door.update(60_001us, 0b001) + door.update(500ms, 0b001)
  expect without_edges(events) == [:flagged(:disagreeing(0, 1), 160_001us)]
}

test "a flag that's cleared by an agreement of no length comes straight back" {
  var door = mixed_door()
  expect feed(edit door, [(150, 0b011)]) == [:flagged(:disagreeing(0, 1), 100ms)]

  samples: List<(Int, u64)> = each([(160, 0b001)], [(160, 0b111), (160, 0b101)])
  expect without_edges(feed(edit door, samples))
    == [:cleared(:disagreeing(0, 1), 160ms), :flagged(:disagreeing(0, 1), 160ms)]
  expect door.faults() == [:disagreeing(0, 1)]
}

test "shorted eager contacts are flagged on time, even if each has an interrupt of its own" {
  eager = inputs.map(input => Input { ..input, method: :eager })
  var changeover = Debouncer.new(eager, 0s, 0b00, [Pair { ..pair, should_be: :opposite }])
  events = feed(edit changeover, [(40, 0b01), (40, 0b11), (80, 0b10), (80, 0b00), (900, 0b00)])
  expect without_edges(events) == [:flagged(:disagreeing(0, 1), 100ms)]
}

test "a pair needs two different inputs and a timeout, and can't be repeated" {
  expect Debouncer.new(inputs, 0s, 0, [Pair { ..pair, first: 7 }]) fails :not_an_input(7)
  expect Debouncer.new(inputs, 0s, 0, [Pair { ..pair, second: 7 }]) fails :not_an_input(7)
  expect Debouncer.new(inputs, 0s, 0, [Pair { ..pair, second: 0 }]) fails :paired_with_itself(0)
  expect Debouncer.new(inputs, 0s, 0, [Pair { ..pair, timeout: 0s }]) fails :bad_timeout(0, 1)
  expect Debouncer.new(inputs, 0s, 0, [pair, pair]) fails :repeated_pair(0, 1)
}

test "an input may be in several pairs, on either side" {
  bits: List<(Bit, Bit)> = [(0, 1), (0, 2), (2, 1), (1, 0)]
  pairs = bits.map(((first, second)) => Pair { ..pair, first, second })
  var panel = Debouncer.new(List.filled_by(3, bit => Input { bit }), 0s, 0b001, pairs)
  _ = panel.update(1s, 0b001)
  expect panel.faults() == [:disagreeing(0, 1), :disagreeing(0, 2), :disagreeing(1, 0)]
}
