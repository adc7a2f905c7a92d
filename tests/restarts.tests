// What an input keeps across a restart.

import debounce { BounceTimes, Burst, Debouncer, Edge, Event, Input }
import ./helpers { feed, flip, off, on, plain, restart, status_of, watching, without_edges }
import ./presses { press, rebound, starting_at, steady }
import ./recordings { Recording, Sample, random_recording, recording_count }

const eager = Input { bit: 0, method: :eager }

test "wear is found across runs that are each too short to show it" {
  var button = watching(plain)
  for run in 1..=3 {
    expect without_edges(press(edit button, 1, 10, steady(1ms))) == []
    if run == 2 {
      expect status_of(button).baseline == BounceTimes { turning_on: 1ms, turning_off: 0s }
    }

    expect restart(edit button, [plain], 0) == []
  }

  expect without_edges(press(edit button, 1, 10, steady(6ms, 1ms)))
    == [:flagged(:worn(0), 8.01675s)]
  expect restart(edit button, [plain], 0) == []
  expect button.faults() == [:worn(0)]
  events = press(edit button, 1, 10, steady(6ms, 1ms))
  expect events.size == 20 and without_edges(events) == []
  expect status_of(button).changes == 100 and status_of(button).wait == 10.75ms
}

// Returns the days on which a door is flagged, as its bounce grows from 1ms to 11ms.
fn days_flagged(is_restarted_daily: Bool) -> List<Int> {
  var door = watching(plain), days = List<Int>()
  for day in 0..200 {
    bounce = rebound(1ms + day * 50us)
    events = press(edit door, 10 * day + 1, 10 * day + 10, bounce, bounce)
    if without_edges(events) != [] { days.push(day) }
    if is_restarted_daily { expect restart(edit door, [plain], 0) == [] }
  }

  days
}

test "a door that wears out over months is flagged on the same day, though it's restarted daily" {
  expect days_flagged(false) == [61]
  expect days_flagged(true) == [61]
}

fn saved_while_on(input: Input) -> Text {
  var door = watching(input)
  _ = feed(edit door, [(1000, 1), (2000, 1)])
  expect status_of(door).wait == 22.125ms
  door.save()
}

test "a change while the program was stopped is a flicker at the first sample" {
  (resumed, events) = Debouncer.resume(saved_while_on(plain), [plain], -5s, 0)
  var door = resumed
  expect events == []
  expect status_of(door).is_on and status_of(door).is_bouncing
  expect status_of(door).last_burst is none
  expect door.next_deadline == -4977.875ms

  expect door.update(0s, 0) == [off(0, -5s, -4977.875ms)]
  expect status_of(door).changes == 2 and status_of(door).wait == 22.125ms
  expect status_of(door).last_burst == Burst { started_at: -5s, last_flicker: -5s, flickers: 1 }
}

test "resuming itself returns an eager input's edge" {
  expect Debouncer.resume(saved_while_on(eager), [eager], -5s, 0).1 == [off(0, -5s, -5s)]
}

test "changes whose start wasn't seen are counted, but aren't measured" {
  var door = watching(plain)
  for run in 1..=40 {
    word = u64(run % 2)
    events = restart(edit door, [plain], word) + door.update(1s, word)
    expect events == [if word == 1 { on(0, 0s, 25ms) } else { off(0, 0s, 25ms) }]
  }

  status = status_of(door)
  expect status.changes == 40 and status.wait == 25ms
  expect status.baseline == BounceTimes {} and status.recent_bounce == BounceTimes {}
}

test "a burst whose start wasn't seen can lengthen the wait, and the next can shorten it" {
  input = Input { bit: 0, first_wait: 4ms }
  var door = watching(input)
  expect restart(edit door, [input], 1) == []
  expect feed(edit door, [(3, 0), (6, 1), (1000, 1)]) == [on(0, 0s, 10ms)]
  expect status_of(door).wait == 12ms
  _ = feed(edit door, [(2000, 0), (3000, 0)])
  expect status_of(door).wait == 10.75ms
}

fn saved_mid_burst(input: Input) -> Debouncer {
  var button = watching(input)
  _ = feed(edit button, [(1000, 1), (1001, 1)])
  button
}

test "a burst that was under way is forgotten" {
  var pressed = saved_mid_burst(plain), released = saved_mid_burst(plain)
  expect restart(edit pressed, [plain], 1) == []
  expect pressed.update(1s, 1) == [on(0, 0s, 25ms)]

  expect restart(edit released, [plain], 0) + released.update(1s, 0) == []
  expect status_of(released).changes == 0 and status_of(released).glitches == 0
}

test "an eager input carries on from the edge that it had reported" {
  var pressed = saved_mid_burst(eager), released = saved_mid_burst(eager)
  expect restart(edit pressed, [eager], 1) + pressed.update(1s, 1) == []
  expect restart(edit released, [eager], 0) == [off(0, 0s, 0s)]
}

test "inputs are matched by bit, and take their new limits" {
  var panel = Debouncer.new([Input { bit: 0, first_wait: 2ms }, Input { bit: 1 }], 0s, 0)
  inputs = [
    Input { bit: 2 },
    Input { bit: 1, max_wait: 10ms },
    Input { bit: 0, min_wait: 5ms, first_wait: 20ms },
  ]
  expect restart(edit panel, inputs, 4) == []
  expect status_of(panel, 2).is_on
  expect [2, 1, 0].map(bit => status_of(panel, bit).wait) == [25ms, 10ms, 5ms]
}

test "a saved aim is cut to twice the new max_wait" {
  var button = watching(plain)
  _ = restart(edit button, [Input { bit: 0, max_wait: 10ms }], 0)
  _ = restart(edit button, [plain], 0)
  expect status_of(button).wait == 20ms
}

test "an input that's dropped starts fresh if it's listed again" {
  var button = watching(plain)
  _ = press(edit button, 1, 15, rebound(2ms), rebound(1ms))
  _ = flip(edit button, starting_at(16s, rebound(2ms)), until: 17s)
  _ = restart(edit button, [], 0)
  expect restart(edit button, [plain], 0) == []
  expect status_of(button) == status_of(watching(plain))
}

test "a given baseline applies in place of the saved one, from the next change that way" {
  var button = watching(plain)
  _ = press(edit button, 1, 15, rebound(3ms), rebound(3ms))
  input = Input { bit: 0, min_wait: 25ms, baseline: BounceTimes { turning_off: 0s } }
  expect restart(edit button, [input], 0) == []
  expect status_of(button).baseline == BounceTimes { turning_on: 3ms, turning_off: 0s }
  events = press(edit button, 1, 1, rebound(3ms), rebound(3ms))
  expect without_edges(events) == [:flagged(:worn(0), 1.528s)]
}

test "a saved level means on or off, whichever way up the bit is now read" {
  var button = watching(eager)
  expect restart(edit button, [Input { ..eager, is_active_low: true }], 1) == []
  expect restart(edit button, [eager], 1) == [on(0, 0s, 0s)]
}

// Passes in a recording's samples, on a clock that starts at some time, and returns their events.
fn play(edit debouncer: Debouncer, samples: [Sample], start: Duration) -> List<Event> {
  var events = List<Event>()
  for sample in samples {
    events.append(debouncer.update(start + sample.tick * 1us, sample.word))
  }

  events
}

fn shifted(event: Event, shift: Duration) -> Event {
  match event {
    :edge(edge) => :edge(Edge {
      ..edge,
      started_at: edge.started_at + shift,
      confirmed_at: edge.confirmed_at + shift,
    })
    :flagged(fault, at) => :flagged(fault, at + shift)
    :cleared(fault, at) => :cleared(fault, at + shift)
  }
}

test "quiet restarts change no later event" {
  set_time_limit(120s)
  Recording { inputs, pairs, first_word, samples } = random_recording(each(0..recording_count))
  stillness = (inputs.map(input => input.max_wait).max() else 0s) + 1us
  var unbroken = Debouncer.new(inputs, 0s, first_word, pairs), restarted = copy unbroken
  var now = 0s, shift = 0s
  for index, spell in samples.chunks(40) {
    // Each spell of noise starts at the very instant of the restart before it.
    start = now - spell[0].tick * 1us
    last = spell[spell.size - 1]
    var events = play(edit unbroken, spell, start)
    now = start + last.tick * 1us + stillness
    events.append(unbroken.update(now, last.word))
    while unbroken.next_deadline is some(deadline) {
      now = deadline
      events.append(unbroken.update(now, last.word))
    }

    expect play(edit restarted, spell, start + shift) + restarted.update(now + shift, last.word)
      == events.map(event => shifted(event, shift))

    shift = [0s, -5s, 24h, Duration.from_ms(Int.min_value()) - now][index % 4]
    (resumed, caused) = Debouncer.resume(restarted.save(), inputs, now + shift, last.word, pairs)
    expect caused == [] and resumed.faults() == unbroken.faults()
    restarted = resumed
  }
}
