// Where bursts end on a line that's never still for a whole wait.

import debounce { Burst, Input }
import ./helpers { flip, off, on, status_of, watching }

const fixed_wait = Input { bit: 0, method: :integrate, min_wait: 10ms, max_wait: 10ms }

// Returns the times at which a train of spikes flips a line.
fn spikes(first: Duration, width: Duration, period: Duration, count: Int) -> List<Duration> {
  List.filled_by(2 * count, index => first + (index / 2) * period + (index % 2) * width)
}

test "integrate gives each change on a spiky line its own date" {
  var line = watching(Input { bit: 0, method: :integrate })
  expect flip(edit line, spikes(5ms, 100us, 10ms, 6000) + [10s, 20s, 30s, 40s], until: 70s) == [
    on(0, 9.995s, 10.0256s),
    off(0, 19.995s, 20.0256s),
    on(0, 29.995s, 30.0256s),
    off(0, 39.995s, 40.0256s),
  ]
  expect status_of(line).changes == 4 and line.faults() == []
}

test "endless spikes keep integrate's wait at max_wait" {
  var line = watching(Input { bit: 0, method: :integrate, first_wait: 2ms })
  changes = List.filled_by(20, index => (index + 1) * 100ms)
  expect flip(edit line, spikes(500us, 100us, 3ms, 700) + changes, until: 3s).size == 20
  expect status_of(line).wait == 25ms
}

// The spikes take up a tenth of the time at most, and come too often for a wait of 25ms to pass.
type SpikeMicros = Int where 1 <= it <= 100
type PeriodMicros = Int where 1000 <= it <= 25_000

test "integrate dates each change to within two waits, wherever it falls among sparse spikes" (
  width: SpikeMicros,
  period: PeriodMicros,
  offsets: [u16; 4],
) {
  input = Input { bit: 0, method: :integrate, min_wait: each(2ms, 25ms) }
  changes = List.filled_by(offsets.size, index => (index + 1) * 300ms + offsets[index] * 1us)
  noise = spikes(0s, width * 1us, period * 1us, 1.5s / (period * 1us))

  var line = watching(input)
  events = flip(edit line, noise + changes, until: 2s)
  expect events.size == changes.size
  for index, event in events {
    change = changes[index]

    // A spike that starts within its own width of a change can hide it until that spike ends.
    spike = noise.chunks(2).first_where(ends => (ends[0] - change).abs() < width * 1us)
    latest = spike.map(ends => ends[1]) else change
    expect event is :edge(edge) and change - 2 * input.max_wait <= edge.started_at <= latest
  }

  expect status_of(line).changes == changes.size and status_of(line).glitches > 0
}

test "a spike just after a change can let the old level win, and so date the change from its end" {
  var line = watching(Input { bit: 0, method: :integrate })
  changes: List<Duration> = [300ms, 600ms, 900ms, 1200ms]
  events = flip(edit line, spikes(0s, 74us, 1810us, 828) + changes, until: 2s)

  // The last change is followed by a spike from 1.20003s to 1.200104s.
  expect events.size == 4 and events[3] is :edge(edge) and edge.started_at == 1.200104s
}

test "integrate dates a plain bounce from its first flicker" {
  var line = watching(fixed_wait)
  expect flip(edit line, [100ms, 101ms, 103ms], until: 1s) == [on(0, 100ms, 113ms)]
}

test "integrate's burst ends as a change when the new level wins" {
  var line = watching(fixed_wait)
  events = flip(edit line, [100ms, 108ms, 109ms, 115ms], until: 1s)
  expect events == [on(0, 100ms, 112ms), off(0, 115ms, 125ms)]
  expect status_of(line).changes == 2 and status_of(line).glitches == 0
}

test "integrate's burst ends as a glitch when the old level wins" {
  var line = watching(fixed_wait)
  expect flip(edit line, [100ms, 101ms, 108ms, 109ms], until: 109ms) == []
  expect line.next_deadline == 113ms
  expect line.update(113ms, 0) == []

  status = status_of(line)
  expect not status.is_bouncing and status.glitches == 1
  expect status.last_burst == Burst { started_at: 100ms, last_flicker: 109ms, flickers: 4 }
}

test "a flicker starts a new burst from the moment that the old level wins, and no sooner" {
  var on_time = watching(fixed_wait), early = watching(fixed_wait)
  glitch: List<Duration> = [100ms, 101ms, 108ms, 109ms]
  expect flip(edit on_time, glitch + [113ms], until: 1s) == [on(0, 113ms, 123ms)]
  expect flip(edit early, glitch + [112ms], until: 1s) == [on(0, 100ms, 122ms)]
}

test "an integrate input chatters while neither level wins" {
  var line = watching(fixed_wait)
  expect flip(edit line, List.filled_by(401, index => 100ms + index * 5ms), until: 3s)
    == [:flagged(:chattering(0), 1105ms), on(0, 100ms, 2110ms), :cleared(:chattering(0), 2110ms)]
}

test "settle's and eager's bursts end only after a whole wait of stillness" {
  var settling = watching(Input { ..fixed_wait, method: :settle })
  expect flip(edit settling, [100ms, 101ms, 108ms, 109ms, 116ms], until: 1s)
    == [on(0, 100ms, 126ms)]

  var eager = watching(Input { ..fixed_wait, method: :eager })
  expect flip(edit eager, [100ms, 101ms], until: 1s) == [on(0, 100ms, 100ms), off(0, 100ms, 111ms)]
}
