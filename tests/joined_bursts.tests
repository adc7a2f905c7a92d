// How integrate learns a bounce that it has cut into several bursts.

import debounce { Burst, Input }
import ./helpers { edge_dates, feed, flip, off, on, status_of, watching, without_edges }

const short_wait = Input { bit: 0, method: :integrate, first_wait: 2ms }

// Returns the flickers of a contact that touches twice before it closes.
fn rough_press(at: Duration) -> List<Duration> { [at, at + 100us, at + 3ms, at + 3100us, at + 6ms] }

test "integrate learns from the whole bounce, but dates, measures and counts single bursts" {
  var button = watching(short_wait)
  expect flip(edit button, rough_press(1s), until: 1.1s) == [on(0, 1003ms, 1011.8ms)]

  status = status_of(button)
  expect status.wait == 12ms and status.changes == 1 and status.glitches == 1
  expect status.last_burst == Burst { started_at: 1003ms, last_flicker: 1006ms, flickers: 3 }

  expect feed(edit button, [(1500, 0), (1600, 0)]) == [off(0, 1500ms, 1512ms)]
  expect status_of(button).wait == 10.75ms
  expect flip(edit button, rough_press(2s), until: 2.1s) == [on(0, 2s, 2016.75ms)]
  expect status_of(button).glitches == 1
}

test "settle and eager learn from single bursts" {
  var settling = watching(Input { ..short_wait, method: :settle })
  expect flip(edit settling, rough_press(1s), until: 1.1s) == [on(0, 1003ms, 1011.8ms)]
  expect status_of(settling).wait == 6ms

  var eager = watching(Input { ..short_wait, method: :eager })
  _ = flip(edit eager, rough_press(1s), until: 1.1s)
  expect status_of(eager).wait == 6ms
}

test "a pause of max_wait starts a new bounce" {
  var button = watching(short_wait)
  expect flip(edit button, [1s, 1000.1ms, 1025.1ms], until: 2s) == [on(0, 1025.1ms, 1027.1ms)]
  expect status_of(button).wait == 2ms
}

test "any number of bursts join, whether they're changes or glitches" {
  var button = watching(short_wait)
  _ = flip(edit button, [1s, 1002ms, 1002.1ms, 1007ms, 1007.1ms], until: 2s)
  status = status_of(button)
  expect status.changes == 1 and status.glitches == 2 and status.wait == 14.2ms
}

test "integrate dates just one press late when a contact turns rough, and flags it as worn" {
  presses = List.filled_by(150, index => (index + 1) * 1s)
  releases = presses.map(at => at + 500ms)
  flickers = presses[..50] + presses[50..].flat_map(rough_press) + releases

  var button = watching(Input { bit: 0, method: :integrate })
  events = flip(edit button, flickers, until: 151s)
  expect edge_dates(events)
    == presses.flat_map(at => [if at == 51s { 51.003s } else { at }, at + 500ms])
  expect without_edges(events) == [:flagged(:worn(0), 58.01675s)]
  expect status_of(button).glitches == 1 and status_of(button).recent_bounce.turning_on == 6ms
}
