// How integrate learns a bounce that it has cut into several bursts.

import debounce { Burst, Input }
import ./helpers { edge_dates, feed, flip, off, on, status_of, watching, without_edges }
import ./presses { clean, press, presses, starting_at }

const short_wait = Input { bit: 0, method: :integrate, first_wait: 2ms }

// A contact that touches twice before it closes.
const rough: List<Duration> = [0s, 100us, 3ms, 3100us, 6ms]

test "integrate learns from the whole bounce, but dates, measures and counts single bursts" {
  var button = watching(short_wait)
  expect flip(edit button, starting_at(1s, rough), until: 1.1s) == [on(0, 1003ms, 1011.8ms)]

  status = status_of(button)
  expect status.wait == 12ms and status.changes == 1 and status.glitches == 1
  expect status.last_burst == Burst { started_at: 1003ms, last_flicker: 1006ms, flickers: 3 }

  expect feed(edit button, [(1500, 0), (1600, 0)]) == [off(0, 1500ms, 1512ms)]
  expect status_of(button).wait == 10.75ms
  expect flip(edit button, starting_at(2s, rough), until: 2.1s) == [on(0, 2s, 2016.75ms)]
  expect status_of(button).glitches == 1
}

test "settle and eager learn from single bursts" {
  var settling = watching(Input { ..short_wait, method: :settle })
  expect flip(edit settling, starting_at(1s, rough), until: 1.1s) == [on(0, 1003ms, 1011.8ms)]
  expect status_of(settling).wait == 6ms

  var eager = watching(Input { ..short_wait, method: :eager })
  _ = flip(edit eager, starting_at(1s, rough), until: 1.1s)
  expect status_of(eager).wait == 6ms
}

test "a pause of max_wait starts a new bounce" {
  var button = watching(short_wait)
  expect flip(edit button, [1s, 1000.1ms, 1025.1ms], until: 2s) == [on(0, 1025.1ms, 1027.1ms)]
  expect status_of(button).wait == 2ms
}

test "any number of bursts join, whether they're changes or glitches" {
  var button = watching(short_wait)
  _ = flip(edit button, [1s, 1002ms, 1002.1ms, 1007ms, 1007.1ms], until: 2s)
  status = status_of(button)
  expect status.changes == 1 and status.glitches == 2 and status.wait == 14.2ms
}

test "integrate dates just one press late when a contact turns rough, and flags it as worn" {
  var button = watching(Input { bit: 0, method: :integrate })
  events = press(edit button, 1, 50, clean) + press(edit button, 51, 150, rough)
  expect edge_dates(events)
    == presses(1, 150, clean).map(at => if at == 51s { 51.003s } else { at })
  expect without_edges(events) == [:flagged(:worn(0), 58.01675s)]
  expect status_of(button).glitches == 1 and status_of(button).recent_bounce.turning_on == 6ms
}
