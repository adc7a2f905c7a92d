import debounce { BounceTimes, Event, Input, Method }
import ./helpers { feed, off, on, plain, status_of, watching, without_edges }
import ./presses { press, rebound, steady, touches }

const healthy = BounceTimes { turning_on: 2ms, turning_off: 1ms }

test "the baseline is learned from the first 15 changes each way" {
  var button = watching(plain)
  _ = press(edit button, 1, 14, rebound(2ms), rebound(1ms))
  expect status_of(button).baseline == BounceTimes {}
  _ = press(edit button, 15, 15, rebound(2ms), rebound(1ms))
  expect status_of(button).baseline == healthy

  _ = press(edit button, 16, 30, rebound(3ms), rebound(2ms))
  expect status_of(button).baseline == healthy
  expect status_of(button).recent_bounce == BounceTimes { turning_on: 3ms, turning_off: 2ms }
}

test "a contact is flagged once, when most of its recent changes one way are over the limit" {
  var button = watching(Input { bit: 0, method: each(Method.all), min_wait: 25ms })
  _ = press(edit button, 1, 15, rebound(2ms), rebound(1ms))
  expect without_edges(press(edit button, 16, 22, rebound(2ms), rebound(5ms))) == []
  expect without_edges(press(edit button, 23, 72, rebound(2ms), rebound(5ms)))
    == [:flagged(:worn(0), 23.53s)]
  expect status_of(button).is_worn
}

test "wear that creeps in is flagged too" {
  var button = watching(plain)
  for step in 0..500 {
    _ = press(edit button, step, step, rebound(2ms + step * 10us), rebound(1ms))
  }

  expect status_of(button).is_worn
}

test "a bounce that's exactly at the limit isn't wear" {
  var button = watching(Input { bit: 0, baseline: healthy, wear_factor: 3, wear_margin: 1ms })
  expect without_edges(press(edit button, 1, 30, rebound(7ms), rebound(4ms))) == []
}

test "a contact that has always bounced a lot isn't getting worse" {
  var button = watching(plain)
  expect without_edges(press(edit button, 1, 50, rebound(40ms), rebound(0s))) == []
}

test "a given baseline finds wear from before the first run, which clears halfway back" {
  var button = watching(Input { bit: 0, min_wait: 25ms, baseline: healthy })
  expect without_edges(press(edit button, 1, 15, rebound(7ms), rebound(1ms)))
    == [:flagged(:worn(0), 15.032s)]
  expect without_edges(press(edit button, 16, 30, rebound(4001us), rebound(1ms))) == []
  expect without_edges(press(edit button, 31, 45, rebound(4ms), rebound(1ms)))
    == [:cleared(:worn(0), 38.029s)]
}

// Returns the flags and clears of a contact whose closing bounce grows from 2ms to 50ms. In each
// millisecond of that bounce, it's closed for `touch`.
fn wear_out(input: Input, touch: Duration) -> List<Event> {
  var button = watching(input)
  events = press(edit button, 0, 19, touches(2ms, touch))
  without_edges(events + press(edit button, 20, 59, touches(50ms, touch)))
}

test "a small max_wait can hide wear from integrate, but not from settle" {
  input = Input { bit: 0, max_wait: 5ms }
  expect wear_out(Input { ..input, method: :integrate }, 900us) == []
  expect wear_out(Input { ..input, method: :settle }, 900us) is [:flagged(:worn(0), _)]
}

test "integrate finds wear if max_wait is above the whole bounce" {
  input = Input { bit: 0, method: :integrate, max_wait: 51ms }
  expect wear_out(input, each(10us, 100us, 500us, 900us, 990us)) is [:flagged(:worn(0), _)]
}

test "limits that would flag a healthy contact are refused" {
  input = each(
    Input { bit: 3, wear_factor: 0 },
    Input { bit: 3, wear_margin: -1us },
    Input { bit: 3, baseline: BounceTimes { turning_on: -1us } },
    Input { bit: 3, baseline: BounceTimes { turning_off: -1us } },
  )
  expect watching(input) fails :bad_wear_limits(3)
}

test "a contact that won't hold still is flagged until it does" {
  var button = watching(plain)
  flickers = List.filled_by(201, index => (index * 10, u64(1 - index % 2)))
  expect feed(edit button, flickers) == [:flagged(:chattering(0), 1010ms)]
  expect status_of(button).is_chattering
  expect button.update(3s, 1) == [on(0, 0s, 2025ms), :cleared(:chattering(0), 2025ms)]
  expect not status_of(button).is_chattering
}

test "a negative max_burst is refused" {
  expect watching(Input { bit: 3, max_burst: -1us }) fails :bad_max_burst(3)
}

test "wear is only cleared once both directions have recovered" {
  var button = watching(Input { bit: 0, min_wait: 25ms })
  (short, long) = (steady(1ms), steady(6ms))
  events = press(edit button, 1, 15, short, short)
    + press(edit button, 16, 30, long, long)
    + press(edit button, 31, 45, short, long)
    + press(edit button, 46, 60, short, short)
  expect without_edges(events) == [:flagged(:worn(0), 23.031s), :cleared(:worn(0), 53.526s)]
}

test "a burst that ends gives its edge, then its chatter's clear, and then its flag for wear" {
  var button =
    watching(Input { bit: 0, max_burst: 15ms, baseline: BounceTimes { turning_on: 1ms } })
  expect press(edit button, 1, 15, rebound(20ms)).last_items(5) == [
    :flagged(:chattering(0), 15.02s),
    on(0, 15s, 15.045s),
    :cleared(:chattering(0), 15.045s),
    :flagged(:worn(0), 15.045s),
    off(0, 15.5s, 15.525s),
  ]
}

test "with a max_burst of 0, a clean change isn't chatter, but a glitch is" {
  var button = watching(Input { bit: 0, max_burst: 0s })
  expect feed(edit button, [(1000, 1), (2000, 0), (2001, 1), (3000, 1)])
    == [on(0, 1s, 1.025s), :flagged(:chattering(0), 2.001s), :cleared(:chattering(0), 2.023125s)]
  expect status_of(button).changes == 1 and status_of(button).glitches == 1
}
