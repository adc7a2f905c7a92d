import debounce { BounceTimes, Event, Input, Method }
import ./helpers { feed, flip, off, on, operate, status_of, watching, without_edges }

const healthy = BounceTimes { turning_on: 2ms, turning_off: 1ms }

test "the baseline is learned from the first 15 changes each way" {
  var button = watching(Input { bit: 0 })
  _ = operate(edit button, 28, 2ms, 1ms)
  expect status_of(button).baseline == BounceTimes {}
  _ = operate(edit button, 2, 2ms, 1ms)
  expect status_of(button).baseline == healthy

  _ = operate(edit button, 30, 3ms, 2ms)
  expect status_of(button).baseline == healthy
  expect status_of(button).recent_bounce == BounceTimes { turning_on: 3ms, turning_off: 2ms }
}

test "a contact is flagged once, when most of its recent changes one way are over the limit" {
  var button = watching(Input { bit: 0, method: each(Method.all), min_wait: 25ms })
  _ = operate(edit button, 30, 2ms, 1ms)
  expect without_edges(operate(edit button, 14, 2ms, 5ms)) == []
  expect without_edges(operate(edit button, 100, 2ms, 5ms)) == [:flagged(:worn(0), 46s + 30ms)]
  expect status_of(button).is_worn
}

test "wear that creeps in is flagged too" {
  var button = watching(Input { bit: 0 })
  for step in 0..500 { _ = operate(edit button, 2, 2ms + step * 10us, 1ms) }
  expect status_of(button).is_worn
}

test "a bounce that's exactly at the limit isn't wear" {
  var button = watching(Input { bit: 0, baseline: healthy, wear_factor: 3, wear_margin: 1ms })
  expect without_edges(operate(edit button, 60, 7ms, 4ms)) == []
}

test "a contact that has always bounced a lot isn't getting worse" {
  var button = watching(Input { bit: 0 })
  expect without_edges(operate(edit button, 100, 40ms, 0s)) == []
}

test "a given baseline finds wear from before the first run, which clears halfway back" {
  var button = watching(Input { bit: 0, min_wait: 25ms, baseline: healthy })
  expect without_edges(operate(edit button, 30, 7ms, 1ms)) == [:flagged(:worn(0), 29s + 32ms)]
  expect without_edges(operate(edit button, 30, 4001us, 1ms)) == []
  expect without_edges(operate(edit button, 30, 4ms, 1ms)) == [:cleared(:worn(0), 75s + 29ms)]
}

// Returns the flags and clears of a contact whose closing bounce grows from 2ms to 50ms. In each
// millisecond of that bounce, it's closed for `touch`.
fn wear_out(input: Input, touch: Duration) -> List<Event> {
  var flickers = List<Duration>()
  for press in 0..60 {
    (start, bounce_ms) = (press * 1s, if press < 20 { 2 } else { 50 })
    for ms in 0..bounce_ms {
      flickers.extend([start + ms * 1ms, start + ms * 1ms + touch])
    }

    flickers.extend([start + bounce_ms * 1ms, start + 500ms])
  }

  var button = watching(input)
  without_edges(flip(edit button, flickers, until: 60s))
}

test "a small max_wait can hide wear from integrate, but not from settle" {
  input = Input { bit: 0, max_wait: 5ms }
  expect wear_out(Input { ..input, method: :integrate }, 900us) == []
  expect wear_out(Input { ..input, method: :settle }, 900us) is [:flagged(:worn(0), _)]
}

test "integrate finds wear if max_wait is above the whole bounce" {
  input = Input { bit: 0, method: :integrate, max_wait: 51ms }
  expect wear_out(input, each(10us, 100us, 500us, 900us, 990us)) is [:flagged(:worn(0), _)]
}

test "limits that would flag a healthy contact are refused" {
  input = each(
    Input { bit: 3, wear_factor: 0 },
    Input { bit: 3, wear_margin: -1us },
    Input { bit: 3, baseline: BounceTimes { turning_on: -1us } },
    Input { bit: 3, baseline: BounceTimes { turning_off: -1us } },
  )
  expect watching(input) fails :bad_wear_limits(3)
}

test "a contact that won't hold still is flagged until it does" {
  var button = watching(Input { bit: 0 })
  flickers = List.filled_by(201, index => (index * 10, u64(1 - index % 2)))
  expect feed(edit button, flickers) == [:flagged(:chattering(0), 1010ms)]
  expect status_of(button).is_chattering
  expect button.update(3s, 1) == [on(0, 0s, 2025ms), :cleared(:chattering(0), 2025ms)]
  expect not status_of(button).is_chattering
}

test "a negative max_burst is refused" {
  expect watching(Input { bit: 3, max_burst: -1us }) fails :bad_max_burst(3)
}

test "wear is only cleared once both directions have recovered" {
  var button = watching(Input { bit: 0, min_wait: 25ms }), flickers = List<Duration>()
  for spell, bounces in [(1ms, 1ms), (6ms, 6ms), (1ms, 6ms), (1ms, 1ms)] {
    for second in 15 * spell + 1..=15 * spell + 15 {
      for (start, bounce) in [(second * 1s, bounces.0), (second * 1s + 500ms, bounces.1)] {
        flickers.append(List.filled_by(bounce / 500us + 1, index => start + index * 500us))
      }
    }
  }

  expect without_edges(flip(edit button, flickers, until: 61s))
    == [:flagged(:worn(0), 23.031s), :cleared(:worn(0), 53.526s)]
}

test "a burst that ends gives its edge, then its chatter's clear, and then its flag for wear" {
  var button =
    watching(Input { bit: 0, max_burst: 15ms, baseline: BounceTimes { turning_on: 1ms } })
  flickers = List
    .filled_by(15, index => (index + 1) * 1s)
    .flat_map(at => [at, at + 10ms, at + 20ms, at + 500ms])
  expect flip(edit button, flickers, until: 16s).last_items(5) == [
    :flagged(:chattering(0), 15.02s),
    on(0, 15s, 15.045s),
    :cleared(:chattering(0), 15.045s),
    :flagged(:worn(0), 15.045s),
    off(0, 15.5s, 15.525s),
  ]
}

test "with a max_burst of 0, a clean change isn't chatter, but a glitch is" {
  var button = watching(Input { bit: 0, max_burst: 0s })
  expect feed(edit button, [(1000, 1), (2000, 0), (2001, 1), (3000, 1)])
    == [on(0, 1s, 1.025s), :flagged(:chattering(0), 2.001s), :cleared(:chattering(0), 2.023125s)]
  expect status_of(button).changes == 1 and status_of(button).glitches == 1
}
