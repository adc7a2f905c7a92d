// When a contact is flagged as worn, and cleared.

import debounce { BounceTimes, Debouncer, Event, Input, Method }
import ./helpers { edge_dates, plain, restart, status_of, watching, without_edges }
import ./presses { clean, press, presses, rebound, steady, touches }

const healthy = BounceTimes { turning_on: 2ms, turning_off: 1ms }

// Flags and clears

test "a contact is flagged once, when most of its recent changes one way are over the limit" {
  var button = watching(Input { bit: 0, method: each(Method.all), min_wait: 25ms })
  _ = press(edit button, 1, 15, rebound(2ms), rebound(1ms))
  expect without_edges(press(edit button, 16, 22, rebound(2ms), rebound(5ms))) == []
  expect without_edges(press(edit button, 23, 72, rebound(2ms), rebound(5ms)))
    == [:flagged(:worn(0), 23.53s)]
  expect status_of(button).is_worn
}

test "wear that creeps in is flagged too" {
  var button = watching(plain)
  for step in 0..500 {
    _ = press(edit button, step, step, rebound(2ms + step * 10us), rebound(1ms))
  }

  expect status_of(button).is_worn
}

test "a bounce that's exactly at the limit isn't wear" {
  var button = watching(Input { bit: 0, baseline: healthy, wear_factor: 3, wear_margin: 1ms })
  expect without_edges(press(edit button, 1, 30, rebound(7ms), rebound(4ms))) == []
}

test "a contact that has always bounced a lot isn't getting worse" {
  var button = watching(plain)
  expect without_edges(press(edit button, 1, 50, rebound(40ms), rebound(0s))) == []
}

test "wear is only cleared once both directions have recovered" {
  var button = watching(Input { bit: 0, min_wait: 25ms })
  (short, long) = (steady(1ms), steady(6ms))
  events = press(edit button, 1, 15, short, short)
    + press(edit button, 16, 30, long, long)
    + press(edit button, 31, 45, short, long)
    + press(edit button, 46, 60, short, short)
  expect without_edges(events) == [:flagged(:worn(0), 23.031s), :cleared(:worn(0), 53.526s)]
}

type LongerMs = Int where 10 <= it <= 200
type TouchMicros = Int where 1 <= it <= 999

test "a worn contact is never cleared while its bounce is as long as when it was flagged" (
  spells: [(LongerMs, TouchMicros); 3],
) {
  var button = watching(Input { bit: 0, method: each(Method.all) })
  events = press(edit button, 1, 15, touches(1ms)) + press(edit button, 16, 30, touches(10ms))
  expect without_edges(events) is [:flagged(:worn(0), _)]
  for index, (bounce_ms, touch) in spells {
    first = 31 + 10 * index
    bounce = touches(bounce_ms * 1ms, touch * 1us)
    expect without_edges(press(edit button, first, first + 9, bounce)) == []
  }
}

test "limits that would flag a healthy contact are refused" {
  input = each(
    Input { bit: 3, wear_factor: 0 },
    Input { bit: 3, wear_margin: -1us },
    Input { bit: 3, baseline: BounceTimes { turning_on: -1us } },
    Input { bit: 3, baseline: BounceTimes { turning_off: -1us } },
  )
  expect watching(input) fails :bad_wear_limits(3)
}

// Learned baselines

test "the baseline is learned from the first 15 changes each way" {
  var button = watching(plain)
  _ = press(edit button, 1, 14, rebound(2ms), rebound(1ms))
  expect status_of(button).baseline == BounceTimes {}
  _ = press(edit button, 15, 15, rebound(2ms), rebound(1ms))
  expect status_of(button).baseline == healthy

  _ = press(edit button, 16, 30, rebound(3ms), rebound(2ms))
  expect status_of(button).baseline == healthy
  expect status_of(button).recent_bounce == BounceTimes { turning_on: 3ms, turning_off: 2ms }
}

// Returns the flags and clears of a switch whose first 15 presses are clean, but for a few of 3ms.
// Then it has 15 each of 5ms, 6ms, 3ms and 2ms.
fn wear_and_recover(input: Input, rough_count: Int) -> List<Event> {
  var button = watching(input)
  var events =
    press(edit button, 1, rough_count, steady(3ms)) + press(edit button, rough_count + 1, 15, clean)
  expect status_of(button).baseline.turning_on == 0s
  for index, bounce in [5ms, 6ms, 3ms, 2ms] {
    events.append(press(edit button, 16 + 15 * index, 30 + 15 * index, steady(bounce)))
  }

  without_edges(events)
}

test "the third longest of the first bounces raises the limit, and wear clears halfway back" {
  expect wear_and_recover(plain, 3)
    == [:flagged(:worn(0), 38.01675s), :cleared(:worn(0), 68.00575s)]
}

test "two long first bounces don't raise the limit, and none do if a baseline is given" {
  expect wear_and_recover(plain, 2) == [:flagged(:worn(0), 23.014s)]
  input = Input { bit: 0, baseline: BounceTimes { turning_on: 0s } }
  expect wear_and_recover(input, 3) == [:flagged(:worn(0), 23.014s)]
}

test "a limit that the third longest bounce has raised outlasts a restart" {
  var button = watching(plain)
  _ = press(edit button, 1, 3, steady(3ms)) + press(edit button, 4, 30, clean)
  expect restart(edit button, [plain], 0) == []
  expect without_edges(press(edit button, 1, 15, steady(5ms))) == []
}

// Given baselines

const given = Input { bit: 0, baseline: BounceTimes { turning_on: 1ms } }

test "a given baseline finds wear from before the first run, which clears halfway back" {
  var button = watching(Input { bit: 0, min_wait: 25ms, baseline: healthy })
  expect without_edges(press(edit button, 1, 15, rebound(7ms), rebound(1ms)))
    == [:flagged(:worn(0), 15.032s)]
  expect without_edges(press(edit button, 16, 30, rebound(4001us), rebound(1ms))) == []
  expect without_edges(press(edit button, 31, 45, rebound(4ms), rebound(1ms)))
    == [:cleared(:worn(0), 38.029s)]
}

test "a baseline that's left out after a replacement doesn't judge the new switch" {
  var button = watching(given)
  expect button.replace_switch(0) + restart(edit button, [plain], 0) == []
  expect status_of(button).baseline == BounceTimes {}
  expect without_edges(press(edit button, 1, 100, steady(5ms))) == []
  expect status_of(button).baseline.turning_on == 5ms
}

test "a baseline is learned while one is given, and applies once that's left out" {
  var button = watching(given)
  events = press(edit button, 1, 15, steady(5ms)) + press(edit button, 16, 30, steady(3ms))
  expect without_edges(events) == [:flagged(:worn(0), 15.014s)]
  expect status_of(button).baseline.turning_on == 1ms

  expect restart(edit button, [plain], 0) == []
  expect button.faults() == [:worn(0)] and status_of(button).baseline.turning_on == 5ms
  expect without_edges(press(edit button, 1, 1, steady(3ms))) == [:cleared(:worn(0), 1.0085s)]
}

// Polling

// Reads bit 0 at intervals, as it goes through some flickers, until a second after the last.
fn poll(edit button: Debouncer, interval: Duration, flickers: [Duration]) -> List<Event> {
  var events = List<Event>(), now = 0s, seen = 0
  while now < flickers[flickers.size - 1] + 1s {
    now += interval
    while flickers.get(seen) is some(at) and at <= now { seen += 1 }
    events.append(button.update(now, u64(seen % 2)))
  }

  events
}

test "a healthy switch isn't flagged, though polling only sometimes sees its bounce" {
  var button = watching(Input { bit: 0, method: each(Method.all) })
  events = poll(edit button, 1ms, presses(1, 100, [0s, 500us, 3ms], period: 1.0001s))
  expect without_edges(events) == [] and edge_dates(events).size == 200
  expect status_of(button).baseline.turning_on == 0s
}

test "a healthy switch that's polled slowly isn't flagged, with the README's settings for that" {
  var button =
    watching(Input { bit: 0, method: each(Method.all), min_wait: 10ms, wear_margin: 10ms })
  events = poll(edit button, 5ms, presses(1, 100, [0s, 2.5ms, 15ms], period: 1.0005s))
  expect without_edges(events) == []
}

// Bounces that integrate cuts into several bursts

// Returns the flags and clears of a contact whose closing bounce grows from 2ms to 50ms. In each
// millisecond of that bounce, it's closed for `touch`.
fn wear_out(input: Input, touch: Duration) -> List<Event> {
  var button = watching(input)
  events = press(edit button, 0, 19, touches(2ms, touch))
  without_edges(events + press(edit button, 20, 59, touches(50ms, touch)))
}

test "a small max_wait can hide wear from integrate, but not from settle" {
  input = Input { bit: 0, max_wait: 5ms }
  expect wear_out(Input { ..input, method: :integrate }, 900us) == []
  expect wear_out(Input { ..input, method: :settle }, 900us) is [:flagged(:worn(0), _)]
}

test "integrate finds wear if max_wait is above the whole bounce" {
  input = Input { bit: 0, method: :integrate, max_wait: 51ms }
  expect wear_out(input, each(10us, 100us, 500us, 900us, 990us)) is [:flagged(:worn(0), _)]
}

test "integrate keeps the flag of a contact whose bounce outgrows one burst, until it recovers" {
  var button = watching(Input { bit: 0, method: :integrate })
  expect without_edges(press(edit button, 1, 15, touches(1ms))) == []
  expect without_edges(press(edit button, 16, 30, touches(10ms))) == [:flagged(:worn(0), 24.02775s)]
  expect without_edges(press(edit button, 31, 130, touches(32ms))) == []
  expect status_of(button).changes == 260 and status_of(button).recent_bounce.turning_on == 10ms
  expect without_edges(press(edit button, 131, 145, touches(1ms)))
    == [:cleared(:worn(0), 138.009474s)]
}
