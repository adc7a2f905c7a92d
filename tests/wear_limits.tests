// How far a learned baseline lets a bounce grow, when the first readings of it varied.

import debounce { BounceTimes, Debouncer, Event, Input, Method }
import ./helpers { edge_dates, plain, restart, status_of, watching, without_edges }
import ./presses { clean, press, presses, steady }

// Reads bit 0 at intervals, as it goes through some flickers, until a second after the last.
fn poll(edit button: Debouncer, interval: Duration, flickers: [Duration]) -> List<Event> {
  var events = List<Event>(), now = 0s, seen = 0
  while now < flickers[flickers.size - 1] + 1s {
    now += interval
    while flickers.get(seen) is some(at) and at <= now { seen += 1 }
    events.append(button.update(now, u64(seen % 2)))
  }

  events
}

test "a healthy switch isn't flagged, though polling only sometimes sees its bounce" {
  var button = watching(Input { bit: 0, method: each(Method.all) })
  events = poll(edit button, 1ms, presses(1, 100, [0s, 500us, 3ms], period: 1.0001s))
  expect without_edges(events) == [] and edge_dates(events).size == 200
  expect status_of(button).baseline.turning_on == 0s
}

test "nor is one that's polled more slowly, with the settings that the README advises" {
  var button =
    watching(Input { bit: 0, method: each(Method.all), min_wait: 10ms, wear_margin: 10ms })
  events = poll(edit button, 5ms, presses(1, 100, [0s, 2.5ms, 15ms], period: 1.0005s))
  expect without_edges(events) == []
}

// Returns the flags and clears of a switch whose first 15 presses are clean, but for a few of 3ms.
// Then it has 15 each of 5ms, 6ms, 3ms and 2ms.
fn wear_and_recover(input: Input, rough_count: Int) -> List<Event> {
  var button = watching(input)
  var events =
    press(edit button, 1, rough_count, steady(3ms)) + press(edit button, rough_count + 1, 15, clean)
  expect status_of(button).baseline.turning_on == 0s
  for index, bounce in [5ms, 6ms, 3ms, 2ms] {
    events.append(press(edit button, 16 + 15 * index, 30 + 15 * index, steady(bounce)))
  }

  without_edges(events)
}

test "the third longest of the first bounces raises the limit, and wear clears halfway back" {
  expect wear_and_recover(plain, 3)
    == [:flagged(:worn(0), 38.01675s), :cleared(:worn(0), 68.00575s)]
}

test "two long bounces don't raise it, and none do if a baseline is given" {
  expect wear_and_recover(plain, 2) == [:flagged(:worn(0), 23.014s)]
  given = Input { bit: 0, baseline: BounceTimes { turning_on: 0s } }
  expect wear_and_recover(given, 3) == [:flagged(:worn(0), 23.014s)]
}

test "the raised limit outlasts a restart" {
  var button = watching(plain)
  _ = press(edit button, 1, 3, steady(3ms)) + press(edit button, 4, 30, clean)
  expect restart(edit button, [plain], 0) == []
  expect without_edges(press(edit button, 1, 15, steady(5ms))) == []
}
