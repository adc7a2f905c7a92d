// When a burst that goes on and on is flagged, and cleared.

import debounce { BounceTimes, Input }
import ./helpers { feed, off, on, plain, status_of, watching }
import ./presses { press, rebound }

test "a contact that won't hold still is flagged until it does" {
  var button = watching(plain)
  flickers = List.filled_by(201, index => (index * 10, u64(1 - index % 2)))
  expect feed(edit button, flickers) == [:flagged(:chattering(0), 1010ms)]
  expect status_of(button).is_chattering
  expect button.update(3s, 1) == [on(0, 0s, 2025ms), :cleared(:chattering(0), 2025ms)]
  expect not status_of(button).is_chattering
}

test "with a max_burst of 0, a clean change isn't chatter, but a glitch is" {
  var button = watching(Input { bit: 0, max_burst: 0s })
  expect feed(edit button, [(1000, 1), (2000, 0), (2001, 1), (3000, 1)])
    == [on(0, 1s, 1.025s), :flagged(:chattering(0), 2.001s), :cleared(:chattering(0), 2.023125s)]
  expect status_of(button).changes == 1 and status_of(button).glitches == 1
}

test "a burst that ends gives its edge, then its chatter's clear, and then its flag for wear" {
  var button =
    watching(Input { bit: 0, max_burst: 15ms, baseline: BounceTimes { turning_on: 1ms } })
  expect press(edit button, 1, 15, rebound(20ms)).last_items(5) == [
    :flagged(:chattering(0), 15.02s),
    on(0, 15s, 15.045s),
    :cleared(:chattering(0), 15.045s),
    :flagged(:worn(0), 15.045s),
    off(0, 15.5s, 15.525s),
  ]
}

test "a negative max_burst is refused" {
  expect watching(Input { bit: 3, max_burst: -1us }) fails :bad_max_burst(3)
}
