// A contact that's flagged as worn, and goes on getting worse.

import debounce { Debouncer, Event, Input, Method }
import ./helpers { flip, status_of, watching, without_edges }

const integrating = Input { bit: 0, method: :integrate }

// Presses bit 0 on each whole second from `first` to `last`, and returns the flags and clears. In
// each millisecond of its bounce, it's closed for `touch`. It's released cleanly after 500ms.
fn press_roughly(
  edit button: Debouncer,
  first: Int,
  last: Int,
  bounce_ms: Int,
  touch: Duration = 100us,
) -> List<Event> {
  var flickers = List<Duration>()
  for second in first..=last {
    for ms in 0..bounce_ms {
      flickers.extend([second * 1s + ms * 1ms, second * 1s + ms * 1ms + touch])
    }

    flickers.extend([second * 1s + bounce_ms * 1ms, second * 1s + 500ms])
  }

  without_edges(flip(edit button, flickers, until: last * 1s + 900ms))
}

test "integrate keeps the flag of a contact whose bounce outgrows one burst, until it recovers" {
  var button = watching(integrating)
  expect press_roughly(edit button, 1, 15, 1) == []
  expect press_roughly(edit button, 16, 30, 10) == [:flagged(:worn(0), 24.02775s)]
  expect press_roughly(edit button, 31, 130, 32) == []
  expect status_of(button).changes == 260 and status_of(button).recent_bounce.turning_on == 10ms
  expect press_roughly(edit button, 131, 145, 1) == [:cleared(:worn(0), 138.009474s)]
}

type LongerMs = Int where 10 <= it <= 200
type TouchMicros = Int where 1 <= it <= 999

test "a worn contact is never cleared while its bounce is as long as when it was flagged" (
  spells: [(LongerMs, TouchMicros); 3],
) {
  var button = watching(Input { bit: 0, method: each(Method.all) })
  events = press_roughly(edit button, 1, 15, 1) + press_roughly(edit button, 16, 30, 10)
  expect events is [:flagged(:worn(0), _)]
  for index, (bounce_ms, touch) in spells {
    first = 31 + 10 * index
    expect press_roughly(edit button, first, first + 9, bounce_ms, touch * 1us) == []
  }
}
