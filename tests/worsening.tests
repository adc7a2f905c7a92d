// A contact that's flagged as worn, and goes on getting worse.

import debounce { Input, Method }
import ./helpers { status_of, watching, without_edges }
import ./presses { press, touches }

const integrating = Input { bit: 0, method: :integrate }

test "integrate keeps the flag of a contact whose bounce outgrows one burst, until it recovers" {
  var button = watching(integrating)
  expect without_edges(press(edit button, 1, 15, touches(1ms))) == []
  expect without_edges(press(edit button, 16, 30, touches(10ms))) == [:flagged(:worn(0), 24.02775s)]
  expect without_edges(press(edit button, 31, 130, touches(32ms))) == []
  expect status_of(button).changes == 260 and status_of(button).recent_bounce.turning_on == 10ms
  expect without_edges(press(edit button, 131, 145, touches(1ms)))
    == [:cleared(:worn(0), 138.009474s)]
}

type LongerMs = Int where 10 <= it <= 200
type TouchMicros = Int where 1 <= it <= 999

test "a worn contact is never cleared while its bounce is as long as when it was flagged" (
  spells: [(LongerMs, TouchMicros); 3],
) {
  var button = watching(Input { bit: 0, method: each(Method.all) })
  events = press(edit button, 1, 15, touches(1ms)) + press(edit button, 16, 30, touches(10ms))
  expect without_edges(events) is [:flagged(:worn(0), _)]
  for index, (bounce_ms, touch) in spells {
    first = 31 + 10 * index
    bounce = touches(bounce_ms * 1ms, touch * 1us)
    expect without_edges(press(edit button, first, first + 9, bounce)) == []
  }
}
