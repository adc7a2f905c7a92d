// How integrate learns a bounce that it has cut into several bursts.

import debounce { Input }
import ./helpers { edge_dates, flip, status_of, watching, without_edges }

// Returns the flickers of a contact that touches twice before it closes.
fn rough_press(at: Duration) -> List<Duration> { [at, at + 100us, at + 3ms, at + 3100us, at + 6ms] }

test "integrate dates just one press late when a contact turns rough, and flags it as worn" {
  presses = List.filled_by(150, index => (index + 1) * 1s)
  releases = presses.map(at => at + 500ms)
  flickers = presses[..50] + presses[50..].flat_map(rough_press) + releases

  var button = watching(Input { bit: 0, method: :integrate })
  events = flip(edit button, flickers, until: 151s)
  expect edge_dates(events)
    == presses.flat_map(at => [if at == 51s { 51.003s } else { at }, at + 500ms])
  expect without_edges(events) == [:flagged(:worn(0), 58.01675s)]
  expect status_of(button).glitches == 1 and status_of(button).recent_bounce.turning_on == 6ms
}
