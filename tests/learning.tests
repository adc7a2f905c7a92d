import debounce { Burst, Input, Method }
import ./helpers { edge_dates, feed, flip, on, plain, status_of, watching }
import ./presses { clean, press, presses, rebound, starting_at }

test "each burst is measured once it has ended" {
  var button = watching(Input { bit: 0, method: each(Method.all) })
  _ = feed(edit button, [(100, 1), (101, 0), (103, 1)])
  expect status_of(button).is_bouncing and status_of(button).last_burst is none

  _ = feed(edit button, [(200, 0), (201, 1)])
  expect status_of(button).last_burst
    == Burst { started_at: 100ms, last_flicker: 103ms, flickers: 3 }

  _ = button.update(300ms, 1)
  status = status_of(button)
  expect status.is_on and not status.is_bouncing and status.changes == 1 and status.glitches == 1
  expect button.status(1) is none
}

test "the wait falls slowly to twice the bounce" {
  var once = watching(Input { bit: 0, method: each(Method.all) }), often = copy once
  _ = flip(edit once, starting_at(1s, rebound(4500us)), until: 2s)
  expect status_of(once).wait == 23ms
  _ = press(edit often, 1, 50, rebound(4500us), rebound(4500us))
  expect status_of(often).wait == 9ms
}

test "the wait rises at once" {
  var button = watching(Input { bit: 0, first_wait: 5ms })
  _ = flip(edit button, starting_at(1s, rebound(8ms)), until: 2s)
  expect status_of(button).wait == 16ms
}

test "the wait stops at its limits" {
  var smooth = watching(plain), rough = watching(Input { bit: 0, first_wait: 21ms })
  _ = press(edit smooth, 1, 50, rebound(0s), rebound(0s))
  _ = flip(edit rough, starting_at(1s, rebound(40ms)), until: 2s)
  expect status_of(smooth).wait == 2ms and status_of(rough).wait == 25ms
}

test "after a long bounce, the wait stays at its limit for a few clean changes" {
  var button = watching(plain)
  _ = flip(edit button, List.filled_by(41, index => 100ms + index * 20ms), until: 1s)
  _ = feed(edit button, [(2000, 0), (3000, 1), (4000, 0), (5000, 1), (6000, 0), (6500, 0)])
  expect status_of(button).wait == 25ms
  _ = feed(edit button, [(7000, 1), (7500, 1)])
  expect status_of(button).wait < 25ms
}

test "a glitch can lengthen the wait, but not shorten it" {
  var button = watching(Input { bit: 0, first_wait: 10ms })
  _ = feed(edit button, [(100, 1), (101, 0), (200, 0)])
  expect status_of(button).wait == 10ms
  _ = feed(edit button, [(300, 1), (307, 0), (400, 0)])
  expect status_of(button).wait == 14ms
}

test "a bounce whose pauses outlast the wait is still learned" {
  var button = watching(Input { bit: 0, first_wait: 2ms })
  expect feed(edit button, [(100, 1), (105, 0), (109, 1), (200, 1)]) == [on(0, 100ms, 102ms)]
  expect status_of(button).wait == 10ms
}

test "a pause of nearly max_wait is still covered after a clean change the other way" {
  var button = watching(Input { bit: 0, method: each(Method.all) })
  expect edge_dates(press(edit button, 1, 20, [0s, 1ms, 24ms])) == presses(1, 20, clean)
  expect status_of(button).recent_bounce.turning_on == 24ms
}

// A pause in a bounce, in thousandths of a limit.
type Pause = Int where 1 <= it <= 999

// The limits on how long a bouncing contact stays at its new level, and back at its old one.
data PauseLimits { touch: Duration, gap: Duration }

// Returns the flickers of a change at time 0 that goes back and forth once for each pair of pauses.
fn bounce_of(pauses: [(Pause, Pause)], limits: PauseLimits) -> List<Duration> {
  var flickers: List<Duration> = [0s], at = 0s
  for (touch, gap) in pauses {
    for pause in [limits.touch * touch / 1000, limits.gap * gap / 1000] {
      at += pause
      flickers.push(at)
    }
  }

  flickers
}

// Returns the dates that an input gives to the edges in some flickers, leaving out any before a
// time.
fn dates_from(start: Duration, input: Input, flickers: [Duration]) -> List<Duration> {
  var button = watching(input)
  events = flip(edit button, flickers, until: flickers[flickers.size - 1] + input.max_wait)
  edge_dates(events).filter(at => at >= start)
}

test "a bounce that repeats is learned from one press, if its pauses are below max_wait" (
  closing: [(Pause, Pause)],
  opening: [(Pause, Pause)],
) {
  set_time_limit(120s)
  (min_wait, max_wait) = (each(100us, 2ms), each(5ms, 25ms))
  fixed = Input { bit: 0, method: each(Method.all), min_wait: max_wait, max_wait }
  learning = Input { ..fixed, min_wait, first_wait: each(min_wait, max_wait) }

  // One long pause takes the wait to its limit, so bounces that have none are tried too.
  limits = PauseLimits { touch: max_wait / each(1, 5, 50), gap: max_wait / each(1, 5, 50) }
  bounces = [bounce_of(closing, limits), bounce_of(each(opening, []), limits)]
  changes = List.filled_by(12, index => index * 1h)
  var flickers = List<Duration>()
  for index, at in changes { flickers.append(starting_at(at, bounces[index % 2])) }

  dates = dates_from(changes[2], learning, flickers)
  expect dates == dates_from(changes[2], fixed, flickers)

  // Even with the longest wait, integrate may cut up a bounce that lasts that long.
  if fixed.method is not :integrate or bounces.all(bounce => bounce.all(at => at < max_wait)) {
    expect dates == changes[2..]
  }
}

test "clean presses as short as max_wait aren't taken for bounce" {
  var button = watching(Input { bit: 0, first_wait: 2ms })
  expect feed(edit button, [(100, 1), (125, 0), (150, 1), (175, 0), (200, 0)]).size == 4
  expect status_of(button).wait == 2ms
}

test "waits have to be positive and in order" {
  input = each(
    Input { bit: 3, max_wait: 0s },
    Input { bit: 3, max_wait: -1ms },
    Input { bit: 3, min_wait: 0s },
    Input { bit: 3, min_wait: 26ms },
    Input { bit: 3, first_wait: 1ms },
    Input { bit: 3, first_wait: 26ms },
  )
  expect watching(input) fails :bad_waits(3)
}
