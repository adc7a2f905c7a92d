// Makes presses of a switch. A bounce is the times of its flickers, counted from the first.

import debounce { Debouncer, Event }
import ./helpers { flip }

pub const clean: List<Duration> = [0s]

// Returns a bounce that flickers at a steady rate. Its length has to be an even number of periods.
pub fn steady(length: Duration, period: Duration = 500us) -> List<Duration> {
  List.filled_by(length / period + 1, index => index * period)
}

// Returns a bounce of any length, which goes back just once, halfway through.
pub fn rebound(length: Duration) -> List<Duration> { [0s, length / 2, length] }

// Returns a bounce that's closed for `touch` in each of its milliseconds.
pub fn touches(length: Duration, touch: Duration = 100us) -> List<Duration> {
  List.filled_by(length / 1ms, ms => ms * 1ms).flat_map(at => [at, at + touch]) + [length]
}

pub fn starting_at(start: Duration, bounce: [Duration]) -> List<Duration> {
  bounce.map(offset => start + offset)
}

// Returns the flickers of one press in each period from `first` to `last`. Each is released 500ms
// after it starts.
pub fn presses(
  first: Int,
  last: Int,
  closing: [Duration],
  opening: [Duration] = clean,
  period: Duration = 1s,
) -> List<Duration> {
  List
    .filled_by(last - first + 1, index => (first + index) * period)
    .flat_map(at => starting_at(at, closing) + starting_at(at + 500ms, opening))
}

// Presses some bits on each whole second from `first` to `last`, and returns the events. The last
// sample is 900ms after the last press.
pub fn press(
  edit debouncer: Debouncer,
  first: Int,
  last: Int,
  closing: [Duration],
  opening: [Duration] = clean,
  bits: u64 = 1,
) -> List<Event> {
  flip(edit debouncer, presses(first, last, closing, opening), until: last * 1s + 900ms, bits: bits)
}
