import debounce { Bit, Debouncer, Edge, Event, Input, Pair, Status }

// Returns a debouncer for one input, whose bit is 0 at time 0.
pub fn watching(input: Input) -> Debouncer { Debouncer.new([input], 0s, 0) }

// Saves a debouncer, and resumes from that text at time 0.
pub fn restart(
  edit debouncer: Debouncer,
  inputs: [Input],
  word: u64,
  pairs: [Pair] = [],
) -> List<Event> {
  (resumed, events) = Debouncer.resume(debouncer.save(), inputs, 0s, word, pairs)
  debouncer = resumed
  events
}

// Presses bit 0 at each whole second from 1s to 10s, flickering at some offsets from it, and
// releases it cleanly 500ms later. The last sample is at 11s.
pub fn press_ten_times(edit debouncer: Debouncer, offsets: [Duration]) -> List<Event> {
  var flickers = List<Duration>()
  for second in 1..=10 {
    flickers.extend(offsets.map(offset => second * 1s + offset))
    flickers.push(second * 1s + 500ms)
  }

  flip(edit debouncer, flickers, until: 11s)
}

// Presses some bits on each whole second from `first` to `last`. They flicker every 500us for a
// bounce, and are released cleanly after 500ms. The last sample is 900ms after the last press.
pub fn press(
  edit debouncer: Debouncer,
  first: Int,
  last: Int,
  bounce: Duration,
  bits: u64 = 1,
) -> List<Event> {
  var events = List<Event>()
  for second in first..=last {
    for flicker in 0..=bounce.micros() / 500 {
      word = if flicker % 2 == 0 { bits } else { 0 }
      events.append(debouncer.update(second * 1s + flicker * 500us, word))
    }

    events.append(debouncer.update(second * 1s + 500ms, 0))
  }

  events + debouncer.update(last * 1s + 900ms, 0)
}

pub const healthy_press: List<Duration> = [0s, 500us, 1ms]
pub const worn_press: List<Duration> = [0s, 1ms, 2ms, 3ms, 4ms, 5ms, 6ms]

// Passes in samples, each a time in milliseconds and a word, and returns all of their events.
pub fn feed(edit debouncer: Debouncer, samples: [(Int, u64)]) -> List<Event> {
  var events = List<Event>()
  for (ms, word) in samples { events.append(debouncer.update(ms * 1ms, word)) }
  events
}

pub fn status_of(debouncer: Debouncer, bit: Bit = 0) -> Status {
  debouncer.status(bit) else panic("the bit is an input")
}

// Changes bit 0 once in each of the next few seconds, with a bounce of a given length each way.
pub fn operate(
  edit debouncer: Debouncer,
  count: Int,
  on_bounce: Duration,
  off_bounce: Duration,
) -> List<Event> {
  var events = List<Event>()
  for _ in 0..count {
    status = status_of(debouncer)
    start = (status.changes + 1) * 1s
    word: u64 = if status.is_on { 0 } else { 1 }
    bounce = if status.is_on { off_bounce } else { on_bounce }
    events.append(debouncer.update(start, word))
    events.append(debouncer.update(start + bounce / 2, word ^ 1))
    events.append(debouncer.update(start + bounce, word))
    events.append(debouncer.update(start + 500ms, word))
  }

  events
}

pub fn on(bit: Bit, started_at: Duration, confirmed_at: Duration) -> Event {
  :edge(Edge { bit, is_on: true, started_at, confirmed_at })
}

pub fn off(bit: Bit, started_at: Duration, confirmed_at: Duration) -> Event {
  :edge(Edge { bit, is_on: false, started_at, confirmed_at })
}

pub fn edge_dates(events: [Event]) -> List<Duration> {
  events.filter_map(event => if event is :edge(edge) { edge.started_at } else { none })
}

pub fn without_edges(events: [Event]) -> List<Event> {
  events.filter(event => event is not :edge(_))
}

// Flips bit 0, which starts at 0, at each of some times. Then takes a last sample, and returns all
// of the events.
pub fn flip(edit debouncer: Debouncer, times: [Duration], until: Duration) -> List<Event> {
  var events = List<Event>(), word: u64 = 0
  for now in times.sorted() {
    word ^= 1
    events.append(debouncer.update(now, word))
  }

  events + debouncer.update(until, word)
}
