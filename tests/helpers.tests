import debounce { Bit, Debouncer, Edge, Event, Input, Pair, Status }

pub const plain = Input { bit: 0 }
pub const longest = Duration.from_ms(Int.max_value())

// Returns a debouncer for one input, whose bit is 0 at time 0.
pub fn watching(input: Input) -> Debouncer { Debouncer.new([input], 0s, 0) }

// Saves a debouncer, and resumes from that text at time 0.
pub fn restart(
  edit debouncer: Debouncer,
  inputs: [Input],
  word: u64,
  pairs: [Pair] = [],
) -> List<Event> {
  (resumed, events) = Debouncer.resume(debouncer.save(), inputs, 0s, word, pairs)
  debouncer = resumed
  events
}

// Passes in samples, each a time in milliseconds and a word, and returns all of their events.
pub fn feed(edit debouncer: Debouncer, samples: [(Int, u64)]) -> List<Event> {
  var events = List<Event>()
  for (ms, word) in samples { events.append(debouncer.update(ms * 1ms, word)) }
  events
}

pub fn status_of(debouncer: Debouncer, bit: Bit = 0) -> Status {
  debouncer.status(bit) else panic("the bit is an input")
}

pub fn on(bit: Bit, started_at: Duration, confirmed_at: Duration) -> Event {
  :edge(Edge { bit, is_on: true, started_at, confirmed_at })
}

pub fn off(bit: Bit, started_at: Duration, confirmed_at: Duration) -> Event {
  :edge(Edge { bit, is_on: false, started_at, confirmed_at })
}

pub fn edge_dates(events: [Event]) -> List<Duration> {
  events.filter_map(event => if event is :edge(edge) { edge.started_at } else { none })
}

pub fn without_edges(events: [Event]) -> List<Event> {
  events.filter(event => event is not :edge(_))
}

// Flips some bits, which start at 0, at each of some times. Then takes a last sample, and returns
// all of the events.
pub fn flip(
  edit debouncer: Debouncer,
  times: [Duration],
  until: Duration,
  bits: u64 = 1,
) -> List<Event> {
  var events = List<Event>(), word: u64 = 0
  for now in times.sorted() {
    word ^= bits
    events.append(debouncer.update(now, word))
  }

  events + debouncer.update(until, word)
}
