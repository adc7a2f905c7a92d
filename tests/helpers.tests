import debounce { Bit, Debouncer, Edge, Event, Input }

// Returns a debouncer for one input, whose bit is 0 at time 0.
pub fn watching(input: Input) -> Debouncer { Debouncer.new([input], 0s, 0) }

// Passes in samples, each a time in milliseconds and a word, and returns all of their events.
pub fn feed(edit debouncer: Debouncer, samples: [(Int, u64)]) -> List<Event> {
  var events = List<Event>()
  for (ms, word) in samples { events.append(debouncer.update(ms * 1ms, word)) }
  events
}

pub fn on(bit: Bit, started_at: Duration, confirmed_at: Duration) -> Event {
  :edge(Edge { bit, is_on: true, started_at, confirmed_at })
}

pub fn off(bit: Bit, started_at: Duration, confirmed_at: Duration) -> Event {
  :edge(Edge { bit, is_on: false, started_at, confirmed_at })
}
