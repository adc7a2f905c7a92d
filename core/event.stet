// What the package reports.

import ./settings { Bit }

// A confirmed change of one input.
pub data Edge {
  bit: Bit,
  is_on: Bool,
  // The first flicker of the burst that made the change.
  started_at: Duration,
  // When the input's method was satisfied, which may lie between two samples.
  confirmed_at: Duration,
}

pub type Event = edge(Edge)

// Returns the time at which the event became certain.
pub fn Event.confirmed_at(self) -> Duration {
  match self {
    :edge(edge) => edge.confirmed_at
  }
}

// Adds an event to a list that's in order of confirmation, after any that it ties with.
pub fn add_in_order(edit events: List<Event>, event: Event) {
  var at = events.size
  while at > 0 and events[at - 1].confirmed_at() > event.confirmed_at() { at -= 1 }
  events.insert(at, event)
}
