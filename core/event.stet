// What the package reports.

import ./settings { Bit }

// A confirmed change of one input.
pub data Edge {
  bit: Bit,
  is_on: Bool,
  // The first flicker of the burst that made the change.
  started_at: Duration,
  // When the input's method was satisfied, which may lie between two samples.
  confirmed_at: Duration,
}

// A worn contact bounces for much longer than it used to, and a chattering one won't hold still. A
// disagreeing pair has been out of step for its timeout.
pub type Fault = worn(Bit) | chattering(Bit) | disagreeing(Bit, Bit)

Fault is Shown {
  fn text(self) -> Text {
    match self {
      :worn(bit) => "input {bit} is worn"
      :chattering(bit) => "input {bit} is chattering"
      :disagreeing(first, second) => "inputs {first} and {second} disagree"
    }
  }
}

// A fault is flagged once when it appears, and cleared once when it goes, each with its time.
pub type Event = edge(Edge) | flagged(Fault, Duration) | cleared(Fault, Duration)

// Returns the time at which the event became certain.
pub fn Event.confirmed_at(self) -> Duration {
  match self {
    :edge(edge) => edge.confirmed_at
    :flagged(_, at) | :cleared(_, at) => at
  }
}

// Adds an event to a list that's in order of confirmation, after any that it ties with.
pub fn add_in_order(edit events: List<Event>, event: Event) {
  var at = events.size
  while at > 0 and events[at - 1].confirmed_at() > event.confirmed_at() { at -= 1 }
  events.insert(at, event)
}
