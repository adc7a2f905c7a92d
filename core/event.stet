// What the package reports.

import bytes { Bytes }
import ./deadlines { is_due, is_on_time }
import ./settings { Bit }

// A confirmed change of one input.
pub data Edge {
  bit: Bit,
  is_on: Bool,
  // The first flicker of the burst that made the change.
  started_at: Duration,
  // When the input's method was satisfied, which may lie between two samples.
  confirmed_at: Duration,
}

// A worn contact bounces for much longer than it used to, and a chattering one won't hold still. A
// disagreeing pair has been out of step for its timeout.
pub type Fault = worn(Bit) | chattering(Bit) | disagreeing(Bit, Bit)

pub Fault is Bytes

Fault is Shown {
  fn text(self) -> Text {
    match self {
      :worn(bit) => "input {bit} is worn"
      :chattering(bit) => "input {bit} is chattering"
      :disagreeing(first, second) => "inputs {first} and {second} disagree"
    }
  }
}

// A fault is flagged once when it appears, and cleared once when it goes, each with its time.
pub type Event = edge(Edge) | flagged(Fault, Duration) | cleared(Fault, Duration)

// Returns the time at which the event became certain.
pub fn Event.confirmed_at(self) -> Duration {
  match self {
    :edge(edge) => edge.confirmed_at
    :flagged(_, at) | :cleared(_, at) => at
  }
}

// What an event is about. A pair's events belong to neither of its inputs.
pub type Source = input(Bit) | pair(Bit, Bit)

pub spec fn source_of(fault: Fault) -> Source {
  match fault {
    :worn(bit) | :chattering(bit) => :input(bit)
    :disagreeing(first, second) => :pair(first, second)
  }
}

pub spec fn is_about(event: Event, source: Source) -> Bool {
  match event {
    :edge(edge) => source == :input(edge.bit)
    :flagged(fault, _) | :cleared(fault, _) => source == source_of(fault)
  }
}

pub spec fn events_of(source: Source, events: [Event]) -> [Event] {
  events.filter(event => is_about(event, source))
}

pub spec fn is_in_order(events: [Event]) -> Bool {
  every later in 0..events.size {
    every index in 0..later { events[index].confirmed_at() <= events[later].confirmed_at() }
  }
}

pub spec fn are_on_time(events: [Event], deadline: Duration?, now: Duration) -> Bool {
  every event in events { is_on_time(event.confirmed_at(), deadline, now) }
}

// Follows one input's events from a level, and returns the level that they lead to. It's none if
// any edge repeats the level before it, so it's only a level if the edges strictly alternate.
pub spec fn level_after(was_on: Bool, events: [Event]) -> Bool? {
  last = events.last() else return was_on
  level = try level_after(was_on, events[..events.size - 1])
  :edge(edge) = last else return level
  if edge.is_on != level { edge.is_on } else { none }
}

// Returns the level that one input's events report for a time, which is that of the last edge that
// had been confirmed by then.
pub spec fn level_at(was_on: Bool, events: [Event], at: Duration) -> Bool {
  last = events.last() else return was_on
  if last is :edge(edge) and edge.confirmed_at <= at { return edge.is_on }
  level_at(was_on, events[..events.size - 1], at)
}

// Follows events from whether a fault was flagged, and returns whether it is after them. It's none
// unless the fault's flags and clears strictly alternate.
pub spec fn flag_after(fault: Fault, was_flagged: Bool, events: [Event]) -> Bool? {
  last = events.last() else return was_flagged
  is_flagged = try flag_after(fault, was_flagged, events[..events.size - 1])
  match last {
    :flagged(other, _) if other == fault => if is_flagged { none } else { true }
    :cleared(other, _) if other == fault => if is_flagged { false } else { none }
    else => is_flagged
  }
}

pub proof fn other_sources_keep_flag(fault: Fault, was_flagged: Bool, events: [Event]) {
  claim flag_after(fault, was_flagged, events)
    == flag_after(fault, was_flagged, events_of(source_of(fault), events))
}

pub proof fn flags_chain(fault: Fault, was_flagged: Bool, first: [Event], second: [Event]) {
  claim if flag_after(fault, was_flagged, first) is some(is_flagged) {
    flag_after(fault, was_flagged, first + second) == flag_after(fault, is_flagged, second)
  }
}

pub proof fn levels_chain(was_on: Bool, first: [Event], second: [Event]) {
  claim if level_after(was_on, first) is some(level) {
    level_after(was_on, first + second) == level_after(level, second)
  }
}

pub proof fn clears_keep_level(was_on: Bool, events: [Event]) {
  require every event in events { event is :cleared(_, _) }
  claim level_after(was_on, events) == was_on
}

// The edges that one sample gives an input. There's at most one from a burst that ended at its
// deadline, and then one from `eager` at the first flicker of the next.
pub data Moves { at_deadline: Duration? = none, at_flicker: Bool = false }

pub spec fn Moves.are_on_time(self, deadline: Duration?, now: Duration) -> Bool {
  if @at_deadline is some(at) { is_on_time(at, deadline, now) } else { true }
}

// Whether the moves of a sample at `now` have left the input at its other level, as of a time.
pub spec fn Moves.have_flipped(self, now: Duration, at: Duration) -> Bool {
  is_due(@at_deadline, at) != (@at_flicker and now <= at)
}

// Picks an input's edges out of a sample's events.
pub fn moves_of(bit: Bit, events: [Event]) -> Moves {
  claim result == moves_in(events_of(:input(bit), events))

  var moves = Moves {}
  for index, event in events {
    invariant moves == moves_in(events_of(:input(bit), events[..index]))

    if event is :edge(edge) and edge.bit == bit { moves = moves.with_edge(edge) }
  }

  moves
}

// The moves in one input's events.
pub spec fn moves_in(events: [Event]) -> Moves {
  claim if result.at_deadline is some(at) {
    any event in events { event.confirmed_at() == at }
  }

  last = events.last() else return Moves {}
  earlier = moves_in(events[..events.size - 1])
  if last is :edge(edge) { earlier.with_edge(edge) } else { earlier }
}

fn Moves.with_edge(self, edge: Edge) -> Moves {
  if edge.confirmed_at == edge.started_at {
    Moves { ..self, at_flicker: true }
  } else {
    Moves { ..self, at_deadline: edge.confirmed_at }
  }
}

// Adds more events to a list that's in order of confirmation.
pub fn merge(edit events: List<Event>, more: [Event]) {
  claim every event in events { (old events).has(event) or more.has(event) }
  claim if is_in_order(old events) { is_in_order(events) }
  claim every source: Source {
    if more.all(event => not is_about(event, source)) {
      events_of(source, events) == events_of(source, old events)
    }
  }

  claim every source: Source {
    if events_of(source, old events) == []
        and is_in_order(more)
        and more.all(event => is_about(event, source)) {
      events_of(source, events) == more
    }
  }

  for added in more { add_in_order(edit events, added) }
}

// Adds an event to a list that's in order of confirmation, after any that it ties with.
fn add_in_order(edit events: List<Event>, event: Event) {
  claim every other in events { (old events).has(other) or other == event }
  claim if is_in_order(old events) { is_in_order(events) }
  claim every source: Source {
    if not is_about(event, source) {
      events_of(source, events) == events_of(source, old events)
    } else if events_of(source, old events)
        .all(other => other.confirmed_at() <= event.confirmed_at()) {
      events_of(source, events) == events_of(source, old events) + [event]
    }
  }

  var at = events.size
  while at > 0 and events[at - 1].confirmed_at() > event.confirmed_at() {
    invariant every later in events[at..] { later.confirmed_at() > event.confirmed_at() }

    at -= 1
  }

  spec head = events[..at]
  spec tail = events[at..]
  events.insert(at, event)
  prove events == head + [event] + tail
  prove old events == head + tail
  prove every source: Source {
    events_of(source, old events) == events_of(source, head) + events_of(source, tail)
  }

  prove every source: Source {
    events_of(source, events)
      == events_of(source, head) + events_of(source, [event]) + events_of(source, tail)
  }
}
