// The terms in which claims talk about a list of events, and some lemmas about them. None of this
// runs.

import ../core/deadlines { is_on_time }
import ../core/event { Event, Fault }
import ../core/settings { Bit }

// What an event is about. A pair's events belong to neither of its inputs.
pub type Source = input(Bit) | pair(Bit, Bit)

pub spec fn source_of(fault: Fault) -> Source {
  match fault {
    :worn(bit) | :chattering(bit) => :input(bit)
    :disagreeing(first, second) => :pair(first, second)
  }
}

pub spec fn is_about(event: Event, source: Source) -> Bool {
  match event {
    :edge(edge) => source == :input(edge.bit)
    :flagged(fault, _) | :cleared(fault, _) => source == source_of(fault)
  }
}

pub spec fn events_of(source: Source, events: [Event]) -> [Event] {
  events.filter(event => is_about(event, source))
}

pub spec fn is_in_order(events: [Event]) -> Bool {
  every later in 0..events.size {
    every index in 0..later { events[index].confirmed_at() <= events[later].confirmed_at() }
  }
}

pub spec fn are_on_time(events: [Event], deadline: Duration?, now: Duration) -> Bool {
  every event in events { is_on_time(event.confirmed_at(), deadline, now) }
}

// Follows one input's events from a level, and returns the level that they lead to. It's none if
// any edge repeats the level before it, so it's only a level if the edges strictly alternate.
pub spec fn level_after(was_on: Bool, events: [Event]) -> Bool? {
  last = events.last() else return was_on
  level = try level_after(was_on, events[..events.size - 1])
  :edge(edge) = last else return level
  if edge.is_on != level { edge.is_on } else { none }
}

// Returns the level that one input's events report for a time, which is that of the last edge that
// had been confirmed by then.
pub spec fn level_at(was_on: Bool, events: [Event], at: Duration) -> Bool {
  last = events.last() else return was_on
  if last is :edge(edge) and edge.confirmed_at <= at { return edge.is_on }
  level_at(was_on, events[..events.size - 1], at)
}

// Follows events from whether a fault was flagged, and returns whether it is after them. It's none
// unless the fault's flags and clears strictly alternate.
pub spec fn flag_after(fault: Fault, was_flagged: Bool, events: [Event]) -> Bool? {
  last = events.last() else return was_flagged
  is_flagged = try flag_after(fault, was_flagged, events[..events.size - 1])
  match last {
    :flagged(other, _) if other == fault => if is_flagged { none } else { true }
    :cleared(other, _) if other == fault => if is_flagged { false } else { none }
    else => is_flagged
  }
}

pub proof fn other_sources_keep_flag(fault: Fault, was_flagged: Bool, events: [Event]) {
  claim flag_after(fault, was_flagged, events)
    == flag_after(fault, was_flagged, events_of(source_of(fault), events))
}

pub proof fn flags_chain(fault: Fault, was_flagged: Bool, first: [Event], second: [Event]) {
  claim if flag_after(fault, was_flagged, first) is some(is_flagged) {
    flag_after(fault, was_flagged, first + second) == flag_after(fault, is_flagged, second)
  }
}

pub proof fn levels_chain(was_on: Bool, first: [Event], second: [Event]) {
  claim if level_after(was_on, first) is some(level) {
    level_after(was_on, first + second) == level_after(level, second)
  }
}

pub proof fn clears_keep_level(was_on: Bool, events: [Event]) {
  require every event in events { event is :cleared(_, _) }
  claim level_after(was_on, events) == was_on
}
