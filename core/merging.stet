// Merges the events of each input and pair into one list, in order of confirmation.

import ../specs/events { Source, events_of, is_about, is_in_order }
import ./event { Event }

// Adds more events to a list that's in order of confirmation.
pub fn merge(edit events: List<Event>, more: [Event]) {
  claim every event in events { (old events).has(event) or more.has(event) }
  claim if is_in_order(old events) { is_in_order(events) }
  claim every source: Source {
    if more.all(event => not is_about(event, source)) {
      events_of(source, events) == events_of(source, old events)
    }
  }

  claim every source: Source {
    if events_of(source, old events) == []
        and is_in_order(more)
        and more.all(event => is_about(event, source)) {
      events_of(source, events) == more
    }
  }

  for added in more { add_in_order(edit events, added) }
}

// Adds an event to a list that's in order of confirmation, after any that it ties with.
fn add_in_order(edit events: List<Event>, event: Event) {
  claim every other in events { (old events).has(other) or other == event }
  claim if is_in_order(old events) { is_in_order(events) }
  claim every source: Source {
    if not is_about(event, source) {
      events_of(source, events) == events_of(source, old events)
    } else if events_of(source, old events)
        .all(other => other.confirmed_at() <= event.confirmed_at()) {
      events_of(source, events) == events_of(source, old events) + [event]
    }
  }

  var at = events.size
  while at > 0 and events[at - 1].confirmed_at() > event.confirmed_at() {
    invariant every later in events[at..] { later.confirmed_at() > event.confirmed_at() }

    at -= 1
  }

  spec head = events[..at]
  spec tail = events[at..]
  events.insert(at, event)
  prove events == head + [event] + tail
  prove old events == head + tail
  prove every source: Source {
    events_of(source, old events) == events_of(source, head) + events_of(source, tail)
  }

  prove every source: Source {
    events_of(source, events)
      == events_of(source, head) + events_of(source, [event]) + events_of(source, tail)
  }
}
