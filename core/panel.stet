// The loops over all of a Debouncer's contacts and pairs, and then the terms that their claims use.

import ../specs/events { Source, are_on_time, events_of, flag_after, is_in_order, level_after }
import ./contact { Contact }
import ./deadlines { earlier, is_due, is_no_later }
import ./event { Event, Fault }
import ./merging { merge }
import ./moves { Moves, moves_in, moves_of }
import ./pair_watch { PairWatch }
import ./settings { Bit, Input, Pair, are_valid }

// Returns a watch for each pair, with its inputs at their levels in a word.
pub fn start_watches(inputs: [Input], pairs: [Pair], now: Duration, word: u64) -> List<PairWatch> {
  proved require are_valid(inputs, pairs)
  claim result.size == pairs.size
    and every index, watch in result { starts_alone(watch, pairs[index], inputs, now, word) }

  pairs.map(pair => {
    first = inputs.first_where(input => input.bit == pair.first) else never
    second = inputs.first_where(input => input.bit == pair.second) else never
    PairWatch.new(pair, now, first.reads_on(word), second.reads_on(word))
  })
}

// Gives each contact its own bit of a sample, and returns all of their events in order.
pub fn update_contacts(edit contacts: [Contact], now: Duration, word: u64) -> List<Event> {
  proved require has_distinct_bits(contacts), every contact in contacts { contact.is_valid_at(now) }
  claim is_in_order(result) and every contact in contacts { not is_due(contact.deadline(), now) }
  claim every contact in contacts {
    contact.is_valid_at(now) and contact.reads_on == contact.input.reads_on(word)
  }

  claim every source: Source {
    if every contact in old contacts { source != :input(contact.input.bit) } {
      events_of(source, result) == []
    }
  }

  claim every deadline: Duration? {
    if every before in old contacts { is_no_later(deadline, before.deadline()) } {
      are_on_time(result, deadline, now)
    }
  }

  claim every index, before in old contacts {
    acted_alone(before, now, word, contacts[index], result)
  }

  claim every index, before in old contacts { told_changes(before, contacts[index], result) }

  var events = List<Event>()
  for index in 0..contacts.size {
    invariant every done in 0..index {
      acted_alone((old contacts)[done], now, word, contacts[done], events)
    }

    invariant every done in 0..index { told_changes((old contacts)[done], contacts[done], events) }
    invariant every later in index..contacts.size {
      identical(contacts[later], (old contacts)[later])
        and events_of(:input((old contacts)[later].input.bit), events) == []
    }

    edit contact = contacts[index]
    merge(edit events, contact.update(now, contact.input.reads_on(word)))
  }

  events
}

// Gives each watch its two inputs' edges from a sample's events, and merges its own events in.
pub fn update_watches(edit watches: [PairWatch], now: Duration, edit events: List<Event>) {
  proved require has_distinct_pairs(watches),
    every watch in watches { can_watch(watch, now, events) }
  proved require every watch in watches { events_of(watch.source(), events) == [] }
  claim if is_in_order(old events) { is_in_order(events) }
  claim every bit: Bit {
    events_of(:input(bit), events) == events_of(:input(bit), old events)
  }

  claim every source: Source {
    if every watch in old watches { watch.source() != source } {
      events_of(source, events) == events_of(source, old events)
    }
  }

  claim every index, before in old watches { watched_alone(before, now, watches[index], events) }
  claim every index, before in old watches { watches[index].pair == before.pair }
  claim every watch in watches { watch.is_valid_at(now) and not is_due(watch.deadline(), now) }
  claim every deadline: Duration? {
    if are_on_time(old events, deadline, now)
        and every before in old watches { is_no_later(deadline, before.deadline()) } {
      are_on_time(events, deadline, now)
    }
  }

  for index in 0..watches.size {
    invariant every later in index..watches.size {
      watches[later] == (old watches)[later]
        and events_of((old watches)[later].source(), events) == []
    }

    invariant every bit: Bit {
      events_of(:input(bit), events) == events_of(:input(bit), old events)
    }

    invariant every done in 0..index { watches[done].pair == (old watches)[done].pair }
    invariant every done in 0..index {
      watched_alone((old watches)[done], now, watches[done], events)
    }

    invariant every done in 0..index {
      watches[done].is_valid_at(now) and not is_due(watches[done].deadline(), now)
    }

    edit watch = watches[index]
    first = moves_of(watch.pair.first, events)
    second = moves_of(watch.pair.second, events)
    merge(edit events, watch.update(now, first, second))
  }
}

pub fn earliest_deadline(contacts: [Contact], watches: [PairWatch]) -> Duration? {
  claim is_earliest_deadline(result, contacts, watches)

  var earliest: Duration? = none
  for contact in contacts { earliest = earlier(earliest, contact.deadline()) }
  for watch in watches { earliest = earlier(earliest, watch.deadline()) }
  earliest
}

pub spec fn is_earliest_deadline(
  deadline: Duration?,
  contacts: [Contact],
  watches: [PairWatch],
) -> Bool {
  (every contact in contacts { is_no_later(deadline, contact.deadline()) })
    and (every watch in watches { is_no_later(deadline, watch.deadline()) })
    and (deadline is none
      or (any contact in contacts { contact.deadline() == deadline })
      or (any watch in watches { watch.deadline() == deadline }))
}

pub spec fn has_distinct_bits(contacts: [Contact]) -> Bool {
  every index, contact in contacts {
    every other in 0..index { contacts[other].input.bit != contact.input.bit }
  }
}

pub spec fn has_distinct_pairs(watches: [PairWatch]) -> Bool {
  every index, watch in watches {
    every other in 0..index { watches[other].source() != watch.source() }
  }
}

// Whether a pair's watch starts from its own settings and its own inputs' levels.
pub spec fn starts_alone(
  watch: PairWatch,
  pair: Pair,
  inputs: [Input],
  now: Duration,
  word: u64,
) -> Bool {
  pair.timeout > 0s
    and inputs.first_where(input => input.bit == pair.first) is some(first)
    and inputs.first_where(input => input.bit == pair.second) is some(second)
    and watch == PairWatch.new(pair, now, first.reads_on(word), second.reads_on(word))
}

// Whether a sample left a contact as its own bit alone would have, and gave it just those events.
pub spec fn acted_alone(
  before: Contact,
  now: Duration,
  word: u64,
  after: Contact,
  events: [Event],
) -> Bool {
  alone = before.updated(now, before.input.reads_on(word))
  identical(after, alone.0) and events_of(:input(before.input.bit), events) == alone.1
}

// Whether a sample's events tell of each change to a contact's level and faults.
pub spec fn told_changes(before: Contact, after: Contact, events: [Event]) -> Bool {
  own_events = events_of(:input(before.input.bit), events)
  after.input == before.input
    and level_after(before.is_on, own_events) == after.is_on
    and every fault: Fault {
      flag_after(fault, before.has_fault(fault), own_events) == after.has_fault(fault)
    }
}

spec fn moves_for(bit: Bit, events: [Event]) -> Moves { moves_in(events_of(:input(bit), events)) }

pub spec fn can_watch(watch: PairWatch, now: Duration, events: [Event]) -> Bool {
  watch.can_take(moves_for(watch.pair.first, events), now)
    and watch.can_take(moves_for(watch.pair.second, events), now)
}

// Whether a sample left a pair as its own inputs' edges alone would have, and gave it just those
// events.
pub spec fn watched_alone(
  before: PairWatch,
  now: Duration,
  after: PairWatch,
  events: [Event],
) -> Bool {
  if not can_watch(before, now, events) { return false }
  alone =
    before.updated(now, moves_for(before.pair.first, events), moves_for(before.pair.second, events))
  after == alone.0 and events_of(before.source(), events) == alone.1
}
