// Turns the raw readings of up to 64 switches into clean edges.
//
// Times are Durations since any origin that you like, such as the start of the program.

pub module

must only panic explicitly

import ./core/contact { Contact }
import ./core/deadlines { earlier, is_due, is_no_later }
import ./core/event { are_on_time, events_of, is_in_order, merge, moves_of }
import ./core/pair_watch { PairWatch }
import ./core/settings

pub type Bit = settings.Bit
pub type Method = settings.Method
pub type Input = settings.Input
pub type BounceTimes = settings.BounceTimes
pub type Pair = settings.Pair
pub type Relation = settings.Relation
pub type SetupError = settings.SetupError
pub type Event = event.Event
pub type Edge = event.Edge
pub type Fault = event.Fault
pub type Status = contact.Status
pub type Burst = contact.Burst

pub data TimeWentBack { latest: Duration, given: Duration }

TimeWentBack is Shown {
  fn text(self) -> Text { "a sample dated {@given} came after one dated {@latest}" }
}

pub type Debouncer {
  contacts: List<Contact>,
  watches: List<PairWatch>,
  // The time and the word of the latest sample.
  now: Duration,
  word: u64,
  // Until this time, nothing happens unless the word changes. If you only sample when it changes,
  // set a timer for this time, and sample then too. It's none if there's nothing to wait for.
  pub readonly next_deadline: Duration?,
}
  claim has_distinct_bits(@contacts)
  claim every contact in @contacts {
    contact.is_valid_at(@now) and contact.reads_on == contact.input.reads_on(@word)
  }
  claim every watch in @watches { watch.is_valid_at(@now) }
  claim is_earliest_deadline(@next_deadline, @contacts, @watches)
  claim not is_due(@next_deadline, @now)

// Starts from a first sample, which gives each input its level and makes no edges.
pub fn Debouncer.new(inputs: [Input], now: Duration, word: u64, pairs: [Pair] = []) -> Debouncer
    fails SetupError {
  claim if succeeds {
    result.contacts.size == inputs.size and every index, contact in result.contacts {
      identical(contact, Contact.new(inputs[index], inputs[index].reads_on(word)))
    }
  }

  settings.check_inputs(inputs)
  settings.check_pairs(pairs)

  var watches = List<PairWatch>()
  for pair in pairs {
    first = settings.find_input(inputs, pair.first)
    second = settings.find_input(inputs, pair.second)
    watches.push(PairWatch.new(pair, now, first.reads_on(word), second.reads_on(word)))
  }

  contacts = inputs.map(input => Contact.new(input, input.reads_on(word)))
  next_deadline = earliest_deadline(contacts, watches)
  Debouncer { contacts, watches, now, word, next_deadline }
}

// Takes a sample, and returns what has been confirmed since the last one, in that order. The last
// word is taken to have held until now. Bits that aren't inputs are ignored.
pub fn Debouncer.update(edit self, now: Duration, word: u64) -> List<Event> fails TimeWentBack {
  claim fails == (now < old @now)
  claim if fails {
    identical(self, old self)
  } else {
    @now == now and @word == word and is_in_order(result)
  }

  // Only the sample itself can confirm anything before the deadline. So a caller who's never later
  // than that gets each event at the time that it's confirmed.
  claim if succeeds { are_on_time(result, old @next_deadline, now) }

  // Each input ends up just as it would have alone, and has just the events that it would have had.
  claim @contacts.size == old @contacts.size
  claim if succeeds {
    every index, before in old @contacts {
      acted_alone(before, now, word, @contacts[index], result)
    }
  }

  if now < @now { fail TimeWentBack { latest: @now, given: now } }
  @now = now
  has_deadline_passed = @next_deadline is some(deadline) and deadline <= now
  if word == @word and not has_deadline_passed { return [] }

  var events = update_contacts(edit @contacts, now, word)
  update_watches(edit @watches, now, edit events)
  @word = word
  @next_deadline = earliest_deadline(@contacts, @watches)
  events
}

// Returns what's known about an input, or none if the bit isn't one.
pub fn Debouncer.status(self, bit: Bit) -> Status? {
  claim every contact in @contacts {
    if contact.input.bit == bit {
      result is some(status)
        and status.is_on == contact.is_on
        and contact.input.min_wait <= status.wait <= contact.input.max_wait
    }
  }

  (try @contacts.first_where(contact => contact.input.bit == bit)).status()
}

// Returns the faults that have been flagged, and haven't been cleared since.
pub fn Debouncer.faults(self) -> List<Fault> {
  var faults = List<Fault>()
  for contact in @contacts {
    status = contact.status()
    if status.is_worn { faults.push(:worn(contact.input.bit)) }
    if status.is_chattering { faults.push(:chattering(contact.input.bit)) }
  }

  for watch in @watches {
    if watch.is_flagged { faults.push(watch.fault()) }
  }

  faults
}

fn update_contacts(edit contacts: [Contact], now: Duration, word: u64) -> List<Event> {
  proved require has_distinct_bits(contacts), every contact in contacts { contact.is_valid_at(now) }
  claim is_in_order(result) and every contact in contacts { not is_due(contact.deadline(), now) }
  claim every event in result { event.confirmed_at() <= now }
  claim every deadline: Duration? {
    if every before in old contacts { is_no_later(deadline, before.deadline()) } {
      are_on_time(result, deadline, now)
    }
  }

  claim every index, before in old contacts {
    acted_alone(before, now, word, contacts[index], result)
  }

  var events = List<Event>()
  for index in 0..contacts.size {
    invariant every done in 0..index {
      acted_alone((old contacts)[done], now, word, contacts[done], events)
    }

    invariant every later in index..contacts.size {
      identical(contacts[later], (old contacts)[later])
        and events_of((old contacts)[later].input.bit, events) == []
    }

    edit contact = contacts[index]
    merge(edit events, contact.update(now, contact.input.reads_on(word)))
  }

  events
}

fn update_watches(edit watches: [PairWatch], now: Duration, edit events: List<Event>) {
  proved require every watch in watches { watch.is_valid_at(now) }
  proved require every event in events { event.confirmed_at() <= now }
  claim if is_in_order(old events) { is_in_order(events) }
  claim every bit: Bit { events_of(bit, events) == events_of(bit, old events) }
  claim every watch in watches { watch.is_valid_at(now) and not is_due(watch.deadline(), now) }
  claim every deadline: Duration? {
    if are_on_time(old events, deadline, now)
        and every before in old watches { is_no_later(deadline, before.deadline()) } {
      are_on_time(events, deadline, now)
    }
  }

  for index in 0..watches.size {
    invariant every event in events { event.confirmed_at() <= now }
    invariant every later in index..watches.size { watches[later] == (old watches)[later] }
    invariant every done in 0..index {
      watches[done].is_valid_at(now) and not is_due(watches[done].deadline(), now)
    }

    edit watch = watches[index]
    first = moves_of(watch.pair.first, events)
    second = moves_of(watch.pair.second, events)
    merge(edit events, watch.update(now, first, second))
  }
}

fn earliest_deadline(contacts: [Contact], watches: [PairWatch]) -> Duration? {
  claim is_earliest_deadline(result, contacts, watches)

  var earliest: Duration? = none
  for contact in contacts { earliest = earlier(earliest, contact.deadline()) }
  for watch in watches { earliest = earlier(earliest, watch.deadline()) }
  earliest
}

spec fn is_earliest_deadline(
  deadline: Duration?,
  contacts: [Contact],
  watches: [PairWatch],
) -> Bool {
  (every contact in contacts { is_no_later(deadline, contact.deadline()) })
    and (every watch in watches { is_no_later(deadline, watch.deadline()) })
    and (deadline is none
      or (any contact in contacts { contact.deadline() == deadline })
      or (any watch in watches { watch.deadline() == deadline }))
}

spec fn has_distinct_bits(contacts: [Contact]) -> Bool {
  every index, contact in contacts {
    every other in 0..index { contacts[other].input.bit != contact.input.bit }
  }
}

// Whether a sample left a contact as its own bit alone would have, and gave it just those events.
spec fn acted_alone(
  before: Contact,
  now: Duration,
  word: u64,
  after: Contact,
  events: [Event],
) -> Bool {
  alone = before.updated(now, before.input.reads_on(word))
  identical(after, alone.0) and events_of(before.input.bit, events) == alone.1
}
