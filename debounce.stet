// Turns the raw readings of up to 64 switches into clean edges.
//
// Times are Durations since any origin that you like, such as the start of the program.

pub module

must only panic explicitly

part proofs/faults

import ./core/burst
import ./core/contact { Contact }
import ./core/deadlines { earlier, is_due, is_no_later }
import ./core/event
import ./core/history { History }
import ./core/merging { merge }
import ./core/moves { Moves, moves_in, moves_of }
import ./core/pair_watch { PairWatch }
import ./core/settings
import ./specs/events {
  Source, are_on_time, clears_keep_level, events_of, flag_after, flags_chain, is_about, is_in_order,
  level_after, levels_chain, other_sources_keep_flag, source_of,
}

pub type Bit = settings.Bit
pub type Method = settings.Method
pub type Input = settings.Input
pub type BounceTimes = settings.BounceTimes
pub type Pair = settings.Pair
pub type Relation = settings.Relation
pub type SetupError = settings.SetupError
pub type Event = event.Event
pub type Edge = event.Edge
pub type Fault = event.Fault
pub type Status = contact.Status
pub type Burst = burst.Burst

pub data TimeWentBack { latest: Duration, given: Duration }

TimeWentBack is Shown {
  fn text(self) -> Text { "a sample dated {@given} came after one dated {@latest}" }
}

// The text that was given to `resume` is damaged, or isn't a history that this version can read.
pub data BadText {}

BadText is Shown {
  fn text(self) -> Text {
    "the text isn't a whole saved history that this version can read"
  }
}

// The bit that was given to `replace_switch` isn't one of the inputs.
pub data NotAnInput { bit: Bit }

NotAnInput is Shown {
  fn text(self) -> Text { "bit {@bit} isn't an input" }
}

pub type Debouncer {
  contacts: List<Contact>,
  watches: List<PairWatch>,
  // The time and the word of the latest sample.
  now: Duration,
  word: u64,
  // Until this time, nothing happens unless the word changes. If you only sample when it changes,
  // set a timer for this time, and sample then too. It's none if there's nothing to wait for.
  pub readonly next_deadline: Duration?,
}
  claim has_distinct_bits(@contacts) and has_distinct_pairs(@watches)
  claim every contact in @contacts {
    contact.is_valid_at(@now) and contact.reads_on == contact.input.reads_on(@word)
  }
  claim every watch in @watches { watch.is_valid_at(@now) }
  claim is_earliest_deadline(@next_deadline, @contacts, @watches)
  claim not is_due(@next_deadline, @now)

// Starts from a first sample, which gives each input its level and makes no edges.
pub fn Debouncer.new(inputs: [Input], now: Duration, word: u64, pairs: [Pair] = []) -> Debouncer
    fails SetupError {
  claim succeeds
    == (settings.are_valid_inputs(inputs)
      and settings.are_valid_pairs(pairs)
      and every pair in pairs {
        settings.has_input(inputs, pair.first) and settings.has_input(inputs, pair.second)
      })

  claim if succeeds { result.now == now and result.word == word }
  claim if succeeds {
    result.contacts.size == inputs.size and every index, contact in result.contacts {
      identical(contact, Contact.new(inputs[index], inputs[index].reads_on(word)))
    }
  }

  claim if succeeds {
    result.watches.size == pairs.size and every index, watch in result.watches {
      starts_alone(watch, pairs[index], inputs, now, word)
    }
  }

  claim if succeeds {
    every fault: Fault { not result.has_fault(fault) }
  }

  settings.check_inputs(inputs)
  settings.check_pairs(pairs)

  var watches = List<PairWatch>()
  for index, pair in pairs {
    invariant watches.size == index

    first = settings.find_input(inputs, pair.first)
    second = settings.find_input(inputs, pair.second)
    watches.push(PairWatch.new(pair, now, first.reads_on(word), second.reads_on(word)))
  }

  contacts = inputs.map(input => Contact.new(input, input.reads_on(word)))
  next_deadline = earliest_deadline(contacts, watches)
  Debouncer { contacts, watches, now, word, next_deadline }
}

// Starts from a text that `save` returned, and a first sample. Returns the debouncer, and the
// events that resuming causes. The settings and the clock needn't be those of the run that was
// saved.
pub fn Debouncer.resume(
  text: [u8],
  inputs: [Input],
  now: Duration,
  word: u64,
  pairs: [Pair] = [],
) -> (Debouncer, List<Event>) fails SetupError | BadText {
  spec has_valid_settings = settings.are_valid_inputs(inputs)
    and settings.are_valid_pairs(pairs)
    and every pair in pairs {
      settings.has_input(inputs, pair.first) and settings.has_input(inputs, pair.second)
    }

  claim (fails SetupError) == not has_valid_settings
  claim succeeds == (has_valid_settings and History.from_text(text) is not none)

  claim if succeeds {
    every event in result.1 { event.confirmed_at() == now }
  }

  // The events lead from the saved faults and levels to the new ones.
  claim if succeeds and History.from_text(text) is some(history) {
    every fault: Fault {
      flag_after(fault, history.faults.has(fault), result.1) == result.0.has_fault(fault)
    }
  }

  claim if succeeds and History.from_text(text) is some(history) {
    every input in inputs {
      result.0.follows_edges(input.bit, history.level(input, word), result.1)
    }
  }

  claim if succeeds and History.from_text(text) is some(history) {
    result.0.contacts.size == inputs.size
      and every index, contact in result.0.contacts { has_resumed(contact, inputs[index], history) }
  }

  // Bad settings are reported ahead of bad text.
  _ = Debouncer.new(inputs, now, word, pairs)
  history = History.from_text(text) else fail BadText {}

  var debouncer = Debouncer.restore(history, inputs, now, word, pairs)
  clears = history.clears(debouncer.faults(), now)
  events = debouncer.update(now, word) catch TimeWentBack(_) { never }
  for edit contact in debouncer.contacts { contact.note_restart() }
  prove every fault: Fault {
    flag_after(fault, history.faults.has(fault), clears + events) == debouncer.has_fault(fault)
  } by {
    flags_chain(fault, history.faults.has(fault), clears, events)
  }

  prove every input in inputs {
    debouncer.follows_edges(input.bit, history.level(input, word), clears + events)
  } by {
    clears_keep_level(history.level(input, word), events_of(:input(input.bit), clears))
    levels_chain(
      history.level(input, word),
      events_of(:input(input.bit), clears),
      events_of(:input(input.bit), events),
    )
  }

  (debouncer, clears + events)
}

// Returns a debouncer that's at rest at the saved levels, and is about to be given the first word.
fn Debouncer.restore(
  history: History,
  inputs: [Input],
  now: Duration,
  word: u64,
  pairs: [Pair],
) -> Debouncer fails SetupError {
  proved require settings.are_valid_inputs(inputs), history.is_consistent()
  claim succeeds
    == (settings.are_valid_pairs(pairs) and every pair in pairs {
      settings.has_input(inputs, pair.first) and settings.has_input(inputs, pair.second)
    })

  claim if succeeds { result.now == now }
  claim if succeeds {
    every input in inputs { result.level(input.bit) == history.level(input, word) }
  }

  claim if succeeds {
    result.contacts.size == inputs.size and every index, contact in result.contacts {
      contact.burst is none and has_resumed(contact, inputs[index], history)
    }
  }

  claim if succeeds {
    every fault: Fault {
      if result.has_fault(fault) { history.faults.has(fault) }
    }
  }

  fresh = Debouncer.new(inputs, now, history.saved_word(inputs, word), pairs)
  contacts = inputs.map(input => {
    saved = history.input(input.bit) else return Contact.new(input, input.reads_on(word))
    Contact.restore(input, saved)
  })

  watches = fresh.watches.map(watch => {
    if history.faults.has(watch.fault()) { watch.with_saved_flag() } else { watch }
  })

  Debouncer { ..fresh, contacts, watches, next_deadline: earliest_deadline(contacts, watches) }
}

// Takes a sample, and returns what has been confirmed since the last one, in that order. The last
// word is taken to have held until now. Bits that aren't inputs are ignored.
pub fn Debouncer.update(edit self, now: Duration, word: u64) -> List<Event> fails TimeWentBack {
  claim fails == (now < old @now)
  claim if fails {
    identical(self, old self)
  } else {
    @now == now and @word == word and is_in_order(result)
  }

  // Only the sample itself can confirm anything before the deadline. So a caller who's never later
  // than that gets each event at the time that it's confirmed.
  claim if succeeds { are_on_time(result, old @next_deadline, now) }

  // Each input ends up just as it would have alone, and has just the events that it would have had.
  claim @contacts.size == old @contacts.size
  claim if succeeds {
    every index, before in old @contacts {
      acted_alone(before, now, word, @contacts[index], result)
    }
  }

  // So does each pair, given the edges of its own two inputs.
  claim @watches.size == old @watches.size
  claim if succeeds {
    every index, before in old @watches { watched_alone(before, now, @watches[index], result) }
  }

  // The events tell of each fault that comes or goes, and of no other.
  claim if succeeds {
    every fault: Fault {
      flag_after(fault, (old self).has_fault(fault), result) == @has_fault(fault)
    }
  }

  // Each input's edges lead from its old level to its new one.
  claim if succeeds {
    every bit: Bit {
      if (old self).level(bit) is some(was_on) { @follows_edges(bit, was_on, result) }
    }
  }

  if now < @now { fail TimeWentBack { latest: @now, given: now } }
  @now = now
  has_deadline_passed = @next_deadline is some(deadline) and deadline <= now
  if word == @word and not has_deadline_passed { return [] }

  var events = update_contacts(edit @contacts, now, word)

  // No edge is older than anything that a pair has seen.
  prove every event in events { old @now <= event.confirmed_at() <= now }
  update_watches(edit @watches, now, edit events)
  @word = word
  @next_deadline = earliest_deadline(@contacts, @watches)

  // The pairs' events don't hide those of the contacts.
  prove every index, before in old @contacts { told_changes(before, @contacts[index], events) }
  prove every fault: Fault {
    flag_after(fault, (old self).has_fault(fault), events) == @has_fault(fault)
  } by {
    faults_follow_events(old self, self, events, fault)
  }

  events
}

// Forgets an input's history as of the latest sample, since a new switch has been fitted. Returns a
// clear for each fault of its own. Its reported level and its pairs stay as they are.
pub fn Debouncer.replace_switch(edit self, bit: Bit) -> List<Event> fails NotAnInput {
  claim fails == ((old self).level(bit) is none)
  claim if fails { identical(self, old self) }

  // Nothing changes about any pair or any other input, and no reported level changes.
  claim identical(@watches, old @watches) and @now == old @now and @word == old @word
  claim @contacts.size == old @contacts.size
  claim every index, before in old @contacts {
    if before.input.bit == bit {
      started_afresh(before, @contacts[index])
    } else {
      identical(@contacts[index], before)
    }
  }

  claim every other: Bit { @level(other) == (old self).level(other) }

  // The events clear each of the input's own faults, and do nothing else.
  claim if succeeds {
    every event in result { event is :cleared(_, at) and at == @now }
  }

  claim every fault: Fault {
    @has_fault(fault) == ((old self).has_fault(fault) and source_of(fault) != :input(bit))
  }

  claim if succeeds {
    every fault: Fault {
      flag_after(fault, (old self).has_fault(fault), result) == @has_fault(fault)
    }
  }

  index = @contacts.find_where(contact => contact.input.bit == bit) else fail NotAnInput { bit }
  events = @contacts[index].replace_switch(@now)
  @next_deadline = earliest_deadline(@contacts, @watches)
  events
}

// Returns what's known about an input, or none if the bit isn't one.
pub fn Debouncer.status(self, bit: Bit) -> Status? {
  claim every contact in @contacts {
    if contact.input.bit == bit {
      result is some(status)
        and status.is_on == contact.is_on
        and contact.input.min_wait <= status.wait <= contact.input.max_wait
    }
  }

  claim if result is some(status) {
    status.is_worn == @has_fault(:worn(bit))
      and status.is_chattering == @has_fault(:chattering(bit))
  }

  (try @contacts.first_where(contact => contact.input.bit == bit)).status()
}

// Returns the faults that have been flagged, and haven't been cleared since.
pub fn Debouncer.faults(self) -> List<Fault> {
  claim every fault: Fault { result.count_of(fault) == Int(@has_fault(fault)) }

  var faults = List<Fault>()
  for index, contact in @contacts {
    invariant every fault: Fault {
      faults.count_of(fault) == Int(any done in 0..index { @contacts[done].has_fault(fault) })
    }

    status = contact.status()
    if status.is_worn { faults.push(:worn(contact.input.bit)) }
    if status.is_chattering { faults.push(:chattering(contact.input.bit)) }
  }

  for index, watch in @watches {
    invariant every fault: Fault {
      faults.count_of(fault) == Int(
        (any contact in @contacts { contact.has_fault(fault) })
          or (any done in 0..index { @watches[done].has_fault(fault) })
      )
    }

    if watch.is_flagged { faults.push(watch.fault()) }
  }

  faults
}

// Returns the whole history as one line of printable ASCII, for `resume` to start from.
pub fn Debouncer.save(self) -> Text {
  claim if History.from_text(result) is some(history) {
    (every fault: Fault { history.faults.has(fault) == @has_fault(fault) })
      and every bit: Bit { history.input(bit)?.is_on == @level(bit) }
  }

  claim if History.from_text(result) is some(history) {
    every contact in @contacts { history.input(contact.input.bit)?.wear == contact.wear }
  }

  History { inputs: @contacts.map(contact => contact.save()), faults: @faults() }.to_text()
}

// Whether `faults` lists a fault, for claims to name.
pub spec fn Debouncer.has_fault(self, fault: Fault) -> Bool {
  (any contact in @contacts { contact.has_fault(fault) })
    or (any watch in @watches { watch.has_fault(fault) })
}

// An input's reported level, or none if the bit isn't one.
internal spec fn Debouncer.level(self, bit: Bit) -> Bool? {
  @contacts.first_where(contact => contact.input.bit == bit)?.is_on
}

// Whether an input's edges among some events strictly alternate, from a level to its present one.
internal spec fn Debouncer.follows_edges(self, bit: Bit, was_on: Bool, events: [Event]) -> Bool {
  @level(bit) is some(is_on) and level_after(was_on, events_of(:input(bit), events)) == is_on
}

// These two let the laws about whole runs say what state a Debouncer is in.
internal spec fn Debouncer.has_contact(self, index: Int, contact: Contact) -> Bool {
  0 <= index < @contacts.size and identical(@contacts[index], contact)
}

internal spec fn Debouncer.has_watch(self, index: Int, watch: PairWatch) -> Bool {
  0 <= index < @watches.size and @watches[index] == watch
}

fn update_contacts(edit contacts: [Contact], now: Duration, word: u64) -> List<Event> {
  proved require has_distinct_bits(contacts), every contact in contacts { contact.is_valid_at(now) }
  claim is_in_order(result) and every contact in contacts { not is_due(contact.deadline(), now) }
  claim every contact in contacts {
    contact.is_valid_at(now) and contact.reads_on == contact.input.reads_on(word)
  }

  claim every source: Source {
    if every contact in old contacts { source != :input(contact.input.bit) } {
      events_of(source, result) == []
    }
  }

  claim every deadline: Duration? {
    if every before in old contacts { is_no_later(deadline, before.deadline()) } {
      are_on_time(result, deadline, now)
    }
  }

  claim every index, before in old contacts {
    acted_alone(before, now, word, contacts[index], result)
  }

  claim every index, before in old contacts { told_changes(before, contacts[index], result) }

  var events = List<Event>()
  for index in 0..contacts.size {
    invariant every done in 0..index {
      acted_alone((old contacts)[done], now, word, contacts[done], events)
    }

    invariant every done in 0..index { told_changes((old contacts)[done], contacts[done], events) }
    invariant every later in index..contacts.size {
      identical(contacts[later], (old contacts)[later])
        and events_of(:input((old contacts)[later].input.bit), events) == []
    }

    edit contact = contacts[index]
    merge(edit events, contact.update(now, contact.input.reads_on(word)))
  }

  events
}

fn update_watches(edit watches: [PairWatch], now: Duration, edit events: List<Event>) {
  proved require has_distinct_pairs(watches),
    every watch in watches { can_watch(watch, now, events) }
  proved require every watch in watches { events_of(watch.source(), events) == [] }
  claim if is_in_order(old events) { is_in_order(events) }
  claim every bit: Bit {
    events_of(:input(bit), events) == events_of(:input(bit), old events)
  }

  claim every source: Source {
    if every watch in old watches { watch.source() != source } {
      events_of(source, events) == events_of(source, old events)
    }
  }

  claim every index, before in old watches { watched_alone(before, now, watches[index], events) }
  claim every index, before in old watches { watches[index].pair == before.pair }
  claim every watch in watches { watch.is_valid_at(now) and not is_due(watch.deadline(), now) }
  claim every deadline: Duration? {
    if are_on_time(old events, deadline, now)
        and every before in old watches { is_no_later(deadline, before.deadline()) } {
      are_on_time(events, deadline, now)
    }
  }

  for index in 0..watches.size {
    invariant every later in index..watches.size {
      watches[later] == (old watches)[later]
        and events_of((old watches)[later].source(), events) == []
    }

    invariant every bit: Bit {
      events_of(:input(bit), events) == events_of(:input(bit), old events)
    }

    invariant every done in 0..index { watches[done].pair == (old watches)[done].pair }
    invariant every done in 0..index {
      watched_alone((old watches)[done], now, watches[done], events)
    }

    invariant every done in 0..index {
      watches[done].is_valid_at(now) and not is_due(watches[done].deadline(), now)
    }

    edit watch = watches[index]
    first = moves_of(watch.pair.first, events)
    second = moves_of(watch.pair.second, events)
    merge(edit events, watch.update(now, first, second))
  }
}

fn earliest_deadline(contacts: [Contact], watches: [PairWatch]) -> Duration? {
  claim is_earliest_deadline(result, contacts, watches)

  var earliest: Duration? = none
  for contact in contacts { earliest = earlier(earliest, contact.deadline()) }
  for watch in watches { earliest = earlier(earliest, watch.deadline()) }
  earliest
}

spec fn is_earliest_deadline(
  deadline: Duration?,
  contacts: [Contact],
  watches: [PairWatch],
) -> Bool {
  (every contact in contacts { is_no_later(deadline, contact.deadline()) })
    and (every watch in watches { is_no_later(deadline, watch.deadline()) })
    and (deadline is none
      or (any contact in contacts { contact.deadline() == deadline })
      or (any watch in watches { watch.deadline() == deadline }))
}

spec fn has_distinct_bits(contacts: [Contact]) -> Bool {
  every index, contact in contacts {
    every other in 0..index { contacts[other].input.bit != contact.input.bit }
  }
}

spec fn has_distinct_pairs(watches: [PairWatch]) -> Bool {
  every index, watch in watches {
    every other in 0..index { watches[other].source() != watch.source() }
  }
}

// Whether a pair's watch starts from its own settings and its own inputs' levels.
spec fn starts_alone(
  watch: PairWatch,
  pair: Pair,
  inputs: [Input],
  now: Duration,
  word: u64,
) -> Bool {
  pair.timeout > 0s
    and inputs.first_where(input => input.bit == pair.first) is some(first)
    and inputs.first_where(input => input.bit == pair.second) is some(second)
    and watch == PairWatch.new(pair, now, first.reads_on(word), second.reads_on(word))
}

// Whether a contact has its new settings, and whatever those are, just the wear that was saved.
spec fn has_resumed(contact: Contact, input: Input, history: History) -> Bool {
  contact.input == input
    and if history.input(input.bit) is some(saved) { contact.wear == saved.wear }
}

// Whether a sample left a contact as its own bit alone would have, and gave it just those events.
spec fn acted_alone(
  before: Contact,
  now: Duration,
  word: u64,
  after: Contact,
  events: [Event],
) -> Bool {
  alone = before.updated(now, before.input.reads_on(word))
  identical(after, alone.0) and events_of(:input(before.input.bit), events) == alone.1
}

// Whether a contact is like one that has just been started at its reported level. If a burst was
// under way, it has the same empty history, but keeps that burst as the old switch's.
spec fn started_afresh(before: Contact, after: Contact) -> Bool {
  fresh = Contact.new(before.input, before.is_on)
  if before.burst is none { return identical(after, fresh) }
  identical(after.save(), fresh.save())
    and after.input == before.input
    and after.burst?.so_far == before.burst?.so_far
    and after.has_old_burst()
}

// Whether a sample's events tell of each change to a contact's level and faults.
spec fn told_changes(before: Contact, after: Contact, events: [Event]) -> Bool {
  own_events = events_of(:input(before.input.bit), events)
  after.input == before.input
    and level_after(before.is_on, own_events) == after.is_on
    and every fault: Fault {
      flag_after(fault, before.has_fault(fault), own_events) == after.has_fault(fault)
    }
}

spec fn moves_for(bit: Bit, events: [Event]) -> Moves { moves_in(events_of(:input(bit), events)) }

spec fn can_watch(watch: PairWatch, now: Duration, events: [Event]) -> Bool {
  watch.can_take(moves_for(watch.pair.first, events), now)
    and watch.can_take(moves_for(watch.pair.second, events), now)
}

// Whether a sample left a pair as its own inputs' edges alone would have, and gave it just those
// events.
spec fn watched_alone(before: PairWatch, now: Duration, after: PairWatch, events: [Event]) -> Bool {
  if not can_watch(before, now, events) { return false }
  alone =
    before.updated(now, moves_for(before.pair.first, events), moves_for(before.pair.second, events))
  after == alone.0 and events_of(before.source(), events) == alone.1
}
