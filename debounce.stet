// Turns the raw readings of up to 64 switches into clean edges.
//
// Times are Durations since any origin that you like, such as the start of the program.

pub module

must only panic explicitly

part core/restoring
part specs/debouncer

import ./core/burst
import ./core/contact { Contact }
import ./core/deadlines { is_due }
import ./core/event
import ./core/history { History }
import ./core/pair_watch { PairWatch }
import ./core/panel {
  acted_alone, earliest_deadline, has_distinct_bits, has_distinct_pairs, is_earliest_deadline,
  start_watches, starts_alone, told_changes, update_contacts, update_watches, watched_alone,
}
import ./core/settings
import ./specs/events {
  Source, are_on_time, clears_keep_level, events_of, flag_after, flags_chain, is_in_order,
  level_after, levels_chain, other_sources_keep_flag, source_of,
}

pub type Bit = settings.Bit
pub type Method = settings.Method
pub type Input = settings.Input
pub type BounceTimes = settings.BounceTimes
pub type Pair = settings.Pair
pub type Relation = settings.Relation
pub type SetupError = settings.SetupError
pub type Event = event.Event
pub type Edge = event.Edge
pub type Fault = event.Fault
pub type Status = contact.Status
pub type Burst = burst.Burst

pub data TimeWentBack { latest: Duration, given: Duration }

TimeWentBack is Shown {
  fn text(self) -> Text { "a sample dated {@given} came after one dated {@latest}" }
}

// The text that was given to `resume` is damaged, or isn't a history that this version can read.
pub data BadText {}

BadText is Shown {
  fn text(self) -> Text {
    "the text isn't a whole saved history that this version can read"
  }
}

// The bit that was given to `replace_switch` isn't one of the inputs.
pub data NotAnInput { bit: Bit }

NotAnInput is Shown {
  fn text(self) -> Text { "bit {@bit} isn't an input" }
}

pub type Debouncer {
  contacts: List<Contact>,
  watches: List<PairWatch>,
  // The time and the word of the latest sample.
  now: Duration,
  word: u64,
  // Until this time, nothing happens unless the word changes. If you only sample when it changes,
  // set a timer for this time, and sample then too. It's none if there's nothing to wait for.
  pub readonly next_deadline: Duration?,
}
  claim has_distinct_bits(@contacts) and has_distinct_pairs(@watches)
  claim every contact in @contacts {
    contact.is_valid_at(@now) and contact.reads_on == contact.input.reads_on(@word)
  }
  claim every watch in @watches { watch.is_valid_at(@now) }
  claim is_earliest_deadline(@next_deadline, @contacts, @watches)
  claim not is_due(@next_deadline, @now)

// Starts from a first sample, which gives each input its level and makes no edges.
pub fn Debouncer.new(inputs: [Input], now: Duration, word: u64, pairs: [Pair] = []) -> Debouncer
    fails SetupError {
  claim succeeds == settings.are_valid(inputs, pairs)
  claim if succeeds { result.now == now and result.word == word }
  claim if succeeds {
    result.contacts.size == inputs.size and every index, contact in result.contacts {
      identical(contact, Contact.new(inputs[index], inputs[index].reads_on(word)))
    }
  }

  claim if succeeds {
    result.watches.size == pairs.size and every index, watch in result.watches {
      starts_alone(watch, pairs[index], inputs, now, word)
    }
  }

  claim if succeeds {
    every fault: Fault { not result.has_fault(fault) }
  }

  settings.check(inputs, pairs)
  contacts = inputs.map(input => Contact.new(input, input.reads_on(word)))
  watches = start_watches(inputs, pairs, now, word)
  next_deadline = earliest_deadline(contacts, watches)
  Debouncer { contacts, watches, now, word, next_deadline }
}

// Starts from a text that `save` returned, and a first sample. Returns the debouncer, and the
// events that resuming causes. The settings and the clock needn't be those of the run that was
// saved.
pub fn Debouncer.resume(
  text: [u8],
  inputs: [Input],
  now: Duration,
  word: u64,
  pairs: [Pair] = [],
) -> (Debouncer, List<Event>) fails SetupError | BadText {
  spec has_valid_settings = settings.are_valid(inputs, pairs)
  claim (fails SetupError) == not has_valid_settings
  claim succeeds == (has_valid_settings and History.from_text(text) is not none)

  claim if succeeds {
    every event in result.1 { event.confirmed_at() == now }
  }

  claim if succeeds and History.from_text(text) is some(history) {
    leads_from_history(history, inputs, word, result.1, result.0)
  }

  claim if succeeds and History.from_text(text) is some(history) {
    result.0.has_resumed(history, inputs)
  }

  // Bad settings are reported ahead of bad text.
  settings.check(inputs, pairs)
  history = History.from_text(text) else fail BadText {}

  var debouncer = Debouncer.restore(history, inputs, now, word, pairs)
  spec restored = debouncer
  clears = history.clears(debouncer.faults(), now)
  events = debouncer.update(now, word) catch TimeWentBack(_) { never }
  for edit contact in debouncer.contacts { contact.note_restart() }
  proof resuming_chains(history, inputs, word, clears, restored, events, debouncer)
  (debouncer, clears + events)
}

// Takes a sample, and returns what has been confirmed since the last one, in that order. The last
// word is taken to have held until now. Bits that aren't inputs are ignored.
pub fn Debouncer.update(edit self, now: Duration, word: u64) -> List<Event> fails TimeWentBack {
  claim fails == (now < old @now)
  claim if fails {
    identical(self, old self)
  } else {
    @now == now and @word == word and is_in_order(result)
  }

  // Only the sample itself can confirm anything before the deadline. So a caller who's never later
  // than that gets each event at the time that it's confirmed.
  claim if succeeds { are_on_time(result, old @next_deadline, now) }

  // Each input ends up just as it would have alone, and has just the events that it would have had.
  claim @contacts.size == old @contacts.size
  claim if succeeds {
    every index, before in old @contacts {
      acted_alone(before, now, word, @contacts[index], result)
    }
  }

  // So does each pair, given the edges of its own two inputs.
  claim @watches.size == old @watches.size
  claim if succeeds {
    every index, before in old @watches { watched_alone(before, now, @watches[index], result) }
  }

  // The events tell of each fault that comes or goes and each change of level, and of no other.
  claim if succeeds { leads_to_faults(old self, result, self) }
  claim if succeeds { leads_to_levels(old self, result, self) }

  if now < @now { fail TimeWentBack { latest: @now, given: now } }
  @now = now
  has_deadline_passed = @next_deadline is some(deadline) and deadline <= now
  if word == @word and not has_deadline_passed { return [] }

  var events = update_contacts(edit @contacts, now, word)

  // No edge is older than anything that a pair has seen.
  prove every event in events { old @now <= event.confirmed_at() <= now }
  update_watches(edit @watches, now, edit events)
  @word = word
  @next_deadline = earliest_deadline(@contacts, @watches)

  // The pairs' events don't hide those of the contacts.
  prove every index, before in old @contacts { told_changes(before, @contacts[index], events) }
  proof faults_follow_events(old self, events, self)
  events
}

// Forgets an input's history as of the latest sample, since a new switch has been fitted. Returns a
// clear for each fault of its own. Its reported level and its pairs stay as they are.
pub fn Debouncer.replace_switch(edit self, bit: Bit) -> List<Event> fails NotAnInput {
  claim fails == ((old self).level(bit) is none)
  claim if fails { identical(self, old self) }

  // Nothing changes about any pair or any other input, and no reported level changes.
  claim identical(@watches, old @watches) and @now == old @now and @word == old @word
  claim @contacts.size == old @contacts.size
  claim every index, before in old @contacts {
    if before.input.bit == bit {
      started_afresh(before, @contacts[index])
    } else {
      identical(@contacts[index], before)
    }
  }

  claim every other: Bit { @level(other) == (old self).level(other) }

  // The events clear each of the input's own faults, and do nothing else.
  claim if succeeds {
    every event in result { event is :cleared(_, at) and at == @now }
  }

  claim every fault: Fault {
    @has_fault(fault) == ((old self).has_fault(fault) and source_of(fault) != :input(bit))
  }

  claim if succeeds { leads_to_faults(old self, result, self) }

  index = @contacts.find_where(contact => contact.input.bit == bit) else fail NotAnInput { bit }
  events = @contacts[index].replace_switch(@now)
  @next_deadline = earliest_deadline(@contacts, @watches)
  events
}

// Returns what's known about an input, or none if the bit isn't one.
pub fn Debouncer.status(self, bit: Bit) -> Status? {
  claim every contact in @contacts {
    if contact.input.bit == bit {
      result is some(status)
        and status.is_on == contact.is_on
        and contact.input.min_wait <= status.wait <= contact.input.max_wait
    }
  }

  claim if result is some(status) {
    status.is_worn == @has_fault(:worn(bit))
      and status.is_chattering == @has_fault(:chattering(bit))
  }

  (try @contacts.first_where(contact => contact.input.bit == bit)).status()
}

// Returns the faults that have been flagged, and haven't been cleared since.
pub fn Debouncer.faults(self) -> List<Fault> {
  claim every fault: Fault { result.count_of(fault) == Int(@has_fault(fault)) }

  var faults = List<Fault>()
  for index, contact in @contacts {
    invariant every fault: Fault {
      faults.count_of(fault) == Int(any done in 0..index { @contacts[done].has_fault(fault) })
    }

    status = contact.status()
    if status.is_worn { faults.push(:worn(contact.input.bit)) }
    if status.is_chattering { faults.push(:chattering(contact.input.bit)) }
  }

  for index, watch in @watches {
    invariant every fault: Fault {
      faults.count_of(fault) == Int(
        (any contact in @contacts { contact.has_fault(fault) })
          or (any done in 0..index { @watches[done].has_fault(fault) })
      )
    }

    if watch.is_flagged { faults.push(watch.fault()) }
  }

  faults
}

// Returns the whole history as one line of printable ASCII, for `resume` to start from.
pub fn Debouncer.save(self) -> Text {
  claim if History.from_text(result) is some(history) {
    (every fault: Fault { history.faults.has(fault) == @has_fault(fault) })
      and every bit: Bit { history.input(bit)?.is_on == @level(bit) }
  }

  claim if History.from_text(result) is some(history) {
    every contact in @contacts { history.input(contact.input.bit)?.wear == contact.wear }
  }

  History { inputs: @contacts.map(contact => contact.save()), faults: @faults() }.to_text()
}
