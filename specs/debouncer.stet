// The terms in which claims talk about a whole Debouncer, and the lemmas that its calls rely on.

part of debounce

// Whether `faults` lists a fault, for claims to name.
pub spec fn Debouncer.has_fault(self, fault: Fault) -> Bool {
  (any contact in @contacts { contact.has_fault(fault) })
    or (any watch in @watches { watch.has_fault(fault) })
}

// An input's reported level, or none if the bit isn't one.
internal spec fn Debouncer.level(self, bit: Bit) -> Bool? {
  @contacts.first_where(contact => contact.input.bit == bit)?.is_on
}

// Whether an input's edges among some events strictly alternate, from a level to its present one.
internal spec fn Debouncer.follows_edges(self, bit: Bit, was_on: Bool, events: [Event]) -> Bool {
  @level(bit) is some(is_on) and level_after(was_on, events_of(:input(bit), events)) == is_on
}

// These two let the laws about whole runs say what state a Debouncer is in.
internal spec fn Debouncer.has_contact(self, index: Int, contact: Contact) -> Bool {
  0 <= index < @contacts.size and identical(@contacts[index], contact)
}

internal spec fn Debouncer.has_watch(self, index: Int, watch: PairWatch) -> Bool {
  0 <= index < @watches.size and @watches[index] == watch
}

// Whether each fault's flags and clears among some events strictly alternate, from one state to
// another.
internal spec fn leads_to_faults(before: Debouncer, events: [Event], after: Debouncer) -> Bool {
  every fault: Fault {
    flag_after(fault, before.has_fault(fault), events) == after.has_fault(fault)
  }
}

// Whether each input's edges do.
internal spec fn leads_to_levels(before: Debouncer, events: [Event], after: Debouncer) -> Bool {
  every bit: Bit {
    if before.level(bit) is some(was_on) { after.follows_edges(bit, was_on, events) }
  }
}

// Whether both do from a saved history, for a run that resumes with some inputs and a first word.
spec fn leads_from_history(
  history: History,
  inputs: [Input],
  word: u64,
  events: [Event],
  after: Debouncer,
) -> Bool {
  (every fault: Fault {
    flag_after(fault, history.faults.has(fault), events) == after.has_fault(fault)
  })
    and every input in inputs {
      after.follows_edges(input.bit, history.level(input, word), events)
    }
}

// Whether each contact has its new settings, and whatever those are, just the wear that was saved.
spec fn Debouncer.has_resumed(self, history: History, inputs: [Input]) -> Bool {
  @contacts.size == inputs.size and every index, contact in @contacts {
    contact.input == inputs[index]
      and if history.input(contact.input.bit) is some(saved) { contact.wear == saved.wear }
  }
}

// Whether a contact is like one that has just been started at its reported level. If a burst was
// under way, it has the same empty history, but keeps that burst as the old switch's.
spec fn started_afresh(before: Contact, after: Contact) -> Bool {
  fresh = Contact.new(before.input, before.is_on)
  if before.burst is none { return identical(after, fresh) }
  identical(after.save(), fresh.save())
    and after.input == before.input
    and after.burst?.so_far == before.burst?.so_far
    and after.has_old_burst()
}

// Resuming clears the saved faults that aren't restored, and then takes a sample.
proof fn resuming_chains(
  history: History,
  inputs: [Input],
  word: u64,
  clears: [Event],
  restored: Debouncer,
  events: [Event],
  after: Debouncer,
) {
  require every event in clears { event is :cleared(_, _) }
  require every fault: Fault {
    flag_after(fault, history.faults.has(fault), clears) == restored.has_fault(fault)
  }

  require every input in inputs { restored.level(input.bit) == history.level(input, word) }
  require leads_to_faults(restored, events, after), leads_to_levels(restored, events, after)
  claim leads_from_history(history, inputs, word, clears + events, after)

  prove every fault: Fault {
    flag_after(fault, history.faults.has(fault), clears + events) == after.has_fault(fault)
  } by {
    flags_chain(fault, history.faults.has(fault), clears, events)
  }

  prove every input in inputs {
    after.follows_edges(input.bit, history.level(input, word), clears + events)
  } by {
    clears_keep_level(history.level(input, word), events_of(:input(input.bit), clears))
    levels_chain(
      history.level(input, word),
      events_of(:input(input.bit), clears),
      events_of(:input(input.bit), events),
    )
  }
}

// Why a sample's events account for every change to the faults.
proof fn faults_follow_events(before: Debouncer, events: [Event], after: Debouncer) {
  require acted_apart(before, events, after)
  claim leads_to_faults(before, events, after)

  prove every fault: Fault {
    flag_after(fault, before.has_fault(fault), events) == after.has_fault(fault)
  } by {
    fault_follows_events(before, events, after, fault)
  }
}

// Whether some events are just those that each contact and each pair would have had alone.
spec fn acted_apart(before: Debouncer, events: [Event], after: Debouncer) -> Bool {
  after.contacts.size == before.contacts.size
    and after.watches.size == before.watches.size
    and (every index, contact in before.contacts {
      told_changes(contact, after.contacts[index], events)
    })
    and (every index, watch in before.watches {
      watched_alone(watch, after.now, after.watches[index], events)
    })
    and every source: Source {
      if (every contact in before.contacts { source != :input(contact.input.bit) })
          and (every watch in before.watches { source != watch.source() }) {
        events_of(source, events) == []
      }
    }
}

proof fn fault_follows_events(before: Debouncer, events: [Event], after: Debouncer, fault: Fault) {
  require acted_apart(before, events, after)
  claim flag_after(fault, before.has_fault(fault), events) == after.has_fault(fault)

  other_sources_keep_flag(fault, before.has_fault(fault), events)

  // The fault belongs to just one contact, or to just one watch, or else it has no events.
  spec source = source_of(fault)
  if before.contacts.find_where(contact => source == :input(contact.input.bit)) is some(index) {
    prove before.has_fault(fault) == before.contacts[index].has_fault(fault)
    prove after.has_fault(fault) == after.contacts[index].has_fault(fault)
  } else if before.watches.find_where(watch => source == watch.source()) is some(index) {
    prove before.has_fault(fault) == before.watches[index].is_flagged
    prove after.has_fault(fault) == after.watches[index].is_flagged
  } else {
    prove not before.has_fault(fault) and not after.has_fault(fault)
  }
}
