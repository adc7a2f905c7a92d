// The terms in which claims talk about a whole Debouncer, and the lemmas that its calls rely on.

part of debounce

// Whether `faults` lists a fault, for claims to name.
pub spec fn Debouncer.has_fault(self, fault: Fault) -> Bool {
  (any contact in @contacts { contact.has_fault(fault) })
    or (any watch in @watches { watch.has_fault(fault) })
}

// An input's reported level, or none if the bit isn't one.
internal spec fn Debouncer.level(self, bit: Bit) -> Bool? {
  @contacts.first_where(contact => contact.input.bit == bit)?.is_on
}

// Whether an input's edges among some events strictly alternate, from a level to its present one.
internal spec fn Debouncer.follows_edges(self, bit: Bit, was_on: Bool, events: [Event]) -> Bool {
  @level(bit) is some(is_on) and level_after(was_on, events_of(:input(bit), events)) == is_on
}

// These two let the laws about whole runs say what state a Debouncer is in.
internal spec fn Debouncer.has_contact(self, index: Int, contact: Contact) -> Bool {
  0 <= index < @contacts.size and identical(@contacts[index], contact)
}

internal spec fn Debouncer.has_watch(self, index: Int, watch: PairWatch) -> Bool {
  0 <= index < @watches.size and @watches[index] == watch
}

// Whether a contact has its new settings, and whatever those are, just the wear that was saved.
spec fn has_resumed(contact: Contact, input: Input, history: History) -> Bool {
  contact.input == input
    and if history.input(input.bit) is some(saved) { contact.wear == saved.wear }
}

// Whether a contact is like one that has just been started at its reported level. If a burst was
// under way, it has the same empty history, but keeps that burst as the old switch's.
spec fn started_afresh(before: Contact, after: Contact) -> Bool {
  fresh = Contact.new(before.input, before.is_on)
  if before.burst is none { return identical(after, fresh) }
  identical(after.save(), fresh.save())
    and after.input == before.input
    and after.burst?.so_far == before.burst?.so_far
    and after.has_old_burst()
}

// Why a sample's events account for every change to the faults.
proof fn faults_follow_events(before: Debouncer, after: Debouncer, events: [Event], fault: Fault) {
  spec source = source_of(fault)

  require after.contacts.size == before.contacts.size and after.watches.size == before.watches.size
  require every index, contact in before.contacts {
    told_changes(contact, after.contacts[index], events)
  }

  require every index, watch in before.watches {
    watched_alone(watch, after.now, after.watches[index], events)
  }

  require if (every contact in before.contacts { source != :input(contact.input.bit) })
      and (every watch in before.watches { source != watch.source() }) {
    events_of(source, events) == []
  }

  claim flag_after(fault, before.has_fault(fault), events) == after.has_fault(fault)

  other_sources_keep_flag(fault, before.has_fault(fault), events)

  // The fault belongs to just one contact, or to just one watch, or else it has no events.
  if before.contacts.find_where(contact => source == :input(contact.input.bit)) is some(index) {
    prove before.has_fault(fault) == before.contacts[index].has_fault(fault)
    prove after.has_fault(fault) == after.contacts[index].has_fault(fault)
  } else if before.watches.find_where(watch => source == watch.source()) is some(index) {
    prove before.has_fault(fault) == before.watches[index].is_flagged
    prove after.has_fault(fault) == after.watches[index].is_flagged
  } else {
    prove not before.has_fault(fault) and not after.has_fault(fault)
  }
}
