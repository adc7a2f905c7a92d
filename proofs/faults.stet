// Why a sample's events account for every change to a Debouncer's faults.

part of debounce

proof fn faults_follow_events(before: Debouncer, after: Debouncer, events: [Event], fault: Fault) {
  spec source = source_of(fault)

  require after.contacts.size == before.contacts.size and after.watches.size == before.watches.size
  require every index, contact in before.contacts {
    told_changes(contact, after.contacts[index], events)
  }

  require every index, watch in before.watches {
    watched_alone(watch, after.now, after.watches[index], events)
  }

  require if (every contact in before.contacts { source != :input(contact.input.bit) })
      and (every watch in before.watches { source != watch.source() }) {
    events_of(source, events) == []
  }

  claim flag_after(fault, before.has_fault(fault), events) == after.has_fault(fault)

  other_sources_keep_flag(fault, before.has_fault(fault), events)

  // The fault belongs to just one contact, or to just one watch, or else it has no events.
  if before.contacts.find_where(contact => source == :input(contact.input.bit)) is some(index) {
    prove before.has_fault(fault) == before.contacts[index].has_fault(fault)
    prove after.has_fault(fault) == after.contacts[index].has_fault(fault)
  } else if before.watches.find_where(watch => source == watch.source()) is some(index) {
    prove before.has_fault(fault) == before.watches[index].is_flagged
    prove after.has_fault(fault) == after.watches[index].is_flagged
  } else {
    prove not before.has_fault(fault) and not after.has_fault(fault)
  }
}
