// Laws about replacing a switch, at any point in a run.

part of proved

import ../core/burst { OpenBurst }
import ../core/settings { Bit }
import ../debounce { NotAnInput, leads_to_levels }
import ../specs/events { clears_keep_level }

pub type Call = sample(Sample) | replacement(Bit)

// Over any samples and replacements, each input's edges strictly alternate, and so do each fault's
// flags and clears.
pub fn events_alternate_across_replacements(edit debouncer: Debouncer, calls: [Call]) -> List<Event>
    fails TimeWentBack | NotAnInput {
  spec start = old debouncer
  claim if succeeds { leads_to_levels(start, result, debouncer) }
  claim if succeeds { leads_to_faults(start, result, debouncer) }

  var events = List<Event>()
  for call in calls {
    invariant leads_to_levels(start, events, debouncer)

    spec before = debouncer
    more = make_call(edit debouncer, call)
    proof faults_chain(start, events, before, more, debouncer)
    prove every bit: Bit {
      if start.level(bit) is some(was_on) { debouncer.follows_edges(bit, was_on, events + more) }
    } by {
      levels_chain(
        start.level(bit) == true,
        events_of(:input(bit), events),
        events_of(:input(bit), more),
      )
    }

    events.extend(more)
  }

  events
}

fn make_call(edit debouncer: Debouncer, call: Call) -> List<Event> fails TimeWentBack | NotAnInput {
  claim if succeeds { leads_to_faults(old debouncer, result, debouncer) }
  claim if succeeds { leads_to_levels(old debouncer, result, debouncer) }

  match call {
    :sample(sample) => debouncer.update(sample.at, sample.word)
    :replacement(replaced) => {
      clears = debouncer.replace_switch(replaced)
      prove every bit: Bit {
        if debouncer.level(bit) is some(is_on) { debouncer.follows_edges(bit, is_on, clears) }
      } by {
        clears_keep_level(debouncer.level(bit) == true, events_of(:input(bit), clears))
      }

      clears
    }
  }
}

// A level that holds for the longest wait is reported, even if the switch is replaced meanwhile.
pub fn held_level_outlasts_replacement(
  edit contact: Contact,
  reading: Reading,
  replaced_at: Duration,
  later: Duration,
) {
  proved require contact.is_valid_at(reading.at), later - reading.at >= contact.input.max_wait
  proved require reading.at <= replaced_at <= later
  claim contact.is_on == reading.is_on

  _ = contact.update(reading.at, reading.is_on)
  _ = contact.update(replaced_at, reading.is_on)
  _ = contact.replace_switch(replaced_at)
  _ = contact.update(later, reading.is_on)
}

// A switch is replaced at any point in a burst. For as long as that burst would have gone on
// without the replacement, it does so with it, and the new switch's history stays empty.
pub fn replacement_never_splits_burst(
  edit contact: Contact,
  replaced_at: Duration,
  readings: [Reading],
) -> Contact {
  proved require contact.is_valid_at(replaced_at), follow(replaced_at, readings)
  proved require contact.burst is not none
  claim result.burst?.so_far == contact.burst?.so_far and result.is_on == contact.is_on
  claim result.has_old_burst()
  claim identical(result.save(), Contact.new(contact.input, contact.is_on).save())

  var replaced = contact
  _ = replaced.replace_switch(replaced_at)
  for index, reading in readings {
    // The two differ only in their history, and in a wait that's no shorter for the replaced one.
    invariant replaced.is_valid_at(time_before(replaced_at, readings, index))
    invariant replaced.reads_on == contact.reads_on and replaced.is_on == contact.is_on
    invariant contact.burst is some(burst)
      and replaced.burst is some(kept)
      and kept.wait >= burst.wait
      and kept == OpenBurst { ..burst, origin: kept.origin, wait: kept.wait }
    invariant replaced.has_old_burst()
    invariant identical(replaced.save(), Contact.new(contact.input, contact.is_on).save())

    if contact.deadline() is some(end) and end <= reading.at { break }
    _ = contact.update(reading.at, reading.is_on)
    _ = replaced.update(reading.at, reading.is_on)
  }

  replaced
}
