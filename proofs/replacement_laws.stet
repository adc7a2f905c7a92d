// Laws about replacing a switch, at any point in a run.

part of proved

import ../core/burst { OpenBurst }

// A level that holds for the longest wait is reported, even if the switch is replaced meanwhile.
pub fn held_level_outlasts_replacement(
  edit contact: Contact,
  reading: Reading,
  replaced_at: Duration,
  later: Duration,
) {
  proved require contact.is_valid_at(reading.at), later - reading.at >= contact.input.max_wait
  proved require reading.at <= replaced_at <= later
  claim contact.is_on == reading.is_on

  _ = contact.update(reading.at, reading.is_on)
  _ = contact.update(replaced_at, reading.is_on)
  _ = contact.replace_switch(replaced_at)
  _ = contact.update(later, reading.is_on)
}

// A switch is replaced at any point in a burst. For as long as that burst would have gone on
// without the replacement, it does so with it, and the new switch's history stays empty.
pub fn replacement_never_splits_burst(
  edit contact: Contact,
  replaced_at: Duration,
  readings: [Reading],
) -> Contact {
  proved require contact.is_valid_at(replaced_at), follow(replaced_at, readings)
  proved require contact.burst is not none
  claim result.burst?.so_far == contact.burst?.so_far and result.is_on == contact.is_on
  claim result.has_old_burst()
  claim identical(result.save(), Contact.new(contact.input, contact.is_on).save())

  var replaced = contact
  _ = replaced.replace_switch(replaced_at)
  for index, reading in readings {
    // The two differ only in their history, and in a wait that's no shorter for the replaced one.
    invariant replaced.is_valid_at(time_before(replaced_at, readings, index))
    invariant replaced.input == contact.input
    invariant replaced.reads_on == contact.reads_on and replaced.is_on == contact.is_on
    invariant contact.burst is some(burst)
      and replaced.burst is some(kept)
      and kept.wait >= burst.wait
      and kept == OpenBurst { ..burst, origin: kept.origin, wait: kept.wait }
    invariant replaced.has_old_burst()
    invariant identical(replaced.save(), Contact.new(contact.input, contact.is_on).save())

    if contact.deadline() is some(end) and end <= reading.at { break }
    _ = contact.update(reading.at, reading.is_on)
    _ = replaced.update(reading.at, reading.is_on)
  }

  replaced
}
