// What integrate learns from one bounce, however that's cut into bursts.

part of proved

// An integrate input flickers any number of times, with each pause below max_wait, and then holds
// still. Whatever came before, its wait is then at least twice that whole bounce, or max_wait.
// A replaced switch's burst teaches nothing, so any such burst has to have ended.
pub fn integrate_learns_whole_bounce(edit contact: Contact, flickers: [Duration], later: Duration) {
  spec last = flickers.size - 1
  spec max_wait = (old contact).input.max_wait
  proved require contact.input.method is :integrate, not contact.has_old_burst()
  proved require flickers.size > 0, contact.is_valid_at(flickers[0])
  proved require later - flickers[last] >= contact.input.max_wait
  proved require every index in 1..flickers.size {
    0s <= flickers[index] - flickers[index - 1] < contact.input.max_wait
  }

  claim contact.wait() >= min((flickers[last] - flickers[0]) * 2, max_wait)

  _ = contact.update(flickers[0], not contact.reads_on)
  for index in 1..flickers.size {
    invariant contact.burst?.so_far.last_flicker == flickers[index - 1]
    invariant contact.burst is some(burst) and burst.bounce_started_at <= flickers[0]
    invariant not contact.has_old_burst()

    _ = contact.update(flickers[index], not contact.reads_on)
  }

  _ = contact.update(later, contact.reads_on)
}
