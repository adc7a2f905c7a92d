# Notes

## Rules that must always hold
1. I never get two "on" edges or two "off" edges in a row from one input that stays listed, and each
   fault's flags and clears strictly alternate too. Both hold over any number of replacements, and
   of restarts from the latest save.
2. An edge is dated from the first flicker of its own burst, however late it's confirmed. So endless
   spikes never make an integrate date stale. A change while I was stopped is dated from the new
   run's first sample.
3. With settle or integrate, an edge is never dated before that input's previous edge was confirmed,
   within one run. Different runs' clocks are unrelated.
4. A change that holds still for my longest wait is never lost.
5. A learned waiting time never leaves the limits that I set, whatever text I resume from.
6. With every method, a bounce whose readings repeat on each press, with pauses below `max_wait` and
   clean releases between, is learned from one press. Later presses are dated just as they would be
   with the wait fixed at `max_wait`. Pauses of a few microseconds may be an exception.
7. One input's noise never affects an unrelated input, or a pair that it isn't in. Replacing its
   switch changes nothing about any other input.
8. Paired contacts are flagged when they disagree for too long, and not before. A flagged pair stays
   flagged across a restart while it disagrees, even under a longer `timeout`.
9. With a newly learned baseline, a direction only becomes worn if its recent bounce is longer than
   the third longest of its first 15, across restarts too.
10. A baseline that I gave in an earlier run never sets this run's limit, unless it's in a version 1
    text.
11. A replaced switch's bounces never count toward the new one's baseline or wear, even after a
    restart. A replacement never splits a burst: that goes on with its `:integrate` counts, and no
    part of it counts as the new switch's. If I save during it and resume, it's forgotten like any
    other, so a burst that resuming starts is counted as the new switch's.
12. A quiet restart changes nothing. If every input has been still for longer than `max_wait`, no
    pair is being timed, and I resume with the same settings and word, all later events are as
    without the restart, apart from the clock's shift.
13. A text that's empty, is cut short, has any one character changed or isn't a saved history is
    refused, and no text causes a panic. A text says which version wrote it.

## Other rules
- A deadline that falls exactly on a sample is met before that sample's word is read.
- A wait or a timeout that would end after the largest Duration sets no deadline.
- Events that are confirmed at the same time in one call come in the order that their inputs were
  listed, and then those of pairs. One input's come as its edge, its chatter's clear and then its
  wear's flag or clear. The clears from a replacement or a restart come first, in the order that
  `faults()` listed them, which has an input's wear before its chatter.
- The first word is trusted for an input that has no saved level. If it was read during a bounce, an
  edge soon corrects it.
- Eager's edge that takes back a glitch keeps its burst's date, so only `confirmed_at` tells the two
  edges' times apart.
- The wait follows an aim of twice the latest burst's length. The aim rises at once, and falls an
  eighth of the way with each change. If two bursts are less than `max_wait` apart, it rises to
  twice that pause. It can reach twice `max_wait`, so after a long bounce the wait stays at its
  limit for a few changes. A restart ignores `first_wait` for a saved input, and brings its aim
  between the new `min_wait` and twice `max_wait`.
- With `:integrate`, a burst that starts less than `max_wait` after the previous one's last flicker
  continues the same bounce, and the wait learns from that whole bounce. Any number of changes and
  glitches can join like this, so a line with endless spikes stays at `max_wait`. Dates, the last
  burst, the counts, wear and chatter all go by single bursts.
- A glitch can lengthen a wait, but never shortens it. It's counted, but isn't taken for wear, since
  it may come from outside the contact.
- A given baseline applies just to its own direction, and `status` shows it in place of the learned
  one.
- An input may be in several pairs. The same two may be paired again in the other order, which makes
  a separate pair with its own fault.
- A pair is timed from the confirmation that parts it, or from the first sample if it starts out
  disagreeing. After a restart that goes by saved levels, even for a pair that's newly listed. Any
  agreement clears its flag, and starts its timer again unless it lasts for no time at all, even
  across calls. So an overdue pair, as one that's resumed flagged always is, is cleared and flagged
  again at once if an `:eager` first flicker parts it at the instant that it agrees. Two edges at
  one deadline, or from one word, make no agreement.
- A burst that resuming starts can lengthen the wait, can be flagged as chatter, and becomes the
  last burst. Its true start wasn't seen, so it isn't measured for wear and can't shorten the wait.
  That only goes for that one burst, even with `:integrate`.
- A burst that outlasts a replacement goes by the longer of its old wait and `first_wait`, though
  `status` shows `first_wait`. It's only chatter if it flickers for longer than `max_burst` after
  the replacement.
- A saved level is on or off, and not a bit's value. So changing `is_active_low` gives an edge.
- A direction with no baseline in a version 1 text learns one as in any new run, with the changes
  that the text holds among its first 15.
- A text whose checksum is right is still refused if no run could have saved it, as with a negative
  bounce, or a count of 2^62 or more.
