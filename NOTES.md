# Notes

## Open questions
None.

## Rules that must always hold
1. I never get two "on" edges or two "off" edges in a row from one input. That holds over any number
   of replacements, and of restarts from the latest save, while the input stays listed.
2. An edge is dated from the first flicker of its own burst, however late it's confirmed. So endless
   spikes never make an integrate date stale. A change while I was stopped is dated from the new
   run's first sample.
3. A learned waiting time never leaves the limits that I set, whatever text I resume from.
4. One input's noise never affects an unrelated input, or a pair that it isn't in.
5. A change that holds still for my longest wait is never lost.
6. Paired contacts are flagged when they disagree for too long, and not before. A flagged pair stays
   flagged across a restart while it disagrees, even under a longer `timeout`.
7. With settle or integrate, an edge is never dated before that input's previous edge was confirmed,
   within one run. Different runs' clocks are unrelated.
8. With every method, a bounce whose readings repeat on each press, with pauses below `max_wait` and
   clean releases between, is learned from one press. Later presses are dated just as they would be
   with the wait fixed at `max_wait`. Pauses of a few microseconds may be an exception.
9. Each fault's flags and clears strictly alternate, over any number of replacements, and of restarts
   from the latest save.
10. A quiet restart changes nothing. If every input has been still for longer than `max_wait`, no pair
    is being timed, and I resume with the same settings and word, all later events are as without the
    restart, apart from the clock's shift.
11. A text that's empty, is cut short, has any one character changed or isn't a saved history is
    refused, and no text causes a panic. A text says which version wrote it.
12. A replaced switch's bounces never count toward the new one's baseline or wear, even after a restart.
13. Replacing one switch changes nothing about any other input.
14. A baseline that I gave in an earlier run never sets this run's limit, unless it's in a version 1
    text.
15. With a newly learned baseline, a direction only becomes worn if its recent bounce is longer than the
    third longest of its first 15, across restarts too.
16. A replacement never splits a burst, and no part of that burst counts as the new switch's.

## Other rules
- A deadline that falls exactly on a sample is met before that sample's word is read.
- A wait or a timeout that would end after the largest Duration sets no deadline.
- Events that are confirmed at the same time in one call come in the order that their inputs were
  listed, and then those of pairs.
- The first word is trusted for an input that has no saved level. If it was read during a bounce, an
  edge soon corrects it.
- Eager's edge that takes back a glitch keeps its burst's date, so only `confirmed_at` tells the
  two edges' times apart.
- A glitch can lengthen a wait, but never shortens it.
- Glitches are counted, but aren't taken for wear, since they may come from outside the contact.
- With `:integrate`, a worn direction stays flagged for as long as spikes come less than `max_wait`
  before each change that way, since none of those changes is judged.
- A pair's disagreement is timed from confirmations, or from the first sample if it starts out
  disagreeing. After a restart that goes by saved levels, even for a pair that's newly listed.
- A pair's timer starts again whenever its contacts agree for any length of time, however brief.
  Edges that are confirmed at the same time count as one move for the timer, even in different calls.
- A flagged pair is cleared as soon as it agrees. If an `:eager` first flicker parts it at that same
  instant, it's flagged again at once. Two edges at one deadline, or from one word, don't clear it.
- An input may be in several pairs. The same two may be paired again in the other order, which makes
  a separate pair with its own fault.
- A pair that's resumed flagged counts as overdue, whatever its new `timeout`. So if it then agrees
  for no time at all, it's flagged again at once.
- A burst that resuming starts can lengthen the wait, can be flagged as chatter, and becomes the last
  burst. Only that one burst is kept from wear and from shortening the wait, even with `:integrate`.
- A given baseline applies just to its own direction, and `status` shows it in place of the learned one.
- A direction with no baseline in a version 1 text learns one as in any new run, with the changes that
  the text holds among its first 15.
- A saved level is on or off, and not a bit's value. So changing `is_active_low` gives an edge.
- A text whose checksum is right is still refused if no run could have saved it, as with a negative
  bounce, or a count of 2^62 or more.
- Replacing a switch that's both worn and chattering clears the wear first, as `faults()` lists them.
- A burst that outlasts a replacement keeps its `:integrate` counts. If I save during it and resume, it's
  forgotten like any other, so a burst that resuming starts is counted as the new switch's.
