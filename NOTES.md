# Notes

## Open questions
- Should `:integrate` measure a bounce across the bursts that it's cut into? Today learning and wear
  go by single bursts, as you asked, so it can miss wear that `:settle` flags. With `max_wait` at 5ms,
  a bounce of brief dropouts that grows from 2ms to 50ms is never flagged. With the defaults, a clean
  contact that starts to touch twice, 3ms apart, before it closes is dated 6ms late every time, and
  its bounce shows as 0. Joining bursts would mend both, but would take sparse spikes for wear.
- Should a pause below `max_wait` always count as part of a bounce? Today one that outlasts the
  learned wait ends the burst. So after a clean spell, flickers at 0, 1 and 4ms give an edge dated
  4ms, or three edges with `:eager`. The wait then rises. The other choice is to date such an edge from
  the earlier piece, so that a lone spike could date it up to `max_wait` early.
- Should a glitch on an `:eager` contact restart its pair's timer? Today it does, since the glitch is
  reported. So a stuck contact with a spike every 300ms is never flagged under a timeout of 500ms.
  The other choice is to count its edge only once the burst ends as a change, which delays clears.
- Should recent bounces be kept across a restart? Today only the wait and the baseline can be, so a
  program whose runs each see under 15 changes one way never flags wear. The other choice is a
  larger state to save.
- Should a flagged pair be cleared if its contacts agree for no time at all? That takes an `:eager`
  edge at the very instant of another edge. Today it's cleared, and flagged again at that instant.
  Noise on another input can bring a sample between the two edges, so by rule 4 the only other
  choice is to hold the clear back until a later sample, which would make ordinary clears late.

## Rules that must always hold
1. I never get two "on" edges or two "off" edges in a row from one input.
2. An edge is dated from the first flicker of its own burst, however late it's confirmed. So endless
   spikes never make an integrate date stale.
3. A learned waiting time never leaves the limits that I set.
4. One input's noise never affects an unrelated input, or a pair that it isn't in.
5. A change that holds still for my longest wait is never lost.
6. Paired contacts are flagged when they disagree for too long, and not before.
7. With settle or integrate, an edge is never dated before that input's previous edge was confirmed.
8. With every method, a bounce that repeats on each press, with pauses below `max_wait` and clean
   releases between, is learned from one press. Later presses are dated just as they would be with
   the wait fixed at `max_wait`. Pauses of a few microseconds may be an exception.

## Other rules
- A deadline that falls exactly on a sample is met before that sample's word is read.
- A wait or a timeout that would end after the largest Duration sets no deadline.
- Events that are confirmed at the same time in one call come in the order that their inputs were
  listed, and then those of pairs.
- The first word is trusted. If it was read during a bounce, an edge soon corrects it.
- Eager's edge that takes back a glitch keeps its burst's date, so only `confirmed_at` tells the
  two edges' times apart.
- A glitch can lengthen a wait, but never shortens it.
- A worn contact is cleared once its bounce is halfway back from its limit to its baseline.
- Glitches are counted, but aren't taken for wear, since they may come from outside the contact.
- A pair's disagreement is timed from confirmations, or from the first word if it disagrees there.
- A pair's timer starts again whenever its contacts agree for any length of time, however brief.
  Edges that are confirmed at the same time count as one move for the timer, even in different calls.
- A flagged pair is cleared as soon as it agrees. If an `:eager` first flicker parts it at that same
  instant, it's flagged again at once. Two edges at one deadline, or from one word, don't clear it.
- An input may be in several pairs. The same two may be paired again in the other order, which makes
  a separate pair with its own fault.
