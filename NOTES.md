# Notes

## Open questions
- Should two edges from one burst share a date? SPEC.md dates an edge from its burst's first flicker,
  so they do. It happens when `eager` takes back a glitch, and when `integrate` follows an input
  through noise that never stops. `confirmed_at` tells such edges apart.
- Is a pair's disagreement timed from first flickers, or from confirmations? It's from
  confirmations, so that a flag always matches the levels that were reported, and a contact that
  never settles can't put one off. So a timeout has to allow for bounce and waiting.

## Rules that must always hold
1. I never get two "on" edges or two "off" edges in a row from one input.
2. An edge is dated from the first flicker of its burst, however late it's confirmed.
3. A learned waiting time never leaves the limits that I set.
4. One input's noise never affects an unrelated input.
5. A change that holds still for my longest wait is never lost.
6. Paired contacts are flagged when they disagree for too long, and not before.

## Other rules
- A deadline that falls exactly on a sample is met before that sample's word is read.
- Events that are confirmed at the same time in one call come in the order that their inputs were
  listed, and then those of pairs.
- The first word is trusted. If it was read during a bounce, an edge soon corrects it.
- A glitch can lengthen a wait, but never shortens it.
- A worn contact is cleared once its bounce is halfway back from its limit to its baseline.
- Glitches are counted, but aren't taken for wear, since they may come from outside the contact.
- A pair that disagrees in the first word is timed from then.
- A pair's timer starts again whenever its contacts agree, however briefly. Edges that are confirmed
  at the same time in one call count as one move.
- An input may be in several pairs.
