# Reviews

## 2027-01-08, at 3a4733d
**No bug found.** I read the code and its claims, and called the package from another project:
- 900,000 changes with known starts and bounces, under each method, with noise on every other bit,
  and with restarts and replacements between changes. Every date, count, median and baseline was right.
- 900,000 samples with waits, timeouts and gaps from 1us to the largest Duration, with restarts and
  replacements at any moment. Nothing panicked, and the text saved after each sample resumed.
- The README's two programs, the second with no history, a whole one and one cut short.
- 64 inputs changing at random: a sample takes about 23us with 32 pairs, and 24ms with all 4,032.

### For the owner to decide
Each of these follows from README.md or NOTES.md, but could hurt a user. I saw each one. Settings are
the defaults unless given.

1. **Should `:integrate` clear the wear of a contact that's getting worse?** Let a press be touches of
   100us every 1ms, and then on, with a clean release. Give 15 presses that bounce for 1ms, 15 for 10ms
   and 100 for 32ms, one a second from 1s. It's flagged as worn at 24.02775s, is cleared at 39.057s, and
   stays clear. `:settle` and `:eager` keep the flag. README.md warns that "a small `max_wait` can hide
   wear", but this is the default, and it doesn't say that a flag can be withdrawn.
2. **Should a stuck `:eager` contact on a spiky line be flagged?** Pair bits 0 and 1 as `:same` with a
   `timeout` of 500ms. Bit 0 is on, and bit 1 is `:eager` and off, with a 100us spike every 400ms.
   Nothing is flagged in an hour. The other methods flag it at 500ms.
3. **Should a baseline that was given for the old switch outlast being left out?** Give a baseline of
   1ms for turning on, call `replace_switch`, save, and resume with no baseline in the settings. A
   healthy new switch that bounces for 5ms is flagged as worn at its 15th press. README.md says to leave
   the baseline out, but settings can't change during a run, and it doesn't say to call
   `replace_switch` again after that restart.
4. **Should a pair's timer outlast a restart?** A pair with a `timeout` of 60s that always disagrees,
   in a program that's restarted every 50s, isn't flagged in 100 runs.
5. **Are these extra edges acceptable?**
   - After 50 clean presses, an `:eager` press that flickers at 0, 3ms and 6ms gives on, off and on.
   - So does one that flickers at 0, 1ms and 2ms, if `replace_switch` is called after its first flicker.
   - Resuming from a text that was saved before the latest edge repeats that edge, so a crash between
     an edge and its save gives two "on" edges in a row.

## 2027-01-08, second review, at 8df62d6
**One bug found.** I called the package from another project, and tried what the first review didn't:
- Polling, which no test checks against a switch's real bounce: 1,500 switches that never get worse,
  under each method, polled every 100us to 1ms and sampled on each change.
- 7,108 flags and clears of wear, worked out from README.md and NOTES.md, among restarts and
  replacements. Each came at the right change.
- 817,656 flags and clears of pairs, with tied times and replacements in mid-burst. Each had the right
  date.
- Texts that are doubled, nested, quoted, 50MB long, or nonsense with a right checksum. Each was refused
  at once. A day's polling of 64 inputs every millisecond takes under a second.

### Bug: a healthy switch is flagged as worn when it's polled as README.md advises
**Input.** There's one input, on bit 0, with the defaults, started at time 0 with word 0. It's polled at
every whole millisecond. For k from 1 to 100, press k starts at k * 1.0001s. It's on at once, off 0.5ms
after its start, on from 3ms, and released cleanly at 500ms. So every press has the very same bounce.

**Right answer.** No flag. SPEC.md flags "contacts that are getting worse", and this one never changes.
README.md says that "the defaults suit polling every millisecond or faster". Sampled on each change, the
same presses raise no flag, and have a baseline of 3ms.

**What it did.** Under each method, it's flagged as worn at 18.0105s, cleared at 23.010051s, flagged at
28.0115s, and so on, for nine flags in 100 presses. Its baseline for turning on is 0.

It doesn't depend on that timing, or on the defaults:
- I gave 100 switches each a random 3ms bounce that never changes, and 500 presses at random moments.
  Polled every 1ms, 20 were flagged. Every 500us it was 8, every 100us 1, and sampled on each change,
  none. With a 10ms bounce, 3 were flagged at 1ms.
- Poll every 5ms, with `min_wait` and `wear_margin` at 10ms as README.md says. Presses that start at
  k * 1.0005s and flicker at 0, 2.5ms and 15ms are flagged nine times too, from 18.05s.

### For the owner to decide
I saw each of these, with the default settings.

6. **Should README.md warn that polling can hide wear?** Take TICKET.md's case 1, with 185 presses of 6ms,
   and start press k at k * 1.0001s. Polled every 1ms or 990us, it's never flagged, and its recent bounce
   is 0. Polled every 500us, it's flagged at its 23rd press. The bounce isn't in the slower readings.
7. **Does rule 8 of NOTES.md cover a polled switch?** Poll every 1ms. Press k starts at k * 1.00002s, and
   always flickers at 0, 0.2ms and 3.5ms. With `:eager`, press 41 gives on, off and on, and 200 presses
   give eight extra edges. With the wait fixed at `max_wait` there are none. The other methods date that
   press at 41.005s, and not 41.001s. The bounce repeats, though its readings don't.
8. **Should spikes be able to hide wear for good?** Give 15 presses of 1ms, each with a 100us spike 20ms
   after its start. The baseline is 20.1ms, so 185 later presses that bounce for 20ms raise no flag.
   README.md only warns that spikes can make a contact look worn, which they do if they start later.
9. **Should leaving an input out for one run erase its wear?** Resume case 1's worn switch without its
   bit, save, and resume with it again. Its flag is cleared, and 1,000 more presses of 6ms raise none.
10. **Should `replace_switch` refuse a bit above 63?** Given an Int that's 64 at run time, the caller
    panics, since that isn't a `Bit`. Given 5, it fails with `NotAnInput`.
