# Reviews

## 2027-01-08, at 3a4733d
**No bug found.** I read the code and its claims, and called the package from another project:
- 900,000 changes with known starts and bounces, under each method, with noise on every other bit,
  and with restarts and replacements between changes. Every date, count, median and baseline was right.
- 900,000 samples with waits, timeouts and gaps from 1us to the largest Duration, with restarts and
  replacements at any moment. Nothing panicked, and the text saved after each sample resumed.
- The README's two programs, the second with no history, a whole one and one cut short.
- 64 inputs changing at random: a sample takes about 23us with 32 pairs, and 24ms with all 4,032.

### For the owner to decide
Each of these follows from README.md or NOTES.md, but could hurt a user. I saw each one. Settings are
the defaults unless given.

1. **Should `:integrate` clear the wear of a contact that's getting worse?** Let a press be touches of
   100us every 1ms, and then on, with a clean release. Give 15 presses that bounce for 1ms, 15 for 10ms
   and 100 for 32ms, one a second from 1s. It's flagged as worn at 24.02775s, is cleared at 39.057s, and
   stays clear. `:settle` and `:eager` keep the flag. README.md warns that "a small `max_wait` can hide
   wear", but this is the default, and it doesn't say that a flag can be withdrawn.
2. **Should a stuck `:eager` contact on a spiky line be flagged?** Pair bits 0 and 1 as `:same` with a
   `timeout` of 500ms. Bit 0 is on, and bit 1 is `:eager` and off, with a 100us spike every 400ms.
   Nothing is flagged in an hour. The other methods flag it at 500ms.
3. **Should a baseline that was given for the old switch outlast being left out?** Give a baseline of
   1ms for turning on, call `replace_switch`, save, and resume with no baseline in the settings. A
   healthy new switch that bounces for 5ms is flagged as worn at its 15th press. README.md says to leave
   the baseline out, but settings can't change during a run, and it doesn't say to call
   `replace_switch` again after that restart.
4. **Should a pair's timer outlast a restart?** A pair with a `timeout` of 60s that always disagrees,
   in a program that's restarted every 50s, isn't flagged in 100 runs.
5. **Are these extra edges acceptable?**
   - After 50 clean presses, an `:eager` press that flickers at 0, 3ms and 6ms gives on, off and on.
   - So does one that flickers at 0, 1ms and 2ms, if `replace_switch` is called after its first flicker.
   - Resuming from a text that was saved before the latest edge repeats that edge, so a crash between
     an edge and its save gives two "on" edges in a row.
