# debounce
A mechanical switch flickers for a moment whenever it opens or closes. This Stet package turns the
raw readings of up to 64 switches into clean edges, each dated from its first flicker. It learns how
long each switch bounces, and flags those that are wearing out, won't hold still, or disagree with
their partner. It reads no clock and no hardware: you pass in a time and a word, with one bit for
each input.

## Getting started
Make a program with `stet new . tool empty`, and add the package with
`stet add PATH_TO_THIS_FOLDER local/debounce`. Put this in src/main.stet, and run it with
`stet run src/main.stet`. The other examples run in the same way.

```stet
import local/debounce { Debouncer, Input }

fn main() {
  // The first sample, word 0 at time 0, gives each input its starting level.
  var panel = Debouncer.new([Input { bit: 0 }], 0s, 0)

  samples: List<(Duration, u64)> = [(100ms, 1), (101ms, 0), (103ms, 1), (200ms, 1)]
  for (now, word) in samples {
    for event in panel.update(now, word) {
      match event {
        :edge(edge) => Console.print("input {edge.bit} became {edge.is_on} at {edge.started_at}")
        :flagged(fault, at) => Console.print("flagged at {at}: {fault}")
        :cleared(fault, at) => Console.print("cleared at {at}: {fault}")
      }
    }
  }
}
```

The three flickers make one edge, so it prints:

```text
input 0 became true at 100ms
```

A time is a `Duration` from any origin, such as `Clock.monotonic() - started`. If yours comes from a
counter that wraps, unwrap it first. Each word is taken to hold until the next, so you can either
sample on each change and at `next_deadline`, or poll. The defaults suit polling every millisecond
or faster, but see [Polling](#polling). For more than 64 inputs, use a Debouncer for each word.

| Call | What it does |
|-|-|
| `Debouncer.new(inputs, now, word, pairs: [...])` | Starts from a first sample. Bad settings fail with a `SetupError`. |
| `update(now, word)` | Takes a sample, and returns the events since the last, in order of confirmation. It fails with `TimeWentBack` if `now` is earlier than the last sample's. |
| `next_deadline` | Gives the next time that anything can happen while the word stays the same, or none. |
| `status(bit)` | Returns an input's level, wait, last burst, counts of changes and glitches, and typical bounce. |
| `faults()` | Returns the [faults](#faults) that are flagged now. |
| `save()` | Returns the whole history as one line of text, and changes nothing. |
| `Debouncer.resume(text, inputs, now, word, pairs: [...])` | [Starts from that text](#restarts), and returns the debouncer and any events that this causes. It fails with a `SetupError`, or else with `BadText`. |
| `replace_switch(bit)` | [Starts an input afresh](#replacing-a-switch). It fails with `NotAnInput` if the bit isn't one. |

## Settings
A *burst* is a run of flickers, which ends once the input has been still for its *wait*. The wait is
learned, and tends to twice the switch's bounce. A burst that ends at a new level is a *change*, and
one that ends where it began is a *glitch*.

| Field of `Input` | Default | Meaning |
|-|-|-|
| `bit` | | Its own place in the word, from 0 to 63. |
| `method` | `:settle` | How a change is confirmed. See below. |
| `is_active_low` | `false` | Whether a 0 means on. |
| `min_wait`, `max_wait` | `2ms`, `25ms` | The wait's limits. Keep `max_wait` above the longest pause in a bounce, and below the shortest real press or release, less its bounce. For a fixed wait, make them equal. |
| `first_wait` | `max_wait` | The wait to start from, for an input with no saved history, or with a new switch. |
| `max_burst` | `1s` | How long a burst may go on. Raise it with the waits for a slow input, such as a float switch. |
| `baseline`, `wear_factor`, `wear_margin` | learned, `2`, `2ms` | What counts as [wear](#wear). |

An input needs `0 < min_wait <= first_wait <= max_wait`, a `wear_factor` of at least 1, and no
negative time.

| Method | Confirms a change | Use it for |
|-|-|-|
| `:settle` | When its burst ends | Most things |
| `:integrate` | When time at the new level, less time at the old one, reaches the wait | [Lines whose noise may never stop](#noisy-lines) |
| `:eager` | At the first flicker. A glitch is taken back by a second edge | Keys that must respond at once |

## Faults
A fault is flagged once when it appears, and cleared once when it goes. Edges are reported either
way.

| Fault | When |
|-|-|
| `:worn(bit)` | The switch bounces for much longer than it used to. |
| `:chattering(bit)` | A burst has flickered for longer than `max_burst`. |
| `:disagreeing(first, second)` | A pair has been out of step for its `timeout`. |

### Wear
Turning on and turning off are judged apart. A direction is worn when the median bounce of its last
15 changes is over its limit, and recovers once that's halfway back from the limit to its
*baseline*. The flag stays until both directions have recovered.

- Each direction learns a baseline, which is the median bounce of its first 15 changes. Its limit is
  `wear_margin` plus the larger of `baseline * wear_factor` and the third longest of those 15.
- If you know the healthy bounce, give it, as in `baseline: BounceTimes { turning_on: 1ms }`. The
  limit is then just `baseline * wear_factor + wear_margin`. A given baseline isn't saved. The
  direction learns its own meanwhile, which applies whenever your settings give none.

### Pairs
A `Pair { first, second, should_be, timeout }` names two inputs whose reported levels should be
`:same` or `:opposite`. It needs two different inputs and a positive `timeout`, and can't be listed
twice. Allow in the timeout for one contact's bounce and `max_wait`.

## Restarts
Wear usually takes longer than a program runs. So store what `save` returns, and start the next run
with `resume`, whose clock may start anywhere. This example keeps the text in a file, so first add
the line `may edit panel.history` under `limits src/main.stet` in your package.stet.

```stet
import io
import local/debounce { BadText, Debouncer, Event, Input }

const history_file = "panel.history"

fn start(inputs: [Input], now: Duration, word: u64) -> (Debouncer, List<Event>) {
  saved = io.read(history_file) catch e {
    if e.reason is not :missing { fail e }
    return (Debouncer.new(inputs, now, word), [])
  }

  Debouncer.resume(saved, inputs, now, word) catch BadText(e) {
    Log.line("starting without a history: {e}")
    (Debouncer.new(inputs, now, word), [])
  }
}

fn main() {
  (resumed, caused) = start([Input { bit: 0 }], 0s, 0)
  var panel = resumed

  // Each run has one press and one release.
  events = caused + panel.update(1s, 1) + panel.update(2s, 0) + panel.update(3s, 0)
  status = panel.status(0) else panic("bit 0 is an input")
  Console.print("{events.size} events in this run, and {status.changes} changes in all")
  io.save(history_file, panel.save())
}
```

Run twice, it prints:

```text
2 events in this run, and 2 changes in all
2 events in this run, and 4 changes in all
```

**Resuming from an older save can repeat or miss events,** since it knows nothing of what was
reported after it. To make that rare, save after each call that returns any, and when you stop.

- Inputs are matched by bit, and pairs by `first` and `second`. New ones start fresh, and those that
  are no longer listed are dropped. So leaving an input out for one run, and saving, erases its
  history.
- An input keeps its reported level, its counts, and what it has learned of its wait and its wear.
  It has no last burst, and one that was under way is forgotten, uncounted.
- The new settings apply. Each direction's wear is judged by them at its next change.
- If the first word differs from a saved level, that's a flicker at the first sample's time, so
  `resume` itself returns an `:eager` input's edge.
- A worn switch stays flagged, with no new event. So does a pair whose saved levels still disagree,
  even under a longer `timeout`. Every other fault is cleared at the first sample, including a
  dropped input's.
- An unflagged pair's timer starts again, so a run that's shorter than its `timeout` can't flag it.

## Replacing a switch
Call `replace_switch(bit)` whenever you fit a new switch, whether or not the old one was flagged.
Otherwise the new one is judged by the old one's history. Call it once you've finished fitting and
have taken a sample, or just after `resume` if the program was stopped. Then save, even if it
returned no events, since an older text still has the old switch's history.

```stet
import local/debounce { Debouncer, Input }

fn main() {
  var panel = Debouncer.new([Input { bit: 0 }], 0s, 0)

  // The switch bounces for 1ms at first, and then for 6ms.
  for second in 1..=30 {
    bounce = if second <= 15 { 1ms } else { 6ms }
    press: List<(Duration, u64)> = [(0s, 1), (500us, 0), (bounce, 1), (500ms, 0), (900ms, 0)]
    for (offset, word) in press { _ = panel.update(second * 1s + offset, word) }
  }

  Console.print("before: {panel.faults()}")
  for event in panel.replace_switch(0) {
    if event is :cleared(fault, at) { Console.print("cleared at {at}: {fault}") }
  }

  Console.print("after: {panel.faults()}")
}
```

It prints:

```text
before: [input 0 is worn]
cleared at 30.9s: input 0 is worn
after: []
```

- The input is then like one that has just been started from the latest sample. Any flag for its
  wear or its chatter is cleared as of that sample. Pairs keep their flags and timers.
- A `baseline` in your settings still applies, so leave it out at the next restart if it doesn't
  suit the new switch.
- A burst that's under way goes on, and still gives its edge, but isn't counted, measured or learned
  from.

## Limits
Most programs can skip these. NOTES.md has the finest rules, such as how ties are ordered.

### Polling
Poll more often than `min_wait`. If that's less often than every millisecond, raise `min_wait` and
`wear_margin` to twice your interval or more. Polling can miss a bounce, which hides wear and can
give extra edges. It can also, rarely, flag a healthy switch as worn, if it saw little of the bounce
in the first 15 changes and sees more of it later.

### A switch that turns rough
A pause that outlasts the wait cuts a bounce in two. So the first rough change after many clean ones
can be dated late, or give extra edges. That one press teaches the wait, so long as later readings
repeat it. If this matters, raise `min_wait`.

### Noisy lines
With `:integrate`, each level has a count: time at that level, less time at the other. Both start
from zero at a burst's first flicker, and never go below zero. The first to reach the wait wins and
ends the burst, even if the line is never still. So a line with sparse spikes counts glitches, and
isn't chattering.

- The readings can't tell a spike from a flicker. So spikes near a change can date it early, or as
  late as the end of a spike that comes with it or just after it. They can make the switch look
  worn. During the first 15 changes they can hide later wear, unless you give a `baseline`.
- `:integrate` can cut a long bounce into several bursts, and only the one that makes the change is
  judged for wear. So with a `max_wait` of 5ms, a bounce of brief dropouts that grows from 2ms to
  50ms is never flagged. Set `max_wait` above the whole length of a worn switch's bounce, which is
  more than its limit for wear. If your presses are too short for that, use `:settle`.
- With `:integrate`, a worn direction can't recover while a spike or an earlier burst comes less
  than `max_wait` before each change that way, since those changes aren't recorded.
- An `:eager` glitch is reported, so it starts its pair's timer again, and a stuck `:eager` contact
  on a spiky line may never be flagged. Use another method for such a pair.

### The saved text
The text is one line of printable ASCII, and is under 64KB for 64 inputs and 64 pairs. It starts
with `debounce-history-2:`, and ends with a checksum. `resume` ignores white space around it, and
refuses one that's empty, is cut short, has a character changed or isn't a history that this version
can read.

A text that starts with `debounce-history-1:` still resumes. A baseline in it counts as learned,
even if you had given it, but keeps the limit of a given one until the switch is replaced.

## What's proved
These hold for every run that begins with `new`. They only cover restarts and replacements where
they say so, and a restart is then one from the latest save, with any settings and any clock.

**Edges**
- An input reads as on exactly when its bit is 1, or 0 if it's active low.
- Each input's edges strictly alternate, across replacements and restarts too, while it stays
  listed.
- An edge is dated from the first flicker of its burst, however late it's confirmed.
- A level that holds for `max_wait` is reported by the next sample, even if the switch is replaced
  meanwhile.
- An edge takes at least a wait to confirm, except `:eager`'s at a first flicker.
- With `:settle` or `:integrate`, an edge is never dated before its input's previous one was
  confirmed.
- An `:integrate` burst is over by the first sample at which either level has won, and not before.

**Waits**
- A wait never leaves the limits in your settings, even after a restart or a replacement.
- After a bounce whose pauses are below `max_wait`, and then `max_wait` of stillness, an
  `:integrate` input's wait is at least twice that bounce, or is `max_wait`.

**Independence**
- An input depends only on its own settings and bit, and a pair only on its own settings and inputs.
- Extra samples that repeat the levels change no event or date. They may deliver one sooner, and so
  reorder the simultaneous events of different inputs or pairs.

**Faults**
- Each fault's flags and clears strictly alternate, across replacements and restarts too. `faults()`
  and `status` show just those that are flagged.
- After each sample, a pair is flagged exactly when its reported levels disagree, and have done for
  its whole `timeout`. No flag is dated sooner than that.
- With a learned baseline that isn't from version 1, a direction only becomes worn if its recent
  bounce is longer than the third longest of the first 15 that were recorded, across restarts too.
- Given the same recorded bounces, any settings learn the same baseline, so a given one is never
  saved. A restart carries baselines and recorded bounces over unchanged.

**Calls**
- `new` accepts all valid settings and no others, and `resume` refuses the same ones, whatever the
  text.
- `update` returns events in order of confirmation, and `resume`'s are all confirmed at its first
  sample.
- `update` only refuses a sample from the past, and `replace_switch` a bit that isn't an input. Then
  nothing changes.
- `next_deadline` is the earliest deadline, and is after the latest sample. If you never sample
  later than it, you get each event at the time that it's confirmed.
- `replace_switch` empties one input's history, clears just its own faults, and changes no level,
  pair or other input. A burst that's under way is never cut short, and adds nothing to the new
  history.
- No text makes reading it panic. No index or sum in this package can panic, unless a count of
  flickers, changes or glitches reaches 2^63. That's checked at run time, by the one `panic` that
  `stet add` mentions.

The proofs are about calls that return, so they don't cover that panic or running out of memory.

## What's only tested
- **Exact values** are only tested: when each method confirms, what the waits are, what `status`
  measures, the dates of flags and clears, the order of simultaneous events, and which `SetupError`
  you get.
- **Finding wear and chatter** is only tested: which bounces are recorded, which baseline applies,
  just when a switch is flagged, and that with the defaults it stays flagged as its bounce grows.
- **Learning from one press** is only tested, with a `min_wait` of 100us or more. If a bounce's
  readings repeat and its pauses are below `max_wait`, later presses are dated as with the wait
  fixed at `max_wait`. Pauses of a few microseconds may be an exception.
- **The saved text** is only tested: its size and characters, that every saved one resumes, which
  others are refused, and that version 1's keep their limits.
- **The rest of restarts and replacements** is only tested: what else an input keeps, that it's
  unaffected by others' histories, that pairs take their new settings, which faults a restart
  clears, and the timing of later edges and pairs' flags. So is the rule that a restart while all is
  quiet changes no later event.

Besides examples, the tests compare every call with a slow tick-by-tick model, under three ways of
sampling and across replacements and restarts. A script checks 256,000 edges from 64 simulated
switches.

## Working on the package
Run `stet prove --thorough`, and then `stet test --thorough --scripts`. The calls are in
debounce.stet, and the code behind them is in core/. proved.stet lists the laws in proofs/, and
specs/ has the terms that claims share. The tests are in tests/, and the scripts in test/.

[demo/main.stet](demo/main.stet) is a longer example, with a button that wears out and a door
contact that sticks. Run it with `stet run demo/main.stet`. [demo/main.tests](demo/main.tests) gives
all that it prints.
