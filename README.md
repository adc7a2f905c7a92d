# debounce
A Stet package that turns the raw readings of up to 64 switches into clean edges. It learns how long
each one bounces, dates each change from its first flicker, and flags contacts that are wearing out,
won't hold still, or disagree with their partner. It reads no clock and no hardware: you pass in a
time and a word, with one bit for each input.

Add it to your project with `stet add PATH_TO_THIS_FOLDER local/debounce`.

```stet
import local/debounce { Debouncer, Input }

fn main() {
  // The first sample, word 0 at time 0, gives each input its starting level.
  var panel = Debouncer.new([Input { bit: 0 }], 0s, 0)

  samples: List<(Duration, u64)> = [(100ms, 1), (101ms, 0), (103ms, 1), (200ms, 1)]
  for (now, word) in samples {
    for event in panel.update(now, word) {
      match event {
        :edge(edge) => Console.print("input {edge.bit} became {edge.is_on} at {edge.started_at}")
        :flagged(fault, at) => Console.print("flagged at {at}: {fault}")
        :cleared(fault, at) => Console.print("cleared at {at}: {fault}")
      }
    }
  }
}
```

That prints `input 0 became true at 100ms`. [demo/main.stet](demo/main.stet) has a button that wears
out and a door contact that sticks. Build and run it with
`stet build demo/main.stet -o tmp/demo && tmp/demo`.

## Calls
| Call | What it does |
|-|-|
| `Debouncer.new(inputs, now, word, pairs: [...])` | Starts from a first sample. Bad settings fail with a `SetupError`. |
| `Debouncer.resume(text, inputs, now, word, pairs: [...])` | Starts from a saved history too, and returns the debouncer and any events that this causes. It fails with a `SetupError` or `BadText`. See [Restarts](#restarts). |
| `update(now, word)` | Takes a sample, and returns the events since the last, in order of confirmation. It fails with `TimeWentBack` if `now` is earlier than the last sample's. |
| `replace_switch(bit)` | Starts an input afresh, and returns a clear for each of its own faults. It fails with `NotAnInput` if the bit isn't one. See [Replacing a switch](#replacing-a-switch). |
| `next_deadline` | The next time that anything can happen while the word stays the same, or none. |
| `status(bit)` | An input's level, wait, last burst, counts of changes and glitches, and typical bounce. |
| `faults()` | The faults that are flagged now. |
| `save()` | The whole history, as one line of text. It changes nothing. |

A time is a `Duration` from any origin, such as `Clock.monotonic() - started`. If yours comes from a
counter that wraps, unwrap it first. Each word is taken to hold until the next, so you can either:
- **Poll,** more often than `min_wait`. The defaults suit polling every millisecond or faster. If you
  poll less often, raise `min_wait` and `wear_margin` to twice your interval or more.
- **Sample on each change,** and at `next_deadline`.

Polling can miss a bounce, which hides wear and can give extra edges. A bounce is only learned from one
press if its readings repeat. Polling can also still, rarely, flag a healthy switch as worn, if it saw
little of the bounce in the first 15 changes and sees more of it later.

For more than 64 inputs, use a Debouncer for each word.

## Inputs
A *burst* is a run of flickers, which ends once the input has been still for its *wait*, or with
`:integrate`, once either level has won (see below). A burst that ends at the level where it began is
a *glitch*.

| Field of `Input` | Default | Meaning |
|-|-|-|
| `bit` | | Its place in the word, from 0 to 63. |
| `method` | `:settle` | How a change is confirmed. See below. |
| `is_active_low` | `false` | Whether a 0 means on. |
| `min_wait`, `max_wait` | `2ms`, `25ms` | The wait's limits. Keep `max_wait` above the longest pause in a bounce, and below the shortest real press or release, less its bounce. For a fixed wait, make them equal. |
| `first_wait` | `max_wait` | The wait to start from, for an input with no saved history, or with a new switch. |
| `baseline` | learned | The contact's typical bounce each way when it was healthy. |
| `wear_factor`, `wear_margin` | `2`, `2ms` | How far its bounce may grow. |
| `max_burst` | `1s` | How long a burst may go on. Raise it with the waits for a slow input, such as a float switch. |

| Method | Confirms a change | Use it for |
|-|-|-|
| `:settle` | When its burst ends | Most things |
| `:integrate` | When time at the new level, less time at the old one, reaches the wait | Lines whose noise may never stop |
| `:eager` | At the first flicker. A glitch is taken back by a second edge | Keys that must respond at once |

With `:integrate`, each level has a count: time at that level, less time at the other. Both start from
zero at a burst's first flicker, and never go below zero. The first to reach the wait wins, and ends
the burst, as a change if it's the new level and as a glitch if it's the old one. The next flicker
starts a new burst. So a line with sparse spikes counts glitches, and isn't chattering.

A long bounce can be cut into several bursts in the same way, and only the one that makes the change
is judged for wear, since the others may be spikes. So a small `max_wait` can hide wear from
`:integrate`: at 5ms, a bounce of brief dropouts that grows from 2ms to 50ms is never flagged. To
avoid that, set `max_wait` above the whole length of the longest bounce that a worn contact may have,
from its first flicker to its last, and not just above its longest pause. That will be more than its
[limit for wear](#faults). If your presses are too short for such a wait, use `:settle`.

The readings can't tell a spike from a flicker. So spikes near a change count as its bounce: they can
date it early, and can make the contact look worn. A spike that comes with the change, or just after
it, can also date it as late as that spike's end. Spikes during the first 15 changes can hide later
wear, unless you give a `baseline`.

The wait aims for twice the length of the latest burst. The aim rises at once, and falls an eighth of
the way with each change. If two bursts are less than `max_wait` apart, it rises to twice that pause.
The wait stops at `max_wait`, but the aim can reach twice that. So after a long bounce, the wait stays
at its limit for a few changes.

With `:integrate`, a burst that starts less than `max_wait` after the previous one's last flicker
continues the same bounce. The wait then learns from the time between that bounce's first flicker and
this burst's last, in place of the burst's length. Any number of changes and glitches can join like
this, so a line with endless spikes stays at `max_wait`. Dates, the last burst, the counts, wear and
chatter all go by single bursts. But while a direction is worn, a change that way isn't recorded or
judged for wear if its burst continues a bounce, since the end of a long bounce looks like a short one.

A pause that outlasts the wait cuts a bounce in two. So the first rough change after many clean ones
can be dated late, or give extra edges. If that matters, raise `min_wait`.

## Faults
Each is flagged once when it appears, and cleared once when it goes. Edges are reported either way.

| Fault | When |
|-|-|
| `:worn(bit)` | The median bounce of the last 15 changes in one direction is over that direction's limit. See below. |
| `:chattering(bit)` | A burst has flickered for longer than `max_burst`. |
| `:disagreeing(first, second)` | The reported levels of a `Pair { first, second, should_be, timeout }` haven't been `:same` or `:opposite`, as they should be, for its `timeout`. Allow in that for a contact's bounce and `max_wait`. |

Each direction learns a baseline, which is the median bounce of its switch's first 15 changes that way.
Its limit is `wear_margin` plus the larger of `baseline * wear_factor` and the third longest of those 15.
If you give a baseline, the limit is just `baseline * wear_factor + wear_margin`. Wear clears once the
bounce is halfway back from the limit to the baseline.

A pair's timer starts again when its contacts agree, unless they part at that same instant. An
`:eager` glitch is reported, so it counts as agreeing, and a stuck `:eager` contact on a spiky line
may never be flagged. Use another method for a pair whose lines pick up spikes.

## Restarts
Wear usually takes longer than a program runs. So store what `save` returns, and start the next run
with `resume`. The new run's clock is unrelated to the old one's, and may be earlier.

```stet
import io
import local/debounce { BadText, Debouncer, Event, Input }

const history_file = "panel.history"

fn start(inputs: [Input], now: Duration, word: u64) -> (Debouncer, List<Event>) {
  saved = io.read(history_file) catch e {
    if e.reason is not :missing { fail e }
    return (Debouncer.new(inputs, now, word), [])
  }

  Debouncer.resume(saved, inputs, now, word) catch BadText(e) {
    Log.line("starting without a history: {e}")
    (Debouncer.new(inputs, now, word), [])
  }
}

fn main() {
  (resumed, caused) = start([Input { bit: 0 }], 0s, 1)
  var panel = resumed
  for event in caused + panel.update(1s, 1) { Console.print("{event}") }
  io.save(history_file, panel.save())
}
```

**Resuming from an older save can repeat or miss events,** since it knows nothing of what was
reported after it. To make that rare, save after each call that returns any, and when you stop.

The text is one line of printable ASCII, and is under 64KB for 64 inputs and 64 pairs. It starts with
`debounce-history-2:`, which gives its format's version, and ends with a checksum. `resume` ignores
white space around it, and fails with `BadText` if it's empty, is cut short, has a character changed
or isn't a history that this version can read. Bad settings are checked first.

A text that starts with `debounce-history-1:` still resumes. A baseline in it counts as learned, even
if you had given it. That keeps the limit `baseline * wear_factor + wear_margin` until the switch is
replaced, however often it's saved again.

- Inputs are matched by bit, and pairs by `first` and `second`. New ones start fresh, and those that
  are no longer listed are dropped. So leaving an input out for one run, and saving, erases its history.
- An input keeps its reported level, its wait's aim, its counts, its learned baselines, its recent
  bounces and its wear. It has no last burst, and one that was under way is forgotten, uncounted.
- The new settings apply. For a saved input, `first_wait` is ignored, and the aim is brought between
  `min_wait` and twice `max_wait`. Wear in each direction is next judged at a change in that direction.
- A `baseline` that you give isn't saved, and only applies while your settings give it. Each direction
  learns its own meanwhile, which applies whenever you give none.
- If the first word differs from a saved level, that's a flicker at the first sample's time, so `resume`
  itself returns an `:eager` input's edge. That burst's true start wasn't seen, so it isn't measured for
  wear, and can't shorten the wait.
- A worn contact stays flagged, with no new event. So does a flagged pair whose saved levels still
  disagree, even under a longer `timeout`. An unflagged pair that disagrees is timed from the first
  sample. So a run that's shorter than a pair's `timeout` can't flag it.
- Every other saved fault is cleared at the first sample: chatter, a pair that agrees under its new
  `should_be`, and any fault of a dropped input or pair. Those clears come before any other event, in
  the order that the old run's `faults()` listed them.

## Replacing a switch
Call `replace_switch(bit)` whenever you fit a new switch, whether or not the old one was flagged.
Otherwise the new one is judged by the old one's history, even after a restart. Call it once you've
finished fitting and have taken a sample, since later bursts are taken for the new switch's. If you
fitted it while the program was stopped, call it just after `resume`. Then save, even if it returned
no events, since an older text still has the old switch's history.

```stet
for event in panel.replace_switch(0) { Console.print("{event}") }
io.save(history_file, panel.save())
```

- The input is then like one that has just been started from the latest sample. Its wait is
  `first_wait`, and it has no last burst, changes, glitches or recent bounces.
- Each direction learns its baseline again from its first 15 changes. A `baseline` in the present
  settings still applies, so leave it out at the next restart if it doesn't suit the new switch.
- If the input was worn or chattering, the call returns those clears, dated at the latest sample.
- Other inputs don't change, and pairs keep their flags and timers.
- A bit that isn't an input fails with `NotAnInput`, and nothing changes.

A burst that's under way goes on, and the input keeps its reported level. Any edge that's still to come
is dated from the burst's first flicker. That burst goes by the longer of the old wait and
`first_wait`, though `status` shows `first_wait`. It isn't counted, measured or learned from, and it's
only chatter if it flickers for longer than `max_burst` after the replacement.

## What's proved
Unless a rule mentions restarts or replacements, it's proved for a run that begins with `new` and has
no replacements. Other runs are compared with a model in the tests.

**Edges**
- An input reads as on exactly when its bit is 1, or 0 if it's active low.
- Each input's edges strictly alternate between on and off. That holds across replacements and
  restarts too, while the input stays listed.
- An edge is dated from the first flicker of its burst, however late it's confirmed.
- With `:settle` or `:integrate`, an edge is never dated before that input's previous edge was
  confirmed.
- A level that holds for `max_wait` has been reported by the next sample, even if the switch is
  replaced meanwhile.
- No edge is confirmed sooner than a wait after its burst began, except `:eager`'s at a first flicker.
- An `:integrate` burst is over by the first sample at which either level has won, and not before.

**Waits**
- A wait never leaves its input's limits, even after a restart or a replacement. `resume` takes those
  limits from your new settings, whatever the text.
- `:integrate` learns from a whole bounce, if each of its pauses is below `max_wait`. Once the input has
  been still for `max_wait`, its wait is at least twice that bounce's length, or is `max_wait`.

**Independence**
- An input's state and events depend only on its own settings and its own bit, and a pair's events only
  on its own settings and its two inputs.
- Extra samples that repeat the levels change no event or date. They may deliver an event sooner, and so
  reorder events that have the same time and come from different inputs or pairs.

**Faults**
- After each sample, a pair is flagged exactly when its reported levels disagree, and have done for its
  whole `timeout`. No flag is dated sooner than that.
- Each fault's flags and clears strictly alternate, beginning with a flag, across replacements and
  restarts too.
- `faults()` lists each fault that has been flagged and not cleared since, once, and no other. A
  status's `is_worn` and `is_chattering` agree with it.

**Wear**
- With a learned baseline that isn't from a version 1 text, a direction only becomes worn if its recent
  bounce is longer than the third longest of the first 15 that were recorded that way, under any
  changes of settings. Which bounces are recorded, and their lengths, are only tested.
- An input starts with no learned baseline, and the one that it learns from those bounces doesn't depend
  on your settings. So a baseline that you give is never saved.
- `save` and `resume` carry an input's learned baselines and recorded bounces over unchanged, so both
  rules hold across restarts.

**Calls**
- `Debouncer.new` accepts all valid settings, and no others. Each input needs its own bit,
  `0 < min_wait <= first_wait <= max_wait`, a `wear_factor` of at least 1, and no negative time. Each
  pair needs two different inputs and a positive `timeout`, and no other pair may have the same
  `first` and `second`.
- `update` returns its events in order of confirmation. It refuses a sample only if it's from the past,
  and then nothing changes.
- `next_deadline` is the earliest deadline of any input or pair, and is later than the latest sample.
  If you never sample later than it, you get each event at the time that it's confirmed.
- `resume` fails with a `SetupError` for exactly the settings that `new` refuses, whatever the text. Its
  events are all confirmed at the first sample's time. No text makes reading it panic.
- `replace_switch` leaves an input as `new` would start it from the latest word. If a burst is under
  way, the input still gets an empty history, but keeps its level and its burst. That burst goes on for
  at least as long as it would have, and adds nothing to the new history.
- `replace_switch` clears only that input's own faults, at the latest sample's time, and changes nothing
  about any other input or any pair. It refuses only a bit that isn't an input, and then nothing changes.
- No index or sum in this package can panic, unless a count of flickers, changes or glitches reaches
  2^63. That's checked at run time, by the one `panic` that `stet add` mentions.

In these rules, a restart is one from the latest save, with any settings and any clock. The proofs are
about calls that return, so they don't cover that one panic or running out of memory. The laws about
whole runs are in proved.stet and proofs/.

## What's only tested
- Exactly when each method confirms, and the exact values that waits take.
- Exactly when a contact counts as worn or chattering, which baseline applies, and the exact dates of
  flags and clears.
- That a worn contact stays flagged as its bounce grows, with the default settings.
- That texts from version 1 resume, and keep their limits.
- That with every method, a bounce whose readings repeat is learned from one press, if its pauses are
  below `max_wait`: later presses are dated just as with the wait fixed at `max_wait`. Pauses of a few
  microseconds may be an exception, and a `min_wait` below 100us isn't tried.
- A status's measurements.
- The order of events that are confirmed at the same time.
- Which `SetupError` bad settings get.
- That `resume` accepts every text that `save` returns, which texts it refuses, and a text's size and
  characters.
- That `resume` gives each pair the settings that you pass it.
- That a quiet restart changes nothing: if every input has been still for longer than `max_wait`, no
  pair is being timed, and the settings and word are the same, later events differ only by the clock.
- What a restart keeps besides levels and wear, which faults it clears and in what order, and that one
  input's saved history doesn't affect another's.
- After a restart or a replacement, when edges are dated and confirmed, and when pairs are flagged.

Besides examples, the tests compare each call's events, statuses and faults with a tick-by-tick
model's, under three ways of sampling and with several samples at the same time, and across replacements
and restarts with changing settings. They also check 256,000 edges from 64 simulated switches.
