// Laws about a program that's restarted any number of times, each from the text that it last saved.
// It may replace any switch at any point in a run.

part of proved

import ../debounce { BadText }

// Each run has its own settings and its own clock.
pub data Run { inputs: List<Input>, pairs: List<Pair>, first: Sample, calls: List<Call> }

// Each fault's flags and clears go on alternating, and lead to the faults that are listed at the
// end.
pub fn faults_alternate_across_restarts(edit debouncer: Debouncer, runs: [Run]) -> List<Event>
    fails SetupError | BadText | TimeWentBack | NotAnInput {
  spec start = old debouncer
  claim if succeeds { leads_to_faults(start, result, debouncer) }

  var events = List<Event>()
  for run in runs {
    (resumed, caused) =
      Debouncer.resume(debouncer.save(), run.inputs, run.first.at, run.first.word, run.pairs)
    proof faults_chain(start, events, debouncer, caused, resumed)
    debouncer = resumed
    events.extend(caused)
    more = events_alternate_across_replacements(edit debouncer, run.calls)
    events.extend(more)
  }

  events
}

// While an input stays listed, its edges go on alternating, and lead to its level at the end.
pub fn edges_alternate_across_restarts(
  edit debouncer: Debouncer,
  bit: Bit,
  was_on: Bool,
  runs: [Run],
) -> List<Event> fails SetupError | BadText | TimeWentBack | NotAnInput {
  proved require debouncer.level(bit) == was_on
  proved require every run in runs {
    any input in run.inputs { input.bit == bit }
  }

  claim if succeeds { debouncer.follows_edges(bit, was_on, result) }

  var events = List<Event>()
  for run in runs {
    invariant debouncer.follows_edges(bit, was_on, events)

    (resumed, caused) =
      Debouncer.resume(debouncer.save(), run.inputs, run.first.at, run.first.word, run.pairs)
    proof levels_chain(was_on, events_of(:input(bit), events), events_of(:input(bit), caused))
    debouncer = resumed
    events.extend(caused)
    more = events_alternate_across_replacements(edit debouncer, run.calls)
    proof levels_chain(was_on, events_of(:input(bit), events), events_of(:input(bit), more))
    events.extend(more)
  }

  events
}
