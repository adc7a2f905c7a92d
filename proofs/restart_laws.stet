// Laws about a program that's restarted any number of times, each from the text that it last saved.
// It may replace any switch at any point in a run.

part of proved

import ../core/settings { Bit }
import ../debounce { BadText, NotAnInput, leads_to_faults, leads_to_levels }
import ../specs/events { clears_keep_level }

pub type Call = sample(Sample) | replacement(Bit)

fn make_call(edit debouncer: Debouncer, call: Call) -> List<Event> fails TimeWentBack | NotAnInput {
  claim if succeeds { leads_to_faults(old debouncer, result, debouncer) }
  claim if succeeds { leads_to_levels(old debouncer, result, debouncer) }

  match call {
    :sample(sample) => debouncer.update(sample.at, sample.word)
    :replacement(replaced) => {
      clears = debouncer.replace_switch(replaced)
      prove every bit: Bit {
        if debouncer.level(bit) is some(is_on) { debouncer.follows_edges(bit, is_on, clears) }
      } by {
        clears_keep_level(debouncer.level(bit) == true, events_of(:input(bit), clears))
      }

      clears
    }
  }
}

// Each run has its own settings and its own clock.
pub data Run { inputs: List<Input>, pairs: List<Pair>, first: Sample, calls: List<Call> }

// Each fault's flags and clears go on alternating, and lead to the faults that are listed at the
// end.
pub fn faults_alternate_across_restarts(edit debouncer: Debouncer, runs: [Run]) -> List<Event>
    fails SetupError | BadText | TimeWentBack | NotAnInput {
  spec start = old debouncer
  claim if succeeds { leads_to_faults(start, result, debouncer) }

  var events = List<Event>()
  for run in runs {
    invariant leads_to_faults(start, events, debouncer)

    (resumed, caused) =
      Debouncer.resume(debouncer.save(), run.inputs, run.first.at, run.first.word, run.pairs)
    proof faults_chain(start, events, debouncer, caused, resumed)
    debouncer = resumed
    events.extend(caused)
    for call in run.calls {
      more = make_call(edit debouncer, call)
      events.extend(more)
    }
  }

  events
}

proof fn faults_chain(
  start: Debouncer,
  first: [Event],
  middle: Debouncer,
  second: [Event],
  end: Debouncer,
) {
  require leads_to_faults(start, first, middle), leads_to_faults(middle, second, end)
  claim every fault: Fault {
    flag_after(fault, start.has_fault(fault), first + second) == end.has_fault(fault)
  } by {
    flags_chain(fault, start.has_fault(fault), first, second)
  }
}

// While an input stays listed, its edges go on alternating, and lead to its level at the end.
pub fn edges_alternate_across_restarts(
  edit debouncer: Debouncer,
  bit: Bit,
  was_on: Bool,
  runs: [Run],
) -> List<Event> fails SetupError | BadText | TimeWentBack | NotAnInput {
  proved require debouncer.level(bit) == was_on
  proved require every run in runs {
    any input in run.inputs { input.bit == bit }
  }

  claim if succeeds { debouncer.follows_edges(bit, was_on, result) }

  var events = List<Event>()
  for run in runs {
    invariant debouncer.follows_edges(bit, was_on, events)

    (resumed, caused) =
      Debouncer.resume(debouncer.save(), run.inputs, run.first.at, run.first.word, run.pairs)
    proof levels_chain(was_on, events_of(:input(bit), events), events_of(:input(bit), caused))
    debouncer = resumed
    events.extend(caused)
    for call in run.calls {
      more = make_call(edit debouncer, call)
      proof levels_chain(was_on, events_of(:input(bit), events), events_of(:input(bit), more))
      events.extend(more)
    }
  }

  events
}
