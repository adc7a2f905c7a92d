// Laws about one pair. `Debouncer.update` claims that each of its pairs behaves exactly as a
// LonePair does.

part of proved

import ../core/deadlines { is_due }
import ../core/moves { Moves, moves_in, moves_of }
import ../core/pair_watch { PairWatch }

pub data LonePair { first: Contact, second: Contact, watch: PairWatch }

// The events of each contact, and the pair's own.
pub data Reported { first: List<Event> = [], second: List<Event> = [], pair: List<Event> = [] }

// What a Debouncer claims of its contacts and pairs, where `now` is the time of its latest sample.
pub spec fn LonePair.is_valid_at(self, now: Duration) -> Bool {
  @first.is_valid_at(now)
    and @second.is_valid_at(now)
    and @watch.is_valid_at(now)
    and not is_due(@first.deadline(), now)
    and not is_due(@second.deadline(), now)
}

fn LonePair.update(edit self, latest: ProofOnly<Duration>, reading: PairReading) -> Reported {
  proved require @is_valid_at(latest), latest <= reading.at
  spec before = old self
  claim @is_valid_at(reading.at)
  claim (@watch, result.pair) == before.watch.updated(
    reading.at,
    before.first.moves(reading.at, reading.first_is_on),
    before.second.moves(reading.at, reading.second_is_on),
  )

  claim moves_in(result.first) == before.first.moves(reading.at, reading.first_is_on)
  claim moves_in(result.second) == before.second.moves(reading.at, reading.second_is_on)
  claim (@first, result.first) == before.first.updated(reading.at, reading.first_is_on)
  claim (@second, result.second) == before.second.updated(reading.at, reading.second_is_on)

  first = @first.update(reading.at, reading.first_is_on)
  second = @second.update(reading.at, reading.second_is_on)
  pair = @watch.update(
    reading.at,
    moves_of(@first.input.bit, first),
    moves_of(@second.input.bit, second),
  )
  Reported { first, second, pair }
}

// Noise on other bits may bring an extra sample at any time, even at the instant of an edge. That
// changes neither the pair's events nor its state.
pub fn extra_reading_changes_no_pair(
  lone: LonePair,
  latest: Duration,
  extra_at: Duration,
  next: PairReading,
) -> Bool {
  proved require lone.is_valid_at(latest), latest <= extra_at <= next.at
  claim result

  extra = PairReading {
    at: extra_at,
    first_is_on: lone.first.reads_on,
    second_is_on: lone.second.reads_on,
  }

  var disturbed = lone, undisturbed = lone
  early = disturbed.update(proof_only(latest), extra)
  spec between = disturbed
  late = disturbed.update(proof_only(extra_at), next)
  whole = undisturbed.update(proof_only(latest), next)

  spec first = lone.first.moves(next.at, next.first_is_on)
  spec second = lone.second.moves(next.at, next.second_is_on)
  prove lone.first.moves(extra_at, extra.first_is_on) == moves_until(extra_at, first)
  prove lone.second.moves(extra_at, extra.second_is_on) == moves_until(extra_at, second)
  prove between.first.moves(next.at, next.first_is_on) == moves_after(extra_at, first)
  prove between.second.moves(next.at, next.second_is_on) == moves_after(extra_at, second)
  proof moves_can_be_split(lone.watch, extra_at, next.at, first, second)

  disturbed.watch == undisturbed.watch and early.pair + late.pair == whole.pair
}

proof fn moves_can_be_split(
  watch: PairWatch,
  split_at: Duration,
  now: Duration,
  first: Moves,
  second: Moves,
) {
  require watch.is_valid_at(split_at), split_at <= now
  require watch.can_take(first, now), watch.can_take(second, now)

  spec early = watch.updated(split_at, moves_until(split_at, first), moves_until(split_at, second))
  spec late = early.0.updated(now, moves_after(split_at, first), moves_after(split_at, second))
  spec whole = watch.updated(now, first, second)
  claim late.0 == whole.0
  claim early.1 + late.1 == whole.1
}

spec fn moves_until(at: Duration, moves: Moves) -> Moves {
  Moves { at_deadline: if is_due(moves.at_deadline, at) { moves.at_deadline } else { none } }
}

spec fn moves_after(at: Duration, moves: Moves) -> Moves {
  if is_due(moves.at_deadline, at) { Moves { ..moves, at_deadline: none } } else { moves }
}
