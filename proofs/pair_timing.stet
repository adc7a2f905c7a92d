// The law about when a pair is flagged. It's stated in terms of the edges that a caller was given,
// and not of the watch's timer.

part of proved

import ../specs/events { level_at }

// The levels that a pair's contacts started from, and all of their events since.
pub spec data Timeline { pair: Pair, start: PairReading, first: [Event], second: [Event] }

pub spec fn Timeline.disagrees_at(self, at: Duration) -> Bool {
  opaque
  first = level_at(@start.first_is_on, @first, at)
  second = level_at(@start.second_is_on, @second, at)
  if @pair.should_be is :same { first != second } else { first == second }
}

// Whether the contacts disagreed for the whole of the timeout that led up to a time.
pub spec fn Timeline.is_overdue_at(self, end: Duration) -> Bool {
  end - @start.at >= @pair.timeout and @disagrees_between(end - @pair.timeout, end)
}

spec fn Timeline.disagrees_between(self, from: Duration, until: Duration) -> Bool {
  every at: Duration {
    if from <= at < until { @disagrees_at(at) }
  }
}

pub spec fn Timeline.justifies(self, events: [Event]) -> Bool {
  every event in events {
    if event is :flagged(_, at) { @is_overdue_at(at) }
  }
}

pub spec fn timeline_of(pair: Pair, start: PairReading, reported: Reported) -> Timeline {
  Timeline { pair, start, first: reported.first, second: reported.second }
}

// After any run, a pair is flagged just if its reported levels disagree, and have done for its
// whole timeout. No flag is ever dated sooner than that.
pub fn pair_is_flagged_just_when_overdue(
  pair: Pair,
  first: Input,
  second: Input,
  start: PairReading,
  readings: [PairReading],
) -> (Reported, Bool) {
  proved require pair.timeout > 0s
  proved require every input in [first, second] {
    input.has_valid_waits() and input.max_burst >= 0s
  }

  proved require follow(start.at, readings)

  spec now = time_before(start.at, readings, readings.size)
  claim result.1
    == (timeline_of(pair, start, result.0).disagrees_at(now)
      and timeline_of(pair, start, result.0).is_overdue_at(now))
  claim timeline_of(pair, start, result.0).justifies(result.0.pair)

  var lone = LonePair {
    first: Contact.new(first, start.first_is_on),
    second: Contact.new(second, start.second_is_on),
    watch: PairWatch.new(pair, start.at, start.first_is_on, start.second_is_on),
  }

  var all = Reported {}
  for index, reading in readings {
    invariant stays_at(
      start.first_is_on,
      all.first,
      time_before(start.at, readings, index),
      lone.first.is_on,
    )
    invariant stays_at(
      start.second_is_on,
      all.second,
      time_before(start.at, readings, index),
      lone.second.is_on,
    )

    // The heart of the proof: the watch's timer always describes the edges reported so far.
    invariant timeline_of(pair, start, all)
      .is_timed_by(lone.watch, time_before(start.at, readings, index))

    // So each flag so far was justified.
    invariant timeline_of(pair, start, all).justifies(all.pair)

    // Later edges can't undo that, since they come after every flag so far.
    invariant every event in all.pair {
      event.confirmed_at() <= time_before(start.at, readings, index)
    }

    spec latest = time_before(start.at, readings, index)
    spec before = lone
    spec earlier = all
    spec first_moves = lone.first.moves(reading.at, reading.first_is_on)
    spec second_moves = lone.second.moves(reading.at, reading.second_is_on)
    more = lone.update(proof_only(latest), reading)
    all.first.extend(more.first)
    all.second.extend(more.second)
    all.pair.extend(more.pair)

    proof levels_follow_moves(
      start.first_is_on, earlier.first, more.first, before.first.is_on, first_moves, latest,
      reading.at,
    )
    proof levels_follow_moves(
      start.second_is_on, earlier.second, more.second, before.second.is_on, second_moves, latest,
      reading.at,
    )
    proof watch_follows_timeline(
      timeline_of(pair, start, earlier),
      timeline_of(pair, start, all),
      before.watch,
      first_moves,
      second_moves,
      latest,
      reading.at,
    )

    // New edges change nothing about the past, so earlier flags are still justified.
    proof past_flags_stand(
      timeline_of(pair, start, earlier),
      timeline_of(pair, start, all),
      earlier.pair,
      latest,
    )
  }

  // A watch whose timer describes the timeline is flagged just when that is overdue.
  proof flag_means_overdue(timeline_of(pair, start, all), lone.watch, now)
  (all, lone.watch.is_flagged)
}

// Whether an input's events leave it at a level from some time on.
spec fn stays_at(was_on: Bool, events: [Event], from: Duration, is_on: Bool) -> Bool {
  every at: Duration {
    if at >= from { level_at(was_on, events, at) == is_on }
  }
}

// What a watch's fields mean, where `now` is the time of its latest sample.
spec fn Timeline.is_timed_by(self, watch: PairWatch, now: Duration) -> Bool {
  watch.pair == @pair
    and not watch.is_carried_over
    and @start.at <= watch.parted_at
    and watch.is_valid_at(now)
    and (watch.parted_at <= watch.met_at or not watch.is_agreeing)
    and (watch.parted_at == @start.at or not @disagrees_at(watch.parted_at - 1us))
    and watch.is_flagged == (not watch.is_agreeing and now - watch.parted_at >= @pair.timeout)
    and every at: Duration {
      if at >= watch.parted_at {
        @disagrees_at(at) == (at < watch.met_at or not watch.is_agreeing)
      }
    }
}

spec fn is_between(moves: Moves, latest: Duration, now: Duration) -> Bool {
  latest <= (moves.at_deadline else now) <= now
}

proof fn levels_follow_moves(
  was_on: Bool,
  earlier: [Event],
  more: [Event],
  is_on: Bool,
  moves: Moves,
  latest: Duration,
  now: Duration,
) {
  require stays_at(was_on, earlier, latest, is_on), is_between(moves, latest, now)
  require every event in more { latest <= event.confirmed_at() }
  require every at: Duration {
    (level_at(is_on, more, at) != is_on) == moves.have_flipped(now, at)
  }

  claim every at: Duration {
    (level_at(was_on, earlier + more, at) != level_at(was_on, earlier, at))
      == moves.have_flipped(now, at)
  } by {
    levels_at_chain(was_on, earlier, more, at)
  }
}

proof fn levels_at_chain(was_on: Bool, earlier: [Event], more: [Event], at: Duration) {
  claim level_at(was_on, earlier + more, at) == level_at(level_at(was_on, earlier, at), more, at)
  claim if every event in more { at < event.confirmed_at() } {
    level_at(was_on, earlier + more, at) == level_at(was_on, earlier, at)
  }
}

proof fn watch_follows_timeline(
  before: Timeline,
  after: Timeline,
  watch: PairWatch,
  first: Moves,
  second: Moves,
  latest: Duration,
  now: Duration,
) {
  require before.is_timed_by(watch, latest), after.pair == before.pair, after.start == before.start
  require is_between(first, latest, now), is_between(second, latest, now)
  require every at: Duration {
    (after.disagrees_at(at) != before.disagrees_at(at))
      == (first.have_flipped(now, at) != second.have_flipped(now, at))
  }

  spec updated = watch.updated(now, first, second)
  claim after.is_timed_by(updated.0, now)
  claim after.justifies(updated.1)
}

proof fn past_flags_stand(before: Timeline, after: Timeline, events: [Event], latest: Duration) {
  require before.justifies(events), after.pair == before.pair, after.start == before.start
  require every event in events { event.confirmed_at() <= latest }
  require every at: Duration {
    if at < latest { after.disagrees_at(at) == before.disagrees_at(at) }
  }

  claim after.justifies(events)
}

proof fn flag_means_overdue(timeline: Timeline, watch: PairWatch, now: Duration) {
  require timeline.is_timed_by(watch, now)
  claim watch.is_flagged == (timeline.disagrees_at(now) and timeline.is_overdue_at(now))
}
