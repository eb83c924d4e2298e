// Says what a difference is, in terms of the two homes' values at every moment. Only claims use
// this, so none of it is built.
import ./periods { Pair, Period, Tracker }
import ./playback { Playback }

// One history, as far as it has been played under both rule sets.
pub spec data Timeline { current: Playback, draft: Playback }

pub spec fn Timeline.start(self) -> Moment { @current.history.start }

pub spec fn Timeline.end(self) -> Moment { @current.history.end }

pub spec fn Timeline.next_moment(self) -> Moment {
  min(@current.next_moment(), @draft.next_moment())
}

// Returns none if neither rule set declares the device.
pub spec fn Timeline.pair_at(self, device: Str, at: Moment) -> Pair? {
  Pair {
    current: try (@current.value_at(device, at) else @draft.home.rule_set.devices.get(device)),
    draft: try (@draft.value_at(device, at) else @current.home.rule_set.devices.get(device)),
  }
}

pub spec fn Timeline.starting_pair(self, device: Str) -> Pair? {
  current = @current.home.rule_set.devices.get(device)
  draft = @draft.home.rule_set.devices.get(device)
  Pair { current: try (current else draft), draft: try (draft else current) }
}

// Returns the values that the moment `at` found.
pub spec fn Timeline.pair_before(self, device: Str, at: Moment) -> Pair? {
  if at == @start() { @starting_pair(device) } else { @pair_at(device, at - 1us) }
}

pub spec fn Timeline.starts_like(self, other: Timeline) -> Bool {
  every device: Text { @starting_pair(device) == other.starting_pair(device) }
}

// True if the device has had these values since `from`, as far as the history has been played.
pub spec fn Timeline.stays(self, device: Str, pair: Pair, from: Moment) -> Bool {
  every at: Moment {
    if at >= from { @pair_at(device, at) == pair }
  }
}

spec fn Timeline.begins_at(self, device: Str, pair: Pair, at: Moment) -> Bool {
  at == @start() or (at > @start() and @pair_at(device, at - 1us) != pair)
}

// True if the device had these two different values all through the period, and neither just before
// it nor at its end.
pub spec fn Timeline.is_difference(self, device: Str, period: Period) -> Bool {
  opaque
  Period { start, end, pair } = period
  pair.current != pair.draft
    and start < end <= @end()
    and (every at: Moment {
      if start <= at < end { @pair_at(device, at) == pair }
    })
    and @begins_at(device, pair, start)
    and (end == @end() or @pair_at(device, end) != pair)
}

// True if the tracker has the device's latest values, and the moment at which they began.
pub spec fn Timeline.is_tracked_by(self, device: Str, tracker: Tracker) -> Bool {
  @begins_at(device, tracker.pair, tracker.since)
    and (tracker.since == @start() or tracker.since < @next_moment())
    and every at: Moment {
      if at >= tracker.since { @pair_at(device, at) == tracker.pair }
    }
}

// True if this is `earlier` played further, with nothing that it had played changed.
pub spec fn Timeline.extends(self, earlier: Timeline) -> Bool {
  @start() == earlier.start()
    and @end() == earlier.end()
    and @next_moment() >= earlier.next_moment()
    and every device: Text, at: Moment {
      if at < earlier.next_moment() { @pair_at(device, at) == earlier.pair_at(device, at) }
    }
}

// True if this is `earlier` with one more moment played, which left the device with `pair`.
pub spec fn Timeline.settles_on(self, earlier: Timeline, device: Str, pair: Pair) -> Bool {
  @extends(earlier)
    and earlier.start() <= earlier.next_moment() < @next_moment() <= @end()
    and every at: Moment {
      if at >= earlier.next_moment() { @pair_at(device, at) == pair }
    }
}

// ## Lemmas

pub proof fn tracker_keeps_up(
  earlier: Timeline,
  later: Timeline,
  device: Text,
  before: Tracker,
  after: Tracker,
) {
  require earlier.is_tracked_by(device, before), later.settles_on(earlier, device, after.pair)
  require after.since
    == if after.pair == before.pair { before.since } else { earlier.next_moment() }

  claim later.is_tracked_by(device, after)
}

// A difference ends in a moment exactly if the device's values change in it.
pub proof fn change_ends_period(
  earlier: Timeline,
  later: Timeline,
  device: Text,
  tracker: Tracker,
  pair: Pair,
  period: Period,
) {
  require earlier.is_tracked_by(device, tracker), later.settles_on(earlier, device, pair)

  claim (later.is_difference(device, period)
      and earlier.next_moment() <= period.end < later.next_moment())
    == (pair != tracker.pair and tracker.period_until(earlier.next_moment()) == period)

  prove if period.start < period.end { period.start <= period.end - 1us < period.end }
  prove if later.is_difference(device, period) {
    later.pair_at(device, period.end - 1us) == period.pair
  }
}

pub proof fn end_closes_period(timeline: Timeline, device: Text, tracker: Tracker, period: Period) {
  require timeline.is_tracked_by(device, tracker), timeline.next_moment() == timeline.end()

  claim (timeline.is_difference(device, period) and period.end == timeline.end())
    == (tracker.period_until(timeline.end()) == period)

  prove if timeline.is_difference(device, period) {
    timeline.pair_at(device, period.end - 1us) == period.pair
  }
}

// A difference that has begun and not ended is the one that the tracker holds.
pub proof fn open_difference_is_tracked(
  played: Timeline,
  later: Timeline,
  device: Text,
  tracker: Tracker,
  period: Period,
) {
  require played.is_tracked_by(device, tracker), later.extends(played)
  require later.is_difference(device, period)

  claim if period.start < played.next_moment() <= period.end {
    tracker.pair.current != tracker.pair.draft and tracker.since <= period.start
  }

  if period.start < played.next_moment() <= period.end {
    prove played.pair_at(device, played.next_moment() - 1us) == period.pair
  }
}
