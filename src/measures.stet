// Says what a total is, by counting microseconds one at a time. Only claims use this, so none of it
// is built.
import ./comparison { Side }
import ./periods { Pair, Period }
import ./timeline { Timeline }
import ./words { Value }

// What a TIME, a CHANGES or an APART line counts.
pub type Measure = held(Side, Value) | changed(Side) | apart

pub spec fn value_on(side: Side, pair: Pair) -> Value {
  if side == :current { pair.current } else { pair.draft }
}

// True if the microsecond `at` counts toward the measure.
pub spec fn counts(played: Timeline, device: Str, measure: Measure, at: Moment) -> Bool {
  pair = played.pair_at(device, at) else return false
  match measure {
    :held(side, value) => value_on(side, pair) == value
    :changed(side) => played.pair_before(device, at) is some(found)
      and value_on(side, found) != value_on(side, pair)
    :apart => pair.current != pair.draft
  }
}

pub spec fn total(
  played: Timeline,
  device: Str,
  measure: Measure,
  from: Moment,
  to: Moment,
) -> Int {
  decreases (to - from).micros()
  claim 0 <= result <= max((to - from).micros(), 0)

  if to <= from { return 0 }
  last = if counts(played, device, measure, to - 1us) { 1 } else { 0 }
  total(played, device, measure, from, to - 1us) + last
}

// Returns what a device adds to the measure by keeping these values for so long.
pub spec fn Measure.of_keeping(self, pair: Pair, length: Duration) -> Int {
  match self {
    :held(side, value) => if value_on(side, pair) == value { length.micros() } else { 0 }
    :changed(_) => 0
    :apart => if pair.current != pair.draft { length.micros() } else { 0 }
  }
}

pub spec fn Measure.of_changing(self, before: Pair, after: Pair) -> Int {
  if self is :changed(side) and value_on(side, before) != value_on(side, after) { 1 } else { 0 }
}

// ## Lemmas

// So the days add up to the window.
pub proof fn totals_add_up(
  played: Timeline,
  device: Text,
  measure: Measure,
  from: Moment,
  split: Moment,
  to: Moment,
) {
  require from <= split <= to
  decreases (to - split).micros()

  claim total(played, device, measure, from, to)
    == total(played, device, measure, from, split) + total(played, device, measure, split, to)

  if split < to {
    totals_add_up(played, device, measure, from, split, to - 1us)
  }
}

// So it doesn't matter how much further a call plays.
pub proof fn later_moments_change_nothing(
  earlier: Timeline,
  later: Timeline,
  device: Text,
  measure: Measure,
  from: Moment,
  to: Moment,
) {
  require later.extends(earlier), later.starts_like(earlier), to <= earlier.next_moment()
  require earlier.start() <= from
  decreases (to - from).micros()

  claim total(later, device, measure, from, to) == total(earlier, device, measure, from, to)

  if from < to {
    later_moments_change_nothing(earlier, later, device, measure, from, to - 1us)
  }
}

// While a device keeps its values, only the first microsecond can be a change.
pub proof fn steady_total(
  played: Timeline,
  device: Text,
  measure: Measure,
  pair: Pair,
  from: Moment,
  to: Moment,
) {
  require played.start() <= from < to, played.stays(device, pair, from)
  decreases (to - from).micros()

  claim total(played, device, measure, from, to)
    == if not counts(played, device, measure, from) {
      0
    } else if measure is :changed(_) {
      1
    } else {
      (to - from).micros()
    }

  if from < to - 1us { steady_total(played, device, measure, pair, from, to - 1us) }
}

// So APART is just the time that a device's DIFF lines cover.
pub proof fn apart_is_what_differences_cover(played: Timeline, device: Text, at: Moment) {
  require played.start() <= at < played.end()

  claim counts(played, device, :apart, at) == any period: Period {
    played.is_difference(device, period) and period.start <= at < period.end
  }

  if played.pair_at(device, at) is some(pair) and pair.current != pair.draft {
    start = stretch_start(played, device, at)
    period = Period { start, end: stretch_end(played, device, at), pair }
    prove played.is_difference(device, period) and period.start <= at < period.end
  }
}

spec fn stretch_start(played: Timeline, device: Str, at: Moment) -> Moment {
  decreases (at - played.start()).micros()
  claim min(played.start(), at) <= result <= at
  claim result <= played.start()
    or played.pair_at(device, result - 1us) != played.pair_at(device, at)
  claim every each: Moment {
    if result <= each <= at { played.pair_at(device, each) == played.pair_at(device, at) }
  }

  if at <= played.start() or played.pair_at(device, at - 1us) != played.pair_at(device, at) {
    return at
  }

  stretch_start(played, device, at - 1us)
}

spec fn stretch_end(played: Timeline, device: Str, at: Moment) -> Moment {
  require at < played.end()
  decreases (played.end() - at).micros()
  claim at < result <= played.end()
  claim result == played.end() or played.pair_at(device, result) != played.pair_at(device, at)
  claim every each: Moment {
    if at <= each < result { played.pair_at(device, each) == played.pair_at(device, at) }
  }

  next = at + 1us
  if next == played.end() or played.pair_at(device, next) != played.pair_at(device, at) {
    return next
  }

  stretch_end(played, device, next)
}
