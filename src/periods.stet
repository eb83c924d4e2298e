// Turns one device's values under two rule sets into the periods in which they differ.
import ./words { Value }

pub data Pair { current: Value, draft: Value }

// The device had these two values from `start` up to, but not including, `end`.
pub data Period { start: Moment, end: Moment, pair: Pair }

data Sample { at: Moment, pair: Pair }

// The device's values have been `pair` ever since `since`.
pub type Tracker {
  pub readonly pair: Pair,
  pub readonly since: Moment,
  earlier: ProofOnly<List<Sample>>,  // all that was observed before the present stretch
  stretch: ProofOnly<List<Sample>>,
}
  // A stretch begins with a change of values, and has no other change in it.
  claim @stretch.size > 0 and @stretch[0].at == @since
  claim every sample in @stretch { sample.pair == @pair }
  claim if @earlier.last() is some(sample) { sample.pair != @pair }

pub fn Tracker.new(at: Moment, pair: Pair) -> Tracker {
  Tracker { pair, since: at, earlier: proof_only([]), stretch: proof_only([Sample { at, pair }]) }
}

// Takes the values that the device has settled on at a moment, and returns any period that this
// ends.
pub fn Tracker.observe(edit self, at: Moment, pair: Pair) -> Period? {
  claim @earlier + @stretch == old @earlier + old @stretch + [Sample { at, pair }]
  claim result == if pair == old @pair { none } else { (old self).period_until(at) }
  claim @pair == pair and @since == if pair == old @pair { old @since } else { at }

  if pair == @pair {
    @stretch = proof_only(@stretch + [Sample { at, pair }])
    return none
  }

  ended = @period_until(at)
  self = Tracker { ..Tracker(at, pair), earlier: proof_only(@earlier + @stretch) }
  ended
}

pub fn Tracker.period_until(self, end: Moment) -> Period? {
  // Every difference that lasts for any time at all is reported, and nothing else is.
  claim (result is not none) == (@pair.current != @pair.draft and @stretch[0].at < end)
  claim if result is some(period) {
    period.start == @stretch[0].at
      and period.end == end
      and every sample in @stretch { sample.pair == period.pair }
  }

  if @pair.current == @pair.draft or @since >= end { return none }
  Period { start: @since, end, pair: @pair }
}
