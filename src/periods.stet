// Turns one device's values under two rule sets into the periods in which they differ.
import ./words { Value }

pub data Pair { current: Value, draft: Value }

// The device had these two values from `start` up to, but not including, `end`.
pub data Period { start: Moment, end: Moment, pair: Pair }

// The device's values have been `pair` ever since `since`. timeline.stet says what that means for a
// whole replay, and `Comparison` proves it.
pub type Tracker { pub readonly pair: Pair, pub readonly since: Moment }

pub fn Tracker.new(at: Moment, pair: Pair) -> Tracker { Tracker { pair, since: at } }

// Takes the values that the device has settled on at a moment, and returns any period that this
// ends.
pub fn Tracker.observe(edit self, at: Moment, pair: Pair) -> Period? {
  claim result == if pair == old @pair { none } else { (old self).period_until(at) }
  claim @pair == pair and @since == if pair == old @pair { old @since } else { at }

  if pair == @pair { return none }
  ended = @period_until(at)
  self = Tracker(at, pair)
  ended
}

pub fn Tracker.period_until(self, end: Moment) -> Period? {
  // Every difference that lasts for any time at all is reported, and nothing else is.
  claim (result is not none) == (@pair.current != @pair.draft and @since < end)
  claim if result is some(period) {
    period.start == @since and period.end == end and period.pair == @pair
  }

  if @pair.current == @pair.draft or @since >= end { return none }
  Period { start: @since, end, pair: @pair }
}
