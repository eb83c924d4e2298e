// Adds up what one device did under each rule set.
import ./measures { Measure }
import ./periods { Pair }
import ./words { Number, Value }

// `times` has only the values that were held for some time.
pub data Usage { times: Map<Value, Duration> = Map(), changes: Int = 0 }

fn Usage.hold(edit self, value: Value, length: Duration) {
  @times[value] = @time_with(value) + length
}

pub fn Usage.time_with(self, value: Value) -> Duration { @times.get(value) else 0s }

// Returns the average, weighted by time, or none if any of the values was a word.
pub fn Usage.mean(self) -> Number? {
  var weighted: i128 = 0, length = 0
  for value, time in @times {
    :number(number) = value else return none
    weighted += i128(number.units) * time.micros()
    length += time.micros()
  }

  Number.units(Int(try weighted.div_round(length, :half_up)))
}

// The time from `start` to `end` has been counted, and the device's values are now `pair`.
pub type Tally {
  pub readonly start: Moment,
  pub readonly end: Moment,
  pub readonly pair: Pair,
  pub readonly current: Usage = Usage {},
  pub readonly draft: Usage = Usage {},
  pub readonly apart: Duration = 0s,
}
  // On each side, the times add up to all that has been counted.
  claim @current.fills(@end - @start) and @draft.fills(@end - @start)
  claim 0s <= @apart <= @end - @start

spec fn Usage.fills(self, length: Duration) -> Bool {
  @times.values().sum(time => time.micros()) == length.micros()
    and every _, time in @times { 0s < time <= length }
}

// Returns the number of microseconds, or of changes.
pub spec fn Tally.amount(self, measure: Measure) -> Int {
  match measure {
    :held(side, value) =>
      (if side == :current { @current } else { @draft }).time_with(value).micros()
    :changed(side) => if side == :current { @current.changes } else { @draft.changes }
    :apart => @apart.micros()
  }
}

// `pair` is what the device had just before the moment `start`.
pub fn Tally.new(start: Moment, pair: Pair) -> Tally {
  claim result.start == start and result.end == start and result.pair == pair
  claim every measure: Measure { result.amount(measure) == 0 }

  Tally { start, end: start, pair }
}

pub fn Tally.count_until(edit self, end: Moment) {
  require end >= @end
  claim @start == old @start and @end == end and @pair == old @pair
  claim every measure: Measure {
    @amount(measure) == (old self).amount(measure) + measure.of_keeping(@pair, end - old @end)
  }

  length = end - @end
  if length == 0s { return }
  @current.hold(@pair.current, length)
  @draft.hold(@pair.draft, length)
  if @pair.current != @pair.draft { @apart += length }
  @end = end
}

// Takes the values that the device has settled on at a moment.
pub fn Tally.observe(edit self, at: Moment, pair: Pair) {
  require at >= @end
  claim @start == old @start and @end == at and @pair == pair
  claim every measure: Measure {
    @amount(measure)
      == (old self).amount(measure)
        + measure.of_keeping(old @pair, at - old @end)
        + measure.of_changing(old @pair, pair)
  }

  @count_until(at)
  if pair.current != @pair.current { @current.changes += 1 }
  if pair.draft != @pair.draft { @draft.changes += 1 }
  @pair = pair
}

// Returns the values that either side held: the numbers in ascending order, and then the words.
pub fn Tally.values(self) -> List<Value> {
  held = Set.of(@current.times.keys() + @draft.times.keys()).keys()
  numbers = held.filter_map(value => if value is :number(number) { number } else { none })
  names = held.filter_map(value => if value is :word(word) { Text(word) } else { none })
  numbers.sorted().map(number => Value.number(number))
    + names.sorted().map(word => Value.word(word))
}
