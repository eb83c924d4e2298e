// Adds up what one device did under each rule set.
import ./periods { Pair }
import ./words { Number, Value }

// `times` has only the values that were held for some time.
pub data Usage { times: Map<Value, Duration> = Map(), changes: Int = 0 }

fn Usage.hold(edit self, value: Value, length: Duration) {
  @times[value] = @time_with(value) + length
}

pub fn Usage.time_with(self, value: Value) -> Duration { @times.get(value) else 0s }

// Returns the average, weighted by time, or none if any of the values was a word.
pub fn Usage.mean(self) -> Number? {
  var weighted: i128 = 0, length = 0
  for value, time in @times {
    :number(number) = value else return none
    weighted += i128(number.units) * time.micros()
    length += time.micros()
  }

  Number.units(Int(try weighted.div_round(length, :half_up)))
}

// The time from `start` to `end` has been counted, and the device's values are now `pair`.
pub type Tally {
  pub readonly start: Moment,
  pub readonly end: Moment,
  pub readonly pair: Pair,
  pub readonly current: Usage = Usage {},
  pub readonly draft: Usage = Usage {},
  pub readonly apart: Duration = 0s,
}

// `pair` is what the device had just before the moment `start`.
pub fn Tally.new(start: Moment, pair: Pair) -> Tally { Tally { start, end: start, pair } }

pub fn Tally.count_until(edit self, end: Moment) {
  require end >= @end

  length = end - @end
  if length == 0s { return }
  @current.hold(@pair.current, length)
  @draft.hold(@pair.draft, length)
  if @pair.current != @pair.draft { @apart += length }
  @end = end
}

// Takes the values that the device has settled on at a moment.
pub fn Tally.observe(edit self, at: Moment, pair: Pair) {
  require at >= @end

  @count_until(at)
  if pair.current != @pair.current { @current.changes += 1 }
  if pair.draft != @pair.draft { @draft.changes += 1 }
  @pair = pair
}

// Returns the values that either side held: the numbers in ascending order, and then the words.
pub fn Tally.values(self) -> List<Value> {
  held = Set.of(@current.times.keys() + @draft.times.keys()).keys()
  numbers = held.filter_map(value => if value is :number(number) { number } else { none })
  names = held.filter_map(value => if value is :word(word) { Text(word) } else { none })
  numbers.sorted().map(number => Value.number(number))
    + names.sorted().map(word => Value.word(word))
}
