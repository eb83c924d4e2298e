// What a home's sensors read over a period of time.
import server/store
import ./words { format_time, invalid, Value }

const max_readings = 1_000_000

pub data Reading { at: Moment, sensor: Text, value: Value }

// The period includes `start`, but not `end`.
pub type History {
  pub readonly start: Moment,
  pub readonly end: Moment,
  pub readonly readings: List<Reading>,
}
  claim @start < @end
  claim every reading in @readings { @start <= reading.at < @end }
  claim every i in 1..@readings.size { @readings[i - 1].at <= @readings[i].at }

pub History is store.Row

pub spec fn is_valid(start: Moment, end: Moment, readings: [Reading]) -> Bool {
  start < end and every a in readings {
    start <= a.at < end and every b in readings {
      if a.at == b.at and a.sensor == b.sensor { a.value == b.value }
    }
  }
}

pub spec fn has_same_readings(a: [Reading], b: [Reading]) -> Bool {
  (every reading in a { b.has(reading) }) and every reading in b { a.has(reading) }
}

// Returns each reading once.
pub spec fn different(readings: [Reading]) -> [Reading] {
  claim has_same_readings(result, readings) and result.all_distinct(reading => reading)

  last = readings.last() else return []
  earlier = different(readings[..readings.size - 1])
  if earlier.has(last) { earlier } else { earlier + [last] }
}

pub spec fn comes_before(a: Reading, b: Reading) -> Bool {
  a.at < b.at or (a.at == b.at and a.sensor < b.sensor)
}

// Puts the readings in order of time and then of sensor, so that the order they came in can't
// affect a replay.
pub fn History.new(
  start: Moment,
  end: Moment,
  take readings: List<Reading>,
  limit: Size = max_readings,
) -> History {
  claim succeeds == (is_valid(start, end, old readings) and different(old readings).size <= limit)
  claim if succeeds { result.start == start and result.end == end }

  // Every reading is kept, and none is made up.
  claim if succeeds { has_same_readings(result.readings, old readings) }
  claim if succeeds {
    result.readings.strictly_sorted((a, b) => comes_before(a, b))
  }

  if start >= end { fail invalid("a history has to start before it ends") }

  readings.sort_by(reading => (reading.at, reading.sensor[..]))
  readings.dedup()
  for index, reading in readings {
    Reading { at, sensor, .. } = reading
    if not start <= at < end {
      fail invalid("the reading of {sensor} at {format_time(at)} is outside the history's period")
    }

    if index > 0 and readings[index - 1].at == at and readings[index - 1].sensor == sensor {
      fail invalid("{sensor} has two different readings at {format_time(at)}")
    }
  }

  prove readings.strictly_sorted((a, b) => comes_before(a, b))
  prove is_valid(start, end, readings)
  prove has_same_readings(readings, old readings)
  proof are_as_many(readings, different(old readings))
  if readings.size > limit { fail invalid("a history has at most {limit} readings") }
  History { start, end, readings }
}

proof fn are_as_many(a: [Reading], b: [Reading]) {
  require has_same_readings(a, b)
  require a.all_distinct(reading => reading), b.all_distinct(reading => reading)
  claim a.size == b.size

  pigeonhole(a, reading => reading, b)
  pigeonhole(b, reading => reading, a)
}

// However its readings are shuffled or repeated, an upload makes the same history.
pub proof fn order_is_ignored(start: Moment, end: Moment, a: List<Reading>, b: List<Reading>) {
  require has_same_readings(a, b)

  claim is_valid(start, end, a) == is_valid(start, end, b)
    and different(a).size == different(b).size
  claim if History(start, end, a) returns first and History(start, end, b) returns second {
    identical(first, second)
  }

  are_as_many(different(a), different(b))
  if History(start, end, a) returns first and History(start, end, b) returns second {
    same_members_sorted(first.readings, second.readings, (x, y) => comes_before(x, y))
  }
}

// Reads lines such as `2026-12-01T18:30:00Z hall.motion on`.
pub fn parse(start: Moment, end: Moment, text: Str, limit: Size = max_readings) -> History {
  var readings = List<Reading>()
  words.for_each_line(text, line => {
    [at, sensor, value] = line else fail invalid("a reading is TIME SENSOR VALUE")
    readings.push(Reading {
      at: words.parse_time(at),
      sensor: words.parse_name(sensor),
      value: words.parse_value(value),
    })
  })

  History(start, end, readings, limit)
}
