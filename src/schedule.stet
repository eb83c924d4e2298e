// The parts of a rule that go by the clock.
import time { TimeOfDay }
import zone { Cron, LocalTime, Zone }
import ./words { invalid }

pub type Weekday = mon | tue | wed | thu | fri | sat | sun

pub type Window = hours(from: TimeOfDay, until: TimeOfDay) | days(List<Weekday>)

pub fn Window.contains(self, local: LocalTime) -> Bool {
  match self {
    :hours(from, until) if from < until => from <= local.time and local.time < until
    :hours(from, until) => from <= local.time or local.time < until  // It spans midnight.
    :days(days) => days.any(day => Int(day) + 1 == local.date.weekday())
  }
}

pub fn parse_hours(first: Str, second: Str) -> Window {
  (from, until) = (parse_time_of_day(first), parse_time_of_day(second))
  if from == until { fail invalid("the two times have to differ") }
  :hours(from, until)
}

pub fn parse_days(names: [Str]) -> Window {
  :days(
    names.map(
      name => Weekday.from_name(name) else fail invalid("the days are mon tue wed thu fri sat sun")
    )
  )
}

// A whole number of minutes that divides a day evenly.
pub type Interval = Duration
  where 1m <= it <= 24h and it.micros() % 1m.micros() == 0 and 24h.micros() % it.micros() == 0

// A daily time is on the home's wall clock, but intervals are counted from midnight UTC.
pub type Schedule = daily(Cron) | repeating(Interval)

// True at midnight UTC, and at each interval after.
spec fn is_on_beat(at: Moment, interval: Interval) -> Bool {
  at.micros().floor_mod(24h.micros()) % interval.micros() == 0
}

pub fn Schedule.next(self, local: Zone, after: Moment) -> Moment? {
  claim if result is some(next) { next > after }

  // An interval's next time is one of its own, and none of them is passed over.
  claim if self is :repeating(interval) {
    (if result is some(next) { next > after and is_on_beat(next, interval) }) and every at: Moment {
      if at > after and is_on_beat(at, interval) { result is some(next) and next <= at }
    }
  }

  match self {
    :daily(cron) => {
      next = try cron.next(local, after)
      if next <= after { panic("a schedule's next time is a later one") }
      next
    }
    :repeating(interval) => {
      step = interval.micros()
      multiple = (after.micros().floor_div(step) + 1) * step

      // An interval divides a day, so counting from 1970 is the same as counting from midnight.
      prove every at: Moment {
        is_on_beat(at, interval) == (at.micros().floor_mod(step) == 0)
      }

      prove every at: Moment {
        if at > after and at.micros().floor_mod(step) == 0 { at.micros() >= multiple }
      }

      Moment.checked_from_micros(multiple)
    }
  }
}

pub const midnight = parse_daily("00:00")

pub fn parse_daily(word: Str) -> Schedule {
  at = parse_time_of_day(word)
  cron = zone.parse_cron("{at.minute} {at.hour} * * *") catch _ {
    panic("any time of day is a schedule")
  }

  :daily(cron)
}

pub fn parse_repeating(word: Str) -> Schedule {
  if time.parse_duration(word) is some(length) and Interval.of(length) is some(interval) {
    return :repeating(interval)
  }

  fail invalid("an interval is a whole number of minutes that divides 24h evenly, such as 30m")
}

fn parse_time_of_day(word: Str) -> TimeOfDay {
  if word.size == 5 and TimeOfDay.parse("{word}:00") is some(at) { return at }
  fail invalid("a time of day is from 00:00 to 23:59")
}
