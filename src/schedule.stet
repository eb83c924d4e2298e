// The parts of a rule that go by the clock on the home's wall.
import time { TimeOfDay }
import zone { LocalTime }
import ./words { invalid }

pub type Weekday = mon | tue | wed | thu | fri | sat | sun

pub type Window = hours(from: TimeOfDay, until: TimeOfDay) | days(List<Weekday>)

pub fn Window.contains(self, local: LocalTime) -> Bool {
  match self {
    :hours(from, until) if from < until => from <= local.time and local.time < until
    :hours(from, until) => from <= local.time or local.time < until  // It spans midnight.
    :days(days) => days.any(day => Int(day) + 1 == local.date.weekday())
  }
}

pub fn parse_hours(first: Str, second: Str) -> Window {
  (from, until) = (parse_time_of_day(first), parse_time_of_day(second))
  if from == until { fail invalid("the two times have to differ") }
  :hours(from, until)
}

pub fn parse_days(names: [Str]) -> Window {
  :days(
    names.map(
      name => Weekday.from_name(name) else fail invalid("the days are mon tue wed thu fri sat sun")
    )
  )
}

pub fn parse_daily(word: Str) -> zone.Cron {
  at = parse_time_of_day(word)
  zone.parse_cron("{at.minute} {at.hour} * * *") catch _ { panic("any time of day is a schedule") }
}

fn parse_time_of_day(word: Str) -> TimeOfDay {
  if word.size == 5 and TimeOfDay.parse("{word}:00") is some(at) { return at }
  fail invalid("a time of day is from 00:00 to 23:59")
}
