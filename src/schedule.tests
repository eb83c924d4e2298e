import ./helpers { rules_of }
import ./history { History }
import ./playback { Playback }
import ./words { format_time, parse_time }

fn is_within(window: Window, at: Str) -> Bool {
  window.contains(zone.Zone.new_utc().to_local(parse_time("2026-12-{at}Z")))
}

test "hours include their start but not their end, and may span midnight" {
  (at, is_night) = each(
    ("01T21:59:59.999999", false),
    ("01T22:00:00", true),
    ("02T00:00:00", true),
    ("02T05:59:59.999999", true),
    ("02T06:00:00", false),
  )
  expect is_within(parse_hours("22:00", "06:00"), at) == is_night
  expect is_within(parse_hours("06:00", "22:00"), at) == not is_night
}

test "a weekend is from Saturday to Sunday" {
  weekend = parse_days(["sat", "sun"])
  expect ["04", "05", "06", "07"].map(day => is_within(weekend, "{day}T12:00:00"))
    == [false, true, true, false]
}

// Returns the moments at which a rule that begins with `opening` gets to its action.
fn runs_in_berlin(opening: Str, start: Str, end: Str) -> List<Text> {
  quiet = Frozen.of(History(parse_time(start), parse_time(end), []))
  var playback = Playback(
    quiet,
    rules_of(
      "zone Europe/Berlin; device bell 0; rule r; {opening}; set bell 1; wait 1s; set bell 0"
    ),
  )
  var moments = List<Text>()
  while playback.next_moment() < quiet.end {
    _ = playback.step()
    if playback.home.statuses.get("bell")?.value == :number(1) {
      moments.push(format_time(playback.home.now))
    }
  }

  moments
}

test "a clock trigger fires at a history's start, but not at its end" {
  expect runs_in_berlin("when time is 01:00", "2026-12-01T00:00:00Z", "2026-12-02T00:00:00Z")
    == ["2026-12-01T00:00:00Z"]
  expect runs_in_berlin("when time is 01:00", "2026-12-01T00:00:00.000001Z", "2026-12-02T00:00:00Z")
    == []
}

test "a clock trigger fires once on a day when the clocks change" {
  expect runs_in_berlin("when time is 02:30", "2026-03-28T00:00:00Z", "2026-03-31T00:00:00Z")
    == ["2026-03-28T01:30:00Z", "2026-03-29T01:00:00Z", "2026-03-30T00:30:00Z"]
  expect runs_in_berlin("when time is 02:30", "2026-10-25T00:00:00Z", "2026-10-27T00:00:00Z")
    == ["2026-10-25T00:30:00Z", "2026-10-26T01:30:00Z"]
}

test "conditions go by the home's clock and calendar" {
  opening = "when time is 00:30; if day is sat; if time between 00:00 and 01:00"
  expect runs_in_berlin(opening, "2026-12-01T00:00:00Z", "2026-12-08T00:00:00Z")
    == ["2026-12-04T23:30:00Z"]
}

test "the clock works at both ends of the calendar" {
  expect runs_in_berlin("when time is 12:00", "0000-01-01T00:00:00Z", "0000-01-02T00:00:00Z").size
    == 1
  expect runs_in_berlin("when time is 12:00", "9999-12-31T00:00:00Z", "9999-12-31T23:59:59Z")
    == ["9999-12-31T11:00:00Z"]
}

test "an interval is counted from midnight UTC, whenever the history starts and whatever the clocks do" {
  // The clocks go forward and back on the first two of these days.
  day = each("2026-03-29", "2026-10-25", "1969-12-31", "0000-01-01", "9999-12-30")
  midnight = parse_time("{day}T00:00:00Z")
  start = midnight + each(0s, 1us, 10m)
  for minutes in 1..=1_440 {
    if 1_440 % minutes != 0 { continue }
    times = List.filled_by(1_440 / minutes, n => midnight + 1m * minutes * n)
    expect runs_in_berlin("when every {minutes}m", format_time(start), format_time(midnight + 24h))
      == times.filter(at => at >= start).map(format_time)
  }
}

test "a rule runs once at a moment that several of its clock triggers share" {
  opening = "when every 12h; when every 8h; when time is 09:00; when time is 10:00"
  expect runs_in_berlin(opening, "2026-12-01T00:00:00Z", "2026-12-02T00:00:00Z")
    == ["00", "08", "09", "12", "16"].map(hour => "2026-12-01T{hour}:00:00Z")
}
