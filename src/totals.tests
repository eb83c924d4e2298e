import ./helpers { rules_of }
import ./history { History }
import ./scope { Options }
import ./words { format_time, parse_time }

// Returns the totals by day of a history with no readings, under the same rules on both sides.
fn quiet_days(rules_text: Str, start: Moment, end: Moment, from: Moment) -> Totals {
  (quiet, rule_set) = (Frozen.of(History(start, end, [])), rules_of(rules_text))
  Totals(
    Comparison(quiet, rule_set, rule_set),
    Scope(Options { from, by_day: true }, quiet, rule_set, rule_set),
  )
}

fn spans_of(take totals: Totals) -> List<Span> {
  var spans = List<Span>()
  while not totals.advance(1_000, edit spans) {}
  spans
}

test "a day begins just when a rule for midnight fires, wherever the window starts" {
  (place, first_day, midnights) = each(
    // Midnight is skipped.
    ("America/Santiago", "2026-09-05", ["09-05T04:00", "09-06T04:00", "09-07T03:00"]),
    // Midnight comes twice.
    ("America/Havana", "2025-11-01", ["11-01T04:00", "11-02T04:00", "11-03T05:00"]),
    // The clocks go back to the day before, a minute after midnight.
    ("America/St_Johns", "2006-10-28", ["10-28T02:30", "10-29T02:30", "10-30T03:30"]),
    // The 30th is left out.
    ("Pacific/Apia", "2011-12-29", ["12-29T10:00", "12-30T10:00", "12-31T10:00"]),
  )

  rules_text =
    "zone {place}; device bell 0; rule r; when time is 00:00; set bell 1; wait 1us; set bell 0"
  rings = midnights.map(time => parse_time("{first_day.first_bytes(4)}-{time}:00Z"))
  start = parse_time("{first_day}T00:00:00Z")
  end = start + 72h
  for from in [0s, 1us, -1us, 30m, 1h, 90m].map(offset => rings[1] + offset) + [start] {
    spans = spans_of(quiet_days(rules_text, start, end, from))
    later = rings.filter(ring => ring > from)
    expect spans.map(span => span.start) == [from] + later
    expect spans.map(span => span.end) == later + [end]
    for span in spans {
      rung = span.tallies["bell"].current.time_with(:number(1))
      expect rung == if rings.has(span.start) { 1us } else { 0s }
    }
  }
}

test "days work at both ends of the calendar" {
  (start, end, midnight) = each(
    ("0000-01-01T00:00:00Z", "0000-01-02T00:00:00Z", "0000-01-01T05:00:00Z"),
    ("9999-12-31T00:00:00Z", "9999-12-31T23:59:59.999999Z", "9999-12-31T05:00:00Z"),
  )
  days = quiet_days("zone Etc/GMT+5", parse_time(start), parse_time(end), parse_time(start))
  expect spans_of(days).map(span => format_time(span.end)) == [midnight, end]
}

test "days in which nothing happens are still sent a few at a time" {
  start = parse_time("2000-01-01T00:00:00Z")
  var days = quiet_days("device lamp off", start, parse_time("9000-01-01T00:00:00Z"), start)
  var spans = List<Span>()
  expect not days.advance(1_000, edit spans)
  expect spans.size == 50 and days.next_moment() == start + 24h * 51
}
