import ./words { parse_value }

fn pair_of(text: Str) -> Pair {
  (current, draft) = text.cut('/')
  Pair { current: parse_value(current), draft: parse_value(draft else current) }
}

// Each stretch has its values, as `current/draft` or one for both, and how long they were held.
fn tally_of(stretches: [(Str, Duration)]) -> Tally {
  var tally = Tally(Moment.epoch(), pair_of(stretches[0].0))
  for (values, length) in stretches {
    tally.observe(tally.end, pair_of(values))
    tally.count_until(tally.end + length)
  }

  tally
}

fn mean_of(stretches: [(Str, Duration)]) -> Text {
  "{Value.number(tally_of(stretches).current.mean() else return "none")}"
}

test "each side has its own times and changes" {
  tally = tally_of([("off", 1h), ("on/off", 2m), ("on/dim", 1us), ("off", 5s)])
  (on, off) = (parse_value("on"), parse_value("off"))
  expect tally.current.time_with(on) == 2m + 1us and tally.current.time_with(off) == 1h + 5s
  expect tally.draft.time_with(on) == 0s and tally.draft.time_with(off) == 1h + 2m + 5s
  expect (tally.current.changes, tally.draft.changes, tally.apart) == (2, 2, 2m + 1us)
}

test "a value that's left at once is a change, but was never held" {
  tally = tally_of([("off", 0s), ("3", 1h)])
  expect tally.values() == [parse_value("3")] and tally.current.changes == 1
  expect tally.current.mean() == Number.read("3")
}

test "numbers come first, by size, and then words, as names are ordered" {
  tally = tally_of([("on/10", 1s), ("9/On", 1s), ("-2/a", 1s), ("-10/9", 1s), ("a-b/B", 1s)])
  expect tally.values().map(value => "{value}")
    == ["-10", "-2", "9", "10", "B", "On", "a", "a-b", "on"]
}

test "a mean is weighted by time, and its halves go away from zero" {
  expect mean_of([("16", 1h), ("20", 5h)]) == "19.333333"
  expect mean_of([("0", 1s), ("0.000001", 1s)]) == "0.000001"
  expect mean_of([("0", 1s), ("-0.000001", 1s)]) == "-0.000001"
  expect mean_of([("0.000002", 1s), ("0.000003", 1s)]) == "0.000003"
  expect mean_of([("0", 1s + 1us), ("-0.000001", 1s)]) == "0"
  expect mean_of([("1", 1h), ("off", 1us)]) == "none"
}

test "a mean is exact for the furthest values over the longest history" {
  (largest, ages) = ("9223372036854.775807", 24h * 366 * 5_000)
  expect mean_of([(largest, ages), (largest, ages)]) == largest
  expect mean_of([("-{largest}", ages), ("-{largest}", ages)]) == "-{largest}"
  expect mean_of([(largest, ages), ("-{largest}", ages - 1us)]) == "0.000029"
}
