test "a number is the same however it's written" {
  expect parse_value(each("21", "21.0", "+21", "2.1e1")) == :number(21)
  expect "{parse_value("-0.50")}" == "-0.5"
  expect "{parse_value("100")}" == "100"
}

test "a bad number is neither rounded nor taken for a word" {
  expect parse_value(each("21.0000001", "21C", "1e99", "-", "", "o\u{1b}n")) fails Invalid { .. }
}

test "a number reads back as it's printed" (number: Number) {
  expect parse_value("{Value.number(number)}") == :number(number)
}

test "times are exact to the microsecond, and are printed in UTC" {
  expect format_time(parse_time("2026-12-01T19:30:00+01:00")) == "2026-12-01T18:30:00Z"
  expect format_time(parse_time("2026-12-01T18:30:00.000001000Z")) == "2026-12-01T18:30:00.000001Z"
  expect parse_time("2026-12-01T18:30:00.0000001Z") fails Invalid { .. }
  expect parse_time("2026-12-01T18:30:00") fails Invalid { .. }
}

test "a leap second is never moved to before it happened" {
  expect parse_time("2016-12-31T23:59:60.5Z") == parse_time("2017-01-01T00:00:00.5Z")
}

test "a name has up to 100 characters" {
  expect parse_name("a".repeat(100)).size == 100
  expect parse_name(each("a".repeat(101), "a/b", "é")) fails Invalid { .. }
}

test "a length has no zero parts or trailing zeros, and no unit but hours, minutes and seconds" {
  expect [0s, 1us, 10s, 1m, 288h, 1h + 250ms, 3h + 53m + 30s, 1h - 1us].map(format_length)
    == ["0s", "0.000001s", "10s", "1m", "288h", "1h0.25s", "3h53m30s", "59m59.999999s"]
}

test "a length reads back as it's printed" (micros: u32, scale: u16) {
  length = 1us * Int(micros) * Int(scale)
  expect time.parse_duration(format_length(length)) == length
}
