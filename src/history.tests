import ./words { Invalid, parse_time }

fn parse_day(text: Str) -> History {
  parse(parse_time("2026-12-01T00:00:00Z"), parse_time("2026-12-02T00:00:00Z"), text)
}

fn problem_with(text: Str) -> Text {
  _ = parse_day(text) catch e { return e.problem }
  "none"
}

test "readings are sorted by time and sensor, and a repeated line counts once" {
  day = parse_day("""
    2026-12-01T09:00:00Z lux 5  # a comment

    2026-12-01T09:00:00Z door open
    2026-12-01T10:00:00+01:00 lux 5.0
    2026-12-01T00:00:00Z motion on
    """)
  expect day.readings.map(reading => reading.sensor) == ["motion", "door", "lux"]
}

test "a bad history is refused with the reason" {
  expect problem_with("\nlux 5") == "line 2: a reading is TIME SENSOR VALUE"
  expect problem_with("2026-12-02T00:00:00Z lux 5")
    == "the reading of lux at 2026-12-02T00:00:00Z is outside the history's period"
  expect problem_with("2026-12-01T09:00:00Z lux 5\n2026-12-01T09:00:00Z lux 6")
    == "lux has two different readings at 2026-12-01T09:00:00Z"
  expect History(Moment.epoch(), Moment.epoch(), []) fails Invalid { .. }
}

type Few = Int where 0 <= it < 4

test "the order of an upload makes no difference" (rows: List<(Few, Few, Bool, u8)>) {
  [first, second] = [rows, rows.sorted_by(row => row.3)].map(order => {
    readings = order.map(((at, sensor, is_on, _)) => Reading {
      at: Moment.from_seconds(at),
      sensor: "s{sensor}",
      value: :word("{is_on}"),
    })

    some(History(Moment.epoch(), Moment.from_seconds(4), readings).readings) catch _ { none }
  }) else panic("there are two orders")

  expect first == second
}

// One of eight readings, and one of four ways to spell it.
data Line { hour: Few, is_lux: Bool, spelling: Few }

fn Line.text(self) -> Text {
  time = [
    "2026-12-01T0{@hour}:00:00Z",
    "2026-12-01T0{@hour}:00:00.000Z",
    "2026-12-01T0{@hour + 1}:00:00+01:00",
    "2026-11-30T1{@hour}:00:00-14:00",
  ][@spelling]
  "{time} {if @is_lux { "lux" } else { "door" }} {["1", "1.0", "01", "1.000000"][@spelling]}\n"
}

test "the limit is on different readings, however often and in whatever way each is written" (
  lines: List<Line>,
) {
  different = Set.of(lines.map(line => (line.hour, line.is_lux))).keys()
  once =
    parse_day(different.map(((hour, is_lux)) => Line { hour, is_lux, spelling: 0 }.text()).join(""))
  expect once.readings.size == different.size

  text = lines.map(Line.text).join("")
  for limit in 0..=8 {
    if different.size <= limit {
      expect parse(once.start, once.end, text, limit).readings == once.readings
    } else {
      expect parse(once.start, once.end, text, limit) fails Invalid { .. }
    }
  }
}
