fn problem_with(text: Str) -> Text {
  _ = parse(text.replace(";", "\n")) catch e { return e.problem }
  "none"
}

test "a rule has triggers and then steps" {
  parsed = parse("""
    device lamp off
    rule hall  # a comment
      when motion is on
      when door changes
      if lux   <= 30.5
      wait 1m30s
      set lamp 80
    """)
  expect parsed.devices.get("lamp") == :word("off")
  expect parsed.sensors.keys() == ["motion", "door", "lux"]
  expect parsed.triggers.keys() == ["motion", "door"]
  expect parsed.rules[0].steps.map(step => step.action)
    == [:check("lux", :at_most(30.5)), :wait(90s), :set("lamp", :number(80))]
  expect parsed.rules[0].steps[0].text.value == "if lux <= 30.5"
}

test "a mistake is refused with its line" {
  (text, problem) = each(
    ("when a changes", "line 1: a trigger goes at the start of a rule"),
    ("when every 1h", "line 1: a trigger goes at the start of a rule"),
    ("rule r;wait 1s", "line 2: a step goes in a rule, after its triggers"),
    (
      "rule r;when a changes;wait 1s;when b changes",
      "line 4: a trigger goes at the start of a rule",
    ),
    ("rule r;when a changes;set lamp on", "line 3: only a declared device can be set"),
    ("rule r;when a changes;wait 1s", "the rule r has to end by setting a device"),
    ("rule r;rule s", "line 2: the rule r has to end by setting a device"),
    ("rule r;when a < warm", "line 2: only a number can follow < <= > or >="),
    (
      "rule r;when a = 1",
      "line 2: expected is VALUE, is not VALUE, or one of < <= > >= and a number",
    ),
    ("zone Middle/Earth", "line 1: a zone has a name such as Europe/Berlin"),
    ("zone UTC;zone UTC", "line 2: there's already a zone"),
    ("rule r;when time is 24:00", "line 2: a time of day is from 00:00 to 23:59"),
    ("rule r;when day is mon", "line 2: a sensor or a device can't be called day"),
    ("rule r;when a changes;if day is Monday", "line 3: the days are mon tue wed thu fri sat sun"),
    (
      "rule r;when a changes;if time between 07:00 and 07:00",
      "line 3: the two times have to differ",
    ),
    ("device a 0;device a 1", "line 2: there's already a device called a"),
    ("device a 0;rule r;when b changes;set a 1;rule r", "line 5: there's already a rule called r"),
  )
  expect problem_with(text) == problem
}

test "a misplaced trigger that has another mistake is refused for just one of them" {
  misplaced = "a trigger goes at the start of a rule"
  (line, problem) = each(
    ("when every 7m", misplaced),
    ("when time is 24:00", misplaced),
    ("when day changes", misplaced),
    ("when day is mon", misplaced),
    ("when lux < dark for 5m", misplaced),
    ("when lux < 30 for soon", misplaced),
    ("when lux < dark", "only a number can follow < <= > or >="),
    ("when lux changes for 5m", only_after_a_test),
  )
  expect problem_with(line) == "line 1: {problem}"
}

test "a delay has to move time forward" {
  expect problem_with("rule r;when a changes;wait {each("0s", "-1s", "1ns", "soon")}")
    == "line 3: a delay is longer than zero, and looks like 500ms, 90s or 1h30m"
}

const bad_interval =
  "line 3: an interval is a whole number of minutes that divides 24h evenly, such as 30m"

fn problem_with_interval(interval: Str) -> Text {
  problem_with("device a 0; rule r; when every {interval}; set a 1")
}

test "an interval is a whole number of minutes that divides a day" {
  for interval in ["7m", "90s", "30s", "0m", "48h", "-30m", "1m1us", "9000y", "30", "soon"] {
    expect problem_with_interval(interval) == bad_interval
  }

  for interval in ["1m", "120s", "24h", "1d", "1.5h", "PT30M", "1m1ns"] {
    expect problem_with_interval(interval) == "none"
  }

  for minutes in 1..=2_880 {
    expect problem_with_interval("{minutes}m")
      == if 1_440 % minutes == 0 { "none" } else { bad_interval }
  }
}

test "a sensor or a device can be called every" {
  parsed = parse("device a 0\nrule r\nwhen every {each("changes", "is on", "< 30")}\nset a 1")
  expect parsed.sensors.keys() == ["every"] and parsed.triggers.keys() == ["every"]
  expect parsed.alarms.is_empty()

  timed = parse("device {each("every", "a")} 0\ndevice b 0\nrule r\nwhen every 1h\nset b 1")
  expect timed.alarms.size == 1 and timed.sensors.is_empty() and timed.triggers.is_empty()
}

test "a rule set may reach its limits, but not pass them" {
  many_rules =
    "device a 0;" + List.filled_by(200, n => "rule r{n};when b changes;set a 1;").join("")
  expect problem_with(many_rules) == "none"
  expect problem_with(many_rules + "rule more") == "line 602: a rule set has at most 200 rules"

  many_lines = List.filled_by(2_000, n => "device d{n} 0;").join("")
  expect problem_with(many_lines) == "none"
  expect problem_with(many_lines + "device more 0")
    == "line 2001: a rule set has at most 2000 lines"
}

const only_after_a_test = "for can only follow a test, such as lux < 30"
const bad_test = "expected is VALUE, is not VALUE, or one of < <= > >= and a number"
const bad_length = "a delay is longer than zero, and looks like 500ms, 90s or 1h30m"

test "for needs a when with a test before it, and one length after it" {
  (line, problem) = each(
    ("when motion changes for 5m", only_after_a_test),
    ("when time is 07:00 for 5m", only_after_a_test),
    ("when every 30m for 5m", only_after_a_test),
    ("when motion is for 5m", only_after_a_test),
    ("when motion for 5m", only_after_a_test),
    ("if motion is off for 5m", bad_test),
    ("when motion is off for", bad_test),
    ("when motion is off FOR 5m", bad_test),
    ("when motion is off for 1h 30m", bad_test),
    ("when motion is off for 5m for 5m", bad_test),
    ("when motion is off for 0s", bad_length),
    ("when motion is off for 1ns", bad_length),
    ("when motion is off for -5m", bad_length),
    ("when motion is off for soon", bad_length),
    ("when day is mon for 5m", "a sensor or a device can't be called day"),
  )
  expect problem_with("device a 0; rule r; when b changes; {line}; set a 1") == "line 4: {problem}"
}

test "for can still be a name or a value" {
  (line, name, wanted) = each(
    ("when mode is for", "mode", some(Test.equals(:word("for")))),
    ("when for is not for", "for", some(Test.differs_from(:word("for")))),
    ("when for changes", "for", none),
  )
  parsed = parse("device a 0\nrule r\n{line}\nset a 1")
  expect parsed.triggers[name].map(trigger => trigger.test) == [wanted]
  expect parsed.timed_triggers.is_empty()
}

test "any test can end with for and a length" {
  (line, name, wanted, length) = each(
    ("when lux < 30 for 10m", "lux", Test.below(30), 10m),
    ("when for is not for for 1h30m", "for", Test.differs_from(:word("for")), 90m),
    ("when every is for for 1us", "every", Test.equals(:word("for")), 1us),
    ("when mode is not for 5m", "mode", Test.equals(:word("not")), 5m),
  )
  parsed = parse("device a 0\nrule r\n{line}\nset a 1")
  expect parsed.timed_triggers.map(timed => (timed.line.name, timed.line.test, timed.length))
    == [(name, wanted, length)]
  expect parsed.sensors.keys() == [name] and parsed.triggers.is_empty()
}
