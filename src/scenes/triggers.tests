// When rules are set off: by a change, by the clock, or once a test has lasted.
import server/scenarios
import ../main { with_server }
import ../model { stamp }
import ../words { parse_time }
import ./client { ask, of_kind, upload_history, upload_rules }
import ./samples { half_hourly, in_full, lines_of, upload_evening, upload_october }

with scenarios

test "a device or zone line also counts for the rules above it" {
  with_server(() => {
    upload_evening()
    upload_rules("idle", "device lamp off")
    upload_rules(
      "late",
      """
        device lamp off; rule a; when fan is on; set lamp on
        device fan off; rule b; when time is 19:00; set fan on
        zone Europe/Berlin
        """,
    )
    expect ask("REPLAY evening idle late") == lines_of("""
      BEGIN 17:00 23:00; DIFF fan 18:00 23:00 current=off draft=on ongoing;
      DIFF lamp 18:00 23:00 current=off draft=on ongoing; OK
      """)
  })
}

// ## when every

test "a rule that repeats on purpose is no loop, and why shows its trigger" {
  with_server(() => {
    upload_october()
    upload_rules("timed", half_hourly)
    expect of_kind("LOOP", ask("REPLAY oct idle timed")) == []
    expect of_kind("DIFF", ask("REPLAY oct idle timed")) == List.filled_by(1_200, n => {
      from = parse_time("2026-10-01T00:00:00Z") + 30m * n
      "pump {stamp(from)} {stamp(from + 10m)} current=off draft=on"
    })

    expect ask("WHY oct timed pump 2026-10-20T12:05:00Z") == [
      "STATE pump on since 2026-10-20T12:00:00Z",
      "CAUSE 2026-10-20T12:00:00Z rule run: set pump on",
      "CAUSE 2026-10-20T12:00:00Z rule run: if season is winter (winter since 2026-10-01T00:00:00Z)",
      "CAUSE 2026-10-20T12:00:00Z rule run: when every 30m",
      "WAITING 2026-10-20T12:00:00Z rule run: wait 10m",
      "OK",
    ]
  })
}

test "an interval ignores the zone and the history's start, and takes its turn with other triggers" {
  (draft, from, until) = each(
    (
      "zone Asia/Kolkata; device pump off; rule run; when every 1h30m; set pump on; wait 10m; set pump off",
      "01:30",
      "01:40",
    ),
    (
      "device pump off; rule a; when every 1h; set pump on; rule b; when time is 02:00; set pump off",
      "01:00",
      "02:00",
    ),
  )

  with_server(() => {
    upload_history("night", "2026-10-01T00:10:00Z 2026-10-01T03:00:00Z")
    upload_rules("idle", "device pump off")
    upload_rules("draft", draft)
    expect of_kind("DIFF", ask("REPLAY night idle draft"))
      == ["pump 2026-10-01T{from}:00Z 2026-10-01T{until}:00Z current=off draft=on"]
  })
}

// ## for

fn upload_hall() {
  readings = lines_of("""
    18:00 motion on; 18:01 motion off; 18:03 motion on; 18:04 motion off; 18:06 motion off;
    18:30 motion on; 18:31 motion off; 18:36 motion on; 19:57 motion off;
    18:00 lux 50; 18:10 lux 25; 18:15 lux 20; 18:40 lux 40; 19:00 lux 10; 19:05 lux unavailable;
    19:06 lux 10
    """)
  upload_history("hall", in_full("18:00 20:00"), readings.join(";"))
  (light, pulse) = ("rule on; when motion is on; set lamp on", "set lamp on; wait 1m; set lamp off")
  for (name, text) in [
    ("idle", ""),
    ("quiet", "{light}; rule off; when motion is off for 5m; set lamp off"),
    ("dusk", "rule dusk; when lux < 30 for 10m; {pulse}"),
    ("capped", "{light}; rule cap; when lamp is on for 20m; set lamp off"),
    ("wake", "rule wake; when lamp is off for 10m; set lamp on"),
    (
      "blink",
      "rule blink; when motion is off for 3m; when motion is off for 20m; if lux < 30; {pulse}",
    ),
  ] {
    upload_rules(name, "device lamp off; {text}")
  }
}

fn upload_with(line: Str) -> List<Text> {
  ask("RULES r; device lamp off; rule r; when door changes; {line}; set lamp on; END")
}

test "a trigger with for fires when its test has lasted" {
  lit = "current=off draft=on"
  (draft, differences) = each(
    ("quiet", "DIFF lamp 18:00 18:09 {lit}; DIFF lamp 18:30 20:00 {lit} ongoing;"),
    ("dusk", "DIFF lamp 18:20 18:21 {lit}; DIFF lamp 19:16 19:17 {lit};"),
    ("capped", "DIFF lamp 18:00 18:20 {lit}; DIFF lamp 18:30 18:50 {lit};"),
    ("wake", ""),
    ("blink", "DIFF lamp 18:24 18:25 {lit}; DIFF lamp 18:34 18:35 {lit};"),
  )

  with_server(() => {
    upload_hall()
    expect ask("REPLAY hall idle {draft}") == lines_of("BEGIN 18:00 20:00; {differences} OK")
  })
}

test "totals count what a timer did" {
  with_server(() => {
    upload_hall()
    expect ask("TOTALS hall idle quiet").last_items(3)
      == lines_of("CHANGES lamp current=0 draft=3; APART lamp 1h39m; OK")
  })
}

test "why shows when a timer fired and what started it, and the timers that are running" {
  (question, answer) = each(
    (
      "quiet lamp 18:20",
      """
        STATE lamp off since 18:09; CAUSE 18:09 rule off: set lamp off;
        CAUSE 18:09 rule off: when motion is off for 5m; CAUSE 18:04 sensor motion: read off; OK
        """,
    ),
    (
      "quiet lamp 18:08",
      """
        STATE lamp on since 18:00; CAUSE 18:00 rule on: set lamp on;
        CAUSE 18:00 rule on: when motion is on; CAUSE 18:00 sensor motion: read on;
        WAITING 18:04 rule off: when motion is off for 5m; OK
        """,
    ),
    (
      "dusk lamp 18:20",
      """
        STATE lamp on since 18:20; CAUSE 18:20 rule dusk: set lamp on;
        CAUSE 18:20 rule dusk: when lux < 30 for 10m; CAUSE 18:10 sensor lux: read 25;
        WAITING 18:20 rule dusk: wait 1m; OK
        """,
    ),
    (
      "blink lamp 18:05",
      """
        STATE lamp off since 18:00; CAUSE 18:00 device lamp: started as off;
        WAITING 18:04 rule blink: when motion is off for 3m;
        WAITING 18:04 rule blink: when motion is off for 20m; OK
        """,
    ),
  )

  with_server(() => {
    upload_hall()
    expect ask(in_full("WHY hall {question}")) == lines_of(answer)
  })
}

test "an upload with a misplaced for is invalid, but one with for as a name or a value isn't" {
  with_server(() => {
    for line in [
      "when motion changes for 5m",
      "when time is 07:00 for 5m",
      "when every 30m for 5m",
      "if motion is off for 5m",
      "when motion is off for",
      "when motion is off for 0s",
      "when motion is off for soon",
      "when motion is off for 5m for 5m",
    ] {
      expect upload_with(line)[0].starts_with("ERR invalid line 4: ")
    }

    for line in ["when mode is for", "when for is not for", "when for is not for for 1h30m"] {
      expect upload_with(line) == ["OK devices=1 rules=1"]
    }
  })
}
