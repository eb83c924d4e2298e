// The WARN lines that open a reply.
import server/scenarios
import ../main { with_server }
import ./client { ask, of_kind, upload_history, upload_rules }
import ./samples {
  december, hour, lines_of, period, plain, typo_warnings, upload_december, upload_evening,
  upload_home,
}

with scenarios

test "a replay names loops, unknown sensors and ignored readings" {
  with_server(() => {
    upload_home()
    upload_rules(
      "odd",
      "device motion 0; rule spin; when moton is on; when time is 07:00; when motion is 1; set motion 1; set motion 0",
    )
    expect ask("REPLAY day m5 none") == ["ERR missing there's no rule set called none"]
    expect ask("REPLAY day odd odd") == [
      "BEGIN {period}",
      "WARN the history has no readings of moton",
      "WARN motion is a device, so the rules that declare it ignore its readings",
      "LOOP current 2026-12-01T07:00:00Z spin",
      "LOOP draft 2026-12-01T07:00:00Z spin",
      "OK",
    ]
  })
}

test "totals warn as a replay does, even with no devices to report" {
  with_server(() => {
    upload_history("hour", hour)
    upload_rules("empty", "")
    upload_rules("two", "device fan off; device lamp off; rule r; when moton is on; set lamp on")
    expect ask("TOTALS hour empty empty") == ["BEGIN {hour}", "SPAN {hour}", "OK"]
    expect ask("TOTALS hour empty two device=fan") == [
      "BEGIN {hour}",
      "WARN the history has no readings of moton",
      "SPAN {hour}",
      "TIME fan off current=1h draft=1h",
      "CHANGES fan current=0 draft=0",
      "APART fan 0s",
      "OK",
    ]
  })
}

// ## Tests that no value passes

test "a mistyped test is warned of, but not by why" {
  with_server(() => {
    upload_december()
    expect ask("REPLAY dec idle typo") == ["BEGIN {december}"] + typo_warnings + ["OK"]
    expect ask("WHY dec typo lamp 2026-12-05T00:00:00Z") == [
      "STATE lamp off since 2026-12-01T00:00:00Z",
      "CAUSE 2026-12-01T00:00:00Z device lamp: started as off",
      "OK",
    ]
  })
}

test "tests are warned of last, the current side's first, and by the whole history" {
  with_server(() => {
    upload_december()
    upload_rules(
      "mixed",
      """
        device lamp off; device fan off
        rule a; when motion is on; when moton is on; if lux < 30; set lamp on
        rule b; when lamp is On; when lamp is not off; if fan is off; if lux > 50; set fan on
        """,
    )
    window = "2026-12-01T00:00:00Z 2026-12-02T00:00:00Z"
    expect ask("TOTALS dec mixed typo device=fan to=2026-12-02T00:00:00Z").first_items(8)
      == [
        "BEGIN {window}",
        "WARN the history has no readings of moton",
        "WARN no value passes current rule b: when lamp is On",
        "WARN no value passes current rule b: if lux > 50",
      ]
        + typo_warnings
        + ["SPAN {window}"]
  })
}

test "a name has a device's values on the side that declares it, and its readings on the other" {
  with_server(() => {
    upload_december()
    upload_rules("shadow", "device motion idle; rule m; when motion is on; set motion busy")
    upload_rules("plain", plain)
    expect of_kind("WARN", ask("REPLAY dec shadow plain")) == [
      "motion is a device, so the rules that declare it ignore its readings",
      "no value passes current rule m: when motion is on",
    ]
  })
}

test "each failing line is quoted in written order, and no line without a test is" {
  with_server(() => {
    upload_december()
    upload_rules(
      "odd",
      """
        device lamp off; device dial 5
        rule z; when   lux  >  050.0 for 1m  # too bright
          when motion is up; when lux is 21; when motion is up; when lux is 20.0
          when dial changes; when time is 07:00; when every 1h
          if day is mon; if time between 01:00 and 02:00; if dial is not 5; wait 1m; if dial < 5
          set dial 5.0
        rule a; when lamp is on; if lux <= 19.999999; if lux >= 50; set lamp on
        """,
    )
    expect of_kind("WARN", ask("REPLAY dec odd idle"))
      == [
        "z: when lux > 050.0 for 1m",
        "z: when motion is up",
        "z: when lux is 21",
        "z: when motion is up",
        "z: if dial is not 5",
        "z: if dial < 5",
        "a: if lux <= 19.999999",
      ].map(line => "no value passes current rule {line}")
  })
}

test "each test is judged by itself, even if its trigger can never fire" {
  with_server(() => {
    upload_evening()
    upload_rules("idle", "device lamp off")
    upload_rules(
      "Dead",
      """
        device lamp off; device fan off
        rule a; when fan is off; when motion is on for 1h; set lamp on
        rule b; when lamp is on; set lamp dim
        """,
    )
    expect ask("REPLAY evening idle Dead") == lines_of("BEGIN 17:00 23:00; OK")
  })
}
