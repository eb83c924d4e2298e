// The options that narrow a replay to some devices or a window, and how a call is refused.
import server/scenarios
import ../main { with_server }
import ./client { ask, of_kind, upload_history, upload_rules }
import ./samples { evening, in_full, upload_evening }

with scenarios

test "a narrowed replay has the differences that share time with its window, whole" {
  with_server(() => {
    upload_evening()
    (from, to) = (evening("18:03:00"), evening("18:06:30"))
    expect ask("REPLAY evening today thrifty to={to} device=lamp from={from}") == [
      "BEGIN {from} {to}",
      "DIFF lamp 2026-12-01T18:02:40Z 2026-12-01T18:04:00Z current=on draft=off",
      "OK",
    ]

    request = "REPLAY evening today thrifty from=2026-12-01T18:04:00Z to=2026-12-01T20:00:00Z"
    begin = "BEGIN 2026-12-01T18:04:00Z 2026-12-01T20:00:00Z"
    lamp = "DIFF lamp 2026-12-01T18:06:30Z 2026-12-01T18:09:30Z current=on draft=off"
    heating = "DIFF heating 2026-12-01T19:06:30Z 2026-12-01T22:00:00Z current=20 draft=16"
    expect ask(request) == [begin, lamp, heating, "OK"]
    expect ask("{request} device=heating,heating") == [begin, heating, "OK"]
  })
}

test "a difference is followed to its true end, however long after the window that is" {
  with_server(() => {
    upload_history(
      "years",
      "2000-01-01T00:00:00Z 2020-01-01T00:00:00Z",
      "2019-01-01T00:00:00Z door open",
    )
    upload_rules("idle", "device fan off; device pump off")
    upload_rules(
      "busy",
      """
        device fan on; device pump on; device lamp off
        rule daily; when time is 18:00; set lamp on; wait 1h; set lamp off
        rule once; when door is open; set pump off
        """,
    )
    request = "years idle busy to=2000-01-01T00:00:00.000001Z"
    pump = "pump 2000-01-01T00:00:00Z 2019-01-01T00:00:00Z current=off draft=on"
    fan = "fan 2000-01-01T00:00:00Z 2020-01-01T00:00:00Z current=off draft=on ongoing"
    expect of_kind("DIFF", ask("REPLAY {request}")) == [pump, fan]
    expect of_kind("DIFF", ask("REPLAY {request} device=pump,lamp")) == [pump]
  })
}

test "a narrowed replay doesn't play the rest of a long history" {
  with_server(() => {
    upload_history("ages", "2000-01-01T00:00:00Z 9000-01-01T00:00:00Z")
    upload_rules("idle", "device fan off")
    upload_rules(
      "busy",
      "device fan on; device lamp off; rule r; when every 1m; set lamp on; wait 1s; set lamp off",
    )
    expect of_kind("DIFF", ask("REPLAY ages idle busy device=lamp to=2000-01-01T00:01:00Z"))
      == ["lamp 2000-01-01T00:00:00Z 2000-01-01T00:00:01Z current=off draft=on"]
  })
}

test "a bad option is refused, with no other line" {
  with_server(() => {
    upload_evening()
    for options in [
      "device=motion",
      "device=",
      "device=lamp,",
      "device=lamp device=heating",
      "by=week",
      "lamp",
      "from=18:00",
      "from=2026-12-01T23:00:00Z",
      "to=2026-12-01T23:00:01Z",
      "device",
      "=lamp",
      "DEVICE=lamp",
      "device=lamp,motion",
      "device=lamp device=lamp",
      "to=",
      "by=day by=day",
      "from=2026-12-01T16:59:59.999999Z",
      "to=2026-12-01T17:00:00Z",
      "from=2026-12-01T19:00:00Z to=2026-12-01T18:00:00Z",
      "from=2026-12-01T18:00:00.0000001Z",
      "to=2026-12-01T18:00:00Z to=2026-12-01T18:00:00Z",
    ] {
      for verb in ["REPLAY", "TOTALS"] {
        reply = ask("{verb} evening today thrifty {options}")
        expect reply.size == 1 and reply[0].starts_with("ERR invalid ")
      }
    }

    expect ask("REPLAY evening today thrifty by=day") == ["ERR invalid only TOTALS takes by=day"]
    expect ask("REPLAY evening today") == ["ERR invalid expected REPLAY history current draft"]
    expect ask("TOTALS evening today") == ["ERR invalid expected TOTALS history current draft"]
    expect ask("TOTALS evening today nothing") == ["ERR missing there's no rule set called nothing"]
  })
}

test "of several mistakes, an unreadable option is told, then a missing upload, a device and a time" {
  (request, refusal) = each(
    (
      "REPLAY gone today thrifty by=week",
      "invalid an option is device=name,name or from=time or to=time or by=day",
    ),
    ("REPLAY gone old new device=nope", "missing there's no history called gone"),
    ("TOTALS evening old new device=nope", "missing there's no rule set called old"),
    ("WHY evening today motion 23:00", "invalid those rules have no device called motion"),
    ("WHY evening today lamp 23:00", "invalid that time is outside the history's period"),
  )

  with_server(() => {
    upload_evening()
    expect ask(in_full(request)) == ["ERR {refusal}"]
  })
}
