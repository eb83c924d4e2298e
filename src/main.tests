// These tests run the real main on a simulated network, disk and clock.
import server/scenarios {
  checkpoint, kill, power_loss, send_sigterm, start, wait, write_bytes, write_bytes_until,
}
import ./scenes/client { ask, of_kind, send, upload_history, upload_rules }
import ./scenes/samples { days_in_years, evening, upload_evening, upload_years }

with scenarios

pub fn with_server(scenario: fn()) { scenarios.run(main, settings: ["--port", "8090"], scenario) }

pub type Shutdown = sigterm | kill | power_loss

pub fn restart(shutdown: Shutdown) {
  match shutdown {
    :sigterm => send_sigterm()
    :kill => kill()
    :power_loss => power_loss()
  }

  start([])
}

// ## Narrowing a replay

test "a narrowed replay has the differences that share time with its window, whole" {
  with_server(() => {
    upload_evening()
    (from, to) = (evening("18:03:00"), evening("18:06:30"))
    expect ask("REPLAY evening today thrifty to={to} device=lamp from={from}") == [
      "BEGIN {from} {to}",
      "DIFF lamp 2026-12-01T18:02:40Z 2026-12-01T18:04:00Z current=on draft=off",
      "OK",
    ]

    request = "REPLAY evening today thrifty from=2026-12-01T18:04:00Z to=2026-12-01T20:00:00Z"
    begin = "BEGIN 2026-12-01T18:04:00Z 2026-12-01T20:00:00Z"
    lamp = "DIFF lamp 2026-12-01T18:06:30Z 2026-12-01T18:09:30Z current=on draft=off"
    heating = "DIFF heating 2026-12-01T19:06:30Z 2026-12-01T22:00:00Z current=20 draft=16"
    expect ask(request) == [begin, lamp, heating, "OK"]
    expect ask("{request} device=heating,heating") == [begin, heating, "OK"]
  })
}

test "a difference is followed to its true end, however long after the window that is" {
  with_server(() => {
    upload_history(
      "years",
      "2000-01-01T00:00:00Z 2020-01-01T00:00:00Z",
      "2019-01-01T00:00:00Z door open",
    )
    upload_rules("idle", "device fan off; device pump off")
    upload_rules(
      "busy",
      """
        device fan on; device pump on; device lamp off
        rule daily; when time is 18:00; set lamp on; wait 1h; set lamp off
        rule once; when door is open; set pump off
        """,
    )
    request = "years idle busy to=2000-01-01T00:00:00.000001Z"
    pump = "pump 2000-01-01T00:00:00Z 2019-01-01T00:00:00Z current=off draft=on"
    fan = "fan 2000-01-01T00:00:00Z 2020-01-01T00:00:00Z current=off draft=on ongoing"
    expect of_kind("DIFF", ask("REPLAY {request}")) == [pump, fan]
    expect of_kind("DIFF", ask("REPLAY {request} device=pump,lamp")) == [pump]
  })
}

test "a narrowed replay doesn't play the rest of a long history" {
  with_server(() => {
    upload_history("ages", "2000-01-01T00:00:00Z 9000-01-01T00:00:00Z")
    upload_rules("idle", "device fan off")
    upload_rules(
      "busy",
      "device fan on; device lamp off; rule r; when every 1m; set lamp on; wait 1s; set lamp off",
    )
    expect of_kind("DIFF", ask("REPLAY ages idle busy device=lamp to=2000-01-01T00:01:00Z"))
      == ["lamp 2000-01-01T00:00:00Z 2000-01-01T00:00:01Z current=off draft=on"]
  })
}

test "a bad option is refused, with no other line" {
  with_server(() => {
    upload_evening()
    for options in [
      "device=motion",
      "device=",
      "device=lamp,",
      "device=lamp device=heating",
      "by=week",
      "lamp",
      "from=18:00",
      "from=2026-12-01T23:00:00Z",
      "to=2026-12-01T23:00:01Z",
      "device",
      "=lamp",
      "DEVICE=lamp",
      "device=lamp,motion",
      "device=lamp device=lamp",
      "to=",
      "by=day by=day",
      "from=2026-12-01T16:59:59.999999Z",
      "to=2026-12-01T17:00:00Z",
      "from=2026-12-01T19:00:00Z to=2026-12-01T18:00:00Z",
      "from=2026-12-01T18:00:00.0000001Z",
      "to=2026-12-01T18:00:00Z to=2026-12-01T18:00:00Z",
    ] {
      for verb in ["REPLAY", "TOTALS"] {
        reply = ask("{verb} evening today thrifty {options}")
        expect reply.size == 1 and reply[0].starts_with("ERR invalid ")
      }
    }

    expect ask("REPLAY evening today thrifty by=day") == ["ERR invalid only TOTALS takes by=day"]
    expect ask("REPLAY evening today") == ["ERR invalid expected REPLAY history current draft"]
    expect ask("TOTALS evening today") == ["ERR invalid expected TOTALS history current draft"]
    expect ask("TOTALS evening today nothing") == ["ERR missing there's no rule set called nothing"]
  })
}

// ## Connections

test "a line that isn't a request closes the connection, and the lines after it aren't run" {
  with_server(() => {
    reply = write_bytes("stranger", "HELLO\na LIST\n", 1s)
    expect reply.bytes() == "* BYE a request is a tag and then a command\n"
    expect reply.is_closed()
    expect send("talker", "a".repeat(1_025)) == "* BYE that line or upload is too long"
  })
}

test "commands and END can be in either case, but names can't" {
  with_server(() => {
    expect send("client", "\r\na rules Day\r\ndevice lamp off\r\n end \r")
      == "a OK devices=1 rules=0"
    expect ask("delete rules day") == ["ERR missing there's no rule set called day"]
    expect ask("Delete Rules Day") == ["OK"]
    expect send("client", "d/ LIST") == "* BYE a request is a tag and then a command"
  })
}

test "a line and a rule set may reach their limits, but not pass them" {
  with_server(() => {
    expect send("client", "a LIST".pad_end(1_024)) == "a OK"
    mebibyte = "{"#".repeat(1_023)}\n".repeat(1_024)
    expect ask("RULES big\n{mebibyte}END") == ["OK devices=0 rules=0"]
    expect send("client", "c RULES bigger\n{mebibyte}\nEND")
      == "* BYE that line or upload is too long"
    expect ask("LIST", on: "other") == ["RULES big", "OK"]
  })
}

test "a connection ends after 30 idle minutes" {
  with_server(() => {
    expect ask("LIST") == ["OK"]
    wait(29m)
    expect ask("LIST") == ["OK"]
    wait(31m)
    expect write_bytes("client", "", 1s).bytes() == "* BYE nothing was sent for too long\n"
  })
}

test "a shutdown doesn't wait for an idle client" {
  with_server(() => {
    expect ask("LIST") == ["OK"]
    since = checkpoint()
    send_sigterm()
    expect since.exit_codes() == [0]
    elapsed_ms = checkpoint().at - since.at
    expect elapsed_ms < 1000
  })
}

// Starts a replay and reads none of it for a while, as `less` does.
fn expect_whole_replay_after(pause: Duration) {
  upload_years()
  _ = write_bytes_until("pager", "a REPLAY years dark daily\n", 0s, _ => true)
  wait(pause)
  reply = write_bytes("pager", "", 10s).bytes().utf8_lossy()
  expect reply.count("a DIFF") == days_in_years and reply.ends_with("a OK\n")
}

test "a replay waits for a client that stops reading" {
  with_server(() => expect_whole_replay_after(each(61s, 6m, 29m)))
}

// Work takes no time here, so it's the pause in reading that makes this call a long one.
test "a connection isn't idle until its calls have ended, however long they take" {
  with_server(() => {
    expect_whole_replay_after(each(31m, 23h))
    wait(29m)
    expect ask("DELETE RULES dark", on: "pager") == ["OK"]
    wait(31m)
    expect write_bytes("pager", "", 1s).bytes() == "* BYE nothing was sent for too long\n"
  })
}
