// A scene is a test that runs the real main on a simulated network, disk and clock. This file
// starts the server for all of them, and has those about the demo and connections. The rest are in
// scenes/, by subject.
import server/scenarios {
  checkpoint, kill, power_loss, send_sigterm, start, wait, write_bytes, write_bytes_until,
}
import ./scenes/client { ask, send }
import ./scenes/samples { days_in_years, evening_uploads, in_full, upload_evening, upload_years }

with scenarios

pub fn with_server(scenario: fn()) { scenarios.run(main, settings: ["--port", "8090"], scenario) }

pub type Shutdown = sigterm | kill | power_loss

pub fn restart(shutdown: Shutdown) {
  match shutdown {
    :sigterm => send_sigterm()
    :kill => kill()
    :power_loss => power_loss()
  }

  start([])
}

// ## The demo

const readme: Str = embed "../README.md"

// True if README.md shows this command with just this output.
fn is_shown(command: Str, output: Str) -> Bool {
  lines = "$ {command}\n{output}".lines().map(line => if line == "" { "" } else { "    {line}" })
  readme.contains("\n\n{lines.join("\n")}\n\n")
}

test "README.md's example runs as it's shown" {
  with_server(() => {
    nc = "nc -N 127.0.0.1 7000"
    expect is_shown("cat demo/evening.txt", evening_uploads)
    expect is_shown("{nc} < demo/evening.txt", send("client", evening_uploads))
    for request in [
      "a REPLAY evening today thrifty",
      "t TOTALS evening today thrifty device=heating",
      "w WHY evening thrifty heating 2026-12-01T20:00:00Z",
    ] {
      expect is_shown("echo '{request}' | {nc}", send("client", request))
    }
  })
}

test "the demo uploads as it is, and why goes from its heating back to a reading" {
  with_server(() => {
    upload_evening()
    expect ask(in_full("WHY evening thrifty heating 20:00")) == [
      "STATE heating 16 since 2026-12-01T19:06:30Z",
      "CAUSE 2026-12-01T19:06:30Z rule nobody-about: set heating 16",
      "CAUSE 2026-12-01T19:06:30Z rule nobody-about: if lamp is off (off since 2026-12-01T18:06:30Z)",
      "CAUSE 2026-12-01T18:06:30Z rule nobody-about: wait 1h",
      "CAUSE 2026-12-01T18:06:30Z rule nobody-about: when lamp is off",
      "CAUSE 2026-12-01T18:06:30Z rule hall-off: set lamp off",
      "CAUSE 2026-12-01T18:06:30Z rule hall-off: if motion is off (off since 2026-12-01T18:04:30Z)",
      "CAUSE 2026-12-01T18:04:30Z rule hall-off: wait 2m",
      "CAUSE 2026-12-01T18:04:30Z rule hall-off: when motion is off",
      "CAUSE 2026-12-01T18:04:30Z sensor motion: read off",
      "OK",
    ]
  })
}

// ## Connections

// Starts a replay and reads none of it for a while, as `less` does.
fn expect_whole_replay_after(pause: Duration) {
  upload_years()
  _ = write_bytes_until("pager", "a REPLAY years dark daily\n", 0s, _ => true)
  wait(pause)
  reply = write_bytes("pager", "", 10s).bytes().utf8_lossy()
  expect reply.count("a DIFF") == days_in_years and reply.ends_with("a OK\n")
}

test "a line that isn't a request closes the connection, and the lines after it aren't run" {
  with_server(() => {
    reply = write_bytes("stranger", "HELLO\na LIST\n", 1s)
    expect reply.bytes() == "* BYE a request is a tag and then a command\n"
    expect reply.is_closed()
    expect send("talker", "a".repeat(1_025)) == "* BYE that line or upload is too long"
  })
}

test "commands and END can be in either case, but names can't" {
  with_server(() => {
    expect send("client", "\r\na rules Day\r\ndevice lamp off\r\n end \r")
      == "a OK devices=1 rules=0"
    expect ask("delete rules day") == ["ERR missing there's no rule set called day"]
    expect ask("Delete Rules Day") == ["OK"]
    expect send("client", "d/ LIST") == "* BYE a request is a tag and then a command"
  })
}

test "a line and a rule set may reach their limits, but not pass them" {
  with_server(() => {
    expect send("client", "a LIST".pad_end(1_024)) == "a OK"
    mebibyte = "{"#".repeat(1_023)}\n".repeat(1_024)
    expect ask("RULES big\n{mebibyte}END") == ["OK devices=0 rules=0"]
    expect send("client", "c RULES bigger\n{mebibyte}\nEND")
      == "* BYE that line or upload is too long"
    expect ask("LIST", on: "other") == ["RULES big", "OK"]
  })
}

test "a connection ends after 30 idle minutes" {
  with_server(() => {
    expect ask("LIST") == ["OK"]
    wait(29m)
    expect ask("LIST") == ["OK"]
    wait(31m)
    expect write_bytes("client", "", 1s).bytes() == "* BYE nothing was sent for too long\n"
  })
}

test "a shutdown doesn't wait for an idle client" {
  with_server(() => {
    expect ask("LIST") == ["OK"]
    since = checkpoint()
    send_sigterm()
    expect since.exit_codes() == [0]
    elapsed_ms = checkpoint().at - since.at
    expect elapsed_ms < 1000
  })
}

test "a replay waits for a client that stops reading" {
  with_server(() => expect_whole_replay_after(each(61s, 6m, 29m)))
}

// Work takes no time here, so it's the pause in reading that makes this call a long one.
test "a connection isn't idle until its calls have ended, however long they take" {
  with_server(() => {
    expect_whole_replay_after(each(31m, 23h))
    wait(29m)
    expect ask("DELETE RULES dark", on: "pager") == ["OK"]
    wait(31m)
    expect write_bytes("pager", "", 1s).bytes() == "* BYE nothing was sent for too long\n"
  })
}
