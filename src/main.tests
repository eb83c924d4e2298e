// These tests run the real main on a simulated network, disk and clock.
import server/scenarios {
  checkpoint, close, power_loss, send_sigterm, set_disk_fault, start, write_bytes,
}

with scenarios

const period = "2026-12-01T00:00:00Z 2026-12-02T00:00:00Z"
const visit = "2026-12-01T18:00:00Z motion on\n2026-12-01T18:01:00Z motion off\n"

fn with_server(scenario: fn()) { scenarios.run(main, settings: ["--port", "8090"], scenario) }

// Sends a request on the named connection, which stays open, and returns the reply.
fn send(connection: Str, request: Str) -> Text {
  write_bytes(connection, "{request}\n", 10s).bytes().utf8_lossy().trim_end()
}

// ## Uploads

test "a confirmed history survives a power failure" {
  with_server(() => {
    expect send("before", "a HISTORY day {period}\n{visit}END") == "a OK readings=2"
    power_loss()
    start([])
    expect send("after", "b list") == "b HISTORY day {period} readings=2\nb OK"
  })
}

test "whatever fails, a history is replaced whole or not at all" {
  with_server(() => {
    expect send("writer", "a HISTORY day {period}\nEND") == "a OK readings=0"
    reply = simulate(() => send("writer", "a HISTORY day {period}\n{visit}END"))

    listing = send("reader", "b LIST")
    was_saved = listing == "b HISTORY day {period} readings=2\nb OK"
    was_dropped = listing == "b HISTORY day {period} readings=0\nb OK"
    expect (was_saved and reply != "a ERR down nothing was saved")
      or (was_dropped and reply != "a OK readings=2")
  })
}

test "an upload that's wrong, cut off or can't be written saves nothing" {
  with_server(() => {
    expect send("client", "a HISTORY day\n{visit}END")
      == "a ERR invalid expected HISTORY name start end"
    expect send("client", "b HISTORY day {period}\n{visit}oops\nEND")
      == "b ERR invalid line 3: a reading is TIME SENSOR VALUE"
    expect send("leaver", "c HISTORY day {period}\n{visit}") == ""
    close("leaver")
    set_disk_fault(:full)
    expect send("client", "d HISTORY day {period}\n{visit}END") == "d ERR down nothing was saved"
    expect send("client", "e LIST") == "e OK"
  })
}

test "when there's no room for another history, one can still be replaced" {
  with_server(() => {
    for n in 0..24 {
      expect send("client", "a HISTORY h{n} {period}\nEND") == "a OK readings=0"
    }

    expect send("client", "b HISTORY more {period}\nEND")
      == "b ERR full there's room for 24 histories"
    expect send("client", "c HISTORY h0 {period}\n{visit}END") == "c OK readings=2"
  })
}

test "rule sets are checked and saved, and uploads can be deleted" {
  with_server(() => {
    expect send("before", "a RULES day\ndevice lamp off\nEND") == "a OK devices=1 rules=0"
    expect send("before", "b RULES bad\nset lamp on\nEND")
      == "b ERR invalid line 1: only a declared device can be set"
    expect send("before", "c HISTORY day {period}\nEND") == "c OK readings=0"
    expect send("before", "d DELETE HISTORY day") == "d OK"
    power_loss()
    start([])
    expect send("after", "e LIST") == "e RULES day\ne OK"
    expect send("after", "f DELETE HISTORY day") == "f ERR missing there's no history called day"
    expect send("after", "g DELETE RULES day") == "g OK"
    expect send("after", "h DELETE RULES day") == "h ERR missing there's no rule set called day"
  })
}

// ## Connections

test "a line that isn't a request closes the connection, and the lines after it aren't run" {
  with_server(() => {
    reply = write_bytes("stranger", "HELLO\na LIST\n", 1s)
    expect reply.bytes() == "* BYE a request is a tag and then a command\n"
    expect reply.is_closed()
    expect send("talker", "a".repeat(1_025)) == "* BYE that line or upload is too long"
  })
}

test "a shutdown doesn't wait for an idle client" {
  with_server(() => {
    expect send("client", "a LIST") == "a OK"
    since = checkpoint()
    send_sigterm()
    expect since.exit_codes() == [0]
    elapsed_ms = checkpoint().at - since.at
    expect elapsed_ms < 1000
  })
}
