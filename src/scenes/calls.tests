// Calls that run side by side, and beside uploads and deletions.
import tasks
import server/scenarios { write_bytes, write_bytes_until }
import ../main { with_server }
import ./client { ask, send, upload_history, upload_rules }
import ./samples {
  days_in_years, evening_totals, hall_light, period, replay_reply, upload_evening, upload_home,
  upload_years, visit,
}

with scenarios

// Returns one call's reply, without its tag, from all that a connection was sent.
fn lines_tagged(tag: Str, received: Str) -> List<Text> {
  received.lines().filter_map(line => Text(try line.strip_prefix("{tag} ")))
}

test "clients that replay at once each get their own draft's differences" {
  with_server(() => {
    upload_home()
    replies =
      simulate(only: [], () => tasks.map([2, 3], n => ask("REPLAY day m5 m{n}", on: "client-{n}")))
    expect replies == [replay_reply(2), replay_reply(3)]
  })
}

test "a short replay doesn't wait for a long one on the same connection" {
  with_server(() => {
    upload_home()
    upload_years()
    reply = send("client", "long REPLAY years dark daily\nshort REPLAY day m5 m2")
    expect lines_tagged("short", reply) == replay_reply(2)
    expect reply.count("long DIFF") == days_in_years
    expect reply.ends_with("long OK")
  })
}

test "why is answered while replays run, even about a moment that they haven't reached" {
  with_server(() => {
    upload_years()
    question = "WHY years daily lamp 2010-06-01T20:30:00+02:00"
    answer: List<Text> = [
      "STATE lamp on since 2010-06-01T18:00:00Z",
      "CAUSE 2010-06-01T18:00:00Z rule hall: set lamp on",
      "CAUSE 2010-06-01T18:00:00Z rule hall: when time is 18:00",
      "WAITING 2010-06-01T18:00:00Z rule hall: wait 1h",
      "OK",
    ]
    (beside, apart) = tasks.all(
      () => send("first", "a REPLAY years dark daily\nw {question}"),
      () => ask(question, on: "second"),
    )
    expect apart == answer
    expect lines_tagged("w", beside) == answer
    expect beside.ends_with("a OK")
  })
}

test "totals run beside other calls, keep the uploads that they began with, and can be canceled" {
  with_server(() => {
    upload_evening()
    upload_years()
    reply = send(
      "client",
      """
        long TOTALS years dark daily
        gone TOTALS years dark daily
        short TOTALS evening today thrifty
        c CANCEL gone
        d DELETE RULES daily
        """,
    )
    expect lines_tagged("short", reply) == evening_totals
    expect lines_tagged("gone", reply)
      == ["BEGIN 2000-01-01T00:00:00Z 2020-01-01T00:00:00Z", "ERR canceled by c"]
    expect reply.contains("d OK\n") and reply.ends_with("long APART lamp {days_in_years}h\nlong OK")
  })
}

// ## Uploads that change under a call

test "a running replay isn't changed by uploads or deletions" {
  with_server(() => {
    upload_years()
    undisturbed = ask("REPLAY years dark daily")
    reply = send("client", "a REPLAY years dark daily\nb RULES daily\nEND\nc DELETE HISTORY years")
    expect reply.contains("b OK devices=0 rules=0\nc OK\n")
    expect lines_tagged("a", reply) == undisturbed
  })
}

test "calls that wait for their client to read keep the uploads that they began with" {
  with_server(() => {
    upload_years()
    requests = "a REPLAY years dark daily\nw WHY years daily lamp 2019-12-31T18:30:00Z"
    undisturbed = send("client", requests)
    first = write_bytes_until("slow", "{requests}\n", 0s, _ => true)

    upload_history("years", period, visit)
    upload_rules("daily", hall_light("2m"))
    upload_rules("dark", hall_light("5m"))
    expect ask("REPLAY years dark daily") == replay_reply(2)

    rest = write_bytes("slow", "", 10s).bytes().utf8_lossy()
    expect rest.contains("a OK\n") and rest.contains("w OK\n")
    for tag in ["a", "w"] {
      expect lines_tagged(tag, first.bytes().utf8_lossy() + rest) == lines_tagged(tag, undisturbed)
    }
  })
}

test "a replay that races with an upload sees the old draft or the new one" {
  with_server(() => {
    upload_home()
    (reply, _) = simulate(
      only: [],
      () => tasks.all(() => ask("REPLAY day m5 m2"), () => upload_rules("m2", hall_light("4m"))),
    )
    expect reply == replay_reply(2) or reply == replay_reply(4)
  })
}

// ## Tags, and canceling

test "a call holds its tag until it ends or is canceled" {
  with_server(() => {
    upload_years()
    expect send("client", "a REPLAY years dark daily\na LIST\nb CANCEL a\na CANCEL a") == """
      a BEGIN 2000-01-01T00:00:00Z 2020-01-01T00:00:00Z
      * ERR busy a running call has the tag a
      a ERR canceled by b
      b OK
      a ERR missing no running call has the tag a
      """
  })
}

test "an upload under a busy tag is read to its END, and neither saved nor run" {
  with_server(() => {
    ages = "2000-01-01T00:00:00Z 9000-01-01T00:00:00Z"
    upload_history("ages", ages)
    upload_rules("busy", "device lamp off; rule r; when every 1m; set lamp on")
    reply = send("client", "a REPLAY ages busy busy\na RULES extra\nb LIST\nEND\nc CANCEL a")
    expect reply.lines().filter(line => not line.starts_with("a AT ")) == [
      "a BEGIN {ages}",
      "* ERR busy a running call has the tag a",
      "a ERR canceled by c",
      "c OK",
    ]
    expect ask("LIST") == ["HISTORY ages {ages} readings=0", "RULES busy", "OK"]
  })
}

test "canceling a call leaves the others running" {
  with_server(() => {
    upload_home()
    reply = send("client", "a REPLAY day m5 m2\nb REPLAY day m5 m3\nc CANCEL a")
    expect lines_tagged("a", reply) == ["BEGIN {period}", "ERR canceled by c"]
    expect lines_tagged("b", reply) == replay_reply(3)
  })
}

test "a connection runs 32 calls at most" {
  with_server(() => {
    upload_home()
    reply = send("client", List.filled_by(33, n => "t{n} REPLAY day m5 m2").join("\n"))
    for n in 0..32 { expect lines_tagged("t{n}", reply) == replay_reply(2) }

    expect lines_tagged("t32", reply) == ["ERR full a connection can run 32 calls at once"]
  })
}
