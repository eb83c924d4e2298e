// Saving, listing and deleting uploads, and what comes back after a restart or a fault.
import random
import server/scenarios { close, power_loss, set_disk_fault, start }
import ../main { restart, Shutdown, with_server }
import ../model { stamp }
import ./client { ask, is_ok, upload_history, upload_rules }
import ./samples { hall_light, lines_of, period, replay_reply, upload_evening, upload_home, visit }

with scenarios

test "a confirmed history survives a power failure" {
  with_server(() => {
    expect ask("HISTORY day {period}; {visit}; END", on: "before") == ["OK readings=2"]
    power_loss()
    start([])
    expect ask("list", on: "after") == ["HISTORY day {period} readings=2", "OK"]
  })
}

test "whatever fails, a history is replaced whole or not at all" {
  with_server(() => {
    expect ask("HISTORY day {period}; END", on: "writer") == ["OK readings=0"]
    reply = simulate(() => ask("HISTORY day {period}; {visit}; END", on: "writer"))

    listing = ask("LIST", on: "reader")
    was_saved = listing == ["HISTORY day {period} readings=2", "OK"]
    was_dropped = listing == ["HISTORY day {period} readings=0", "OK"]
    expect (was_saved and reply != ["ERR down nothing was saved"])
      or (was_dropped and reply != ["OK readings=2"])
  })
}

test "an upload that's wrong, cut off or can't be written saves nothing" {
  with_server(() => {
    expect ask("HISTORY day; {visit}; END") == ["ERR invalid expected HISTORY name start end"]
    expect ask("HISTORY day {period}; {visit}; oops; END")
      == ["ERR invalid line 3: a reading is TIME SENSOR VALUE"]
    expect ask("HISTORY day {period}; {visit}", on: "leaver") == []
    close("leaver")
    set_disk_fault(:full)
    expect ask("HISTORY day {period}; {visit}; END") == ["ERR down nothing was saved"]
    expect ask("LIST") == ["OK"]
  })
}

test "an upload that was written but not synced is neither confirmed nor said to be lost" {
  with_server(() => {
    set_disk_fault(:error)
    expect ask("HISTORY day {period}; {visit}; END") == ["ERR down it may have been saved"]
  })
}

test "when there's no room for another history, one can still be replaced" {
  with_server(() => {
    for n in 0..24 {
      expect ask("HISTORY h{n} {period}; END") == ["OK readings=0"]
    }

    expect ask("HISTORY more {period}; END") == ["ERR full there's room for 24 histories"]
    expect ask("HISTORY h0 {period}; {visit}; END") == ["OK readings=2"]
  })
}

test "when there's no room for another rule set, one can still be replaced, or deleted to make room" {
  with_server(() => {
    for n in 0..500 { expect ask("RULES r{n}; END") == ["OK devices=0 rules=0"] }

    expect ask("RULES more; END") == ["ERR full there's room for 500 rule sets"]
    expect ask("RULES r0; device lamp on; END") == ["OK devices=1 rules=0"]
    expect ask("HISTORY day {period}; END") == ["OK readings=0"]
    expect ask("WHY day r0 lamp 2026-12-01T12:00:00Z")[0].starts_with("STATE lamp on ")
    expect ask("DELETE RULES r1") == ["OK"]
    expect ask("RULES more; END") == ["OK devices=0 rules=0"]
  })
}

test "a refused upload leaves the one that it would have replaced" {
  with_server(() => {
    upload_home()
    expect ask("RULES m2; {hall_light("4m")}; oops; END") == [
      "ERR invalid line 7: this isn't a well-formed zone, device, rule, when, if, wait or set line",
    ]
    expect ask("HISTORY day {period}; 2026-11-30T23:59:59.999999Z motion on; END") == [
      "ERR invalid the reading of motion at 2026-11-30T23:59:59.999999Z is outside the history's period",
    ]
    expect ask("RULES m2; {hall_light("4m")}", on: "leaver") == []
    close("leaver")
    expect ask("REPLAY day m5 m2") == replay_reply(2)
  })
}

test "rule sets are checked and saved, and uploads can be deleted" {
  with_server(() => {
    expect ask("RULES day; device lamp off; END", on: "before") == ["OK devices=1 rules=0"]
    expect ask("RULES bad; set lamp on; END", on: "before")
      == ["ERR invalid line 1: only a declared device can be set"]
    expect ask("HISTORY day {period}; END", on: "before") == ["OK readings=0"]
    expect ask("DELETE HISTORY day", on: "before") == ["OK"]
    power_loss()
    start([])
    expect ask("LIST", on: "after") == ["RULES day", "OK"]
    expect ask("DELETE HISTORY day", on: "after") == ["ERR missing there's no history called day"]
    expect ask("DELETE RULES day", on: "after") == ["OK"]
    expect ask("DELETE RULES day", on: "after") == ["ERR missing there's no rule set called day"]
  })
}

test "a list has the histories and then the rule sets, each in order of name with capitals first" {
  with_server(() => {
    upload_evening()
    for name in ["idle", "late", "Dead", "busy"] { upload_rules(name, "device lamp off") }
    ages = "2000-01-01T00:00:00Z 9000-01-01T00:00:00Z"
    upload_history("ages", ages)
    expect ask("LIST") == lines_of("""
      HISTORY ages {ages} readings=0; HISTORY evening 17:00 23:00 readings=5;
      RULES Dead; RULES busy; RULES idle; RULES late; RULES thrifty; RULES today; OK
      """)
  })
}

// ## What comes back after a restart or a fault

test "the furthest times and values, and rules of every kind, come back as they were" {
  with_server(() => {
    ages = "0000-01-01T00:00:00.000001Z 9999-12-31T23:59:59.999999Z"
    readings = [
      ("0000-01-01T00:00:00.000001Z", "-9223372036854.775807"),
      ("1969-12-31T23:59:59.999999Z", "0.000001"),
      ("1970-01-01T00:00:00Z", "On"),
      ("2026-12-01T18:00:00.123456Z", "9223372036854.775807"),
      ("9999-12-31T23:59:59.999998Z", "w".repeat(100)),
    ]

    upload_history("ages", ages, readings.map(((at, value)) => "{at} s {value}").join(";"))
    upload_rules("echo", "device d 0; rule r; when s changes; set d 1; set d 0")
    upload_home()
    upload_rules(
      "cozy",
      """
        zone Asia/Kathmandu  # काठमाडौं
        device lamp off
        rule r
          when time is 23:45
          if motion is not off
          if day is tue
          wait 1.000001s
          set lamp -0.5
        """,
    )

    // The second start reads whatever the first one rewrote.
    shutdown = each(Shutdown.all)
    for connection in ["first", "second"] {
      restart(shutdown)
      expect ask("REPLAY ages echo echo", on: connection) == ["BEGIN {ages}", "OK"]
      for (at, value) in readings {
        expect ask("WHY ages echo d {at}", on: connection).last_items(2)
          == ["CAUSE {at} sensor s: read {value}", "OK"]
      }

      expect ask("REPLAY day m2 cozy", on: connection) == [
        "BEGIN {period}",
        "DIFF lamp 2026-12-01T18:00:00Z 2026-12-01T18:00:01.000001Z current=on draft=off",
        "DIFF lamp 2026-12-01T18:00:01.000001Z 2026-12-01T18:02:00Z current=on draft=-0.5",
        "DIFF lamp 2026-12-01T18:02:00Z 2026-12-02T00:00:00Z current=off draft=-0.5 ongoing",
        "OK",
      ]
    }
  })
}

test "after a restart, a random home gets the model's replies" (seed: u32, shutdown: Shutdown) {
  var rng = random.new(seed)
  trial = model.random_trial(edit rng)
  model.Trial { home, readings, current, draft } = trial
  (span, at) = ("{stamp(home.start)} {stamp(home.end)}", home.random_moment(edit rng))
  asked = trial.random_options(edit rng)
  with_server(() => {
    upload_history("h", span, model.history_text(readings))
    upload_rules("current", current.upload())
    upload_rules("draft", draft.upload())
    restart(shutdown)

    warnings = trial.warning_lines()
    expected = trial.rehearse()
    lines = warnings + expected.replay_lines()
    expect ask("REPLAY h current draft", on: "after") == ["BEGIN {span}"] + lines + ["OK"]

    narrowed = "h current draft {asked.parts().join(" ")}"
    window = "{stamp(asked.from else home.start)} {stamp(asked.to else home.end)}"
    opening = ["BEGIN {window}"] + warnings
    expect ask("REPLAY {narrowed}", on: "after") == opening + expected.replay_lines(asked) + ["OK"]
    expect ask("TOTALS {narrowed} by=day", on: "after")
      == opening + expected.totals_lines(asked, true) + ["OK"]

    for device in draft.devices.keys() {
      expect ask("WHY h draft {device} {stamp(at)}", on: "after")
        == trial.why_lines(device, at) + ["OK"]
    }
  })
}

test "whatever fails, a replay shows all of a change or none, and any that was confirmed" {
  (request, changed): (Text, List<Text>) = each(
    (
      "HISTORY day {period}; 2026-12-01T07:00:00.000001Z motion on; {visit}; END",
      [
        "BEGIN {period}",
        "DIFF lamp 2026-12-01T07:02:00.000001Z 2026-12-01T07:05:00.000001Z current=on draft=off",
        "OK",
      ],
    ),
    ("RULES m2; {hall_light("4m")}; END", replay_reply(4)),
    ("DELETE HISTORY day", ["ERR missing there's no history called day"]),
    ("DELETE RULES m2", ["ERR missing there's no rule set called m2"]),
  )

  with_server(() => {
    upload_home()
    reply = simulate(() => ask(request, on: "writer"))
    shown = ask("REPLAY day m5 m2", on: "reader")
    expect (shown == changed and reply != ["ERR down nothing was saved"])
      or (shown == replay_reply(2) and not is_ok(reply))

    // A later write mustn't rest on bytes that the fault left unsynced.
    expect ask("RULES later; {hall_light("1m")}; END", on: "reader") == ["OK devices=1 rules=1"]
    restart(:power_loss)
    expect ask("REPLAY day m5 m2", on: "after") == shown
    expect ask("LIST", on: "after").has("RULES later")
  })
}
