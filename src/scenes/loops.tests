// How REPLAY, WHY and TOTALS tell of rules that keep setting each other off.
import server/scenarios
import ../main { with_server }
import ./client { ask, of_kind, upload_history, upload_rules }
import ./samples { cycle, hour, plain, spin, upload_december, upload_october }

with scenarios

// Returns what an answer says before its causes.
fn before_causes(answer: [Text]) -> List<Text> {
  copy answer[..answer.find_where(line => line.starts_with("CAUSE ")) else answer.size]
}

test "why tells of the loop that was stopped among a device's causes, from that moment on" {
  with_server(() => {
    upload_october()
    upload_rules(
      "cycle",
      """
        {cycle}; device led off
        rule glow; when pump is on; set led on
        rule dim; when pump is off; wait 1m; set led off
        rule dusk; when time is 18:00; set lamp on
        """,
    )
    cut = "2026-10-12T11:00:00Z"
    expect of_kind("LOOP", ask("REPLAY oct idle cycle")) == ["draft {cut} start stop"]

    stopped = "STOPPED {cut} start stop"
    for at in ["2026-10-20T12:00:00Z", cut] {
      expect before_causes(ask("WHY oct cycle pump {at}"))
        == ["STATE pump off since {cut}", stopped]
    }

    expect before_causes(ask("WHY oct cycle pump 2026-10-12T10:59:59Z"))
      == ["STATE pump on since 2026-10-12T10:50:00Z"]
    expect before_causes(ask("WHY oct cycle led 2026-10-20T12:00:00Z"))
      == ["STATE led off since 2026-10-12T11:01:00Z", stopped]
    expect before_causes(ask("WHY oct cycle lamp 2026-10-20T12:00:00Z"))
      == ["STATE lamp on since 2026-10-01T18:00:00Z"]
  })
}

test "a loop that an interval sets off is stopped each time, and why tells of the latest" {
  with_server(() => {
    upload_history("hour", hour)
    upload_rules("idle", "device pump off")
    upload_rules("spin", spin)
    expect of_kind("LOOP", ask("REPLAY hour idle spin"))
      == ["draft 2026-10-01T00:00:00Z a b", "draft 2026-10-01T00:30:00Z a b"]
    expect before_causes(ask("WHY hour spin pump 2026-10-01T00:45:00Z"))
      == ["STATE pump off since 2026-10-01T00:30:00Z", "STOPPED 2026-10-01T00:30:00Z a b"]
  })
}

test "rules that cycle a pump by timers are a loop, unless the clock begins each cycle" {
  with_server(() => {
    upload_october()
    stop = "device pump off; rule stop; when pump is on for 10m; set pump off"
    upload_rules("timed", "{stop}; rule start; when every 30m; set pump on")
    expect of_kind("LOOP", ask("REPLAY oct idle timed")) == []
    expect of_kind("DIFF", ask("REPLAY oct idle timed")).size == 31 * 48

    // After 1,000 runs and 50 more of each rule, the 551st start is refused.
    upload_rules(
      "cycle",
      "{stop}; rule start; when season is winter; when pump is off for 20m; set pump on",
    )
    cut = "2026-10-12T11:00:00Z"
    expect of_kind("LOOP", ask("REPLAY oct idle cycle")) == ["draft {cut} stop start"]
    expect of_kind("DIFF", ask("REPLAY oct idle cycle")).size == 550
    expect before_causes(ask("WHY oct cycle pump {cut}"))
      == ["STATE pump off since 2026-10-12T10:40:00Z", "STOPPED {cut} stop start"]
  })
}

test "a loop that's started over each night is never stopped, but shows in its changes and causes" {
  with_server(() => {
    upload_december()
    flash = """
      {plain}
      rule a; when lamp is on; wait 5m; set lamp off
      rule b; when lamp is off; wait 5m; set lamp on
      """
    upload_rules("flash", flash)
    stopped = ask("TOTALS dec idle flash")
    expect stopped.has("CHANGES lamp current=0 draft=1100")
    expect stopped.has("LOOPS draft 1 2026-12-04T19:35:00Z a b")

    upload_rules("flash", "{flash}; rule night; when time is 23:00; set lamp on; set lamp off")
    hidden = ask("TOTALS dec idle flash")
    expect hidden.has("CHANGES lamp current=0 draft=8927")
    expect not hidden.any(line => line.starts_with("LOOPS"))

    // Just after the nightly rule, the chain is too new to have gone in circles.
    expect not ask("WHY dec flash lamp 2026-12-20T23:01:00Z").any(line => line.contains("SKIPPED"))

    // A day later it has 287 runs of three steps, and the last two of each rule are shown.
    expect ask("WHY dec flash lamp 2026-12-21T22:59:00Z")
      .has("SKIPPED 849 earlier steps of the same rules")
  })
}

test "a narrowed replay names every loop before its window's end, and no later one" {
  with_server(() => {
    upload_october()
    upload_rules("cycle", cycle)
    expect ask("REPLAY oct idle cycle device=lamp from=2026-10-20T00:00:00Z") == [
      "BEGIN 2026-10-20T00:00:00Z 2026-11-01T00:00:00Z",
      "LOOP draft 2026-10-12T11:00:00Z start stop",
      "OK",
    ]
    expect of_kind("LOOP", ask("REPLAY oct idle cycle to=2026-10-12T11:00:00Z")) == []
  })
}

// ## In totals

test "totals tell of every loop before their window's end, and of no later one" {
  with_server(() => {
    upload_october()
    upload_rules("cycle", cycle)
    expect ask("TOTALS oct idle cycle device=lamp from=2026-10-20T00:00:00Z")[2..] == [
      "TIME lamp off current=288h draft=288h",
      "CHANGES lamp current=0 draft=0",
      "APART lamp 0s",
      "LOOPS draft 1 2026-10-12T11:00:00Z start stop",
      "OK",
    ]
    expect ask("TOTALS oct idle cycle device=pump to=2026-10-12T11:00:00Z").last_items(3)
      == ["CHANGES pump current=0 draft=1099", "APART pump 91h40m", "OK"]
  })
}

test "a loop that ends where it began is no change, but is counted each time" {
  with_server(() => {
    upload_history("hour", hour)
    upload_rules("idle", "device pump off")
    upload_rules("spin", spin)
    expect ask("TOTALS hour idle spin")[2..] == [
      "TIME pump off current=1h draft=1h",
      "CHANGES pump current=0 draft=0",
      "APART pump 0s",
      "LOOPS draft 2 2026-10-01T00:00:00Z a b",
      "OK",
    ]
  })
}

test "the current side's loops come first, and the rules of several loops are in written order" {
  with_server(() => {
    upload_history("hour", hour)
    upload_rules("spin", spin)
    upload_rules(
      "two",
      """
        device x 0; device y 0
        rule written-first; when time is 00:20; when x is 1; set x 1; set x 0
        rule calm; when time is 00:05; set y 2
        rule stopped-first; when time is 00:10; when y is 1; set y 1; set y 0
        """,
    )
    expect ask("TOTALS hour two spin").last_items(3) == [
      "LOOPS current 2 2026-10-01T00:10:00Z written-first stopped-first",
      "LOOPS draft 2 2026-10-01T00:00:00Z a b",
      "OK",
    ]
  })
}

test "loops come once, after the last day" {
  with_server(() => {
    upload_october()
    upload_rules("cycle", cycle)
    reply = ask("TOTALS oct idle cycle by=day")
    expect reply.count(line => line.starts_with("SPAN")) == 31
    expect reply.count(line => line.starts_with("LOOP")) == 1
    expect reply.last_items(2) == ["LOOPS draft 1 2026-10-12T11:00:00Z start stop", "OK"]
  })
}
