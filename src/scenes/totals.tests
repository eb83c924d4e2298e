// What TOTALS adds up, for a window or by day.
import server/scenarios
import ../main { with_server }
import ./client { ask, upload_history, upload_rules }
import ./samples { evening, evening_totals, half_hourly, hour, upload_evening, upload_october }

with scenarios

test "totals add up each device's values and changes, and the time that the sides differed" {
  with_server(() => {
    upload_evening()
    expect ask("TOTALS evening today thrifty") == evening_totals
    expect ask("TOTALS evening today thrifty to=2026-12-01T23:00:00Z") == evening_totals
    expect ask("TOTALS evening today thrifty by=day") == evening_totals
  })
}

test "narrowed totals count a change at their window's start, but not one at its end" {
  with_server(() => {
    upload_evening()
    (from, to) = (evening("18:03:00"), evening("18:06:30"))
    expect ask("TOTALS evening today thrifty to={to} device=lamp from={from}") == [
      "BEGIN {from} {to}",
      "SPAN {from} {to}",
      "TIME lamp off current=0s draft=1m",
      "TIME lamp on current=3m30s draft=2m30s",
      "CHANGES lamp current=0 draft=1",
      "APART lamp 1m",
      "OK",
    ]
    expect ask("TOTALS evening today thrifty from={to} device=lamp")
      .has("CHANGES lamp current=1 draft=1")
  })
}

test "totals list numbers before words, and have a mean only if there are no words" {
  with_server(() => {
    upload_history("hour", hour)
    upload_rules(
      "one",
      "device dial 0; device vent shut; rule a; when time is 00:30; set dial -0.000001",
    )
    upload_rules(
      "two",
      "device dial 0; device vent 10; rule a; when time is 00:00; set dial 2; set vent 9; wait 1.5s; set vent 10",
    )
    expect ask("TOTALS hour one two") == [
      "BEGIN {hour}",
      "SPAN {hour}",
      "TIME dial -0.000001 current=30m draft=0s",
      "TIME dial 0 current=30m draft=0s",
      "TIME dial 2 current=0s draft=1h",
      "MEAN dial current=-0.000001 draft=2",
      "CHANGES dial current=1 draft=1",
      "APART dial 1h",
      "TIME vent 9 current=0s draft=1.5s",
      "TIME vent 10 current=0s draft=59m58.5s",
      "TIME vent shut current=1h draft=0s",
      "CHANGES vent current=0 draft=2",
      "APART vent 1h",
      "OK",
    ]
  })
}

test "days go by the current set's clock, and a change at midnight belongs to the new day" {
  with_server(() => {
    upload_october()
    upload_rules("timed", half_hourly)
    options = "by=day from=2026-10-24T12:00:00Z to=2026-10-26T12:00:00Z"
    expect ask("TOTALS oct timed idle {options}") == [
      "BEGIN 2026-10-24T12:00:00Z 2026-10-26T12:00:00Z",
      "SPAN 2026-10-24T12:00:00Z 2026-10-24T22:00:00Z",
      "TIME pump off current=6h40m draft=10h",
      "TIME pump on current=3h20m draft=0s",
      "CHANGES pump current=40 draft=0",
      "APART pump 3h20m",
      "SPAN 2026-10-24T22:00:00Z 2026-10-25T23:00:00Z",
      "TIME pump off current=16h40m draft=25h",
      "TIME pump on current=8h20m draft=0s",
      "CHANGES pump current=100 draft=0",
      "APART pump 8h20m",
      "SPAN 2026-10-25T23:00:00Z 2026-10-26T12:00:00Z",
      "TIME pump off current=12h40m draft=13h",
      "TIME pump on current=20m draft=0s",
      "CHANGES pump current=4 draft=0",
      "APART pump 20m",
      "OK",
    ]

    swapped = ask("TOTALS oct idle timed {options}")
    expect swapped.filter(line => line.starts_with("SPAN") or line.starts_with("APART")) == [
      "SPAN 2026-10-24T12:00:00Z 2026-10-25T00:00:00Z",
      "APART pump 4h",
      "SPAN 2026-10-25T00:00:00Z 2026-10-26T00:00:00Z",
      "APART pump 8h",
      "SPAN 2026-10-26T00:00:00Z 2026-10-26T12:00:00Z",
      "APART pump 0s",
    ]
    expect swapped.last_items(5) == [
      "SPAN 2026-10-26T00:00:00Z 2026-10-26T12:00:00Z",
      "TIME pump off current=12h draft=12h",
      "CHANGES pump current=0 draft=0",
      "APART pump 0s",
      "OK",
    ]
  })
}
