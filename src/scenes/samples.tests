// The histories and rule sets that several files of scenes use.
import ./client { send, upload_history, upload_rules }

// ## A day with one visit

pub const period = "2026-12-01T00:00:00Z 2026-12-02T00:00:00Z"
pub const visit = "2026-12-01T18:00:00Z motion on; 2026-12-01T18:01:00Z motion off"

pub fn hall_light(delay: Str) -> Text {
  "device lamp off; rule hall; when motion is on; set lamp on; wait {delay}; set lamp off"
}

pub fn upload_home() {
  upload_history("day", period, visit)
  for minutes in [2, 3, 5] { upload_rules("m{minutes}", hall_light("{minutes}m")) }
}

// Returns the reply to a replay of the day, with m5 as the current rules.
pub fn replay_reply(minutes: Int) -> List<Text> {
  [
    "BEGIN {period}",
    "DIFF lamp 2026-12-01T18:0{minutes}:00Z 2026-12-01T18:05:00Z current=on draft=off",
    "OK",
  ]
}

// ## Twenty years without a reading

// `REPLAY years dark daily` takes several turns, and finds more than a connection's buffer holds.
pub const days_in_years = 7_305

pub fn upload_years() {
  upload_history("years", "2000-01-01T00:00:00Z 2020-01-01T00:00:00Z")
  upload_rules("dark", "device lamp off")
  upload_rules("daily", hall_light("1h").replace("motion is on", "time is 18:00"))
}

// ## The evening of README.md's example

pub const evening_uploads: Str = embed "../../demo/evening.txt"

pub fn upload_evening() {
  expect send("owner", evening_uploads)
    == "1 OK readings=5\n2 OK devices=2 rules=3\n3 OK devices=2 rules=3"
}

pub fn evening(time: Str) -> Text { "2026-12-01T{time}Z" }

// Writes out each time in the text, such as 18:04.
pub fn in_full(text: Str) -> Text {
  text.words()
    .map(word => if word.size == 5 and word[2] == ':' { evening("{word}:00") } else { Text(word) })
    .join(" ")
}

// Returns a reply that's written in short, with such times and a `;` between its lines.
pub fn lines_of(text: Str) -> List<Text> { text.split(';').map(line => in_full(line)) }

pub const evening_totals: List<Text> = [
  "BEGIN 2026-12-01T17:00:00Z 2026-12-01T23:00:00Z",
  "SPAN 2026-12-01T17:00:00Z 2026-12-01T23:00:00Z",
  "TIME heating 16 current=1h draft=3h53m30s",
  "TIME heating 20 current=5h draft=2h6m30s",
  "MEAN heating current=19.333333 draft=17.405556",
  "CHANGES heating current=1 draft=1",
  "APART heating 2h53m30s",
  "TIME lamp off current=5h50m30s draft=5h54m50s",
  "TIME lamp on current=9m30s draft=5m10s",
  "CHANGES lamp current=2 draft=4",
  "APART lamp 4m20s",
  "OK",
]

// ## A pump in October

pub fn upload_october() {
  upload_history(
    "oct",
    "2026-10-01T00:00:00Z 2026-11-01T00:00:00Z",
    "2026-10-01T00:00:00Z season winter; 2026-10-26T00:00:00Z season summer",
  )
  upload_rules("idle", "device pump off")
}

// This is a loop, which is stopped on the 12th.
pub const cycle = """
  device pump off; device lamp off
  rule start; when season is winter; when pump is off; wait 20m; if season is winter; set pump on
  rule stop; when pump is on; wait 10m; set pump off
  """

// This runs the pump as often, but by the clock, so it's no loop.
pub const half_hourly = """
  zone Europe/Berlin; device pump off
  rule run; when every 30m; if season is winter; set pump on; wait 10m; set pump off
  """

pub const hour = "2026-10-01T00:00:00Z 2026-10-01T01:00:00Z"

// This loops within one moment, twice an hour.
pub const spin = """
  device pump off
  rule a; when every 30m; when pump is off; set pump on
  rule b; when pump is on; set pump off
  """

// ## December, and a draft with typos

pub const december = "2026-12-01T00:00:00Z 2027-01-01T00:00:00Z"
pub const plain = "device lamp off; rule hall; when motion is on; set lamp on"

pub fn upload_december() {
  upload_history("dec", december, """
    2026-12-01T00:00:00Z motion on
    2026-12-01T00:00:00Z lux 50
    2026-12-02T00:00:00Z motion off
    2026-12-03T00:00:00Z lux unavailable
    2026-12-30T00:00:00Z lux 20
    """)
  upload_rules("idle", "device lamp off")
  upload_rules(
    "typo",
    """
      device lamp off
      rule hall; when motion is On; when motion > 0; when motion is not for 5m; set lamp on
      """,
  )
}

pub const typo_warnings: List<Text> = [
  "WARN no value passes draft rule hall: when motion is On",
  "WARN no value passes draft rule hall: when motion > 0",
  "WARN no value passes draft rule hall: when motion is not for 5m",
]
