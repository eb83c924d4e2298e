import random
import ./comparison { Comparison, Finding }
import ./helpers { hour_of, rules_of }
import ./report
import ./words { Invalid }

// Returns the answer with its times cut down to minutes and seconds.
fn why_lamp(rule_text: Str, readings: Str, second: Int) -> Text {
  var inquiry = Inquiry(hour_of(readings), rules_of(rule_text), "lamp", Moment.from_seconds(second))
  loop {
    answer = inquiry.advance(1) else continue
    return shorten_times(report.answer_lines(answer).join("\n"))
  }
}

fn shorten_times(text: Str) -> Text { text.replace("1970-01-01T00:", "").replace("Z", "") }

const welcome = """
  device lamp off; device mode away
  rule arrive; when door is open; wait 5s; set mode home
  rule light; when mode is home; when motion is on; if lux < 30; set lamp on; wait 1m; set lamp off
  """
const arrival = "2 lux 12; 10 door open; 20 lux 13; 30 motion on"

test "the chain goes back through rules, delays and conditions to a reading" {
  expect why_lamp(welcome, arrival, 80) == """
    STATE lamp on since 00:15
    CAUSE 00:15 rule light: set lamp on
    CAUSE 00:15 rule light: if lux < 30 (12 since 00:02)
    CAUSE 00:15 rule light: when mode is home
    CAUSE 00:15 rule arrive: set mode home
    CAUSE 00:10 rule arrive: wait 5s
    CAUSE 00:10 rule arrive: when door is open
    CAUSE 00:10 sensor door: read open
    WAITING 00:30 rule light: wait 1m
    """
}

test "a moment includes what happened at it" {
  expect why_lamp(welcome, arrival, 14)
    == "STATE lamp off since 00:00\nCAUSE 00:00 device lamp: started as off"
  expect why_lamp(welcome, arrival, 15).starts_with("STATE lamp on since 00:15")
}

test "a delay is listed only while its rule may yet set the device" {
  staged = """
    device lamp off; device fan off
    rule r; when door is open; set lamp on; wait 10s; set lamp dim; wait 20s; set fan on
    """
  waiting = [9, 10, 19, 20, 40].map(second => {
    (_, delay) = why_lamp(staged, arrival, second).cut_text("WAITING ")
    "{delay else ""}"
  })

  expect waiting == ["", "00:10 rule r: wait 10s", "00:10 rule r: wait 10s", "", ""]
}

test "timers are listed after delays, in written order, if their rules set the device" {
  several = """
    device lamp off; device fan off
    rule a; when motion is on for 1m; when door is open for 1m; when lux < 30 for 1s; set lamp off
    rule b; when door is open for 1m; set fan on
    rule c; when door is open; when lux < 30 for 1m; set lamp off; wait 1m; set lamp on
    """
  expect why_lamp(several, arrival, 30).lines()[2..] == [
    "WAITING 00:10 rule c: wait 1m",
    "WAITING 00:30 rule a: when motion is on for 1m",
    "WAITING 00:10 rule a: when door is open for 1m",
    "WAITING 00:02 rule c: when lux < 30 for 1m",
  ]
}

test "of the triggers that share a moment, a timer comes after a reading and the clock, and before a later line" {
  (triggers, cause) = each(
    ("when motion is on for 30s; when door is open for 50s", "when motion is on for 30s"),
    ("when door is open for 50s; when motion is on for 30s", "when door is open for 50s"),
    ("when door is open for 50s; when time is 00:01", "when time is 00:01"),
    ("when door is open for 50s; when bell changes", "when bell changes"),
  )
  answer = why_lamp("device lamp off; rule r; {triggers}; set lamp on", "{arrival}; 60 bell 1", 60)
  expect answer.lines()[2] == "CAUSE 01:00 rule r: {cause}" and not answer.contains("WAITING")
}

test "a question has to be about a declared device, within the history" {
  expect why_lamp(welcome, arrival, each(-1, 3_600)) fails Invalid { .. }
  expect why_lamp("device fan off", arrival, 0) fails Invalid { .. }
}

test "a loop is folded, and what began it is still shown" {
  spin = "device lamp 0; rule spin; when time is 00:01; when lamp is 1; set lamp 1; set lamp 2"
  expect why_lamp(spin, arrival, 60) == """
    STATE lamp 2 since 01:00
    STOPPED 01:00 spin
    CAUSE 01:00 rule spin: set lamp 2
    CAUSE 01:00 rule spin: when lamp is 1
    CAUSE 01:00 rule spin: set lamp 1
    CAUSE 01:00 rule spin: when lamp is 1
    SKIPPED 2095 earlier steps of the same rules
    CAUSE 01:00 rule spin: when time is 00:01
    """
}

// ## Answers in homes that are full of loops, judged by a replay's own LOOP lines

// The same rules loop if the device's switch reads `spin`, and end by themselves if it's `once`.
fn quarrel(device: Str, delay: Str) -> Text {
  """
    device {device} off
    rule {device}-low; when {device}-switch changes; when {device} is high; set {device} low
    rule {device}-high; when {device} is low; if {device}-switch is spin; set {device} high
    rule {device}-rest; when {device}-switch is rest; set {device} off
    rule {device}-shown; when {device} is low; wait {delay}; set lamp {device}

    """
}

const quarrels = "device lamp off;" + quarrel("pump", "2s") + quarrel("fan", "3s")

// Returns the time and then the rules of each loop.
fn replayed_loops(rule_text: Str, readings: Str) -> List<Text> {
  var replay = Comparison(hour_of(readings), rules_of(""), rules_of(rule_text))
  var findings = List<Finding>()
  while not replay.advance(1_000_000, edit findings) {}
  report.finding_lines(findings, replay)
    .filter_map(line => shorten_times(try line.strip_prefix("LOOP draft ")))
}

test "an answer tells of the latest loop that names one of its causes' rules, in their time" (
  seed: u32,
) {
  var rng = random.new(seed), flips = List<Text>()
  for device in ["fan", "pump"] {
    for second in Set.of(List.filled_by(3, _ => rng.below(8))) {
      flips.push("{second} {device}-switch {["spin", "spin", "once", "rest"][rng.below(4)]}")
    }
  }

  (readings, asked) = (flips.join(";"), rng.below(12))
  answer = why_lamp(quarrels, readings, asked).lines().map(line => Text(line))
  causes = answer.filter(line => line.starts_with("CAUSE "))
  earliest = causes[causes.size - 1].words().list()[1]
  loops = replayed_loops(quarrels, readings).filter(line => {
    parts = line.words().list()
    earliest <= parts[0] <= "00:{asked.zero_pad(2)}"
      and parts[1..].any(rule => causes.any(cause => cause.contains(" rule {rule}: ")))
  })

  stopped = loops.last_items(1).map(line => "STOPPED {line}")
  expect answer.filter(line => line.starts_with("STOPPED")) == stopped
  expect answer[1..1 + stopped.size] == stopped
}
