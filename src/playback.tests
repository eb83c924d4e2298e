import ./helpers { hour_of, rules_of }

// Returns the second and the new value of each change of the lamp, and the rules of each loop.
fn play(rule_text: Str, readings: Str) -> Text {
  hour = hour_of(readings)
  var playback = Playback(hour, rules_of("device lamp off;{rule_text}"))
  var log = List<Text>(), shown = "off"
  while playback.next_moment() < hour.end {
    outcome = playback.step()
    second = playback.home.now.seconds()
    if not outcome.looping.is_empty() {
      log.push("{second} loop {outcome.looping.keys().sorted()}")
    }

    lamp = playback.home.statuses.get("lamp") else panic("the lamp is declared")
    if shown != "{lamp.value}" { log.push("{second} {lamp.value}") }
    shown = "{lamp.value}"
  }

  log.join(", ")
}

const door_light = "rule light; when door changes; if lux < 30; set lamp on; wait 60s; set lamp off"

test "a condition sees the readings of its own moment, but none that come later" {
  expect play(door_light, "10 door open; 10 lux 5") == "10 on, 70 off"
  expect play(door_light, "10 door open; 10.000001 lux 5") == ""
  expect play(door_light, "0 lux 30; 10 door open; 11 lux 5") == ""
  expect play(door_light, "0 lux unavailable; 10 door open") == ""
}

test "a trigger restarts a delay only if the opening conditions hold" {
  expect play(door_light, "0 lux 5; 10 door open; 40 door shut") == "10 on, 100 off"
  expect play(door_light, "0 lux 5; 10 door open; 11 lux 90; 40 door shut") == "10 on, 70 off"
}

test "a rule that starts over drops its old delay, even if it stops short of a new one" {
  halfway = "rule r; when door changes; set lamp on; if lux < 30; wait 60s; set lamp off"
  expect play(halfway, "0 lux 5; 10 door open; 11 lux 90") == "10 on, 70 off"
  expect play(halfway, "0 lux 5; 10 door open; 11 lux 90; 40 door shut") == "10 on"
}

test "a reading that repeats the last one sets nothing off" {
  expect play(door_light, "0 lux 5; 10 door open; 40 door open") == "10 on, 70 off"
}

test "a delay that ends goes before a trigger of the same moment" {
  expect play(door_light, "0 lux 5; 10 door open; 70 door shut") == "10 on, 130 off"
}

test "a condition after a delay is tested when the delay ends" {
  left_open = "rule r; when door is open; wait 60s; if door is open; set lamp on"
  expect play(left_open, "10 door open; 70 door shut; 100 door open") == "160 on"
}

test "a threshold triggers as it's crossed" {
  dusk = "rule r; when lux < 30; set lamp on; wait 5s; set lamp off"
  expect play(dusk, "0 lux 30; 10 lux 29; 20 lux 28; 30 lux 31; 40 lux 0")
    == "10 on, 15 off, 40 on, 45 off"
}

test "simultaneous triggers run in the order that the rules are written" {
  dim = "rule dim; when a changes; set lamp 10;"
  bright = "rule bright; when b changes; set lamp 100;"
  readings = each("5 a 1; 5 b 1", "5 b 1; 5 a 1")
  expect play(dim + bright, readings) == "5 100"
  expect play(bright + dim, readings) == "5 10"
}

test "an endless loop is stopped and named each time, and a rule that only watches it keeps up" {
  quarrel = """
    device fan off
    rule begin; when door changes; set fan low
    rule faster; when fan is low; set fan high
    rule slower; when fan is high; set fan low
    rule show-low; when fan is low; set lamp low
    rule show-high; when fan is high; set lamp high
    rule reset; when door changes; wait 1s; set fan off; set lamp off
    """
  expect play(quarrel, "10 door open; 20 door shut")
    == "10 loop [1, 2], 10 high, 11 off, 20 loop [1, 2], 20 high, 21 off"
}

test "rules that all set each other off are named once" {
  tangle = List.filled_by(
    4,
    n => "rule r{n}; when door changes; when lamp changes; set lamp on; set lamp off",
  )
  expect play(tangle.join(";"), "10 door open") == "10 loop [0, 1, 2, 3]"
}

test "a loop with a delay in it is stopped too" {
  ticker =
    "device tick 0; rule r; when door changes; when tick is 1; wait 1s; set tick 0; set tick 1"
  expect play(ticker, "10 door open") == "1060 loop [0]"
}

test "a circle that ends by itself isn't stopped" {
  blink = "rule blink; when door is open; when lamp is off; if door is open; wait 1s; set lamp on; wait 1s; set lamp off"
  expect play(blink, "10 door open; 13 door shut") == "11 on, 12 off, 13 on, 14 off"
}

// ## Triggers that wait until their test has lasted

const pulse = "set lamp on; wait 1s; set lamp off"

test "a timer fires once for a stretch, which only a change that fails its test can break" {
  dusk = "rule r; when lux < 30 for 60s; {pulse}"
  expect play(dusk, "10 lux 25; 20 lux 25; 30 lux 5; 200 lux 6") == "70 on, 71 off"
  expect play(dusk, "10 lux 25; 20 lux unavailable; 30 lux 25") == "90 on, 91 off"
  expect play(dusk, "10 lux 25; 70 lux 30") == ""
  expect play(dusk, "10 lux 25; 70.000001 lux 30") == "70 on, 71 off"
}

type Length = Int where 1 <= it <= 5

// `levels` has each second's reading, if any. The answer comes from the readings alone, with no
// timer.
test "a trigger fires just when its test has held for its length, and no longer" (
  levels: [u8?; 24],
  length: Length,
) {
  readings =
    List.filled_by(24, n => n).filter_map(second => "{second} lux {(try levels[second]) % 3}")
  is_dark = List.filled_by(30, second => {
    levels.first_items(second + 1).filter_map(level => level).last() is some(level)
      and level % 3 < 2
  })

  firings = List.filled_by(30 - length, n => n + length).filter(second => {
    is_dark[second - length..second + 1].all(held => held)
      and is_dark.get(second - length - 1) != true
  })

  dusk = "rule r; when lux < 2 for {length}s; set lamp on; wait 500ms; set lamp off"
  expect play(dusk, (["0 door shut"] + readings).join(";"))
    == firings.map(second => "{second} on, {second} off").join(", ")
}

test "a timer that would end with the history, or long after it, never fires" {
  expect play("rule r; when lux < 30 for {each("1h", "9000y", "30000y")}; {pulse}", "0 lux 1") == ""
}

test "a change that's undone in the same moment starts a timer over" {
  flicker = """
    device fan off
    rule flick; when door changes; set fan off; set fan on
    rule r; when fan is on for 60s; {pulse}
    """
  expect play(flicker, "10 door open; 40 door shut") == "100 on, 101 off"
}

test "a starting value begins no stretch, even if later values pass the test too" {
  dimmer =
    "device fan 1; rule up; when door changes; set fan 2; rule r; when fan > 0 for 5s; {pulse}"
  expect play(dimmer, "10 door open") == ""
}

test "a set in the moment that a timer ends is too late to drop it" {
  brief = """
    device fan off
    rule spin; when door changes; set fan on; wait 60s; set fan off
    rule r; when fan is on for 60s; {pulse}
    """
  expect play(brief, "10 door open") == "70 on, 71 off"
}

test "conditions are checked when a timer ends, and only then" {
  dark = "rule r; when door is open for 60s; if lux < 30; {pulse}"
  expect play(dark, "0 lux 90; 10 door open; 70 lux 5") == "70 on, 71 off"
  expect play(dark, "0 lux 5; 10 door open; 70 lux 90; 80 lux 5") == ""
}

test "a timer starts even if the same change triggers its rule by another line" {
  expect play("rule r; when door changes; when door is open for 60s; {pulse}", "10 door open")
    == "10 on, 11 off, 70 on, 71 off"
}

test "a timer restarts its rule's delay when it ends, and not when it starts" {
  hold = "rule r; when door is open for 10s; set lamp on; wait 60s; set lamp off"
  expect play(hold, "0 door open; 20 door shut; 30 door open") == "10 on, 100 off"
  expect play(hold, "0 door open; 20 door shut; 30 door open; 35 door shut") == "10 on, 70 off"
}

test "a loop through a timer has the same count as one through a delay" {
  opening = each("when tick is 1; wait 1s", "when tick is 1 for 1s")
  ticker = """
    device tick 0
    rule begin; when door changes; set tick 1
    rule r; {opening}; set tick 0; set tick 1
    """

  // Its 1,050th run is refused as it's triggered, which is before a delay but after a timer.
  expect play(ticker, "10 door open")
    == if opening.contains("for") { "1060 loop [1]" } else { "1059 loop [1]" }
}

test "a timer that's dropped uses up none of its chain's runs" {
  ticker = """
    device tick 0
    rule begin; when door is open; set tick 1
    rule r; when tick is 1 for 1s; set tick 0; set tick 1
    rule end; when door is shut; set tick 0
    """
  expect play(ticker, "10 door open; 1059.5 door shut") == ""
}
