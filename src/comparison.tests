import ./helpers { hour_of, rules_of }

fn compare(current: Str, draft: Str, readings: Str) -> List<Text> {
  var comparison = Comparison(hour_of(readings), rules_of(current), rules_of(draft))
  var findings = List<Finding>()
  budget = each(1, 1_000_000)
  while not comparison.advance(budget, edit findings) {}
  findings.map(finding => match finding {
    :difference(device, Period { start, end, pair }, is_open) => {
      times = "{start - Moment.epoch()}-{if is_open { "" } else { "{end - Moment.epoch()}" }}"
      "{device} {times} {pair.current}/{pair.draft}"
    }
    :endless_loop(side, at, rules) => {
      names = comparison.rules_of(side).names_of(rules)
      "{side.name} loops at {at - Moment.epoch()}: {names.join(" ")}"
    }
  })
}

fn door_light(level: Str, delay: Str) -> Text {
  "device lamp off; rule r; when door changes; set lamp {level}; wait {delay}; set lamp off"
}

test "a difference starts and ends to the microsecond" {
  expect compare(door_light("on", "60s"), door_light("on", "20s"), "10.000001 door open")
    == ["lamp 30.000001s-70.000001s on/off"]
}

test "a period ends when either value changes" {
  expect compare(door_light("100", "60s"), door_light("40", "20s"), "0 door open")
    == ["lamp 0s-20s 100/40", "lamp 20s-60s 100/off"]
}

test "a change that's undone in the same moment neither makes a period nor splits one" {
  expect compare(door_light("on", "20s"), "device lamp off", "10 door open; 30 door shut")
    == ["lamp 10s-50s on/off"]
  expect compare(door_light("on", "20s"), door_light("on", "21s"), "10 door open; 30 door shut")
    == ["lamp 50s-51s off/on"]
}

test "a difference that outlasts the history is marked as open" {
  expect compare(door_light("on", "60s"), door_light("on", "9000y"), "10 door open")
    == ["lamp 70s- off/on"]
  expect compare("device lamp on", "device lamp off", "10 door open") == ["lamp 0s- on/off"]
}

test "differences that end together are in order of device name, however they came about" {
  devices = "device pump 0; device fan 0; device lamp 0;"
  current = devices + "rule r; when door is shut; set pump 2"
  draft = devices + """
    rule start; when door is open; set pump 1; set lamp 1; set fan 1
    rule more; when door is shut; set lamp 3; set fan 3
    """
  expect compare(current, draft, "10 door open; 20 door shut") == [
    "fan 10s-20s 0/1", "lamp 10s-20s 0/1", "pump 10s-20s 0/1",
    "fan 20s- 0/3", "lamp 20s- 0/3", "pump 20s- 2/1",
  ]
}

test "a device stays as it starts under rules that don't declare it, whatever was recorded" {
  watcher = "device fan off; rule r; when lamp is broken; set fan on"
  expect compare(watcher, door_light("on", "20s"), "5 lamp on; 10 door open")
    == ["lamp 10s-30s off/on"]
}

test "a loop is reported with its side and its rules" {
  quarrel = "device lamp off; rule up; when door changes; when lamp is off; set lamp on; rule down; when lamp is on; set lamp off"
  expect compare("device lamp off", quarrel, "10 door open") == ["draft loops at 10s: up down"]
}

test "a rule that a loop only sets off isn't named, even if it answers its own change once" {
  capped = """
    device fan off; device heating 18
    rule begin; when door changes; set fan low
    rule faster; when fan is low; set fan high
    rule slower; when fan is high; set fan low
    rule boost; when fan is high; set heating 25
    rule cap; when heating changes; if heating > 22; set heating 22
    """
  expect compare("", capped, "10 door open").filter(line => line.contains("loops"))
    == ["draft loops at 10s: faster slower"]
}

test "rules that take turns to keep a loop going are all named" {
  thermostat = """
    device heating off; device check done
    rule notice; when door changes; when heating changes; set check due
    rule cool; when check is due; if heating is on; set check done; set heating off
    rule warm; when check is due; if check is due; set check done; set heating on
    """
  expect compare("", thermostat, "10 door open").filter(line => line.contains("loops"))
    == ["draft loops at 10s: notice cool warm"]
}

// ## Loops that are built from a known answer

type Worker = Int where 0 <= it < 8
type Blinks = Int where 1 <= it <= 40

// A loop in which a manager hands each worker its turn, and has to be told when that's done.
fn rota(last: Worker, is_slow: Bool) -> Text {
  pause = if is_slow { "wait 1ms;" } else { "" }
  workers = List.filled_by(last + 1, n => """
    rule worker-{n}; when job is open; if job is open; if turn is {n}
    set job taken; {pause} set turn {(n + 1) % (last + 1)}; set bell 1; set bell 0

    """)

  """
    device job taken; device turn 0; device bell 0
    rule manager; when door changes; when bell is 1; set job open
    {workers.join("")}
    """
}

// A circle that the rota sets off, and that ends by itself, having no effect on the rota.
fn blinker(blinks: Blinks) -> Text {
  """
    device signal off; device lamp off
    rule alert; when bell is 1; set signal on; wait {blinks}s; set signal off
    rule blink; when bell is 1; when lamp is on; if signal is on; wait 1s; set lamp on; set lamp off
    """
}

test "a loop's rules are all named, and a short circle that it sets off isn't" (
  last: Worker,
  is_slow: Bool,
  blinks: Blinks,
) {
  names = ["manager"] + List.filled_by(last + 1, n => "worker-{n}")
  loops = compare("", rota(last, is_slow) + blinker(blinks), "10 door open")
    .filter(line => line.contains("loops"))
  expect loops.size == 1 and loops[0].ends_with(": {names.join(" ")}")
}
