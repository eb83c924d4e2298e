// A slow, plain model of a replay, written from README.md. It looks at every minute in turn, and
// must call nothing of the real code's.
import random { Rng }

pub const minutes = 12
const devices: List<Text> = ["fan", "lamp", "pump"]
const sensors: List<Text> = ["door", "lux"]

pub fn stamp(minute: Int) -> Text { "2026-12-01T00:{minute.zero_pad(2)}:00Z" }

// ## Random rules and histories

// `rank` is a number's place among the numbers below, and is none for a word.
pub data Value { text: Text, rank: Int? }

const numbers: List<Text> = ["-10", "-1.5", "0", "0.000001", "2", "10", "9000000000.000001"]
const words: List<Text> = ["on", "On", "off", "inf", "unavailable"]

data Question { name: Text, operator: Text, value: Value }
type When = changes(Text) | becomes(Question) | clock(Int)
type Step = check(Question) | before(minute: Int) | wait(Int) | set(Text, Value)
type Rule { whens: List<When>, steps: List<Step> }
pub type RuleSet { pub readonly devices: Map<Text, Value>, rules: List<Rule> }
pub data Reading { minute: Int, sensor: Text, value: Value }

// Each home has only a few values, so that its rules and readings often meet.
pub data Home { values: List<Value> }

fn pick<T: Copy>(edit rng: Rng, choices: [T]) -> T { choices[rng.below(choices.size)] }

pub fn random_home(edit rng: Rng) -> Home {
  var values = List.filled_by(numbers.size, n => Value { text: numbers[n], rank: n })
    + words.map(text => Value { text, rank: none })
  rng.shuffle(edit values)
  Home { values: copy values[..3] }
}

fn Home.random_question(self, edit rng: Rng) -> Question {
  value = pick(edit rng, @values)
  operators: List<Text> = ["is", "is not", "<", "<=", ">", ">="]
  operator = pick(edit rng, if value.rank is none { operators[..2] } else { operators[..] })
  Question { name: pick(edit rng, devices + sensors), operator, value }
}

fn Home.random_rule(self, edit rng: Rng, declared: [Text]) -> Rule {
  (when_count, step_count) = (1 + rng.below(2), 1 + rng.below(4))
  whens = List.filled_by(when_count, _ => match rng.below(5) {
    0 => When.clock(rng.below(minutes + 1))
    1 | 2 => When.changes(pick(edit rng, devices + sensors))
    else => When.becomes(@random_question(edit rng))
  })

  steps = List.filled_by(step_count, n => match if n == step_count - 1 { 9 } else { rng.below(8) } {
    0 | 1 => Step.check(@random_question(edit rng))
    2 => Step.before(1 + rng.below(minutes))
    3 | 4 => Step.wait(1 + rng.below(3))
    else => Step.set(pick(edit rng, declared), pick(edit rng, @values))
  })

  Rule { whens, steps }
}

// A device that the rules don't declare is a sensor to them.
pub fn Home.random_rules(self, edit rng: Rng) -> RuleSet {
  var declared = devices
  rng.shuffle(edit declared)
  declared.truncate(1 + rng.below(4))
  count = 1 + rng.below(5)
  RuleSet {
    devices: Map.of(declared, device => (device, pick(edit rng, @values))),
    rules: List.filled_by(count, _ => @random_rule(edit rng, declared)),
  }
}

// Some drafts change only one rule, and so mostly agree with the current ones.
pub fn Home.random_draft(self, edit rng: Rng, current: RuleSet) -> RuleSet {
  if rng.below(3) > 0 { return @random_rules(edit rng) }
  var draft = copy current
  position = rng.below(draft.rules.size)
  draft.rules[position] = @random_rule(edit rng, current.devices.keys())
  draft
}

pub fn Home.random_readings(self, edit rng: Rng) -> List<Reading> {
  recorded = sensors + devices.filter(_ => rng.below(3) == 0)
  var readings = List<Reading>()
  for minute in 0..minutes {
    for sensor in recorded {
      if rng.below(2) == 0 {
        readings.push(Reading { minute, sensor, value: pick(edit rng, @values) })
      }
    }
  }

  rng.shuffle(edit readings)
  readings
}

fn Question.line(self) -> Text { "{@name} {@operator} {@value.text}" }

fn When.line(self) -> Text {
  match self {
    :changes(name) => "when {name} changes"
    :becomes(question) => "when {question.line()}"
    :clock(minute) => "when time is 00:{minute.zero_pad(2)}"
  }
}

fn Step.line(self) -> Text {
  match self {
    :check(question) => "if {question.line()}"
    :before(minute) => "if time between 23:00 and 00:{minute.zero_pad(2)}"
    :wait(length) => "wait {length}m"
    :set(device, value) => "set {device} {value.text}"
  }
}

pub fn RuleSet.upload(self) -> Text {
  var lines = @devices.map((device, value) => "device {device} {value.text}")
  for n, rule in @rules {
    lines.push("rule r{n}")
    lines.append(rule.whens.map(When.line) + rule.steps.map(Step.line))
  }

  lines.join("\n")
}

pub fn history_text(readings: [Reading]) -> Text {
  readings
    .map(reading => "{stamp(reading.minute)} {reading.sensor} {reading.value.text}")
    .join("\n")
}

// ## Replaying

// `run` is a position in a trace's `path`. A reading and a starting value are part of no run.
data Cause { minute: Int, what: Text, run: Int?, earlier: Frozen<Cause>? }

// A chain of causes. `path` has the rule of each of its runs.
data Trace { path: List<Int> = [], latest: Frozen<Cause>? = none }

fn Trace.plus(take self, minute: Int, what: Str) -> Trace {
  run = if @path.is_empty() { none } else { some(@path.size - 1) }
  Trace { path: take @path, latest: Frozen.of(Cause { minute, what, run, earlier: take @latest }) }
}

data Known { value: Value, since: Int, trace: Trace }
data Sleeper { since: Int, length: Int, next_step: Int, trace: Trace }

// How things stand at the end of a minute.
data Snapshot { known: Map<Text, Known>, sleepers: Map<Int, Sleeper>, looping: List<Int> }

type World {
  rules: List<Rule>,
  minute: Int = 0,
  known: Map<Text, Known> = Map(),
  sleepers: Map<Int, Sleeper> = Map(),
  next_round: Map<Int, Trace> = Map(),
  looping: List<Int> = [],
}

fn Question.holds_for(self, known: Value?) -> Bool {
  value = known else return false
  if value == @value { return @operator is "is" | "<=" | ">=" }
  (some(rank), some(limit)) = (value.rank, @value.rank) else return @operator == "is not"
  if rank < limit { @operator is "<" | "<=" | "is not" } else { @operator is ">" | ">=" | "is not" }
}

fn World.trigger(edit self, rule: Int, when: When, trace: Trace) {
  if @next_round.has(rule) { return }
  if trace.path.find_last_where(each => each == rule) is some(last) and last >= 1_000 {
    for each in trace.path[last..] { @looping.push_unique(each) }
    return
  }

  longer = Trace { ..trace, path: trace.path + [rule] }
  @next_round[rule] = longer.plus(@minute, "rule r{rule}: {when.line()}")
}

fn World.assign(edit self, name: Str, value: Value, trace: Trace) {
  before = @known.get(name)?.value
  if before == value { return }
  @known[name] = Known { value, since: @minute, trace }
  for n, rule in copy @rules {
    for when in rule.whens {
      fires = match when {
        :changes(watched) => watched == name
        :becomes(asked) =>
          asked.name == name and asked.holds_for(value) and not asked.holds_for(before)
        :clock(_) => false
      }

      if fires { @trigger(n, when, trace) }
    }
  }
}

fn World.run(edit self, rule: Int, first_step: Int, take trace: Trace) {
  for n in first_step..@rules[rule].steps.size {
    step = @rules[rule].steps[n]
    line = "rule r{rule}: {step.line()}"
    match step {
      :check(asked) => {
        seen = @known.get(asked.name) else return
        if not asked.holds_for(seen.value) { return }
        trace = trace.plus(@minute, "{line} ({seen.value.text} since {stamp(seen.since)})")
      }
      :before(minute) => {
        if @minute >= minute { return }
        trace = trace.plus(@minute, line)
      }
      :wait(length) => {
        @sleepers[rule] = Sleeper {
          since: @minute,
          length,
          next_step: n + 1,
          trace: trace.plus(@minute, line),
        }

        return
      }
      :set(device, value) => {
        @sleepers.swap_remove(rule)
        @assign(device, value, trace.plus(@minute, line))
      }
    }
  }
}

fn replay(rule_set: RuleSet, readings: [Reading]) -> List<Snapshot> {
  rules = rule_set.rules
  var world = World { rules }, snapshots = List<Snapshot>()
  for device, value in rule_set.devices {
    trace = Trace {}.plus(0, "device {device}: started as {value.text}")
    world.known[device] = Known { value, since: 0, trace }
  }

  for minute in 0..minutes {
    world.minute = minute
    for Reading { sensor, value, .. } in readings
        .filter(each => each.minute == minute and not rule_set.devices.has(each.sensor))
        .sorted_by(each => each.sensor) {
      world.assign(sensor, value, Trace {}.plus(minute, "sensor {sensor}: read {value.text}"))
    }

    for n, rule in rules {
      if rule.whens.has(:clock(minute)) { world.trigger(n, :clock(minute), Trace {}) }
    }

    for n in 0..rules.size {
      sleeper = world.sleepers.get(n) else continue
      if sleeper.since + sleeper.length != minute { continue }
      world.sleepers.swap_remove(n)
      world.run(n, sleeper.next_step, sleeper.trace)
    }

    while not world.next_round.is_empty() {
      round = replace(edit world.next_round, Map())
      for n in 0..rules.size {
        if round.get(n) is some(trace) { world.run(n, 0, trace) }
      }
    }

    snapshots.push(Snapshot {
      known: world.known,
      sleepers: world.sleepers,
      looping: replace(edit world.looping, []),
    })
  }

  snapshots
}

// ## Replies

// Returns a replay's lines in the order that they're sent.
pub fn replay_lines(readings: [Reading], current: RuleSet, draft: RuleSet) -> List<Text> {
  (was, would_be) = (replay(current, readings), replay(draft, readings))
  var lines = List<Text>()
  for end in 0..=minutes {
    for (side, snapshots) in [("current", was[..]), ("draft", would_be[..])] {
      snapshot = snapshots.get(end) else continue
      names = snapshot.looping.sorted().map(rule => "r{rule}").join(" ")
      if names != "" { lines.push("LOOP {side} {stamp(end)} {names}") }
    }

    for device in devices.sorted() {
      starting = current.devices.get(device) else draft.devices.get(device) else continue
      pairs = List.filled_by(
        minutes,
        n => (
          if current.devices.has(device) { was[n].of(device).value.text } else { starting.text },
          if draft.devices.has(device) { would_be[n].of(device).value.text } else { starting.text },
        ),
      )

      (a, b) = pairs[..end].last() else continue
      if a == b or pairs.get(end) == (a, b) { continue }
      start = (pairs[..end].find_last_where(pair => pair != (a, b)) else -1) + 1
      ending = if end == minutes { " ongoing" } else { "" }
      lines.push("DIFF {device} {stamp(start)} {stamp(end)} current={a} draft={b}{ending}")
    }
  }

  lines
}

fn Snapshot.of(self, device: Str) -> read Known {
  @known.get(device) else panic("every device has a value")
}

pub fn why_lines(readings: [Reading], rule_set: RuleSet, device: Str, minute: Int) -> List<Text> {
  snapshot = replay(rule_set, readings)[minute]
  known = snapshot.of(device)
  var lines = ["STATE {device} {known.value.text} since {stamp(known.since)}"] + known.trace.lines()
  for n, rule in rule_set.rules {
    sleeper = snapshot.sleepers.get(n) else continue
    last_set = rule.steps.find_last_where(step => step is :set(name, _) and name == device)
    if last_set is some(position) and position >= sleeper.next_step {
      lines.push("WAITING {stamp(sleeper.since)} rule r{n}: {Step.wait(sleeper.length).line()}")
    }
  }

  lines
}

// Shows each rule's last two runs, and whatever began the chain.
fn Trace.lines(self) -> List<Text> {
  runs_by_rule = List.filled_by(@path.size, run => run).group_by(run => @path[run])
  shown = runs_by_rule.values().flat_map(runs => copy runs.last_items(2))
  var lines = List<Text>(), hidden = 0, next = copy @latest
  while next.take() is some(cause) {
    next = copy cause.earlier
    if cause.run is some(run) and not shown.has(run) and next is not none {
      hidden += 1
    } else {
      if hidden > 0 {
        lines.push("SKIPPED {hidden} earlier steps of the same rules")
      }

      hidden = 0
      lines.push("CAUSE {stamp(cause.minute)} {cause.what}")
    }
  }

  lines
}
