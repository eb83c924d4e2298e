// A slow, plain model of a replay, written from README.md. It must call nothing of the real code's,
// and it has its own clocks, so that it doesn't depend on the libraries for zones and schedules.
import random { Rng }

const devices: List<Text> = ["fan", "lamp", "pump"]
const sensors: List<Text> = ["door", "lux"]

// ## Time

// Every clock time and interval in a rule, and every zone's offset, is a multiple of this.
const tick = 15m

// A zone, in the days around one change of its clocks.
data Zone { name: Text?, offset: Duration, change: Moment, later_offset: Duration }

fn zone(name: Str?, offset: Duration, change: Int, later_offset: Duration) -> Zone {
  Zone { name, offset, change: Moment.from_seconds(change), later_offset }
}

const utc = zone(none, 0s, 0, 0s)

const zones: List<Zone> = [
  utc,
  zone("Europe/Berlin", 1h, 1_774_746_000, 2h),  // 2026-03-29T01:00:00Z
  zone("Europe/Berlin", 2h, 1_792_890_000, 1h),  // 2026-10-25T01:00:00Z
  zone("Australia/Lord_Howe", 630m, 1_791_041_400, 11h),  // 2026-10-03T15:30:00Z
  zone("America/Santiago", -3h, 1_775_358_000, -4h),  // 2026-04-05T03:00:00Z, back over midnight
  zone("America/Santiago", -4h, 1_788_667_200, -3h),  // 2026-09-06T04:00:00Z, past midnight
  zone("Asia/Kathmandu", 345m, 1_798_740_900, 345m),  // 2026-12-31T18:15:00Z, the new year
]

// Returns the date and time on the wall, as the moment that has them in UTC.
fn Zone.wall(self, at: Moment) -> Moment {
  at + if at < @change { @offset } else { @later_offset }
}

fn minute_of_day(wall: Moment) -> Int { wall.micros().floor_div(60_000_000).floor_mod(1_440) }

const weekdays: List<Text> = ["thu", "fri", "sat", "sun", "mon", "tue", "wed"]  // from 1970-01-01

fn weekday(wall: Moment) -> Text {
  weekdays[wall.micros().floor_div(86_400_000_000).floor_mod(7)]
}

fn is_tick(at: Moment) -> Bool { at.micros() % tick.micros() == 0 }

// True if this is when the wall clock first reaches or passes that minute of its day.
fn Zone.strikes(self, at: Moment, minute: Int) -> Bool {
  if not is_tick(at) { return false }
  var reached = @wall(at - tick)
  for back in 2..=8 { reached = max(reached, @wall(at - tick * back)) }
  while reached < @wall(at) {
    reached += tick
    if minute_of_day(reached) == minute { return true }
  }

  false
}

// True if a whole number of these intervals have passed since midnight UTC.
fn is_on_beat(at: Moment, minutes: Int) -> Bool { is_tick(at) and minute_of_day(at) % minutes == 0 }

pub fn stamp(at: Moment) -> Text {
  (second, micros) = (at.micros().floor_div(1_000_000), at.micros().floor_mod(1_000_000))
  var digits = micros.zero_pad(6)
  while digits.ends_with("0") { _ = digits.pop() }
  "{Moment.from_seconds(second)}".first_bytes(19) + if digits == "" { "Z" } else { ".{digits}Z" }
}

fn clock_text(minute: Int) -> Text { "{(minute / 60).zero_pad(2)}:{(minute % 60).zero_pad(2)}" }

// ## Random rules and histories

// `rank` is a number's place among the numbers below, and is none for a word.
pub data Value { text: Text, rank: Int? }

const numbers: List<Text> = ["-10", "-1.5", "0", "0.000001", "2", "10", "9000000000.000001"]
const words: List<Text> = ["on", "On", "off", "inf", "unavailable"]

data Question { name: Text, operator: Text, value: Value }

type When =
  | changes(Text)
  | becomes(Question)
  | lasts(Question, Duration)
  | clock(Int)
  | repeat(minutes: Int)

type Step =
  | check(Question)
  | between(from: Int, until: Int)
  | on_days(List<Text>)
  | wait(Duration)
  | set(Text, Value)

type Rule { whens: List<When>, steps: List<Step> }
pub type RuleSet { pub readonly devices: Map<Text, Value>, rules: List<Rule>, zone: Zone }
pub data Reading { at: Moment, sensor: Text, value: Value }

// So that its rules and readings often meet, a home has only a few values, and most things happen
// at or next to one of the twelve moments that are `stride` apart from `origin`.
pub type Home {
  values: List<Value>,
  zone: Zone,
  origin: Moment,
  stride: Duration,
  pub readonly start: Moment,
  pub readonly end: Moment,
}

fn pick<T: Copy>(edit rng: Rng, choices: [T]) -> T { choices[rng.below(choices.size)] }

fn random_home(edit rng: Rng) -> Home {
  var values = List.filled_by(numbers.size, n => Value { text: numbers[n], rank: n })
    + words.map(text => Value { text, rank: none })
  rng.shuffle(edit values)
  (local, stride) = (pick(edit rng, zones), pick(edit rng, [tick, 30m, 6h]))
  origin = local.change - stride * rng.below(12)
  (start, end) = (origin + random_nudge(edit rng), origin + stride * 12 + random_nudge(edit rng))
  Home { values: copy values[..3], zone: local, origin, stride, start, end }
}

fn random_nudge(edit rng: Rng) -> Duration { pick(edit rng, [0s, 0s, 0s, 0s, 1us, -1us, 250ms]) }

pub fn Home.random_moment(self, edit rng: Rng) -> Moment {
  min(max(@origin + @stride * rng.below(13) + random_nudge(edit rng), @start), @end - 1us)
}

// This may be a time that the clocks skip, or show twice.
fn Home.random_clock_time(self, edit rng: Rng) -> Int {
  offset = pick(edit rng, [@zone.offset, @zone.later_offset])
  minute_of_day(@origin + @stride * rng.below(13) + offset)
}

// None is shorter than a stride, or a loop that it sets off would make the model too slow.
fn Home.random_interval(self, edit rng: Rng) -> Int {
  pick(edit rng, [15, 30, 45, 60, 90, 360, 480, 1_440].filter(minutes => 1m * minutes >= @stride))
}

fn Home.random_window(self, edit rng: Rng) -> Step {
  (from, until) = (@random_clock_time(edit rng), @random_clock_time(edit rng))
  if from != until and rng.below(3) > 0 { return :between(from, until) }
  :on_days(List.filled_by(1 + rng.below(5), _ => pick(edit rng, weekdays)))
}

// Only a loop of very short delays uses up its runs before the history ends.
fn Home.random_delay(self, edit rng: Rng) -> Duration {
  if rng.below(8) == 0 { return 1us }
  @stride * (1 + rng.below(3)) + random_nudge(edit rng)
}

fn Home.random_question(self, edit rng: Rng) -> Question {
  value = pick(edit rng, @values)
  operators: List<Text> = ["is", "is not", "<", "<=", ">", ">="]
  operator = pick(edit rng, if value.rank is none { operators[..2] } else { operators[..] })
  Question { name: pick(edit rng, devices + sensors), operator, value }
}

fn Home.random_rule(self, edit rng: Rng, declared: [Text]) -> Rule {
  (when_count, step_count) = (1 + rng.below(2), 1 + rng.below(pick(edit rng, [4, 7])))
  whens = List.filled_by(when_count, _ => match rng.below(8) {
    0 => When.clock(@random_clock_time(edit rng))
    1 => When.repeat(@random_interval(edit rng))
    2 | 3 => When.changes(pick(edit rng, devices + sensors))
    4 | 5 => When.lasts(@random_question(edit rng), @random_delay(edit rng))
    else => When.becomes(@random_question(edit rng))
  })

  steps = List.filled_by(step_count, n => match if n == step_count - 1 { 9 } else { rng.below(8) } {
    0 | 1 => Step.check(@random_question(edit rng))
    2 => @random_window(edit rng)
    3 | 4 => Step.wait(@random_delay(edit rng))
    else => Step.set(pick(edit rng, declared), pick(edit rng, @values))
  })

  Rule { whens, steps }
}

// A device that the rules don't declare is a sensor to them.
fn Home.random_rules(self, edit rng: Rng) -> RuleSet {
  var declared = devices
  rng.shuffle(edit declared)
  declared.truncate(1 + rng.below(4))
  count = 1 + rng.below(5)
  RuleSet {
    devices: Map.of(declared, device => (device, pick(edit rng, @values))),
    rules: List.filled_by(count, _ => @random_rule(edit rng, declared)),
    zone: if rng.below(5) == 0 { utc } else { @zone },
  }
}

// Some drafts change only one rule, and so mostly agree with the current ones.
fn Home.random_draft(self, edit rng: Rng, current: RuleSet) -> RuleSet {
  if rng.below(3) > 0 { return @random_rules(edit rng) }
  var draft = copy current
  position = rng.below(draft.rules.size)
  draft.rules[position] = @random_rule(edit rng, current.devices.keys())
  draft
}

pub fn Home.random_readings(self, edit rng: Rng) -> List<Reading> {
  recorded = sensors + devices.filter(_ => rng.below(3) == 0)
  var readings = List<Reading>()
  for sensor in recorded {
    for at in Set.of(List.filled_by(rng.below(16), _ => @random_moment(edit rng))) {
      readings.push(Reading { at, sensor, value: pick(edit rng, @values) })
    }
  }

  rng.shuffle(edit readings)
  readings
}

// A home with a history and two rule sets, which is where every random test begins.
pub data Trial { home: Home, readings: List<Reading>, current: RuleSet, draft: RuleSet }

pub fn random_trial(edit rng: Rng) -> Trial {
  home = random_home(edit rng)
  (readings, current) = (home.random_readings(edit rng), home.random_rules(edit rng))
  draft = home.random_draft(edit rng, current)
  Trial { home, readings, current, draft }
}

// With no `devices`, that option is left out.
pub data Options { devices: List<Text> = [], from: Moment? = none, to: Moment? = none }

pub fn Trial.random_options(self, edit rng: Rng) -> Options {
  declared = @current.devices.keys() + @draft.devices.keys()
  (a, b) = (@home.random_moment(edit rng), @home.random_moment(edit rng))
  Options {
    devices: List.filled_by(rng.below(3), _ => pick(edit rng, declared)),
    from: if rng.below(3) > 0 { min(a, b) } else { none },
    to: if rng.below(3) > 0 {
      max(a, b) + if a == b { 1us } else { 0s }
    } else {
      none
    },
  }
}

pub fn Options.parts(self) -> List<Text> {
  var parts = List<Text>()
  if @to is some(to) { parts.push("to={stamp(to)}") }
  if not @devices.is_empty() { parts.push("device={@devices.join(",")}") }
  if @from is some(from) { parts.push("from={stamp(from)}") }
  parts
}

fn Question.line(self) -> Text { "{@name} {@operator} {@value.text}" }

fn When.line(self) -> Text {
  match self {
    :changes(name) => "when {name} changes"
    :becomes(question) => "when {question.line()}"
    :lasts(question, length) => "when {question.line()} for {length.micros()}us"
    :clock(minute) => "when time is {clock_text(minute)}"
    :repeat(minutes) => "when every {minutes}m"
  }
}

fn Step.line(self) -> Text {
  match self {
    :check(question) => "if {question.line()}"
    :between(from, until) => "if time between {clock_text(from)} and {clock_text(until)}"
    :on_days(days) => "if day is {days.join(" ")}"
    :wait(length) => "wait {length.micros()}us"
    :set(device, value) => "set {device} {value.text}"
  }
}

pub fn RuleSet.upload(self) -> Text {
  var lines = @devices.map((device, value) => "device {device} {value.text}")
  if @zone.name is some(name) { lines.push("zone {name}") }
  for n, rule in @rules {
    lines.push("rule r{n}")
    lines.append(rule.whens.map(When.line) + rule.steps.map(Step.line))
  }

  lines.join("\n")
}

pub fn history_text(readings: [Reading]) -> Text {
  readings.map(reading => "{stamp(reading.at)} {reading.sensor} {reading.value.text}").join("\n")
}

// ## Replaying

// `run` is a position in a trace's `path`. A reading and a starting value are part of no run.
data Cause { at: Moment, what: Text, run: Int?, earlier: Frozen<Cause>? }

// A chain of causes. `path` has the rule of each of its runs.
data Trace { path: List<Int> = [], latest: Frozen<Cause>? = none }

fn Trace.plus(take self, at: Moment, what: Str) -> Trace {
  run = if @path.is_empty() { none } else { some(@path.size - 1) }
  Trace { path: take @path, latest: Frozen.of(Cause { at, what, run, earlier: take @latest }) }
}

data Known { value: Value, since: Moment, trace: Trace }
data Sleeper { since: Moment, length: Duration, next_step: Int, trace: Trace }

// A test has held since this change, and the trigger fires at `until` if it goes on holding.
data Stretch { since: Moment, until: Moment, trace: Trace }

// How things stand at the end of a moment.
data Snapshot { at: Moment, values: Map<Text, Value>, looping: List<Int> }

type World {
  rules: List<Rule>,
  zone: Zone,
  now: Moment,
  past: List<Snapshot> = [],
  known: Map<Text, Known> = Map(),
  sleepers: Map<Int, Sleeper> = Map(),
  stretches: Map<(Int, Int), Stretch> = Map(),  // by the rule, and the place among its triggers
  next_round: Map<Int, Trace> = Map(),
  looping: List<Int> = [],
}

fn Question.holds_for(self, known: Value?) -> Bool {
  value = known else return false
  if value == @value { return @operator is "is" | "<=" | ">=" }
  (some(rank), some(limit)) = (value.rank, @value.rank) else return @operator == "is not"
  if rank < limit { @operator is "<" | "<=" | "is not" } else { @operator is ">" | ">=" | "is not" }
}

fn World.trigger(edit self, rule: Int, when: When, trace: Trace) {
  if @next_round.has(rule) { return }
  late = trace.path[min(trace.path.size, 1_000)..]
  if late.find(rule) is some(first)
      and (late.count(each => each == rule) == 50 or trace.path.size >= 2_000) {
    for each in late[first..] { @looping.push_unique(each) }
    return
  }

  longer = Trace { ..trace, path: trace.path + [rule] }
  @next_round[rule] = longer.plus(@now, "rule r{rule}: {when.line()}")
}

fn World.assign(edit self, name: Str, value: Value, trace: Trace) {
  before = @known.get(name)?.value
  if before == value { return }
  @known[name] = Known { value, since: @now, trace }
  for n, rule in copy @rules {
    for place, when in rule.whens {
      fires = match when {
        :changes(watched) => watched == name
        :becomes(asked) | :lasts(asked, _) =>
          asked.name == name and asked.holds_for(value) and not asked.holds_for(before)
        :clock(_) | :repeat(_) => false
      }

      if when is :lasts(asked, length) {
        if fires {
          @stretches[(n, place)] = Stretch { since: @now, until: @now + length, trace }
        }

        if asked.name == name and not asked.holds_for(value) { @stretches.swap_remove((n, place)) }
      } else if fires {
        @trigger(n, when, trace)
      }
    }
  }
}

fn World.run(edit self, rule: Int, first_step: Int, take trace: Trace) {
  for n in first_step..@rules[rule].steps.size {
    step = @rules[rule].steps[n]
    line = "rule r{rule}: {step.line()}"
    match step {
      :check(asked) => {
        seen = @known.get(asked.name) else return
        if not asked.holds_for(seen.value) { return }
        trace = trace.plus(@now, "{line} ({seen.value.text} since {stamp(seen.since)})")
      }
      :between(from, until) => {
        since_opening = (minute_of_day(@zone.wall(@now)) - from).floor_mod(1_440)
        if since_opening >= (until - from).floor_mod(1_440) { return }
        trace = trace.plus(@now, line)
      }
      :on_days(days) => {
        if not days.has(weekday(@zone.wall(@now))) { return }
        trace = trace.plus(@now, line)
      }
      :wait(length) => {
        @sleepers[rule] = Sleeper {
          since: @now,
          length,
          next_step: n + 1,
          trace: trace.plus(@now, line),
        }

        return
      }
      :set(device, value) => {
        @sleepers.swap_remove(rule)
        @assign(device, value, trace.plus(@now, line))
      }
    }
  }
}

fn World.live_through(edit self, readings: [Reading]) {
  for Reading { sensor, value, .. } in readings.sorted_by(each => each.sensor) {
    @assign(sensor, value, Trace {}.plus(@now, "sensor {sensor}: read {value.text}"))
  }

  for n, rule in copy @rules {
    for when in rule.whens {
      if when is :clock(minute) and @zone.strikes(@now, minute) { @trigger(n, when, Trace {}) }
      if when is :repeat(minutes) and is_on_beat(@now, minutes) { @trigger(n, when, Trace {}) }
    }
  }

  for n, rule in copy @rules {
    for place, when in rule.whens {
      stretch = @stretches.get((n, place)) else continue
      if stretch.until == @now { @trigger(n, when, stretch.trace) }
    }
  }

  for n in 0..@rules.size {
    sleeper = @sleepers.get(n) else continue
    if sleeper.since + sleeper.length != @now { continue }
    @sleepers.swap_remove(n)
    @run(n, sleeper.next_step, sleeper.trace)
  }

  while not @next_round.is_empty() {
    round = replace(edit @next_round, Map())
    for n in 0..@rules.size {
      if round.get(n) is some(trace) { @run(n, 0, trace) }
    }
  }

  values = Map.of_pairs(@known.map((name, known) => (name, known.value)))
  @past.push(Snapshot { at: @now, values, looping: replace(edit @looping, []) })
}

// Looks at every tick before `end`, and at every reading and end of a delay or a timer.
fn replay(rule_set: RuleSet, readings: [Reading], start: Moment, end: Moment) -> World {
  var world = World { rules: rule_set.rules, zone: rule_set.zone, now: start }
  for device, value in rule_set.devices {
    trace = Trace {}.plus(start, "device {device}: started as {value.text}")
    world.known[device] = Known { value, since: start, trace }
  }

  heeded = readings.filter(each => not rule_set.devices.has(each.sensor))
  while world.now < end {
    now = world.now
    world.live_through(heeded.filter(each => each.at == now))
    world.now = now + tick - 1us * now.micros().floor_mod(tick.micros())
    for at in heeded.map(each => each.at)
        + world.sleepers.map((_, each) => each.since + each.length)
        + world.stretches.map((_, each) => each.until) {
      if at > now { world.now = min(world.now, at) }
    }
  }

  world
}

fn World.as_of(self, at: Moment) -> read Snapshot {
  @past[@past.partition_point(snapshot => snapshot.at <= at) - 1]
}

// ## Replies

fn RuleSet.reads_sensor(self, name: Str) -> Bool {
  not @devices.has(name) and @rules.any(rule => {
    lines = rule.whens.map(When.line) + rule.steps.map(Step.line)
    lines.any(line => line.starts_with("when {name} ") or line.starts_with("if {name} "))
  })
}

fn RuleSet.values_of(self, name: Str, readings: [Reading]) -> List<Value> {
  starting = @devices.get(name)
    else return readings.filter(each => each.sensor == name).map(each => each.value)
  var values: List<Value> = [starting]
  for step in @rules.flat_map(rule => rule.steps) {
    if step is :set(device, value) and device == name { values.push(value) }
  }

  values
}

// Tries every value on every test.
fn RuleSet.unpassed_lines(self, side: Str, readings: [Reading]) -> List<Text> {
  var lines = List<Text>()
  for n, rule in @rules {
    var tests = List<(Question, Text)>()
    for when in rule.whens {
      if when is :becomes(asked) | :lasts(asked, _) { tests.push((asked, when.line())) }
    }

    for step in rule.steps {
      if step is :check(asked) { tests.push((asked, step.line())) }
    }

    for (asked, line) in tests {
      values = @values_of(asked.name, readings)
      if not values.is_empty() and not values.any(value => asked.holds_for(value)) {
        lines.push("WARN no value passes {side} rule r{n}: {line}")
      }
    }
  }

  lines
}

pub fn Trial.warning_lines(self) -> List<Text> {
  Trial { readings, current, draft, .. } = self
  rule_sets = [current, draft]
  var unread = List<Text>(), ignored = List<Text>()
  for name in (devices + sensors).sorted() {
    is_recorded = readings.any(reading => reading.sensor == name)
    if not is_recorded and rule_sets.any(each => each.reads_sensor(name)) {
      unread.push("WARN the history has no readings of {name}")
    } else if is_recorded and rule_sets.any(each => each.devices.has(name)) {
      ignored.push("WARN {name} is a device, so the rules that declare it ignore its readings")
    }
  }

  unread
    + ignored
    + current.unpassed_lines("current", readings)
    + draft.unpassed_lines("draft", readings)
}

fn names_of(looping: [Int]) -> Text { looping.sorted().map(rule => "r{rule}").join(" ") }

// One history under both rule sets. Nothing changes except at one of `moments`.
pub type Rehearsal {
  start: Moment,
  end: Moment,
  current: RuleSet,
  draft: RuleSet,
  was: World,
  would_be: World,
  moments: List<Moment>,
}

pub fn Trial.rehearse(self) -> Rehearsal {
  (start, end) = (@home.start, @home.end)
  (was, would_be) = (replay(@current, @readings, start, end), replay(@draft, @readings, start, end))
  moments = Set.of((was.past + would_be.past).map(snapshot => snapshot.at)).keys().sorted()
  Rehearsal { start, end, current: @current, draft: @draft, was, would_be, moments }
}

fn Rehearsal.values_at(self, device: Str, at: Moment) -> (Value, Value) {
  (current, draft) = (@current.devices.get(device), @draft.devices.get(device))
  starting = (current else draft else panic("one side declares it"))
  if at < @start { return (starting, draft else starting) }
  (
    if current is none { starting } else { @was.as_of(at).values[device] },
    if draft is none { starting } else { @would_be.as_of(at).values[device] },
  )
}

fn Rehearsal.reported(self, asked: Options) -> List<Text> {
  devices.sorted().filter(device => {
    (@current.devices.has(device) or @draft.devices.has(device))
      and (asked.devices.is_empty() or asked.devices.has(device))
  })
}

fn Rehearsal.loops_before(self, to: Moment) -> List<(Text, List<Snapshot>)> {
  [("current", @was.past[..]), ("draft", @would_be.past[..])].map(((side, past)) => {
    (Text(side), past.filter(each => each.at < to and not each.looping.is_empty()))
  })
}

// Returns a replay's lines in the order that they're sent.
pub fn Rehearsal.replay_lines(self, asked: Options = Options {}) -> List<Text> {
  (from, to) = (asked.from else @start, asked.to else @end)
  var lines = List<(Moment, Text)>()
  for (side, loops) in @loops_before(to) {
    for Snapshot { at, looping, .. } in loops {
      lines.push((at, "LOOP {side} {stamp(at)} {names_of(looping)}"))
    }
  }

  for device in @reported(asked) {
    pairs = @moments.map(at => @values_at(device, at))
    var start = @start
    for n, (a, b) in pairs {
      if pairs.get(n + 1) == (a, b) { continue }
      (end, ending) = if @moments.get(n + 1) is some(next) {
        (next, "")
      } else {
        (@end, " ongoing")
      }

      if a != b and max(start, from) < min(end, to) {
        values = "current={a.text} draft={b.text}"
        lines.push((end, "DIFF {device} {stamp(start)} {stamp(end)} {values}{ending}"))
      }

      start = end
    }
  }

  lines.sorted_by(line => line.0).map(line => line.1)
}

pub fn Rehearsal.totals_lines(self, asked: Options, is_by_day: Bool) -> List<Text> {
  (from, to) = (asked.from else @start, asked.to else @end)
  midnights = @moments.filter(at => is_by_day and from < at < to and @current.zone.strikes(at, 0))
  edges = [from] + midnights + [to]
  var lines = List<Text>()
  for n in 1..edges.size {
    lines.push("SPAN {stamp(edges[n - 1])} {stamp(edges[n])}")
    for device in @reported(asked) { lines.append(@device_lines(device, edges[n - 1], edges[n])) }
  }

  for (side, loops) in @loops_before(to) {
    first = loops.first() else continue
    named = Set.of(loops.flat_map(each => each.looping)).keys()
    lines.push("LOOPS {side} {loops.size} {stamp(first.at)} {names_of(named)}")
  }

  lines
}

// The time from one moment to the next. `a` and `b` are the current and the draft value.
data Piece { micros: Int, a: Value, b: Value, a_changed: Bool, b_changed: Bool }

fn Rehearsal.device_lines(self, device: Str, start: Moment, end: Moment) -> List<Text> {
  edges = [start] + @moments.filter(at => start < at < end) + [end]
  pieces = List.filled_by(edges.size - 1, n => {
    ((a, b), before) = (@values_at(device, edges[n]), @values_at(device, edges[n] - 1us))
    micros = (edges[n + 1] - edges[n]).micros()
    Piece { micros, a, b, a_changed: a != before.0, b_changed: b != before.1 }
  })

  held = (numbers + words.sorted()).filter(
    text => pieces.any(each => each.a.text == text or each.b.text == text)
  )
  var lines = held.map(text => {
    current = length_of(pieces.filter(each => each.a.text == text))
    "TIME {device} {text} current={current} draft={length_of(pieces.filter(each => each.b.text == text))}"
  })

  if held.all(text => numbers.has(text)) {
    current = mean_of(pieces.map(each => (each.a, each.micros)))
    lines.push(
      "MEAN {device} current={current} draft={mean_of(pieces.map(each => (each.b, each.micros)))}"
    )
  }

  changes = (pieces.count(each => each.a_changed), pieces.count(each => each.b_changed))
  lines.push("CHANGES {device} current={changes.0} draft={changes.1}")
  lines.push("APART {device} {length_of(pieces.filter(each => each.a != each.b))}")
  lines
}

fn decimal_text(millionths: Int) -> Text {
  var text = "{millionths / 1_000_000}.{(millionths % 1_000_000).zero_pad(6)}"
  while text.ends_with("0") { _ = text.pop() }
  text.trim_suffix(".")
}

fn length_of(pieces: [Piece]) -> Text {
  micros = pieces.sum(piece => piece.micros)
  if micros == 0 { return "0s" }
  [
    "{micros / 3_600_000_000}h",
    "{micros / 60_000_000 % 60}m",
    "{decimal_text(micros % 60_000_000)}s",
  ]
    .filter(part => part is not ("0h" | "0m" | "0s"))
    .join("")
}

fn mean_of(weighted: [(Value, Int)]) -> Text {
  var sum: i128 = 0, weight: i128 = 0
  for (value, micros) in weighted {
    (whole, fraction) = value.text.cut('.')
    sum += i128.parse(whole + (fraction else "").pad_end(6, '0')) * micros
    weight += micros
  }

  size = Int((2 * sum.abs() + weight) / (2 * weight))
  if sum < 0 and size > 0 { "-{decimal_text(size)}" } else { decimal_text(size) }
}

// Asks about a device of the draft.
pub fn Trial.why_lines(self, device: Str, at: Moment) -> List<Text> {
  world = replay(@draft, @readings, @home.start, at + 1us)
  known = world.known[device]
  var lines = ["STATE {device} {known.value.text} since {stamp(known.since)}"]
    + world.stopped_lines(known.trace)
    + known.trace.lines()
  for n, rule in @draft.rules {
    sleeper = world.sleepers.get(n) else continue
    last_set = rule.steps.find_last_where(step => step is :set(name, _) and name == device)
    if last_set is some(position) and position >= sleeper.next_step {
      lines.push("WAITING {stamp(sleeper.since)} rule r{n}: {Step.wait(sleeper.length).line()}")
    }
  }

  for n, rule in @draft.rules {
    for place, when in rule.whens {
      stretch = world.stretches.get((n, place)) else continue
      if stretch.until > at and rule.steps.any(step => step is :set(name, _) and name == device) {
        lines.push("WAITING {stamp(stretch.since)} rule r{n}: {when.line()}")
      }
    }
  }

  lines
}

// Tells of the latest loop since the trace began that names one of its rules.
fn World.stopped_lines(self, trace: Trace) -> List<Text> {
  var began = @now, next = copy trace.latest
  while next.take() is some(cause) {
    began = cause.at
    next = copy cause.earlier
  }

  @past
    .filter(each => each.at >= began and each.looping.any(rule => trace.path.has(rule)))
    .last_items(1)
    .map(each => "STOPPED {stamp(each.at)} {names_of(each.looping)}")
}

// Shows each rule's last two runs, and whatever began the chain.
fn Trace.lines(self) -> List<Text> {
  runs_by_rule = List.filled_by(@path.size, run => run).group_by(run => @path[run])
  shown = runs_by_rule.values().flat_map(runs => copy runs.last_items(2))
  var lines = List<Text>(), hidden = 0, next = copy @latest
  while next.take() is some(cause) {
    next = copy cause.earlier
    if cause.run is some(run) and not shown.has(run) and next is not none {
      hidden += 1
    } else {
      if hidden > 0 {
        lines.push("SKIPPED {hidden} earlier steps of the same rules")
      }

      hidden = 0
      lines.push("CAUSE {stamp(cause.at)} {cause.what}")
    }
  }

  lines
}
