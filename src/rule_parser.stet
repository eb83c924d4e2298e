// Reads the rule language, which README.md describes.
import time
import tzdata
import ./rules {
  Action, Alarm, Delay, max_rules, Rule, RuleId, RuleSet, Step, Test, TestLine, TimedTrigger,
  Trigger,
}
import ./schedule { Schedule }
import ./words { invalid, Number, parse_name, parse_value }

// With `max_rules`, this limits the work that one moment of a replay can take.
const max_lines = 2_000

// `has_trigger` is about the last rule of `parsed`.
type Parser {
  parsed: RuleSet = RuleSet {},
  has_trigger: Bool = false,
  has_zone: Bool = false,
  line_count: Int = 0,
}

pub fn parse(text: Str) -> RuleSet {
  claim if succeeds { result.keeps_names_apart() }

  var parser = Parser {}
  words.for_each_line(text, line => parser.add_line(line))
  parser.check_last_rule()
  parser.parsed.sensors = sensors_of(parser.parsed)
  parser.parsed
}

// A device may be declared below a rule that reads it, so this has to wait for the last line.
fn sensors_of(parsed: RuleSet) -> Set<Text> {
  claim every name in result { not parsed.devices.has(name) }

  var names_read = Set.of(parsed.triggers.keys())
  for timed in parsed.timed_triggers { names_read.add(timed.line.name) }
  for rule in parsed.rules {
    for step in rule.steps {
      if step.action is :check(name, _) { names_read.add(name) }
    }
  }

  names_read.difference(Set.of(parsed.devices.keys()))
}

fn Parser.add_line(edit self, line: [Str]) {
  if @line_count == max_lines { fail invalid("a rule set has at most {max_lines} lines") }
  @line_count += 1

  match line {
    ["zone", name] => @set_zone(name)
    ["device", name, value] => @add_device(name, value)
    ["rule", name] => @begin_rule(name)
    ["when", "time", "is", at] => @add_alarm(line, at, schedule.parse_daily)
    ["when", name, "changes"] => @add_trigger(line, name, none)  // The name may be `every`.
    ["when", "every", interval] => @add_alarm(line, interval, schedule.parse_repeating)
    ["when", name, ..] => match cut_length(line[2..]) {
      (test, none) => @add_trigger(line, name, parse_test(test))
      (test, some(length)) => @add_timed_trigger(line, name, test, length)
    }
    ["if", "time", "between", from, "and", until] =>
      @add_step(line, :check_clock(schedule.parse_hours(from, until)))
    ["if", "day", "is", _, ..] => @add_step(line, :check_clock(schedule.parse_days(line[3..])))
    ["if", name, ..] => @add_step(line, :check(parse_subject(name), parse_test(line[2..])))
    ["wait", length] => @add_step(line, :wait(parse_delay(length)))
    ["set", device, value] => {
      if not @parsed.devices.has(device) { fail invalid("only a declared device can be set") }
      @add_step(line, :set(device, parse_value(value)))
    }
    else => fail invalid("this isn't a well-formed zone, device, rule, when, if, wait or set line")
  }
}

fn Parser.set_zone(edit self, name: Str) {
  if @has_zone { fail invalid("there's already a zone") }
  @parsed.zone = tzdata.load(name) else fail invalid("a zone has a name such as Europe/Berlin")
  @has_zone = true
}

fn Parser.add_device(edit self, name: Str, value: Str) {
  if @parsed.devices.has(name) { fail invalid("there's already a device called {name}") }
  @parsed.devices[parse_subject(name)] = parse_value(value)
}

fn Parser.begin_rule(edit self, name: Str) {
  @check_last_rule()
  if @parsed.rules.size == max_rules { fail invalid("a rule set has at most {max_rules} rules") }
  if @parsed.rules.any(rule => rule.name == name) {
    fail invalid("there's already a rule called {name}")
  }

  @parsed.rules.push(Rule { name: parse_name(name) })
  @has_trigger = false
}

fn Parser.check_last_rule(self) {
  rule = @parsed.rules.last() else return
  if rule.steps.last()?.action is not some(:set(_, _)) {
    fail invalid("the rule {rule.name} has to end by setting a device")
  }
}

// Returns the rule that a `when` line belongs to.
fn Parser.begin_trigger(edit self) -> RuleId {
  if not (@parsed.rules.last() is some(rule) and rule.steps.is_empty()) {
    fail invalid("a trigger goes at the start of a rule")
  }

  @has_trigger = true
  RuleId(@parsed.rules.size - 1)
}

fn Parser.add_trigger(edit self, line: [Str], name: Str, take test: Test?) {
  trigger = Trigger { rule: @begin_trigger(), test, place: @line_count, text: quote(line) }
  @parsed.triggers.get_or_insert(parse_subject(name), []).push(trigger)
}

fn Parser.add_timed_trigger(edit self, line: [Str], name: Str, test: [Str], length: Str) {
  if name == "time" or test.size < 2 {
    fail invalid("for can only follow a test, such as lux < 30")
  }

  tested = TestLine {
    rule: @begin_trigger(),
    name: parse_subject(name),
    test: parse_test(test),
    place: @line_count,
    text: quote(line),
  }

  @parsed.timed_triggers.push(TimedTrigger { line: tested, length: parse_delay(length) })
}

// A trigger that's out of place is refused for that, even if its time or interval is wrong too. So
// this takes a parser instead of a schedule, and reads the word only once the place has been
// checked.
fn Parser.add_alarm(
  edit self,
  line: [Str],
  word: Str,
  parse_times: fn(Str) -> Schedule fails words.Invalid,
) {
  alarm = Alarm { rule: @begin_trigger(), schedule: parse_times(word), text: quote(line) }
  @parsed.alarms.push(alarm)
}

fn Parser.add_step(edit self, line: [Str], take action: Action) {
  if not @has_trigger { fail invalid("a step goes in a rule, after its triggers") }
  step = Step { action, place: @line_count, text: quote(line) }
  @parsed.rules[@parsed.rules.size - 1].steps.push(step)
}

fn quote(line: [Str]) -> Frozen<Text> { Frozen.of(line.join(" ")) }

// Reads the name of a sensor or a device.
fn parse_subject(word: Str) -> Text {
  if word is "time" | "day" { fail invalid("a sensor or a device can't be called {word}") }
  parse_name(word)
}

// Splits `TEST for LENGTH`, or returns just the test. No test has `for` as its last word but one,
// so `for` can still be a name or a value.
fn cut_length(parts: [Str]) -> ([Str], Str?) {
  [.., "for", length] = parts else return (parts, none)
  (parts[..parts.size - 2], length)
}

fn parse_test(parts: [Str]) -> Test {
  match parts {
    ["is", value] => :equals(parse_value(value))
    ["is", "not", value] => :differs_from(parse_value(value))
    ["<", limit] => :below(parse_limit(limit))
    ["<=", limit] => :at_most(parse_limit(limit))
    [">", limit] => :above(parse_limit(limit))
    [">=", limit] => :at_least(parse_limit(limit))
    else => fail invalid("expected is VALUE, is not VALUE, or one of < <= > >= and a number")
  }
}

fn parse_limit(word: Str) -> Number {
  :number(limit) = parse_value(word) else fail invalid("only a number can follow < <= > or >=")
  limit
}

fn parse_delay(word: Str) -> Delay {
  if time.parse_duration(word) is some(delay) and delay > 0s { return delay }
  fail invalid("a delay is longer than zero, and looks like 500ms, 90s or 1h30m")
}
