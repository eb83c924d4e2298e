// Works out what to warn of before a replay, since a misspelled sensor or value would otherwise
// look like a draft that changes nothing. A history may have a million values and a rule set 2,000
// tests, so this goes through the readings once, and keeps just what the tests need.
import ./comparison { Side }
import ./history { History, Reading }
import ./rules { RuleSet, Test, TestLine }
import ./words { Number, Value }

pub type Warning =
  | unread(sensor: Text)
  | ignored(device: Text)
  | unpassed(side: Side, rule: Text, line: Frozen<Text>)

// Returns them in the order that they're sent.
pub fn warnings(recorded: History, current: RuleSet, draft: RuleSet) -> List<Warning> {
  sensors = current.sensors.union(draft.sensors)
  devices = Set.of(current.devices.keys() + draft.devices.keys())
  (current_lines, draft_lines) = (current.test_lines(), draft.test_lines())
  surveyed = Survey(recorded.readings, sensors.union(devices), current_lines + draft_lines)
  unread = sensors.keys().filter(name => not surveyed.has_readings(name)).sorted()
  ignored = devices.keys().filter(name => surveyed.has_readings(name)).sorted()

  unread.map(name => Warning.unread(name))
    + ignored.map(name => Warning.ignored(name))
    + surveyed.unpassed_lines(current_lines, current).map(line => warn_of(line, :current, current))
    + surveyed.unpassed_lines(draft_lines, draft).map(line => warn_of(line, :draft, draft))
}

fn warn_of(line: TestLine, side: Side, rule_set: RuleSet) -> Warning {
  :unpassed(side, rule_set.rules[line.rule].name, line.text)
}

// What one sensor has read.
type Spread {
  sought: Map<Value, Bool> = Map(),  // each value that an `is` names, and whether it was read
  first: Value? = none,
  is_varied: Bool = false,
  lowest: Number? = none,
  highest: Number? = none,
  values: ProofOnly<List<Value>> = proof_only([]),
}
  claim every value, was_read in @sought { was_read == @values.has(value) }
  claim @first == @values.first()
  claim @is_varied == any value in @values { value != @first }
  claim every value in @values {
    if value is :number(number) {
      @lowest is some(low) and @highest is some(high) and low <= number <= high
    }
  }
  claim if @lowest is some(low) { @values.has(:number(low)) }
  claim if @highest is some(high) { @values.has(:number(high)) }

fn Spread.add(edit self, value: Value) {
  claim @values == old @values + [value]
  claim every test: Test { @can_judge(test) == (old self).can_judge(test) }

  if edit @sought.get(value) is some(was_read) { was_read = true }
  if @first is some(first) {
    if value != first { @is_varied = true }
  } else {
    @first = value
  }

  if value is :number(number) {
    @lowest = min(@lowest else number, number)
    @highest = max(@highest else number, number)
  }

  @values = proof_only(@values + [value])
}

spec fn Spread.can_judge(self, test: Test) -> Bool {
  if test is :equals(value) { @sought.has(value) } else { true }
}

fn Spread.passes(self, test: Test) -> Bool {
  proved require @can_judge(test)
  claim result == any value in @values { test.is_met_by(value) }

  match test {
    :equals(value) => @sought[value]
    :differs_from(_) => @is_varied or test.is_met_by(@first)
    :below(_) | :at_most(_) => @lowest is some(low) and test.is_met_by(:number(low))
    :above(_) | :at_least(_) => @highest is some(high) and test.is_met_by(:number(high))
  }
}

type Survey { spreads: Map<Text, Spread>, readings: ProofOnly<List<Reading>> = proof_only([]) }
  // Each spread has all the values that its sensor has read, and no others.
  claim every reading in @readings {
    if @spreads.get(reading.sensor) is some(spread) { spread.values.has(reading.value) }
  }
  claim every name, spread in @spreads, value in spread.values {
    any reading in @readings { reading.sensor == name and reading.value == value }
  }

spec fn Survey.can_judge(self, line: TestLine) -> Bool { is_covered(@spreads, line) }

spec fn is_covered(spreads: Map<Text, Spread>, line: TestLine) -> Bool {
  spreads.get(line.name) is some(spread) and spread.can_judge(line.test)
}

// True if the line's sensor or device has values, and its test fails for all of them.
spec fn is_unpassed(line: TestLine, rule_set: RuleSet, readings: [Reading]) -> Bool {
  if rule_set.devices.get(line.name) is some(starting) {
    not line.test.is_met_by(starting) and every rule in rule_set.rules, step in rule.steps {
      if step.action is :set(device, value) and device == line.name {
        not line.test.is_met_by(value)
      }
    }
  } else {
    (any reading in readings { reading.sensor == line.name }) and every reading in readings {
      if reading.sensor == line.name { not line.test.is_met_by(reading.value) }
    }
  }
}

// Surveys the readings of `names`, and of the names that `lines` test.
fn Survey.new(readings: [Reading], names: Set<Text>, lines: [TestLine]) -> Survey {
  claim result.readings == readings and every line in lines { result.can_judge(line) }

  var surveyed = Survey { spreads: empty_spreads(names, lines) }
  for reading in readings { surveyed.add(reading) }
  surveyed
}

fn empty_spreads(names: Set<Text>, lines: [TestLine]) -> Map<Text, Spread> {
  claim every _, spread in result { spread.values.is_empty() }
  claim every line in lines { is_covered(result, line) }

  var spreads = Map<Text, Spread>()
  for name in names { spreads[name] = Spread {} }
  for index, line in lines {
    invariant every _, spread in spreads { spread.values.is_empty() }
    invariant every earlier in lines[..index] { is_covered(spreads, earlier) }

    cover(edit spreads, line)
  }

  spreads
}

// Has the line's sensor keep what its test will need.
fn cover(edit spreads: Map<Text, Spread>, line: TestLine) {
  proved require every _, spread in spreads { spread.values.is_empty() }
  claim every _, spread in spreads { spread.values.is_empty() }
  claim is_covered(spreads, line)
  claim every other: TestLine {
    if is_covered(old spreads, other) { is_covered(spreads, other) }
  }

  edit spread = spreads.get_or_insert(line.name, Spread {})
  if line.test is :equals(value) { spread.sought[value] = false }
}

fn Survey.add(edit self, reading: Reading) {
  claim @readings == old @readings + [reading]
  claim every line: TestLine { @can_judge(line) == (old self).can_judge(line) }

  if edit @spreads.get(reading.sensor) is some(spread) { spread.add(reading.value) }
  @readings = proof_only(@readings + [reading])
}

fn Survey.has_readings(self, name: Str) -> Bool { @spreads[name].first is not none }

// A sensor with no readings has a warning of its own, so its lines are left out.
fn Survey.unpassed_lines(self, lines: [TestLine], rule_set: RuleSet) -> List<TestLine> {
  proved require every line in lines { @can_judge(line) }
  claim result == lines.filter(line => is_unpassed(line, rule_set, @readings))

  lines.filter(line => @rules_out(line, rule_set))
}

fn Survey.rules_out(self, line: TestLine, rule_set: RuleSet) -> Bool {
  proved require @can_judge(line)
  claim result == is_unpassed(line, rule_set, @readings)

  if rule_set.devices.has(line.name) { return not device_passes(rule_set, line) }
  @has_readings(line.name) and not @spreads[line.name].passes(line.test)
}

fn device_passes(rule_set: RuleSet, line: TestLine) -> Bool {
  line.test.is_met_by(rule_set.devices.get(line.name))
    or rule_set.rules.any(rule => rule.steps.any(step => {
      step.action is :set(device, value) and device == line.name and line.test.is_met_by(value)
    }))
}
