// Finds the lines whose tests no value passes. A history may have a million values and a rule set
// 2,000 tests, so this goes through the readings once, and keeps just what the tests need.
import ./history { Reading }
import ./rules { RuleSet, Test, TestLine }
import ./words { Number, Value }

// What one sensor has read.
type Spread {
  sought: Map<Value, Bool> = Map(),  // each value that an `is` names, and whether it was read
  first: Value? = none,
  is_varied: Bool = false,
  lowest: Number? = none,
  highest: Number? = none,
  values: ProofOnly<List<Value>> = proof_only([]),
}
  claim every value, was_read in @sought { was_read == @values.has(value) }
  claim @first == @values.first()
  claim @is_varied == any value in @values { value != @first }
  claim every value in @values {
    if value is :number(number) {
      @lowest is some(low) and @highest is some(high) and low <= number <= high
    }
  }
  claim if @lowest is some(low) { @values.has(:number(low)) }
  claim if @highest is some(high) { @values.has(:number(high)) }

fn Spread.add(edit self, value: Value) {
  claim @values == old @values + [value]
  claim every test: Test { @can_judge(test) == (old self).can_judge(test) }

  if edit @sought.get(value) is some(was_read) { was_read = true }
  if @first is some(first) {
    if value != first { @is_varied = true }
  } else {
    @first = value
  }

  if value is :number(number) {
    @lowest = min(@lowest else number, number)
    @highest = max(@highest else number, number)
  }

  @values = proof_only(@values + [value])
}

spec fn Spread.can_judge(self, test: Test) -> Bool {
  if test is :equals(value) { @sought.has(value) } else { true }
}

fn Spread.passes(self, test: Test) -> Bool {
  proved require @can_judge(test)
  claim result == any value in @values { test.is_met_by(value) }

  match test {
    :equals(value) => @sought[value]
    :differs_from(_) => @is_varied or test.is_met_by(@first)
    :below(_) | :at_most(_) => @lowest is some(low) and test.is_met_by(:number(low))
    :above(_) | :at_least(_) => @highest is some(high) and test.is_met_by(:number(high))
  }
}

pub type Survey { spreads: Map<Text, Spread> }

// Surveys the readings of `names`, and of the names that `lines` test.
pub fn Survey.new(readings: [Reading], names: Set<Text>, lines: [TestLine]) -> Survey {
  var spreads = Map<Text, Spread>()
  for name in names { spreads[name] = Spread {} }
  for line in lines {
    edit spread = spreads.get_or_insert(line.name, Spread {})
    if line.test is :equals(value) { spread.sought[value] = false }
  }

  for reading in readings {
    if edit spreads.get(reading.sensor) is some(spread) { spread.add(reading.value) }
  }

  Survey { spreads }
}

pub fn Survey.has_readings(self, name: Str) -> Bool { @spreads[name].first is not none }

// A sensor with no readings has a warning of its own, so its lines are left out.
pub fn Survey.unpassed_lines(self, rule_set: RuleSet) -> List<TestLine> {
  rule_set.test_lines.filter(line => {
    if rule_set.devices.has(line.name) {
      not device_passes(rule_set, line)
    } else {
      @has_readings(line.name) and not @spreads[line.name].passes(line.test)
    }
  })
}

fn device_passes(rule_set: RuleSet, line: TestLine) -> Bool {
  line.test.is_met_by(rule_set.devices.get(line.name))
    or rule_set.rules.any(rule => rule.steps.any(step => {
      step.action is :set(device, value) and device == line.name and line.test.is_met_by(value)
    }))
}
