// A set of automation rules, as rule_parser reads it from an upload.
import zone { Zone }
import ./schedule { Schedule, Window }
import ./words { Value }

pub const max_rules = 200

// A rule's position in its set, which is also its turn when several run at the same moment.
pub type RuleId = Int where 0 <= it < max_rules

pub type Test =
  | equals(Value)
  | differs_from(Value)
  | below(words.Number)
  | at_most(words.Number)
  | above(words.Number)
  | at_least(words.Number)

// A sensor that hasn't been read yet has no value, and passes no test.
pub fn Test.is_met_by(self, known: Value?) -> Bool {
  value = known else return false
  match self {
    :equals(other) => value == other
    :differs_from(other) => value != other
    :below(limit) => value is :number(number) and number < limit
    :at_most(limit) => value is :number(number) and number <= limit
    :above(limit) => value is :number(number) and number > limit
    :at_least(limit) => value is :number(number) and number >= limit
  }
}

pub type Delay = Duration where it > 0s

pub type Action =
  | check(name: Text, test: Test)
  | check_clock(Window)
  | wait(Delay)
  | set(device: Text, value: Value)

// Here and below, `text` is the user's own line, for explanations, and `place` is that line's
// position among those of its set.
pub data Step { action: Action, place: Int, text: Frozen<Text> }

// Starts a rule when a sensor or a device begins to meet `test`, or with no test, when it changes.
pub data Trigger { rule: RuleId, test: Test?, place: Int, text: Frozen<Text> }

pub fn Trigger.fires(self, before: Value?, after: Value) -> Bool {
  test = @test else return before != after
  test.is_met_by(after) and not test.is_met_by(before)
}

// A `when` or an `if` that tests the sensor or device `name`.
pub data TestLine { rule: RuleId, name: Text, test: Test, place: Int, text: Frozen<Text> }

// Starts a rule once its line's test has gone on holding for `length`.
pub data TimedTrigger { line: TestLine, length: Delay }

// Starts a rule at the same time every day, or at every interval.
pub data Alarm { rule: RuleId, schedule: Schedule, text: Frozen<Text> }

pub fn Alarm.next_ring(self, zone: Zone, after: Moment) -> Moment? {
  claim if result is some(ring) { ring > after }

  @schedule.next(zone, after)
}

pub data Rule { name: Text, steps: List<Step> = [] }

pub data RuleSet {
  devices: Map<Text, Value> = Map(),  // each device's starting value
  sensors: Set<Text> = Set(),         // the other names that the rules watch or test
  rules: List<Rule> = [],
  triggers: Map<Text, List<Trigger>> = Map(),  // by the sensor or device that they watch
  timed_triggers: List<TimedTrigger> = [],     // in the order that they're written
  alarms: List<Alarm> = [],
  zone: Zone = Zone.new_utc(),
}

// Returns the lines that have a test, in the order that they're written.
pub fn RuleSet.test_lines(self) -> List<TestLine> {
  var lines = @timed_triggers.map(timed => timed.line)
  for name, triggers in @triggers {
    for Trigger { rule, test, place, text } in triggers {
      lines.push(TestLine { rule, name, test: test else continue, place, text })
    }
  }

  for index, rule in @rules {
    for Step { action, place, text } in rule.steps {
      :check(name, test) = action else continue
      lines.push(TestLine { rule: RuleId(index), name, test, place, text })
    }
  }

  lines.sort_by_int(line => line.place)
  lines
}

// Returns the names in the order that the rules are written.
pub fn RuleSet.names_of(self, chosen: [RuleId]) -> List<Text> {
  claim are_names_of(result, chosen, self)

  chosen.sorted().map(rule => @rules[rule].name)
}

// True if `names` has the name of each rule in `chosen`, and no other.
pub spec fn are_names_of(names: [Text], chosen: [RuleId], rule_set: RuleSet) -> Bool {
  opaque
  (every rule in chosen {
    any name in names { rule_set.rules.get(rule)?.name == name }
  })
    and every name in names {
      any rule in chosen { rule_set.rules.get(rule)?.name == name }
    }
}

// So a reading can't change a device.
pub spec fn RuleSet.keeps_names_apart(self) -> Bool {
  every name in @sensors { not @devices.has(name) }
}
