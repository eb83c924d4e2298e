// A home that runs under one set of rules, a moment at a time. It never sees a history, but only
// the readings of the moment that it's in.
import ./chain { Chain }
import ./event { Event, Seen }
import ./history { Reading }
import ./lineup { Lineup, Run }
import ./rules { RuleId, RuleSet }
import ./timers { Firing, Origin, Timers }
import ./words { Value }

// A sensor's or a device's value, and the event that changed it to that.
pub data Status { value: Value, event: Frozen<Event> }

// What happened in one moment. A device in `changed` may have been changed back. `looping` has
// the rules of all the circles that were stopped, since tangled rules can form millions of circles.
pub data Outcome { changed: Set<Text> = Set(), looping: Set<RuleId> = Set() }

pub type Home {
  // A method can't loop over a part of its home while it changes the home, so those that go through
  // the rules begin with `copy @rule_set`. That's cheap, since copying a Frozen only raises a
  // count.
  pub readonly rule_set: Frozen<RuleSet>,
  pub readonly now: Moment,
  pub readonly statuses: Map<Text, Status> = Map(),
  pub readonly waiting: Lineup = Lineup(),
  pub readonly timers: Timers,
  pub readonly work: Int = 0,    // the moments, readings, triggers and steps that it has looked at
  triggered: Lineup = Lineup(),  // the runs that start in the next round
  alarms_due: List<Moment?>,     // when each of the rule set's alarms next rings
  outcome: Outcome = Outcome {},
}
  claim @rule_set.keeps_names_apart()
  claim @alarms_due.size == @rule_set.alarms.size
  claim every device, _ in @rule_set.devices { @statuses.has(device) }
  claim identical(@timers.triggers.value, @rule_set.timed_triggers)
  // No timer outlives its test, so none can fire for a stretch that was broken.
  claim every position, trigger in @timers.triggers {
    @timers.running[position] is none
      or trigger.line.test.is_met_by(@statuses.get(trigger.line.name)?.value)
  }

// Returns a home that has yet to live through the moment `start`.
pub fn Home.new(rule_set: Frozen<RuleSet>, start: Moment) -> Home {
  proved require rule_set.keeps_names_apart()
  claim result.now == start and result.is_between_moments() and identical(result.rule_set, rule_set)
  claim result.is_idle_before(start)
  claim every device: Text { result.device_value(device) == rule_set.devices.get(device) }

  var statuses = Map<Text, Status>()
  for device, value in rule_set.devices {
    invariant every name, starting in rule_set.devices {
      _rest.has(name) or statuses.get(name)?.value == starting
    }

    statuses[device] = Status {
      value,
      event: Frozen.of(Event { at: start, kind: :initial(device, value) }),
    }
  }

  alarms_due = rule_set.alarms.map(alarm => alarm.next_ring(rule_set.zone, start - 1us))
  Home { rule_set, now: start, statuses, timers: Timers(rule_set.timed_triggers), alarms_due }
}

// Returns none if these rules don't declare the device.
pub fn Home.device_value(self, device: Str) -> Value? {
  if @rule_set.devices.has(device) { @statuses.get(device)?.value } else { none }
}

// True if no delay or timer ends and no alarm rings before `at`.
pub spec fn Home.is_idle_before(self, at: Moment) -> Bool {
  (every run in @waiting.runs { run.due >= at })
    and (@timers.next_due else at) >= at
    and every next in @alarms_due {
      if next is some(due) { due >= at }
    }
}

// Returns the next moment at which something will happen even without a reading.
pub fn Home.next_due(self) -> Moment? {
  claim every at: Moment { @is_idle_before(at) == ((result else at) >= at) }

  var earliest = @waiting.next_due()
  for next in @alarms_due {
    if next is some(due) { earliest = min(earliest else due, due) }
  }

  if @timers.next_due is some(due) { earliest = min(earliest else due, due) }
  earliest
}

// Each moment's outcome is handed over, so none of it is left for the next.
pub spec fn Home.is_between_moments(self) -> Bool { @outcome.looping.is_empty() }

// True if the call that's being described stopped a chain at a circle with this rule in it.
pub spec fn was_stopped(rule: RuleId) -> Bool {
  any Chain.followed_by(_, _) returned verdict { verdict is :stopped(circle) and circle.has(rule) }
}

// All of a moment's readings land first. Then the delays that end at it go on, and then the rules
// that those, the clock or a timer set off.
pub fn Home.live_through(edit self, now: Moment, readings: [Reading]) -> Outcome uses nothing {
  // No reading arrives before its time, or after it.
  proved require every reading in readings { reading.at == now }
  proved require @is_between_moments()
  claim @now == now and @is_between_moments() and identical(@rule_set, old @rule_set)

  // No delay, timer or alarm is passed over, and none is left to happen in this moment again.
  proved require @is_idle_before(now)
  claim @is_idle_before(now + 1us)

  // No device changes without being reported.
  claim every device: Text {
    result.changed.has(device) or @device_value(device) == (old self).device_value(device)
  }

  // The rules of every circle that's stopped are named, and no others.
  claim every rule: RuleId { result.looping.has(rule) == was_stopped(rule) }

  @now = now
  @work += 1 + readings.size + @alarms_due.size + @waiting.runs.size
  spec began = self
  for reading in readings {
    invariant @follows(began)

    // A reading can start or drop a timer, but can't leave one overdue.
    invariant (@timers.next_due else now) >= now

    @read(reading)
  }

  @ring_alarms()
  @fire_timers()
  for run in take @waiting.take_due(now) { @carry_on(run) }

  @settle()
  replace(edit @outcome, Outcome {})
}

// True if this is `earlier` further on in the same moment, and the outcome has every device that
// has changed since, and just the rules that have been stopped. Any new delay or timer ends later.
spec fn Home.follows(self, earlier: Home) -> Bool {
  has_changes = every name: Text {
    @outcome.changed.has(name)
      or (not earlier.outcome.changed.has(name)
        and @device_value(name) == earlier.device_value(name))
  }

  has_loops = every rule: RuleId {
    @outcome.looping.has(rule) == (earlier.outcome.looping.has(rule) or was_stopped(rule))
  }

  stays_idle = if earlier.is_idle_before(@now + 1us) { @is_idle_before(@now + 1us) }
  stays_idle
    and @now == earlier.now
    and identical(@rule_set, earlier.rule_set)
    and has_changes
    and has_loops
}

fn Home.read(edit self, reading: Reading) {
  proved require reading.at == @now
  claim if ((old @timers).next_due else @now) >= @now { (@timers.next_due else @now) >= @now }
  claim @follows(old self)

  Reading { at, sensor, value } = reading
  if not @rule_set.sensors.has(sensor) or @has_value(sensor, value) { return }
  @change(sensor, value, Frozen.of(Event { at, kind: :reading(sensor, value) }), Chain())
}

fn Home.ring_alarms(edit self) {
  proved require every next in @alarms_due {
    if next is some(due) { due >= @now }
  }

  claim every next in @alarms_due {
    if next is some(due) { due > @now }
  }

  claim @follows(old self)

  rule_set = copy @rule_set  // This is needed, and cheap. See the field.
  for index, alarm in rule_set.alarms {
    if @alarms_due[index] != @now { continue }
    @alarms_due[index] = alarm.next_ring(rule_set.zone, @now)
    @set_off(alarm.rule, alarm.text, none, Chain())
  }
}

// A timer goes on with the chain that started it, as a delay does, so a loop can't hide behind one.
fn Home.fire_timers(edit self) {
  proved require (@timers.next_due else @now) >= @now
  claim if @timers.next_due is some(due) { due > @now }
  claim @follows(old self)

  // The timers that end now trigger their rules, in the chains that started them, and no others do.
  claim every position, trigger in @timers.triggers {
    if (old @timers).running[position] is some(timer) and timer.due == @now {
      any Home.set_off(_, rule, _, _, so_far) returned _ {
        rule == trigger.line.rule and identical(so_far, timer.origin.chain)
      }
    }
  }

  claim every Home.set_off(_, rule, _, _, _) returned _ {
    any position, trigger in @timers.triggers {
      trigger.line.rule == rule and (old @timers).running[position]?.due == @now
    }
  }

  if @timers.next_due != @now { return }
  @work += @timers.running.size
  triggers = copy @timers.triggers
  for Firing { position, origin } in @timers.take_due(@now) {
    line = triggers[position].line
    @set_off(line.rule, line.text, origin.event, origin.chain)
  }
}

fn Home.has_value(self, name: Str, value: Value) -> Bool {
  @statuses.get(name) is some(status) and status.value == value
}

// Runs the triggered rules, and then the ones that they set off, until there are none.
fn Home.settle(edit self) {
  claim terminates
  claim @follows(old self)

  spec var rounds = 0
  while not @triggered.runs.is_empty() {
    // Each round's chains are longer than the last one's, and a chain has a greatest length.
    invariant @triggered.chains_reach(rounds)
    invariant @follows(old self)
    decreases chain.max_length + 1 - rounds

    round = replace(edit @triggered, Lineup())
    for run in round.runs {
      invariant @follows(old self)

      @start(run)
    }

    spec rounds += 1
  }
}

// True if whatever was added to a lineup has a chain that's longer than `length`.
spec fn adds_longer_chains(before: Lineup, after: Lineup, length: Int) -> Bool {
  every least: Int {
    if least <= length + 1 and before.chains_reach(least) { after.chains_reach(least) }
  }
}

// A rule that's in a delay starts over, but only if the conditions that it opens with hold.
fn Home.start(edit self, take run: Run) {
  claim @follows(old self)
  claim adds_longer_chains(old @triggered, @triggered, old run.chain.length)

  rule_set = copy @rule_set  // This is needed, and cheap. See the field.
  for step in rule_set.rules[run.rule].steps {
    invariant @follows(old self)

    if step.action is not (:check(_, _) | :check_clock(_)) { break }
    if not @take_step(edit run, step) { return }
  }

  @waiting.remove(run.rule)
  @carry_on(run)
}

fn Home.carry_on(edit self, take run: Run) {
  claim @follows(old self)
  claim adds_longer_chains(old @triggered, @triggered, old run.chain.length)

  rule_set = copy @rule_set  // This is needed, and cheap. See the field.
  for step in rule_set.rules[run.rule].steps[run.next_step..] {
    if not @take_step(edit run, step) { return }
  }
}

// Returns true if the run goes straight on to its next step.
fn Home.take_step(edit self, edit run: Run, step: rules.Step) -> Bool {
  claim @follows(old self)
  claim adds_longer_chains(old @triggered, @triggered, run.chain.length)

  @work += 1
  run.next_step += 1
  match step.action {
    :check(name, test) => {
      status = @statuses.get(name) else return false
      if not test.is_met_by(status.value) { return false }
      seen = Seen { value: status.value, since: status.event.at }
      run.latest = event.after(run.latest, @now, :checked(run.rule, step.text, seen))
      true
    }
    :check_clock(window) => {
      if not window.contains(@rule_set.zone.to_local(@now)) { return false }
      run.latest = event.after(run.latest, @now, :checked(run.rule, step.text, none))
      true
    }
    :wait(delay) => {
      run.due = @now + delay
      run.latest = event.after(run.latest, @now, :waited(run.rule, step.text))
      @waiting.put(run)
      false
    }
    :set(device, value) => {
      if not @has_value(device, value) {
        @outcome.changed.add(device)
        @change(device, value, event.after(run.latest, @now, :set(run.rule, step.text)), run.chain)
      }

      true
    }
  }
}

// Gives a sensor or a device a new value, starts or drops its timers, and lines up the rules that
// this sets off.
fn Home.change(edit self, name: Str, value: Value, cause: Frozen<Event>, so_far: Chain) {
  proved require @outcome.changed.has(name) or not @rule_set.devices.has(name)
  proved require cause.at == @now
  claim @timers.has_observed(old @timers, name, (old @statuses).get(name)?.value, value, cause)
  claim @follows(old self)
  claim adds_longer_chains(old @triggered, @triggered, so_far.length)

  before = @statuses.get(name)?.value
  @statuses[name] = Status { value, event: cause }

  if @timers.watches(name) {
    @work += @timers.running.size
    @timers.observe(name, before, value, Frozen.of(Origin { event: cause, chain: so_far }))
  }

  rule_set = copy @rule_set  // This is needed, and cheap. See the field.
  triggers = rule_set.triggers.get(name) else return
  @work += triggers.size
  for trigger in triggers {
    if trigger.fires(before, value) { @set_off(trigger.rule, trigger.text, cause, so_far) }
  }
}

// A rule runs once in a round, for the first thing that sets it off.
fn Home.set_off(edit self, rule: RuleId, line: Frozen<Text>, cause: Frozen<Event>?, so_far: Chain) {
  claim @follows(old self)
  claim adds_longer_chains(old @triggered, @triggered, so_far.length)

  if @triggered.has(rule) { return }
  match so_far.followed_by(rule) {
    :allowed(longer) => {
      latest = Frozen.of(Event { at: @now, kind: :triggered(rule, line), cause })
      @triggered.put(Run { rule, due: @now, chain: longer, latest })
    }
    :stopped(circle) => @outcome.looping.extend(circle)
  }
}
