// Explains why a device had its value at some moment. A replay always goes the same way, so this
// plays the history again up to that moment, and no replay has to keep a trace.
import ./event { Event }
import ./history { History }
import ./home { Home, Status }
import ./playback { Playback }
import ./rules { RuleId, RuleSet, Step }
import ./stops { Stop, Stops }
import ./words { invalid }

// A chain that goes in circles is shown for this many of each rule's latest runs.
const max_runs_shown = 2

// One link in a chain of causes, or a number of them that were left out as repeats.
pub type Cause = shown(Frozen<Event>) | skipped(count: Int)

pub data Answer {
  rule_set: Frozen<RuleSet>,
  device: Text,
  status: Status,
  stop: Frozen<Stop>?,  // the loop that may have cut the causes short
  causes: List<Cause>,  // the latest first
  waiting: List<Waiting>,
}

// A `wait` or a `when` with `for` that has been running since that moment.
pub data Waiting { since: Moment, kind: event.Kind }

pub type Inquiry { playback: Playback, device: Text, at: Moment, stops: Stops = Stops() }
  // Nothing that came after the moment in question is ever played.
  claim @playback.home.now <= @at < @playback.history.end
  // So no later loop is known of.
  claim every stop in @stops.all { stop.at <= @playback.home.now }

pub fn Inquiry.new(
  history: Frozen<History>,
  rule_set: Frozen<RuleSet>,
  device: Str,
  at: Moment,
) -> Inquiry {
  proved require rule_set.keeps_names_apart()
  claim if succeeds { result.stops.all.is_empty() }

  if not rule_set.devices.has(device) { fail invalid("those rules have no device called {device}") }
  if not history.start <= at < history.end {
    fail invalid("that time is outside the history's period")
  }

  Inquiry { playback: Playback(history, rule_set), device, at }
}

pub fn Inquiry.next_moment(self) -> Moment { @playback.next_moment() }

// Plays whole moments until it has done about `budget` work. Returns the answer once it gets there.
pub fn Inquiry.advance(edit self, budget: Int) -> Answer? uses nothing {
  // It answers only once everything up to and including that moment has been played.
  claim (result is not none) == (@playback.next_moment() > @at)

  // It remembers every loop that's stopped on the way, and makes none up.
  claim adds_loops(@stops, old @stops)

  limit = @playback.home.work + budget
  while @playback.next_moment() <= @at {
    if @playback.home.work >= limit { return none }
    outcome = @playback.step()
    if not outcome.looping.is_empty() {
      @stops.add(Stop { at: @playback.home.now, rules: outcome.looping })
    }
  }

  explain(@playback.home, @stops, @device)
}

// True if the stops that were added to `earlier` are just those of the moments that were played.
spec fn adds_loops(stops: Stops, earlier: Stops) -> Bool {
  has_every_loop = every Playback.step(played) returned outcome {
    outcome.looping.is_empty() or stops.has(Stop { at: played.home.now, rules: outcome.looping })
  }

  has_only_real_loops = every stop in stops.all {
    earlier.has(stop)
      or any Playback.step(played) returned outcome {
        stop.at == played.home.now and identical(stop.rules, outcome.looping)
      }
  }

  (every stop in earlier.all { stops.has(stop) }) and has_every_loop and has_only_real_loops
}

fn explain(played: Home, stops: Stops, device: Str) -> Answer {
  status = played.statuses.get(device) else panic("a declared device always has a value")
  Answer {
    rule_set: played.rule_set,
    device,
    status,
    stop: stop_among_causes(status.event, stops),
    causes: causes_of(status.event),
    waiting: waiting_for(played, device),
  }
}

// Folding a chain hides neither its earliest cause nor any of its rules, so this looks at all of
// it.
fn stop_among_causes(last: Frozen<Event>, stops: Stops) -> Frozen<Stop>? {
  var involved = Set<RuleId>(), earliest = last.at
  var next: Frozen<Event>? = last
  while next.take() is some(link) {
    next = copy link.cause
    earliest = link.at
    if link.kind.rule() is some(rule) { involved.add(rule) }
  }

  stops.latest_naming(involved, earliest)
}

// Goes back from an event to the reading, clock time or starting value that it comes from.
fn causes_of(last: Frozen<Event>) -> List<Cause> {
  var causes = List<Cause>(), runs = Map<RuleId, Int>(), skipped = 0
  var next: Frozen<Event>? = last
  while next.take() is some(link) {
    next = copy link.cause
    is_repeat = link.kind.rule() is some(rule) and (runs.get(rule) else 0) >= max_runs_shown
    if link.kind is :triggered(rule, _) { runs.increment(rule) }
    if is_repeat and next is not none {
      skipped += 1
      continue
    }

    if skipped > 0 { causes.push(:skipped(skipped)) }
    skipped = 0
    causes.push(:shown(link))
  }

  causes
}

// Lists the delays and then the timers that hold back a change to the device, which is often why
// it's still as it is.
fn waiting_for(played: Home, device: Str) -> List<Waiting> {
  var waiting = List<Waiting>()
  for run in played.waiting.runs {
    if sets_device(played.rule_set.rules[run.rule].steps[run.next_step..], device) {
      waiting.push(Waiting { since: run.latest.at, kind: run.latest.kind })
    }
  }

  for position, trigger in played.timers.triggers {
    timer = played.timers.running[position] else continue
    line = trigger.line
    if sets_device(played.rule_set.rules[line.rule].steps, device) {
      waiting.push(Waiting { since: timer.origin.event.at, kind: :triggered(line.rule, line.text) })
    }
  }

  waiting
}

fn sets_device(steps: [Step], device: Str) -> Bool {
  steps.any(step => step.action is :set(name, _) and name == device)
}
