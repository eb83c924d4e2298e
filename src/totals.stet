// Adds up a replay for a TOTALS call.
import ./comparison { Comparison, Finding, Side }
import ./rules { RuleSet }
import ./schedule
import ./scope { Scope }
import ./tally { Tally }

// Wording a device's lines takes about as long as this many steps of a rule.
const work_per_tally = 10

// The tallies are in order of device name.
pub data Span { start: Moment, end: Moment, tallies: Map<Text, Tally> }

// What one side's LOOP lines come to.
pub data Loops { count: Int = 0, first: Moment, rules: Set<Text> = Set() }

// The time before the window is added up as a span too, but isn't reported.
pub type Totals {
  comparison: Comparison,
  scope: Scope,
  span: Span,
  loops: Map<Side, Loops> = Map(),
}

pub fn Totals.new(take comparison: Comparison, take scope: Scope) -> Totals {
  start = comparison.start()
  var tallies = Map<Text, Tally>()
  for device in comparison.trackers.keys().sorted() {
    if scope.has(device) {
      tallies[device] = Tally(start, comparison.trackers[device].pair)
    }
  }

  span = Span { start, end: span_end(scope, comparison.rules_of(:current), start), tallies }
  Totals { comparison, scope, span }
}

// A day begins when `when time is 00:00` would fire in the current set.
fn span_end(scope: Scope, current: RuleSet, start: Moment) -> Moment {
  if start < scope.from { return scope.from }
  if scope.by_day and schedule.midnight.next(current.zone, start) is some(next) {
    return min(next, scope.to)
  }

  scope.to
}

// Everything before this moment has been added up.
pub fn Totals.next_moment(self) -> Moment { min(@comparison.next_moment(), @span.end) }

// Does about `budget` work, and adds the spans that end. Returns true if that finishes the window.
pub fn Totals.advance(edit self, budget: Int, edit spans: List<Span>) -> Bool uses nothing {
  var limit = @comparison.work() + budget
  while @span.start < @scope.to {
    if @comparison.work() >= limit { return false }
    if @comparison.next_moment() < @span.end {
      @play()
    } else {
      ended = @end_span()
      limit -= work_per_tally * (1 + ended.tallies.size)
      if ended.start >= @scope.from { spans.push(ended) }
    }
  }

  true
}

fn Totals.play(edit self) {
  now = @comparison.next_moment()
  var findings = List<Finding>()
  for device in @comparison.play(now, edit findings) {
    if edit @span.tallies.get(device) is some(tally) {
      tally.observe(now, @comparison.trackers[device].pair)
    }
  }

  for finding in findings {
    :endless_loop(side, at, names) = finding else continue
    edit loops = @loops.get_or_insert(side, Loops { first: at })
    loops.count += 1
    loops.rules.extend(names)
  }
}

// Begins the next span, and returns the one that has ended.
fn Totals.end_span(edit self) -> Span {
  start = @span.end
  var tallies = Map<Text, Tally>()
  for device, edit tally in @span.tallies {
    tally.count_until(start)
    tallies[device] = Tally(start, tally.pair)
  }

  end = span_end(@scope, @comparison.rules_of(:current), start)
  replace(edit @span, Span { start, end, tallies })
}

// Returns none if that side has had no loops. The rules are in the order that they're written.
pub fn Totals.loops_of(self, side: Side) -> Loops? {
  loops = try @loops.get(side)
  written = @comparison.rules_of(side).rules.map(rule => rule.name)
  Loops { ..loops, rules: Set.of(written.filter(name => loops.rules.has(name))) }
}
