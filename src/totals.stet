// Adds up a replay for a TOTALS call.
part proofs/totals

import ./comparison { Comparison, Finding, Side }
import ./measures { Measure }
import ./periods { Pair }
import ./rules { RuleId, RuleSet }
import ./schedule
import ./scope { Scope }
import ./tally { Tally }
import ./timeline { Timeline }

// Wording a device's lines takes about as long as this many steps of a rule.
const work_per_tally = 10

// The tallies are in order of device name.
pub data Span { start: Moment, end: Moment, tallies: Map<Text, Tally> }

// What one side's LOOP lines come to.
pub data Loops { count: Int = 0, first: Moment, rules: Set<RuleId> = Set() }

// The time before the window is added up as a span too, but isn't reported.
pub type Totals {
  pub readonly comparison: Comparison,
  scope: Scope,
  span: Span,
  pub readonly loops: Map<Side, Loops> = Map(),  // of the sides that have had any
}
  claim @comparison.start() <= @span.start <= @comparison.next_moment()
  claim @scope.to <= @comparison.timeline().end() and is_in_scope(@span, @scope)
  claim has_devices(@span, @comparison.timeline(), @scope)
  claim if @span.start < @scope.to { is_up_to_date(@span, @comparison.timeline()) }

pub fn Totals.new(take comparison: Comparison, take scope: Scope) -> Totals {
  proved require comparison.is_unplayed()
  proved require comparison.start() <= scope.from and scope.to <= comparison.timeline().end()
  claim identical(result.comparison, comparison) and identical(result.scope, scope)
  claim result.reported_until() == scope.from

  start = comparison.start()
  var tallies = Map<Text, Tally>()
  devices = comparison.trackers.keys().sorted()
  for index, device in devices {
    invariant every name: Text {
      tallies.has(name) == (scope.has(name) and devices[..index].has(name))
    }

    invariant every name, tally in tallies {
      tally.start == start and tally.end == start and is_counted(tally, name, comparison.timeline())
    }

    if scope.has(device) {
      tallies[device] = Tally(start, comparison.trackers[device].pair)

      // The prover can do without this step, but then needs a long search.
      prove is_counted(tallies[device], device, comparison.timeline())
    }
  }

  prove every name: Text {
    devices.has(name) == (comparison.timeline().starting_pair(name) is not none)
  }

  span = Span { start, end: span_end(scope, comparison.rules_of(:current), start), tallies }
  Totals { comparison, scope, span }
}

// A day begins when `when time is 00:00` would fire in the current set.
fn span_end(scope: Scope, current: RuleSet, start: Moment) -> Moment {
  claim if start < scope.from { result == scope.from }
  claim if start < scope.to { start < result }
  claim if start >= scope.from and not scope.by_day { result == scope.to }
  claim min(start, scope.to) <= result <= scope.to

  if start < scope.from { return scope.from }
  if scope.by_day and schedule.midnight.next(current.zone, start) is some(next) {
    return min(next, scope.to)
  }

  scope.to
}

// Everything before this moment has been added up.
pub fn Totals.next_moment(self) -> Moment { min(@comparison.next_moment(), @span.end) }

// Does about `budget` work, and adds the spans that end. Returns true if that finishes the window.
pub fn Totals.advance(edit self, budget: Int, edit spans: List<Span>) -> Bool uses nothing {
  claim identical(@scope, old @scope) and result == (@reported_until() == @scope.to)
  claim @comparison.timeline().extends((old @comparison).timeline())
  claim @comparison.timeline().starts_like((old @comparison).timeline())

  // The spans follow on from each other through the window, and each has the true totals.
  claim (old spans).is_prefix_of(spans)
  claim are_adjoining(spans[old spans.size..], (old self).reported_until(), @reported_until())
  claim every span in spans[old spans.size..] {
    has_devices(span, @comparison.timeline(), @scope) and is_exact(span, @comparison.timeline())
  }

  // Nothing at or after the window's end is played.
  claim before Comparison.play(_, now, _) { now < old @scope.to }

  var limit = @comparison.work() + budget
  while @span.start < @scope.to {
    invariant are_settled(spans[old spans.size..], @comparison.timeline(), @scope)

    if @comparison.work() >= limit { return false }
    if @comparison.next_moment() < @span.end {
      spec earlier = @comparison.timeline()
      @play()
      proof spans_stay_settled(spans[old spans.size..], earlier, @comparison.timeline(), @scope)
    } else {
      ended = @end_span()
      limit -= work_per_tally * (1 + ended.tallies.size)
      if ended.start >= @scope.from { spans.push(ended) }
    }
  }

  true
}

fn Totals.play(edit self) {
  proved require @comparison.next_moment() < @span.end and @span.start < @scope.to
  claim identical(@scope, old @scope) and @span.start == old @span.start
  claim @comparison.timeline().extends((old @comparison).timeline())
  claim @comparison.timeline().starts_like((old @comparison).timeline())
  claim before Comparison.play(_, at, _) { at < old @scope.to }

  now = @comparison.next_moment()
  var findings = List<Finding>()
  changed = @comparison.play(now, edit findings)
  for index, device in changed {
    invariant @span.start == old @span.start and @span.end == old @span.end
    invariant has_observed(@span.tallies, old @span.tallies, changed[..index], @comparison, now)

    if edit @span.tallies.get(device) is some(tally) {
      tally.observe(now, @comparison.trackers[device].pair)
    }
  }

  proof span_keeps_up(old self, @comparison, @span, changed)

  for finding in findings {
    :endless_loop(side, at, rules) = finding else continue
    edit loops = @loops.get_or_insert(side, Loops { first: at })
    loops.count += 1
    loops.rules.extend(rules)
  }
}

// Begins the next span, and returns the one that has ended.
fn Totals.end_span(edit self) -> Span {
  proved require @span.end <= @comparison.next_moment() and @span.start < @scope.to
  claim identical(@scope, old @scope) and identical(@comparison, old @comparison)
  claim result.start == old @span.start
    and result.end == old @span.end
    and @span.start == result.end
  claim is_settled(result, @comparison.timeline(), @scope)

  start = @span.end
  var tallies = Map<Text, Tally>()
  spec played = @comparison.timeline()
  for device, edit tally in @span.tallies {
    invariant @span.start == old @span.start and @span.end == start
    invariant every name: Text {
      if _rest.has(name) or not (old @span.tallies).has(name) {
        identical(@span.tallies.get(name), (old @span.tallies).get(name)) and not tallies.has(name)
      } else {
        is_handed_over(@span, tallies, name, played)
      }
    }

    spec was = tally
    tally.count_until(start)
    proof tally_ends(was, tally, device, played)
    tallies[device] = Tally(start, tally.pair)
  }

  end = span_end(@scope, @comparison.rules_of(:current), start)
  replace(edit @span, Span { start, end, tallies })
}

// ## What the claims on `advance` mean

spec fn Totals.reported_until(self) -> Moment { max(@span.start, @scope.from) }

// True if the spans run from `from` to `to` with no gap or overlap, and none is empty.
spec fn are_adjoining(spans: [Span], from: Moment, to: Moment) -> Bool {
  (spans.last()?.end else from) == to and every i in 0..spans.size {
    spans[i].start < spans[i].end and spans[i].start == if i == 0 { from } else { spans[i - 1].end }
  }
}

// True if the span has each device that's asked for and that either side declares, and no other.
spec fn has_devices(span: Span, played: Timeline, scope: Scope) -> Bool {
  every device: Text {
    span.tallies.has(device) == (scope.has(device) and played.starting_pair(device) is not none)
  }
}

// True if all of the span has been played, and each tally has just what happened in it.
spec fn is_exact(span: Span, played: Timeline) -> Bool {
  played.start() <= span.start
    and span.end <= played.next_moment()
    and every device, tally in span.tallies {
      tally.start == span.start and tally.end == span.end and every measure: Measure {
        tally.amount(measure) == measures.total(played, device, measure, span.start, span.end)
      }
    }
}
