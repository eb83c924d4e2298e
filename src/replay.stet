// Picks out the findings that a REPLAY call asked for.
import ./comparison { Comparison, Finding }
import ./periods { Period }
import ./scope { Scope }
import ./timeline { Timeline }

pub type Replay { pub readonly comparison: Comparison, scope: Scope }

pub fn Replay.new(take comparison: Comparison, take scope: Scope) -> Replay {
  Replay { comparison, scope }
}

pub fn Replay.next_moment(self) -> Moment { @comparison.next_moment() }

// Plays whole moments until it has done about `budget` work. Returns true if there's no more to
// report.
pub fn Replay.advance(edit self, budget: Int, edit findings: List<Finding>) -> Bool uses nothing {
  // It passes on just the findings that are wanted, whole and in their order.
  claim Comparison.advance.calls.size == 1 and identical(@scope, old @scope)
  claim every Comparison.advance(_, _, found) returned is_over {
    findings == old findings + found.filter(finding => is_wanted(finding, @scope))
      and (if is_over { result })
      // It stops early only if the rest of the history has nothing to add, whatever it holds.
      and (if result and not is_over { has_found_all(@comparison.timeline(), @scope) })
  }

  var found = List<Finding>()
  is_over = @comparison.advance(budget, edit found)
  found.retain(finding => is_wanted(finding, @scope))
  findings.append(found)
  proof nothing_is_outstanding(@comparison, @scope)
  is_over or (@next_moment() >= @scope.to and not @awaits_an_end())
}

// An earlier loop is wanted whatever it touched, since its cut shapes what follows.
fn is_wanted(finding: Finding, scope: Scope) -> Bool {
  claim if finding is :difference(device, period, _) and period.start < period.end {
    result == (scope.has(device) and shares_time(period, scope))
  }

  claim if finding is :endless_loop(_, at, _) { result == (at < scope.to) }

  match finding {
    :difference(device, period, _) =>
      scope.has(device) and period.start < scope.to and period.end > scope.from
    :endless_loop(_, at, _) => at < scope.to
  }
}

// A difference is sent whole, so one that outlasts the window has to be played to its end.
fn Replay.awaits_an_end(self) -> Bool {
  claim result == not have_ended(@comparison, @scope)

  @comparison.trackers.any(
    (device, tracker) => @scope.has(device) and tracker.period_until(@scope.to) is not none
  )
}

spec fn shares_time(period: Period, scope: Scope) -> Bool {
  any at: Moment {
    period.start <= at < period.end and scope.from <= at < scope.to
  }
}

// True if all of the window has been played, and each wanted difference has ended.
spec fn has_found_all(played: Timeline, scope: Scope) -> Bool {
  opaque
  played.next_moment() >= scope.to and every later: Timeline, device: Text, period: Period {
    if later.extends(played) and later.is_difference(device, period) {
      if scope.has(device) and period.start < scope.to { period.end < played.next_moment() }
    }
  }
}

spec fn have_ended(running: Comparison, scope: Scope) -> Bool {
  every device, tracker in running.trackers {
    not scope.has(device) or tracker.pair.current == tracker.pair.draft or tracker.since >= scope.to
  }
}

proof fn nothing_is_outstanding(running: Comparison, scope: Scope) {
  claim if running.next_moment() >= scope.to and have_ended(running, scope) {
    has_found_all(running.timeline(), scope)
  }

  played = running.timeline()
  prove every later: Timeline, device: Text, period: Period {
    if played.next_moment() >= scope.to
        and have_ended(running, scope)
        and later.extends(played)
        and later.is_difference(device, period)
        and scope.has(device)
        and period.start < scope.to {
      period.end < played.next_moment()
    }
  } by {
    prove played.pair_at(device, period.start) == period.pair
    if running.trackers.get(device) is some(tracker) {
      timeline.open_difference_is_tracked(played, later, device, tracker, period)
    }
  }
}
