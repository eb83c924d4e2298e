// Picks out the findings that a REPLAY call asked for.
import ./comparison { Comparison, Finding }
import ./scope { Scope }

pub type Replay { comparison: Comparison, scope: Scope }

pub fn Replay.new(take comparison: Comparison, take scope: Scope) -> Replay {
  Replay { comparison, scope }
}

pub fn Replay.next_moment(self) -> Moment { @comparison.next_moment() }

// Plays whole moments until it has done about `budget` work. Returns true if there's no more to
// report.
pub fn Replay.advance(edit self, budget: Int, edit findings: List<Finding>) -> Bool uses nothing {
  var found = List<Finding>()
  is_over = @comparison.advance(budget, edit found)
  found.retain(finding => is_wanted(finding, @scope))
  findings.append(found)
  is_over or (@next_moment() >= @scope.to and not @awaits_an_end())
}

// An earlier loop is wanted whatever it touched, since its cut shapes what follows.
fn is_wanted(finding: Finding, scope: Scope) -> Bool {
  match finding {
    :difference(device, period, _) =>
      scope.has(device) and period.start < scope.to and period.end > scope.from
    :endless_loop(_, at, _) => at < scope.to
  }
}

// A difference is sent whole, so one that outlasts the window has to be played to its end.
fn Replay.awaits_an_end(self) -> Bool {
  @comparison.trackers.any(
    (device, tracker) => @scope.has(device) and tracker.period_until(@scope.to) is not none
  )
}
