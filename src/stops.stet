// Remembers the loops that a replay has stopped, so that an answer can tell of the one that
// matters.
import ./rules { RuleId }

// What a LOOP line says: the rules of all the circles that were stopped in one moment.
pub data Stop { at: Moment, rules: Set<RuleId> }

// Only each rule's latest stop is kept, so memory doesn't grow with the history.
pub type Stops { latest: Map<RuleId, Frozen<Stop>> = Map() }

pub fn Stops.new() -> Stops { Stops {} }

pub fn Stops.add(edit self, take stop: Stop) {
  kept = Frozen.of(stop)
  for rule in kept.rules { @latest[rule] = kept }
}

// Returns the latest stop that names any of these rules, unless it was before `since`.
pub fn Stops.latest_naming(self, rules: Set<RuleId>, since: Moment) -> Frozen<Stop>? {
  var found: Frozen<Stop>? = none
  for rule, stop in @latest {
    if rules.has(rule) and stop.at >= (found?.at else since) { found = stop }
  }

  found
}
