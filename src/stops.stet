// Remembers the loops that were stopped, so that an answer can tell of the one that matters.
import ./rules { RuleId }

// What a LOOP line says: the rules of all the circles that were stopped in one moment.
pub data Stop { at: Moment, rules: Set<RuleId> }

// Only each rule's latest stop is kept, so memory doesn't grow with the history.
pub type Stops {
  latest: Map<RuleId, Frozen<Stop>> = Map(),
  pub readonly all: ProofOnly<List<Stop>> = proof_only([]),
}
  claim every rule, kept in @latest { kept.rules.has(rule) and @has(kept.value) }
  claim every stop in @all, rule in stop.rules {
    @latest.get(rule) is some(kept) and kept.at >= stop.at
  }

pub fn Stops.new() -> Stops { Stops {} }

pub spec fn Stops.has(self, stop: Stop) -> Bool {
  any each in @all { identical(each, stop) }
}

pub fn Stops.add(edit self, stop: Stop) {
  proved require every earlier in @all { earlier.at <= stop.at }
  claim identical(@all, old @all + [stop])

  kept = Frozen.of(stop)
  for rule in stop.rules { @latest[rule] = kept }
  @all = proof_only(@all + [stop])
}

spec fn Stop.bears_on(self, rules: Set<RuleId>, since: Moment) -> Bool {
  @at >= since and any rule in @rules { rules.has(rule) }
}

// Returns the latest stop that names any of these rules, unless it was before `since`.
pub fn Stops.latest_naming(self, rules: Set<RuleId>, since: Moment) -> Frozen<Stop>? {
  claim if result is some(chosen) { @has(chosen.value) and chosen.value.bears_on(rules, since) }

  claim every stop in @all {
    if stop.bears_on(rules, since) { result is some(chosen) and chosen.at >= stop.at }
  }

  var found: Frozen<Stop>? = none
  for rule, stop in @latest {
    invariant every named, kept in @latest {
      if not _rest.has(named) and rules.has(named) and kept.at >= since {
        found is some(chosen) and chosen.at >= kept.at
      }
    }

    if rules.has(rule) and stop.at >= (found?.at else since) { found = stop }
  }

  found
}
