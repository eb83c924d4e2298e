// Decides when rules that keep setting each other off have to be stopped.
import ./rules { max_rules, RuleId }

// The claims that say when a chain is stopped spell out README.md's numbers, instead of using these
// constants. That's on purpose, so that changing a constant by mistake fails a proof.

// A chain may go in circles for this many runs, since many a circle ends by itself.
const free_runs = 1_000

// Then each rule may run this many more times. One lap wouldn't show which rules keep a loop going,
// since some only take a turn now and then, and others have only just been set off by it.
const watched_laps = 50

// Those laps end with this run, or a tangle of many rules would take minutes to stop.
const last_lap_from = 2_000

pub const max_length = last_lap_from + max_rules

// A rule's runs since the free ones were used up, with the positions of the first and the last.
data Laps { count: Size, first: Size, last: Size }

// The runs of rules that have set each other off, one after another, since a reading or the clock.
pub type Chain {
  pub readonly length: Size = 0,
  watched: Map<RuleId, Laps> = Map(),
  path: ProofOnly<List<RuleId>> = proof_only([]),  // the rule of every run
}
  // No chain is endless, with delays or without.
  claim @length <= 2_200
  claim @length == @path.size
  claim @path[min(@length, last_lap_from)..].all_distinct(rule => rule)
  claim every rule, laps in @watched {
    free_runs <= laps.first <= laps.last < @length
      and @path[laps.first] == rule
      and @path[laps.last] == rule
      and laps.count == @path[free_runs..].count(each => each == rule)
  }
  claim every run in free_runs..@length {
    @watched.get(@path[run]) is some(laps) and laps.first <= run <= laps.last
  }

// `circle` has the rule that was stopped, and those that it set off and that led back to it.
pub type Verdict = allowed(Chain) | stopped(circle: List<RuleId>)

pub fn Chain.new() -> Chain { Chain {} }

// Says whether this chain may go on to set off `rule`.
pub fn Chain.followed_by(self, rule: RuleId) -> Verdict {
  claim if result is :allowed(longer) {
    longer.path == @path + [rule] and longer.length == @length + 1
  }

  // A rule that isn't part of a circle is never stopped or named, and nor is a short chain.
  claim if result is :stopped(circle) {
    @length > 1_000 and circle.has(rule) and every named in circle { @ran_since(rule, named) }
  }

  // Nor is a rule that has only gone round a few times, unless the chain is as long as it can be.
  claim if result is :stopped(_) {
    @length >= 2_000 or @path[1_000..].count(each => each == rule) >= 50
  }

  // The rules that it has been going round with are all named, and not just those of one lap.
  claim if result is :stopped(circle) {
    every first in 1_000..@length, run in first..@length {
      if @path[first] == rule { circle.has(@path[run]) }
    }
  }

  var watched = @watched
  if @length >= free_runs {
    laps = @watched.get(rule) else Laps { count: 0, first: @length, last: @length }
    if laps.count >= if @length < last_lap_from { watched_laps } else { 1 } {
      return :stopped(@rules_since(laps.first))
    }

    watched[rule] = Laps { count: laps.count + 1, first: laps.first, last: @length }
  }

  proof pigeonhole_in_range(
    (@path + [rule])[min(@length + 1, last_lap_from)..],
    each => each,
    0,
    max_rules,
  )
  :allowed(Chain { length: @length + 1, watched, path: proof_only(@path + [rule]) })
}

fn Chain.rules_since(self, position: Size) -> List<RuleId> {
  claim every rule: RuleId {
    result.has(rule) == (@watched.get(rule) is some(laps) and laps.last >= position)
  }

  var found = List<RuleId>()
  for rule, laps in @watched {
    if laps.last >= position { found.push(rule) }
  }

  found
}

// True if, after the free runs, a run of `rule` was or led to a run of `later`.
spec fn Chain.ran_since(self, rule: RuleId, later: RuleId) -> Bool {
  any first in 1_000..@length, run in first..@length {
    @path[first] == rule and @path[run] == later
  }
}
