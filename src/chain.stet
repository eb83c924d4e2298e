// Decides when rules that keep setting each other off have to be stopped.
import ./rules { max_rules, RuleId }

// A chain may go in circles for this many runs, since many a circle ends by itself.
const free_runs = 1_000

pub const max_length = free_runs + max_rules

// The runs of rules that have set each other off, one after another, since a reading or the clock.
pub type Chain {
  pub readonly length: Size = 0,
  watched: List<RuleId> = [],  // the rules that have run since the free runs were used up
  path: ProofOnly<List<RuleId>> = proof_only([]),  // the rule of every run
}
  // No chain is endless, with delays or without.
  claim @length <= 1_200
  claim @length == @path.size
  claim @watched == @path[min(@length, free_runs)..]
  claim @watched.all_distinct(rule => rule)

// In `circle`, each rule set off the next, and the last one set off the first again.
pub type Verdict = allowed(Chain) | stopped(circle: List<RuleId>)

pub fn Chain.new() -> Chain { Chain {} }

// Says whether this chain may go on to set off `rule`.
pub fn Chain.followed_by(self, rule: RuleId) -> Verdict {
  claim if result is :allowed(longer) {
    longer.path == @path + [rule] and longer.length == @length + 1
  }

  // A rule that isn't part of a circle is never stopped or named, and nor is a short chain.
  claim if result is :stopped(circle) {
    @length > 1_000
      and 0 < circle.size <= @length
      and circle[0] == rule
      and circle == @path[@length - circle.size..]
  }

  // Nor is a rule that has only gone round a few times, unless the chain is as long as it can be.
  claim if result is :stopped(_) {
    @length >= 2_000 or @path[1_000..].count(each => each == rule) >= 50
  }

  // The rules that it has been going round with are all named, and not just those of one lap.
  claim if result is :stopped(circle) {
    every first in 1_000..@length, run in first..@length {
      if @path[first] == rule { circle.has(@path[run]) }
    }
  }

  if @watched.find(rule) is some(position) { return :stopped(copy @watched[position..]) }

  var watched = @watched
  if @length >= free_runs { watched.push(rule) }
  proof pigeonhole_in_range(watched, each => each, 0, max_rules)
  :allowed(Chain { length: @length + 1, watched, path: proof_only(@path + [rule]) })
}
