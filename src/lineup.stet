// Keeps runs in the order that their rules were written, whatever order they were added in.
import ./chain { Chain }
import ./event { Event }
import ./rules { RuleId }

// One pass through a rule's steps, which goes on from `next_step` at the moment `due`.
pub data Run { rule: RuleId, next_step: Size = 0, due: Moment, chain: Chain, latest: Frozen<Event> }

pub type Lineup { pub readonly runs: List<Run> = [] }
  claim @runs.strictly_sorted((a, b) => a.rule < b.rule)

pub fn Lineup.new() -> Lineup { Lineup {} }

pub spec fn Lineup.chains_reach(self, length: Int) -> Bool {
  every run in @runs { run.chain.length >= length }
}

fn Lineup.position_of(self, rule: RuleId) -> Size { @runs.partition_point(run => run.rule < rule) }

pub fn Lineup.has(self, rule: RuleId) -> Bool {
  @runs.get(@position_of(rule)) is some(run) and run.rule == rule
}

// Replaces any other run of the same rule.
pub fn Lineup.put(edit self, take run: Run) {
  position = @position_of(run.rule)
  if position < @runs.size and @runs[position].rule == run.rule {
    @runs[position] = run
  } else {
    @runs.insert(position, run)
  }
}

pub fn Lineup.remove(edit self, rule: RuleId) {
  if @has(rule) { _ = @runs.remove(@position_of(rule)) }
}

pub fn Lineup.next_due(self) -> Moment? { @runs.min_by(run => run.due)?.due }

pub fn Lineup.take_due(edit self, now: Moment) -> List<Run> {
  claim result.strictly_sorted((a, b) => a.rule < b.rule)

  due = @runs.filter(run => run.due <= now)
  @runs.retain(run => run.due > now)
  due
}
