// Plays one history under the current rules and a draft, side by side.
import ./history { History }
import ./home { Outcome }
import ./periods { Pair, Period, Tracker }
import ./playback { Playback }
import ./rules { RuleId, RuleSet }

pub type Side = current | draft

// A difference `is_open` if it ends only because the history does.
pub type Finding =
  | difference(device: Text, period: Period, is_open: Bool)
  | endless_loop(side: Side, at: Moment, rules: List<Text>)

pub type Comparison {
  end: Moment,
  current: Playback,
  draft: Playback,
  trackers: Map<Text, Tracker>,
}
  claim @end == @current.history.end and identical(@current.history, @draft.history)

pub fn Comparison.new(
  history: Frozen<History>,
  current: Frozen<RuleSet>,
  draft: Frozen<RuleSet>,
) -> Comparison {
  proved require current.keeps_names_apart() and draft.keeps_names_apart()

  // Under rules that don't declare it, a device keeps the starting value that the other rules give
  // it.
  var trackers = Map<Text, Tracker>()
  for device, value in draft.devices {
    trackers[device] = Tracker(history.start, Pair { current: value, draft: value })
  }

  for device, value in current.devices {
    trackers[device] =
      Tracker(history.start, Pair { current: value, draft: draft.devices.get(device) else value })
  }

  Comparison {
    end: history.end,
    current: Playback(history, current),
    draft: Playback(history, draft),
    trackers,
  }
}

// Every moment before this one has been played.
pub fn Comparison.next_moment(self) -> Moment { min(@current.next_moment(), @draft.next_moment()) }

spec fn Comparison.rules_of(self, side: Side) -> Frozen<RuleSet> {
  if side == :current { @current.home.rule_set } else { @draft.home.rule_set }
}

// True if `names` has the name of each rule in `looping`, and no other.
spec fn are_names_of(names: [Text], looping: Set<RuleId>, rule_set: RuleSet) -> Bool {
  (every rule in looping {
    any name in names { rule_set.rules.get(rule)?.name == name }
  })
    and every name in names {
      any rule in looping { rule_set.rules.get(rule)?.name == name }
    }
}

// True if the finding names the rules that were stopped in the moment just played, and their side.
spec fn Comparison.is_loop_of(self, finding: Finding, played: Playback, outcome: Outcome) -> Bool {
  finding is :endless_loop(side, at, names)
    and at == played.home.now
    and identical(@rules_of(side), played.home.rule_set)
    and are_names_of(names, outcome.looping, played.home.rule_set)
}

spec fn Comparison.has_every_loop(self, findings: [Finding]) -> Bool {
  every Playback.step(played) returned outcome {
    outcome.looping.is_empty() or any finding in findings { @is_loop_of(finding, played, outcome) }
  }
}

spec fn Comparison.has_only_real_loops(self, findings: [Finding], earlier: [Finding]) -> Bool {
  every finding in findings {
    if finding is :endless_loop(_, _, _) and not earlier.has(finding) {
      any Playback.step(played) returned outcome {
        not outcome.looping.is_empty() and @is_loop_of(finding, played, outcome)
      }
    }
  }
}

// Plays whole moments until it has done about `budget` work. Returns true if that finishes the
// history.
pub fn Comparison.advance(edit self, budget: Int, edit findings: List<Finding>) -> Bool
    uses nothing {
  // The rules of each stopped chain are named, with the right side and time, and no others are.
  claim @has_every_loop(findings) and @has_only_real_loops(findings, old findings)

  limit = @work() + budget
  loop {
    invariant @has_every_loop(findings) and @has_only_real_loops(findings, old findings)

    now = @next_moment()
    if now == @end { break }
    if @work() >= limit { return false }
    @play(now, edit findings)
  }

  for device in @trackers.keys().sorted() {
    invariant @has_every_loop(findings) and @has_only_real_loops(findings, old findings)

    if @tracker(device).period_until(@end) is some(period) {
      findings.push(:difference(device, period, true))
    }
  }

  true
}

fn Comparison.work(self) -> Int { @current.home.work + @draft.home.work }

fn Comparison.tracker(self, device: Str) -> edit Tracker {
  @trackers.get(device) else panic("every declared device has a tracker")
}

fn Comparison.play(edit self, now: Moment, edit findings: List<Finding>) {
  proved require now == @next_moment() and now < @end
  claim @has_every_loop(findings) and @has_only_real_loops(findings, old findings)
  claim (old findings).is_prefix_of(findings)
  claim every side: Side { identical(@rules_of(side), (old self).rules_of(side)) }

  var changed = play_side(edit @current, :current, now, edit findings)
  changed.add_all(play_side(edit @draft, :draft, now, edit findings))
  for device in changed.keys().sorted() {
    invariant @has_every_loop(findings) and @has_only_real_loops(findings, old findings)
    invariant (old findings).is_prefix_of(findings)

    before = @tracker(device).pair
    pair = Pair {
      current: @current.home.device_value(device) else before.current,
      draft: @draft.home.device_value(device) else before.draft,
    }

    if @tracker(device).observe(now, pair) is some(period) {
      findings.push(:difference(device, period, false))
    }
  }
}

// Returns the devices that may have changed.
fn play_side(
  edit playback: Playback,
  side: Side,
  now: Moment,
  edit findings: List<Finding>,
) -> Set<Text> {
  proved require now < playback.history.end
  claim identical(playback.history, old playback.history)
  claim identical(playback.home.rule_set, old playback.home.rule_set)
  claim (old findings).is_prefix_of(findings) and findings.size <= old findings.size + 1
  claim if findings.size > old findings.size {
    any Playback.step(_) returned outcome { not outcome.looping.is_empty() }
  }

  claim every Playback.step(played) returned outcome {
    identical(played.home.rule_set, playback.home.rule_set)
      and played.home.now == now
      and (outcome.looping.is_empty()
        or (findings.get(old findings.size) is some(:endless_loop(its_side, at, names))
          and its_side == side
          and at == now
          and are_names_of(names, outcome.looping, played.home.rule_set)))
  }

  if playback.next_moment() != now { return Set() }
  Outcome { changed, looping } = playback.step()
  if not looping.is_empty() {
    names = looping.keys().sorted().map(rule => playback.home.rule_set.rules[rule].name)
    findings.push(:endless_loop(side, now, names))
  }

  changed
}
