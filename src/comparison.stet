// Plays one history under the current rules and a draft, side by side.
part proofs/comparison

import ./history { History }
import ./home { Home, Outcome }
import ./periods { Pair, Period, Tracker }
import ./playback { Playback }
import ./rules { RuleId, RuleSet }
import ./timeline { Timeline }
import ./words { Value }

pub type Side = current | draft

// A difference `is_open` if it ends only because the history does.
pub type Finding =
  | difference(device: Text, period: Period, is_open: Bool)
  | endless_loop(side: Side, at: Moment, rules: List<RuleId>)

pub type Comparison {
  end: Moment,
  current: Playback,
  draft: Playback,
  pub readonly trackers: Map<Text, Tracker>,
}
  claim @end == @current.history.end and identical(@current.history, @draft.history)
  claim max(@current.home.now, @draft.home.now) <= min(@current.next_moment(), @draft.next_moment())
  claim are_up_to_date(@trackers, Timeline { current: @current, draft: @draft })

pub fn Comparison.new(
  history: Frozen<History>,
  current: Frozen<RuleSet>,
  draft: Frozen<RuleSet>,
) -> Comparison {
  proved require current.keeps_names_apart() and draft.keeps_names_apart()
  claim identical(result.current.history, history)
  claim identical(result.rules_of(:current), current) and identical(result.rules_of(:draft), draft)
  claim result.is_unplayed()
  claim every device: Text, period: Period {
    if result.timeline().is_difference(device, period) { period.end == history.end }
  }

  // Under rules that don't declare it, a device keeps the starting value that the other rules give
  // it.
  var trackers = Map<Text, Tracker>()
  for device, value in draft.devices {
    invariant every name: Text {
      drafted = if _rest.has(name) { none } else { draft.devices.get(name) }
      is_fresh(trackers.get(name), history.start, none, drafted)
    }

    trackers[device] = Tracker(history.start, Pair { current: value, draft: value })
  }

  for device, value in current.devices {
    invariant every name: Text {
      declared = if _rest.has(name) { none } else { current.devices.get(name) }
      is_fresh(trackers.get(name), history.start, declared, draft.devices.get(name))
    }

    trackers[device] =
      Tracker(history.start, Pair { current: value, draft: draft.devices.get(device) else value })
  }

  Comparison {
    end: history.end,
    current: Playback(history, current),
    draft: Playback(history, draft),
    trackers,
  }
}

pub fn Comparison.start(self) -> Moment { @current.history.start }

pub fn Comparison.rules_of(self, side: Side) -> Frozen<RuleSet> {
  if side == :current { @current.home.rule_set } else { @draft.home.rule_set }
}

// Every moment before this one has been played.
pub fn Comparison.next_moment(self) -> Moment { min(@current.next_moment(), @draft.next_moment()) }

// Plays whole moments until it has done about `budget` work. Returns true if that finishes the
// history.
pub fn Comparison.advance(edit self, budget: Int, edit findings: List<Finding>) -> Bool
    uses nothing {
  claim @timeline().extends((old self).timeline()) and result == (@next_moment() == @end)

  // Each difference is found once it has ended, with its exact times and values.
  claim adds_differences(findings, old findings, @timeline(), (old self).next_moment(), result)
  claim adds_in_order(findings, old findings)

  // The rules of each stopped chain are reported, with the right side and time, and no others are.
  claim @has_every_loop(findings) and @has_only_real_loops(findings, old findings)

  limit = @work() + budget
  loop {
    invariant @has_every_loop(findings) and @has_only_real_loops(findings, old findings)
    invariant @timeline().extends((old self).timeline())
    invariant adds_differences(findings, old findings, @timeline(), (old self).next_moment(), false)

    now = @next_moment()
    if now == @end { break }
    if @work() >= limit { return false }
    spec (played, found) = (@timeline(), findings)
    _ = @play(now, edit findings)
    proof differences_join(
      findings,
      found,
      old findings,
      @timeline(),
      played,
      (old self).next_moment(),
    )

    // The order holds because all that's been found so far ended before this moment.
    proof orders_join(findings, found, old findings, now, @next_moment())
  }

  spec found = findings
  @add_ongoing(edit findings)
  proof orders_join(findings, found, old findings, @end, @end)
  true
}

pub fn Comparison.work(self) -> Int { @current.home.work + @draft.home.work }

fn tracker_of(trackers: Map<Text, Tracker>, device: Str) -> edit Tracker {
  trackers.get(device) else panic("every declared device has a tracker")
}

fn Comparison.add_ongoing(self, edit findings: List<Finding>) {
  proved require @next_moment() == @end
  claim keeps_loops(findings, old findings)
  claim adds_differences(findings, old findings, @timeline(), @end, true)
  claim adds_in_order(findings, old findings) and adds_at(findings, old findings, @end)

  proof trackers_hold_ongoing(self)
  devices = @trackers.keys().sorted()
  for index, device in devices {
    invariant @adds_ongoing(findings, old findings, devices[..index])
    invariant adds_by_name(findings, old findings, @end, devices[index..])

    if tracker_of(@trackers, device).period_until(@end) is some(period) {
      findings.push(:difference(device, period, true))
    }
  }
}

// Plays one moment, and returns the devices that may have changed in it.
pub fn Comparison.play(edit self, now: Moment, edit findings: List<Finding>) -> List<Text> {
  proved require now == @next_moment() and now < @end
  claim @timeline().extends((old self).timeline()) and @next_moment() > now
  claim adds_differences(findings, old findings, @timeline(), now, false)
  claim adds_in_order(findings, old findings) and adds_at(findings, old findings, now)
  claim (old self).has_every_loop(findings)
    and (old self).has_only_real_loops(findings, old findings)
  claim (old findings).is_prefix_of(findings)
  claim every side: Side { identical(@rules_of(side), (old self).rules_of(side)) }
  claim @follows(old self, result) and result.strictly_sorted((a, b) => a < b)

  var changed = play_side(edit @current, :current, now, edit findings)
  changed.add_all(play_side(edit @draft, :draft, now, edit findings))
  spec with_loops = findings
  prove (old self).has_every_loop(findings)
    and (old self).has_only_real_loops(findings, old findings)
  prove adds_only_loops(findings, old findings)

  devices = changed.keys().sorted()
  prove every device: Text { devices.has(device) == changed.has(device) }
  observe(edit @trackers, devices, @current.home, @draft.home, now, edit findings)
  spec after = Timeline { current: @current, draft: @draft }
  proof trackers_follow_moment(old self, after, @trackers, devices, now)
  proof loops_change_nothing(
    findings,
    with_loops,
    old findings,
    @trackers,
    old @trackers,
    after,
    now,
  )
  devices
}

fn pair_of(device: Str, current: Home, draft: Home, before: Pair) -> Pair {
  Pair {
    current: current.device_value(device) else before.current,
    draft: draft.device_value(device) else before.draft,
  }
}

// Gives these devices' trackers their new values, and adds the periods that this ends.
fn observe(
  edit trackers: Map<Text, Tracker>,
  devices: [Text],
  current: Home,
  draft: Home,
  now: Moment,
  edit findings: List<Finding>,
) {
  proved require devices.strictly_sorted((a, b) => a < b)
  claim adds_by_name(findings, old findings, now, [])
  claim keeps_loops(findings, old findings)
  claim has_observed(trackers, old trackers, devices, current, draft, now)
  claim adds_ended(findings, old findings, trackers, old trackers, now)

  for index, device in devices {
    invariant keeps_loops(findings, old findings)
    invariant adds_by_name(findings, old findings, now, devices[index..])
    invariant has_observed(trackers, old trackers, devices[..index], current, draft, now)
    invariant adds_ended(findings, old findings, trackers, old trackers, now)

    edit tracker = tracker_of(edit trackers, device)
    if tracker.observe(now, pair_of(device, current, draft, tracker.pair)) is some(period) {
      findings.push(:difference(device, period, false))
    }
  }
}

// Returns the devices that may have changed.
fn play_side(
  edit playback: Playback,
  side: Side,
  now: Moment,
  edit findings: List<Finding>,
) -> Set<Text> {
  proved require playback.home.now <= now <= playback.next_moment() and now < playback.history.end
  claim plays_moment(old playback, playback, now)
  claim every device: Text {
    result.has(device)
      or playback.home.device_value(device) == (old playback.home).device_value(device)
  }

  claim adds_only_loops(findings, old findings) and findings.size <= old findings.size + 1
  claim if findings.size > old findings.size {
    any Playback.step(_) returned outcome { not outcome.looping.is_empty() }
  }

  claim every Playback.step(played) returned outcome {
    identical(played.home.rule_set, playback.home.rule_set)
      and played.home.now == now
      and (outcome.looping.is_empty()
        or (findings.get(old findings.size) is some(:endless_loop(its_side, at, rules))
          and its_side == side
          and at == now
          and has_just(rules, outcome.looping)))
  }

  if playback.next_moment() != now { return Set() }
  Outcome { changed, looping } = playback.step()
  if not looping.is_empty() { findings.push(:endless_loop(side, now, looping.keys())) }

  changed
}

// ## What the claims on `advance` mean

pub spec fn Comparison.timeline(self) -> Timeline { Timeline { current: @current, draft: @draft } }

// True if each device still has its starting values.
pub spec fn Comparison.is_unplayed(self) -> Bool {
  every device, tracker in @trackers {
    tracker.since == @start() and @timeline().starting_pair(device) == tracker.pair
  }
}

// True if this is `earlier` with one more moment played, which left each device as its tracker has
// it, and changed none but these.
pub spec fn Comparison.follows(self, earlier: Comparison, changed: [Text]) -> Bool {
  every device: Text {
    match (earlier.trackers.get(device), @trackers.get(device)) {
      (some(before), some(after)) => @timeline().stays(device, after.pair, earlier.next_moment())
        and (changed.has(device) or after.pair == before.pair)
      (before, after) => before is none and after is none
    }
  }
}

// True if the differences that were added to `earlier` are just those that have ended since `from`.
// Those that last to the end of the history count once it `is_done`.
spec fn adds_differences(
  findings: [Finding],
  earlier: [Finding],
  played: Timeline,
  from: Moment,
  is_done: Bool,
) -> Bool {
  opaque
  every device: Text, period: Period, is_open: Bool {
    finding = Finding.difference(device, period, is_open)
    has_ended = from <= period.end and (period.end < played.next_moment() or is_done)
    is_due =
      played.is_difference(device, period) and has_ended and is_open == (period.end == played.end())
    findings.has(finding) == (earlier.has(finding) or is_due)
  }
}

// True if the added differences are in order of their ends and then their devices, with no repeats.
spec fn adds_in_order(findings: [Finding], earlier: [Finding]) -> Bool {
  opaque
  earlier.is_prefix_of(findings) and every j in earlier.size..findings.size {
    every i in earlier.size..j { is_sent_before(findings[i], findings[j]) }
  }
}

spec fn is_sent_before(a: Finding, b: Finding) -> Bool {
  if a is :difference(device, period, _) and b is :difference(next_device, next_period, _) {
    period.end < next_period.end or (period.end == next_period.end and device < next_device)
  }
}

// True if the list has each rule in `looping`, and no other.
spec fn has_just(rules: [RuleId], looping: Set<RuleId>) -> Bool {
  opaque
  every rule: RuleId { rules.has(rule) == looping.has(rule) }
}

// True if the finding has the rules that were stopped in the moment just played, and their side.
spec fn Comparison.is_loop_of(self, finding: Finding, played: Playback, outcome: Outcome) -> Bool {
  finding is :endless_loop(side, at, rules)
    and at == played.home.now
    and identical(@rules_of(side), played.home.rule_set)
    and has_just(rules, outcome.looping)
}

spec fn Comparison.has_every_loop(self, findings: [Finding]) -> Bool {
  every Playback.step(played) returned outcome {
    outcome.looping.is_empty() or any finding in findings { @is_loop_of(finding, played, outcome) }
  }
}

spec fn Comparison.has_only_real_loops(self, findings: [Finding], earlier: [Finding]) -> Bool {
  every finding in findings {
    if finding is :endless_loop(_, _, _) and not earlier.has(finding) {
      any Playback.step(played) returned outcome {
        not outcome.looping.is_empty() and @is_loop_of(finding, played, outcome)
      }
    }
  }
}
