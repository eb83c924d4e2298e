// The steps from what the trackers do to what `Comparison.advance` claims.
part of comparison

// True if each device that either side declares has a tracker, and it has missed no change.
spec fn are_up_to_date(trackers: Map<Text, Tracker>, played: Timeline) -> Bool {
  every device: Text {
    match trackers.get(device) {
      some(tracker) => played.is_tracked_by(device, tracker)
      none => not played.current.home.rule_set.devices.has(device)
        and not played.draft.home.rule_set.devices.has(device)
    }
  }
}

// True if the tracker is new, and has the starting values that the two sides declare.
spec fn is_fresh(tracker: Tracker?, start: Moment, current: Value?, draft: Value?) -> Bool {
  (tracker?.since else start) == start
    and tracker?.pair.current == (current else draft)
    and tracker?.pair.draft == (draft else current)
}

spec fn keeps_loops(findings: [Finding], earlier: [Finding]) -> Bool {
  earlier.is_prefix_of(findings)
    and every finding in findings { finding is :difference(_, _, _) or earlier.has(finding) }
}

spec fn adds_only_loops(findings: [Finding], earlier: [Finding]) -> Bool {
  earlier.is_prefix_of(findings)
    and every i in earlier.size..findings.size { findings[i] is :endless_loop(_, _, _) }
}

spec fn adds_before(findings: [Finding], earlier: [Finding], now: Moment) -> Bool {
  every i in earlier.size..findings.size {
    if findings[i] is :difference(_, period, _) { period.end < now }
  }
}

spec fn adds_at(findings: [Finding], earlier: [Finding], now: Moment) -> Bool {
  every i in earlier.size..findings.size {
    if findings[i] is :difference(_, period, _) { period.end == now }
  }
}

// True if the added differences end at `now`, in order, and go before those of the devices `left`.
spec fn adds_by_name(findings: [Finding], earlier: [Finding], now: Moment, left: [Text]) -> Bool {
  adds_in_order(findings, earlier) and every i in earlier.size..findings.size {
    findings[i] is :difference(device, period, _)
      and period.end == now
      and (left.is_empty() or device < left[0])
  }
}

spec fn has_observed(
  trackers: Map<Text, Tracker>,
  earlier: Map<Text, Tracker>,
  devices: [Text],
  current: Home,
  draft: Home,
  now: Moment,
) -> Bool {
  opaque
  every device: Text {
    match (earlier.get(device), trackers.get(device)) {
      (some(before), some(after)) => {
        pair = if devices.has(device) {
          pair_of(device, current, draft, before.pair)
        } else {
          before.pair
        }

        after.pair == pair and after.since == if pair == before.pair { before.since } else { now }
      }
      (before, after) => before is none and after is none
    }
  }
}

spec fn ends_period(
  trackers: Map<Text, Tracker>,
  earlier: Map<Text, Tracker>,
  now: Moment,
  device: Str,
  period: Period,
) -> Bool {
  earlier.get(device) is some(before)
    and trackers.get(device)?.pair != before.pair
    and before.period_until(now) == period
}

spec fn adds_ended(
  findings: [Finding],
  earlier: [Finding],
  trackers: Map<Text, Tracker>,
  old_trackers: Map<Text, Tracker>,
  now: Moment,
) -> Bool {
  opaque
  every device: Text, period: Period, is_open: Bool {
    finding = Finding.difference(device, period, is_open)
    is_due = not is_open and ends_period(trackers, old_trackers, now, device, period)
    findings.has(finding) == (earlier.has(finding) or is_due)
  }
}

spec fn Comparison.is_ongoing(self, device: Str, period: Period) -> Bool {
  @trackers.get(device) is some(tracker) and tracker.period_until(@end) == period
}

spec fn Comparison.adds_ongoing(
  self,
  findings: [Finding],
  earlier: [Finding],
  devices: [Text],
) -> Bool {
  every device: Text, period: Period, is_open: Bool {
    finding = Finding.difference(device, period, is_open)
    is_due = is_open and devices.has(device) and @is_ongoing(device, period)
    findings.has(finding) == (earlier.has(finding) or is_due)
  }
}

proof fn trackers_hold_ongoing(done: Comparison) {
  require done.next_moment() == done.end

  claim every device: Text, period: Period {
    done.is_ongoing(device, period)
      == (done.timeline().is_difference(device, period) and period.end == done.end)
  } by {
    if done.trackers.get(device) is some(tracker) {
      timeline.end_closes_period(done.timeline(), device, tracker, period)
    }
  }
}

// Observing just the devices that changed in a moment misses nothing.
proof fn trackers_follow_moment(
  before: Comparison,
  after: Timeline,
  trackers: Map<Text, Tracker>,
  devices: [Text],
  now: Moment,
) {
  require now == before.next_moment(), now < after.next_moment()
  require plays_moment(before.current, after.current, now),
    plays_moment(before.draft, after.draft, now)
  require every device: Text {
    devices.has(device)
      or (after.current.home.device_value(device) == before.current.home.device_value(device)
        and after.draft.home.device_value(device) == before.draft.home.device_value(device))
  }

  require has_observed(
    trackers, before.trackers, devices, after.current.home, after.draft.home, now,
  )

  claim after.extends(before.timeline()) and are_up_to_date(trackers, after)
  claim every device: Text, period: Period {
    ends_period(trackers, before.trackers, now, device, period)
      == (after.is_difference(device, period) and now <= period.end < after.next_moment())
  }

  earlier = before.timeline()
  prove after.extends(earlier)
  prove every device: Text {
    if trackers.get(device) is some(tracker) {
      after.is_tracked_by(device, tracker) and after.settles_on(earlier, device, tracker.pair)
    }
  } by {
    if before.trackers.get(device) is some(was) and trackers.get(device) is some(tracker) {
      prove earlier.pair_at(device, now) == was.pair
      prove after.settles_on(earlier, device, tracker.pair)
      timeline.tracker_keeps_up(earlier, after, device, was, tracker)
    }
  }

  prove every device: Text, period: Period {
    ends_period(trackers, before.trackers, now, device, period)
      == (after.is_difference(device, period) and now <= period.end < after.next_moment())
  } by {
    if before.trackers.get(device) is some(was) and trackers.get(device) is some(tracker) {
      timeline.change_ends_period(earlier, after, device, was, tracker.pair, period)
    } else {
      prove after.pair_at(device, period.start) is none
    }
  }
}

spec fn plays_moment(before: Playback, after: Playback, now: Moment) -> Bool {
  identical(after.history, before.history)
    and identical(after.home.rule_set, before.home.rule_set)
    and after.home.now <= now < after.next_moment()
    and after.continues(before, now)
}

// A moment's loops come before its differences, and don't disturb them.
proof fn loops_change_nothing(
  findings: [Finding],
  with_loops: [Finding],
  earlier: [Finding],
  trackers: Map<Text, Tracker>,
  old_trackers: Map<Text, Tracker>,
  played: Timeline,
  now: Moment,
) {
  require adds_only_loops(with_loops, earlier), adds_by_name(findings, with_loops, now, [])
  require adds_ended(findings, with_loops, trackers, old_trackers, now)
  require played.next_moment() <= played.end()
  require every device: Text, period: Period {
    ends_period(trackers, old_trackers, now, device, period)
      == (played.is_difference(device, period) and now <= period.end < played.next_moment())
  }

  claim adds_in_order(findings, earlier) and adds_at(findings, earlier, now)
  claim adds_differences(findings, earlier, played, now, false)

  prove every device: Text, period: Period, is_open: Bool {
    finding = Finding.difference(device, period, is_open)
    with_loops.has(finding) == earlier.has(finding)
  }
}

proof fn differences_join(
  findings: [Finding],
  found: [Finding],
  earlier: [Finding],
  later: Timeline,
  played: Timeline,
  from: Moment,
) {
  require later.extends(played), from <= played.next_moment() <= played.end()
  require adds_differences(found, earlier, played, from, false)
  require adds_differences(findings, found, later, played.next_moment(), false)

  claim adds_differences(findings, earlier, later, from, false)

  prove every device: Text, period: Period {
    if period.end < played.next_moment() {
      later.is_difference(device, period) == played.is_difference(device, period)
    }
  }
}

proof fn orders_join(
  findings: [Finding],
  found: [Finding],
  earlier: [Finding],
  now: Moment,
  next: Moment,
) {
  require adds_in_order(found, earlier), adds_before(found, earlier, now)
  require adds_in_order(findings, found), adds_at(findings, found, now)

  claim adds_in_order(findings, earlier)
  claim if now < next { adds_before(findings, earlier, next) }
}
