// The steps from what the tallies do to what `Totals.advance` claims.
part of totals

spec fn is_in_scope(span: Span, scope: Scope) -> Bool {
  span.start <= span.end <= scope.to
    and (span.start < span.end or span.start == scope.to)
    and (span.start >= scope.from or span.end == scope.from)
}

// True if the tally has all that happened before its end, and any change at its end.
spec fn is_counted(tally: Tally, device: Str, played: Timeline) -> Bool {
  opaque
  played.stays(device, tally.pair, tally.end)
    and tally.end <= played.next_moment()
    and (tally.end < played.next_moment() or played.pair_before(device, tally.end) == tally.pair)
    and every measure: Measure {
      tally.amount(measure)
        == measures.total(played, device, measure, tally.start, tally.end)
          + change_at(played, device, measure, tally.end)
    }
}

spec fn change_at(played: Timeline, device: Str, measure: Measure, at: Moment) -> Int {
  if measure is :changed(_) and measures.counts(played, device, measure, at) { 1 } else { 0 }
}

spec fn is_up_to_date(span: Span, played: Timeline) -> Bool {
  every device, tally in span.tallies {
    tally.start == span.start and tally.end < span.end and is_counted(tally, device, played)
  }
}

spec fn is_settled(span: Span, played: Timeline, scope: Scope) -> Bool {
  opaque
  has_devices(span, played, scope) and is_exact(span, played)
}

spec fn are_settled(spans: [Span], played: Timeline, scope: Scope) -> Bool {
  every span in spans { is_settled(span, played, scope) }
}

// True if `after` is `before` counted up to `at`, where the device's values became `pair`.
spec fn is_advanced(after: Tally, before: Tally, at: Moment, pair: Pair) -> Bool {
  after.start == before.start
    and after.end == at
    and after.pair == pair
    and every measure: Measure {
      after.amount(measure)
        == before.amount(measure)
          + measure.of_keeping(before.pair, at - before.end)
          + measure.of_changing(before.pair, pair)
    }
}

spec fn has_observed(
  tallies: Map<Text, Tally>,
  earlier: Map<Text, Tally>,
  devices: [Text],
  running: Comparison,
  now: Moment,
) -> Bool {
  every device: Text {
    match (earlier.get(device), tallies.get(device)) {
      (some(before), some(after)) => if devices.has(device) {
        running.trackers.get(device) is some(tracker)
          and is_advanced(after, before, now, tracker.pair)
      } else {
        identical(after, before)
      }
      (before, after) => before is none and after is none
    }
  }
}

// What a tally would have if it were counted up to `at` is the true total.
proof fn keeping_is_counted(
  tally: Tally,
  device: Text,
  played: Timeline,
  measure: Measure,
  at: Moment,
) {
  require is_counted(tally, device, played), played.start() <= tally.start, tally.end < at

  claim tally.amount(measure) + measure.of_keeping(tally.pair, at - tally.end)
    == measures.total(played, device, measure, tally.start, at)

  // The total splits at the tally's end,
  measures.totals_add_up(played, device, measure, tally.start, tally.end, at)

  // and the device has kept its values since then.
  measures.steady_total(played, device, measure, tally.pair, tally.end, at)
}

proof fn observed_tally_keeps_up(
  before: Tally,
  after: Tally,
  device: Text,
  earlier: Timeline,
  later: Timeline,
) {
  require is_counted(before, device, earlier), earlier.start() <= before.start
  require later.extends(earlier),
    later.starts_like(earlier),
    earlier.next_moment() < later.next_moment()
  require later.stays(device, after.pair, earlier.next_moment())
  require is_advanced(after, before, earlier.next_moment(), after.pair)

  claim is_counted(after, device, later)

  now = earlier.next_moment()
  prove later.pair_before(device, now) == before.pair
  prove every measure: Measure {
    after.amount(measure)
      == measures.total(later, device, measure, after.start, now)
        + change_at(later, device, measure, now)
  } by {
    measures.later_moments_change_nothing(earlier, later, device, measure, before.start, now)
    if before.end < now { keeping_is_counted(before, device, earlier, measure, now) }
    prove change_at(earlier, device, measure, now) == 0
  }
}

proof fn unchanged_tally_keeps_up(tally: Tally, device: Text, earlier: Timeline, later: Timeline) {
  require is_counted(tally, device, earlier), earlier.start() <= tally.start
  require later.extends(earlier),
    later.starts_like(earlier),
    earlier.next_moment() < later.next_moment()
  require later.stays(device, tally.pair, earlier.next_moment())

  claim is_counted(tally, device, later)

  prove later.stays(device, tally.pair, tally.end)
  prove every measure: Measure {
    tally.amount(measure)
      == measures.total(later, device, measure, tally.start, tally.end)
        + change_at(later, device, measure, tally.end)
  } by {
    measures.later_moments_change_nothing(earlier, later, device, measure, tally.start, tally.end)
  }
}

proof fn span_keeps_up(was: Totals, running: Comparison, span: Span, changed: [Text]) {
  require was.span.start < was.scope.to, span.start == was.span.start, span.end == was.span.end
  require was.comparison.next_moment() < min(running.next_moment(), span.end)
  require running.timeline().extends(was.comparison.timeline())
  require running.timeline().starts_like(was.comparison.timeline())
  require running.follows(was.comparison, changed)
  require has_observed(
    span.tallies,
    was.span.tallies,
    changed,
    running,
    was.comparison.next_moment(),
  )

  claim has_devices(span, running.timeline(), was.scope) and is_up_to_date(span, running.timeline())

  (earlier, later) = (was.comparison.timeline(), running.timeline())
  prove every device, tally in span.tallies {
    tally.start == span.start and tally.end < span.end and is_counted(tally, device, later)
  } by {
    if was.span.tallies.get(device) is some(before) {
      prove is_counted(before, device, earlier)
      if changed.has(device) {
        observed_tally_keeps_up(before, tally, device, earlier, later)
      } else {
        prove earlier.pair_at(device, earlier.next_moment()) == before.pair
        prove was.comparison.trackers.get(device)?.pair == before.pair
        unchanged_tally_keeps_up(before, device, earlier, later)
      }
    }
  }
}

proof fn spans_stay_settled(spans: [Span], earlier: Timeline, later: Timeline, scope: Scope) {
  require are_settled(spans, earlier, scope), later.extends(earlier), later.starts_like(earlier)

  claim are_settled(spans, later, scope)

  prove every span in spans { is_settled(span, later, scope) } by {
    prove is_settled(span, earlier, scope)
    prove every device: Text, measure: Measure {
      measures.total(later, device, measure, span.start, span.end)
        == measures.total(earlier, device, measure, span.start, span.end)
    } by {
      measures.later_moments_change_nothing(earlier, later, device, measure, span.start, span.end)
    }
  }
}

// Counting a tally to the end of its span makes it exact, and a new one can begin there.
proof fn tally_ends(before: Tally, after: Tally, device: Text, played: Timeline) {
  require is_counted(before, device, played), played.start() <= before.start
  require before.end < after.end <= played.next_moment(),
    is_advanced(after, before, after.end, before.pair)

  claim every measure: Measure {
    after.amount(measure) == measures.total(played, device, measure, before.start, after.end)
  } by {
    keeping_is_counted(before, device, played, measure, after.end)
  }

  claim is_counted(Tally(after.end, after.pair), device, played)
}

// True if the device's tally in `ended` is exact, and it has a new one in `next` that begins there.
spec fn is_handed_over(ended: Span, next: Map<Text, Tally>, device: Str, played: Timeline) -> Bool {
  (some(tally), some(fresh)) = (ended.tallies.get(device), next.get(device)) else return false
  tally.start == ended.start
    and tally.end == ended.end
    and fresh.start == ended.end
    and fresh.end == ended.end
    and is_counted(fresh, device, played)
    and every measure: Measure {
      tally.amount(measure) == measures.total(played, device, measure, ended.start, ended.end)
    }
}
