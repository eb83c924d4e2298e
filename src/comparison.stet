// Plays one history under the current rules and a draft, side by side.
import ./history { History }
import ./home { Outcome }
import ./periods { Pair, Period, Tracker }
import ./playback { Playback }
import ./rules { RuleSet }

pub type Side = current | draft

// A difference `is_open` if it ends only because the history does.
pub type Finding =
  | difference(device: Text, period: Period, is_open: Bool)
  | endless_loop(side: Side, at: Moment, rules: List<Text>)

pub type Comparison {
  end: Moment,
  current: Playback,
  draft: Playback,
  trackers: Map<Text, Tracker>,
}

pub fn Comparison.new(
  history: Frozen<History>,
  current: Frozen<RuleSet>,
  draft: Frozen<RuleSet>,
) -> Comparison {
  proved require current.keeps_names_apart() and draft.keeps_names_apart()

  // Under rules that don't declare it, a device keeps the starting value that the other rules give
  // it.
  var trackers = Map<Text, Tracker>()
  for device, value in draft.devices {
    trackers[device] = Tracker(history.start, Pair { current: value, draft: value })
  }

  for device, value in current.devices {
    trackers[device] =
      Tracker(history.start, Pair { current: value, draft: draft.devices.get(device) else value })
  }

  Comparison {
    end: history.end,
    current: Playback(history, current),
    draft: Playback(history, draft),
    trackers,
  }
}

// Every moment before this one has been played.
pub fn Comparison.next_moment(self) -> Moment { min(@current.next_moment(), @draft.next_moment()) }

// Plays whole moments until it has done about `budget` work. Returns true if that finishes the
// history.
pub fn Comparison.advance(edit self, budget: Int, edit findings: List<Finding>) -> Bool
    uses nothing {
  limit = @work() + budget
  loop {
    now = @next_moment()
    if now == @end { break }
    if @work() >= limit { return false }
    @play(now, edit findings)
  }

  for device in @trackers.keys().sorted() {
    if @tracker(device).period_until(@end) is some(period) {
      findings.push(:difference(device, period, true))
    }
  }

  true
}

fn Comparison.work(self) -> Int { @current.home.work + @draft.home.work }

fn Comparison.tracker(self, device: Str) -> edit Tracker {
  @trackers.get(device) else panic("every declared device has a tracker")
}

fn Comparison.play(edit self, now: Moment, edit findings: List<Finding>) {
  var changed = play_side(edit @current, :current, now, edit findings)
  changed.add_all(play_side(edit @draft, :draft, now, edit findings))
  for device in changed.keys().sorted() {
    before = @tracker(device).pair
    pair = Pair {
      current: @current.home.device_value(device) else before.current,
      draft: @draft.home.device_value(device) else before.draft,
    }

    if @tracker(device).observe(now, pair) is some(period) {
      findings.push(:difference(device, period, false))
    }
  }
}

// Returns the devices that may have changed.
fn play_side(
  edit playback: Playback,
  side: Side,
  now: Moment,
  edit findings: List<Finding>,
) -> Set<Text> {
  if playback.next_moment() != now { return Set() }
  Outcome { changed, looping } = playback.step()
  if not looping.is_empty() {
    names = looping.keys().sorted().map(rule => playback.home.rule_set.rules[rule].name)
    findings.push(:endless_loop(side, now, names))
  }

  changed
}
