// Feeds a history to a home. This is the only way that a reading reaches one.
import ./history { History }
import ./home { Home, Outcome }
import ./rules { RuleId, RuleSet }
import ./words { Value }

// The home has been given the first `played` readings.
pub type Playback {
  pub readonly history: Frozen<History>,
  played: Size = 0,
  pub readonly home: Home,
  past: ProofOnly<List<Home>> = proof_only([]),  // the home at the end of each moment played
}
  claim @played <= @history.readings.size
  claim @history.start <= @home.now < @history.end
  claim @home.is_between_moments() and @home.is_idle_before(@home.now)
  // The home has never been given a reading from its future.
  claim every i in 0..@played { @history.readings[i].at <= @home.now }
  claim every i in @played..@history.readings.size { @history.readings[i].at >= @home.now }
  claim @played == 0 or @home.now < @next_moment()
  claim every device: Text, at: Moment {
    if at >= @home.now { @value_at(device, at) == @home.device_value(device) }
  }
  claim every device: Text, at: Moment {
    (@value_at(device, at) is not none) == @home.rule_set.devices.has(device)
  }

// Returns a device's value at any moment, as far as the history has been played.
pub spec fn Playback.value_at(self, device: Str, at: Moment) -> Value? {
  value_in(@past, @home.rule_set.devices.get(device), device, at)
}

spec fn value_in(past: [Home], starting: Value?, device: Str, at: Moment) -> Value? {
  latest = past.last() else return starting
  if latest.now <= at { return latest.device_value(device) }
  value_in(past[..past.size - 1], starting, device, at)
}

// True if the devices have been as they are now since `now`, and before that as in `earlier`.
pub spec fn Playback.continues(self, earlier: Playback, now: Moment) -> Bool {
  every device: Text, at: Moment {
    @value_at(device, at)
      == if at < now { earlier.value_at(device, at) } else { @home.device_value(device) }
  }
}

pub fn Playback.new(history: Frozen<History>, rule_set: Frozen<RuleSet>) -> Playback {
  proved require rule_set.keeps_names_apart()
  claim identical(result.history, history) and identical(result.home.rule_set, rule_set)
  claim result.home.now == history.start
  claim every device: Text, at: Moment {
    result.value_at(device, at) == rule_set.devices.get(device)
  }

  Playback { history, home: Home(rule_set, history.start) }
}

// Returns when something next happens, or the end of the history if nothing does.
pub fn Playback.next_moment(self) -> Moment {
  next_reading = @history.readings.get(@played)?.at else @history.end
  if @home.next_due() is some(due) { min(due, next_reading) } else { next_reading }
}

// Plays the moment that `next_moment` returns.
pub fn Playback.step(edit self) -> Outcome {
  proved require @next_moment() < @history.end

  // Time only goes forward, and no moment is played twice.
  claim @home.now == (old self).next_moment() and old @home.now <= @home.now < @next_moment()
  claim identical(@history, old @history) and identical(@home.rule_set, old @home.rule_set)
  claim every rule: RuleId { result.looping.has(rule) == home.was_stopped(rule) }

  claim @continues(old self, @home.now)
  claim every device: Text {
    result.changed.has(device) or @home.device_value(device) == (old @home).device_value(device)
  }

  // No reading is held back past its time either.
  claim if @played < @history.readings.size { @history.readings[@played].at > @home.now }
  claim any Home.live_through(_, _, given) returned _ {
    every reading in @history.readings { given.has(reading) == (reading.at == @home.now) }
  }

  now = @next_moment()
  first = @played
  while @history.readings.get(@played) is some(reading) and reading.at == now { @played += 1 }
  outcome = @home.live_through(now, @history.readings[first..@played])
  @past = proof_only(@past + [@home])
  outcome
}
