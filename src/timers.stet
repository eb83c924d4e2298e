// Times how long the test of each trigger with `for` has held.
import ./chain { Chain }
import ./event { Event }
import ./rules { TimedTrigger }
import ./words { Value }

// A change of a sensor or a device, and the chain that made it. Its timers share it, since a long
// chain is slow to copy.
pub data Origin { event: Frozen<Event>, chain: Chain }

pub data Timer { due: Moment, origin: Frozen<Origin> }

// With `by_name` and `next_due`, a moment that touches no timer doesn't have to look at them.
pub type Timers {
  pub readonly triggers: Frozen<List<TimedTrigger>>,
  by_name: Frozen<Map<Text, List<Size>>>,  // the positions of each sensor's or device's triggers
  pub readonly running: List<Timer?>,      // each trigger's timer
  pub readonly next_due: Moment? = none,
}
  claim @running.size == @triggers.size
  claim every name, positions in @by_name, position in positions {
    position < @triggers.size and @triggers[position].line.name == name
  }
  claim every position in 0..@triggers.size {
    @by_name.get(@triggers[position].line.name) is some(positions) and positions.has(position)
  }
  claim is_earliest(@next_due, @running)
  // A timer ends exactly its length after the change that started it.
  claim every position in 0..@running.size {
    if @running[position] is some(timer) {
      timer.due == timer.origin.event.at + @triggers[position].length
    }
  }

spec fn is_earliest(next_due: Moment?, timers: [Timer?]) -> Bool {
  (every position in 0..timers.size {
    if timers[position] is some(timer) { next_due is some(due) and due <= timer.due }
  }) and (next_due is none or any position in 0..timers.size { timers[position]?.due == next_due })
}

pub fn Timers.new(triggers: [TimedTrigger]) -> Timers {
  claim identical(result.triggers.value, triggers) and result.running.all(timer => timer is none)

  var by_name = Map<Text, List<Size>>()
  for position, trigger in triggers { by_name.get_or_insert(trigger.line.name, []).push(position) }
  Timers {
    triggers: Frozen.of(copy triggers),
    by_name: Frozen.of(by_name),
    running: List.filled(triggers.size, none),
  }
}

pub fn Timers.watches(self, name: Str) -> Bool { @by_name.has(name) }

// True if this is `earlier` after `name` changed, at `event`. Just the timers whose tests became
// true have started, and just those whose tests fail have been dropped.
pub spec fn Timers.has_observed(
  self,
  earlier: Timers,
  name: Str,
  before: Value?,
  after: Value,
  event: Frozen<Event>,
) -> Bool {
  identical(@triggers, earlier.triggers) and every position in 0..@triggers.size {
    (line, timer) = (@triggers[position].line, @running[position])
    if line.name != name or (line.test.is_met_by(before) and line.test.is_met_by(after)) {
      identical(timer, earlier.running[position])
    } else if line.test.is_met_by(after) {
      timer is some(started) and identical(started.origin.event, event)
    } else {
      timer is none
    }
  }
}

// Takes in a change of the sensor or device `name`.
pub fn Timers.observe(edit self, name: Str, before: Value?, after: Value, origin: Frozen<Origin>) {
  claim @has_observed(old self, name, before, after, origin.event)

  positions = @by_name.get(name) else return
  for position in positions {
    trigger = @triggers[position]
    if not trigger.line.test.is_met_by(after) {
      @running[position] = none
    } else if not trigger.line.test.is_met_by(before) {
      @running[position] = Timer { due: origin.event.at + trigger.length, origin }
    }
  }

  @next_due = earliest_due(@running)
}

// The position of a trigger whose length is up, and what started its timer.
pub data Firing { position: Size, origin: Frozen<Origin> }

// Stops the timers that end now, and returns them in the order that they're written.
pub fn Timers.take_due(edit self, now: Moment) -> List<Firing> {
  claim result.strictly_sorted((a, b) => a.position < b.position)
  claim every firing in result {
    firing.position < @running.size
      and (old @running)[firing.position] is some(timer)
      and timer.due == now
      and identical(timer.origin, firing.origin)
  }

  // Each one that ends is returned, and can't fire again. The others run on.
  claim identical(@triggers, old @triggers) and every position in 0..@running.size {
    if (old @running)[position]?.due == now {
      @running[position] is none and any firing in result { firing.position == position }
    } else {
      identical(@running[position], (old @running)[position])
    }
  }

  var firings = List<Firing>()
  for position in 0..@running.size {
    if @running[position] is some(timer) and timer.due == now {
      firings.push(Firing { position, origin: timer.origin })
      @running[position] = none
    }
  }

  @next_due = earliest_due(@running)
  firings
}

fn earliest_due(timers: [Timer?]) -> Moment? {
  claim is_earliest(result, timers)

  var earliest: Moment? = none
  for each in timers {
    if each is some(timer) { earliest = min(earliest else timer.due, timer.due) }
  }

  earliest
}
