// Times how long the test of each trigger with `for` has held.
import ./chain { Chain }
import ./event { Event }
import ./rules { TimedTrigger }
import ./words { Value }

// A change of a sensor or a device, and the chain that made it. Its timers share it, since a long
// chain is slow to copy.
pub data Origin { event: Frozen<Event>, chain: Chain }

pub data Timer { due: Moment, origin: Frozen<Origin> }

// With `by_name` and `next_due`, a moment that touches no timer doesn't have to look at them.
pub type Timers {
  pub readonly triggers: Frozen<List<TimedTrigger>>,
  by_name: Frozen<Map<Text, List<Size>>>,  // the positions of each sensor's or device's triggers
  pub readonly running: List<Timer?>,      // each trigger's timer
  pub readonly next_due: Moment? = none,
}

pub fn Timers.new(triggers: [TimedTrigger]) -> Timers {
  var by_name = Map<Text, List<Size>>()
  for position, trigger in triggers { by_name.get_or_insert(trigger.name, []).push(position) }
  Timers {
    triggers: Frozen.of(copy triggers),
    by_name: Frozen.of(by_name),
    running: List.filled(triggers.size, none),
  }
}

pub fn Timers.watches(self, name: Str) -> Bool { @by_name.has(name) }

// Takes in a change of the sensor or device `name`.
pub fn Timers.observe(edit self, name: Str, before: Value?, after: Value, origin: Frozen<Origin>) {
  positions = @by_name.get(name) else return
  for position in positions {
    trigger = @triggers[position]
    if not trigger.test.is_met_by(after) {
      @running[position] = none
    } else if not trigger.test.is_met_by(before) {
      @running[position] = Timer { due: origin.event.at + trigger.length, origin }
    }
  }

  @next_due = earliest_due(@running)
}

// The position of a trigger whose length is up, and what started its timer.
pub data Firing { position: Size, origin: Frozen<Origin> }

// Stops the timers that end now, and returns them in the order that they're written.
pub fn Timers.take_due(edit self, now: Moment) -> List<Firing> {
  var firings = List<Firing>()
  for position in 0..@running.size {
    if @running[position] is some(timer) and timer.due == now {
      firings.push(Firing { position, origin: timer.origin })
      @running[position] = none
    }
  }

  @next_due = earliest_due(@running)
  firings
}

fn earliest_due(timers: [Timer?]) -> Moment? {
  var earliest: Moment? = none
  for each in timers {
    if each is some(timer) { earliest = min(earliest else timer.due, timer.due) }
  }

  earliest
}
