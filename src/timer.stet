// Times how long the test of a trigger with `for` has held.
import ./chain { Chain }
import ./event { Event }
import ./rules { TimedTrigger }
import ./words { Value }

// A change of a sensor or a device, and the chain that made it. Its timers share it, since a long
// chain is slow to copy.
pub data Origin { event: Frozen<Event>, chain: Chain }

pub data Countdown { due: Moment, origin: Frozen<Origin> }

pub type Timer {
  pub readonly trigger: Frozen<TimedTrigger>,
  pub readonly running: Countdown? = none,
}

pub fn Timer.new(trigger: Frozen<TimedTrigger>) -> Timer { Timer { trigger } }

// Takes in a change of the sensor or device that the trigger tests.
pub fn Timer.observe(edit self, before: Value?, after: Value, origin: Frozen<Origin>) {
  if not @trigger.test.is_met_by(after) {
    @running = none
  } else if not @trigger.test.is_met_by(before) {
    @running = Countdown { due: origin.event.at + @trigger.length, origin }
  }
}

// If the length is up, stops the timer and returns what started it.
pub fn Timer.take_due(edit self, now: Moment) -> Frozen<Origin>? {
  if @running?.due != now { return none }
  @running.take()?.origin
}
