// The things that happen in a replay, each linked to the one that led to it.
import ./rules { RuleId }
import ./words { Value }

// Only events that something still points to are kept, so memory doesn't grow with the history.
pub data Event { at: Moment, kind: Kind, cause: Frozen<Event>? = none }

// `line` is the line of the rule that was followed.
pub type Kind =
  | initial(device: Text, value: Value)
  | reading(sensor: Text, value: Value)
  | triggered(rule: RuleId, line: Frozen<Text>)
  | checked(rule: RuleId, line: Frozen<Text>, seen: Seen?)
  | waited(rule: RuleId, line: Frozen<Text>)
  | set(rule: RuleId, line: Frozen<Text>)

pub fn Kind.rule(self) -> RuleId? {
  match self {
    :initial(_, _) | :reading(_, _) => none
    :triggered(rule, _) | :checked(rule, _, _) | :waited(rule, _) | :set(rule, _) => rule
  }
}

// What a condition found. It doesn't link to that value's event, or a rule that tests its own
// device would keep every earlier run alive.
pub data Seen { value: Value, since: Moment }

pub fn after(take cause: Frozen<Event>, at: Moment, take kind: Kind) -> Frozen<Event> {
  Frozen.of(Event { at, kind, cause })
}
