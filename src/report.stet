// Words what a replay finds as the lines of its reply.
import ./comparison { Finding }
import ./history { History }
import ./periods { Period }
import ./rules { RuleSet }
import ./words { format_time }

pub fn finding_line(finding: Finding) -> Text {
  match finding {
    :difference(device, Period { start, end, pair }, is_open) => {
      values = "current={pair.current} draft={pair.draft}"
      "DIFF {device} {format_time(start)} {format_time(end)} {values}{if is_open { " ongoing" } else { "" }}"
    }
    :endless_loop(side, at, names) => "LOOP {side.name} {format_time(at)} {names.join(" ")}"
  }
}

// A misspelled sensor would otherwise look like a draft that changes nothing.
pub fn warnings(recorded: History, current: RuleSet, draft: RuleSet) -> List<Text> {
  sensors = current.sensors.union(draft.sensors)
  devices = Set.of(current.devices.keys() + draft.devices.keys())
  var found = Set<Text>()
  for reading in recorded.readings {
    if sensors.has(reading.sensor) or devices.has(reading.sensor) { found.add(reading.sensor) }
  }

  sensors.difference(found)
      .keys()
      .sorted()
      .map(name => "WARN the history has no readings of {name}")
    + devices.intersection(found)
      .keys()
      .sorted()
      .map(name => "WARN {name} is a device, so the rules that declare it ignore its readings")
}
