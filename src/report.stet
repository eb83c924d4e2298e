// Words what a replay finds as the lines of its reply.
import ./comparison { Finding, Side }
import ./history { History }
import ./periods { Period }
import ./rules { RuleSet }
import ./survey { Survey }
import ./tally { Tally }
import ./totals { Span, Totals }
import ./words { format_length, format_time, Value }

pub fn finding_line(finding: Finding) -> Text {
  match finding {
    :difference(device, Period { start, end, pair }, is_open) => {
      values = "current={pair.current} draft={pair.draft}"
      "DIFF {device} {format_time(start)} {format_time(end)} {values}{if is_open { " ongoing" } else { "" }}"
    }
    :endless_loop(side, at, names) => "LOOP {side.name} {format_time(at)} {names.join(" ")}"
  }
}

pub fn span_lines(span: Span) -> List<Text> {
  var lines: List<Text> = ["SPAN {format_time(span.start)} {format_time(span.end)}"]
  for device, tally in span.tallies { lines.append(tally_lines(device, tally)) }
  lines
}

fn tally_lines(device: Str, tally: Tally) -> List<Text> {
  var lines = tally.values().map(value => {
    (current, draft) = (tally.current.time_with(value), tally.draft.time_with(value))
    "TIME {device} {value} current={format_length(current)} draft={format_length(draft)}"
  })

  if tally.current.mean() is some(current) and tally.draft.mean() is some(draft) {
    lines.push("MEAN {device} current={Value.number(current)} draft={Value.number(draft)}")
  }

  lines.push("CHANGES {device} current={tally.current.changes} draft={tally.draft.changes}")
  lines.push("APART {device} {format_length(tally.apart)}")
  lines
}

pub fn loops_lines(totals: Totals) -> List<Text> {
  Side.all.filter_map(side => {
    loops = try totals.loops_of(side)
    "LOOPS {side.name} {loops.count} {format_time(loops.first)} {loops.rules.keys().join(" ")}"
  })
}

// A misspelled sensor or value would otherwise look like a draft that changes nothing.
pub fn warnings(recorded: History, current: RuleSet, draft: RuleSet) -> List<Text> {
  sensors = current.sensors.union(draft.sensors)
  devices = Set.of(current.devices.keys() + draft.devices.keys())
  surveyed =
    Survey(recorded.readings, sensors.union(devices), current.test_lines() + draft.test_lines())
  unread = sensors.keys().filter(name => not surveyed.has_readings(name)).sorted()
  ignored = devices.keys().filter(name => surveyed.has_readings(name)).sorted()

  unread.map(name => "WARN the history has no readings of {name}")
    + ignored.map(
      name => "WARN {name} is a device, so the rules that declare it ignore its readings"
    )
    + test_warnings(:current, current, surveyed)
    + test_warnings(:draft, draft, surveyed)
}

fn test_warnings(side: Side, rule_set: RuleSet, surveyed: Survey) -> List<Text> {
  proved require every line in rule_set.test_lines() { surveyed.can_judge(line) }

  surveyed.unpassed_lines(rule_set).map(line => {
    "WARN no value passes {side.name} rule {rule_set.rules[line.rule].name}: {line.text.value}"
  })
}
