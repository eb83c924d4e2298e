// Words all that a reply tells, from what the other modules have worked out. Only a refusal and a
// goodbye are worded where they arise.
import ./comparison { Comparison, Finding, Side }
import ./event
import ./history { History }
import ./inquiry { Answer }
import ./periods { Period }
import ./rules { are_names_of, RuleSet }
import ./scope { Scope }
import ./survey { Warning }
import ./tally { Tally }
import ./totals { Span, Totals }
import ./words { format_length, format_time, Value }

// ## Uploads and LIST

pub fn history_saved_line(saved: History) -> Text { "OK readings={saved.readings.size}" }

pub fn rules_saved_line(saved: RuleSet) -> Text {
  "OK devices={saved.devices.size} rules={saved.rules.size}"
}

pub fn list_lines(histories: [(Text, Frozen<History>)], rule_sets: [Text]) -> List<Text> {
  histories.map(((name, saved)) => history_line(name, saved))
    + rule_sets.map(name => "RULES {name}")
}

fn history_line(name: Str, saved: History) -> Text {
  "HISTORY {name} {format_time(saved.start)} {format_time(saved.end)} readings={saved.readings.size}"
}

// ## REPLAY and TOTALS

pub fn begin_line(scope: Scope) -> Text {
  "BEGIN {format_time(scope.from)} {format_time(scope.to)}"
}

pub fn warning_line(warning: Warning) -> Text {
  match warning {
    :unread(sensor) => "WARN the history has no readings of {sensor}"
    :ignored(device) =>
      "WARN {device} is a device, so the rules that declare it ignore its readings"
    :unpassed(side, rule, line) => "WARN no value passes {side.name} rule {rule}: {line.value}"
  }
}

// A long WHY sends these too.
pub fn progress_line(reached: Moment) -> Text { "AT {format_time(reached)}" }

pub fn finding_lines(findings: [Finding], comparison: Comparison) -> List<Text> {
  findings.map(finding => finding_line(finding, comparison))
}

fn finding_line(finding: Finding, comparison: Comparison) -> Text {
  // A loop's rules get their names from the rule set of its own side.
  claim if finding is :endless_loop(side, _, rules) {
    any RuleSet.names_of(_, _) returned names {
      are_names_of(names, rules, comparison.rules_of(side))
    }
  }

  match finding {
    :difference(device, Period { start, end, pair }, is_open) => {
      values = "current={pair.current} draft={pair.draft}"
      "DIFF {device} {format_time(start)} {format_time(end)} {values}{if is_open { " ongoing" } else { "" }}"
    }
    :endless_loop(side, at, rules) => {
      names = comparison.rules_of(side).names_of(rules)
      "LOOP {side.name} {format_time(at)} {names.join(" ")}"
    }
  }
}

pub fn span_lines(span: Span) -> List<Text> {
  var lines: List<Text> = ["SPAN {format_time(span.start)} {format_time(span.end)}"]
  for device, tally in span.tallies { lines.append(tally_lines(device, tally)) }
  lines
}

fn tally_lines(device: Str, tally: Tally) -> List<Text> {
  var lines = tally.values().map(value => {
    (current, draft) = (tally.current.time_with(value), tally.draft.time_with(value))
    "TIME {device} {value} current={format_length(current)} draft={format_length(draft)}"
  })

  if tally.current.mean() is some(current) and tally.draft.mean() is some(draft) {
    lines.push("MEAN {device} current={Value.number(current)} draft={Value.number(draft)}")
  }

  lines.push("CHANGES {device} current={tally.current.changes} draft={tally.draft.changes}")
  lines.push("APART {device} {format_length(tally.apart)}")
  lines
}

pub fn loops_lines(totals: Totals) -> List<Text> {
  Side.all.filter_map(side => {
    loops = try totals.loops.get(side)
    names = totals.comparison.rules_of(side).names_of(loops.rules.keys())
    "LOOPS {side.name} {loops.count} {format_time(loops.first)} {names.join(" ")}"
  })
}

// ## WHY

pub fn answer_lines(answer: Answer) -> List<Text> {
  Answer { rule_set, device, status, .. } = answer
  var lines: List<Text> = ["STATE {device} {status.value} since {format_time(status.event.at)}"]
  if answer.stop is some(stop) {
    lines.push("STOPPED {format_time(stop.at)} {rule_set.names_of(stop.rules.keys()).join(" ")}")
  }

  for cause in answer.causes {
    lines.push(match cause {
      :shown(link) => "CAUSE {format_time(link.at)} {describe(link.kind, rule_set)}"
      :skipped(count) => "SKIPPED {count} earlier steps of the same rules"
    })
  }

  for waiting in answer.waiting {
    lines.push("WAITING {format_time(waiting.since)} {describe(waiting.kind, rule_set)}")
  }

  lines
}

fn describe(kind: event.Kind, rule_set: RuleSet) -> Text {
  match kind {
    :initial(device, value) => "device {device}: started as {value}"
    :reading(sensor, value) => "sensor {sensor}: read {value}"
    :checked(rule, line, some(seen)) => {
      "rule {rule_set.rules[rule].name}: {line.value} ({seen.value} since {format_time(seen.since)})"
    }
    :triggered(rule, line)
        | :checked(rule, line, none)
        | :waited(rule, line)
        | :set(rule, line) => {
      "rule {rule_set.rules[rule].name}: {line.value}"
    }
  }
}
