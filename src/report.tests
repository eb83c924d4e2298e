// Checks whole replays of random homes, from the text that's uploaded to the lines that are sent.
import random
import ./comparison { Comparison }
import ./inquiry { Inquiry }
import ./model { stamp }
import ./replay { Replay }
import ./rule_parser
import ./scope { parse_options, Scope }
import ./words { parse_time }

fn uploaded_history(home: model.Home, readings: [model.Reading]) -> Frozen<History> {
  Frozen.of(
    history.parse(
      parse_time(stamp(home.start)),
      parse_time(stamp(home.end)),
      model.history_text(readings),
    )
  )
}

fn uploaded_rules(draft: model.RuleSet) -> Frozen<RuleSet> {
  Frozen.of(rule_parser.parse(draft.upload()))
}

data Uploads { recorded: Frozen<History>, current: Frozen<RuleSet>, draft: Frozen<RuleSet> }

fn uploads_of(
  home: model.Home,
  readings: [model.Reading],
  current: model.RuleSet,
  draft: model.RuleSet,
) -> Uploads {
  Uploads {
    recorded: uploaded_history(home, readings),
    current: uploaded_rules(current),
    draft: uploaded_rules(draft),
  }
}

fn Uploads.scope(self, options: [Text]) -> Scope {
  Scope(parse_options(options), @recorded, @current, @draft)
}

fn Uploads.replay(self, options: [Text], budget: Int) -> List<Text> {
  var running = Replay(Comparison(@recorded, @current, @draft), @scope(options))
  var findings = List<Finding>()
  while not running.advance(budget, edit findings) {}
  findings.map(finding_line)
}

fn Uploads.totals(self, options: [Text], budget: Int) -> List<Text> {
  var running = Totals(Comparison(@recorded, @current, @draft), @scope(options))
  var spans = List<Span>()
  while not running.advance(budget, edit spans) {}
  spans.flat_map(span_lines) + loops_lines(running)
}

fn replay(
  home: model.Home,
  readings: [model.Reading],
  current: model.RuleSet,
  draft: model.RuleSet,
  budget: Int,
) -> List<Text> {
  uploads_of(home, readings, current, draft).replay([], budget)
}

fn why(
  home: model.Home,
  readings: [model.Reading],
  draft: model.RuleSet,
  device: Str,
  at: Moment,
) -> List<Text> {
  var asked =
    Inquiry(uploaded_history(home, readings), uploaded_rules(draft), device, parse_time(stamp(at)))
  loop { return asked.advance(50) else continue }
}

// Replays a random home, and returns the lines.
fn check_replay(seed: u32) -> List<Text> {
  var rng = random.new(seed)
  home = model.random_home(edit rng)
  readings = home.random_readings(edit rng)
  current = home.random_rules(edit rng)
  draft = home.random_draft(edit rng, current)
  lines = replay(home, readings, current, draft, 50)
  expect lines == home.rehearse(readings, current, draft).replay_lines()
  lines
}

test "differences and loops are the model's, in its order" (seed: u32) { _ = check_replay(seed) }

test "differences and loops are the model's, in homes that are lively enough to show something" {
  set_time_limit(120s)
  lines = List.filled_by(600, seed => check_replay(u32(seed))).flat_map(reply => reply)
  expect lines.count(line => line.starts_with("DIFF")) > 1_000
  expect lines.count(line => line.starts_with("LOOP")) > 20
}

// Asks about every device at one of a random home's moments, and returns the answers.
fn check_answers(seed: u32) -> List<Text> {
  var rng = random.new(seed)
  home = model.random_home(edit rng)
  (readings, draft) = (home.random_readings(edit rng), home.random_rules(edit rng))
  at = home.random_moment(edit rng)
  draft.devices.keys().flat_map(device => {
    answer = why(home, readings, draft, device, at)
    expect answer == home.why_lines(readings, draft, device, at)
    answer
  })
}

test "answers to why are the model's" (seed: u32) { _ = check_answers(seed) }

test "answers to why are the model's, with delays that are pending and chains that are folded or cut" {
  set_time_limit(120s)
  lines = List.filled_by(600, seed => check_answers(u32(seed))).flat_map(answer => answer)
  expect lines.count(line => line.starts_with("SKIPPED")) > 10
  expect lines.count(line => line.starts_with("STOPPED")) > 10
  expect lines.count(line => line.contains("when every")) > 50
  expect lines.count(line => line.starts_with("WAITING") and line.contains(": wait ")) > 50
  expect lines.count(line => line.starts_with("WAITING") and line.contains(" for ")) > 50
  expect lines.count(line => line.starts_with("CAUSE") and line.contains(" for ")) > 20
}

test "a different future never changes the past" (seed: u32) {
  var rng = random.new(seed)
  home = model.random_home(edit rng)
  (readings, draft) = (home.random_readings(edit rng), home.random_rules(edit rng))
  now = home.random_moment(edit rng)
  altered = readings.filter(reading => reading.at <= now)
    + home.random_readings(edit rng).filter(reading => reading.at > now)
  for device in draft.devices.keys() {
    expect why(home, altered, draft, device, now) == why(home, readings, draft, device, now)
  }
}

test "neither the order of an upload nor the length of a turn changes a replay" (seed: u32) {
  var rng = random.new(seed)
  home = model.random_home(edit rng)
  readings = home.random_readings(edit rng)
  current = home.random_rules(edit rng)
  draft = home.random_draft(edit rng, current)
  expect replay(home, readings, current, draft, 1)
    == replay(home, readings.reversed(), current, draft, 1_000_000)
}

// Narrows a replay of a random home, adds it up whole and by day, and returns all the lines.
fn check_options(seed: u32) -> List<Text> {
  var rng = random.new(seed)
  home = model.random_home(edit rng)
  (readings, current) = (home.random_readings(edit rng), home.random_rules(edit rng))
  draft = home.random_draft(edit rng, current)
  (asked, budget) = (home.random_options(edit rng, current, draft), [1, 50, 20_000][rng.below(3)])
  uploads = uploads_of(home, readings, current, draft)
  expected = home.rehearse(readings, current, draft)

  narrowed = uploads.replay(asked.parts(), budget)
  expect narrowed == expected.replay_lines(asked)
  whole = uploads.totals(asked.parts(), budget)
  expect whole == expected.totals_lines(asked, false)
  days = uploads.totals(asked.parts() + ["by=day"], budget)
  expect days == expected.totals_lines(asked, true)
  narrowed + whole + days
}

test "totals and narrowed replays are the model's" (seed: u32) { _ = check_options(seed) }

test "totals and narrowed replays are the model's, with means, loops and several days" {
  set_time_limit(120s)
  lines = List.filled_by(600, seed => check_options(u32(seed))).flat_map(reply => reply)
  expect lines.count(line => line.starts_with("DIFF")) > 500
  expect lines.count(line => line.starts_with("MEAN")) > 500
  expect lines.count(line => line.starts_with("LOOPS")) > 20
  expect lines.count(line => line.starts_with("SPAN")) > 2 * 600 + 200
}

// Returns the warnings about a random home.
fn check_warnings(seed: u32) -> List<Text> {
  var rng = random.new(seed)
  home = model.random_home(edit rng)
  var readings = home.random_readings(edit rng)
  if rng.below(2) == 0 { readings.truncate(4) }  // Only a sensor that never varies fails `is not`.
  current = home.random_rules(edit rng)
  draft = home.random_draft(edit rng, current)
  uploads = uploads_of(home, readings, current, draft)
  lines = warnings(uploads.recorded, uploads.current, uploads.draft)
  expect lines == model.warning_lines(readings, current, draft)

  // A line that makes something happen is never said to be dead.
  at = home.random_moment(edit rng)
  causes = draft.devices.keys()
    .flat_map(device => why(home, readings, draft, device, at))
    .filter(line => line.starts_with("CAUSE"))
  for line in lines {
    dead = line.strip_prefix("WARN no value passes draft ") else continue
    expect not causes.any(cause => cause.ends_with(dead) or cause.contains("{dead} ("))
  }

  lines
}

test "warnings are the model's" (seed: u32) { _ = check_warnings(seed) }

test "warnings are the model's, with every kind of test failing on sensors and on devices" {
  set_time_limit(120s)
  lines = List.filled_by(600, seed => check_warnings(u32(seed))).flat_map(reply => reply)
  for name in ["lux", "lamp"] {
    for operator in ["is", "is not", "<", "<=", ">", ">="] {
      for keyword in ["when", "if"] {
        expect lines.any(line => line.contains(": {keyword} {name} {operator} "))
      }
    }
  }

  expect lines.count(line => line.contains(" for ")) > 50
}
