// Checks whole replays of random homes against the model, from the text that's uploaded to the
// lines that are sent.
import random
import ./comparison { Comparison, Finding }
import ./history { History }
import ./inquiry { Inquiry }
import ./model { random_trial, stamp, Trial }
import ./replay { Replay }
import ./report
import ./rule_parser
import ./rules { RuleSet }
import ./scope { parse_options, Scope }
import ./survey
import ./totals { Span, Totals }
import ./words { parse_time }

// A trial as the real code reads it. The methods return the lines that it would send.
data Uploads { recorded: Frozen<History>, current: Frozen<RuleSet>, draft: Frozen<RuleSet> }

fn Uploads.new(trial: Trial) -> Uploads {
  (start, end) = (parse_time(stamp(trial.home.start)), parse_time(stamp(trial.home.end)))
  Uploads {
    recorded: Frozen.of(history.parse(start, end, model.history_text(trial.readings))),
    current: Frozen.of(rule_parser.parse(trial.current.upload())),
    draft: Frozen.of(rule_parser.parse(trial.draft.upload())),
  }
}

fn Uploads.scope(self, options: [Text]) -> Scope {
  Scope(parse_options(options), @recorded, @current, @draft)
}

fn Uploads.replay(self, options: [Text], budget: Int) -> List<Text> {
  var running = Replay(Comparison(@recorded, @current, @draft), @scope(options))
  var findings = List<Finding>()
  while not running.advance(budget, edit findings) {}
  report.finding_lines(findings, running.comparison)
}

fn Uploads.totals(self, options: [Text], budget: Int) -> List<Text> {
  var running = Totals(Comparison(@recorded, @current, @draft), @scope(options))
  var spans = List<Span>()
  while not running.advance(budget, edit spans) {}
  spans.flat_map(report.span_lines) + report.loops_lines(running)
}

// Asks about a device of the draft.
fn Uploads.why(self, device: Str, at: Moment) -> List<Text> {
  var asked = Inquiry(@recorded, @draft, device, parse_time(stamp(at)))
  loop { return report.answer_lines(asked.advance(50) else continue) }
}

fn Uploads.warnings(self) -> List<Text> {
  survey.warnings(@recorded, @current, @draft).map(report.warning_line)
}

const fixed_homes = 600

// Runs a check on the same homes every time, and returns all their lines. A test counts those, to
// be sure that the random homes are lively enough to show something.
fn lines_of_fixed_homes(check: fn(u32) -> List<Text> fails words.Invalid) -> List<Text> {
  List.filled_by(fixed_homes, seed => check(u32(seed))).flat_map(lines => lines)
}

fn count_of(kind: Str, lines: [Text], containing: Str = "") -> Int {
  lines.count(line => line.starts_with(kind) and line.contains(containing))
}

// ## Replays

// Replays a random home, and returns the lines.
fn check_replay(seed: u32) -> List<Text> {
  var rng = random.new(seed)
  trial = random_trial(edit rng)
  lines = Uploads(trial).replay([], 50)
  expect lines == trial.rehearse().replay_lines()
  lines
}

test "differences and loops are the model's, in its order" (seed: u32) { _ = check_replay(seed) }

test "differences and loops are the model's, in homes that are lively enough to show something" {
  set_time_limit(120s)
  lines = lines_of_fixed_homes(check_replay)
  expect count_of("DIFF", lines) > 1_000
  expect count_of("LOOP", lines) > 20
}

test "neither the order of an upload nor the length of a turn changes a replay" (seed: u32) {
  var rng = random.new(seed)
  trial = random_trial(edit rng)
  reordered = Trial { ..trial, readings: trial.readings.reversed() }
  expect Uploads(trial).replay([], 1) == Uploads(reordered).replay([], 1_000_000)
}

// ## Asking why

// Asks about every device at one of a random home's moments, and returns the answers.
fn check_answers(seed: u32) -> List<Text> {
  var rng = random.new(seed)
  trial = random_trial(edit rng)
  (uploads, at) = (Uploads(trial), trial.home.random_moment(edit rng))
  trial.draft.devices.keys().flat_map(device => {
    answer = uploads.why(device, at)
    expect answer == trial.why_lines(device, at)
    answer
  })
}

test "answers to why are the model's" (seed: u32) { _ = check_answers(seed) }

test "answers to why are the model's, with delays that are pending and chains that are folded or cut" {
  set_time_limit(120s)
  lines = lines_of_fixed_homes(check_answers)
  expect count_of("SKIPPED", lines) > 10
  expect count_of("STOPPED", lines) > 10
  expect count_of("CAUSE", lines, containing: "when every") > 50
  expect count_of("WAITING", lines, containing: ": wait ") > 50
  expect count_of("WAITING", lines, containing: " for ") > 50
  expect count_of("CAUSE", lines, containing: " for ") > 20
}

test "a different future never changes the past" (seed: u32) {
  var rng = random.new(seed)
  trial = random_trial(edit rng)
  now = trial.home.random_moment(edit rng)
  readings = trial.readings.filter(reading => reading.at <= now)
    + trial.home.random_readings(edit rng).filter(reading => reading.at > now)
  (original, altered) = (Uploads(trial), Uploads(Trial { ..trial, readings }))
  for device in trial.draft.devices.keys() {
    expect altered.why(device, now) == original.why(device, now)
  }
}

// ## Totals and options

// Narrows a replay of a random home, adds it up whole and by day, and returns all the lines.
fn check_options(seed: u32) -> List<Text> {
  var rng = random.new(seed)
  trial = random_trial(edit rng)
  (asked, budget) = (trial.random_options(edit rng), [1, 50, 20_000][rng.below(3)])
  (uploads, expected) = (Uploads(trial), trial.rehearse())

  narrowed = uploads.replay(asked.parts(), budget)
  expect narrowed == expected.replay_lines(asked)
  whole = uploads.totals(asked.parts(), budget)
  expect whole == expected.totals_lines(asked, false)
  days = uploads.totals(asked.parts() + ["by=day"], budget)
  expect days == expected.totals_lines(asked, true)
  narrowed + whole + days
}

test "totals and narrowed replays are the model's" (seed: u32) { _ = check_options(seed) }

test "totals and narrowed replays are the model's, with means, loops and several days" {
  set_time_limit(120s)
  lines = lines_of_fixed_homes(check_options)
  expect count_of("DIFF", lines) > 500
  expect count_of("MEAN", lines) > 500
  expect count_of("LOOPS", lines) > 20
  expect count_of("SPAN", lines) > 2 * fixed_homes + 200
}

// ## Warnings

// Returns the warnings about a random home.
fn check_warnings(seed: u32) -> List<Text> {
  var rng = random.new(seed)
  var trial = random_trial(edit rng)

  // Only a sensor that never varies fails `is not`.
  if rng.below(2) == 0 { trial.readings.truncate(4) }
  uploads = Uploads(trial)
  lines = uploads.warnings()
  expect lines == trial.warning_lines()

  // A line that makes something happen is never said to be dead.
  at = trial.home.random_moment(edit rng)
  causes = trial.draft.devices.keys()
    .flat_map(device => uploads.why(device, at))
    .filter(line => line.starts_with("CAUSE"))
  for line in lines {
    dead = line.strip_prefix("WARN no value passes draft ") else continue
    expect not causes.any(cause => cause.ends_with(dead) or cause.contains("{dead} ("))
  }

  lines
}

test "warnings are the model's" (seed: u32) { _ = check_warnings(seed) }

test "warnings are the model's, with every kind of test failing on sensors and on devices" {
  set_time_limit(120s)
  lines = lines_of_fixed_homes(check_warnings)
  for name in ["lux", "lamp"] {
    for operator in ["is", "is not", "<", "<=", ">", ">="] {
      for keyword in ["when", "if"] {
        expect count_of("WARN", lines, containing: ": {keyword} {name} {operator} ") > 0
      }
    }
  }

  expect count_of("WARN", lines, containing: " for ") > 50
}
