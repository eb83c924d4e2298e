// Checks whole replays of random homes, from the text that's uploaded to the lines that are sent.
import random
import ./comparison { Comparison }
import ./inquiry { Inquiry }
import ./model { stamp }
import ./rule_parser
import ./words { parse_time }

fn uploaded_history(home: model.Home, readings: [model.Reading]) -> Frozen<History> {
  Frozen.of(
    history.parse(
      parse_time(stamp(home.start)),
      parse_time(stamp(home.end)),
      model.history_text(readings),
    )
  )
}

fn uploaded_rules(draft: model.RuleSet) -> Frozen<RuleSet> {
  Frozen.of(rule_parser.parse(draft.upload()))
}

fn replay(
  home: model.Home,
  readings: [model.Reading],
  current: model.RuleSet,
  draft: model.RuleSet,
  budget: Int,
) -> List<Text> {
  var running =
    Comparison(uploaded_history(home, readings), uploaded_rules(current), uploaded_rules(draft))
  var findings = List<Finding>()
  while not running.advance(budget, edit findings) {}
  findings.map(finding_line)
}

fn why(
  home: model.Home,
  readings: [model.Reading],
  draft: model.RuleSet,
  device: Str,
  at: Moment,
) -> List<Text> {
  var asked =
    Inquiry(uploaded_history(home, readings), uploaded_rules(draft), device, parse_time(stamp(at)))
  loop { return asked.advance(50) else continue }
}

// Replays a random home, and returns the lines.
fn check_replay(seed: u32) -> List<Text> {
  var rng = random.new(seed)
  home = model.random_home(edit rng)
  readings = home.random_readings(edit rng)
  current = home.random_rules(edit rng)
  draft = home.random_draft(edit rng, current)
  lines = replay(home, readings, current, draft, 50)
  expect lines == home.replay_lines(readings, current, draft)
  lines
}

test "differences and loops are the model's, in its order" (seed: u32) { _ = check_replay(seed) }

test "differences and loops are the model's, in homes that are lively enough to show something" {
  set_time_limit(120s)
  lines = List.filled_by(600, seed => check_replay(u32(seed))).flat_map(reply => reply)
  expect lines.count(line => line.starts_with("DIFF")) > 1_000
  expect lines.count(line => line.starts_with("LOOP")) > 20
}

// Asks about every device at one of a random home's moments, and returns the answers.
fn check_answers(seed: u32) -> List<Text> {
  var rng = random.new(seed)
  home = model.random_home(edit rng)
  (readings, draft) = (home.random_readings(edit rng), home.random_rules(edit rng))
  at = home.random_moment(edit rng)
  draft.devices.keys().flat_map(device => {
    answer = why(home, readings, draft, device, at)
    expect answer == home.why_lines(readings, draft, device, at)
    answer
  })
}

test "answers to why are the model's" (seed: u32) { _ = check_answers(seed) }

test "answers to why are the model's, with delays that are pending and chains that are folded or cut" {
  set_time_limit(120s)
  lines = List.filled_by(600, seed => check_answers(u32(seed))).flat_map(answer => answer)
  expect lines.count(line => line.starts_with("WAITING")) > 50
  expect lines.count(line => line.starts_with("SKIPPED")) > 10
  expect lines.count(line => line.starts_with("STOPPED")) > 10
  expect lines.count(line => line.contains("when every")) > 50
}

test "a different future never changes the past" (seed: u32) {
  var rng = random.new(seed)
  home = model.random_home(edit rng)
  (readings, draft) = (home.random_readings(edit rng), home.random_rules(edit rng))
  now = home.random_moment(edit rng)
  altered = readings.filter(reading => reading.at <= now)
    + home.random_readings(edit rng).filter(reading => reading.at > now)
  for device in draft.devices.keys() {
    expect why(home, altered, draft, device, now) == why(home, readings, draft, device, now)
  }
}

test "neither the order of an upload nor the length of a turn changes a replay" (seed: u32) {
  var rng = random.new(seed)
  home = model.random_home(edit rng)
  readings = home.random_readings(edit rng)
  current = home.random_rules(edit rng)
  draft = home.random_draft(edit rng, current)
  expect replay(home, readings, current, draft, 1)
    == replay(home, readings.reversed(), current, draft, 1_000_000)
}
