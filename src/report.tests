// Checks whole replays of random homes, from the text that's uploaded to the lines that are sent.
import random
import ./comparison { Comparison }
import ./inquiry { Inquiry }
import ./model { stamp }
import ./rule_parser
import ./words { parse_time }

fn uploaded_history(readings: [model.Reading]) -> Frozen<History> {
  Frozen.of(
    history.parse(
      parse_time(stamp(0)),
      parse_time(stamp(model.minutes)),
      model.history_text(readings),
    )
  )
}

fn uploaded_rules(draft: model.RuleSet) -> Frozen<RuleSet> {
  Frozen.of(rule_parser.parse(draft.upload()))
}

fn replay(
  readings: [model.Reading],
  current: model.RuleSet,
  draft: model.RuleSet,
  budget: Int,
) -> List<Text> {
  var running =
    Comparison(uploaded_history(readings), uploaded_rules(current), uploaded_rules(draft))
  var findings = List<Finding>()
  while not running.advance(budget, edit findings) {}
  findings.map(finding_line)
}

fn why(readings: [model.Reading], draft: model.RuleSet, device: Str, minute: Int) -> List<Text> {
  var asked =
    Inquiry(uploaded_history(readings), uploaded_rules(draft), device, parse_time(stamp(minute)))
  loop { return asked.advance(50) else continue }
}

test "differences and loops are the model's, in the model's order" {
  set_time_limit(120s)
  var differences = 0, loops = 0
  for seed in 0..600 {
    var rng = random.new(seed)
    home = model.random_home(edit rng)
    readings = home.random_readings(edit rng)
    current = home.random_rules(edit rng)
    draft = home.random_draft(edit rng, current)
    expected = model.replay_lines(readings, current, draft)
    expect replay(readings, current, draft, 50) == expected
    differences += expected.count(line => line.starts_with("DIFF"))
    loops += expected.count(line => line.starts_with("LOOP"))
  }

  // The homes have to be lively enough to show something.
  expect differences > 1_000 and loops > 20
}

// Asks about every device at one of a random home's moments, and returns the answers.
fn check_answers(seed: u32) -> List<Text> {
  var rng = random.new(seed)
  home = model.random_home(edit rng)
  (readings, draft) = (home.random_readings(edit rng), home.random_rules(edit rng))
  minute = rng.below(model.minutes)
  draft.devices.keys().flat_map(device => {
    answer = why(readings, draft, device, minute)
    expect answer == model.why_lines(readings, draft, device, minute)
    answer
  })
}

test "answers to why are the model's" (seed: u32) { _ = check_answers(seed) }

test "answers to why are the model's, with delays that are pending and chains that are folded" {
  set_time_limit(120s)
  lines = List.filled_by(600, seed => check_answers(u32(seed))).flat_map(answer => answer)
  expect lines.count(line => line.starts_with("WAITING")) > 50
  expect lines.count(line => line.starts_with("SKIPPED")) > 10
}

test "a different future never changes the past" (seed: u32) {
  var rng = random.new(seed)
  home = model.random_home(edit rng)
  (readings, draft) = (home.random_readings(edit rng), home.random_rules(edit rng))
  now = rng.below(model.minutes)
  altered = readings.filter(reading => reading.minute <= now)
    + home.random_readings(edit rng).filter(reading => reading.minute > now)
  for device in draft.devices.keys() {
    expect why(altered, draft, device, now) == why(readings, draft, device, now)
  }
}

test "neither the order of an upload nor the length of a turn changes a replay" (seed: u32) {
  var rng = random.new(seed)
  home = model.random_home(edit rng)
  readings = home.random_readings(edit rng)
  current = home.random_rules(edit rng)
  draft = home.random_draft(edit rng, current)
  expect replay(readings, current, draft, 1)
    == replay(readings.reversed(), current, draft, 1_000_000)
}
