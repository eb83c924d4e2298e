// Carries out requests. A write is confirmed only once it's on disk.
import cores
import error
import server/rules as store_rules
import ./history
import ./protocol { Refusal, Request }
import ./rule_parser
import ./state { database, State }
import ./words { Invalid }

// Returns the lines of the reply, without their tag.
pub fn respond(request: Request, body: Str) -> List<Text> {
  run(request, body) catch e {
    match e {
      Refusal(refusal) => [refusal.line()]
      Invalid(mistake) => [Refusal(:invalid, mistake.problem).line()]
    }
  }
}

fn run(request: Request, body: Str) -> List<Text> {
  match request.command() {
    :put_history(name, start, end) => {
      uploaded = cores.compute(() => Frozen.of(history.parse(start, end, body)))
        else fail Refusal(:down, "nothing was saved")
      save(state => state.put_history(name, uploaded))
      ["OK readings={uploaded.readings.size}"]
    }
    :put_rules(name) => {
      parsed = rule_parser.parse(body)
      save(state => state.put_rules(name, body))
      ["OK devices={parsed.devices.size} rules={parsed.rules.size}"]
    }
    :delete_history(name) => {
      save(state => state.delete_history(name))
      ["OK"]
    }
    :delete_rules(name) => {
      save(state => state.delete_rules(name))
      ["OK"]
    }
    :list => database.state().listing() + ["OK"]
  }
}

fn save(change: pure fn(edit State) fails Refusal uses nothing) {
  database.change(store_rules.no_caller(), (state, _) => change(edit state)) catch error.Error(e) {
    Log.line("can't save a change: {e}")
    fail Refusal(
      :down,
      if e.had_no_effect() { "nothing was saved" } else { "it may have been saved" },
    )
  }
}
