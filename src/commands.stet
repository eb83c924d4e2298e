// Carries out requests. A write is confirmed only once it's on disk.
import cores
import error
import server/rules as store_rules
import ./calls { Calls, Job }
import ./comparison { Comparison }
import ./history
import ./inquiry { Inquiry }
import ./protocol { Refusal, Rehearsal, Request, tagged }
import ./replay { Replay }
import ./report
import ./rule_parser
import ./rules { RuleSet }
import ./scope { Scope }
import ./state { database, State }
import ./survey
import ./totals { Totals }
import ./words { Invalid }

// Returns what to send now. A long request joins `calls`, which produces the rest of its reply.
pub fn respond(request: Request, body: Str, edit calls: Calls) -> Text {
  // Under its own tag, this would look like the end of the call that's running.
  if calls.has(request.tag) {
    return tagged("*", [Refusal(:busy, "a running call has the tag {request.tag}").line()])
  }

  run(request, body, edit calls) catch e {
    refusal = match e {
      Refusal(reason) => reason
      Invalid(mistake) => Refusal(:invalid, mistake.problem)
    }

    tagged(request.tag, [refusal.line()])
  }
}

fn run(request: Request, body: Str, edit calls: Calls) -> Text {
  tag = request.tag
  match request.command() {
    :put_history(name, start, end) => {
      uploaded = cores.compute(() => Frozen.of(history.parse(start, end, body)))
        else fail Refusal(:down, "nothing was saved")
      save(state => state.put_history(name, uploaded))
      tagged(tag, [report.history_saved_line(uploaded)])
    }
    :put_rules(name) => {
      parsed = rule_parser.parse(body)
      save(state => state.put_rules(name, body))
      tagged(tag, [report.rules_saved_line(parsed)])
    }
    :replay(asked) =>
      rehearse(tag, asked, edit calls, (comparison, scope) => :replay(Replay(comparison, scope)))
    :totals(asked) =>
      rehearse(tag, asked, edit calls, (comparison, scope) => :totals(Totals(comparison, scope)))
    :why(name, rules_name, device, at) => {
      saved = database.state()
      calls.start(
        tag,
        :why(Inquiry(saved.history(name), load_rules(saved, rules_name), device, at)),
      )
      ""
    }
    :cancel(other) => {
      calls.cancel(other)
      tagged(other, [Refusal(:canceled, "by {tag}").line()]) + tagged(tag, ["OK"])
    }
    :delete_history(name) => {
      save(state => state.delete_history(name))
      erase_deleted()
      tagged(tag, ["OK"])
    }
    :delete_rules(name) => {
      save(state => state.delete_rules(name))
      tagged(tag, ["OK"])
    }
    :list => {
      saved = database.state()
      tagged(tag, report.list_lines(saved.all_histories(), saved.rule_set_names()) + ["OK"])
    }
  }
}

// Starts a call that compares two rule sets, and returns the opening lines of its reply.
fn rehearse(
  tag: Str,
  asked: Rehearsal,
  edit calls: Calls,
  make_job: fn(Comparison, Scope) -> Job,
) -> Text {
  saved = database.state()
  recorded = saved.history(asked.history)
  (current, draft) = (load_rules(saved, asked.current), load_rules(saved, asked.draft))
  scope = Scope(asked.options, recorded, current, draft)
  warnings = cores.compute(() => survey.warnings(recorded, current, draft).map(report.warning_line))
    else fail Refusal(:down, "the replay didn't start")
  calls.start(tag, make_job(Comparison(recorded, current, draft), scope))
  tagged(tag, [report.begin_line(scope)] + warnings)
}

fn load_rules(saved: State, name: Str) -> Frozen<RuleSet> {
  Frozen.of(rule_parser.parse(saved.rule_source(name)))
}

fn save(change: pure fn(edit State) fails Refusal uses nothing) {
  database.change(store_rules.no_caller(), (state, _) => change(edit state)) catch error.Error(e) {
    Log.line("can't save a change: {e}")
    fail Refusal(
      :down,
      if e.had_no_effect() { "nothing was saved" } else { "it may have been saved" },
    )
  }
}

// Until they're rewritten, the store's files hold all that was deleted or replaced.
fn erase_deleted() {
  database.erase_removed_data() catch e {
    Log.line("can't erase a deleted history: {e}")
    fail Refusal(:down, "it was deleted, but its readings may still be on disk")
  }
}
