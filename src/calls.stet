// The long requests that one connection has running. They take turns, each on a helper thread, so
// none waits for another to finish and the connection can go on reading.
import cores
import ./comparison { Finding }
import ./inquiry { Inquiry }
import ./protocol { Refusal, tagged }
import ./replay { Replay }
import ./report
import ./totals { Span, Totals }

const max_calls = 32
const work_per_turn = 20_000  // This takes a few milliseconds.
const progress_interval = 1s

pub type Job = replay(Replay) | totals(Totals) | why(Inquiry)

// Adds the next lines of the reply, and returns true if they're its last.
fn Job.advance(edit self, edit lines: List<Text>) -> Bool {
  // Each finding gets its line, in order, and a replay isn't over until it has no more to report.
  claim if old self is :replay(_) { Replay.advance.calls.size == 1 }
  claim every Replay.advance(replay, _, findings) returned is_done {
    result == is_done and lines == old lines + report.finding_lines(findings, replay.comparison)
  }

  // So does each span of a TOTALS call.
  claim if old self is :totals(_) { Totals.advance.calls.size == 1 }
  claim every Totals.advance(_, _, spans) returned is_done {
    result == is_done and (old lines + spans.flat_map(report.span_lines)).is_prefix_of(lines)
  }

  match edit self {
    :replay(replay) => {
      var findings = List<Finding>()
      is_done = replay.advance(work_per_turn, edit findings)
      lines.append(report.finding_lines(findings, replay.comparison))
      is_done
    }
    :totals(totals) => {
      var spans = List<Span>()
      is_done = totals.advance(work_per_turn, edit spans)
      lines.append(spans.flat_map(report.span_lines))
      if is_done { lines.append(report.loops_lines(totals)) }
      is_done
    }
    :why(inquiry) => {
      answer = inquiry.advance(work_per_turn) else return false
      lines.append(report.answer_lines(answer))
      true
    }
  }
}

fn Job.progress(self) -> Moment {
  match self {
    :replay(replay) => replay.next_moment()
    :totals(totals) => totals.next_moment()
    :why(inquiry) => inquiry.next_moment()
  }
}

data Call { tag: Text, job: Job }
data Turn { output: Text, unfinished: Call? }

fn take_turn(take call: Call) -> Turn {
  var lines = List<Text>()
  if call.job.advance(edit lines) {
    return Turn { output: tagged(call.tag, lines + ["OK"]), unfinished: none }
  }

  Turn { output: tagged(call.tag, lines), unfinished: call }
}

pub type Calls { running: List<Call> = [], time_since_progress: Duration = 0s }

pub fn Calls.new() -> Calls { Calls {} }

pub fn Calls.is_empty(self) -> Bool { @running.is_empty() }

pub fn Calls.has(self, tag: Str) -> Bool { @running.any(call => call.tag == tag) }

pub fn Calls.start(edit self, tag: Str, take job: Job) {
  if @running.size >= max_calls {
    fail Refusal(:full, "a connection can run {max_calls} calls at once")
  }

  @running.push(Call { tag, job })
}

pub fn Calls.cancel(edit self, tag: Str) {
  if not @has(tag) { fail Refusal(:missing, "no running call has the tag {tag}") }
  @running.retain(call => call.tag != tag)
}

// Gives each call a turn, and returns what to send.
pub fn Calls.advance(edit self) -> Text {
  began = Clock.monotonic()
  turns = cores.map(@running, call => take_turn(call))
  @running.clear()
  var output = ""
  for turn in take turns {
    output.add(turn.output)
    if take turn.unfinished is some(call) { @running.push(call) }
  }

  // Sending these is also how the server learns that a quiet call's client has gone.
  @time_since_progress += Clock.monotonic() - began
  if @time_since_progress >= progress_interval {
    @time_since_progress = 0s
    for call in @running {
      output.add(tagged(call.tag, [report.progress_line(call.job.progress())]))
    }
  }

  output
}
