// The lines that go over a connection. Each request begins with a tag of the client's choosing, and
// so does every line of its reply.
import ./scope { Options, parse_options }
import ./words { invalid, parse_name, parse_time }

// A verb with `max_body_size` is followed by that many bytes of lines at most, and then by END.
pub table Verb | usage: Str                                 | max_body_size: Int? {
  history      | "HISTORY name start end"                   | 56 << 20
  rules        | "RULES name"                               | 1 << 20
  replay       | "REPLAY history current draft"             | none
  totals       | "TOTALS history current draft"             | none
  why          | "WHY history rules device time"            | none
  cancel       | "CANCEL tag"                               | none
  delete       | "DELETE HISTORY name or DELETE RULES name" | none
  list         | "LIST"                                     | none
}

pub data Request { tag: Text, verb: Verb, arguments: List<Text> }

// The uploads that a call compares, and its options.
pub data Rehearsal { history: Text, current: Text, draft: Text, options: Options }

pub type Command =
  | put_history(name: Text, start: Moment, end: Moment)
  | put_rules(name: Text)
  | replay(Rehearsal)
  | totals(Rehearsal)
  | why(history: Text, rules: Text, device: Text, at: Moment)
  | cancel(tag: Text)
  | delete_history(name: Text)
  | delete_rules(name: Text)
  | list

pub type ErrorCode = invalid | missing | full | busy | canceled | down

// Why a request wasn't carried out.
pub data Refusal { code: ErrorCode, reason: Text }

pub fn Refusal.new(code: ErrorCode, reason: Str) -> Refusal { Refusal { code, reason } }

pub fn Refusal.line(self) -> Text { "ERR {@code.name} {@reason}" }

// Returns none if the line isn't a tag and a verb. The arguments are checked later, so that the
// body of a mistyped upload is still read as a body.
pub fn parse_request(line: Str) -> Request? {
  parts = line.words().list()
  [tag, verb, ..] = parts else return none
  if not words.is_name(tag) { return none }
  Request {
    tag,
    verb: try Verb.from_name(verb.lower_ascii()),
    arguments: parts[2..].map(part => "{part}"),
  }
}

pub fn Request.command(self) -> Command {
  match (@verb, @arguments) {
    (:history, [name, start, end]) =>
      :put_history(parse_name(name), parse_time(start), parse_time(end))
    (:rules, [name]) => :put_rules(parse_name(name))
    (:replay, [_, _, _, ..]) => {
      asked = parse_rehearsal(@arguments)
      if asked.options.by_day { fail invalid("only TOTALS takes by=day") }
      :replay(asked)
    }
    (:totals, [_, _, _, ..]) => :totals(parse_rehearsal(@arguments))
    (:why, [name, rules, device, at]) =>
      :why(parse_name(name), parse_name(rules), parse_name(device), parse_time(at))
    (:cancel, [tag]) => :cancel(parse_name(tag))
    (:delete, [kind, name]) if kind.equals_no_case_ascii("HISTORY") =>
      :delete_history(parse_name(name))
    (:delete, [kind, name]) if kind.equals_no_case_ascii("RULES") => :delete_rules(parse_name(name))
    (:list, []) => :list
    else => fail invalid("expected {@verb.usage}")
  }
}

fn parse_rehearsal(arguments: [Text]) -> Rehearsal {
  require arguments.size >= 3

  Rehearsal {
    history: parse_name(arguments[0]),
    current: parse_name(arguments[1]),
    draft: parse_name(arguments[2]),
    options: parse_options(arguments[3..]),
  }
}

pub fn tagged(tag: Str, lines: [Text]) -> Text { lines.map(line => "{tag} {line}\n").join("") }
