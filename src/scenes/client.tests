// How the scenes talk to the server. Use `ask`, unless the test is about tags or connections.
import server/scenarios { write_bytes }

// Sends the text as it is on the named connection, which stays open, and returns all that comes
// back.
pub fn send(connection: Str, text: Str) -> Text {
  write_bytes(connection, "{text}\n", 10s).bytes().utf8_lossy().trim_end()
}

// Sends one request, in which a `;` stands for a new line, and returns the lines of its reply
// without their tag. A line that lacks the tag is marked, so that it can't pass for a right one.
pub fn ask(request: Str, on: Str = "client") -> List<Text> {
  send(on, "a {request.replace(";", "\n")}")
    .lines()
    .map(line => if line.strip_prefix("a ") is some(rest) { Text(rest) } else { "untagged {line}" })
}

pub fn upload_history(name: Str, period: Str, readings: Str = "") {
  expect is_ok(ask("HISTORY {name} {period}; {readings}\nEND", on: "owner"))
}

pub fn upload_rules(name: Str, text: Str) {
  expect is_ok(ask("RULES {name}; {text}\nEND", on: "owner"))
}

// ## Reading replies

pub fn is_ok(reply: [Text]) -> Bool { reply.first() is some(line) and line.starts_with("OK") }

// Picks the lines of one kind, such as DIFF, and returns the rest of each.
pub fn of_kind(kind: Str, reply: [Text]) -> List<Text> {
  reply.filter_map(line => Text(try line.strip_prefix("{kind} ")))
}
