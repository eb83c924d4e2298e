// Handles one connection: it reads requests, and between them streams the replies of running calls.
import net
import tasks
import server/listener { Connection, EndReason }
import ./calls { Calls }
import ./commands
import ./protocol

const max_line_size = 1_024
const max_unread_requests = 128 << 20  // This is room for two of the largest uploads.
const never_woken = tasks.Notify.new()

pub const options: listener.Options = listener.Options {
  idle_timeout: 30m,
  read_timeout: 5m,
  request_read_timeout: 30m,
  write_timeout: 24h,  // Someone may be reading a replay a page at a time.
  shutdown_timeout: 4s,
  files_per_connection: 0,
  memory_per_connection: 1 << 20,
}

// The client has closed the connection, or only its sending side, as `nc -N` does.
data InputEnded { is_mid_request: Bool }

pub fn handle_connection(edit connection: Connection) {
  var calls = Calls()
  serve_requests(edit connection, edit calls) catch InputEnded(ended) {
    while not calls.is_empty() { advance(edit connection, edit calls) }
    if ended.is_mid_request {
      why = "the last request had no END or no final newline, and wasn't carried out"
      send(edit connection, "* BYE {why}\n")
    }
  }
}

fn serve_requests(edit connection: Connection, edit calls: Calls) {
  loop {
    line = next_line(edit connection, edit calls).utf8_lossy() catch :closed {
      fail InputEnded { is_mid_request: not connection.buffered().trim().is_empty() }
    }

    if line.is_blank() { continue }

    // The client may be speaking another protocol, so its later lines mustn't run as requests.
    request = protocol.parse_request(line)
      else return send(edit connection, "* BYE a request is a tag and then a command\n")
    body = if request.verb.max_body_size is some(size) {
      read_body(edit connection, size) catch :closed { fail InputEnded { is_mid_request: true } }
    } else {
      ""
    }

    send(edit connection, commands.respond(request, body, edit calls))
  }
}

// Works on the running calls until a whole line has arrived.
fn next_line(edit connection: Connection, edit calls: Calls) -> List<u8> {
  connection.mark_idle()  // A shutdown doesn't wait for a connection that is between requests.
  connection.idle_timeout = forever  // A client that's waiting for its calls has nothing to say.
  while not calls.is_empty() {
    if connection.read_line_or(max_line_size, never_woken, () => true) is some(line) { return line }
    advance(edit connection, edit calls)
  }

  connection.idle_timeout = options.idle_timeout
  connection.read_line(max_line_size)
}

// Sending waits for a slow client, so its calls pause and their output doesn't pile up.
fn advance(edit connection: Connection, edit calls: Calls) {
  if listener.is_draining() or not tasks.yield_now() { fail EndReason.draining }
  send(edit connection, calls.advance())
  connection.mark_idle()
}

// Every reply goes through here, since the client may read nothing until its upload has been sent.
fn send(edit connection: Connection, text: Str) {
  connection.send_while_reading(text, max_unread_requests)
}

fn read_body(edit connection: Connection, max_size: Int) -> Text {
  var body = ""
  loop {
    line = connection.read_line(max_line_size).utf8_lossy()
    if line.trim().equals_no_case_ascii("END") { return body }
    if body.size + line.size + 1 > max_size { fail EndReason.too_long }
    body.add(line)
    body.push('\n')
  }
}

pub fn send_goodbye(socket: net.Conn, reason: EndReason) {
  why = match reason {
    :full => "the server is full"
    :draining => "the server is stopping"
    :idle => "nothing was sent for too long"
    :too_long => "that line or upload is too long"
    :stopped(_) | :closed | :aborted => return
  }

  _ = Net.write(socket, "* BYE {why}\n")
}
