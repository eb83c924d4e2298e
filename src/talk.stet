// Handles one connection: it reads each request, and sends the reply.
import net
import server/listener { Connection, EndReason }
import ./commands
import ./protocol

const max_line_size = 1_024

pub const options: listener.Options = listener.Options {
  idle_timeout: 30m,
  read_timeout: 5m,
  request_read_timeout: 30m,
  shutdown_timeout: 4s,
  files_per_connection: 0,
  memory_per_connection: 1 << 20,
}

pub fn handle_connection(edit connection: Connection) {
  loop {
    connection.mark_idle()  // A shutdown doesn't wait for a connection that is between requests.
    line = connection.read_line(max_line_size).utf8_lossy()
    if line.is_blank() { continue }

    // The client may be speaking another protocol, so its later lines mustn't run as requests.
    request = protocol.parse_request(line)
      else return connection.send("* BYE a request is a tag and then a command\n")
    body = if request.verb.max_body_size is some(size) {
      read_body(edit connection, size)
    } else {
      ""
    }

    connection.send(protocol.tagged(request.tag, commands.respond(request, body)))
  }
}

fn read_body(edit connection: Connection, max_size: Int) -> Text {
  var body = ""
  loop {
    line = connection.read_line(max_line_size).utf8_lossy()
    if line.trim().equals_no_case_ascii("END") { return body }
    if body.size + line.size + 1 > max_size { fail EndReason.too_long }
    body.add(line)
    body.push('\n')
  }
}

pub fn send_goodbye(socket: net.Conn, reason: EndReason) {
  why = match reason {
    :full => "the server is full"
    :draining => "the server is stopping"
    :idle => "nothing was sent for too long"
    :too_long => "that line or upload is too long"
    :stopped(_) | :closed | :aborted => return
  }

  _ = Net.write(socket, "* BYE {why}\n")
}
