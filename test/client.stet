// What the scripts use to talk to the built server.
import net
import server/listener

pub unique type Client { socket: net.Conn, connection: listener.Connection }

pub fn Client.new(port: net.Port) -> Client {
  socket = net.connect("127.0.0.1", port)
  connection = listener.wrap_outgoing(socket.id(), 60s)
  Client { socket, connection }
}

pub fn Client.send(edit self, line: Str) {
  @connection.send("{line}\r\n")
  @connection.flush()
}

// Returns the lines before the first one that contains `last`. None may be over 512 bytes.
pub fn Client.read_until(edit self, last: Str) -> List<Text> {
  var lines = List<Text>()
  loop {
    line = @connection.read_line(510).utf8_lossy()
    if line.contains(last) { return lines }
    if line.starts_with("PING ") { @send("PONG x") } else { lines.push(line) }
  }
}

// Returns all that the server has to say up to the end of its reply to `line`.
pub fn Client.ask(edit self, line: Str) -> List<Text> {
  @send("{line}\r\nPING done")
  @read_until(" PONG ")
}

pub fn insist(holds: Bool, what: Str) {
  if not holds { panic("expected that {what}") }
}
