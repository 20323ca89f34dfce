// What the scripts use to talk to the built server.
import net
import sockets { Sockets }
import server/listener

pub unique type Client { socket: net.Conn, connection: listener.Connection }

pub fn Client.new(port: net.Port) -> Client {
  socket = net.connect("127.0.0.1", port)
  connection = listener.wrap_outgoing(socket.id(), 60s)
  Client { socket, connection }
}

// Its receive buffer is 32 KB, so the server soon feels it when this client is slow to read.
pub fn Client.with_small_buffer(port: net.Port, segment_size: Int? = none) -> Client {
  :ok(socket) = Sockets.open(:ipv4) else panic("there's no socket to be had")
  insist(Sockets.set_option(socket, :receive_buffer, :number(32 << 10)) is :done, "it's resized")
  if segment_size is some(size) {
    insist(
      Sockets.set_option(socket, :segment_size, :number(size)) is :done,
      "its segments are set",
    )
  }

  insist(Sockets.connect(socket, "127.0.0.1", port) is :connected, "it connects")
  connection = listener.wrap_outgoing(socket.id(), 60s)
  Client { socket, connection }
}

pub fn Client.send(edit self, line: Str) {
  @connection.send("{line}\r\n")
  @connection.flush()
}

// None may be over 512 bytes.
pub fn Client.read_line(edit self) -> Text { @connection.read_line(510).utf8_lossy() }

// Returns the lines before the first one that contains `last`.
pub fn Client.read_until(edit self, last: Str) -> List<Text> {
  var lines = List<Text>()
  loop {
    line = @read_line()
    if line.contains(last) { return lines }
    if line.starts_with("PING ") { @send("PONG x") } else { lines.push(line) }
  }
}

// Returns all that the server has to say up to the end of its reply to `line`.
pub fn Client.ask(edit self, line: Str) -> List<Text> {
  @send("{line}\r\nPING done")
  @read_until(" PONG ")
}

// Returns all that the server has sent and this client hasn't read yet.
pub fn Client.collect(edit self) -> List<Text> {
  @send("PING done")
  @read_until(" PONG ")
}

pub fn insist(holds: Bool, what: Str) {
  if not holds { panic("expected that {what}") }
}
