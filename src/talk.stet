// Handles one connection: it reads each line, and sends the reply.
import net
import tasks
import server/listener
import ./wire { Line, max_line_size, server_name }

pub const options: listener.Options = listener.Options {
  shutdown_timeout: 4s,
  limits: tasks.Limits { cpu: :per_slice(10s), memory: 16 << 20 },
  files_per_connection: 0,
}

pub fn handle_connection(edit connection: listener.Connection) {
  loop {
    connection.mark_idle()
    message = wire.parse(connection.read_line(max_line_size)) else continue
    if message.verb == "PING" and message.params.first() is some(token) {
      connection.send(Line(server_name, "PONG", [server_name], token).with_ending())
    }
  }
}

// The listener calls this whenever a connection ends, unless handle_connection returned normally.
pub fn send_goodbye(socket: net.Conn, reason: listener.EndReason) {
  why = match reason {
    :full => "Server is full"
    :draining => "Server is shutting down"
    :idle => "Timed out"
    :too_long | :stopped(_) | :closed | :aborted => return
  }

  _ = Net.write(socket, Line.farewell(why).with_ending())
}
