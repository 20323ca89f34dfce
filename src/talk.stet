// Handles one connection: it passes the client's commands to the hub, and sends its outbox. Only
// this task writes to the socket, so nobody else ever waits for this client.
import addr
import net
import rate_limit { Bucket, BucketLimit }
import shared_state
import tasks
import server/listener
import ./command { Command }
import ./hub { Shared }
import ./people { ClientId }
import ./refusal { Refusal }
import ./wire { Line, max_line_size, server_name }

// A client that sends commands faster than this is slowed down, and loses none of them. Otherwise
// one flood could fill the outboxes of a whole room.
const pace = BucketLimit { n: 20, per: 1s, burst: 200 }

// A client that's silent for this long is sent a PING, and then has as long again to answer.
const ping_after = 90s

pub const options: listener.Options = listener.Options {
  max_connections: 1000,
  idle_timeout: ping_after,
  shutdown_timeout: 4s,
  // Clearing a room of 1000 queues half a million lines in one change, which takes 32 to 48 MB.
  limits: tasks.Limits { cpu: :per_slice(10s), memory: 128 << 20 },
  files_per_connection: 0,
  memory_per_connection: 2 << 20,  // a full outbox, and the one before it that's being sent
}

// However the connection ends, even in a panic, its Seat is dropped, and the client leaves the
// chat.
unique type Seat { id: ClientId } cleanup disconnect(id, "Connection closed")

fn disconnect(id: ClientId, reason: Str) {
  shared_state.change(Shared, (state, tx) => state.disconnect(edit tx, id, reason))
}

pub fn handle_connection(edit connection: listener.Connection) {
  host = host_name(connection.address() else fail listener.EndReason.closed)
  seat = Seat { id: shared_state.change(Shared, (state, _) => state.connect(host)) }
  var pending = Deque<Command>(), allowance = Bucket.full(pace, Clock.monotonic())
  var reader = Reader {}
  loop {
    output = shared_state.change(Shared, (state, _) => state.take_output(seat.id))
    connection.send(output.bytes)
    if output.is_last { return }

    connection.mark_idle()
    if pending.pop_front() is some(next) {
      wait_for_turn(edit connection, edit allowance)
      shared_state.change(Shared, (state, tx) => state.handle(edit tx, seat.id, next))
    } else {
      for each in reader.read_commands(edit connection, seat.id) { pending.push_back(each) }
    }
  }
}

// Even in a burst, other connections run between any two commands. One line can hold a hundred, and
// if they ran together, a few such lines would overflow an outbox before its owner could empty it.
fn wait_for_turn(edit connection: listener.Connection, edit allowance: Bucket) {
  if tasks.sleep(0s) is not :woke { fail listener.EndReason.draining }
  while allowance.try_take(pace, Clock.monotonic()) is :wait(delay) {
    connection.flush()
    if tasks.sleep(delay) is not :woke { fail listener.EndReason.draining }
  }
}

type Reader {
  pinged_at: MonotonicTime? = none,  // when the client was sent a PING, if no line has come since
  is_in_long_line: Bool = false,     // The start of the next line has been thrown away.
}

// Returns no commands if there's something to send before a whole line has arrived.
fn Reader.read_commands(
  edit self,
  edit connection: listener.Connection,
  id: ClientId,
) -> List<Command> {
  received = connection.read_line_or(
    max_line_size,
    hub.output_for(id),
    () => shared_state.read(Shared, state => state.has_output(id)),
  ) catch reason {
    match reason {
      // `skip_line` would wait for the line's end, and send nothing meanwhile.
      :too_long => {
        connection.skip(max_line_size)
        @is_in_long_line = true
        return []
      }
      :idle => return @handle_silence(edit connection)
      else => fail reason
    }
  }

  line = received else return []
  @pinged_at = none
  connection.idle_timeout = ping_after
  if replace(edit @is_in_long_line, false) { return [:refused(Refusal(:line_too_long))] }
  command.parse(line)
}

// The listener's timeout counts from the client's last input, but a slow link can delay the PING.
// So the timeout is extended until the client has had all its time to answer.
fn Reader.handle_silence(edit self, edit connection: listener.Connection) -> List<Command> {
  if @pinged_at is some(sent) {
    time_left = ping_after - (Clock.monotonic() - sent)
    if time_left <= 0s { return [:quit("Ping timeout")] }
    connection.idle_timeout += time_left
  } else {
    connection.send("PING :{server_name}\r\n")
    connection.flush()
    @pinged_at = Clock.monotonic()
    connection.idle_timeout += ping_after
  }

  []
}

// A word of a reply can't begin with a colon, as "::1" does.
fn host_name(address: addr.Addr) -> Text {
  text = "{address.unmapped()}"
  if text.starts_with(":") { "0{text}" } else { text }
}

// The listener calls this whenever a connection ends, unless handle_connection returned normally.
pub fn send_goodbye(socket: net.Conn, reason: listener.EndReason) {
  why = match reason {
    :full => "Server is full"
    :draining => "Server is shutting down"
    :idle => "Timed out"
    :too_long | :stopped(_) | :closed | :aborted => return
  }

  _ = Net.write(socket, Line.farewell(why).with_ending())
}
