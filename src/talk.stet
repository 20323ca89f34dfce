// Handles one connection: it passes the client's commands to the hub, and sends its outbox. Only
// this task writes to the socket, so nobody else waits for this client, unless it's a judge whom
// strangers have put behind.
import addr
import net
import rate_limit { Bucket, BucketLimit }
import shared_state
import tasks
import server/listener
import ./command { Command }
import ./hub { Shared }
import ./people { ClientId }
import ./refusal { Refusal }
import ./wire { Line, max_line_size, server_name }

// A client that sends commands faster than this is slowed down, and loses none of them. Otherwise
// one flood could fill the outboxes of a whole room.
const pace = BucketLimit { n: 20, per: 1s, burst: 200 }

// A client that's silent for this long is sent a PING, and then has as long again to answer.
const ping_after = 90s

// A waiting command is tried again this often, as it may no longer reach the judge who's behind.
const retry_after = 1s

// A waiting client is sent a PING this often, and much sooner once it seems to have hung up.
const longest_probe_gap = 10s
const shortest_probe_gap = 50ms

pub const options: listener.Options = listener.Options {
  max_connections: 1000,
  idle_timeout: ping_after,
  shutdown_timeout: 4s,
  // The largest change clears a room of 1000, and then drops them one by one as too far behind.
  // That queues a million lines, which takes about 110 MB.
  limits: tasks.Limits { cpu: :per_slice(10s), memory: 256 << 20 },
  files_per_connection: 0,
  memory_per_connection: 2 << 20,  // a full outbox, and the one before it that's being sent
}

// However the connection ends, even in a panic, its Seat is dropped, and the client leaves the
// chat.
unique type Seat { id: ClientId } cleanup disconnect(id, "Connection closed")

fn disconnect(id: ClientId, reason: Str) {
  shared_state.change(Shared, (state, tx) => state.disconnect(edit tx, id, reason))
}

pub fn handle_connection(edit connection: listener.Connection) {
  host = host_name(connection.address() else fail listener.EndReason.closed)
  seat = Seat { id: shared_state.change(Shared, (state, _) => state.connect(host)) }
  var pending = Deque<Command>(), allowance = Bucket.full(pace, Clock.monotonic())
  var reader = Reader {}, waiting: Waiting? = none, prober = Prober {}
  loop {
    is_ping_held_up = reader.pinged_at is not none
      and shared_state.read(Shared, state => state.is_judge_behind(seat.id))
    output = shared_state.change(Shared, (state, tx) => state.take_output(edit tx, seat.id))
    connection.send(output.bytes)
    if output.is_last { return }
    if is_ping_held_up { reader.restart_time_to_answer() }

    connection.mark_idle()
    if waiting is some(current) {
      current.pause(edit connection, edit prober, seat.id)
      if current.is_due() { waiting = attempt(seat.id, current.command) }
    } else if pending.pop_front() is some(next) {
      wait_for_turn(edit connection, edit allowance)
      waiting = attempt(seat.id, next)
    } else {
      for each in reader.read_commands(edit connection, seat.id) { pending.push_back(each) }
    }
  }
}

// A command that's waiting for a judge to catch up.
type Waiting { command: Command, judge: ClientId, retry_at: MonotonicTime }

// Returns none if the command was carried out.
fn attempt(id: ClientId, next: Command) -> Waiting? {
  shared_state.change(Shared, (state, tx) => state.handle(edit tx, id, next)) catch wait {
    shared_state.change(Shared, (state, _) => state.wait_for(id, wait.judge))
    return Waiting { command: next, judge: wait.judge, retry_at: Clock.monotonic() + retry_after }
  }

  none
}

// Returns early if there's something to send, so that the client keeps hearing.
fn Waiting.pause(self, edit connection: listener.Connection, edit prober: Prober, id: ClientId) {
  connection.flush()
  began = Clock.monotonic()
  outcome = connection.wait_for(
    hub.output_for(id),
    min(@retry_at - began, prober.gap - prober.waited),
    () => shared_state.read(
      Shared,
      state => state.has_output(id) or not state.is_judge_behind(@judge),
    ),
  )
  if listener.is_draining() { fail listener.EndReason.draining }
  prober.note_wait(edit connection, Clock.monotonic() - began, outcome)
}

fn Waiting.is_due(self) -> Bool {
  Clock.monotonic() >= @retry_at
    or not shared_state.read(Shared, state => state.is_judge_behind(@judge))
}

// Only a write that fails can show that a waiting client has hung up. Its close may be stuck behind
// commands that haven't been read, and one that has closed its sending side may still be reading.
type Prober { gap: Duration = longest_probe_gap, waited: Duration = 0s }

fn Prober.note_wait(
  edit self,
  edit connection: listener.Connection,
  time: Duration,
  outcome: listener.WaitResult,
) {
  @waited += time
  if outcome is not :peer_closed and @waited < @gap { return }
  ping(edit connection)
  @gap = if outcome is :peer_closed { shortest_probe_gap } else { min(@gap * 2, longest_probe_gap) }
  @waited = 0s
}

fn ping(edit connection: listener.Connection) {
  connection.send("PING :{server_name}\r\n")
  connection.flush()
}

// Even in a burst, other connections run between any two commands. One line can hold a hundred, and
// if they ran together, a few such lines would overflow an outbox before its owner could empty it.
fn wait_for_turn(edit connection: listener.Connection, edit allowance: Bucket) {
  if tasks.sleep(0s) is not :woke { fail listener.EndReason.draining }
  while allowance.try_take(pace, Clock.monotonic()) is :wait(delay) {
    connection.flush()
    if tasks.sleep(delay) is not :woke { fail listener.EndReason.draining }
  }
}

type Reader {
  pinged_at: MonotonicTime? = none,  // when the client was sent a PING, if no line has come since
  is_in_long_line: Bool = false,     // The start of the next line has been thrown away.
}

// Returns no commands if there's something to send before a whole line has arrived.
fn Reader.read_commands(
  edit self,
  edit connection: listener.Connection,
  id: ClientId,
) -> List<Command> {
  received = connection.read_line_or(
    max_line_size,
    hub.output_for(id),
    () => shared_state.read(Shared, state => state.has_output(id)),
  ) catch reason {
    match reason {
      // `skip_line` would wait for the line's end, and send nothing meanwhile.
      :too_long => {
        connection.skip(max_line_size)
        @is_in_long_line = true
        return []
      }
      :idle => return @handle_silence(edit connection)
      else => fail reason
    }
  }

  line = received else return []
  @pinged_at = none
  connection.idle_timeout = ping_after
  if replace(edit @is_in_long_line, false) { return [:refused(Refusal(:line_too_long))] }
  command.parse(line)
}

// The listener's timeout counts from the client's last input, but a slow link can delay the PING.
// So the timeout is extended until the client has had all its time to answer.
fn Reader.handle_silence(edit self, edit connection: listener.Connection) -> List<Command> {
  if @pinged_at is some(sent) {
    time_left = ping_after - (Clock.monotonic() - sent)
    if time_left <= 0s { return [:quit("Ping timeout")] }
    connection.idle_timeout += time_left
  } else {
    ping(edit connection)
    @pinged_at = Clock.monotonic()
    connection.idle_timeout += ping_after
  }

  []
}

// A judge who's still taking in a flood may not have come to the PING yet.
fn Reader.restart_time_to_answer(edit self) { @pinged_at = Clock.monotonic() }

// A word of a reply can't begin with a colon, as "::1" does.
fn host_name(address: addr.Addr) -> Text {
  text = "{address.unmapped()}"
  if text.starts_with(":") { "0{text}" } else { text }
}

// The listener calls this whenever a connection ends, unless handle_connection returned normally.
pub fn send_goodbye(socket: net.Conn, reason: listener.EndReason) {
  why = match reason {
    :full => "Server is full"
    :draining => "Server is shutting down"
    :idle => "Timed out"
    :too_long | :stopped(_) | :closed | :aborted => return
  }

  _ = Net.write(socket, Line.farewell(why).with_ending())
}
