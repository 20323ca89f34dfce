// Handles one connection: it passes the client's commands to the hub, and sends its outbox. Only
// this task writes to the socket, so nobody else waits for this client, unless it's a judge whom
// strangers have put behind.
import addr
import net
import rate_limit { Bucket, BucketLimit }
import shared_state
import tasks
import server/listener
import ./command { Command }
import ./hub { Shared }
import ./line_reader { LineReader }
import ./people { ClientId }
import ./pinger { Pinger, ping_after }
import ./wire { Line }

// A client that sends commands faster than this is slowed down, and loses none of them. Otherwise
// one flood could fill the outboxes of a whole room.
const pace = BucketLimit { n: 20, per: 1s, burst: 200 }

// A held command is tried again this often, as it may no longer reach the judge who's behind.
const retry_after = 1s

pub const options: listener.Options = listener.Options {
  max_connections: 1000,
  idle_timeout: ping_after,
  shutdown_timeout: 4s,
  // The largest change clears a room of 1000, and then drops them one by one as too far behind.
  // That queues a million lines, which takes about 110 MB.
  limits: tasks.Limits { cpu: :per_slice(10s), memory: 256 << 20 },
  files_per_connection: 0,
  memory_per_connection: 2 << 20,  // a full outbox, and the one before it that's being sent
}

// However the connection ends, even in a panic, its Seat is dropped, and the client leaves the
// chat.
unique type Seat { id: ClientId } cleanup disconnect(id, "Connection closed")

fn disconnect(id: ClientId, reason: Str) {
  shared_state.change(Shared, (state, tx) => state.disconnect(edit tx, id, reason))
}

// A stranger's command that can't be carried out until this judge catches up.
type HeldCommand { command: Command, judge: ClientId, retry_at: MonotonicTime }

type Session {
  id: ClientId,
  allowance: Bucket,
  held: HeldCommand? = none,
  pending: Deque<Command> = Deque(),  // the rest of the last line's commands
  reader: LineReader = LineReader(),
  pinger: Pinger = Pinger(),
}

pub fn handle_connection(edit connection: listener.Connection) {
  host = host_name(connection.address() else fail listener.EndReason.closed)
  seat = Seat { id: shared_state.change(Shared, (state, _) => state.connect(host)) }
  var session = Session { id: seat.id, allowance: Bucket.full(pace, Clock.monotonic()) }
  while session.send_output(edit connection) {
    connection.mark_idle()
    session.advance(edit connection)
  }
}

// Returns false once the client has been sent its last line.
fn Session.send_output(edit self, edit connection: listener.Connection) -> Bool {
  // A judge who's still taking in a flood may not have come to the PING yet.
  is_ping_delayed = @pinger.awaits_answer() and is_judge_behind(@id)
  output = shared_state.change(Shared, (state, tx) => state.take_output(edit tx, @id))
  connection.send(output.bytes)
  if is_ping_delayed { @pinger.restart_time_to_answer() }
  not output.is_last
}

// Takes one step with the client's commands. A wait for a line or a judge ends early if there's
// something to send, so that the client keeps hearing.
fn Session.advance(edit self, edit connection: listener.Connection) {
  if @held.take() is some(held) {
    @wait_for_judge(edit connection, held)
    @held = if held.is_due() { attempt(@id, held.command) } else { held }
  } else if @pending.pop_front() is some(next) {
    @wait_for_turn(edit connection)
    @held = attempt(@id, next)
  } else {
    for each in @read_commands(edit connection) { @pending.push_back(each) }
  }
}

fn Session.read_commands(edit self, edit connection: listener.Connection) -> List<Command> {
  id = @id
  received = @reader.next_commands(
    edit connection,
    hub.output_for(id),
    () => shared_state.read(Shared, state => state.has_output(id)),
  ) catch :idle {
    return match @pinger.note_silence(edit connection) {
      :tolerated => []
      :too_long => [:quit("Ping timeout")]
    }
  }

  commands = received else return []
  @pinger.note_line(edit connection)
  commands
}

// Even in a burst, other connections run between any two commands. One line can hold a hundred, and
// if they ran together, a few such lines would overflow an outbox before its owner could empty it.
fn Session.wait_for_turn(edit self, edit connection: listener.Connection) {
  if tasks.sleep(0s) is not :woke { fail listener.EndReason.draining }
  while @allowance.try_take(pace, Clock.monotonic()) is :wait(delay) {
    connection.flush()
    if tasks.sleep(delay) is not :woke { fail listener.EndReason.draining }
  }
}

// Returns none if the command was carried out.
fn attempt(id: ClientId, next: Command) -> HeldCommand? {
  shared_state.change(Shared, (state, tx) => state.handle(edit tx, id, next)) catch behind {
    shared_state.change(Shared, (state, _) => state.wait_for(id, behind.judge))
    retry_at = Clock.monotonic() + retry_after
    return HeldCommand { command: next, judge: behind.judge, retry_at }
  }

  none
}

fn Session.wait_for_judge(edit self, edit connection: listener.Connection, held: HeldCommand) {
  connection.flush()
  began = Clock.monotonic()
  outcome = connection.wait_for(
    hub.output_for(@id),
    min(held.retry_at - began, @pinger.time_until_probe()),
    () => shared_state.read(
      Shared,
      state => state.has_output(@id) or not state.is_judge_behind(held.judge),
    ),
  )
  if listener.is_draining() { fail listener.EndReason.draining }
  @pinger.note_hold(edit connection, Clock.monotonic() - began, outcome)
}

fn HeldCommand.is_due(self) -> Bool {
  Clock.monotonic() >= @retry_at or not is_judge_behind(@judge)
}

fn is_judge_behind(id: ClientId) -> Bool {
  shared_state.read(Shared, state => state.is_judge_behind(id))
}

// A word of a reply can't begin with a colon, as "::1" does.
fn host_name(address: addr.Addr) -> Text {
  text = "{address.unmapped()}"
  if text.starts_with(":") { "0{text}" } else { text }
}

// The listener calls this whenever a connection ends, unless handle_connection returned normally.
pub fn send_goodbye(socket: net.Conn, reason: listener.EndReason) {
  why = match reason {
    :full => "Server is full"
    :draining => "Server is shutting down"
    :idle => "Timed out"
    :too_long | :stopped(_) | :closed | :aborted => return
  }

  _ = Net.write(socket, Line.farewell(why).with_ending())
}
