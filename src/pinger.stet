// Sends a client each of its PINGs, which find out whether it's still there. A silent client has to
// answer one. A client whose command is held only has to receive it.
import server/listener
import ./wire { server_name }

// A client that's silent for this long is sent a PING, and then has as long again to answer.
pub const ping_after = 90s

// While its command is held, a client is sent a PING this often, and much sooner once it seems to
// have hung up.
const longest_probe_gap = 10s
const shortest_probe_gap = 50ms

pub type Pinger {
  unanswered_since: MonotonicTime? = none,  // when a silent client was sent its PING
  probe_gap: Duration = longest_probe_gap,
  held_since_probe: Duration = 0s,
}

pub fn Pinger.new() -> Pinger { Pinger {} }

pub fn Pinger.awaits_answer(self) -> Bool { @unanswered_since is not none }

// Any line counts as an answer.
pub fn Pinger.note_line(edit self, edit connection: listener.Connection) {
  @unanswered_since = none
  connection.idle_timeout = ping_after
}

pub type Silence = tolerated | too_long

// The listener's timeout counts from the client's last input, but a slow link can delay the PING.
// So the timeout is extended until the client has had all its time to answer.
pub fn Pinger.note_silence(edit self, edit connection: listener.Connection) -> Silence {
  if @unanswered_since is some(sent) {
    time_left = ping_after - (Clock.monotonic() - sent)
    if time_left <= 0s { return :too_long }
    connection.idle_timeout += time_left
  } else {
    ping(edit connection)
    @unanswered_since = Clock.monotonic()
    connection.idle_timeout += ping_after
  }

  :tolerated
}

pub fn Pinger.restart_time_to_answer(edit self) {
  if @awaits_answer() { @unanswered_since = Clock.monotonic() }
}

pub fn Pinger.time_until_probe(self) -> Duration { @probe_gap - @held_since_probe }

// While a command is held, only a write that fails can show that the client has hung up. Its close
// may be stuck behind commands that haven't been read, and one that has closed its sending side may
// still be reading.
pub fn Pinger.note_hold(
  edit self,
  edit connection: listener.Connection,
  time: Duration,
  outcome: listener.WaitResult,
) {
  @held_since_probe += time
  if outcome is not :peer_closed and @held_since_probe < @probe_gap { return }
  ping(edit connection)
  @held_since_probe = 0s
  @probe_gap = if outcome is :peer_closed {
    shortest_probe_gap
  } else {
    min(@probe_gap * 2, longest_probe_gap)
  }
}

fn ping(edit connection: listener.Connection) {
  connection.send("PING :{server_name}\r\n")
  connection.flush()
}
