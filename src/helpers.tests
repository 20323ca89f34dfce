// Drives a Hub by lines of text, with no network. Each client has a label, which stays the same
// when its nickname changes.
import shared_state { Tx }
import ./command
import ./draw
import ./hub { Hub }
import ./outbox { Output }
import ./people { ClientId }

pub type Venue {
  pub hub: Hub = Hub(Moment.epoch()),
  pub readonly ids: Map<Text, ClientId> = Map(),  // for those who are connected
  unchecked: Map<Text, List<Text>> = Map(),  // what each has read, and the test hasn't asked for
}

// Registers each of these, with its label as its nickname.
pub fn Venue.new(labels: [Str]) -> Venue {
  var venue = Venue {}
  for label in labels {
    venue.play(["{label}: NICK {label}", "{label}: USER u 0 * :Name {label}"])
  }

  venue
}

pub const sample_draw = """
  panel #r[1] ann bob CY\{
  panel #s di
  judge ann apple-123
  judge bob berry-456
  judge cy[ cherry-789
  judge di damson-000
  """

// Nobody has connected yet.
pub fn Venue.with_draw(file: Str) -> Venue { Venue { hub: Hub(Moment.epoch(), draw.parse(file)) } }

// Ann, Bob, Cy and Di have signed in under the sample draw, and Eve and Tim have registered.
pub fn tournament() -> Venue {
  var venue = Venue.with_draw(sample_draw)
  for (label, nick, password) in [
    ("ann", "ann", "apple-123"),
    ("bob", "bob", "berry-456"),
    ("cy", "cy[", "cherry-789"),
    ("di", "di", "damson-000"),
    ("eve", "eve", none),
    ("tim", "tim", none),
  ] {
    expect venue.register(label, nick, password)[0].starts_with("001 ")
  }

  venue
}

pub const plain_draw = """
  judge ann apple-123
  judge bob berry-456
  judge cy cherry-789
  panel #r ann bob
  panel #s cy
  """

// Under the plain draw and any further lines, Ann and Bob have signed in and joined #r, and Eve and
// Tim have registered.
pub fn panel_in_session(further_lines: Str = "") -> Venue {
  var venue = Venue.with_draw("{plain_draw}\n{further_lines}")
  _ = venue.register("ann", "ann", "apple-123")
  _ = venue.register("bob", "bob", "berry-456")
  for nick in ["eve", "tim"] { _ = venue.register(nick, nick) }
  venue.play(["ann: JOIN #r", "bob: JOIN #r"])
  venue
}

// Returns all that they're told. They send no USER if the connection has closed by then.
pub fn Venue.register(edit self, label: Str, nick: Str, password: Str? = none) -> List<Text> {
  if password is some(given) { expect @send(label, "PASS {given}") == [] }
  lines = @send(label, "NICK {nick}")
  if @ids.has(label) { lines + @send(label, "USER u 0 * :Name") } else { lines }
}

// Sends a line, connecting first if need be. Nobody reads, so its effects wait in the outboxes.
pub fn Venue.write(edit self, label: Str, line: [u8]) {
  if not @ids.has(label) { @ids[label] = @hub.connect("host") }
  var tx = Tx.for_test()
  for each in command.parse(line) { @hub.handle(edit tx, @ids[label], each) }
}

// Ends the connection with no QUIT. The others are told that the reason is "gone".
pub fn Venue.hang_up(edit self, label: Str) {
  var tx = Tx.for_test()
  @hub.disconnect(edit tx, @ids[label], "gone")
  @ids.swap_remove(label)
}

// Empties a client's outbox. After its last line, the label is free for a new connection.
pub fn Venue.take_output(edit self, label: Str) -> Output {
  var tx = Tx.for_test()
  output = @hub.take_output(edit tx, @ids[label])
  if output.is_last { @ids.swap_remove(label) }
  output
}

// Empties a client's outbox, and returns its lines in full.
pub fn Venue.read(edit self, label: Str) -> List<Text> {
  @take_output(label).bytes.utf8_lossy().lines().map(line => copy line)
}

// Sends a line, has everyone read, and returns all that the sender has heard, in shorthand.
pub fn Venue.send(edit self, label: Str, line: [u8]) -> List<Text> {
  @write(label, line)
  @let_everyone_read()
  @heard(label)
}

pub fn Venue.redraw(edit self, file: Str) {
  var tx = Tx.for_test()
  @hub.redraw(edit tx, draw.parse(file))
  @let_everyone_read()
}

fn Venue.let_everyone_read(edit self) {
  for label, id in copy @ids {
    if not @hub.has_output(id) { continue }
    lines = @read(label).map(line => shorthand(line))
    @unchecked.get_or_insert(label, []).append(lines)
  }
}

// Forgets all that anyone has been told so far, whether or not they've read it.
pub fn Venue.forget(edit self) {
  for label, id in copy @ids {
    if @hub.has_output(id) { _ = @take_output(label) }
  }

  @unchecked.clear()
}

// What a client has read since the test last asked, in shorthand.
pub fn Venue.heard(edit self, label: Str) -> List<Text> { @unchecked.swap_remove(label) else [] }

// The code of each reply to this line.
pub fn Venue.codes(edit self, label: Str, line: Str) -> List<Text> {
  _ = @heard(label)
  @send(label, line).map(reply => copy reply[..3])
}

// The list of names in the reply to this line.
pub fn Venue.names(edit self, label: Str, line: Str) -> Text {
  reply_text(@send(label, line), "353")
}

// Sends lines such as "ann: JOIN #a", and forgets what everyone was told.
pub fn Venue.play(edit self, script: [Str]) {
  for step in script {
    (label, line) = step.cut_text(": ")
    _ = @send(label, line else panic("a step begins with a label"))
  }

  @forget()
}

// Forty strangers, called s0 to s39, found 50 rooms each, such as #39-49. That's all 2000.
pub fn Venue.use_up_the_rooms(edit self) {
  for number in 0..40 {
    nick = "s{number}"
    _ = @register(nick, nick)
    for room in 0..50 { expect @send(nick, "JOIN #{number}-{room}").size == 3 }
  }
}

// The text of the reply with this code, or "" if there was none.
pub fn reply_text(lines: [Text], code: Str) -> Text {
  line = lines.first_where(each => each.starts_with(code)) else return ""
  line.cut_text(" :").1 else ""
}

// Leaves out the parts of a line that are always the same.
fn shorthand(line: Str) -> Text { line.trim_prefix(":judge.room ").replace("!u@host", "") }
