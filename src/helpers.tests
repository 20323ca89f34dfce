// Drives a Chat by lines of text, with no network. Each client has a label, which stays the same
// when its nickname changes.
import ./chat { Chat }
import ./command
import ./people { ClientId }

pub type Venue {
  chat: Chat = Chat(Moment.epoch()),
  ids: Map<Text, ClientId> = Map(),
  unread: Map<ClientId, List<Text>> = Map(),
}

// Registers each of these, with its label as its nickname.
pub fn Venue.new(labels: [Str]) -> Venue {
  var venue = Venue {}
  for label in labels {
    venue.play(["{label}: NICK {label}", "{label}: USER u 0 * :Judge {label}"])
  }

  venue
}

// Sends a line, connecting first if need be, and returns all that the sender hasn't read yet.
pub fn Venue.send(edit self, label: Str, line: [u8]) -> List<Text> {
  if not @ids.has(label) { @ids[label] = @chat.connect("host") }
  id = @ids[label]
  for each in command.parse(line) {
    for post in @chat.handle(id, each) {
      for to in post.to {
        @unread.get_or_insert(to, []).push(shorthand(post.line.bytes))
      }
    }

    if each is :quit(_) { @ids.swap_remove(label) }
  }

  @unread.swap_remove(id) else []
}

pub fn Venue.heard(edit self, label: Str) -> List<Text> { @unread.swap_remove(@ids[label]) else [] }

// Sends lines such as "ann: JOIN #a", and forgets what everyone was told.
pub fn Venue.play(edit self, script: [Str]) {
  for step in script {
    (label, line) = step.cut_text(": ")
    _ = @send(label, line else panic("a step begins with a label"))
  }

  @unread.clear()
}

// The text of the reply with this code, or "" if there was none.
pub fn reply_text(lines: [Text], code: Str) -> Text {
  line = lines.first_where(each => each.starts_with(code)) else return ""
  line.cut_text(" :").1 else ""
}

// Leaves out the parts of a line that are always the same.
fn shorthand(line: [u8]) -> Text {
  line.utf8_lossy().trim_prefix(":judge.room ").replace("!u@host", "")
}
