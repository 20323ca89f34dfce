// What one client has yet to be sent, and how much of that it may have.
import shared_state { Queue, Visitor }
import ./wire { Line }

const max_counted_size = 1 << 20  // The largest reply, a LIST of every room, is about 840 KB.

// A judge is behind once this much of their outbox is uncounted. It's small, because the outbox is
// sent before each of the judge's own commands is carried out.
const behind_size = 16 << 10

// With `overflowed`, a line didn't fit, so the client has to be dropped. With `ending`, the client
// has left the chat, and the last line in its outbox says why.
pub type Status = open | overflowed | ending

// The two sizes are in bytes, and share out the lines between them.
pub type Outbox {
  lines: Queue<Frozen<List<u8>>> = Queue(),
  counted_size: Int = 0,    // the lines that can get the client dropped
  uncounted_size: Int = 0,  // those that can't
  pub readonly status: Status = :open,
}

pub fn Outbox.new() -> Outbox { Outbox {} }

pub fn Outbox.visit_tables(edit self, edit visitor: Visitor) { @lines.visit(edit visitor) }

pub fn Outbox.is_empty(self) -> Bool { @lines.is_empty() }

pub fn Outbox.is_behind(self) -> Bool { @uncounted_size >= behind_size }

// If the line doesn't fit, the outbox overflows.
pub fn Outbox.add_counted(edit self, line: Frozen<List<u8>>) {
  if @counted_size + line.size > max_counted_size {
    @status = :overflowed
  } else {
    @counted_size += line.size
    @lines.push_back(line)
  }
}

// This needs no limit. Once a client is behind, such lines only tell them of people leaving their
// rooms, and whoever joins those rooms either has to wait or is counted.
pub fn Outbox.add_uncounted(edit self, line: Frozen<List<u8>>) {
  @uncounted_size += line.size
  @lines.push_back(line)
}

// There's always room for the farewell.
pub fn Outbox.end(edit self, reason: [u8]) {
  @lines.push_back(Frozen.of(Line.farewell(reason).with_ending()))
  @status = :ending
}

pub data Output { bytes: List<u8>, is_last: Bool }

pub fn Outbox.take_all(edit self) -> Output {
  var bytes = List<u8>()
  while @lines.pop_front() is some(line) { bytes.extend(line.value) }
  (@counted_size, @uncounted_size) = (0, 0)
  Output { bytes, is_last: @status is :ending }
}
