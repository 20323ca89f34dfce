// The state that all connections share: the chat, and an outbox for each client. A command and the
// queuing of its lines are one change, so each line goes to those who were entitled to it at that
// moment, and everyone sees events in the same order.
import shared_state { Queue, SharedState, Table, Tx, Visitor }
import tasks
import ./chat { Chat, Post, is_audience }
import ./command { Command }
import ./draw { Draw }
import ./people { ClientId }
import ./wire { Line }

const max_outbox_size = 1 << 20  // The largest reply, a LIST of every room, is about 840 KB.
const output_added = tasks.Notify.new()

pub shared port Shared = SharedState<Hub>

// With `ending`, the client has left the chat, and the last line in its outbox says why.
type Status = open | overflowed | ending

// What a client has yet to be sent. `size` counts the bytes that were offered and accepted.
type Outbox { lines: Queue<Frozen<List<u8>>> = Queue(), size: Int = 0, status: Status = :open }

fn Outbox.offer(edit self, line: Frozen<List<u8>>) {
  if @size + line.size > max_outbox_size {
    @status = :overflowed
  } else {
    @size += line.size
    @lines.push_back(line)
  }
}

pub type Hub { pub readonly chat: Chat, outboxes: Table<ClientId, Outbox> = Table() }

pub fn Hub.new(started: Moment, draw: Draw = Draw()) -> Hub { Hub { chat: Chat(started, draw) } }

pub fn new(started: Moment, draw: Draw) -> SharedState<Hub> {
  shared_state.new(Hub(started, draw), Hub.visit_tables)
}

fn Hub.visit_tables(edit self, edit visitor: Visitor) {
  @chat.visit_tables(edit visitor)
  @outboxes.visit_with_rows(edit visitor, Outbox.visit_tables)
}

fn Outbox.visit_tables(edit self, edit visitor: Visitor) { @lines.visit(edit visitor) }

// This is woken when there's more to send to the client.
pub fn output_for(id: ClientId) -> tasks.Notify { output_added.derive(Int(id)) }

pub fn Hub.connect(edit self, host: Str) -> ClientId {
  id = @chat.connect(host)
  @outboxes.put(id, Outbox {})
  id
}

// This is safe to repeat.
pub fn Hub.disconnect(edit self, edit tx: Tx, id: ClientId, reason: Str) {
  if not @outboxes.has(id) { return }
  @handle(edit tx, id, :quit(copy reason.bytes))
  @outboxes.remove(id)
}

pub fn Hub.handle(edit self, edit tx: Tx, sender: ClientId, command: Command) {
  // Nothing that's sent without a password disconnects a judge, however far behind they are.
  claim if (old @chat).gave_no_judges_password(sender) { @has_same_judges(old self) }

  if @outboxes.at(sender).status is :ending { return }
  var overflowed = List<ClientId>()
  for step in @chat.steps(sender, command) {
    overflowed.append(@run(edit tx, step.sender, step.command))
  }

  @drop_overflowed(edit tx, overflowed)
}

// This is one change, so no command sees part of the old draw and part of the new.
pub fn Hub.redraw(edit self, edit tx: Tx, draw: Draw) {
  var overflowed = List<ClientId>()
  for id in @chat.displaced_by(draw) { overflowed.append(@run(edit tx, id, :quit("Draw changed"))) }
  for post in @chat.redraw(draw) { @deliver(edit tx, post, edit overflowed) }
  @drop_overflowed(edit tx, overflowed)
}

// Anyone whose outbox overflows is made to quit, so nobody stays on with a gap in what they've
// heard.
fn Hub.drop_overflowed(edit self, edit tx: Tx, take overflowed: List<ClientId>) {
  while overflowed.pop() is some(id) {
    overflowed.append(@run(edit tx, id, :quit("Too far behind")))
  }
}

// Returns the clients whose outboxes this made overflow.
fn Hub.run(edit self, edit tx: Tx, sender: ClientId, command: Command) -> List<ClientId> {
  claim every id: ClientId {
    id == sender or is_audience(old @chat, sender, command, id) or @has_same_outbox(old self, id)
  }

  var overflowed = List<ClientId>()
  if @outboxes.at(sender).status is :ending { return overflowed }
  for post in @chat.handle(sender, command) { @deliver(edit tx, post, edit overflowed) }

  if command is :quit(reason) {
    edit outbox = @outboxes.at_to_edit(sender)
    outbox.lines.push_back(Frozen.of(Line.farewell(reason).with_ending()))
    outbox.status = :ending
    tx.wake_all(output_for(sender))
  }

  overflowed
}

fn Hub.deliver(edit self, edit tx: Tx, post: Post, edit overflowed: List<ClientId>) {
  claim every id: ClientId { post.to.has(id) or @has_same_outbox(old self, id) }

  line = Frozen.of(post.line.with_ending())
  for id in post.to {
    edit outbox = @outboxes.at_to_edit(id)
    if outbox.status is not :open { continue }
    outbox.offer(line)
    if outbox.status is :overflowed { overflowed.push(id) }
    tx.wake_all(output_for(id))
  }
}

spec fn Hub.has_same_judges(self, before: Hub) -> Bool {
  every id: ClientId { @chat.is_judge(id) == before.chat.is_judge(id) }
}

spec fn Hub.has_same_outbox(self, before: Hub, id: ClientId) -> Bool {
  identical(@outboxes.get(id), before.outboxes.get(id))
}

pub fn Hub.has_output(self, id: ClientId) -> Bool { not @outboxes.at(id).lines.is_empty() }

pub data Output { bytes: List<u8>, is_last: Bool }

pub fn Hub.take_output(edit self, id: ClientId) -> Output {
  edit outbox = @outboxes.at_to_edit(id)
  var bytes = List<u8>()
  while outbox.lines.pop_front() is some(line) { bytes.extend(line.value) }
  outbox.size = 0
  Output { bytes, is_last: outbox.status is :ending }
}
