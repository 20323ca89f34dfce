// The state that all connections share: the chat, and an outbox for each client. A command and the
// queuing of its lines are one change, so each line goes to those who were entitled to it at that
// moment, and everyone sees events in the same order.
part hub_leaving, hub_rules

import shared_state { SharedState, Table, Tx, Visitor }
import tasks
import ./chat { Chat, Post, is_audience }
import ./command { Command }
import ./draw { Draw }
import ./outbox { Outbox, Output }
import ./people { ClientId }
import ./waitlist { Waitlist }

const output_added = tasks.Notify.new()

pub shared port Shared = SharedState<Hub>

// Whom a line can't get dropped, however far behind they are. A stranger, meaning anyone who isn't
// signed in, always spares judges.
type Spared = nobody | judges | everyone

// Why a stranger's command can't be carried out yet: it would reach this judge.
pub data JudgeIsBehind { judge: ClientId }

pub type Hub {
  pub readonly chat: Chat,
  outboxes: Table<ClientId, Outbox> = Table(),
  waitlist: Waitlist = Waitlist(),
}

pub fn Hub.new(started: Moment, draw: Draw = Draw()) -> Hub { Hub { chat: Chat(started, draw) } }

pub fn new(started: Moment, draw: Draw) -> SharedState<Hub> {
  shared_state.new(Hub(started, draw), Hub.visit_tables)
}

fn Hub.visit_tables(edit self, edit visitor: Visitor) {
  @chat.visit_tables(edit visitor)
  @outboxes.visit_with_rows(edit visitor, Outbox.visit_tables)
  @waitlist.visit_tables(edit visitor)
}

// This is woken when there's more to send to the client, or the judge that it waits for catches up.
pub fn output_for(id: ClientId) -> tasks.Notify { output_added.derive(Int(id)) }

pub fn Hub.connect(edit self, host: Str) -> ClientId {
  id = @chat.connect(host)
  @outboxes.put(id, Outbox())
  id
}

// This is safe to repeat.
pub fn Hub.disconnect(edit self, edit tx: Tx, id: ClientId, reason: Str) {
  claim if (old @chat).gave_no_judges_password(id) { @has_same_judges(old self) }

  if not @outboxes.has(id) { return }
  @handle(edit tx, id, :quit(copy reason.bytes)) catch _ { panic("a QUIT never waits") }
  @outboxes.remove(id)
}

// Whom a command reaches is found by carrying it out. So a failure must be let out of the change,
// which undoes that.
pub fn Hub.handle(edit self, edit tx: Tx, sender: ClientId, command: Command) fails JudgeIsBehind {
  // Nothing that's sent without a password disconnects a judge, however far behind they are.
  claim if (old @chat).gave_no_judges_password(sender) { @has_same_judges(old self) }

  @waitlist.remove(sender)
  if @outboxes.at(sender).status is :ending { return }
  var overflowed = List<ClientId>()
  steps = @chat.steps(sender, command)
  spec is_stranger = @chat.gave_no_judges_password(sender)
  prove if is_stranger { not @chat.is_judge(sender) }
  prove if is_stranger {
    every i in 0..steps.size {
      steps[i].sender == sender and (i == 0 or steps[i].command is :quit(_))
    }
  }

  for at, step in steps {
    invariant at > 0 or identical(@chat, old @chat)
    invariant if is_stranger { @has_same_judges(old self) and @has_no_judge(overflowed) }

    overflowed.append(@run(edit tx, step.sender, step.command))
  }

  @drop_overflowed(edit tx, overflowed)
}

pub data EmptyDraw {}

EmptyDraw is Shown {
  fn text(self) -> LogLine { "the draw has no judges" }
}

// This is one change, so no command sees part of the old draw and part of the new.
pub fn Hub.redraw(edit self, edit tx: Tx, draw: Draw) fails EmptyDraw {
  if draw.passwords.is_empty() { fail EmptyDraw {} }
  var overflowed = List<ClientId>()
  for id in @chat.displaced_by(draw) {
    overflowed.append(@quit(edit tx, id, chat.draw_changed, :tell).overflowed)
  }

  // A thief may have let in so many guests that their KICKs alone would drop the panel.
  posts = @chat.redraw(draw)
  overflowed.append(@deliver(edit tx, posts, :judges))
  @drop_overflowed(edit tx, overflowed)
}

// Returns the clients whose outboxes this made overflow.
fn Hub.run(edit self, edit tx: Tx, sender: ClientId, command: Command) -> List<ClientId>
    fails JudgeIsBehind {
  claim every id: ClientId {
    id == sender or is_audience(old @chat, sender, command, id) or @has_same_outbox(old self, id)
  }

  claim if succeeds
      and not (old @chat).is_judge(sender)
      and (command is :quit(_) or (old @chat).gave_no_judges_password(sender)) {
    @has_same_judges(old self) and @has_no_judge(result)
  }

  if command is :quit(reason) { return @quit(edit tx, sender, reason, :tell).overflowed }
  is_stranger = not @chat.is_judge(sender)
  spared = @spared_by(sender)
  posts = @chat.handle(sender, command)
  if is_stranger and @first_behind(posts) is some(judge) { fail JudgeIsBehind { judge } }
  @deliver(edit tx, posts, spared)
}

fn Hub.spared_by(self, sender: ClientId) -> Spared {
  if @chat.is_judge(sender) { :nobody } else { :judges }
}

// Returns the clients whose outboxes this made overflow.
fn Hub.deliver(edit self, edit tx: Tx, posts: [Post], spared: Spared) -> List<ClientId> {
  claim identical(@chat, old @chat)
  claim every id: ClientId { @has_left(id) == (old self).has_left(id) }
  claim every id: ClientId {
    @has_same_outbox(old self, id) or any post in posts { post.to.has(id) }
  }

  claim spared is :nobody or @has_no_judge(result)

  var overflowed = List<ClientId>()
  for post in posts { @deliver_one(edit tx, post, spared, edit overflowed) }
  overflowed
}

fn Hub.deliver_one(
  edit self,
  edit tx: Tx,
  post: Post,
  spared: Spared,
  edit overflowed: List<ClientId>,
) {
  claim every id: ClientId { @has_left(id) == (old self).has_left(id) }
  claim every id: ClientId { post.to.has(id) or @has_same_outbox(old self, id) }
  claim if spared is not :nobody and (old self).has_no_judge(old overflowed) {
    @has_no_judge(overflowed)
  }

  line = Frozen.of(post.line.with_ending())
  for id in post.to {
    edit outbox = @outboxes.at_to_edit(id)
    if outbox.status is not :open { continue }
    if spared is :everyone or (spared is :judges and @chat.is_judge(id)) {
      outbox.add_uncounted(line)
    } else {
      outbox.add_counted(line)
    }

    if outbox.status is :overflowed { overflowed.push(id) }
    tx.wake_all(output_for(id))
  }
}

pub fn Hub.is_judge_behind(self, id: ClientId) -> Bool {
  @chat.is_judge(id) and @outboxes.at(id).is_behind()
}

fn Hub.first_behind(self, posts: [Post]) -> ClientId? {
  for post in posts {
    if post.to.first_where(id => @is_judge_behind(id)) is some(judge) { return judge }
  }

  none
}

// Has `id` woken when the judge catches up. It keeps its place until its command is carried out.
pub fn Hub.wait_for(edit self, id: ClientId, judge: ClientId) { @waitlist.add(id, judge) }

// The first few will put the judge behind again, so those who have waited longest are woken first.
fn Hub.wake_those_waiting_for(self, edit tx: Tx, judge: ClientId) {
  for id in @waitlist.waiting_for(judge) { tx.wake_all(output_for(id)) }
}

pub fn Hub.has_output(self, id: ClientId) -> Bool { not @outboxes.at(id).is_empty() }

pub fn Hub.take_output(edit self, edit tx: Tx, id: ClientId) -> Output {
  if @is_judge_behind(id) { @wake_those_waiting_for(edit tx, id) }
  @outboxes.at_to_edit(id).take_all()
}
