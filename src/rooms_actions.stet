// One room, who may do what in it, and what each action does.
part of rooms

const max_messages = 20

// A PRIVMSG or NOTICE that a room accepted.
pub data Message {
  nick: List<u8>,  // its sender's, at the time
  text: List<u8>,
  is_secret: Bool,  // It was said while the room was closed.
}

pub type Room {
  pub readonly name: List<u8>,          // as its first member or its panel spelled it
  pub readonly members: Set<ClientId>,  // in the order that they joined
  pub readonly chairs: Set<ClientId>,
  pub readonly invited: Map<ClientId, ClientId> = Map(),  // each guest, and who last invited them
  pub readonly is_closed: Bool = false,                   // invite-only
  pub readonly topic: List<u8> = [],
  pub readonly is_topic_secret: Bool = false,  // It was set while the room was closed.
  pub readonly is_topic_locked: Bool = false,  // to all but chairs
  pub readonly panel: Frozen<Panel>? = none,   // An ordinary room has none.

  // The latest, oldest first. They're frozen because each action copies the room.
  pub readonly messages: List<Frozen<Message>> = [],
}
  // Its chairs are members, and an ordinary room has one for as long as anyone is in it.
  claim every id in @chairs { @members.has(id) }
  claim @members.is_empty() or not @chairs.is_empty() or @panel is not none

  // A panel room is always closed.
  claim @is_closed or @panel is none

  // No member has a spare invitation, which would undo a kick.
  claim every guest, _ in @invited { not @members.has(guest) }

  // Whoever can come in was invited by someone who chairs the room now.
  claim every _, inviter in @invited { @chairs.has(inviter) }

  // A topic that was set in private is gone once the room is open.
  claim @is_closed or not @is_topic_secret

  // So is all that was said in private.
  claim @is_closed or every message in @messages { not message.is_secret }

  claim @messages.size <= 20

pub type Action =
  | join
  | leave
  | speak(nick: List<u8>, text: List<u8>)
  | invite(ClientId)
  | decline  // gives up the actor's own invitation
  | uninvite(ClientId)
  | kick(ClientId)
  | clear  // puts out all but the chairs and the panel, and ends every invitation
  | set_topic(List<u8>)
  | set_topic_locked(Bool)
  | set_closed(Bool)
  | set_chair(ClientId, Bool)

// The person that an action is done to.
pub fn Action.target(self) -> ClientId? {
  match self {
    :invite(target) | :uninvite(target) | :kick(target) | :set_chair(target, _) => target
    else => none
  }
}

// `witnesses` are those who may be told of an action. `successor` is whoever became chair without
// being appointed, because the last one left or they're drawn to.
pub data Outcome {
  room_name: List<u8>,
  witnesses: List<ClientId>,
  successor: ClientId? = none,
  cleared_members: List<ClientId> = [],  // in the order that they joined
  cleared_guests: List<ClientId> = [],
}

fn Room.new(name: [u8], founder: ClientId) -> Room {
  Room { name, members: Set.of([founder]), chairs: Set.of([founder]) }
}

fn Room.for_panel(panel: Frozen<Panel>) -> Room {
  Room { name: panel.room_name, members: Set(), chairs: Set(), is_closed: true, panel }
}

fn Room.has_ended(self) -> Bool { @members.is_empty() and @panel is none }

fn Room.is_panelist(self, id: ClientId, signed_in: SignedIn) -> Bool {
  @panel is some(panel) and signed_in.get(id) is some(judge) and panel.has(judge)
}

fn Room.is_drawn_chair(self, id: ClientId, signed_in: SignedIn) -> Bool {
  @panel is some(panel) and signed_in.get(id) == panel.chair
}

fn Room.is_visible_to(self, id: ClientId) -> Bool { not @is_closed or @members.has(id) }

// Why `actor` can't do this, or none if they can.
fn Room.objection(self, actor: ClientId, action: Action, signed_in: SignedIn) -> Problem? {
  is_member = @members.has(actor)
  match action {
    :join if @is_panelist(actor, signed_in) => none
    :join => if @is_closed and not @invited.has(actor) { :invite_only } else { none }
    :decline => none
    :speak(_, _) => if is_member { none } else { :cannot_send }
    _ if not is_member => :not_in_room
    :leave => none
    :invite(target) if @members.has(target) => :already_in_room
    :invite(_) if not @is_closed => none
    :set_topic(_) if not @is_topic_locked => none
    _ if not @chairs.has(actor) => :not_chair
    :set_closed(false) | :set_chair(_, _) if @panel is not none => :set_by_draw
    :kick(target) if @is_panelist(target, signed_in) => :set_by_draw
    :invite(_) | :uninvite(_) | :clear | :set_topic(_) | :set_topic_locked(_) | :set_closed(_) =>
      none
    :kick(target) | :set_chair(target, _) if not @members.has(target) => :not_a_member
    :set_chair(target, false) if @chairs.all(chair => chair == target) => :last_chair
    :kick(_) | :set_chair(_, _) => none
  }
}

fn Room.apply(edit self, actor: ClientId, action: Action, signed_in: SignedIn) -> Outcome
    fails Problem {
  proved require not @has_ended()

  // The proofs about all the rooms start from these, which keeps their searches short.
  claim if (old self).objection(actor, action, signed_in) is some(problem) {
    fails problem and identical(self, old self)
  } else {
    succeeds and follows(old self, self, actor, action, signed_in)
  }

  claim if succeeds {
    result.room_name == @name and every id: ClientId {
      result.witnesses.has(id) == ((old @members).has(id) or @members.has(id))
    }
  }

  if @objection(actor, action, signed_in) is some(problem) { fail problem }
  var outcome = Outcome { room_name: @name, witnesses: @members.keys() }
  match action {
    :join => {
      @invited.swap_remove(actor)
      if @members.add(actor) { outcome.witnesses.push(actor) }
      if @is_drawn_chair(actor, signed_in) and @chairs.add(actor) { outcome.successor = actor }
    }
    :leave => outcome.successor = @remove(actor)
    :speak(nick, text) => {
      @messages.push(Frozen.of(Message { nick, text, is_secret: @is_closed }))
      if @messages.size > max_messages { _ = @messages.remove(0) }
    }
    // Any member may suggest an open room, but that mustn't let the guest in once it has closed.
    :invite(target) => if @chairs.has(actor) and not @is_panelist(target, signed_in) {
      @invited[target] = actor
    }
    :decline => @invited.swap_remove(actor)
    :uninvite(target) => @invited.swap_remove(target)
    :kick(target) => outcome.successor = @remove(target)
    :clear => outcome = @clear(signed_in)
    :set_topic(topic) => {
      @topic = topic
      @is_topic_secret = @is_closed
    }
    :set_topic_locked(is_locked) => @is_topic_locked = is_locked
    :set_closed(true) => @is_closed = true
    :set_closed(false) => if @is_closed { @open() }
    :set_chair(target, true) => @chairs.add(target)
    :set_chair(target, false) => {
      @chairs.swap_remove(target)
      withdraw_invitations(edit @invited, target)
    }
  }

  outcome
}

fn Room.clear(edit self, signed_in: SignedIn) -> Outcome {
  witnesses = @members.keys()
  var staying = copy @members
  staying.retain(id => @chairs.has(id) or @is_panelist(id, signed_in))
  cleared_members = witnesses.filter(id => not staying.has(id))
  cleared_guests = @invited.keys()
  @members = staying
  @invited.clear()
  Outcome { room_name: @name, witnesses, cleared_members, cleared_guests }
}

// Nothing of a deliberation outlasts it: neither its invitations, nor its messages, nor a topic
// that was set during it.
fn Room.open(edit self) {
  proved require @panel is none

  @is_closed = false
  @invited.clear()
  @messages.retain(message => not message.is_secret)
  if @is_topic_secret { @topic = [] }
  @is_topic_secret = false
}

// If that leaves an ordinary room with no chair, whoever has been here longest takes over, and is
// returned.
fn Room.remove(edit self, id: ClientId) -> ClientId? {
  @members.retain(member => member != id)
  @chairs.swap_remove(id)
  withdraw_invitations(edit @invited, id)
  if @members.is_empty() or not @chairs.is_empty() or @panel is not none { return none }
  successor = @members.key_at(0)
  @chairs.add(successor)
  successor
}

// A chair's unused invitations end when they stop being one, so they can't leave a friend a way in.
fn withdraw_invitations(edit invited: Map<ClientId, ClientId>, chair: ClientId) {
  invited.retain((_, inviter) => inviter != chair)
}
