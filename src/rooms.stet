// The rooms, and who may do what in them. `Rooms.apply` is the only way to act in a room. People
// are known here only by their ids and by which judge they've signed in as, so a nickname never
// gives anyone a right.
part rooms_lemmas

import shared_state { Table, Visitor }
import ./draw { Draw, Panel, is_same_panel }
import ./names { Folded, fold }
import ./password { Password }
import ./people { ClientId, SignedIn }
import ./refusal { Problem }

pub const max_rooms = 2000  // This leaves out the panel rooms.
pub const max_rooms_each = 50
const max_messages = 20

// A PRIVMSG or NOTICE that a room accepted.
pub data Message {
  nick: List<u8>,  // its sender's, at the time
  text: List<u8>,
  is_secret: Bool,  // It was said while the room was closed.
}

pub type Room {
  pub readonly name: List<u8>,          // as its first member or its panel spelled it
  pub readonly members: Set<ClientId>,  // in the order that they joined
  pub readonly chairs: Set<ClientId>,
  pub readonly invited: Map<ClientId, ClientId> = Map(),  // each guest, and who last invited them
  pub readonly is_closed: Bool = false,                   // invite-only
  pub readonly topic: List<u8> = [],
  pub readonly is_topic_secret: Bool = false,  // It was set while the room was closed.
  pub readonly is_topic_locked: Bool = false,  // to all but chairs
  pub readonly panel: Frozen<Panel>? = none,   // An ordinary room has none.

  // The latest, oldest first. They're frozen because each action copies the room.
  pub readonly messages: List<Frozen<Message>> = [],
}
  // Its chairs are members, and an ordinary room has one for as long as anyone is in it.
  claim every id in @chairs { @members.has(id) }
  claim @members.is_empty() or not @chairs.is_empty() or @panel is not none

  // A panel room is always closed.
  claim @is_closed or @panel is none

  // No member has a spare invitation, which would undo a kick.
  claim every guest, _ in @invited { not @members.has(guest) }

  // Whoever can come in was invited by someone who chairs the room now.
  claim every _, inviter in @invited { @chairs.has(inviter) }

  // A topic that was set in private is gone once the room is open.
  claim @is_closed or not @is_topic_secret

  // So is all that was said in private.
  claim @is_closed or every message in @messages { not message.is_secret }

  claim @messages.size <= 20

pub type Action =
  | join
  | leave
  | speak(nick: List<u8>, text: List<u8>)
  | invite(ClientId)
  | decline  // gives up the actor's own invitation
  | uninvite(ClientId)
  | kick(ClientId)
  | clear  // puts out all but the chairs and the panel, and ends every invitation
  | set_topic(List<u8>)
  | set_topic_locked(Bool)
  | set_closed(Bool)
  | set_chair(ClientId, Bool)

// The person that an action is done to.
pub fn Action.target(self) -> ClientId? {
  match self {
    :invite(target) | :uninvite(target) | :kick(target) | :set_chair(target, _) => target
    else => none
  }
}

// `witnesses` are those who may be told of an action. `successor` is whoever became chair without
// being appointed, because the last one left or they're drawn to.
pub data Outcome {
  room_name: List<u8>,
  witnesses: List<ClientId>,
  successor: ClientId? = none,
  cleared_members: List<ClientId> = [],  // in the order that they joined
  cleared_guests: List<ClientId> = [],
}

fn Room.new(name: [u8], founder: ClientId) -> Room {
  Room { name, members: Set.of([founder]), chairs: Set.of([founder]) }
}

fn Room.for_panel(panel: Frozen<Panel>) -> Room {
  Room { name: panel.room_name, members: Set(), chairs: Set(), is_closed: true, panel }
}

fn Room.has_ended(self) -> Bool { @members.is_empty() and @panel is none }

fn Room.is_panelist(self, id: ClientId, signed_in: SignedIn) -> Bool {
  @panel is some(panel) and signed_in.get(id) is some(judge) and panel.has(judge)
}

fn Room.is_drawn_chair(self, id: ClientId, signed_in: SignedIn) -> Bool {
  @panel is some(panel) and signed_in.get(id) == panel.chair
}

fn Room.is_visible_to(self, id: ClientId) -> Bool { not @is_closed or @members.has(id) }

// Why `actor` can't do this, or none if they can.
fn Room.objection(self, actor: ClientId, action: Action, signed_in: SignedIn) -> Problem? {
  is_member = @members.has(actor)
  match action {
    :join if @is_panelist(actor, signed_in) => none
    :join => if @is_closed and not @invited.has(actor) { :invite_only } else { none }
    :decline => none
    :speak(_, _) => if is_member { none } else { :cannot_send }
    _ if not is_member => :not_in_room
    :leave => none
    :invite(target) if @members.has(target) => :already_in_room
    :invite(_) if not @is_closed => none
    :set_topic(_) if not @is_topic_locked => none
    _ if not @chairs.has(actor) => :not_chair
    :set_closed(false) | :set_chair(_, _) if @panel is not none => :set_by_draw
    :kick(target) if @is_panelist(target, signed_in) => :set_by_draw
    :invite(_) | :uninvite(_) | :clear | :set_topic(_) | :set_topic_locked(_) | :set_closed(_) =>
      none
    :kick(target) | :set_chair(target, _) if not @members.has(target) => :not_a_member
    :set_chair(target, false) if @chairs.all(chair => chair == target) => :last_chair
    :kick(_) | :set_chair(_, _) => none
  }
}

fn Room.apply(edit self, actor: ClientId, action: Action, signed_in: SignedIn) -> Outcome
    fails Problem {
  proved require not @has_ended()

  // The proofs about all the rooms start from these, which keeps their searches short.
  claim if (old self).objection(actor, action, signed_in) is some(problem) {
    fails problem and identical(self, old self)
  } else {
    succeeds and follows(old self, self, actor, action, signed_in)
  }

  claim if succeeds {
    result.room_name == @name and every id: ClientId {
      result.witnesses.has(id) == ((old @members).has(id) or @members.has(id))
    }
  }

  if @objection(actor, action, signed_in) is some(problem) { fail problem }
  var outcome = Outcome { room_name: @name, witnesses: @members.keys() }
  match action {
    :join => {
      @invited.swap_remove(actor)
      if @members.add(actor) { outcome.witnesses.push(actor) }
      if @is_drawn_chair(actor, signed_in) and @chairs.add(actor) { outcome.successor = actor }
    }
    :leave => outcome.successor = @remove(actor)
    :speak(nick, text) => {
      @messages.push(Frozen.of(Message { nick, text, is_secret: @is_closed }))
      if @messages.size > max_messages { _ = @messages.remove(0) }
    }
    // Any member may suggest an open room, but that mustn't let the guest in once it has closed.
    :invite(target) => if @chairs.has(actor) and not @is_panelist(target, signed_in) {
      @invited[target] = actor
    }
    :decline => @invited.swap_remove(actor)
    :uninvite(target) => @invited.swap_remove(target)
    :kick(target) => outcome.successor = @remove(target)
    :clear => outcome = @clear(signed_in)
    :set_topic(topic) => {
      @topic = topic
      @is_topic_secret = @is_closed
    }
    :set_topic_locked(is_locked) => @is_topic_locked = is_locked
    :set_closed(true) => @is_closed = true
    :set_closed(false) => if @is_closed { @open() }
    :set_chair(target, true) => @chairs.add(target)
    :set_chair(target, false) => {
      @chairs.swap_remove(target)
      withdraw_invitations(edit @invited, target)
    }
  }

  outcome
}

fn Room.clear(edit self, signed_in: SignedIn) -> Outcome {
  witnesses = @members.keys()
  var staying = copy @members
  staying.retain(id => @chairs.has(id) or @is_panelist(id, signed_in))
  cleared_members = witnesses.filter(id => not staying.has(id))
  cleared_guests = @invited.keys()
  @members = staying
  @invited.clear()
  Outcome { room_name: @name, witnesses, cleared_members, cleared_guests }
}

// Nothing of a deliberation outlasts it: neither its invitations, nor its messages, nor a topic
// that was set during it.
fn Room.open(edit self) {
  proved require @panel is none

  @is_closed = false
  @invited.clear()
  @messages.retain(message => not message.is_secret)
  if @is_topic_secret { @topic = [] }
  @is_topic_secret = false
}

// If that leaves an ordinary room with no chair, whoever has been here longest takes over, and is
// returned.
fn Room.remove(edit self, id: ClientId) -> ClientId? {
  @members.retain(member => member != id)
  @chairs.swap_remove(id)
  withdraw_invitations(edit @invited, id)
  if @members.is_empty() or not @chairs.is_empty() or @panel is not none { return none }
  successor = @members.key_at(0)
  @chairs.add(successor)
  successor
}

// A chair's unused invitations end when they stop being one, so they can't leave a friend a way in.
fn withdraw_invitations(edit invited: Map<ClientId, ClientId>, chair: ClientId) {
  invited.retain((_, inviter) => inviter != chair)
}

pub type Rooms { by_name: Table<Folded, Room> = Table() }
  claim every key: Folded {
    if @by_name.get(key) is some(room) { not room.has_ended() and fold(room.name) == key }
  }

pub spec fn Rooms.exists(self, key: Folded) -> Bool { @by_name.has(key) }

// These are all false of a room that doesn't exist.
pub spec fn Rooms.is_closed(self, key: Folded) -> Bool {
  @by_name.get(key) is some(room) and room.is_closed
}

pub spec fn Rooms.is_member(self, key: Folded, id: ClientId) -> Bool {
  @by_name.get(key) is some(room) and room.members.has(id)
}

pub spec fn Rooms.is_chair(self, key: Folded, id: ClientId) -> Bool {
  @by_name.get(key) is some(room) and room.chairs.has(id)
}

pub spec fn Rooms.is_guest(self, key: Folded, id: ClientId) -> Bool {
  @by_name.get(key) is some(room) and room.invited.has(id)
}

pub spec fn Rooms.is_panelist(self, key: Folded, id: ClientId, signed_in: SignedIn) -> Bool {
  @panel(key) is some(panel)
    and signed_in.get(id) is some(judge)
    and (judge == panel.chair or panel.others.has(judge))
}

pub spec fn Rooms.is_drawn_chair(self, key: Folded, id: ClientId, signed_in: SignedIn) -> Bool {
  @panel(key) is some(panel) and signed_in.get(id) == panel.chair
}

pub spec fn Rooms.panel(self, key: Folded) -> Frozen<Panel>? {
  if @by_name.get(key) is some(room) { room.panel } else { none }
}

pub spec fn Rooms.inviter(self, key: Folded, guest: ClientId) -> ClientId? {
  if @by_name.get(key) is some(room) { room.invited.get(guest) } else { none }
}

spec fn Rooms.is_a_chairs_guest(self, key: Folded, id: ClientId) -> Bool {
  @inviter(key, id) is some(inviter) and @is_chair(key, inviter)
}

// The topic that anyone can read, or will be able to once the room is open.
pub spec fn Rooms.public_topic(self, key: Folded) -> List<u8> {
  if @by_name.get(key) is some(room) and not (room.is_closed and room.is_topic_secret) {
    room.topic
  } else {
    []
  }
}

pub spec fn Rooms.messages(self, key: Folded) -> List<Frozen<Message>> {
  if @by_name.get(key) is some(room) { room.messages } else { [] }
}

pub spec fn Rooms.shuts_out(self, key: Folded, id: ClientId) -> Bool {
  @is_closed(key) and not @is_member(key, id)
}

pub spec fn Rooms.share_a_room(self, a: ClientId, b: ClientId) -> Bool {
  any key: Folded { @is_member(key, a) and @is_member(key, b) }
}

// People only come into a room by themselves, and into a closed one only as its panelists or a
// chair's guests.
pub spec fn nobody_intruded(
  before: Rooms,
  after: Rooms,
  actor: ClientId,
  signed_in: SignedIn,
) -> Bool {
  every key: Folded {
    every id: ClientId {
      if after.is_member(key, id) and not before.is_member(key, id) {
        id == actor
          and (before.is_a_chairs_guest(key, id)
            or before.is_panelist(key, id, signed_in)
            or not before.is_closed(key))
      }
    }
  }
}

// In a room that `actor` doesn't chair, they can't open or close it, give anyone an invitation, or
// change anyone else's standing. They only become its chair by founding it, or by the draw.
pub spec fn only_chairs_ruled(
  before: Rooms,
  after: Rooms,
  actor: ClientId,
  signed_in: SignedIn,
) -> Bool {
  every key: Folded {
    if not before.is_chair(key, actor) {
      after.is_closed(key) == before.is_closed(key)
        and (before.is_guest(key, actor) or not after.is_guest(key, actor))
        and (not after.is_chair(key, actor)
          or not before.exists(key)
          or before.is_drawn_chair(key, actor, signed_in))
        and every id: ClientId { id == actor or has_same_standing(before, after, key, id) }
    }
  }
}

spec fn has_same_standing(before: Rooms, after: Rooms, key: Folded, id: ClientId) -> Bool {
  after.is_member(key, id) == before.is_member(key, id)
    and after.is_chair(key, id) == before.is_chair(key, id)
    and after.inviter(key, id) == before.inviter(key, id)
}

// All that has happened is that `actor` has left some rooms, or given up some invitations.
pub spec fn only_withdrew(before: Rooms, after: Rooms, actor: ClientId) -> Bool {
  every key: Folded {
    (before.exists(key) or not after.exists(key))
      and identical(after.panel(key), before.panel(key))
      and after.is_closed(key) == (before.is_closed(key) and after.exists(key))
      and (after.public_topic(key) == before.public_topic(key) or not after.exists(key))
      and (identical(after.messages(key), before.messages(key)) or not after.exists(key))
      and (before.is_member(key, actor) or not after.is_member(key, actor))
      and (after.inviter(key, actor) == before.inviter(key, actor)
        or not after.is_guest(key, actor))
      and after.is_chair(key, actor)
        == (before.is_chair(key, actor) and after.is_member(key, actor))
      and every id: ClientId { id == actor or stayed_behind(before, after, key, actor, id) }
  }
}

spec fn stayed_behind(
  before: Rooms,
  after: Rooms,
  key: Folded,
  actor: ClientId,
  id: ClientId,
) -> Bool {
  after.is_member(key, id) == before.is_member(key, id)
    and after.inviter(key, id)
      == if lost_their_chair(before, after, key, id) { none } else { before.inviter(key, id) }
    and (after.is_chair(key, id) == before.is_chair(key, id)
      or (after.is_chair(key, id)
        and not after.is_member(key, actor)
        and every chair: ClientId { before.is_chair(key, chair) == (chair == actor) }))
}

// Whether the chair who invited `guest` no longer chairs the room.
pub spec fn lost_their_chair(before: Rooms, after: Rooms, key: Folded, guest: ClientId) -> Bool {
  before.inviter(key, guest) is some(inviter) and not after.is_chair(key, inviter)
}

// These differ only inside closed rooms that `id` isn't in. There, anything may differ but whether
// `id` is invited or on the panel.
pub spec fn look_alike(a: Rooms, b: Rooms, id: ClientId, signed_in: SignedIn) -> Bool {
  every key: Folded {
    identical(a.by_name.get(key), b.by_name.get(key))
      or (a.shuts_out(key, id)
        and b.shuts_out(key, id)
        and a.is_guest(key, id) == b.is_guest(key, id)
        and a.is_panelist(key, id, signed_in) == b.is_panelist(key, id, signed_in))
  }
}

// A room starts afresh unless it's ordinary and isn't drawn, or its chair and its other panelists
// are the same. Then it stays just as it was, but is cleared if its chair has a new password.
pub spec fn follows_draw(
  before: Rooms,
  after: Rooms,
  old_passwords: Map<Folded, Password>,
  draw: Draw,
  signed_in: SignedIn,
) -> Bool {
  every key: Folded {
    if not before.has_drawn_panel(key, draw) {
      after.is_fresh(key, draw)
    } else if before.has_new_chair_password(key, old_passwords, draw) {
      was_cleared(before, after, key, signed_in)
    } else {
      identical(after.by_name.get(key), before.by_name.get(key))
    }
  }
}

// It has lost its invitations and those who are neither chairs nor panelists, and nothing else.
spec fn was_cleared(before: Rooms, after: Rooms, key: Folded, signed_in: SignedIn) -> Bool {
  before.by_name.get(key) is some(earlier)
    and after.by_name.get(key) is some(room)
    and room.name == earlier.name
    and identical(room.panel, earlier.panel)
    and identical(room.chairs, earlier.chairs)
    and identical(room.messages, earlier.messages)
    and room.topic == earlier.topic
    and room.is_topic_locked == earlier.is_topic_locked
    and room.invited.is_empty()
    and room.members.size <= earlier.members.size
    and every id: ClientId {
      room.members.has(id)
        == (earlier.members.has(id)
          and (earlier.chairs.has(id) or before.is_panelist(key, id, signed_in)))
    }
}

spec fn Rooms.has_drawn_panel(self, key: Folded, draw: Draw) -> Bool {
  if draw.panels.get(key) is some(drawn) {
    @panel(key) is some(panel) and panel.chair == drawn.chair and panel.others == drawn.others
  } else {
    @panel(key) is none
  }
}

pub spec fn Rooms.has_new_chair_password(
  self,
  key: Folded,
  old_passwords: Map<Folded, Password>,
  draw: Draw,
) -> Bool {
  @panel(key) is some(panel) and draw.passwords.get(panel.chair) != old_passwords.get(panel.chair)
}

// If it's drawn, the room has that panel and nothing else. If not, there's no such room.
pub spec fn Rooms.is_fresh(self, key: Folded, draw: Draw) -> Bool {
  if @by_name.get(key) is some(room) {
    room.panel is not none
      and identical(room.panel, draw.panels.get(key))
      and room.members.is_empty()
      and room.invited.is_empty()
      and room.topic.is_empty()
      and room.messages.is_empty()
      and not room.is_topic_locked
  } else {
    not draw.panels.has(key)
  }
}

pub fn Rooms.new(draw: Draw) -> Rooms {
  claim every key: Folded { result.is_fresh(key, draw) }

  var rooms = Rooms {}
  _ = rooms.redraw(draw)
  rooms
}

pub fn Rooms.visit_tables(edit self, edit visitor: Visitor) { @by_name.visit(edit visitor) }

// An ordinary room begins when someone joins it, and ends when its last member leaves.
pub fn Rooms.apply(
  edit self,
  name: [u8],
  actor: ClientId,
  action: Action,
  signed_in: SignedIn,
) -> Outcome fails Problem {
  claim nobody_intruded(old self, self, actor, signed_in)
  claim only_chairs_ruled(old self, self, actor, signed_in)
  claim every other: Folded {
    other == fold(name) or identical(@by_name.get(other), (old @by_name).get(other))
  }

  claim identical(@panel(fold(name)), (old self).panel(fold(name)))

  // In a panel room, someone's coming in is all that decides whether they chair it.
  claim every id: ClientId {
    if @panel(fold(name)) is not none and @is_member(fold(name), id) {
      @is_chair(fold(name), id)
        == ((old self).is_chair(fold(name), id)
          or (id == actor
            and action is :join
            and succeeds
            and @is_drawn_chair(fold(name), id, signed_in)))
    }
  }

  claim if fails { identical(self, old self) }
  claim if action is :leave | :decline { only_withdrew(old self, self, actor) }
  claim if action is :leave {
    succeeds == (old self).is_member(fold(name), actor) and not @is_member(fold(name), actor)
  }

  claim if action is :decline { not @is_guest(fold(name), actor) }

  // The reason that an outsider is given says nothing of who or what is inside.
  claim if (old self).shuts_out(fold(name), actor) {
    match action {
      :join if (old self).joined_by(actor).size >= max_rooms_each => fails :too_many_rooms
      :join if (old self).is_panelist(fold(name), actor, signed_in) => succeeds
      :join => (old self).is_guest(fold(name), actor) or fails :invite_only
      :decline => succeeds
      :speak(_, _) => fails :cannot_send
      else => fails :not_in_room
    }
  }

  // Only `:set_closed` opens or closes a room, and in an ordinary room a chair's always does.
  claim if action is :set_closed(wanted)
      and (old self).is_chair(fold(name), actor)
      and (old self).panel(fold(name)) is none {
    succeeds and @is_closed(fold(name)) == wanted
  } else if @exists(fold(name)) {
    @is_closed(fold(name)) == (old self).is_closed(fold(name))
  }

  // Only a topic that's set in an open room becomes public.
  claim @public_topic(fold(name)) == (old self).public_topic(fold(name))
    or @public_topic(fold(name)).is_empty()
    or (action is :set_topic(topic)
      and not (old self).is_closed(fold(name))
      and @public_topic(fold(name)) == topic)

  claim if succeeds and @exists(fold(name)) {
    follows_in_messages(
      (old self).messages(fold(name)),
      @messages(fold(name)),
      action,
      (old self).is_closed(fold(name)),
    )
  }

  claim if succeeds { fold(result.room_name) == fold(name) }

  // Only those who are in the room, or were until now, are told.
  claim if succeeds {
    every id in result.witnesses {
      (old self).is_member(fold(name), id) or @is_member(fold(name), id)
    }
  }

  // A chair's invitation is recorded, and its guest is never turned away as uninvited.
  claim if succeeds and action is :invite(guest) and (old self).is_chair(fold(name), actor) {
    @inviter(fold(name), guest) == actor or @is_panelist(fold(name), guest, signed_in)
  }

  claim every id: ClientId {
    if @is_guest(fold(name), id)
        and @inviter(fold(name), id) != (old self).inviter(fold(name), id) {
      action == :invite(id) and @inviter(fold(name), id) == actor
    }
  }

  claim if action is :join and (old self).is_guest(fold(name), actor) {
    fails :too_many_rooms or (succeeds and @is_member(fold(name), actor))
  }

  claim if succeeds and action is :kick(target) {
    not @is_member(fold(name), target) and not @is_guest(fold(name), target)
  }

  // Kicking a member is as if they had left.
  claim if succeeds and action is :kick(target) {
    (old self).is_chair(fold(name), actor) and only_withdrew(old self, self, target)
  }

  key = fold(name)
  if action is :join and @joined_by(actor).size >= max_rooms_each { fail Problem.too_many_rooms }
  if action is :join and not @by_name.has(key) { return @found(name, actor) }
  var room = copy @by_name.get(key) else fail Problem.no_such_room
  outcome = room.apply(actor, action, signed_in)
  if room.has_ended() { @by_name.remove(key) } else { @by_name.put(key, room) }
  outcome
}

fn Rooms.found(edit self, name: [u8], founder: ClientId) -> Outcome fails Problem {
  if not names.is_room_name(name) { fail Problem.no_such_room }
  if @by_name.count((_, room) => room.panel is none) >= max_rooms { fail Problem.server_full }
  @by_name.put(fold(name), Room(name, founder))
  Outcome { room_name: name, witnesses: [founder] }
}

// The rooms that a new draw ended, as they were, and the panels that are new or changed.
pub data Redrawn { ended: List<Room>, begun: List<Frozen<Panel>> }

// A room whose panel is new, changed or gone ends, and each panel with no room gets an empty one.
pub fn Rooms.redraw(edit self, draw: Draw) -> Redrawn {
  claim every key: Folded {
    if (old self).has_drawn_panel(key, draw) {
      identical(@by_name.get(key), (old @by_name).get(key))
    } else {
      @is_fresh(key, draw)
    }
  }

  ended = @end_outdated(draw)
  Redrawn { ended, begun: @begin_missing(draw) }
}

fn Rooms.end_outdated(edit self, draw: Draw) -> List<Room> {
  claim every key: Folded {
    if (old self).has_drawn_panel(key, draw) {
      identical(@by_name.get(key), (old @by_name).get(key))
    } else {
      not @exists(key)
    }
  }

  outdated = @names_where(room => not is_same_panel(room.panel, draw.panels.get(fold(room.name))))
  prove every name in outdated { not @has_drawn_panel(fold(name), draw) }
  prove every key: Folded {
    if @exists(key) and not @has_drawn_panel(key, draw) { outdated.has(key.bytes) }
  }

  ended = outdated.map(name => copy @by_name.at(fold(name)))
  for at, name in outdated {
    invariant every key: Folded {
      if outdated[..at].has(key.bytes) {
        not @exists(key)
      } else {
        identical(@by_name.get(key), (old @by_name).get(key))
      }
    }

    @by_name.remove(fold(name))
  }

  ended
}

fn Rooms.begin_missing(edit self, draw: Draw) -> List<Frozen<Panel>> {
  claim every key: Folded {
    if (old self).exists(key) {
      identical(@by_name.get(key), (old @by_name).get(key))
    } else {
      @is_fresh(key, draw)
    }
  }

  var begun = List<Frozen<Panel>>()
  for room, panel in draw.panels {
    invariant every key: Folded {
      if (old self).exists(key) or _rest.has(key) {
        identical(@by_name.get(key), (old @by_name).get(key))
      } else {
        @is_fresh(key, draw)
      }
    }

    if @by_name.has(room) { continue }
    @by_name.put(room, Room.for_panel(panel))
    begun.push(panel)
  }

  begun
}

// Clears each room whose chair has a new password, since its guests may have come by the old one.
pub fn Rooms.clear_for_new_passwords(
  edit self,
  old_passwords: Map<Folded, Password>,
  draw: Draw,
  signed_in: SignedIn,
) -> List<Outcome> {
  claim every key: Folded {
    if (old self).has_new_chair_password(key, old_passwords, draw) {
      was_cleared(old self, self, key, signed_in)
    } else {
      identical(@by_name.get(key), (old @by_name).get(key))
    }
  }

  exposed = @names_where(room => {
    room.panel is some(panel) and draw.passwords.get(panel.chair) != old_passwords.get(panel.chair)
  })

  prove every name in exposed { @has_new_chair_password(fold(name), old_passwords, draw) }
  prove every key: Folded {
    if @has_new_chair_password(key, old_passwords, draw) { exposed.has(key.bytes) }
  }

  var outcomes = List<Outcome>()
  for at, name in exposed {
    invariant every key: Folded {
      if exposed[..at].has(key.bytes) {
        was_cleared(old self, self, key, signed_in)
      } else {
        identical(@by_name.get(key), (old @by_name).get(key))
      }
    }

    var room = copy @by_name.at(fold(name))
    outcomes.push(room.clear(signed_in))
    @by_name.put(fold(name), room)
  }

  outcomes
}

// The only way for anyone but a chair to look at a room. To an outsider, a closed one looks as if
// it weren't there.
pub fn Rooms.find(self, name: [u8], asker: ClientId) -> read Room? {
  claim if @is_closed(fold(name)) { (result is not none) == @is_member(fold(name), asker) }

  room = try @by_name.get(fold(name))
  if room.is_visible_to(asker) { room } else { none }
}

// Refuses just those who couldn't clear the room, and for the same reasons.
pub fn Rooms.find_as_chair(self, name: [u8], asker: ClientId, signed_in: SignedIn) -> read Room
    fails Problem {
  room = @by_name.get(fold(name)) else fail Problem.no_such_room
  if room.objection(asker, :clear, signed_in) is some(problem) { fail problem }
  room
}

// Leaves out the rooms that `find` would.
pub fn Rooms.find_each(self, wanted: [List<u8>], asker: ClientId) -> List<read Room> {
  wanted.map(name => @find(name, asker)).filter_map(room => room)
}

pub fn Rooms.has(self, name: [u8]) -> Bool { @by_name.has(fold(name)) }

pub fn Rooms.visible_to(self, asker: ClientId) -> List<List<u8>> {
  claim every name in result {
    fold(name).bytes == name and @exists(fold(name)) and not @shuts_out(fold(name), asker)
  }

  claim every key: Folded {
    if @exists(key) and not @shuts_out(key, asker) { result.has(key.bytes) }
  }

  claim result.strictly_sorted((a, b) => a < b)

  @names_where(room => room.is_visible_to(asker))
}

pub fn Rooms.joined_by(self, id: ClientId) -> List<List<u8>> {
  claim every name in result { fold(name).bytes == name and @is_member(fold(name), id) }
  claim result.strictly_sorted((a, b) => a < b)
  claim every key: Folded {
    if @is_member(key, id) { result.has(key.bytes) }
  }

  @names_where(room => room.members.has(id))
}

// The rooms that `asker` can see someone in.
pub fn Rooms.seen_in(self, id: ClientId, asker: ClientId) -> List<List<u8>> {
  claim every name in result {
    fold(name).bytes == name and @is_member(fold(name), id) and not @shuts_out(fold(name), asker)
  }

  claim every key: Folded {
    if @is_member(key, id) and not @shuts_out(key, asker) { result.has(key.bytes) }
  }

  claim result.strictly_sorted((a, b) => a < b)

  @names_where(room => room.members.has(id) and room.is_visible_to(asker))
}

pub fn Rooms.invited_to(self, id: ClientId) -> List<List<u8>> {
  claim every key: Folded {
    if @is_guest(key, id) { result.has(key.bytes) }
  }

  @names_where(room => room.invited.has(id))
}

// The names of the rooms that this judge is drawn in, as they're spelled.
pub fn Rooms.drawn_for(self, judge: Folded) -> List<List<u8>> {
  @names_where(room => room.panel is some(panel) and panel.has(judge))
    .map(name => copy @by_name.at(fold(name)).name)
}

// The names are in lowercase, and in order.
fn Rooms.names_where(self, matches: fn(Room) -> Bool) -> List<List<u8>> {
  claim every name in result {
    fold(name).bytes == name and @by_name.get(fold(name)) is some(room) and matches(room)
  }

  claim every key: Folded {
    if @by_name.get(key) is some(room) and matches(room) { result.has(key.bytes) }
  }

  claim result.strictly_sorted((a, b) => a < b)

  keys = @by_name.keys_where((_, room) => matches(room))
  prove every key in keys { fold(key.bytes) == key } by { names.folding_again_changes_nothing(key) }
  prove every key in keys { @by_name.get(key) is some(room) and matches(room) }
  prove every key: Folded {
    if @by_name.get(key) is some(room) and matches(room) { keys.has(key) }
  }

  var found = keys.map(key => key.bytes)
  spec unsorted = found
  found.sort()
  found.dedup()  // No key comes twice, but `keys_where` doesn't promise that to a proof.
  prove every name in found { unsorted.has(name) }
  found
}

// Everyone else who shares a room with someone, once each.
pub fn Rooms.neighbors(self, id: ClientId) -> List<ClientId> {
  claim every other in result { other != id and @share_a_room(id, other) }

  var found = Set<ClientId>()
  for name in @joined_by(id) {
    invariant every other in found { @share_a_room(id, other) }

    found.add_all(@by_name.at(fold(name)).members)
  }

  found.swap_remove(id)
  found.into_list()
}
