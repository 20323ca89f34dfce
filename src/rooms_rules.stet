// The terms of the claims about what an action or a new draw may change.
part of rooms

// What an action that's allowed does to a room.
spec fn follows(
  before: Room,
  after: Room,
  actor: ClientId,
  action: Action,
  signed_in: SignedIn,
) -> Bool {
  after.name == before.name
    and identical(after.panel, before.panel)
    and follows_in_settings(before, after, action)
    and follows_in_messages(before.messages, after.messages, action, before.is_closed)
    and every id: ClientId { follows_for(before, after, actor, action, signed_in, id) }
}

spec fn follows_in_settings(before: Room, after: Room, action: Action) -> Bool {
  match action {
    :set_topic(topic) => after.is_closed == before.is_closed
      and after.topic == topic
      and after.is_topic_secret == before.is_closed
    :set_closed(false) => not after.is_closed
      and if before.is_topic_secret { after.topic.is_empty() } else { after.topic == before.topic }
    else => after.is_closed == (before.is_closed or action is :set_closed(true))
      and after.topic == before.topic
      and after.is_topic_secret == before.is_topic_secret
  }
}

spec fn follows_in_messages(
  before: [Frozen<Message>],
  after: [Frozen<Message>],
  action: Action,
  was_closed: Bool,
) -> Bool {
  match action {
    :speak(nick, text) => after.last() is some(newest)
      and newest.value == Message { nick, text, is_secret: was_closed }
      and identical(after[..after.size - 1], before.last_items(19))
    :set_closed(false) if was_closed => identical(after, without_secrets(before))
    else => identical(after, before)
  }
}

pub spec fn without_secrets(messages: [Frozen<Message>]) -> [Frozen<Message>] {
  messages.filter(message => not message.is_secret)
}

spec fn follows_for(
  before: Room,
  after: Room,
  actor: ClientId,
  action: Action,
  signed_in: SignedIn,
  id: ClientId,
) -> Bool {
  (was_member, was_chair) = (before.members.has(id), before.chairs.has(id))
  inviter = before.invited.get(id)
  now = (after.members.has(id), after.chairs.has(id), after.invited.get(id))
  match action {
    :join if id == actor => now == (true, was_chair or before.is_drawn_chair(id, signed_in), none)
    :leave => follows_without(before, after, actor, id)
    :kick(target) => follows_without(before, after, target, id)
    :invite(target)
        if id == target and before.chairs.has(actor) and not before.is_panelist(id, signed_in) => {
      now == (was_member, was_chair, some(actor))
    }
    :decline if id == actor => now == (was_member, was_chair, none)
    :uninvite(target) if id == target => now == (was_member, was_chair, none)
    :clear =>
      now == (was_chair or (was_member and before.is_panelist(id, signed_in)), was_chair, none)
    :set_closed(false) if before.is_closed => now == (was_member, was_chair, none)
    :set_chair(target, true) => now == (was_member, was_chair or id == target, inviter)
    :set_chair(target, false) => {
      now
        == (was_member, was_chair and id != target, if inviter == target { none } else { inviter })
    }
    else => now == (was_member, was_chair, inviter)
  }
}

spec fn follows_without(before: Room, after: Room, gone: ClientId, id: ClientId) -> Bool {
  after.members.has(id) == (id != gone and before.members.has(id))
    and after.invited.get(id)
      == if before.invited.get(id) == gone { none } else { before.invited.get(id) }
    and (id == gone
      or after.chairs.has(id) == before.chairs.has(id)
      or (after.chairs.has(id)
        and before.panel is none
        and every chair: ClientId { before.chairs.has(chair) == (chair == gone) }))
}

// People only come into a room by themselves, and into a closed one only as its panelists or a
// chair's guests.
pub spec fn nobody_intruded(
  before: Rooms,
  after: Rooms,
  actor: ClientId,
  signed_in: SignedIn,
) -> Bool {
  every key: Folded {
    every id: ClientId {
      if after.is_member(key, id) and not before.is_member(key, id) {
        id == actor
          and (before.is_a_chairs_guest(key, id)
            or before.is_panelist(key, id, signed_in)
            or not before.is_closed(key))
      }
    }
  }
}

// In a room that `actor` doesn't chair, they can't open or close it, give anyone an invitation, or
// change anyone else's standing. They only become its chair by founding it, or by the draw.
pub spec fn only_chairs_ruled(
  before: Rooms,
  after: Rooms,
  actor: ClientId,
  signed_in: SignedIn,
) -> Bool {
  every key: Folded {
    if not before.is_chair(key, actor) {
      after.is_closed(key) == before.is_closed(key)
        and (before.is_guest(key, actor) or not after.is_guest(key, actor))
        and (not after.is_chair(key, actor)
          or not before.exists(key)
          or before.is_drawn_chair(key, actor, signed_in))
        and every id: ClientId { id == actor or has_same_standing(before, after, key, id) }
    }
  }
}

spec fn has_same_standing(before: Rooms, after: Rooms, key: Folded, id: ClientId) -> Bool {
  after.is_member(key, id) == before.is_member(key, id)
    and after.is_chair(key, id) == before.is_chair(key, id)
    and after.inviter(key, id) == before.inviter(key, id)
}

// All that has happened is that `actor` has left some rooms, or given up some invitations.
pub spec fn only_withdrew(before: Rooms, after: Rooms, actor: ClientId) -> Bool {
  every key: Folded {
    (before.exists(key) or not after.exists(key))
      and identical(after.panel(key), before.panel(key))
      and after.is_closed(key) == (before.is_closed(key) and after.exists(key))
      and (after.public_topic(key) == before.public_topic(key) or not after.exists(key))
      and (identical(after.messages(key), before.messages(key)) or not after.exists(key))
      and (before.is_member(key, actor) or not after.is_member(key, actor))
      and (after.inviter(key, actor) == before.inviter(key, actor)
        or not after.is_guest(key, actor))
      and after.is_chair(key, actor)
        == (before.is_chair(key, actor) and after.is_member(key, actor))
      and every id: ClientId { id == actor or stayed_behind(before, after, key, actor, id) }
  }
}

spec fn stayed_behind(
  before: Rooms,
  after: Rooms,
  key: Folded,
  actor: ClientId,
  id: ClientId,
) -> Bool {
  after.is_member(key, id) == before.is_member(key, id)
    and after.inviter(key, id)
      == if lost_their_chair(before, after, key, id) { none } else { before.inviter(key, id) }
    and (after.is_chair(key, id) == before.is_chair(key, id)
      or (after.is_chair(key, id)
        and not after.is_member(key, actor)
        and every chair: ClientId { before.is_chair(key, chair) == (chair == actor) }))
}

// Whether the chair who invited `guest` no longer chairs the room.
pub spec fn lost_their_chair(before: Rooms, after: Rooms, key: Folded, guest: ClientId) -> Bool {
  before.inviter(key, guest) is some(inviter) and not after.is_chair(key, inviter)
}

// A room starts afresh unless it's ordinary and isn't drawn, or its chair and its other panelists
// are the same. Then it stays just as it was, but is cleared if its chair has a new password.
pub spec fn follows_draw(
  before: Rooms,
  after: Rooms,
  old_passwords: Map<Folded, Password>,
  draw: Draw,
  signed_in: SignedIn,
) -> Bool {
  every key: Folded {
    if not before.has_drawn_panel(key, draw) {
      after.is_fresh(key, draw)
    } else if before.has_new_chair_password(key, old_passwords, draw) {
      was_cleared(before, after, key, signed_in)
    } else {
      identical(after.by_name.get(key), before.by_name.get(key))
    }
  }
}

// It has lost its invitations and those who are neither chairs nor panelists, and nothing else.
spec fn was_cleared(before: Rooms, after: Rooms, key: Folded, signed_in: SignedIn) -> Bool {
  before.by_name.get(key) is some(earlier)
    and after.by_name.get(key) is some(room)
    and room.name == earlier.name
    and identical(room.panel, earlier.panel)
    and identical(room.chairs, earlier.chairs)
    and identical(room.messages, earlier.messages)
    and room.topic == earlier.topic
    and room.is_topic_locked == earlier.is_topic_locked
    and room.invited.is_empty()
    and room.members.size <= earlier.members.size
    and every id: ClientId {
      room.members.has(id)
        == (earlier.members.has(id)
          and (earlier.chairs.has(id) or before.is_panelist(key, id, signed_in)))
    }
}

spec fn Rooms.has_drawn_panel(self, key: Folded, draw: Draw) -> Bool {
  if draw.panels.get(key) is some(drawn) {
    @panel(key) is some(panel) and panel.chair == drawn.chair and panel.others == drawn.others
  } else {
    @panel(key) is none
  }
}

pub spec fn Rooms.has_new_chair_password(
  self,
  key: Folded,
  old_passwords: Map<Folded, Password>,
  draw: Draw,
) -> Bool {
  @panel(key) is some(panel) and draw.passwords.get(panel.chair) != old_passwords.get(panel.chair)
}

// If it's drawn, the room has that panel and nothing else. If not, there's no such room.
pub spec fn Rooms.is_fresh(self, key: Folded, draw: Draw) -> Bool {
  if @by_name.get(key) is some(room) {
    room.panel is not none
      and identical(room.panel, draw.panels.get(key))
      and room.members.is_empty()
      and room.invited.is_empty()
      and room.topic.is_empty()
      and room.messages.is_empty()
      and not room.is_topic_locked
  } else {
    not draw.panels.has(key)
  }
}
