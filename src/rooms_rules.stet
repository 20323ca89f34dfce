// The terms of the claims about what an action or a new draw may change.
part of rooms

// What an action that's allowed does to a room.
spec fn follows(
  before: Room,
  after: Room,
  actor: ClientId,
  action: Action,
  signed_in: SignedIn,
) -> Bool {
  after.name == before.name
    and identical(after.panel, before.panel)
    and follows_in_settings(before, after, action)
    and follows_in_messages(before.messages, after.messages, action, before.is_closed)
    and every id: ClientId { follows_for(before, after, actor, action, signed_in, id) }
}

spec fn follows_in_settings(before: Room, after: Room, action: Action) -> Bool {
  match action {
    :set_topic(topic) => after.is_closed == before.is_closed
      and after.topic == topic
      and after.is_topic_secret == before.is_closed
    :set_closed(false) => not after.is_closed
      and if before.is_topic_secret { after.topic.is_empty() } else { after.topic == before.topic }
    else => after.is_closed == (before.is_closed or action is :set_closed(true))
      and after.topic == before.topic
      and after.is_topic_secret == before.is_topic_secret
  }
}

spec fn follows_in_messages(
  before: [Frozen<Message>],
  after: [Frozen<Message>],
  action: Action,
  was_closed: Bool,
) -> Bool {
  match action {
    :speak(nick, text) => after.last() is some(newest)
      and newest.value == Message { nick, text, is_secret: was_closed }
      and identical(after[..after.size - 1], before.last_items(19))
    :set_closed(false) if was_closed => identical(after, without_secrets(before))
    else => identical(after, before)
  }
}

pub spec fn without_secrets(messages: [Frozen<Message>]) -> [Frozen<Message>] {
  messages.filter(message => not message.is_secret)
}

spec fn follows_for(
  before: Room,
  after: Room,
  actor: ClientId,
  action: Action,
  signed_in: SignedIn,
  id: ClientId,
) -> Bool {
  (was_member, was_chair) = (before.members.has(id), before.chairs.has(id))
  inviter = before.invited.get(id)
  now = (after.members.has(id), after.chairs.has(id), after.invited.get(id))
  match action {
    :join if id == actor => now == (true, was_chair or before.is_drawn_chair(id, signed_in), none)
    :leave => follows_without(before, after, actor, id)
    :kick(target) => follows_without(before, after, target, id)
    :invite(target)
        if id == target and before.chairs.has(actor) and not before.is_panelist(id, signed_in) => {
      now == (was_member, was_chair, some(actor))
    }
    :decline if id == actor => now == (was_member, was_chair, none)
    :uninvite(target) if id == target => now == (was_member, was_chair, none)
    :clear =>
      now == (was_chair or (was_member and before.is_panelist(id, signed_in)), was_chair, none)
    :set_closed(false) if before.is_closed => now == (was_member, was_chair, none)
    :set_chair(target, true) => now == (was_member, was_chair or id == target, inviter)
    :set_chair(target, false) => {
      now
        == (was_member, was_chair and id != target, if inviter == target { none } else { inviter })
    }
    else => now == (was_member, was_chair, inviter)
  }
}

spec fn follows_without(before: Room, after: Room, gone: ClientId, id: ClientId) -> Bool {
  after.members.has(id) == (id != gone and before.members.has(id))
    and after.invited.get(id)
      == if before.invited.get(id) == gone { none } else { before.invited.get(id) }
    and (id == gone
      or after.chairs.has(id) == before.chairs.has(id)
      or (after.chairs.has(id)
        and before.panel is none
        and every chair: ClientId { before.chairs.has(chair) == (chair == gone) }))
}

// People only come into a room by themselves, and into a closed one only as its panelists or a
// chair's guests.
pub spec fn nobody_intruded(
  before: Rooms,
  after: Rooms,
  actor: ClientId,
  signed_in: SignedIn,
) -> Bool {
  every key: Folded {
    every id: ClientId {
      if after.is_member(key, id) and not before.is_member(key, id) {
        id == actor
          and (before.is_a_chairs_guest(key, id)
            or before.is_panelist(key, id, signed_in)
            or not before.is_closed(key))
      }
    }
  }
}

// In a room that `actor` doesn't chair, they can't open or close it, give anyone an invitation, or
// change anyone else's standing. They only become its chair by founding it, or by the draw.
pub spec fn only_chairs_ruled(
  before: Rooms,
  after: Rooms,
  actor: ClientId,
  signed_in: SignedIn,
) -> Bool {
  every key: Folded {
    if not before.is_chair(key, actor) {
      after.is_closed(key) == before.is_closed(key)
        and (before.is_guest(key, actor) or not after.is_guest(key, actor))
        and (not after.is_chair(key, actor)
          or not before.exists(key)
          or before.is_drawn_chair(key, actor, signed_in))
        and every id: ClientId { id == actor or has_same_standing(before, after, key, id) }
    }
  }
}

spec fn has_same_standing(before: Rooms, after: Rooms, key: Folded, id: ClientId) -> Bool {
  after.is_member(key, id) == before.is_member(key, id)
    and after.is_chair(key, id) == before.is_chair(key, id)
    and after.inviter(key, id) == before.inviter(key, id)
}

spec fn only_one_room_changed(before: Rooms, after: Rooms, key: Folded) -> Bool {
  every other: Folded {
    other == key or identical(after.by_name.get(other), before.by_name.get(other))
  }
}

// No action changes a panel. In a panel room, someone's coming in is all that decides whether they
// chair it.
spec fn kept_to_the_panel(
  before: Rooms,
  after: Rooms,
  key: Folded,
  actor: ClientId,
  action: Action,
  signed_in: SignedIn,
  was_allowed: Bool,
) -> Bool {
  identical(after.panel(key), before.panel(key)) and every id: ClientId {
    if after.panel(key) is not none and after.is_member(key, id) {
      has_joined = id == actor and action is :join and was_allowed
      after.is_chair(key, id)
        == (before.is_chair(key, id) or (has_joined and after.is_drawn_chair(key, id, signed_in)))
    }
  }
}

// A room is opened or closed, and gets a public topic, a message or a guest, only by the action
// that asks for that.
spec fn changed_as_asked(
  before: Rooms,
  after: Rooms,
  key: Folded,
  actor: ClientId,
  action: Action,
  was_allowed: Bool,
) -> Bool {
  closing_is_right = not after.exists(key)
    or after.is_closed(key) == before.is_closed(key)
    or (action is :set_closed(_) and before.is_chair(key, actor) and before.panel(key) is none)

  // Only a topic that's set in an open room becomes public.
  topic_is_right = after.public_topic(key) == before.public_topic(key)
    or after.public_topic(key).is_empty()
    or (action is :set_topic(topic)
      and not before.is_closed(key)
      and after.public_topic(key) == topic)
  messages_are_right = not (was_allowed and after.exists(key))
    or follows_in_messages(before.messages(key), after.messages(key), action, before.is_closed(key))
  guests_are_right = every id: ClientId {
    if after.is_guest(key, id) and after.inviter(key, id) != before.inviter(key, id) {
      action == :invite(id) and after.inviter(key, id) == actor
    }
  }

  closing_is_right and topic_is_right and messages_are_right and guests_are_right
}

// What each of these actions is sure to do.
spec fn took_effect(
  before: Rooms,
  after: Rooms,
  key: Folded,
  actor: ClientId,
  action: Action,
  signed_in: SignedIn,
  was_allowed: Bool,
) -> Bool {
  is_chair = before.is_chair(key, actor)
  match action {
    :leave => was_allowed == before.is_member(key, actor)
      and not after.is_member(key, actor)
      and only_withdrew(before, after, actor)
    :decline => not after.is_guest(key, actor) and only_withdrew(before, after, actor)
    :invite(guest) if was_allowed and is_chair => {
      after.inviter(key, guest) == actor or after.is_panelist(key, guest, signed_in)
    }
    // Kicking a member is as if they had left.
    :kick(target) if was_allowed => is_chair
      and not after.is_member(key, target)
      and not after.is_guest(key, target)
      and only_withdrew(before, after, target)
    :set_closed(wanted) if is_chair and before.panel(key) is none => {
      was_allowed and after.is_closed(key) == wanted
    }
    else => true
  }
}

// It names the room, and only those who are in it, or were until now, are told.
spec fn is_about_just_this_room(
  outcome: Outcome,
  before: Rooms,
  after: Rooms,
  key: Folded,
) -> Bool {
  fold(outcome.room_name) == key
    and every id in outcome.witnesses { before.is_member(key, id) or after.is_member(key, id) }
}

// All that has happened is that `actor` has left some rooms, or given up some invitations.
pub spec fn only_withdrew(before: Rooms, after: Rooms, actor: ClientId) -> Bool {
  every key: Folded {
    (before.exists(key) or not after.exists(key))
      and identical(after.panel(key), before.panel(key))
      and after.is_closed(key) == (before.is_closed(key) and after.exists(key))
      and (after.public_topic(key) == before.public_topic(key) or not after.exists(key))
      and (identical(after.messages(key), before.messages(key)) or not after.exists(key))
      and (before.is_member(key, actor) or not after.is_member(key, actor))
      and (after.inviter(key, actor) == before.inviter(key, actor)
        or not after.is_guest(key, actor))
      and after.is_chair(key, actor)
        == (before.is_chair(key, actor) and after.is_member(key, actor))
      and every id: ClientId { id == actor or stayed_behind(before, after, key, actor, id) }
  }
}

spec fn stayed_behind(
  before: Rooms,
  after: Rooms,
  key: Folded,
  actor: ClientId,
  id: ClientId,
) -> Bool {
  after.is_member(key, id) == before.is_member(key, id)
    and after.inviter(key, id)
      == if lost_their_chair(before, after, key, id) { none } else { before.inviter(key, id) }
    and (after.is_chair(key, id) == before.is_chair(key, id)
      or (after.is_chair(key, id)
        and not after.is_member(key, actor)
        and every chair: ClientId { before.is_chair(key, chair) == (chair == actor) }))
}

// Whether the chair who invited `guest` no longer chairs the room.
pub spec fn lost_their_chair(before: Rooms, after: Rooms, key: Folded, guest: ClientId) -> Bool {
  before.inviter(key, guest) is some(inviter) and not after.is_chair(key, inviter)
}

// A room starts afresh unless it's ordinary and isn't drawn, or its chair and its other panelists
// are the same. Then it stays just as it was, but is cleared if its chair has a new password.
pub spec fn follows_draw(
  before: Rooms,
  after: Rooms,
  old_passwords: Map<Folded, Password>,
  draw: Draw,
  signed_in: SignedIn,
) -> Bool {
  every key: Folded {
    if not before.has_drawn_panel(key, draw) {
      after.is_fresh(key, draw)
    } else if before.has_new_chair_password(key, old_passwords, draw) {
      was_cleared(before, after, key, signed_in)
    } else {
      identical(after.by_name.get(key), before.by_name.get(key))
    }
  }
}

// It has lost its invitations and those who are neither chairs nor panelists, and nothing else.
spec fn was_cleared(before: Rooms, after: Rooms, key: Folded, signed_in: SignedIn) -> Bool {
  before.by_name.get(key) is some(earlier)
    and after.by_name.get(key) is some(room)
    and room.name == earlier.name
    and identical(room.panel, earlier.panel)
    and identical(room.chairs, earlier.chairs)
    and identical(room.messages, earlier.messages)
    and room.topic == earlier.topic
    and room.is_topic_locked == earlier.is_topic_locked
    and room.invited.is_empty()
    and room.members.size <= earlier.members.size
    and every id: ClientId {
      room.members.has(id)
        == (earlier.members.has(id)
          and (earlier.chairs.has(id) or before.is_panelist(key, id, signed_in)))
    }
}

spec fn Rooms.has_drawn_panel(self, key: Folded, draw: Draw) -> Bool {
  if draw.panels.get(key) is some(drawn) {
    @panel(key) is some(panel) and panel.chair == drawn.chair and panel.others == drawn.others
  } else {
    @panel(key) is none
  }
}

pub spec fn Rooms.has_new_chair_password(
  self,
  key: Folded,
  old_passwords: Map<Folded, Password>,
  draw: Draw,
) -> Bool {
  @panel(key) is some(panel) and draw.passwords.get(panel.chair) != old_passwords.get(panel.chair)
}

// If it's drawn, the room has that panel and nothing else. If not, there's no such room.
pub spec fn Rooms.is_fresh(self, key: Folded, draw: Draw) -> Bool {
  if @by_name.get(key) is some(room) {
    room.panel is not none
      and identical(room.panel, draw.panels.get(key))
      and room.members.is_empty()
      and room.invited.is_empty()
      and room.topic.is_empty()
      and room.messages.is_empty()
      and not room.is_topic_locked
  } else {
    not draw.panels.has(key)
  }
}
