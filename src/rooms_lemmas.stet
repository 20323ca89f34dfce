// Facts about rooms that the proofs of the commands use.
part of rooms

// What an action that's allowed does to a room.
spec fn follows(
  before: Room,
  after: Room,
  actor: ClientId,
  action: Action,
  signed_in: SignedIn,
) -> Bool {
  after.name == before.name
    and identical(after.panel, before.panel)
    and follows_in_settings(before, after, action)
    and follows_in_messages(before.messages, after.messages, action, before.is_closed)
    and every id: ClientId { follows_for(before, after, actor, action, signed_in, id) }
}

spec fn follows_in_settings(before: Room, after: Room, action: Action) -> Bool {
  match action {
    :set_topic(topic) => after.is_closed == before.is_closed
      and after.topic == topic
      and after.is_topic_secret == before.is_closed
    :set_closed(false) => not after.is_closed
      and if before.is_topic_secret { after.topic.is_empty() } else { after.topic == before.topic }
    else => after.is_closed == (before.is_closed or action is :set_closed(true))
      and after.topic == before.topic
      and after.is_topic_secret == before.is_topic_secret
  }
}

spec fn follows_in_messages(
  before: [Frozen<Message>],
  after: [Frozen<Message>],
  action: Action,
  was_closed: Bool,
) -> Bool {
  match action {
    :speak(nick, text) => after.last() is some(newest)
      and newest.value == Message { nick, text, is_secret: was_closed }
      and identical(after[..after.size - 1], before.last_items(19))
    :set_closed(false) if was_closed => identical(after, without_secrets(before))
    else => identical(after, before)
  }
}

pub spec fn without_secrets(messages: [Frozen<Message>]) -> [Frozen<Message>] {
  messages.filter(message => not message.is_secret)
}

spec fn follows_for(
  before: Room,
  after: Room,
  actor: ClientId,
  action: Action,
  signed_in: SignedIn,
  id: ClientId,
) -> Bool {
  (was_member, was_chair) = (before.members.has(id), before.chairs.has(id))
  inviter = before.invited.get(id)
  now = (after.members.has(id), after.chairs.has(id), after.invited.get(id))
  match action {
    :join if id == actor => now == (true, was_chair or before.is_drawn_chair(id, signed_in), none)
    :leave => follows_without(before, after, actor, id)
    :kick(target) => follows_without(before, after, target, id)
    :invite(target)
        if id == target and before.chairs.has(actor) and not before.is_panelist(id, signed_in) => {
      now == (was_member, was_chair, some(actor))
    }
    :decline if id == actor => now == (was_member, was_chair, none)
    :uninvite(target) if id == target => now == (was_member, was_chair, none)
    :clear =>
      now == (was_chair or (was_member and before.is_panelist(id, signed_in)), was_chair, none)
    :set_closed(false) if before.is_closed => now == (was_member, was_chair, none)
    :set_chair(target, true) => now == (was_member, was_chair or id == target, inviter)
    :set_chair(target, false) => {
      now
        == (was_member, was_chair and id != target, if inviter == target { none } else { inviter })
    }
    else => now == (was_member, was_chair, inviter)
  }
}

spec fn follows_without(before: Room, after: Room, gone: ClientId, id: ClientId) -> Bool {
  after.members.has(id) == (id != gone and before.members.has(id))
    and after.invited.get(id)
      == if before.invited.get(id) == gone { none } else { before.invited.get(id) }
    and (id == gone
      or after.chairs.has(id) == before.chairs.has(id)
      or (after.chairs.has(id)
        and before.panel is none
        and every chair: ClientId { before.chairs.has(chair) == (chair == gone) }))
}

// A loop can leave one room after another.
pub proof fn withdrawals_add_up(first: Rooms, second: Rooms, third: Rooms, actor: ClientId) {
  require only_withdrew(first, second, actor), only_withdrew(second, third, actor)
  claim only_withdrew(first, third, actor)
}

// Each way of looking rooms up gives the same answer in two states that look alike to the asker.
pub proof fn same_rooms_are_found(a: Rooms, b: Rooms, asker: ClientId, signed_in: SignedIn) {
  require look_alike(a, b, asker, signed_in)
  claim every name: List<u8> {
    identical(a.find(name, asker), b.find(name, asker)) and a.has(name) == b.has(name)
  }
}

pub proof fn same_rooms_are_listed(a: Rooms, b: Rooms, asker: ClientId, signed_in: SignedIn) {
  require look_alike(a, b, asker, signed_in)
  claim a.visible_to(asker) == b.visible_to(asker)

  same_members_sorted(a.visible_to(asker), b.visible_to(asker), (x, y) => x < y)
}

pub proof fn same_rooms_are_shown(
  a: Rooms,
  b: Rooms,
  id: ClientId,
  asker: ClientId,
  signed_in: SignedIn,
) {
  require look_alike(a, b, asker, signed_in)
  claim a.seen_in(id, asker) == b.seen_in(id, asker)

  same_members_sorted(a.seen_in(id, asker), b.seen_in(id, asker), (x, y) => x < y)
}

pub proof fn same_rooms_are_each_found(
  a: Rooms,
  b: Rooms,
  wanted: [List<u8>],
  asker: ClientId,
  signed_in: SignedIn,
) {
  require look_alike(a, b, asker, signed_in)
  claim identical(a.find_each(wanted, asker), b.find_each(wanted, asker))

  same_rooms_are_found(a, b, asker, signed_in)
}

pub proof fn same_rooms_are_joined(a: Rooms, b: Rooms, id: ClientId, signed_in: SignedIn) {
  require look_alike(a, b, id, signed_in)
  claim a.joined_by(id) == b.joined_by(id)

  same_members_sorted(a.joined_by(id), b.joined_by(id), (x, y) => x < y)
}
