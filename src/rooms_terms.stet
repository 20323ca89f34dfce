// The questions that claims ask about the rooms.
part of rooms

pub spec fn Rooms.exists(self, key: Folded) -> Bool { @by_name.has(key) }

// These are all false of a room that doesn't exist.
pub spec fn Rooms.is_closed(self, key: Folded) -> Bool {
  @by_name.get(key) is some(room) and room.is_closed
}

pub spec fn Rooms.is_member(self, key: Folded, id: ClientId) -> Bool {
  @by_name.get(key) is some(room) and room.members.has(id)
}

pub spec fn Rooms.is_chair(self, key: Folded, id: ClientId) -> Bool {
  @by_name.get(key) is some(room) and room.chairs.has(id)
}

pub spec fn Rooms.is_guest(self, key: Folded, id: ClientId) -> Bool {
  @by_name.get(key) is some(room) and room.invited.has(id)
}

pub spec fn Rooms.is_panelist(self, key: Folded, id: ClientId, signed_in: SignedIn) -> Bool {
  @panel(key) is some(panel)
    and signed_in.get(id) is some(judge)
    and (judge == panel.chair or panel.others.has(judge))
}

pub spec fn Rooms.is_drawn_chair(self, key: Folded, id: ClientId, signed_in: SignedIn) -> Bool {
  @panel(key) is some(panel) and signed_in.get(id) == panel.chair
}

pub spec fn Rooms.panel(self, key: Folded) -> Frozen<Panel>? {
  if @by_name.get(key) is some(room) { room.panel } else { none }
}

pub spec fn Rooms.inviter(self, key: Folded, guest: ClientId) -> ClientId? {
  if @by_name.get(key) is some(room) { room.invited.get(guest) } else { none }
}

spec fn Rooms.is_a_chairs_guest(self, key: Folded, id: ClientId) -> Bool {
  @inviter(key, id) is some(inviter) and @is_chair(key, inviter)
}

// The topic that anyone can read, or will be able to once the room is open.
pub spec fn Rooms.public_topic(self, key: Folded) -> List<u8> {
  if @by_name.get(key) is some(room) and not (room.is_closed and room.is_topic_secret) {
    room.topic
  } else {
    []
  }
}

pub spec fn Rooms.messages(self, key: Folded) -> List<Frozen<Message>> {
  if @by_name.get(key) is some(room) { room.messages } else { [] }
}

pub spec fn Rooms.shuts_out(self, key: Folded, id: ClientId) -> Bool {
  @is_closed(key) and not @is_member(key, id)
}

pub spec fn Rooms.share_a_room(self, a: ClientId, b: ClientId) -> Bool {
  any key: Folded { @is_member(key, a) and @is_member(key, b) }
}

// These differ only inside closed rooms that `id` isn't in. There, anything may differ but whether
// `id` is invited or on the panel.
pub spec fn look_alike(a: Rooms, b: Rooms, id: ClientId, signed_in: SignedIn) -> Bool {
  every key: Folded {
    identical(a.by_name.get(key), b.by_name.get(key))
      or (a.shuts_out(key, id)
        and b.shuts_out(key, id)
        and a.is_guest(key, id) == b.is_guest(key, id)
        and a.is_panelist(key, id, signed_in) == b.is_panelist(key, id, signed_in))
  }
}
