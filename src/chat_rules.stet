// The terms that the claims about commands use.
part of chat

spec fn kept_the_rules(before: Rooms, after: Rooms, sender: ClientId) -> Bool {
  nobody_intruded(before, after, sender) and only_chairs_ruled(before, after, sender)
}

// Nothing goes to anyone but the sender and those who were in the room.
spec fn stays_inside(posts: [Post], before: Rooms, room: [u8], sender: ClientId) -> Bool {
  every post in posts {
    every id in post.to { id == sender or before.is_member(fold(room), id) }
  }
}

// Nobody became the room's guest but whoever had this nickname.
spec fn invited_only(before: Chat, after: Rooms, room: [u8], nick: [u8]) -> Bool {
  every id: ClientId {
    if after.is_guest(fold(room), id) and not before.rooms.is_guest(fold(room), id) {
      before.people.goes_by(id, nick)
    }
  }
}

// The room that a command is said or done in.
spec fn room_of(command: Command) -> List<u8>? {
  match command {
    :privmsg(target, _) | :notice(target, _) if names.is_room_name(target) => target
    :join(room) | :part(room, _) | :kick(room, _, _) => room
    :set_topic(room, _) | :set_mode(room, _, _) => room
    else => none
  }
}

// Whoever sends a command, even a chair, the rooms change in no way that it didn't ask for.
spec fn did_as_asked(before: Chat, after: Rooms, sender: ClientId, command: Command) -> Bool {
  closed_as_asked(before.rooms, after, sender, command)
}

// Until it empties, a room stays closed or open unless one of its chairs asks for the other. A new
// one is open.
spec fn closed_as_asked(before: Rooms, after: Rooms, sender: ClientId, command: Command) -> Bool {
  every key: Folded {
    if after.exists(key) and after.is_closed(key) != before.is_closed(key) {
      before.is_chair(key, sender)
        and command is :set_mode(room, :closed, wanted)
        and fold(room) == key
        and wanted == after.is_closed(key)
    }
  }
}

// A server that ignored its chairs would keep the rules above.
spec fn closes_when_asked(before: Rooms, after: Rooms, sender: ClientId, command: Command) -> Bool {
  if command is :set_mode(room, :closed, wanted) and before.is_chair(fold(room), sender) {
    after.is_closed(fold(room)) == wanted
  } else {
    true
  }
}
