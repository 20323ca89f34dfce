// The terms that the claims about commands use.
part of chat

spec fn kept_the_rules(before: Rooms, after: Rooms, sender: ClientId) -> Bool {
  nobody_intruded(before, after, sender) and only_chairs_ruled(before, after, sender)
}

// Nothing goes to anyone but the sender and those who were in the room.
spec fn stays_inside(posts: [Post], before: Rooms, room: [u8], sender: ClientId) -> Bool {
  every post in posts {
    every id in post.to { id == sender or before.is_member(fold(room), id) }
  }
}

// Nobody became the room's guest but whoever had this nickname.
spec fn invited_only(before: Chat, after: Rooms, room: [u8], nick: [u8]) -> Bool {
  every id: ClientId {
    if after.is_guest(fold(room), id) and not before.rooms.is_guest(fold(room), id) {
      before.people.goes_by(id, nick)
    }
  }
}

// The room that a command is said or done in.
spec fn room_of(command: Command) -> List<u8>? {
  match command {
    :privmsg(target, _) | :notice(target, _) if names.is_room_name(target) => target
    :join(room) | :part(room, _) | :kick(room, _, _) => room
    :set_topic(room, _) | :set_mode(room, _, _) => room
    else => none
  }
}
