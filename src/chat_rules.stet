// The terms of the claims about what a command may change.
part of chat

spec fn kept_the_rules(before: Chat, after: Rooms, sender: ClientId) -> Bool {
  nobody_intruded(before.rooms, after, sender, before.people.signed_in)
    and only_chairs_ruled(before.rooms, after, sender, before.people.signed_in)
    and every key: Folded { identical(after.panel(key), before.rooms.panel(key)) }
}

spec fn Chat.is_panelist(self, key: Folded, id: ClientId) -> Bool {
  @rooms.is_panelist(key, id, @people.signed_in)
}

spec fn Chat.is_drawn_chair(self, key: Folded, id: ClientId) -> Bool {
  @rooms.is_drawn_chair(key, id, @people.signed_in)
}

spec fn Chat.may_enter(self, key: Folded, id: ClientId) -> Bool {
  @rooms.is_guest(key, id) or @is_panelist(key, id)
}

spec fn Chat.may_sign_in(self, id: ClientId, nick: [u8]) -> Bool {
  names.is_nick(nick)
    and @people.gave_password_of(id, fold(nick))
    and not @people.has_registered(id)
    and not @people.signed_in.has(id)
}

// A connection's password is what its own PASS gave. It becomes a judge by a NICK of that judge's
// nickname with their password, gets the nickname once no other connection is that judge, and stays
// that judge until it quits.
spec fn signed_in_as_asked(
  before: Chat,
  after: People,
  sender: ClientId,
  command: Command,
) -> Bool {
  password = after.password_given(sender)
  judge = after.signed_in.get(sender)
  is_same_judge = judge == before.people.signed_in.get(sender)
  is_same_password = password == before.people.password_given(sender)
  match command {
    :quit(_) => judge is none and password is none
    :password(given) if not before.people.has_registered(sender) and judge is none => {
      is_same_judge and password == given
    }
    :nick(nick) if before.may_sign_in(sender, nick) => {
      is_same_password
        and judge == fold(nick)
        and (after.is_called(sender, nick)
          or any other: ClientId { before.people.signed_in.get(other) == fold(nick) })
    }
    else => is_same_judge and is_same_password
  }
}

// Whoever sends a command, even a chair, the rooms change in no way that it didn't ask for.
spec fn did_as_asked(before: Chat, after: Rooms, sender: ClientId, command: Command) -> Bool {
  closed_as_asked(before.rooms, after, sender, command)
    and invited_as_asked(before, after, sender, command)
    and uninvited_as_asked(before, after, sender, command)
    and seated_as_asked(before, after, sender, command)
    and chaired_as_asked(before, after, sender, command)
    and published_as_asked(before.rooms, after, command)
    and remembered_as_asked(before, after, sender, command)
}

// Until it empties, a room stays closed or open unless one of its chairs asks for the other. A new
// one is open.
spec fn closed_as_asked(before: Rooms, after: Rooms, sender: ClientId, command: Command) -> Bool {
  every key: Folded {
    if after.exists(key) and after.is_closed(key) != before.is_closed(key) {
      before.is_chair(key, sender)
        and command is :set_mode(room, :closed, wanted)
        and fold(room) == key
        and wanted == after.is_closed(key)
    }
  }
}

// Only a chair's INVITE makes a guest, in the room that it names, of the nickname's holder. The
// invitation is in that chair's name, and never passes to another's.
spec fn invited_as_asked(before: Chat, after: Rooms, sender: ClientId, command: Command) -> Bool {
  every key: Folded {
    every id: ClientId {
      if after.is_guest(key, id) and after.inviter(key, id) != before.rooms.inviter(key, id) {
        after.inviter(key, id) == sender
          and before.rooms.is_chair(key, sender)
          and command is :invite(nick, room)
          and fold(room) == key
          and before.people.goes_by(id, nick)
      }
    }
  }
}

// An invitation lasts until its guest comes in, quits or is kicked, the room opens, or whoever gave
// it stops chairing the room.
spec fn uninvited_as_asked(before: Chat, after: Rooms, sender: ClientId, command: Command) -> Bool {
  every key: Folded {
    every id: ClientId {
      if before.rooms.is_guest(key, id) and not after.is_guest(key, id) {
        after.is_member(key, id)
          or (id == sender and command is :quit(_))
          or is_kick_of(before, sender, command, key, id)
          or (before.rooms.is_closed(key) and not after.is_closed(key))
          or rooms.lost_their_chair(before.rooms, after, key, id)
      }
    }
  }
}

// People come into a room by their own JOIN of it, and stay until they leave or a chair kicks them.
// Nobody can kick a panelist.
spec fn seated_as_asked(before: Chat, after: Rooms, sender: ClientId, command: Command) -> Bool {
  every key: Folded {
    every id: ClientId {
      if after.is_member(key, id) and not before.rooms.is_member(key, id) {
        id == sender and command is :join(room) and fold(room) == key
      } else if before.rooms.is_member(key, id) and not after.is_member(key, id) {
        (id == sender and is_leaving(command, key))
          or (is_kick_of(before, sender, command, key, id) and not before.is_panelist(key, id))
      }
    }
  }
}

// A member becomes a chair, or stops being one, only by a chair's MODE that names them, by joining
// a room that they're drawn to chair, or because the room has none of its earlier chairs in it.
spec fn chaired_as_asked(before: Chat, after: Rooms, sender: ClientId, command: Command) -> Bool {
  every key: Folded {
    every id: ClientId {
      if after.is_member(key, id) and after.is_chair(key, id) != before.rooms.is_chair(key, id) {
        (before.rooms.is_chair(key, sender)
            and command is :set_mode(room, :chair(nick), wanted)
            and fold(room) == key
            and before.people.goes_by(id, nick)
            and wanted == after.is_chair(key, id))
          or (not before.rooms.is_member(key, id) and before.is_drawn_chair(key, id))
          or every chair: ClientId {
            not (before.rooms.is_chair(key, chair) and after.is_member(key, chair))
          }
      }
    }
  }
}

// Text only becomes a public topic by a TOPIC in a room that's open at the time. So opening a room
// never shows what was set while it was closed.
spec fn published_as_asked(before: Rooms, after: Rooms, command: Command) -> Bool {
  every key: Folded {
    if after.public_topic(key) != before.public_topic(key)
        and not after.public_topic(key).is_empty() {
      not before.is_closed(key)
        and command is :set_topic(room, topic)
        and fold(room) == key
        and topic == after.public_topic(key)
    }
  }
}

// A member's message goes after the room's last 19, under the nickname that they have now. Nothing
// else changes a room's messages, until it ends, or opens and forgets those said while it was
// closed.
spec fn remembered_as_asked(
  before: Chat,
  after: Rooms,
  sender: ClientId,
  command: Command,
) -> Bool {
  opaque

  every key: Folded {
    (earlier, now) = (before.rooms.messages(key), after.messages(key))
    if text_for(command, key) is some(text) and before.rooms.is_member(key, sender) {
      now.last() is some(newest)
        and before.people.is_called(sender, newest.nick)
        and newest.text == text
        and newest.is_secret == before.rooms.is_closed(key)
        and identical(now[..now.size - 1], earlier.last_items(19))
    } else if not after.exists(key) {
      true
    } else if before.rooms.is_closed(key) and not after.is_closed(key) {
      identical(now, rooms.without_secrets(earlier))
    } else {
      identical(now, earlier)
    }
  }
}

spec fn text_for(command: Command, key: Folded) -> List<u8>? {
  match command {
    :privmsg(room, text) | :notice(room, text) if names.is_room_name(room) and fold(room) == key =>
      text
    else => none
  }
}

spec fn is_leaving(command: Command, key: Folded) -> Bool {
  command is :part_all | :quit(_) or (command is :part(room, _) and fold(room) == key)
}

// Whether this is a chair's KICK of that person from that room. "*" means anyone but its chairs.
spec fn is_kick_of(
  before: Chat,
  sender: ClientId,
  command: Command,
  key: Folded,
  id: ClientId,
) -> Bool {
  before.rooms.is_chair(key, sender) and match command {
    :kick(room, nick, _) => fold(room) == key and before.people.goes_by(id, nick)
    :clear(room, _) => fold(room) == key and not before.rooms.is_chair(key, id)
    else => false
  }
}

// A server that refused everything would keep the rules above. These commands take effect.
spec fn obeyed(before: Chat, after: Rooms, sender: ClientId, command: Command) -> Bool {
  match command {
    :set_mode(room, :closed, _) if before.rooms.panel(fold(room)) is not none => {
      after.is_closed(fold(room))
    }
    :set_mode(room, :closed, wanted) if before.rooms.is_chair(fold(room), sender) => {
      after.is_closed(fold(room)) == wanted
        and (wanted
          or not before.rooms.is_closed(fold(room))
          or every id: ClientId { not after.is_guest(fold(room), id) })
    }
    :invite(nick, room) if before.rooms.is_chair(fold(room), sender) => every id: ClientId {
      if before.people.answers_to(id, nick) and names.is_room_name(room) {
        after.inviter(fold(room), id) == sender
          or after.is_member(fold(room), id)
          or before.is_panelist(fold(room), id)
      }
    }
    :kick(room, nick, _) if before.rooms.is_chair(fold(room), sender) => every id: ClientId {
      if before.people.answers_to(id, nick) and not before.is_panelist(fold(room), id) {
        not after.is_guest(fold(room), id) and not after.is_member(fold(room), id)
      }
    }
    // This looks at no nickname, so it holds whatever anyone is called.
    :clear(room, _) if before.rooms.is_chair(fold(room), sender) => every id: ClientId {
      after.is_member(fold(room), id)
          == (before.rooms.is_chair(fold(room), id)
            or (before.rooms.is_member(fold(room), id) and before.is_panelist(fold(room), id)))
        and not after.is_guest(fold(room), id)
    }
    :join(room) if before.may_enter(fold(room), sender) => {
      after.is_member(fold(room), sender) or before.rooms.joined_by(sender).size >= 50
    }
    :part(room, _) => not after.is_member(fold(room), sender)
    :part_all => every key: Folded { not after.is_member(key, sender) }
    :quit(_) => every key: Folded {
      not after.is_member(key, sender) and not after.is_guest(key, sender)
    }
    else => true
  }
}
