// Proves that what's inside a closed room makes no difference to what an outsider is told. Nothing
// calls these functions, and their claims are just `result`, so read their bodies.
part of chat

spec fn looks_the_same(a: Chat, b: Chat, asker: ClientId) -> Bool {
  identical(a.people, b.people) and look_alike(a.rooms, b.rooms, asker, a.people.signed_in)
}

// Two servers that look the same to someone give them the same answers.
pub fn questions_give_nothing_away(
  edit a: Chat,
  edit b: Chat,
  asker: ClientId,
  command: Command,
) -> ProofOnly<Bool> fails nothing {
  proved require looks_the_same(a, b, asker) and is_question(command)
  claim result

  proof rooms.same_rooms_are_found(a.rooms, b.rooms, asker, a.people.signed_in)
  match command {
    :names(name) => {
      proof names_agrees(a, b, asker, name)
    }
    :who(name) => {
      proof who_agrees(a, b, asker, name)
    }
    :whois(name) => {
      proof whois_agrees(a, b, asker, name)
    }
    :guests(name) => {
      proof guests_agrees(a, b, asker, name)
    }
    :list(some(wanted)) => {
      proof list_agrees(a, b, asker, wanted)
    }
    :list(none) => {
      proof rooms.same_rooms_are_listed(a.rooms, b.rooms, asker, a.people.signed_in)
      proof list_agrees(a, b, asker, a.rooms.visible_to(asker))
    }
    else => {}
  }

  first = a.handle(asker, command)
  second = b.handle(asker, command)

  // The search is too long unless it takes a few commands at a time.
  prove if command is :names(_) { identical(first, second) }
  prove if command is :list(_) { identical(first, second) }
  prove if command is :who(_) | :whois(_) { identical(first, second) }
  prove if command is :guests(_) { identical(first, second) }
  prove if command is :topic(_) | :room_modes(_) { identical(first, second) }
  proof_only(identical(first, second))
}

spec fn is_question(command: Command) -> Bool {
  command is :names(_)
    | :list(_)
    | :who(_)
    | :whois(_)
    | :topic(_)
    | :room_modes(_)
    | :bans(_)
    | :guests(_)
    | :user_modes(_, _)
}

// Nor does the refusal of an outsider's command depend on what's in the room.
pub fn refusals_give_nothing_away(
  edit a: Chat,
  edit b: Chat,
  sender: ClientId,
  command: Command,
) -> ProofOnly<Bool> fails nothing {
  proved require looks_the_same(a, b, sender) and is_intrusion(a, sender, command)
  claim result

  proof rooms.same_rooms_are_found(a.rooms, b.rooms, sender, a.people.signed_in)
  proof rooms.same_rooms_are_joined(a.rooms, b.rooms, sender, a.people.signed_in)
  first = a.handle(sender, command)
  second = b.handle(sender, command)

  // The search is too long unless it takes one command at a time.
  prove if command is :join(_) { identical(first, second) }
  prove if command is :part(_, _) { identical(first, second) }
  prove if command is :privmsg(_, _) { identical(first, second) }
  prove if command is :notice(room, _) and names.is_room_name(room) {
    first.is_empty() and second.is_empty()
  }

  prove if command is :notice(target, _) and not names.is_room_name(target) {
    identical(first, second)
  } by {
    cases a.people.has_registered(sender)
  }

  prove if command is :set_topic(_, _) { identical(first, second) }
  prove if command is :invite(_, _) { identical(first, second) }
  prove if command is :kick(_, _, _) { identical(first, second) }
  prove if command is :clear(_, _) { identical(first, second) }
  prove if command is :set_mode(_, _, _) { identical(first, second) }
  proof_only(identical(first, second))
}

// Whether this tries to act in a closed room from outside. A guest's or a panelist's JOIN doesn't
// count.
spec fn is_intrusion(state: Chat, sender: ClientId, command: Command) -> Bool {
  match command {
    :join(room) =>
      state.rooms.shuts_out(fold(room), sender) and not state.may_enter(fold(room), sender)
    :privmsg(room, _)
      | :notice(room, _)
      | :part(room, _)
      | :invite(_, room)
      | :kick(room, _, _)
      | :clear(room, _)
      | :set_topic(room, _)
      | :set_mode(room, _, _) => state.rooms.shuts_out(fold(room), sender)
    else => false
  }
}

proof fn names_agrees(a: Chat, b: Chat, asker: ClientId, name: [u8]) {
  require looks_the_same(a, b, asker)
  claim if a.names(asker, name) returns x and b.names(asker, name) returns y { identical(x, y) }
}

proof fn who_agrees(a: Chat, b: Chat, asker: ClientId, name: [u8]) {
  require looks_the_same(a, b, asker)
  claim if a.who(asker, name) returns x and b.who(asker, name) returns y { identical(x, y) }
}

proof fn whois_agrees(a: Chat, b: Chat, asker: ClientId, name: [u8]) {
  require looks_the_same(a, b, asker)
  claim if a.whois(asker, name) returns x and b.whois(asker, name) returns y { identical(x, y) }

  if a.people.find(name) is some(id) {
    rooms.same_rooms_are_shown(a.rooms, b.rooms, id, asker, a.people.signed_in)
    rooms.same_rooms_are_each_found(
      a.rooms,
      b.rooms,
      a.rooms.seen_in(id, asker),
      asker,
      a.people.signed_in,
    )
  }
}

proof fn guests_agrees(a: Chat, b: Chat, asker: ClientId, name: [u8]) {
  require looks_the_same(a, b, asker)
  claim if a.guests(asker, name) returns x and b.guests(asker, name) returns y { identical(x, y) }
}

proof fn list_agrees(a: Chat, b: Chat, asker: ClientId, wanted: [List<u8>]) {
  require looks_the_same(a, b, asker)
  claim if a.list(asker, wanted) returns x and b.list(asker, wanted) returns y { identical(x, y) }

  rooms.same_rooms_are_each_found(a.rooms, b.rooms, wanted, asker, a.people.signed_in)
}
