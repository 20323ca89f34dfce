// The terms of the claims about who is told of a command, and in whose name.
part of chat

spec fn told_rightly(posts: [Post], before: Chat, sender: ClientId, command: Command) -> Bool {
  every post in posts {
    is_signed(post, before.people, sender)
      and every id in post.to { id == sender or is_audience(before, sender, command, id) }
  }
}

// A line bears its sender's own name. The server's name is only on a reply, or on the MODE line
// that announces a successor, which has no text for anyone to write in.
spec fn is_signed(post: Post, people: People, sender: ClientId) -> Bool {
  parts = post.line.parts
  people.signs_as(sender, parts.source)
    or is_reply(post, sender)
    or (parts.source == server_name and parts.verb == "MODE" and parts.text is none)
}

spec fn is_reply(post: Post, asker: ClientId) -> Bool {
  post.to == [asker] and post.line.parts.source == server_name
}

// Who may hear of a command, apart from its sender.
pub spec fn is_audience(before: Chat, sender: ClientId, command: Command, id: ClientId) -> Bool {
  match command {
    :privmsg(target, _) | :notice(target, _) => if names.is_room_name(target) {
      before.rooms.is_member(fold(target), id)
    } else {
      before.people.answers_to(id, target)
    }
    :invite(nick, _) => before.people.answers_to(id, nick)
    :join(room)
        | :part(room, _)
        | :kick(room, _, _)
        | :clear(room, _)
        | :set_topic(room, _)
        | :set_mode(room, _, _) => {
      before.rooms.is_member(fold(room), id)
    }
    :nick(_) | :quit(_) | :part_all => before.rooms.share_a_room(sender, id)
    else => false
  }
}

// Any two who share a room now did so before.
pub spec fn Chat.has_no_new_neighbors(self, before: Chat) -> Bool {
  every a: ClientId {
    every b: ClientId {
      before.rooms.share_a_room(a, b) or not @rooms.share_a_room(a, b)
    }
  }
}

// A server that said nothing would keep the rule above. A message goes to the nickname's holder, or
// from a room's member to all the others.
spec fn reached_its_audience(posts: [Post], before: Chat, sender: ClientId, target: [u8]) -> Bool {
  every id: ClientId {
    if is_listening(before, sender, target, id) { posts.size == 1 and posts[0].to.has(id) }
  }
}

spec fn is_listening(before: Chat, sender: ClientId, target: [u8], id: ClientId) -> Bool {
  if not names.is_room_name(target) { return before.people.answers_to(id, target) }
  id != sender
    and before.rooms.is_member(fold(target), sender)
    and before.rooms.is_member(fold(target), id)
}

// A JOIN that lets someone in ends with a 366 and then the room's messages, in order, for them
// alone. No JOIN sends any other NOTICE.
spec fn showed_the_messages(
  posts: [Post],
  before: Rooms,
  after: Rooms,
  joiner: ClientId,
  key: Folded,
) -> Bool {
  opaque

  if before.is_member(key, joiner) or not after.is_member(key, joiner) {
    return has_no_notice(posts)
  }

  start = posts.size - before.messages(key).size
  start > 0
    and has_no_notice(posts[..start])
    and posts[start - 1].line.parts.verb == "366"
    and quotes_each(posts[start..], before.messages(key), joiner, key)
}

spec fn has_no_notice(posts: [Post]) -> Bool {
  every post in posts { post.line.parts.verb != "NOTICE" }
}

spec fn quotes_each(
  posts: [Post],
  messages: [Frozen<rooms.Message>],
  joiner: ClientId,
  key: Folded,
) -> Bool {
  posts.size == messages.size and every i in 0..posts.size {
    parts = posts[i].line.parts
    is_reply(posts[i], joiner)
      and parts.verb == "NOTICE"
      and parts.words.size == 1
      and fold(parts.words[0]) == key
      and parts.text is some(text)
      and text == "<" + messages[i].nick + "> " + messages[i].text
  }
}

// A chair is shown everyone who holds an invitation, and nobody else. Anyone else is shown no
// guest.
spec fn listed_the_guests(posts: [Post], before: Chat, asker: ClientId, room: [u8]) -> Bool {
  key = fold(room)
  if not before.rooms.is_chair(key, asker) {
    return every post in posts { post.line.parts.verb != "346" }
  }

  misses_nobody = every id: ClientId {
    if before.rooms.is_guest(key, id) {
      any post in posts {
        is_reply(post, asker) and shows_guest(post, before.people, id)
      }
    }
  }

  misses_nobody and every post in posts {
    if post.line.parts.verb == "346" {
      any id: ClientId {
        before.rooms.is_guest(key, id) and shows_guest(post, before.people, id)
      }
    }
  }
}

spec fn shows_guest(post: Post, people: People, id: ClientId) -> Bool {
  parts = post.line.parts
  parts.verb == "346" and parts.words.size == 3 and people.is_called(id, parts.words[2])
}

// JOIN 0 and QUIT act in several rooms at once. Each of their lines names one room, and goes only
// to those who were in that one. The exception is the QUIT line itself, which names none.
spec fn kept_rooms_apart(posts: [Post], before: Rooms, sender: ClientId, command: Command) -> Bool {
  every post in posts {
    is_reply(post, sender)
      or tells_one_room(post, before, sender)
      or is_quit_line(post.line, command)
  }
}

spec fn tells_one_room(post: Post, before: Rooms, sender: ClientId) -> Bool {
  post.line.parts.words.first() is some(room)
    and before.is_member(fold(room), sender)
    and every id in post.to { before.is_member(fold(room), id) }
}

spec fn is_quit_line(line: Line, command: Command) -> Bool {
  command is :quit(reason) and line.parts.words.is_empty() and line.parts.text == reason
}
