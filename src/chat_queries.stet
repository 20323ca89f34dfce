// The commands that ask about rooms and people.
part of chat

fn Chat.names(self, asker: ClientId, name: [u8]) -> List<Post> {
  claim every post in result { is_reply(post, asker) }
  claim has_no_notice(result) and result.last() is some(last) and last.line.parts.verb == "366"

  end = "End of NAMES list"
  room = @rooms.find(name, asker) else return [@reply(asker, "366", [wire.as_word(name)], end)]
  nicks = room.members.map(id => concat([chair_mark(room, id), @people.at(id).name()]))
  @reply_with_list(asker, "353", ["=", room.name], nicks) + [@reply(asker, "366", [room.name], end)]
}

// These come from the server, so that nobody takes one for something just said.
fn Chat.recent_messages(self, asker: ClientId, name: [u8]) -> List<Post> {
  claim every post in result { is_reply(post, asker) }
  claim quotes_each(result, @rooms.messages(fold(name)), asker, fold(name))

  room = @rooms.find(name, asker) else panic("whoever has joined a room can see it")
  room.messages.map(message => {
    text = concat(["<", message.nick, "> ", message.text])
    Post { to: [asker], line: Line(server_name, "NOTICE", [room.name], text) }
  })
}

fn Chat.list(self, asker: ClientId, wanted: [List<u8>]) -> List<Post> {
  claim every post in result { is_reply(post, asker) }

  @list_found(asker, @rooms.find_each(wanted, asker))
}

fn Chat.list_found(self, asker: ClientId, found: [read Room]) -> List<Post> {
  entries = found.map(room => @reply(asker, "322", [room.name, "{room.members.size}"], room.topic))
  entries + [@reply(asker, "323", [], "End of LIST")]
}

fn Chat.who(self, asker: ClientId, name: [u8]) -> List<Post> {
  claim every post in result { is_reply(post, asker) }

  entries: List<Post> = if @rooms.find(name, asker) is some(room) {
    @who_entries(asker, room)
  } else if @people.find(name) is some(id) {
    [@who_entry(asker, id, "*", "")]
  } else {
    []
  }

  entries + [@reply(asker, "315", [wire.as_word(name)], "End of WHO list")]
}

fn Chat.who_entries(self, asker: ClientId, room: Room) -> List<Post> {
  room.members.map(id => @who_entry(asker, id, room.name, chair_mark(room, id)))
}

fn Chat.who_entry(self, asker: ClientId, id: ClientId, room: [u8], mark: Str) -> Post {
  person = @people.at(id)
  profile = person.details()
  @reply(
    asker,
    "352",
    [room, profile.user, person.host, server_name, person.name(), "H{mark}"],
    concat(["0 ", profile.real_name]),
  )
}

fn Chat.whois(self, asker: ClientId, nick: [u8]) -> List<Post> {
  claim every post in result { is_reply(post, asker) }

  end = @reply(asker, "318", [wire.as_word(nick)], "End of WHOIS list")
  id = @people.find(nick) else return [@refuse(asker, Refusal(:no_such_nick, [nick])), end]
  person = @people.at(id)
  profile = person.details()
  user = @reply(asker, "311", [person.name(), profile.user, person.host, "*"], profile.real_name)
  visible_rooms = @rooms.find_each(@rooms.seen_in(id, asker), asker)
    .map(room => concat([chair_mark(room, id), room.name]))
  [user] + @reply_with_list(asker, "319", [person.name()], visible_rooms) + [end]
}

fn Chat.topic(self, asker: ClientId, name: [u8]) -> List<Post> fails Refusal {
  claim if succeeds {
    every post in result { is_reply(post, asker) }
  }

  claim if succeeds { has_no_notice(result) }

  room = @look_at(asker, name)
  if room.topic.is_empty() {
    return [@reply(asker, "331", [room.name], "No topic is set")]
  }

  [@reply(asker, "332", [room.name], room.topic)]
}

fn Chat.has_topic(self, asker: ClientId, name: [u8]) -> Bool {
  @rooms.find(name, asker) is some(room) and not room.topic.is_empty()
}

fn Chat.room_modes(self, asker: ClientId, name: [u8]) -> List<Post> fails Refusal {
  claim if succeeds {
    every post in result { is_reply(post, asker) }
  }

  room = @look_at(asker, name)
  flags = "+{if room.is_closed { "i" } else { "" }}n{if room.is_topic_locked { "t" } else { "" }}"
  [@reply(asker, "324", [room.name, flags])]
}

fn Chat.guests(self, asker: ClientId, name: [u8]) -> List<Post> fails Refusal {
  claim succeeds == @rooms.is_chair(fold(name), asker)
  claim if succeeds { listed_the_guests(result, self, asker, name) }
  claim if succeeds {
    every post in result { is_reply(post, asker) }
  }

  room = @rooms.find_as_chair(name, asker, @people.signed_in) catch problem {
    fail Refusal(problem, [name])
  }

  entries = room.invited.keys().map(id => @reply(asker, "346", [room.name, @people.at(id).name()]))
  entries + [@reply(asker, "347", [room.name], "End of channel invite list")]
}

// There are no user modes but +o, which the RFC says that nobody can give themselves.
fn Chat.user_modes(self, asker: ClientId, nick: [u8], flags: [u8]) -> List<Post> fails Refusal {
  claim if succeeds {
    every post in result { is_reply(post, asker) }
  }

  if @find_person(nick) != asker { fail Refusal(:not_your_mode) }
  if flags.any(flag => flag is not '+' | '-' | 'o' | 'O') { fail Refusal(:unknown_user_mode) }
  [@reply(asker, "221", ["+"])]
}

fn Chat.look_at(self, asker: ClientId, name: [u8]) -> read Room fails Refusal {
  @rooms.find(name, asker)
    else fail Refusal(if @rooms.has(name) { :not_in_room } else { :no_such_room }, [name])
}

fn chair_mark(room: Room, id: ClientId) -> Str {
  if room.chairs.has(id) { "@" } else { "" }
}

// Sends the items on as many lines as they need.
fn Chat.reply_with_list(
  self,
  to: ClientId,
  code: Str,
  words: [[u8]],
  items: [List<u8>],
) -> List<Post> {
  claim every post in result { is_reply(post, to) and post.line.parts.verb == code }

  width = wire.max_line_size - @reply(to, code, words, "").line.bytes.size
  var texts = List<List<u8>>()
  for item in items {
    if texts.last() is some(text) and text.size + 1 + item.size <= width {
      texts[texts.size - 1].append(concat([" ", item]))
    } else {
      texts.push(item)
    }
  }

  texts.map(text => @reply(to, code, words, text))
}
