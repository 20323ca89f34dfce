// The commands that act in a room.
part of chat

fn Chat.act(edit self, actor: ClientId, room: [u8], action: Action) -> Outcome fails Refusal {
  proved require action is not :join or @people.has_registered(actor)

  @rooms.apply(room, actor, action, @people.signed_in) catch problem {
    if problem is :not_a_member | :already_in_room and action.target() is some(target) {
      fail Refusal(problem, [@people.at(target).name(), room])
    }

    fail Refusal(problem, [room])
  }
}

// Tells an action's witnesses of it, as ":actor verb room words :text".
fn Chat.announce(
  self,
  actor: ClientId,
  outcome: Outcome,
  verb: Str,
  words: [[u8]] = [],
  text: [u8]? = none,
) -> Post {
  claim result.to == outcome.witnesses and @people.signs_as(actor, result.line.parts.source)
  claim result.line.parts.verb == verb and result.line.parts.words.first() == outcome.room_name

  line = Line(@people.at(actor).source(), verb, preceded(outcome.room_name, words), text)
  Post { to: outcome.witnesses, line }
}

// `mover` has just left the room or come in, and isn't told.
fn Chat.announce_successor(self, outcome: Outcome, mover: ClientId) -> List<Post> {
  successor = outcome.successor else return []
  line = Line(server_name, "MODE", [outcome.room_name, "+o", @people.at(successor).name()])
  [Post { to: outcome.witnesses.filter(id => id != mover), line, new_chair_of: outcome.room_name }]
}

fn Chat.join(edit self, sender: ClientId, room: [u8]) -> List<Post> fails Refusal {
  proved require @people.has_registered(sender)
  claim kept_the_rules(old self, @rooms, sender)
  claim did_as_asked(old self, @rooms, sender, :join(room))
  claim obeyed(old self, @rooms, sender, :join(room))
  claim if succeeds { told_rightly(result, old self, sender, :join(room)) }
  claim if succeeds {
    showed_the_messages(result, old @rooms, @rooms, sender, fold(room))
  } else {
    identical(@rooms, old @rooms)
  }

  if @rooms.find(room, sender) is some(found) and found.members.has(sender) { return [] }
  outcome = @act(sender, room, :join)
  var posts: List<Post> = [@announce(sender, outcome, "JOIN")]
  posts.append(@announce_successor(outcome, sender))
  if @has_topic(sender, room) { posts.append(@topic(sender, room)) }
  prove has_no_notice(posts)
  posts.append(@names(sender, room))
  prove has_no_notice(posts) and posts[posts.size - 1].line.parts.verb == "366"
  prove identical(@rooms.messages(fold(room)), (old @rooms).messages(fold(room)))
  posts + @recent_messages(sender, room)
}

fn Chat.part(edit self, sender: ClientId, room: [u8], reason: [u8]?) -> List<Post> fails Refusal {
  claim kept_the_rules(old self, @rooms, sender)
  claim did_as_asked(old self, @rooms, sender, :part(room, reason))
  claim obeyed(old self, @rooms, sender, :part(room, reason))
  claim only_withdrew(old @rooms, @rooms, sender)
  claim succeeds == (old @rooms).is_member(fold(room), sender)
  claim if succeeds {
    every post in result { tells_one_room(post, old @rooms, sender) }
  }

  claim if succeeds { told_rightly(result, old self, sender, :part(room, reason)) }

  outcome = @act(sender, room, :leave)
  [@announce(sender, outcome, "PART", [], reason)] + @announce_successor(outcome, sender)
}

fn Chat.part_all(edit self, sender: ClientId) -> List<Post> fails Refusal {
  claim kept_the_rules(old self, @rooms, sender)
  claim did_as_asked(old self, @rooms, sender, :part_all)
  claim obeyed(old self, @rooms, sender, :part_all)
  claim if succeeds { told_rightly(result, old self, sender, :part_all) }
  claim if succeeds { kept_rooms_apart(result, old @rooms, sender, :part_all) }

  var posts = List<Post>()
  joined = @rooms.joined_by(sender)
  for at, room in joined {
    invariant every name in joined[at..] { @rooms.is_member(fold(name), sender) }
    invariant every name in joined[..at] { not @rooms.is_member(fold(name), sender) }
    invariant only_withdrew(old @rooms, @rooms, sender)
    invariant every post in posts {
      tells_one_room(post, old @rooms, sender) and is_signed(post, @people, sender)
    }

    invariant every key: Folded {
      @rooms.is_guest(key, sender) == (old @rooms).is_guest(key, sender)
    }

    spec before = @rooms
    posts.append(@part(sender, room, none))
    proof rooms.withdrawals_add_up(old @rooms, before, @rooms, sender)
  }

  posts
}

fn Chat.say(edit self, sender: ClientId, verb: Str, target: [u8], text: [u8]) -> List<Post>
    fails Refusal {
  claim kept_the_rules(old self, @rooms, sender)
  claim did_as_asked(old self, @rooms, sender, :privmsg(target, text))
  claim if succeeds {
    told_rightly(result, old self, sender, :privmsg(target, text))
  }

  claim if succeeds {
    reached_its_audience(result, old self, sender, target)
  } else {
    reached_its_audience([], old self, sender, target)
  }

  if names.is_room_name(target) {
    outcome = @act(sender, target, :speak(@people.at(sender).name(), text))
    post = @announce(sender, outcome, verb, [], text)
    return [Post { ..post, to: post.to.filter(id => id != sender) }]
  }

  receiver = @find_person(target)
  line = Line(@people.at(sender).source(), verb, [@people.at(receiver).name()], text)
  [Post { to: [receiver], line }]
}

// The RFC allows an invitation to a room that doesn't exist. It's passed on, and gives no right.
fn Chat.invite(edit self, sender: ClientId, nick: [u8], room: [u8]) -> List<Post> fails Refusal {
  claim kept_the_rules(old self, @rooms, sender)
  claim did_as_asked(old self, @rooms, sender, :invite(nick, room))
  claim obeyed(old self, @rooms, sender, :invite(nick, room))
  claim if succeeds { told_rightly(result, old self, sender, :invite(nick, room)) }

  guest = @find_person(nick)
  if not names.is_room_name(room) { fail Refusal(:no_such_room, [room]) }
  room_name = if @rooms.has(room) {
    @act(sender, room, :invite(guest)).room_name
  } else {
    copy room
  }

  guest_name = @people.at(guest).name()
  line = Line(@people.at(sender).source(), "INVITE", [guest_name, room_name])
  [@reply(sender, "341", [guest_name, room_name]), Post { to: [guest], line }]
}

// Finds whom a KICK or a MODE names. If nobody has that nickname, a panel room's member is still
// told if the draw forbids it.
fn Chat.find_target(
  self,
  sender: ClientId,
  room: [u8],
  nick: [u8],
  is_forbidden: fn(Panel) -> Bool,
) -> ClientId fails Refusal {
  @find_person(nick) catch refusal {
    panel = @rooms.find(room, sender)?.panel else fail refusal
    fail if is_forbidden(panel.value) { Refusal(:set_by_draw, [room]) } else { refusal }
  }
}

// IRC has no command to take back an invitation, so kicking a guest who hasn't come in does that.
fn Chat.kick(edit self, sender: ClientId, room: [u8], nick: [u8], reason: [u8]?) -> List<Post>
    fails Refusal {
  claim kept_the_rules(old self, @rooms, sender)
  claim did_as_asked(old self, @rooms, sender, :kick(room, nick, reason))
  claim obeyed(old self, @rooms, sender, :kick(room, nick, reason))
  claim if succeeds {
    told_rightly(result, old self, sender, :kick(room, nick, reason))
  }

  target = @find_target(sender, room, nick, panel => panel.has(fold(nick)))
  name = @people.at(target).name()
  if @rooms.find(room, sender) is some(found) and found.invited.has(target) {
    room_name = @act(sender, room, :uninvite(target)).room_name
    return [@confirm_uninvited(sender, target, room_name)]
  }

  outcome = @act(sender, room, :kick(target))
  own_name = @people.at(sender).name()
  kick = @announce(sender, outcome, "KICK", [name], reason else own_name)
  [kick] + @announce_successor(outcome, target)
}

// This names nobody, so a change of nickname can't dodge it.
fn Chat.clear(edit self, sender: ClientId, room: [u8], reason: [u8]?) -> List<Post> fails Refusal {
  claim kept_the_rules(old self, @rooms, sender)
  claim did_as_asked(old self, @rooms, sender, :clear(room, reason))
  claim obeyed(old self, @rooms, sender, :clear(room, reason))
  claim if succeeds { told_rightly(result, old self, sender, :clear(room, reason)) }

  outcome = @act(sender, room, :clear)
  if outcome.cleared_members.is_empty() and outcome.cleared_guests.is_empty() {
    return [@reply(sender, "NOTICE", [], concat(["Nobody to clear from ", outcome.room_name]))]
  }

  own_name = @people.at(sender).name()
  @announce_cleared(@people.at(sender).source(), outcome, reason else own_name)
    + outcome.cleared_guests.map(guest => @confirm_uninvited(sender, guest, outcome.room_name))
}

// The members go one after another, so none hears of those who go after them. `source` is the chair
// who cleared the room, or the server for a new draw.
fn Chat.announce_cleared(self, source: [u8], outcome: Outcome, reason: [u8]) -> List<Post> {
  claim every post in result {
    post.line.parts.source == source and every id in post.to { outcome.witnesses.has(id) }
  }

  var posts = List<Post>(), remaining = outcome.witnesses
  for member in outcome.cleared_members {
    invariant every id in remaining { outcome.witnesses.has(id) }

    line = Line(source, "KICK", [outcome.room_name, @people.at(member).name()], reason)
    posts.push(Post { to: remaining, line })
    remaining.retain(id => id != member)
  }

  posts
}

fn Chat.confirm_uninvited(self, chair: ClientId, guest: ClientId, room: [u8]) -> Post {
  claim is_reply(result, chair)

  text = concat([@people.at(guest).name(), " is no longer invited to ", room])
  @reply(chair, "NOTICE", [], text)
}

fn Chat.set_topic(edit self, sender: ClientId, room: [u8], topic: [u8]) -> List<Post>
    fails Refusal {
  claim kept_the_rules(old self, @rooms, sender)
  claim did_as_asked(old self, @rooms, sender, :set_topic(room, topic))
  claim if succeeds {
    told_rightly(result, old self, sender, :set_topic(room, topic))
  }

  outcome = @act(sender, room, :set_topic(topic))
  [@announce(sender, outcome, "TOPIC", [], topic)]
}

fn Chat.set_mode(edit self, sender: ClientId, room: [u8], mode: Mode, is_on: Bool) -> List<Post>
    fails Refusal {
  claim kept_the_rules(old self, @rooms, sender)
  claim did_as_asked(old self, @rooms, sender, :set_mode(room, mode, is_on))
  claim obeyed(old self, @rooms, sender, :set_mode(room, mode, is_on))
  claim if succeeds {
    told_rightly(result, old self, sender, :set_mode(room, mode, is_on))
  }

  sign = if is_on { "+" } else { "-" }
  match mode {
    :closed => {
      had_topic = @has_topic(sender, room)
      outcome = @act(sender, room, :set_closed(is_on))
      change = @announce(sender, outcome, "MODE", ["{sign}i"])
      if @has_topic(sender, room) == had_topic { return [change] }
      [change, @announce(sender, outcome, "TOPIC", [], "")]
    }
    :topic_locked => {
      outcome = @act(sender, room, :set_topic_locked(is_on))
      [@announce(sender, outcome, "MODE", ["{sign}t"])]
    }
    :chair(nick) => {
      target = @find_target(sender, room, nick, _ => true)
      outcome = @act(sender, room, :set_chair(target, is_on))
      [@announce(sender, outcome, "MODE", ["{sign}o", @people.at(target).name()])]
    }
  }
}

fn Chat.quit(edit self, sender: ClientId, reason: [u8]) -> List<Post> {
  claim kept_the_rules(old self, @rooms, sender)
  claim did_as_asked(old self, @rooms, sender, :quit(reason))
  claim obeyed(old self, @rooms, sender, :quit(reason))
  claim told_rightly(result, old self, sender, :quit(reason))
  claim kept_rooms_apart(result, old @rooms, sender, :quit(reason))

  var posts = List<Post>()
  if @is_registered(sender) {
    line = Line(@people.at(sender).source(), "QUIT", [], reason)
    posts.push(Post { to: @rooms.neighbors(sender), line })
  }

  spec before = @rooms
  posts.append(@vacate_rooms(sender))
  spec vacated = @rooms
  @decline_invitations(sender)
  proof rooms.withdrawals_add_up(before, vacated, @rooms, sender)
  @people.remove(sender)
  posts
}

// Leaves every room with no PART, and announces only the new chairs.
fn Chat.vacate_rooms(edit self, sender: ClientId) -> List<Post> {
  claim only_withdrew(old @rooms, @rooms, sender)
  claim every key: Folded { not @rooms.is_member(key, sender) }
  claim every post in result {
    tells_one_room(post, old @rooms, sender) and is_signed(post, @people, sender)
  }

  var posts = List<Post>()
  joined = @rooms.joined_by(sender)
  for at, room in joined {
    invariant only_withdrew(old @rooms, @rooms, sender)
    invariant every name in joined[..at] { not @rooms.is_member(fold(name), sender) }
    invariant every post in posts {
      tells_one_room(post, old @rooms, sender) and is_signed(post, @people, sender)
    }

    spec before = @rooms
    outcome = @act(sender, room, :leave) catch _ { panic("a member can always leave") }
    proof rooms.withdrawals_add_up(old @rooms, before, @rooms, sender)
    posts.append(@announce_successor(outcome, sender))
  }

  posts
}

fn Chat.decline_invitations(edit self, sender: ClientId) {
  claim only_withdrew(old @rooms, @rooms, sender)
  claim every key: Folded { not @rooms.is_guest(key, sender) }

  invited = @rooms.invited_to(sender)
  for at, room in invited {
    invariant only_withdrew(old @rooms, @rooms, sender)
    invariant every name in invited[..at] { not @rooms.is_guest(fold(name), sender) }

    spec before = @rooms
    _ = @act(sender, room, :decline) catch _ { panic("a guest can always decline") }
    proof rooms.withdrawals_add_up(old @rooms, before, @rooms, sender)
  }
}
