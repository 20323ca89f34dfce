// Carries out each command, and says who is to be told what. Nothing here waits or sends.
part chat_actions, chat_audience, chat_draw, chat_queries, chat_rules, chat_secrecy

import shared_state { Visitor }
import ./command { Command, Mode, max_topic_size }
import ./draw { Draw, Panel }
import ./names { Folded, fold }
import ./people { ClientId, People, Profile }
import ./refusal { Refusal }
import ./rooms {
  Action, Outcome, Room, Rooms, look_alike, nobody_intruded, only_chairs_ruled, only_withdrew,
}
import ./wire { Line, server_name }

const version = "judge-room-1"

pub data Post {
  to: List<ClientId>,
  line: Line,
  new_chair_of: List<u8>? = none,  // the room, if this says who has taken it over
}

pub type Chat { people: People, rooms: Rooms, started: Moment }
  // Nobody is in a room before registering, so nobody becomes a judge while they're in one.
  claim every key: Folded {
    every id: ClientId {
      if @rooms.is_member(key, id) { @people.has_registered(id) }
    }
  }

  // The drawn chair chairs a panel room whenever present, and nobody else ever does.
  claim every key: Folded {
    every id: ClientId {
      if @rooms.is_member(key, id) and @rooms.panel(key) is not none {
        @rooms.is_chair(key, id) == @rooms.is_drawn_chair(key, id, @people.signed_in)
      }
    }
  }

pub fn Chat.new(started: Moment, draw: Draw) -> Chat {
  Chat { people: People(draw.passwords), rooms: Rooms(draw), started }
}

pub fn Chat.visit_tables(edit self, edit visitor: Visitor) {
  @people.visit_tables(edit visitor)
  @rooms.visit_tables(edit visitor)
}

pub fn Chat.connect(edit self, host: Str) -> ClientId {
  // A newcomer isn't taken for anyone who came before, and changes nothing for them.
  claim not (old @people).has_issued(result) and @people.is_same_but_for(old @people, result)
  claim identical(@rooms, old @rooms)
  claim not @people.signed_in.has(result) and @people.password_given(result) is none

  @people.add(host)
}

pub fn Chat.is_registered(self, id: ClientId) -> Bool { @people.at(id).is_registered() }

pub fn Chat.is_judge(self, id: ClientId) -> Bool { @people.signed_in.has(id) }

pub spec fn Chat.gave_no_judges_password(self, id: ClientId) -> Bool {
  every judge: Folded { not @people.gave_password_of(id, judge) }
}

// A command, and whose it counts as.
pub data Step { sender: ClientId, command: Command }

// What to pass to `handle`, in order, for a client's command. An attempt to sign in can close a
// connection, which counts as that connection's QUIT.
pub fn Chat.steps(self, sender: ClientId, command: Command) -> List<Step> {
  // Nobody can close a judge's connection without that judge's password.
  claim every step in result {
    step.sender == sender
      or (@people.signed_in.get(step.sender) is some(judge)
        and @people.gave_password_of(sender, judge))
  }

  // With it, every earlier connection goes before the NICK.
  claim if command is :nick(nick) and @may_sign_in(sender, nick) {
    result.last() == Step { sender, command } and every id: ClientId {
      if @people.signed_in.get(id) == fold(nick) {
        any step in result { step.sender == id and step.command is :quit(_) }
      }
    }
  }

  own = Step { sender, command }
  :nick(nick) = command else return [own]
  if not @people.is_signing_in(sender, nick) { return [own] }
  if not @people.knows_password(sender, fold(nick)) {
    return [own, Step { sender, command: :quit("Password incorrect") }]
  }

  earlier = @people.signed_in_as(fold(nick))
  earlier.map(id => Step { sender: id, command: :quit("Signed in elsewhere") }) + [own]
}

// After `:quit`, the sender is gone and mustn't be passed again.
pub fn Chat.handle(edit self, sender: ClientId, command: Command) -> List<Post> {
  claim kept_the_rules(old self, @rooms, sender)
  claim did_as_asked(old self, @rooms, sender, command)
  claim if (old @people).has_registered(sender) { obeyed(old self, @rooms, sender, command) }

  claim told_rightly(result, old self, sender, command)
  claim if command is :part_all | :quit(_) { kept_rooms_apart(result, old @rooms, sender, command) }
  claim if (old @people).has_registered(sender)
      and command is :privmsg(target, _) | :notice(target, _) {
    reached_its_audience(result, old self, sender, target)
  }

  claim if (old @people).has_registered(sender) and command is :guests(room) {
    listed_the_guests(result, old self, sender, room)
  }

  claim if command is :join(room) {
    showed_the_messages(result, old @rooms, @rooms, sender, fold(room))
  }

  // Nobody can rename anyone else, or take them off the server.
  claim @people.is_same_but_for(old @people, sender)
  claim signed_in_as_asked(old self, @people, sender, command)

  // Dropping or taking a nickname moves no invitation, membership or chair. Nor does listing
  // guests.
  claim if command is :nick(_) | :guests(_) { identical(@rooms, old @rooms) }

  @run(sender, command) catch refusal { [@refuse(sender, refusal)] }
}

fn Chat.run(edit self, sender: ClientId, command: Command) -> List<Post> fails Refusal {
  claim kept_the_rules(old self, @rooms, sender)
  claim did_as_asked(old self, @rooms, sender, command)
  claim if (old @people).has_registered(sender) { obeyed(old self, @rooms, sender, command) }

  claim if succeeds { told_rightly(result, old self, sender, command) }
  claim if succeeds and command is :part_all | :quit(_) {
    kept_rooms_apart(result, old @rooms, sender, command)
  }

  claim if (old @people).has_registered(sender)
      and command is :privmsg(target, _) | :notice(target, _) {
    if succeeds {
      reached_its_audience(result, old self, sender, target)
    } else {
      reached_its_audience([], old self, sender, target)
    }
  }

  claim if (old @people).has_registered(sender) and command is :guests(room) {
    if succeeds {
      listed_the_guests(result, old self, sender, room)
    } else {
      not (old @rooms).is_chair(fold(room), sender)
    }
  }

  claim if command is :join(room) {
    if succeeds {
      showed_the_messages(result, old @rooms, @rooms, sender, fold(room))
    } else {
      identical(@rooms, old @rooms)
    }
  }

  claim @people.is_same_but_for(old @people, sender)
  claim signed_in_as_asked(old self, @people, sender, command)
  claim if command is :nick(_) | :guests(_) { identical(@rooms, old @rooms) }

  is_registered = @is_registered(sender)
  match command {
    :refused(refusal) => fail refusal
    :password(_) | :user(_) if is_registered => fail Refusal(:already_registered)
    :password(password) => {
      @people.set_password(sender, password)
      []
    }
    :nick(nick) => @set_nick(sender, nick)
    :user(profile) => @set_profile(sender, profile)
    :ping(token) => [Post { to: [sender], line: Line(server_name, "PONG", [server_name], token) }]
    :quit(reason) => @quit(sender, reason)
    // The RFC forbids any reply to a NOTICE, even an error.
    :notice(_, _) if not is_registered => []
    :notice(target, text) => @say(sender, "NOTICE", target, text) catch _ { [] }
    _ if not is_registered => fail Refusal(:not_registered)
    :motd => fail Refusal(:no_motd)
    :join(room) => @join(sender, room)
    :part(room, reason) => @part(sender, room, reason)
    :part_all => @part_all(sender)
    :privmsg(target, text) => @say(sender, "PRIVMSG", target, text)
    :invite(nick, room) => @invite(sender, nick, room)
    :kick(room, nick, reason) => @kick(sender, room, nick, reason)
    :clear(room, reason) => @clear(sender, room, reason)
    :topic(room) => @topic(sender, room)
    :set_topic(room, topic) => @set_topic(sender, room, topic)
    :set_mode(room, mode, is_on) => @set_mode(sender, room, mode, is_on)
    :room_modes(room) => @room_modes(sender, room)
    :user_modes(nick, flags) => @user_modes(sender, nick, flags)
    // Many clients ask for this as they join.
    :bans(room) => [@reply(sender, "368", [room], "End of channel ban list")]
    :guests(room) => @guests(sender, room)
    :names(room) => @names(sender, room)
    :list(wanted) => @list(sender, wanted else @rooms.visible_to(sender))
    :who(room_or_nick) => @who(sender, room_or_nick)
    :whois(nick) => @whois(sender, nick)
  }
}

fn Chat.set_nick(edit self, sender: ClientId, nick: [u8]) -> List<Post> fails Refusal {
  claim if succeeds { told_rightly(result, old self, sender, :nick(nick)) }
  claim signed_in_as_asked(old self, @people, sender, :nick(nick))

  if not names.is_nick(nick) { fail Refusal(:bad_nick, [nick]) }
  before = copy @people.at(sender)
  if before.name() == nick { return [] }
  if @people.is_signing_in(sender, nick) and not @people.sign_in(sender, fold(nick)) {
    fail Refusal(:wrong_password)
  }

  if not @people.rename(sender, nick) { fail Refusal(:nick_in_use, [nick]) }
  if not before.is_registered() { return @welcome_if_registered(sender) }
  [Post { to: @rooms.neighbors(sender) + [sender], line: Line(before.source(), "NICK", [], nick) }]
}

fn Chat.set_profile(edit self, sender: ClientId, profile: Profile) -> List<Post> {
  claim @people.is_same_but_for(old @people, sender)
  claim signed_in_as_asked(old self, @people, sender, :user(profile))

  @people.set_profile(sender, profile)
  @welcome_if_registered(sender)
}

fn Chat.welcome_if_registered(self, id: ClientId) -> List<Post> {
  claim every post in result { is_reply(post, id) }

  if not @is_registered(id) { return [] }
  source = @people.at(id).source()
  features = [
    "CASEMAPPING=rfc1459",
    "CHANLIMIT=#&:{rooms.max_rooms_each}",
    "CHANMODES=,,,int",
    "CHANNELLEN={names.max_room_name_size}",
    "CHANTYPES=#&",
    "NICKLEN={names.max_nick_size}",
    "PREFIX=(o)@",
    "TOPICLEN={max_topic_size}",
  ].join(" ")
  drawn_in = @people.signed_in.get(id).map(judge => @rooms.drawn_for(judge)) else []
  [
    @reply(id, "001", [], concat(["Welcome to the Internet Relay Network ", source])),
    @reply(id, "002", [], "Your host is {server_name}, running version {version}"),
    @reply(id, "003", [], "This server was created {@started}"),
    @reply(id, "004", [server_name, version, "o", "inot"]),
    @reply(id, "005", [features], "are supported by this server"),
    @refuse(id, Refusal(:no_motd)),
  ] + drawn_in.map(room => @tell_drawn(id, room))
}

fn Chat.find_person(self, nick: [u8]) -> ClientId fails Refusal {
  @people.find(nick) else fail Refusal(:no_such_nick, [nick])
}

// A line from the server to one client, whose first word is that client's nickname.
fn Chat.reply(self, to: ClientId, code: Str, words: [[u8]], text: [u8]? = none) -> Post {
  claim is_reply(result, to)

  name = @people.at(to).name()
  Post { to: [to], line: Line(server_name, code, preceded(name, words), text) }
}

fn Chat.refuse(self, to: ClientId, refusal: Refusal) -> Post {
  @reply(to, refusal.problem.code, refusal.about.map(name => name[..]), refusal.problem.text)
}

fn preceded(first: [u8], rest: [[u8]]) -> List<[u8]> {
  var words: List<[u8]> = [first]
  words.extend(rest)
  words
}
