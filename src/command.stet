// Works out what a client's line asks for.
import ./names
import ./password { Password }
import ./people { Profile }
import ./refusal { Refusal }
import ./wire

const max_user_size = 10
pub const max_topic_size = 300  // This fits in every line that quotes a topic.

// The modes of a room that can be turned on and off.
pub type Mode = closed | topic_locked | chair(nick: List<u8>)

pub type Command =
  | password(Password)
  | nick(List<u8>)
  | user(Profile)
  | ping(token: List<u8>)
  | quit(reason: List<u8>)
  | motd
  | join(room: List<u8>)
  | part(room: List<u8>, reason: List<u8>?)
  | part_all
  | privmsg(target: List<u8>, text: List<u8>)
  | notice(target: List<u8>, text: List<u8>)
  | invite(nick: List<u8>, room: List<u8>)
  | kick(room: List<u8>, nick: List<u8>, reason: List<u8>?)
  | clear(room: List<u8>, reason: List<u8>?)  // KICK of "*"
  | topic(room: List<u8>)
  | set_topic(room: List<u8>, topic: List<u8>)
  | set_mode(room: List<u8>, mode: Mode, is_on: Bool)
  | room_modes(room: List<u8>)
  | user_modes(nick: List<u8>, flags: List<u8>)
  | bans(room: List<u8>)
  | guests(room: List<u8>)
  | names(room: List<u8>)
  | list(rooms: List<List<u8>>?)  // With none, it's all of them.
  | who(room_or_nick: List<u8>)
  | whois(nick: List<u8>)
  | refused(Refusal)  // The line makes no sense, whoever sent it.

// A line with several targets, such as "JOIN #a,#b", gives a command for each. So each succeeds or
// fails by itself, and no one command makes a great deal of output.
pub fn parse(line: [u8]) -> List<Command> {
  message = wire.parse(line) else return []
  commands(message.verb, message.params) catch refusal { [:refused(refusal)] }
}

fn commands(verb: [u8], params: [List<u8>]) -> List<Command> fails Refusal {
  match verb.utf8_lossy() {
    "PASS" => {
      [password, ..] = params else fail Refusal(:missing_params, [verb])
      [:password(Password(password))]
    }
    "NICK" => [:nick(given(params, 0) else fail Refusal(:no_nick_given))]
    "USER" => {
      [user, _, _, real_name, ..] = params else fail Refusal(:missing_params, [verb])
      [:user(Profile { user: safe_user(user), real_name })]
    }
    "PING" => [:ping(given(params, 0) else fail Refusal(:no_origin))]
    "PONG" => []
    // The prefix keeps a client's own reason from passing for one of the server's.
    "QUIT" => [:quit(if given(params, 0) is some(why) { concat(["Quit: ", why]) } else { "Quit" })]
    "MOTD" => [:motd]
    "JOIN" => {
      [rooms, ..] = params else fail Refusal(:missing_params, [verb])
      if rooms == "0" { [:part_all] } else { rooms.split(',').map(room => :join(room)) }
    }
    "PART" => {
      [rooms, ..] = params else fail Refusal(:missing_params, [verb])
      rooms.split(',').map(room => :part(room, given(params, 1)))
    }
    "PRIVMSG" => {
      targets = given(params, 0) else fail Refusal(:no_recipient)
      text = given(params, 1) else fail Refusal(:no_text)
      targets.split(',').map(target => :privmsg(target, text))
    }
    "NOTICE" => {
      targets = given(params, 0) else return []
      text = given(params, 1) else return []
      targets.split(',').map(target => :notice(target, text))
    }
    "INVITE" => {
      [nick, room, ..] = params else fail Refusal(:missing_params, [verb])
      [:invite(nick, room)]
    }
    "KICK" => {
      [rooms, nicks, ..] = params else fail Refusal(:missing_params, [verb])
      kick_commands(rooms.split(',').list(), nicks.split(',').list(), given(params, 2))
    }
    "TOPIC" => match params {
      [] => fail Refusal(:missing_params, [verb])
      [room] => [:topic(room)]
      [room, topic, ..] => [:set_topic(room, wire.shorten(topic, max_topic_size))]
    }
    "MODE" => {
      [target, ..] = params else fail Refusal(:missing_params, [verb])
      if not names.is_room_name(target) { return [:user_modes(target, given(params, 1) else [])] }
      if params.size == 1 { [:room_modes(target)] } else { mode_commands(target, params[1..]) }
    }
    "NAMES" => (given(params, 0) else "*").split(',').map(room => :names(room))
    "LIST" => [:list(given(params, 0).map(rooms => rooms.split(',').map(room => copy room)))]
    "WHO" => [:who(given(params, 0) else "*")]
    "WHOIS" => {
      // A server's name may come before the nicknames.
      nicks = given(params, 1) else given(params, 0) else fail Refusal(:no_nick_given)
      nicks.split(',').map(nick => :whois(nick))
    }
    else => fail Refusal(:unknown_command, [verb])
  }
}

// There's either one room, or one for each nickname.
fn kick_commands(rooms: [[u8]], nicks: [[u8]], reason: List<u8>?) -> List<Command> fails Refusal {
  if rooms.size == 1 {
    return nicks.map(nick => kick_command(rooms[0], nick, reason))
  }

  if rooms.size != nicks.size { fail Refusal(:missing_params, ["KICK"]) }
  List.filled_by(nicks.size, i => kick_command(rooms[i], nicks[i], reason))
}

fn kick_command(room: [u8], nick: [u8], reason: List<u8>?) -> Command {
  if nick == "*" { :clear(room, reason) } else { :kick(room, nick, reason) }
}

// Reads words such as "+io-o ann bob" or "+o ann +i". One bad flag refuses them all, since there's
// no telling which of the words after it were meant for it.
fn mode_commands(room: [u8], words: [List<u8>]) -> List<Command> fails Refusal {
  var found = List<Command>(), next = 0
  while next < words.size {
    flags = words[next]
    next += 1
    var is_on = true
    for flag in flags {
      match flag {
        '+' | '-' => is_on = flag == '+'
        'i' | 't' => {
          mode: Mode = if flag == 'i' { :closed } else { :topic_locked }

          // Only the last setting counts, or "-i+i" would open the room for a moment.
          found.retain(earlier => not (earlier is :set_mode(_, other, _) and other == mode))
          found.push(:set_mode(room, mode, is_on))
        }
        'o' => {
          nick = given(words, next) else fail Refusal(:missing_params, ["MODE"])
          next += 1
          found.push(:set_mode(room, :chair(nick), is_on))
        }
        'n' if is_on => {}  // Every room refuses messages from outside.
        'b' if next == words.size => found.push(:bans(room))
        'I' if is_on and next == words.size => found.push(:guests(room))
        else => fail Refusal(:unknown_mode, [[flag]])
      }
    }
  }

  found
}

// A parameter, unless it's missing or empty.
fn given(params: [List<u8>], at: Int) -> List<u8>? {
  param = try params.get(at)
  if param.is_empty() { none } else { param }
}

// Others see this between "nick!" and "@host", so it mustn't be able to imitate either.
fn safe_user(user: [u8]) -> List<u8> {
  user.first_items(max_user_size).map(byte => {
    if byte.is_letter() or byte.is_digit() or byte is '-' | '.' { byte } else { '_' }
  })
}
