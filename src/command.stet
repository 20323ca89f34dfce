// Works out what a client's line asks for.
import ./people { Profile }
import ./refusal { Refusal }
import ./wire

const max_user_size = 10

pub type Command =
  | password
  | nick(List<u8>)
  | user(Profile)
  | ping(token: List<u8>)
  | quit(reason: List<u8>)
  | motd
  | join(room: List<u8>)
  | part(room: List<u8>, reason: List<u8>?)
  | part_all
  | privmsg(target: List<u8>, text: List<u8>)
  | notice(target: List<u8>, text: List<u8>)
  | names(room: List<u8>)
  | refused(Refusal)  // The line makes no sense, whoever sent it.

// A line with several targets, such as "JOIN #a,#b", gives a command for each. So each succeeds or
// fails by itself, and no one command makes a great deal of output.
pub fn parse(line: [u8]) -> List<Command> {
  message = wire.parse(line) else return []
  commands(message.verb, message.params) catch refusal { [:refused(refusal)] }
}

fn commands(verb: [u8], params: [List<u8>]) -> List<Command> fails Refusal {
  match verb.utf8_lossy() {
    "PASS" => {
      [_, ..] = params else fail Refusal(:missing_params, [verb])
      [:password]
    }
    "NICK" => [:nick(given(params, 0) else fail Refusal(:no_nick_given))]
    "USER" => {
      [user, _, _, real_name, ..] = params else fail Refusal(:missing_params, [verb])
      [:user(Profile { user: safe_user(user), real_name })]
    }
    "PING" => [:ping(given(params, 0) else fail Refusal(:no_origin))]
    "PONG" => []
    // The prefix keeps a client's own reason from passing for one of the server's.
    "QUIT" => [:quit(if given(params, 0) is some(why) { concat(["Quit: ", why]) } else { "Quit" })]
    "MOTD" => [:motd]
    "JOIN" => {
      [rooms, ..] = params else fail Refusal(:missing_params, [verb])
      if rooms == "0" { [:part_all] } else { rooms.split(',').map(room => :join(room)) }
    }
    "PART" => {
      [rooms, ..] = params else fail Refusal(:missing_params, [verb])
      rooms.split(',').map(room => :part(room, given(params, 1)))
    }
    "PRIVMSG" => {
      targets = given(params, 0) else fail Refusal(:no_recipient)
      text = given(params, 1) else fail Refusal(:no_text)
      targets.split(',').map(target => :privmsg(target, text))
    }
    "NOTICE" => {
      targets = given(params, 0) else return []
      text = given(params, 1) else return []
      targets.split(',').map(target => :notice(target, text))
    }
    "NAMES" => (given(params, 0) else "*").split(',').map(room => :names(room))
    else => fail Refusal(:unknown_command, [verb])
  }
}

// A parameter, unless it's missing or empty.
fn given(params: [List<u8>], at: Int) -> List<u8>? {
  param = try params.get(at)
  if param.is_empty() { none } else { param }
}

// Others see this between "nick!" and "@host", so it mustn't be able to imitate either.
fn safe_user(user: [u8]) -> List<u8> {
  user.first_items(max_user_size).map(byte => {
    if byte.is_letter() or byte.is_digit() or byte is '-' | '.' { byte } else { '_' }
  })
}
