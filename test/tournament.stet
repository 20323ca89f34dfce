// A small draw, and the ways to bring people to a server that has it.
import ./client { Client, insist }

pub const draw = """
  judge ann apple-123
  judge bob berry-456
  judge cy cherry-789
  panel #r ann bob
  panel #s cy
  """

pub fn register(take client: Client, nick: Str, password: Str = "none") -> Client {
  welcome = client.ask("PASS {password}\r\nNICK {nick}\r\nUSER u 0 * :Name")
  insist(welcome[0].contains(" 001 "), "{nick} is welcomed")
  client
}

// Signs in as a judge on the panel of #r, and joins it.
pub fn join_panel(take client: Client, nick: Str, password: Str) -> Client {
  var judge = register(client, nick, password)
  _ = judge.ask("JOIN #r")
  judge
}
