// Starts a server with a small draw, and brings people to it.
import exec
import io
import net
import ./client { Client, insist }

const draw = """
  judge ann apple-123
  judge bob berry-456
  judge cy cherry-789
  panel #r ann bob
  panel #s cy
  """

// Dropping the child stops the server.
pub fn start() -> (exec.Child, net.Port) {
  io.save("draw.txt", draw)
  program = Env.get("PROGRAM") else panic("PROGRAM isn't set")
  command = exec.any_program(program, ["--listen", "127.0.0.1:0", "--draw", "draw.txt"])
  :started(server) = exec.start(command, exec.Start { output: :pipe, error: :inherit })
    else panic("the server didn't start")
  printed = Exec.stream(server, :output)?.next() else panic("the server didn't start")
  number = printed.cut_last(':').1?.trim().to_int() else panic("the server printed no port")
  (server, net.Port.of(number) else panic("the server printed no port"))
}

pub fn register(take client: Client, nick: Str, password: Str = "none") -> Client {
  welcome = client.ask("PASS {password}\r\nNICK {nick}\r\nUSER u 0 * :Name")
  insist(welcome[0].contains(" 001 "), "{nick} is welcomed")
  client
}

pub fn seat(take client: Client, nick: Str, password: Str) -> Client {
  var judge = register(client, nick, password)
  _ = judge.ask("JOIN #r")
  judge
}
