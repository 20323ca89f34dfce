// Runs the real main on a simulated network and clock, and talks to it. Each connection has a name.
import server/scenarios { checkpoint, wait, write_bytes, write_bytes_until }
import ./main

pub const draw_options: List<Str> = ["--listen", "127.0.0.1:8090", "--draw", "draw.txt"]

// There's no draw, so nobody is a judge.
pub fn with_server(scenario: fn()) {
  scenarios.run(main.main, settings: ["--listen", "127.0.0.1:8090"], scenario)
}

pub fn with_draw(file: Str, scenario: fn()) {
  scenarios.run(main.main, settings: draw_options, files: [("draw.txt", file)], scenario)
}

// Sends text on the named connection, which stays open, and returns what arrives within a second.
pub fn send(connection: Str, text: Str) -> Text {
  write_bytes(connection, text, 1s).bytes().utf8_lossy()
}

// Sends text, and reads until what has arrived ends with `last`.
pub fn send_until(connection: Str, text: Str, last: Str) -> Text {
  write_bytes_until(connection, text, 50s, reply => reply.bytes().ends_with(last))
    .bytes()
    .utf8_lossy()
}

pub fn receive(connection: Str) -> Text { send(connection, "") }

// Registers with the connection's name as the nickname.
pub fn register(nick: Str) {
  expect send(nick, "NICK {nick}\r\nUSER u 0 * :Name\r\n").starts_with(":judge.room 001 {nick} ")
}

pub fn sign_in(connection: Str, nick: Str, password: Str) -> Text {
  send(connection, "PASS {password}\r\nNICK {nick}\r\nUSER u 0 * :Name\r\n")
}

// Replaces the draw and sends SIGHUP. Returns what the server printed.
pub fn reload(file: Str) -> Text {
  since = checkpoint()
  scenarios.reload_config([("draw.txt", file)])
  wait(1s)
  since.output()
}
