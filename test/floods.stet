// People with no password flood a judge whose link is slow. This needs real sockets, since how long
// her own lines take depends on the system's buffers.
import net
import tasks
import ./client { Client, insist }
import ./server { Server }
import ./tournament { join_panel, register }

const flood_time = 8s
const bytes_per_ms = 125  // 1 Mbit/s

// A visit sends `repeated` so many `times`, each of which gives Ann one line that contains "xxx".
data Flood { repeated: Text, times: Int = 190, connections: Int = 1, is_in_lobby: Bool = false }

// Returns the nickname of each visit that was finished in time.
fn keep_visiting(port: net.Port, flood: Flood, name: Str) -> List<Text> {
  var finished = List<Text>()
  tasks.limit_waits(
    flood_time,
    () => loop {
      nick = "{name}-{finished.size}"
      visit(port, flood, nick) catch _ {
        insist(tasks.is_canceled(), "a visit only fails when time is up")
        return
      }

      finished.push(nick)
    },
  )

  finished
}

fn visit(port: net.Port, flood: Flood, nick: Str) {
  var eve = Client(port)
  eve.send("NICK {nick}\r\nUSER u 0 * :Eve")
  if flood.is_in_lobby { eve.send("JOIN #lobby") }
  eve.send("{flood.repeated}\r\n".repeat(flood.times) + "QUIT")
  _ = eve.read_until("ERROR :Closing link: Quit")
}

// Ann speaks at `turn`, and reads on until she has heard Bob. Returns all that she has read.
fn listen_slowly(edit ann: Client, turn: MonotonicTime) -> List<Text> {
  began = Clock.monotonic()
  var heard = List<Text>(), size = 0, has_spoken = false
  loop {
    if not has_spoken and Clock.monotonic() >= turn {
      ann.send("PRIVMSG #r :from ann")
      has_spoken = true
    }

    if heard.last() == ":bob!u@127.0.0.1 PRIVMSG #r :from bob" { return heard }
    line = ann.read_line()
    insist(not line.starts_with("ERROR "), "Ann stays connected, but she got {line}")
    size += line.size + 2
    heard.push(line)
    _ = tasks.sleep(began + Duration.from_ms(size / bytes_per_ms) - Clock.monotonic())
  }
}

// Tom has no password either, but writes only to Bob. Bob speaks at `turn`, and waits to hear Ann.
fn talk_meanwhile(port: net.Port, turn: MonotonicTime) {
  var bob = join_panel(Client(port), "bob", "berry-456"), tom = register(Client(port), "tom")
  while Clock.monotonic() < turn {
    sent = Clock.monotonic()
    tom.send("PRIVMSG bob :from tom")
    _ = bob.read_until(" :from tom")
    insist(Clock.monotonic() - sent < 2s, "Tom's messages to Bob aren't delayed")
    _ = tasks.sleep(250ms)
  }

  bob.send("PRIVMSG #r :from bob")
  _ = bob.read_until(":ann!u@127.0.0.1 PRIVMSG #r :from ann")
}

fn withstand(flood: Flood) {
  server = Server.start(tournament.draw)
  port = server.port
  var ann = join_panel(Client.with_small_buffer(port), "ann", "apple-123")
  var tim = register(Client(port), "tim")
  _ = ann.ask("INVITE tim #r\r\nJOIN #lobby")

  turn = Clock.monotonic() + flood_time - 1s
  (heard_slowly, _, visits) = tasks.all(
    () => listen_slowly(edit ann, turn),
    () => talk_meanwhile(port, turn),
    () => tasks.map_index(flood.connections, i => keep_visiting(port, flood, "eve{i}")).join([]),
  )
  insist(Clock.monotonic() - turn < 10s, "Ann and Bob hear each other within 10 seconds")

  var counts = Map<Text, Int>()
  for line in heard_slowly + ann.collect() {
    if line.contains("xxx") { counts.increment(line[1..].cut('!').0) }
  }

  insist(visits.all(nick => counts.get(nick) == flood.times), "Ann gets all of each visit")
  insist(tim.ask("JOIN #r").has(":tim!u@127.0.0.1 JOIN #r"), "Tim's invitation holds")
  server.stop()
}

fn main() {
  text = "x".repeat(480)
  floods = [
    Flood { repeated: "PRIVMSG ann :{text}" },
    Flood { repeated: "PRIVMSG ann :{text}", times: 1 },
    Flood { repeated: "PRIVMSG ann :{text}", connections: 20 },
    Flood { repeated: "PRIVMSG ann :{text}", connections: 200 },
    Flood { repeated: "NOTICE ann :{text}" },
    Flood { repeated: "INVITE ann #{text[..49]}" },
    Flood { repeated: "PRIVMSG #lobby :{text}", is_in_lobby: true },
    Flood { repeated: "TOPIC #lobby :{text}", is_in_lobby: true },
    Flood { repeated: "PART #lobby :{text}\r\nJOIN #lobby", times: 95, is_in_lobby: true },
  ]
  _ = tasks.map(floods, flood => withstand(flood))
}
