// Runs the built server on real sockets, at the largest sizes that it allows. PROGRAM is its path,
// and PORT is a free port.
import exec
import io
import net
import settings
import tasks
import ./client { Client, insist }

const max_clients = 1000

fn nick(number: Int) -> Text { "judge[{number.zero_pad(23)}]" }

fn password(number: Int) -> Text { number.zero_pad(100) }

fn fill_the_server(port: net.Port) -> List<Client> {
  var judges = List<Client>()
  for number in 0..max_clients {
    var judge = Client(port)
    judge.send("PASS {password(number)}")
    welcome = judge.ask("NICK {nick(number)}\r\nUSER judge 0 * :{"n".repeat(490)}")
    insist(welcome[0].contains(" 001 "), "every client is welcomed")
    judges.push(judge)
  }

  var extra = Client(port)
  _ = extra.read_until("Server is full")
  judges
}

// All but the last judge meet in one closed room, where each speaks once.
fn deliberate(edit judges: List<Client>) {
  outsider = max_clients - 1
  _ = judges[0].ask("JOIN #all")
  tasks.each(edit judges[1..outsider], (_, judge) => _ = judge.ask("JOIN #all"))
  _ = judges[0].ask("MODE #all +i")

  tasks.each(edit judges[..outsider], (number, judge) => {
    judge.send("PRIVMSG #ALL :vote {number}")
    for _ in 0..outsider - 1 { _ = judge.read_until(" PRIVMSG #all :vote ") }
  })

  insist(judges[0].ask("WHO #all").size == outsider + 1, "WHO lists every member")
  heard = judges[outsider].ask("JOIN #ALL")
  insist(
    heard.size == 1 and heard[0].contains(" 473 "),
    "the outsider is refused, and hears nothing",
  )
}

// Everyone else joins the first judge's room, and is put out with the longest reason.
fn clear_a_full_room(edit judges: List<Client>) {
  _ = judges[0].ask("JOIN #r")
  for edit judge in judges[1..] { _ = judge.ask("JOIN #r") }
  _ = judges[0].ask("MODE #r +i")
  judges[0].send("KICK #r * :{"x".repeat(499)}")

  tasks.each(edit judges, (number, judge) => {
    last = if number == 0 { max_clients - 1 } else { number }
    for kicked in 1..=last {
      skipped = judge.read_until(" KICK #r {nick(kicked)} :x")
      insist(kicked == 1 or skipped.is_empty(), "the KICKs come together, in order")
    }

    insist(judge.ask("PONG x").is_empty(), "nobody hears of those who go after them")
  })

  insist(judges[0].ask("NAMES #r")[0].ends_with(" #r :@{nick(0)}"), "the chair is alone")
  _ = judges[0].ask("PART #r")
}

// A few chairs share out the invitations, since one alone would be slowed as a flood.
fn clear_a_long_guest_list(edit judges: List<Client>) {
  chairs = 8
  for edit judge in judges[..chairs] { _ = judge.ask("JOIN #s") }
  for number in 1..chairs { _ = judges[0].ask("MODE #s +o {nick(number)}") }
  for guest in chairs..max_clients { _ = judges[guest % chairs].ask("INVITE {nick(guest)} #s") }

  guests = max_clients - chairs
  insist(
    judges[0].ask("MODE #s I").count(line => line.contains(" 346 ")) == guests,
    "all are listed",
  )
  insist(judges[0].ask("KICK #s *").size == guests, "the chair is told of each guest")
  insist(judges[0].ask("MODE #s I").size == 1, "no guest is left")
  for edit guest in judges[chairs..] {
    insist(guest.ask("PONG x").size == 1, "a guest hears only of the invitation")
  }

  for edit judge in judges[..chairs] { _ = judge.ask("PART #s") }
}

// With #all, this makes 2000 rooms, whose names and topics are as long as they can be.
fn list_every_room(edit judges: List<Client>) {
  for number in 1..2000 {
    room = "#{number.zero_pad(49)}"
    _ = judges[number % 100].ask("JOIN {room}\r\nTOPIC {room} :{"t".repeat(300)}")
  }

  insist(judges[0].ask("LIST").count(line => line.contains(" 322 ")) == 2000, "LIST has every room")
}

// The judge who is written to never reads. It takes megabytes to fill the system's own buffers.
fn drop_a_slow_reader(edit judges: List<Client>) {
  flood = "PRIVMSG {nick(500)} :{"x".repeat(400)}\r\n".repeat(150)
  tasks.each(edit judges[100..400], (_, judge) => _ = judge.ask(flood))
  _ = judges[0].read_until(":{nick(500)}!judge@127.0.0.1 QUIT :Too far behind")
}

// In each round, a judge has three rooms that they hadn't in the one before, and chairs the first.
fn rooms_of(number: Int, round: Int) -> List<Text> {
  List.filled_by(3, seat => "#{((number + 3 * round + seat) % max_clients).zero_pad(49)}")
}

fn write_draw(round: Int) {
  var file = "", panels = Map<Text, List<Text>>()
  for seat in 0..3 {
    for number in 0..max_clients {
      panels.get_or_insert(rooms_of(number, round)[seat], []).push(nick(number))
    }
  }

  for room, panel in panels { file.add("panel {room} {panel.join(" ")}\n") }
  for number in 0..max_clients { file.add("judge {nick(number)} {password(number)}\n") }
  io.save("draw.txt", file)
}

fn reload(server: exec.Child) {
  insist(Exec.signal(server, :hup, false) is :done, "SIGHUP is sent")
  printed = Exec.stream(server, :output)?.next()
  insist(printed is some(line) and line.starts_with("draw reloaded"), "the draw is reloaded")
}

fn join_drawn_rooms(edit judges: List<Client>, round: Int) {
  for number, edit judge in judges {
    replies = judge.ask("JOIN {rooms_of(number, round).join(",")}")
    insist(replies.count(line => line.contains(" 366 ")) == 3, "each judge joins three rooms")
    insist(replies.count(line => line.contains("@{nick(number)}")) == 1, "each judge chairs one")
  }

  for edit judge in judges { _ = judge.ask("PONG x") }
}

fn move_every_judge(server: exec.Child, edit judges: List<Client>) {
  write_draw(1)
  reload(server)
  for number, edit judge in judges {
    heard = judge.ask("PONG x")
    kicks = rooms_of(number, 0).map(room => ":judge.room KICK {room} {nick(number)} :Draw changed")
    notices =
      rooms_of(number, 1).map(room => ":judge.room NOTICE {nick(number)} :You are drawn in {room}")
    insist(heard.size == 6 and heard[..3].sorted() == kicks.sorted(), "three KICKs come first")
    insist(heard[3..].sorted() == notices.sorted(), "three NOTICEs come next")
  }
}

// Each QUIT is told to those who are left in the judge's three rooms.
fn dismiss_every_judge(server: exec.Child, edit judges: List<Client>) {
  io.save("draw.txt", "judge newcomer password")
  reload(server)
  tasks.each(edit judges, (_, judge) => _ = judge.read_until("ERROR :Closing link: Draw changed"))
}

fn own_rooms(number: Int) -> List<Text> { ["#{number}a", "#{number}b"] }

fn message(room: Str, number: Int) -> Text { "{room} {number} ".pad_end(400, 'x') }

// This leaves 20 messages in each of 2000 rooms.
fn talk_in_every_room(edit judges: List<Client>) {
  tasks.each(
    edit judges,
    (number, judge) => for room in own_rooms(number) {
      lines = List.filled_by(20, i => "PRIVMSG {room} :{message(room, i)}")
      _ = judge.ask("JOIN {room}\r\n{lines.join("\r\n")}")
    },
  )
}

fn catch_up(edit judge: Client, founders: [Int]) {
  expected = founders.flat_map(founder => own_rooms(founder).flat_map(room => {
    List.filled_by(20, i => ":judge.room NOTICE {room} :<{nick(founder)}> {message(room, i)}")
  }))

  heard = judge.ask("JOIN {founders.flat_map(own_rooms).join(",")}")
  insist(heard.filter(line => line.contains(" NOTICE ")) == expected, "all are shown, in order")
}

// Each judge joins the next one's rooms, and then the first joins enough at once to be in 50.
fn join_late(edit judges: List<Client>) {
  tasks.each(edit judges, (number, judge) => catch_up(edit judge, [(number + 1) % max_clients]))
  catch_up(edit judges[0], List.filled_by(23, i => i + 2))
  for edit judge in judges {
    insist(judge.ask("PONG x").all(line => line.contains(" JOIN ")), "nobody is disconnected")
  }
}

fn timed<E>(what: Str, work: fn() fails E) {
  start = Clock.monotonic()
  work()
  Console.print("{what}: {Clock.monotonic() - start}")
}

fn start(port: net.Port, has_draw: Bool) -> exec.Child {
  program = Env.get("PROGRAM") else panic("PROGRAM isn't set")
  command = if has_draw {
    exec.any_program(program, ["--listen", "127.0.0.1:{port}", "--draw", "draw.txt"])
  } else {
    exec.any_program(program, ["--listen", "127.0.0.1:{port}"])
  }

  :started(server) = exec.start(command, exec.Start { output: :pipe, error: :inherit })
    else panic("the server didn't start")
  if Exec.stream(server, :output)?.next() is none { panic("the server didn't start") }
  server
}

fn run_with_no_draw(port: net.Port) {
  server = start(port, has_draw: false)
  var judges = fill_the_server(port)
  timed("clearing a room", () => clear_a_full_room(edit judges))
  timed("a long guest list", () => clear_a_long_guest_list(edit judges))
  timed("a full room", () => deliberate(edit judges))
  timed("every room", () => list_every_room(edit judges))
  timed("a slow reader", () => drop_a_slow_reader(edit judges))
  timed("a shutdown", () => insist(exec.stop(server, :term, 10s) is :exited(0), "it stops cleanly"))
}

fn run_two_rounds(port: net.Port) {
  write_draw(0)
  server = start(port, has_draw: true)
  var judges = fill_the_server(port)
  join_drawn_rooms(edit judges, 0)
  timed("the next round", () => move_every_judge(server, edit judges))
  join_drawn_rooms(edit judges, 1)
  timed("dismissing every judge", () => dismiss_every_judge(server, edit judges))
  insist(exec.stop(server, :term, 10s) is :exited(0), "it stops cleanly")
}

fn run_with_late_arrivals(port: net.Port) {
  server = start(port, has_draw: false)
  var judges = fill_the_server(port)
  timed("talk in every room", () => talk_in_every_room(edit judges))
  timed("joining late", () => join_late(edit judges))
  insist(exec.stop(server, :term, 10s) is :exited(0), "it stops cleanly")
}

fn main() {
  port = settings.port("PORT") else panic("PORT isn't set")
  run_with_no_draw(port)
  run_two_rounds(port)
  run_with_late_arrivals(port)
}
