// Runs the built server on real sockets, at the largest sizes that it allows. Clients are judges
// only in `run_two_rounds`, which has a draw.
import net
import tasks
import ./client { Client, insist }
import ./server { Server }

const max_clients = 1000

fn nick(number: Int) -> Text { "client[{number.zero_pad(22)}]" }

fn password(number: Int) -> Text { number.zero_pad(100) }

fn fill_the_server(port: net.Port) -> List<Client> {
  var clients = List<Client>()
  for number in 0..max_clients {
    var client = Client(port)
    client.send("PASS {password(number)}")
    welcome = client.ask("NICK {nick(number)}\r\nUSER client 0 * :{"n".repeat(490)}")
    insist(welcome[0].contains(" 001 "), "every client is welcomed")
    clients.push(client)
  }

  var extra = Client(port)
  _ = extra.read_until("Server is full")
  clients
}

// All but the last client meet in one closed room, where each speaks once.
fn deliberate(edit clients: List<Client>) {
  outsider = max_clients - 1
  _ = clients[0].ask("JOIN #all")
  tasks.each(edit clients[1..outsider], (_, client) => _ = client.ask("JOIN #all"))
  _ = clients[0].ask("MODE #all +i")

  tasks.each(edit clients[..outsider], (number, client) => {
    client.send("PRIVMSG #ALL :vote {number}")
    for _ in 0..outsider - 1 { _ = client.read_until(" PRIVMSG #all :vote ") }
  })

  insist(clients[0].ask("WHO #all").size == outsider + 1, "WHO lists every member")
  heard = clients[outsider].ask("JOIN #ALL")
  insist(
    heard.size == 1 and heard[0].contains(" 473 "),
    "the outsider is refused, and hears nothing",
  )
}

// Everyone else joins the first client's room, and is put out with the longest reason.
fn clear_a_full_room(edit clients: List<Client>) {
  _ = clients[0].ask("JOIN #r")
  for edit client in clients[1..] { _ = client.ask("JOIN #r") }
  _ = clients[0].ask("MODE #r +i")
  clients[0].send("KICK #r * :{"x".repeat(499)}")

  tasks.each(edit clients, (number, client) => {
    last = if number == 0 { max_clients - 1 } else { number }
    for kicked in 1..=last {
      skipped = client.read_until(" KICK #r {nick(kicked)} :x")
      insist(kicked == 1 or skipped.is_empty(), "the KICKs come together, in order")
    }

    insist(client.collect().is_empty(), "nobody hears of those who go after them")
  })

  insist(clients[0].ask("NAMES #r")[0].ends_with(" #r :@{nick(0)}"), "the chair is alone")
  _ = clients[0].ask("PART #r")
}

// A few chairs share out the invitations, since one alone would be slowed as a flood.
fn clear_a_long_guest_list(edit clients: List<Client>) {
  chairs = 8
  for edit client in clients[..chairs] { _ = client.ask("JOIN #s") }
  for number in 1..chairs { _ = clients[0].ask("MODE #s +o {nick(number)}") }
  for guest in chairs..max_clients { _ = clients[guest % chairs].ask("INVITE {nick(guest)} #s") }

  guests = max_clients - chairs
  insist(
    clients[0].ask("MODE #s I").count(line => line.contains(" 346 ")) == guests,
    "all are listed",
  )
  insist(clients[0].ask("KICK #s *").size == guests, "the chair is told of each guest")
  insist(clients[0].ask("MODE #s I").size == 1, "no guest is left")
  for edit guest in clients[chairs..] {
    insist(guest.collect().size == 1, "a guest hears only of the invitation")
  }

  for edit client in clients[..chairs] { _ = client.ask("PART #s") }
}

// With #all, this makes 2000 rooms, whose names and topics are as long as they can be.
fn list_every_room(edit clients: List<Client>) {
  for number in 1..2000 {
    room = "#{number.zero_pad(49)}"
    _ = clients[number % 100].ask("JOIN {room}\r\nTOPIC {room} :{"t".repeat(300)}")
  }

  insist(
    clients[0].ask("LIST").count(line => line.contains(" 322 ")) == 2000,
    "LIST has every room",
  )
}

// The client who is written to never reads. It takes megabytes to fill the system's own buffers.
fn drop_a_slow_reader(edit clients: List<Client>) {
  flood = "PRIVMSG {nick(500)} :{"x".repeat(400)}\r\n".repeat(150)
  tasks.each(edit clients[100..400], (_, client) => _ = client.ask(flood))
  _ = clients[0].read_until(":{nick(500)}!client@127.0.0.1 QUIT :Too far behind")
}

// In each round, a judge has three rooms that they hadn't in the one before, and chairs the first.
fn rooms_of(number: Int, round: Int) -> List<Text> {
  List.filled_by(3, place => "#{((number + 3 * round + place) % max_clients).zero_pad(49)}")
}

fn draw_for(round: Int) -> Text {
  var file = "", panels = Map<Text, List<Text>>()
  for place in 0..3 {
    for number in 0..max_clients {
      panels.get_or_insert(rooms_of(number, round)[place], []).push(nick(number))
    }
  }

  for room, panel in panels { file.add("panel {room} {panel.join(" ")}\n") }
  for number in 0..max_clients { file.add("judge {nick(number)} {password(number)}\n") }
  file
}

fn join_drawn_rooms(edit judges: List<Client>, round: Int) {
  for number, edit judge in judges {
    replies = judge.ask("JOIN {rooms_of(number, round).join(",")}")
    insist(replies.count(line => line.contains(" 366 ")) == 3, "each judge joins three rooms")
    insist(replies.count(line => line.contains("@{nick(number)}")) == 1, "each judge chairs one")
  }

  for edit judge in judges { _ = judge.collect() }
}

fn move_every_judge(server: Server, edit judges: List<Client>) {
  server.reload(draw_for(1))
  for number, edit judge in judges {
    heard = judge.collect()
    kicks = rooms_of(number, 0).map(room => ":judge.room KICK {room} {nick(number)} :Draw changed")
    notices =
      rooms_of(number, 1).map(room => ":judge.room NOTICE {nick(number)} :You are drawn in {room}")
    insist(heard.size == 6 and heard[..3].sorted() == kicks.sorted(), "three KICKs come first")
    insist(heard[3..].sorted() == notices.sorted(), "three NOTICEs come next")
  }
}

// Each QUIT is told to those who are left in the judge's three rooms.
fn dismiss_every_judge(server: Server, edit judges: List<Client>) {
  server.reload("judge newcomer password")
  tasks.each(edit judges, (_, judge) => _ = judge.read_until("ERROR :Closing link: Draw changed"))
}

fn own_rooms(number: Int) -> List<Text> { ["#{number}a", "#{number}b"] }

fn message(room: Str, number: Int) -> Text { "{room} {number} ".pad_end(400, 'x') }

// This leaves 20 messages in each of 2000 rooms.
fn talk_in_every_room(edit clients: List<Client>) {
  tasks.each(
    edit clients,
    (number, client) => for room in own_rooms(number) {
      lines = List.filled_by(20, i => "PRIVMSG {room} :{message(room, i)}")
      _ = client.ask("JOIN {room}\r\n{lines.join("\r\n")}")
    },
  )
}

// Expects to be shown all that was said there.
fn join_rooms_of(edit client: Client, founders: [Int]) {
  expected = founders.flat_map(founder => own_rooms(founder).flat_map(room => {
    List.filled_by(20, i => ":judge.room NOTICE {room} :<{nick(founder)}> {message(room, i)}")
  }))

  heard = client.ask("JOIN {founders.flat_map(own_rooms).join(",")}")
  insist(heard.filter(line => line.contains(" NOTICE ")) == expected, "all are shown, in order")
}

// Each client joins the next one's rooms, and then the first joins enough at once to be in 50.
fn join_late(edit clients: List<Client>) {
  tasks.each(edit clients, (number, client) => {
    next = (number + 1) % max_clients
    join_rooms_of(edit client, [next])
  })

  join_rooms_of(edit clients[0], List.filled_by(23, i => i + 2))
  for edit client in clients {
    insist(client.collect().all(line => line.contains(" JOIN ")), "nobody is disconnected")
  }
}

fn timed<E>(what: Str, work: fn() fails E) {
  start = Clock.monotonic()
  work()
  Console.print("{what}: {Clock.monotonic() - start}")
}

fn run_with_no_draw() {
  server = Server.start()
  var clients = fill_the_server(server.port)
  timed("clearing a room", () => clear_a_full_room(edit clients))
  timed("a long guest list", () => clear_a_long_guest_list(edit clients))
  timed("a full room", () => deliberate(edit clients))
  timed("every room", () => list_every_room(edit clients))
  timed("a slow reader", () => drop_a_slow_reader(edit clients))
  timed("a shutdown", () => server.stop())
}

fn run_two_rounds() {
  server = Server.start(draw_for(0))
  var judges = fill_the_server(server.port)
  join_drawn_rooms(edit judges, 0)
  timed("the next round", () => move_every_judge(server, edit judges))
  join_drawn_rooms(edit judges, 1)
  timed("dismissing every judge", () => dismiss_every_judge(server, edit judges))
  server.stop()
}

fn run_with_late_arrivals() {
  server = Server.start()
  var clients = fill_the_server(server.port)
  timed("talk in every room", () => talk_in_every_room(edit clients))
  timed("joining late", () => join_late(edit clients))
  server.stop()
}

fn main() {
  run_with_no_draw()
  run_two_rounds()
  run_with_late_arrivals()
}
