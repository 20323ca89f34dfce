// Hundreds of clients fall too far behind on the same line. This needs the built server, since
// dropping them has to fit within one connection's limits on memory and time.
import tasks
import ./client { Client, insist }
import ./server { Server }
import ./tournament { join_panel, register }

const rooms = 49
const talkers = 12
const lines_to_fill = 2048  // At 512 bytes each, that's just 1 MiB.

// Each joins every room, so the first to come is next in line for each room's chair. One starts as
// soon as the last is in the first room, which lets the server send many lines in each write.
fn crowd_the_rooms(edit crowd: List<Client>) {
  names = List.filled_by(rooms, i => "#h{i}").join(",")
  for at in 0..crowd.size {
    crowd[at].send("JOIN {names}")
    _ = crowd[at].read_until(" 366 ")
    if at % 200 == 199 { let_all_read(edit crowd) }
  }

  for _ in 0..2 { let_all_read(edit crowd) }
}

fn let_all_read(edit clients: List<Client>) {
  tasks.each(edit clients, (_, each) => _ = each.collect())
}

// Their sockets fill up with replies. Each of the bystander's round trips gives them all a turn.
fn stop_reading(edit slow: [Client], edit bystander: Client) {
  lists = List.filled(130, "LIST {List.filled(70, "#lobby").join(",")}").join("\r\n")
  for edit each in slow { each.send(lists) }
  for _ in 0..130 { _ = bystander.collect() }
  _ = tasks.sleep(2s)
}

// The talkers come first in `readers`.
fn fill_the_outboxes(edit readers: List<Client>) {
  tasks.each(edit readers, (at, reader) => {
    own = if at < talkers { (lines_to_fill - at).ceil_div(talkers) } else { 0 }
    for _ in 0..own { reader.send("PRIVMSG #lobby :{"x".repeat(477)}") }
    for _ in own..lines_to_fill { _ = reader.read_until(" PRIVMSG #lobby :x") }
  })
}

fn count_dropped(heard: [Text]) -> Int { heard.count(line => line.ends_with(" :Too far behind")) }

// There are `count` clients who stop reading, and as many more who share their rooms.
pub fn pile_up(count: Int) {
  server = Server.start(tournament.draw)
  port = server.port
  var bob = join_panel(Client(port), "bob", "berry-456")
  var readers = List.filled_by(talkers, i => register(Client(port), "f{i.zero_pad(2)}"))
  readers.push(join_panel(Client(port), "ann", "apple-123"))
  readers.push(register(Client(port), "tim"))
  (ann, tim) = (talkers, talkers + 1)
  _ = readers[tim].ask("JOIN #t")
  _ = bob.ask("JOIN #t")
  _ = readers[tim].ask("MODE #t +i")

  var crowd = List.filled_by(count, i => register(Client.with_small_buffer(port, 1400), "k{i}"))
  for i in 0..count { crowd.push(register(Client(port), "m{i}")) }
  crowd_the_rooms(edit crowd)
  for at in reverse 0..count { _ = crowd[at].ask("JOIN #lobby") }
  for edit reader in readers { _ = reader.ask("JOIN #lobby") }
  _ = readers[0].ask("TOPIC #lobby :{"t".repeat(300)}")
  stop_reading(edit crowd[..count], edit bob)
  fill_the_outboxes(edit readers)

  began = Clock.monotonic()
  insist(count_dropped(readers[ann].ask("PRIVMSG #lobby :hello")) == count, "Ann sees them go")
  Console.print("dropping {count}: {Clock.monotonic() - began}")
  readers[tim].send("QUIT")
  _ = bob.read_until(":tim!u@127.0.0.1 QUIT :Quit")
  insist(bob.collect() == [":judge.room MODE #t +o bob"], "Bob takes over from Tim")
  _ = register(Client(port), "tim")

  for edit talker in readers[..talkers] {
    heard = talker.collect()
    insist(heard.has(":ann!u@127.0.0.1 PRIVMSG #lobby :hello"), "Ann's message is delivered")
    insist(count_dropped(heard) == count, "just those who stopped reading are dropped")
  }

  for edit neighbor in crowd[count..] {
    heard = neighbor.collect()
    insist(count_dropped(heard) == count, "a neighbor hears of each")
    insist(heard.count(line => line.ends_with(" +o m0")) == rooms, "each room has its new chair")
  }

  var again = register(Client(port), "ann", "apple-123")
  insist(again.ask("JOIN #r").any(line => line.ends_with(" #r :bob @ann")), "Ann chairs #r again")
  server.stop()
}

fn main() { pile_up(200) }
