import random
import ./command
import ./draw
import ./outbox

fn Hub.send(edit self, id: ClientId, line: Str) {
  var tx = Tx.for_test()
  for each in command.parse(line) { @handle(edit tx, id, each) }
}

fn Hub.drain(edit self, id: ClientId) -> Output {
  var tx = Tx.for_test()
  @take_output(edit tx, id)
}

fn Hub.seat(edit self, nick: Str) -> ClientId {
  id = @connect("host")
  for line in ["PASS password", "NICK {nick}", "USER u 0 * :Name", "JOIN #a"] { @send(id, line) }
  id
}

test "clients that overflow together each get an unbroken run of lines, and then the reason" {
  var hub = Hub(Moment.epoch())
  slow = ["s1", "s2", "s3"].map(nick => hub.seat(nick))
  ann = hub.seat("ann")
  for id in slow + [ann] { _ = hub.drain(id) }

  // Each line is 500 bytes as it's sent, so 2097 of them fit.
  texts = List.filled_by(2200, i => i.zero_pad(474))
  for text in texts { hub.send(ann, "PRIVMSG #a :{text}") }
  expected = texts[..2097].map(text => ":ann!u@host PRIVMSG #a :{text}\r\n").join("")
  for id in slow {
    hub.send(id, "PRIVMSG #a :too late")
    output = hub.drain(id)
    expect output.is_last and output.bytes == expected + "ERROR :Closing link: Too far behind\r\n"
  }

  heard = hub.drain(ann).bytes.utf8_lossy()
  expect heard.count("QUIT :Too far behind") == 3 and not heard.contains("too late")
  expect heard.ends_with("MODE #a +o ann\r\n")
}

fn Hub.read_lines(edit self, id: ClientId) -> List<Text> {
  @drain(id).bytes.utf8_lossy().lines().map(line => copy line)
}

test "a client that overflows on the news of another's overflow is dropped too" {
  var hub = Hub(Moment.epoch())
  (s1, s2, ann) = (hub.seat("s1"), hub.seat("s2"), hub.seat("ann"))
  for id in [s1, s2, ann] { _ = hub.drain(id) }

  // Each line is 512 bytes as it's sent, so these fill both outboxes exactly.
  for _ in 0..2048 { hub.send(ann, "PRIVMSG #a :{"x".repeat(486)}") }
  expect not hub.has_output(ann)
  hub.send(ann, "PRIVMSG s1 :one more")
  expect hub.read_lines(ann).filter(line => line.contains(" QUIT "))
    == [":s1!u@host QUIT :Too far behind", ":s2!u@host QUIT :Too far behind"]
  expect hub.read_lines(s2)[2048..] == ["ERROR :Closing link: Too far behind"]
}

test "when one command tells different people different things, each outbox gets just its own" {
  var hub = Hub(Moment.epoch())
  (bob, eve, ann) = (hub.seat("bob"), hub.seat("eve"), hub.seat("ann"))
  for id in [bob, ann] { hub.send(id, "JOIN #closed") }
  hub.send(bob, "MODE #closed +i")
  hub.send(bob, "PART #a")
  for id in [bob, eve] { _ = hub.drain(id) }
  hub.send(ann, "JOIN 0")
  expect hub.read_lines(eve) == [":ann!u@host PART #a"]
  expect hub.read_lines(bob) == [":ann!u@host PART #closed"]
}

test "a disconnection is announced once, and leaves no outbox behind" {
  var hub = Hub(Moment.epoch()), tx = Tx.for_test()
  (bob, ann) = (hub.seat("bob"), hub.seat("ann"))
  _ = hub.drain(bob)
  for _ in 0..2 { hub.disconnect(edit tx, ann, "gone") }
  expect hub.read_lines(bob) == [":ann!u@host QUIT :gone"] and hub.outboxes.keys() == [bob]
}

test "a connection that has been closed can't sign in and put a judge off" {
  var hub = Hub(Moment.epoch(), draw.parse("judge ann apple-123"))
  (earlier, later) = (hub.connect("host"), hub.connect("host"))
  for id in [earlier, later, earlier] {
    for line in ["PASS apple-123", "NICK ann"] { hub.send(id, line) }
  }

  expect hub.drain(earlier).is_last and not hub.has_output(later)
}

// Ann is a judge who's behind, and Bob is one who isn't. They're in #a with Eve, its chair, and
// Tim.
fn hub_with_ann_behind() -> (Hub, [ClientId; 4]) {
  var hub = Hub(Moment.epoch(), draw.parse("judge ann password\njudge bob password"))
  (eve, tim, ann, bob) = (hub.seat("eve"), hub.seat("tim"), hub.seat("ann"), hub.seat("bob"))
  hub.send(ann, "JOIN #closed")
  hub.send(ann, "MODE #closed +i")
  for id in [eve, tim, ann, bob] { _ = hub.drain(id) }
  while not hub.is_judge_behind(ann) { hub.send(eve, "PRIVMSG ann :{"x".repeat(480)}") }
  (hub, [eve, tim, ann, bob])
}

test "a stranger's command waits if it would reach a judge who's behind, until she catches up" {
  line = each(
    "PRIVMSG ANN :x",
    "NOTICE ann :x",
    "INVITE ann #none",
    "PRIVMSG #a :x",
    "TOPIC #a :x",
    "PART #a",
    "JOIN 0",
    "NICK eva",
    "KICK #a tim",
    "KICK #a *",
    "MODE #a +i",
    "MODE #a +o tim",
  )
  (start, [eve, _, ann, _]) = hub_with_ann_behind()
  var behind = copy start, caught_up = copy start
  expect behind.send(eve, line) fails JudgeIsBehind { judge: ann }
  _ = caught_up.drain(ann)
  caught_up.send(eve, line)
  expect caught_up.read_lines(ann)[0].starts_with(":eve!u@host ")
}

test "nothing else waits for her" {
  (start, [eve, tim, _, bob]) = hub_with_ann_behind()
  var hub = copy start
  for line in ["PRIVMSG bob,tim :x", "JOIN #b", "WHOIS ann", "PRIVMSG #closed :x", "JOIN #closed"] {
    hub.send(eve, line)
  }

  hub.send(bob, "PRIVMSG #a :x")
  hub.send(tim, "QUIT")
  _ = hub.seat("bob")
  expect hub.read_lines(eve).last_items(4) == [
    ":bob!u@host PRIVMSG #a :x",
    ":tim!u@host QUIT :Quit",
    ":bob!u@host QUIT :Signed in elsewhere",
    ":bob!u@host JOIN #a",
  ]
}

test "a judge is told of every hang-up, even if that takes more than 1 MiB" {
  var hub = Hub(Moment.epoch(), draw.parse("judge ann password")), tx = Tx.for_test()
  strangers = List.filled_by(230, i => hub.seat("s{i.zero_pad(29)}"))
  ann = hub.seat("ann")
  for id in strangers + [ann] {
    for room in 0..49 { hub.send(id, "JOIN #{room.zero_pad(49)}") }
    for each in strangers + [ann] { _ = hub.drain(each) }
  }

  for at, id in strangers {
    hub.disconnect(edit tx, id, "gone")
    for each in strangers[at + 1..] { _ = hub.drain(each) }
  }

  hub.send(ann, "PING x")
  output = hub.drain(ann)
  expect output.bytes.size > 1 << 20 and not output.is_last
  expect output.bytes.utf8_lossy().lines().size == 230 * (1 + 50) + 1
}

test "a judge who doesn't read is still dropped for what other judges send" {
  (start, [_, _, ann, bob]) = hub_with_ann_behind()
  var hub = copy start
  for _ in 0..2049 { hub.send(bob, "PRIVMSG ann :{"x".repeat(490)}") }
  expect hub.read_lines(bob) == [":ann!u@host QUIT :Too far behind"]
    and not hub.is_judge_behind(ann)
}

// Each room's members, in the order that they joined. The first chairs it.
fn Hub.fill_rooms(edit self, ids: [ClientId], edit rng: random.Rng) -> Map<Text, List<Int>> {
  var members: Map<Text, List<Int>> = Map.of_pairs([("#a", List.filled_by(ids.size, i => i))])
  for room in ["#b", "#c", "#d"] {
    var order = List.filled_by(ids.size, i => i)
    rng.shuffle(edit order)
    members[room] = order.first_items(rng.below(ids.size + 1))
    for i in members[room] { @send(ids[i], "JOIN {room}") }
  }

  members
}

// So the lines that one command queues can't grow with clients × rooms × members. Some of the slow
// have room for a few lines, so they overflow one after another.
test "however many overflow, the rest get just a QUIT for each, and a MODE for each room's new chair" {
  var rng = random.new(each(0..200)), hub = Hub(Moment.epoch())
  ids = List.filled_by(12, i => hub.seat("c{i}"))
  members = hub.fill_rooms(ids, edit rng)
  ann = hub.seat("ann")
  for id in ids { _ = hub.drain(id) }
  spare_bytes = ids.map(_ => [0, 0, rng.below(400), 1 << 20][rng.below(4)])
  for i, id in ids {
    outbox.leave_room(edit hub.outboxes.at_to_edit(id), spare_bytes[i])
  }

  command = each("PRIVMSG #a :hi", "TOPIC #a :hi", "NICK :anna", "QUIT")
  hub.send(ann, command)
  outputs = ids.map(id => hub.drain(id))
  dropped = List.filled_by(ids.size, i => i).filter(i => outputs[i].is_last)
  for i, output in outputs {
    if output.is_last {
      expect spare_bytes[i] < 1 << 20
      expect hub.read_lines(hub.seat("c{i}"))[0].starts_with(":judge.room 001 ")
      continue
    }

    var news = dropped.map(gone => ":c{gone}!u@host QUIT :Too far behind")
    for room, joined in members {
      if not joined.has(i) or not dropped.has(joined[0]) { continue }
      news.push(":judge.room MODE {room} +o c{joined.filter(each => not dropped.has(each))[0]}")
    }

    heard = output.bytes.utf8_lossy().lines().map(line => copy line)
    expect spare_bytes[i] > 0 and heard[0].starts_with(":ann!u@host {command}")
    expect heard[1..].sorted() == news.sorted()
  }
}

test "a panelist isn't dropped for the KICKs of a thief's guests, however little room is left" {
  file = "judge ann password\njudge bob password\npanel #a ann bob"
  var hub = Hub(Moment.epoch(), draw.parse(file)), tx = Tx.for_test()
  (thief, bob, eve) = (hub.seat("ann"), hub.seat("bob"), hub.seat("eve"))
  hub.send(thief, "INVITE eve #a")
  hub.send(eve, "JOIN #a")
  hub.send(thief, "QUIT")
  _ = hub.drain(bob)
  outbox.leave_room(edit hub.outboxes.at_to_edit(bob), 0)
  hub.redraw(edit tx, draw.parse(file.replace("ann password", "ann another-1")))
  expect hub.read_lines(bob) == [":judge.room KICK #a eve :Draw changed"]
}
