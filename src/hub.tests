import ./command
import ./draw

fn Hub.send(edit self, id: ClientId, line: Str) {
  var tx = Tx.for_test()
  for each in command.parse(line) { @handle(edit tx, id, each) }
}

fn Hub.seat(edit self, nick: Str) -> ClientId {
  id = @connect("host")
  for line in ["NICK {nick}", "USER u 0 * :Judge", "JOIN #a"] { @send(id, line) }
  id
}

test "clients that overflow together each get an unbroken run of lines, and then the reason" {
  var hub = Hub(Moment.epoch())
  slow = ["s1", "s2", "s3"].map(nick => hub.seat(nick))
  ann = hub.seat("ann")
  for id in slow + [ann] { _ = hub.take_output(id) }

  // Each line is 500 bytes as it's sent, so 2097 of them fit.
  texts = List.filled_by(2200, i => i.zero_pad(474))
  for text in texts { hub.send(ann, "PRIVMSG #a :{text}") }
  expected = texts[..2097].map(text => ":ann!u@host PRIVMSG #a :{text}\r\n").join("")
  for id in slow {
    hub.send(id, "PRIVMSG #a :too late")
    output = hub.take_output(id)
    expect output.is_last and output.bytes == expected + "ERROR :Closing link: Too far behind\r\n"
  }

  heard = hub.take_output(ann).bytes.utf8_lossy()
  expect heard.count("QUIT :Too far behind") == 3 and not heard.contains("too late")
  expect heard.ends_with("MODE #a +o ann\r\n")
}

fn Hub.read_lines(edit self, id: ClientId) -> List<Text> {
  @take_output(id).bytes.utf8_lossy().lines().map(line => copy line)
}

test "a client that overflows on the news of another's overflow is dropped too" {
  var hub = Hub(Moment.epoch())
  (s1, s2, ann) = (hub.seat("s1"), hub.seat("s2"), hub.seat("ann"))
  for id in [s1, s2, ann] { _ = hub.take_output(id) }

  // Each line is 512 bytes as it's sent, so these fill both outboxes exactly.
  for _ in 0..2048 { hub.send(ann, "PRIVMSG #a :{"x".repeat(486)}") }
  expect not hub.has_output(ann)
  hub.send(ann, "PRIVMSG s1 :one more")
  expect hub.read_lines(ann).filter(line => line.contains(" QUIT "))
    == [":s1!u@host QUIT :Too far behind", ":s2!u@host QUIT :Too far behind"]
  expect hub.read_lines(s2)[2048..] == ["ERROR :Closing link: Too far behind"]
}

test "when one command tells different people different things, each outbox gets just its own" {
  var hub = Hub(Moment.epoch())
  (bob, eve, ann) = (hub.seat("bob"), hub.seat("eve"), hub.seat("ann"))
  for id in [bob, ann] { hub.send(id, "JOIN #closed") }
  hub.send(bob, "MODE #closed +i")
  hub.send(bob, "PART #a")
  for id in [bob, eve] { _ = hub.take_output(id) }
  hub.send(ann, "JOIN 0")
  expect hub.read_lines(eve) == [":ann!u@host PART #a"]
  expect hub.read_lines(bob) == [":ann!u@host PART #closed"]
}

test "a disconnection is announced once, and leaves no outbox behind" {
  var hub = Hub(Moment.epoch()), tx = Tx.for_test()
  (bob, ann) = (hub.seat("bob"), hub.seat("ann"))
  _ = hub.take_output(bob)
  for _ in 0..2 { hub.disconnect(edit tx, ann, "gone") }
  expect hub.read_lines(bob) == [":ann!u@host QUIT :gone"] and hub.outboxes.keys() == [bob]
}

test "a connection that has been closed can't sign in and put a judge off" {
  var hub = Hub(Moment.epoch(), draw.parse("judge ann apple-123"))
  (earlier, later) = (hub.connect("host"), hub.connect("host"))
  for id in [earlier, later, earlier] {
    for line in ["PASS apple-123", "NICK ann"] { hub.send(id, line) }
  }

  expect hub.take_output(earlier).is_last and not hub.has_output(later)
}
