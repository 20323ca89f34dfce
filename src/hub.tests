import ./command

fn Hub.send(edit self, id: ClientId, line: Str) {
  var tx = Tx.for_test()
  for each in command.parse(line) { @handle(edit tx, id, each) }
}

fn Hub.seat(edit self, nick: Str) -> ClientId {
  id = @connect("host")
  for line in ["NICK {nick}", "USER u 0 * :Judge", "JOIN #a"] { @send(id, line) }
  id
}

test "clients that overflow together each get an unbroken run of lines, and then the reason" {
  var hub = Hub { chat: Chat(Moment.epoch()) }
  slow = ["s1", "s2", "s3"].map(nick => hub.seat(nick))
  ann = hub.seat("ann")
  for id in slow + [ann] { _ = hub.take_output(id) }

  // Each line is 500 bytes as it's sent, so 2097 of them fit.
  texts = List.filled_by(2200, i => i.zero_pad(474))
  for text in texts { hub.send(ann, "PRIVMSG #a :{text}") }
  expected = texts[..2097].map(text => ":ann!u@host PRIVMSG #a :{text}\r\n").join("")
  for id in slow {
    hub.send(id, "PRIVMSG #a :too late")
    output = hub.take_output(id)
    expect output.is_last and output.bytes == expected + "ERROR :Closing link: Too far behind\r\n"
  }

  heard = hub.take_output(ann).bytes.utf8_lossy()
  expect heard.count("QUIT :Too far behind") == 3 and not heard.contains("too late")
  expect heard.ends_with("MODE #a +o ann\r\n")
}
