// Clients that send too much, or read too little.
import tasks
import server/scenarios { checkpoint, wait, write_bytes }
import ./helpers { plain_draw }
import ./scenes { receive, register, send, send_until, sign_in, with_draw, with_server }

test "a flood is slowed down without losing a line, and others are served meanwhile"
    with scenarios {
  with_server(() => {
    for nick in ["eve", "bob", "cy"] { register(nick) }
    since = checkpoint()
    _ = send("eve", List.filled_by(400, i => "PRIVMSG bob :{i}\r\n").join(""))
    expect send("cy", "PING x\r\n") == ":judge.room PONG judge.room :x\r\n"
    expect send_until("bob", "", " :399\r\n")
      == List.filled_by(400, i => ":eve!u@127.0.0.1 PRIVMSG bob :{i}\r\n").join("")
    expect 9900 <= checkpoint().at - since.at <= 11_000
  })
}

test "a query counts toward a flood, and so does each target in a list" with scenarios {
  with_server(() => {
    register("eve")
    since = checkpoint()
    flood = each("LIST\r\n".repeat(400), "NAMES {"#a,".repeat(99)}#a\r\n".repeat(4))
    expect send_until("eve", "{flood}PING done\r\n", " :done\r\n").lines().size == 401
    expect 9900 <= checkpoint().at - since.at <= 11_000
  })
}

test "a client that reads nothing for a minute is dropped, though its outbox has room"
    with scenarios {
  set_time_limit(120s)
  with_server(() => {
    talkers = List.filled_by(8, i => "t{i}")
    for nick in ["slow", "bob"] + talkers { register(nick) }
    for nick in ["slow", "bob"] { _ = send(nick, "JOIN #a\r\n") }
    for nick in talkers {
      _ = send(nick, "PRIVMSG slow :{"x".repeat(450)}\r\n".repeat(170))
    }

    wait(45s)
    expect receive("bob") == ""
    wait(15s)
    expect receive("bob")
      == ":slow!u@127.0.0.1 QUIT :Connection closed\r\n:judge.room MODE #a +o bob\r\n"
  })
}

test "a client that stops reading is dropped, and a reader beside it gets every line"
    with scenarios {
  set_time_limit(120s)
  with_server(() => {
    talkers = List.filled_by(16, i => "t{i}")
    for nick in ["slow", "bob"] + talkers { register(nick) }
    for nick in ["slow", "bob"] { _ = send(nick, "JOIN #a\r\n") }
    for nick in talkers {
      _ = send(nick, "PRIVMSG slow :{"x".repeat(450)}\r\n".repeat(170) + "PRIVMSG bob :done\r\n")
    }

    lines = receive("bob").lines().map(line => copy line)
    expect lines.filter(line => line.ends_with(":done"))
      == talkers.map(nick => ":{nick}!u@127.0.0.1 PRIVMSG bob :done")
    expect lines.filter(line => not line.ends_with(":done"))
      == [":slow!u@127.0.0.1 QUIT :Too far behind", ":judge.room MODE #a +o bob"]
    expect send_until("slow", "", "behind\r\n")
      .ends_with("x\r\nERROR :Closing link: Too far behind\r\n")
  })
}

test "only those who share a room with a client are told that it was too far behind"
    with scenarios {
  set_time_limit(120s)
  with_draw(plain_draw, () => {
    _ = sign_in("ann", "ann", "apple-123")
    _ = sign_in("bob", "bob", "berry-456")
    talkers = List.filled_by(16, i => "t{i}")
    for nick in ["eve", "tim"] + talkers { register(nick) }
    _ = send("ann", "JOIN #r\r\nINVITE tim #r\r\n")
    for nick in ["bob", "tim"] { _ = send(nick, "JOIN #r\r\n") }
    for nick in ["ann", "bob"] { _ = receive(nick) }

    for nick in talkers {
      _ = send(nick, "PRIVMSG tim :{"x".repeat(450)}\r\n".repeat(170))
    }

    for nick in ["ann", "bob"] {
      expect receive(nick) == ":tim!u@127.0.0.1 QUIT :Too far behind\r\n"
    }

    expect receive("eve") == ""
  })
}

// The talkers all send their text at once, while Ann reads whatever arrives. Returns what she
// heard.
fn flood_ann(talkers: [Text], text_from: fn(Int) -> Text) -> Text {
  turns = [("ann", "")] + List.filled_by(talkers.size, i => (talkers[i], text_from(i)))
  replies = tasks.map(turns, ((nick, text)) => write_bytes(nick, text, 5s))
  replies[0].bytes().utf8_lossy()
}

test "one line from each of many others can't get a client who keeps reading dropped"
    with scenarios {
  set_time_limit(120s)
  with_server(() => {
    talkers = List.filled_by(150, i => "t{i}")
    for nick in ["ann"] + talkers { register(nick) }
    heard = flood_ann(talkers, _ => "PRIVMSG {["ann"; 66].join(",")} :{"x".repeat(230)}\r\n")
    expect heard.count("Too far behind") == 0 and heard.lines().size == 150 * 66
  })
}

// Each talker sends 60 commands, so none is slowed, and together they send Ann about 2.5 MB.
test "a client who keeps reading hears all of a burst, however it's packed into lines"
    with scenarios {
  set_time_limit(120s)
  verb = each("PRIVMSG", "NOTICE")
  is_for_room = each(false, true)
  targets_per_line = each(1, 60)
  with_server(() => {
    talkers = List.filled_by(150, i => "t{i}")
    targets = List.filled_by(talkers.size, i => if is_for_room { "#{i % 50}" } else { "ann" })
    for nick in ["ann"] + talkers { register(nick) }
    if is_for_room {
      _ = send("ann", "JOIN {targets[..50].join(",")}\r\n")
      for i, nick in talkers { _ = send(nick, "JOIN {targets[i]}\r\n") }
      _ = receive("ann")
    }

    text = "x".repeat(250)
    heard = flood_ann(talkers, i => {
      line = "{verb} {List.filled(targets_per_line, targets[i]).join(",")} :{text}\r\n"
      line.repeat(60 / targets_per_line)
    })

    expected =
      List.filled_by(talkers.size, i => ":{talkers[i]}!u@127.0.0.1 {verb} {targets[i]} :{text}")
    expect heard.count("Too far behind") == 0
    expect heard.lines().sorted() == expected.flat_map(line => List<Str>.filled(60, line)).sorted()
  })
}
