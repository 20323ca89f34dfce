// How a connection's bytes become lines, and how it ends.
import server/scenarios { checkpoint, close, send_sigterm, wait, write_bytes }
import ./helpers { sample_draw }
import ./scenes { receive, register, send, sign_in, with_draw, with_server }

test "a line may come in pieces, and end in LF or CR LF" with scenarios {
  with_server(() => {
    expect send("a", "PI") == ""
    expect send("a", "NG one\r\n\r\nping :and two\n")
      == ":judge.room PONG judge.room :one\r\n:judge.room PONG judge.room :and two\r\n"
  })
}

test "a line of 512 bytes is read, and a longer one is refused whole" with scenarios {
  with_server(() => {
    expect send("a", "PING {"x".repeat(505)}\r\n").starts_with(":judge.room PONG ")
    expect send("a", "PING {"x".repeat(each(506, 50_000))}\r\nPING y\r\n")
      == ":judge.room 417 * :Input line was too long\r\n:judge.room PONG judge.room :y\r\n"
  })
}

test "a message reaches a client that's only listening, byte for byte" with scenarios {
  with_server(() => {
    for nick in ["ann", "bob"] { register(nick) }
    _ = write_bytes("ann", concat(["PRIVMSG bob :caf", [0xe9], "\r\n"]), 1s)
    expect write_bytes("bob", "", 1s).bytes()
      == concat([":ann!u@127.0.0.1 PRIVMSG bob :caf", [0xe9], "\r\n"])
  })
}

test "a carriage return can't be used to forge a second line" with scenarios {
  with_server(() => {
    for nick in ["eve", "bob"] { register(nick) }
    _ = send("eve", "PRIVMSG bob :hi\r:chair!u@host PRIVMSG bob :vote aff\r\n")
    expect receive("bob") == ""
  })
}

test "a client still hears others while the rest of a long line is on its way" with scenarios {
  with_server(() => {
    for nick in ["ann", "bob"] { register(nick) }
    _ = send("ann", "PRIVMSG bob :{"x".repeat(600)}")
    _ = send("bob", "PRIVMSG ann :hello?\r\n")
    expect receive("ann") == ":bob!u@127.0.0.1 PRIVMSG ann :hello?\r\n"
  })
}

// The line's tail would be a command of its own if the server lost its place.
test "wherever a line stalls, its sender is served and pinged, and it counts as one line"
    with scenarios {
  line = "PING a {"x".repeat(each(492, 493, 503, 1013, 3000))} PING :tail\r\n"
  start = line[..line.size - each(1, 2, 12, 300)]
  with_server(() => {
    for nick in ["ann", "bob"] { register(nick) }
    expect send("ann", start) == ""
    _ = send("bob", "PRIVMSG ann :hello?\r\n")
    expect receive("ann") == ":bob!u@127.0.0.1 PRIVMSG ann :hello?\r\n"
    wait(90s)
    expect receive("ann") == "PING :judge.room\r\n"
    answer = if line.size <= 512 {
      "PONG judge.room :a"
    } else {
      "417 ann :Input line was too long"
    }

    expect send("ann", "{line[start.size..]}PING y\r\n")
      == ":judge.room {answer}\r\n:judge.room PONG judge.room :y\r\n"
  })
}

test "a recent message that's too long loses its end, and no half of a character is left"
    with scenarios {
  (letter, sent, shown) = each(("x", 490, 477), ("é", 245, 238))
  with_draw(sample_draw, () => {
    for nick in ["eve", "tim"] { register(nick) }
    _ = send("eve", "JOIN #lobby\r\nPRIVMSG #lobby :{letter.repeat(sent)}\r\n")
    expect send("tim", "JOIN #lobby\r\n")
      .ends_with("NAMES list\r\n:judge.room NOTICE #lobby :<eve> {letter.repeat(shown)}\r\n")
  })
}

test "QUIT closes the connection, and nothing after it is done" with scenarios {
  with_server(() => {
    register("ann")
    reply = write_bytes("ann", "QUIT :bye\r\nPING x\r\n", 1s)
    expect reply.bytes() == "ERROR :Closing link: Quit: bye\r\n" and reply.is_closed()
  })
}

test "nothing that follows a wrong password is done, not even a second guess" with scenarios {
  with_draw(sample_draw, () => {
    _ = sign_in("ann", "ann", "apple-123")
    reply = write_bytes("eve", "PASS guess\r\nNICK ann\r\nPASS apple-123\r\nNICK ann\r\n", 1s)
    expect reply.is_closed() and receive("ann") == ""
    expect reply.bytes()
      == ":judge.room 464 * :Password incorrect\r\nERROR :Closing link: Password incorrect\r\n"
  })
}

test "a dropped connection frees its nickname" with scenarios {
  with_server(() => {
    register("ann")
    close("ann")
    register("ANN")
  })
}

test "a room hears of a dropped connection, and gets a new chair" with scenarios {
  with_server(() => {
    for nick in ["ann", "bob"] {
      register(nick)
      _ = send(nick, "JOIN #a\r\n")
    }

    close("ann")
    expect receive("bob")
      == ":ann!u@127.0.0.1 QUIT :Connection closed\r\n:judge.room MODE #a +o bob\r\n"
  })
}

test "a shutdown says goodbye, and doesn't wait for an idle client" with scenarios {
  with_server(() => {
    _ = send("a", "PING x\r\n")
    since = checkpoint()
    send_sigterm()
    expect receive("a") == "ERROR :Closing link: Server is shutting down\r\n"
    expect since.exit_codes() == [0]
    expect checkpoint().at - since.at < 3000
  })
}
