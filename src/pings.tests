// When a silent client is sent a PING, and how long it has to answer.
import server/scenarios { wait, write_bytes_until }
import ./helpers { sample_draw }
import ./scenes { receive, register, send, sign_in, with_draw, with_server }

test "a client that only answers PING stays, and a silent one is dropped" with scenarios {
  with_server(() => {
    for nick in ["ann", "bob"] {
      register(nick)
      _ = send(nick, "JOIN #a\r\n")
    }

    // Neither half a line nor what it's sent keeps a client alive.
    _ = send("ann", each("", "PRIV"))
    ping = "PING :judge.room\r\n"
    wait(85s)
    expect receive("bob") == ""
    wait(5s)
    expect receive("bob") == ping and receive("ann") == ping
    _ = send("bob", "PONG :judge.room\r\nPRIVMSG #a :hello?\r\n")
    wait(80s)
    expect receive("bob") == ""
    wait(10s)
    expect receive("bob")
      == ":ann!u@127.0.0.1 QUIT :Ping timeout\r\n:judge.room MODE #a +o bob\r\n" + ping
    expect receive("ann")
      == ":bob!u@127.0.0.1 PRIVMSG #a :hello?\r\nERROR :Closing link: Ping timeout\r\n"
  })
}

// Ann isn't reading, so this holds up whatever the server sends her next.
fn clog_ann() {
  _ = send("bob", "PRIVMSG ann :{"x".repeat(450)}\r\n".repeat(170))
}

test "a client whose PING was held up by a slow link still has time to answer it" with scenarios {
  with_server(() => {
    for nick in ["ann", "bob"] { register(nick) }
    wait(80s)
    clog_ann()
    wait(55s)
    expect receive("ann").lines().has("PING :judge.room")
    wait(60s)
    expect send("ann", "PING x\r\n") == ":judge.room PONG judge.room :x\r\n"
  })
}

test "a silent client is dropped 90 s after their PING, however late that was" with scenarios {
  clogged_at = each(40s, 60s, 85s)
  clogged_for = each(0s, 20s, 55s)
  with_server(() => {
    for nick in ["ann", "bob"] { register(nick) }
    wait(clogged_at)
    clog_ann()
    wait(clogged_for)
    ping = "PING :judge.room\r\n"
    heard = write_bytes_until("ann", "", 90s, reply => reply.bytes().contains(ping))
    expect heard.bytes().contains(ping)
    wait(87s)
    expect receive("ann") == ""
    wait(3s)
    expect receive("ann") == "ERROR :Closing link: Ping timeout\r\n"
  })
}

// Ann doesn't answer, as if her PING were still on its way behind the flood.
test "a judge's time to answer a PING runs from when a flood ends" with scenarios {
  with_draw(sample_draw, () => {
    _ = sign_in("ann", "ann", "apple-123")
    register("eve")
    text = "x".repeat(450)
    var heard = ""
    for _ in 0..10 {
      wait(30s)
      _ = send("eve", "PRIVMSG ann :{text}\r\n".repeat(190))
      heard += receive("ann")
    }

    expect heard.count("PRIVMSG ann :{text}\r\n") == 10 * 190 and heard.count("PING ") == 1
    wait(85s)
    expect receive("ann") == ""
    wait(5s)
    expect receive("ann") == "ERROR :Closing link: Ping timeout\r\n"
  })
}
