// Several clients act at once, in each order that their tasks can run in.
import tasks
import server/scenarios
import ./helpers { sample_draw }
import ./scenes { receive, register, reload, send, sign_in, with_draw, with_server }

test "of several who ask for one nickname at once, just one gets it" with scenarios {
  with_server(() => {
    nicks = ["ann[", "ANN\{", "Ann["]
    replies = simulate(only: [], () => {
      tasks.map_index(3, i => send("client-{i}", "NICK {nicks[i]}\r\nUSER u 0 * :Name\r\n"))
    })

    expect replies.map(reply => copy reply.words().list()[1]).sorted() == ["001", "433", "433"]
  })
}

test "of several who sign in as one judge at once, just one stays" with scenarios {
  with_draw(sample_draw, () => {
    replies = simulate(only: [], () => tasks.map_index(3, i => sign_in("{i}", "ann", "apple-123")))
    closed = List
      .filled_by(3, i => replies[i] + receive("{i}"))
      .map(heard => heard.ends_with("ERROR :Closing link: Signed in elsewhere\r\n"))
    expect closed.sorted() == [false, true, true]
    winner = closed.find(false) else panic("one stays")
    expect send("{winner}", "PRIVMSG ann :hi\r\n") == ":ann!u@127.0.0.1 PRIVMSG ann :hi\r\n"
  })
}

test "someone who joins just as a room closes is seen to come in, or hears nothing" with scenarios {
  with_server(() => {
    for nick in ["ann", "eve"] { register(nick) }
    _ = send("ann", "JOIN #a\r\n")
    turns = [("ann", "MODE #a +i\r\nPRIVMSG #a :secret\r\n"), ("eve", "JOIN #A\r\n")]
    replies = simulate(only: [], () => tasks.map(turns, ((nick, text)) => send(nick, text)))
    (ann, eve) = (replies[0] + receive("ann"), replies[1] + receive("eve"))
    closing = ":ann!u@127.0.0.1 MODE #a +i\r\n"
    if eve.contains(" 473 ") {
      expect ann == closing and eve == ":judge.room 473 eve #A :Cannot join channel (+i)\r\n"
    } else {
      expect ann == ":eve!u@127.0.0.1 JOIN #a\r\n" + closing
    }
  })
}

test "when a guest and the heir to their nickname race for a room, only the guest gets in"
    with scenarios {
  with_server(() => {
    for nick in ["ann", "bob", "eve"] { register(nick) }
    _ = send("ann", "JOIN #a\r\nMODE #a +i\r\nINVITE bob #a\r\n")
    _ = receive("bob")
    turns = [
      ("ann", "PRIVMSG #a :secret\r\n"),
      ("bob", "NICK rob\r\nJOIN #a\r\n"),
      ("eve", "NICK BOB\r\nJOIN #a\r\n"),
    ]
    replies = simulate(only: [], () => tasks.map(turns, ((nick, text)) => send(nick, text)))
    (bob, eve) = (replies[1] + receive("bob"), replies[2] + receive("eve"))
    expect bob.contains(":judge.room 353 rob = #a :@ann rob\r\n")
    refusal = "#a :Cannot join channel (+i)\r\n"
    expect eve
      == if eve.contains(" 433 ") {
        ":judge.room 433 eve BOB :Nickname is already in use\r\n:judge.room 473 eve {refusal}"
      } else {
        ":eve!u@127.0.0.1 NICK :BOB\r\n:judge.room 473 BOB {refusal}"
      }
  })
}

test "someone who's kicked while a room is talking hears nothing after the KICK" with scenarios {
  with_server(() => {
    for nick in ["ann", "bob", "eve"] {
      register(nick)
      _ = send(nick, "JOIN #a\r\n")
    }

    _ = send("ann", "MODE #a +i\r\n")
    for nick in ["bob", "eve"] { _ = receive(nick) }
    turns = [("ann", "KICK #a eve\r\n"), ("bob", "PRIVMSG #a :one\r\nPRIVMSG #a :two\r\n")]
    replies = simulate(only: [], () => tasks.map(turns, ((nick, text)) => send(nick, text)))
    kick = ":ann!u@127.0.0.1 KICK #a eve :ann\r\n"
    (before, after) = (replies[0] + receive("ann")).cut_text(kick)
    expect before + (after else "")
      == ":bob!u@127.0.0.1 PRIVMSG #a :one\r\n:bob!u@127.0.0.1 PRIVMSG #a :two\r\n"
    expect receive("eve") == before + kick
  })
}

test "nobody's command comes in between the KICKs that clear a room" with scenarios {
  with_server(() => {
    for nick in ["ann", "eve", "bob"] {
      register(nick)
      _ = send(nick, "JOIN #a\r\n")
    }

    _ = send("ann", "MODE #a +i\r\n")
    for nick in ["eve", "bob"] { _ = receive(nick) }
    turns = [
      ("ann", "KICK #a *\r\nPRIVMSG #a :secret\r\n"),
      ("eve", "NICK eve2\r\nNICK eve3\r\nJOIN #a\r\n"),
      ("bob", "PRIVMSG #a :one\r\nPRIVMSG #a :two\r\n"),
    ]
    replies = simulate(only: [], () => tasks.map(turns, ((nick, text)) => send(nick, text)))
    ann = replies[0] + receive("ann")
    eve_now = ["eve", "eve2", "eve3"][ann.count(" NICK ")]
    kicks = [eve_now, "bob"].map(nick => ":ann!u@127.0.0.1 KICK #a {nick} :ann\r\n")
    expect ann.ends_with(kicks.join(""))
    expect not (replies[1] + receive("eve") + replies[2] + receive("bob")).contains("secret")
    expect send("ann", "NAMES #a\r\n").starts_with(":judge.room 353 ann = #a :@ann\r\n")
  })
}

test "those who join while a room is talking get each message once, in order" with scenarios {
  with_server(() => {
    for nick in ["ann", "bob", "eve"] { register(nick) }
    _ = send("ann", "JOIN #a\r\n")
    turns: List<(Str, Text)> = [
      ("ann", List.filled_by(6, i => "PRIVMSG #a :m{i}\r\n").join("")),
      ("bob", "JOIN #a\r\n"),
      ("eve", "PING x\r\nPING y\r\nJOIN #a\r\n"),
    ]
    replies = simulate(only: [], () => tasks.map(turns, ((nick, text)) => send(nick, text)))
    for heard in [replies[1] + receive("bob"), replies[2] + receive("eve")] {
      missed = heard.count(" NOTICE ")
      lines = heard.lines().map(line => copy line)
      expect lines.filter(line => line.contains(" NOTICE ") or line.contains(" PRIVMSG "))
        == List.filled_by(6, i => {
          if i < missed {
            ":judge.room NOTICE #a :<ann> m{i}"
          } else {
            ":ann!u@127.0.0.1 PRIVMSG #a :m{i}"
          }
        })
    }
  })
}

test "someone who joins just as the draw changes is put out again, or never gets in"
    with scenarios {
  with_draw(sample_draw, () => {
    _ = sign_in("bob", "bob", "berry-456")
    _ = sign_in("di", "di", "damson-000")
    (bob, di, _) = simulate(
      only: [],
      () => tasks.all(
        () => send("bob", "JOIN #r[1]\r\n"),
        () => send("di", "JOIN #r[1]\r\n"),
        () => reload(sample_draw.replace("ann bob", "ann di")),
      ),
    )
    expect (bob + receive("bob")).ends_with(
      if bob.contains(" 473 ") { "(+i)\r\n" } else { " KICK #r[1] bob :Draw changed\r\n" }
    )
    expect not (di + receive("di")).contains("bob")
    expect send("di", "JOIN #r[1]\r\nNAMES #r[1]\r\n").contains(" 353 di = #r[1] :di\r\n")
  })
}
