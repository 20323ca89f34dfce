// These tests run the real main on a simulated network and clock.
import tasks
import server/scenarios { checkpoint, close, send_sigterm, wait, write_bytes, write_bytes_until }
import ./helpers { plain_draw, sample_draw }

fn with_server(scenario: fn()) {
  scenarios.run(main, settings: ["--listen", "127.0.0.1:8090"], scenario)
}

// Sends text on the named connection, which stays open, and returns what arrives within a second.
fn send(connection: Str, text: Str) -> Text {
  write_bytes(connection, text, 1s).bytes().utf8_lossy()
}

fn receive(connection: Str) -> Text { send(connection, "") }

// Registers with the connection's name as the nickname.
fn register(nick: Str) {
  expect send(nick, "NICK {nick}\r\nUSER u 0 * :Judge\r\n").starts_with(":judge.room 001 {nick} ")
}

test "a line may come in pieces, and end in LF or CR LF" with scenarios {
  with_server(() => {
    expect send("a", "PI") == ""
    expect send("a", "NG one\r\n\r\nping :and two\n")
      == ":judge.room PONG judge.room :one\r\n:judge.room PONG judge.room :and two\r\n"
  })
}

test "a shutdown says goodbye, and doesn't wait for an idle client" with scenarios {
  with_server(() => {
    _ = send("a", "PING x\r\n")
    since = checkpoint()
    send_sigterm()
    expect receive("a") == "ERROR :Closing link: Server is shutting down\r\n"
    expect since.exit_codes() == [0]
    expect checkpoint().at - since.at < 3000
  })
}

test "a line of 512 bytes is read, and a longer one is refused whole" with scenarios {
  with_server(() => {
    expect send("a", "PING {"x".repeat(505)}\r\n").starts_with(":judge.room PONG ")
    expect send("a", "PING {"x".repeat(each(506, 50_000))}\r\nPING y\r\n")
      == ":judge.room 417 * :Input line was too long\r\n:judge.room PONG judge.room :y\r\n"
  })
}

test "QUIT closes the connection, and nothing after it is done" with scenarios {
  with_server(() => {
    register("ann")
    reply = write_bytes("ann", "QUIT :bye\r\nPING x\r\n", 1s)
    expect reply.bytes() == "ERROR :Closing link: Quit: bye\r\n" and reply.is_closed()
  })
}

test "a dropped connection frees its nickname" with scenarios {
  with_server(() => {
    register("ann")
    close("ann")
    register("ANN")
  })
}

test "of several who ask for one nickname at once, just one gets it" with scenarios {
  with_server(() => {
    nicks = ["ann[", "ANN\{", "Ann["]
    replies = simulate(only: [], () => {
      tasks.map_index(3, i => send("client-{i}", "NICK {nicks[i]}\r\nUSER u 0 * :Judge\r\n"))
    })

    expect replies.map(reply => copy reply.words().list()[1]).sorted() == ["001", "433", "433"]
  })
}

test "a message reaches a client that's only listening, byte for byte" with scenarios {
  with_server(() => {
    for nick in ["ann", "bob"] { register(nick) }
    _ = write_bytes("ann", concat(["PRIVMSG bob :caf", [0xe9], "\r\n"]), 1s)
    expect write_bytes("bob", "", 1s).bytes()
      == concat([":ann!u@127.0.0.1 PRIVMSG bob :caf", [0xe9], "\r\n"])
  })
}

test "a carriage return can't be used to forge a second line" with scenarios {
  with_server(() => {
    for nick in ["eve", "bob"] { register(nick) }
    _ = send("eve", "PRIVMSG bob :hi\r:chair!u@host PRIVMSG bob :vote aff\r\n")
    expect receive("bob") == ""
  })
}

test "a room hears of a dropped connection, and gets a new chair" with scenarios {
  with_server(() => {
    for nick in ["ann", "bob"] {
      register(nick)
      _ = send(nick, "JOIN #a\r\n")
    }

    close("ann")
    expect receive("bob")
      == ":ann!u@127.0.0.1 QUIT :Connection closed\r\n:judge.room MODE #a +o bob\r\n"
  })
}

test "someone who joins just as a room closes is seen to come in, or hears nothing" with scenarios {
  with_server(() => {
    for nick in ["ann", "eve"] { register(nick) }
    _ = send("ann", "JOIN #a\r\n")
    turns = [("ann", "MODE #a +i\r\nPRIVMSG #a :secret\r\n"), ("eve", "JOIN #A\r\n")]
    replies = simulate(only: [], () => tasks.map(turns, ((nick, text)) => send(nick, text)))
    (ann, eve) = (replies[0] + receive("ann"), replies[1] + receive("eve"))
    closing = ":ann!u@127.0.0.1 MODE #a +i\r\n"
    if eve.contains(" 473 ") {
      expect ann == closing and eve == ":judge.room 473 eve #A :Cannot join channel (+i)\r\n"
    } else {
      expect ann == ":eve!u@127.0.0.1 JOIN #a\r\n" + closing
    }
  })
}

test "when a guest and the heir to their nickname race for a room, only the guest gets in"
    with scenarios {
  with_server(() => {
    for nick in ["ann", "bob", "eve"] { register(nick) }
    _ = send("ann", "JOIN #a\r\nMODE #a +i\r\nINVITE bob #a\r\n")
    _ = receive("bob")
    turns = [
      ("ann", "PRIVMSG #a :secret\r\n"),
      ("bob", "NICK rob\r\nJOIN #a\r\n"),
      ("eve", "NICK BOB\r\nJOIN #a\r\n"),
    ]
    replies = simulate(only: [], () => tasks.map(turns, ((nick, text)) => send(nick, text)))
    (bob, eve) = (replies[1] + receive("bob"), replies[2] + receive("eve"))
    expect bob.contains(":judge.room 353 rob = #a :@ann rob\r\n")
    refusal = "#a :Cannot join channel (+i)\r\n"
    expect eve
      == if eve.contains(" 433 ") {
        ":judge.room 433 eve BOB :Nickname is already in use\r\n:judge.room 473 eve {refusal}"
      } else {
        ":eve!u@127.0.0.1 NICK :BOB\r\n:judge.room 473 BOB {refusal}"
      }
  })
}

test "someone who's kicked while a room is talking hears nothing after the KICK" with scenarios {
  with_server(() => {
    for nick in ["ann", "bob", "eve"] {
      register(nick)
      _ = send(nick, "JOIN #a\r\n")
    }

    _ = send("ann", "MODE #a +i\r\n")
    for nick in ["bob", "eve"] { _ = receive(nick) }
    turns = [("ann", "KICK #a eve\r\n"), ("bob", "PRIVMSG #a :one\r\nPRIVMSG #a :two\r\n")]
    replies = simulate(only: [], () => tasks.map(turns, ((nick, text)) => send(nick, text)))
    kick = ":ann!u@127.0.0.1 KICK #a eve :ann\r\n"
    (before, after) = (replies[0] + receive("ann")).cut_text(kick)
    expect before + (after else "")
      == ":bob!u@127.0.0.1 PRIVMSG #a :one\r\n:bob!u@127.0.0.1 PRIVMSG #a :two\r\n"
    expect receive("eve") == before + kick
  })
}

test "nobody's command comes in between the KICKs that clear a room" with scenarios {
  with_server(() => {
    for nick in ["ann", "eve", "bob"] {
      register(nick)
      _ = send(nick, "JOIN #a\r\n")
    }

    _ = send("ann", "MODE #a +i\r\n")
    for nick in ["eve", "bob"] { _ = receive(nick) }
    turns = [
      ("ann", "KICK #a *\r\nPRIVMSG #a :secret\r\n"),
      ("eve", "NICK eve2\r\nNICK eve3\r\nJOIN #a\r\n"),
      ("bob", "PRIVMSG #a :one\r\nPRIVMSG #a :two\r\n"),
    ]
    replies = simulate(only: [], () => tasks.map(turns, ((nick, text)) => send(nick, text)))
    ann = replies[0] + receive("ann")
    eve_now = ["eve", "eve2", "eve3"][ann.count(" NICK ")]
    kicks = [eve_now, "bob"].map(nick => ":ann!u@127.0.0.1 KICK #a {nick} :ann\r\n")
    expect ann.ends_with(kicks.join(""))
    expect not (replies[1] + receive("eve") + replies[2] + receive("bob")).contains("secret")
    expect send("ann", "NAMES #a\r\n").starts_with(":judge.room 353 ann = #a :@ann\r\n")
  })
}

// Sends text, and reads until what has arrived ends with `last`.
fn send_until(connection: Str, text: Str, last: Str) -> Text {
  write_bytes_until(connection, text, 50s, reply => reply.bytes().ends_with(last))
    .bytes()
    .utf8_lossy()
}

test "a flood is slowed down without losing a line, and others are served meanwhile"
    with scenarios {
  with_server(() => {
    for nick in ["eve", "bob", "cy"] { register(nick) }
    since = checkpoint()
    _ = send("eve", List.filled_by(400, i => "PRIVMSG bob :{i}\r\n").join(""))
    expect send("cy", "PING x\r\n") == ":judge.room PONG judge.room :x\r\n"
    expect send_until("bob", "", " :399\r\n")
      == List.filled_by(400, i => ":eve!u@127.0.0.1 PRIVMSG bob :{i}\r\n").join("")
    expect 9900 <= checkpoint().at - since.at <= 11_000
  })
}

test "a query counts toward a flood, and so does each target in a list" with scenarios {
  with_server(() => {
    register("eve")
    since = checkpoint()
    flood = each("LIST\r\n".repeat(400), "NAMES {"#a,".repeat(99)}#a\r\n".repeat(4))
    expect send_until("eve", "{flood}PING done\r\n", " :done\r\n").lines().size == 401
    expect 9900 <= checkpoint().at - since.at <= 11_000
  })
}

test "a client that reads nothing for a minute is dropped, though its outbox has room"
    with scenarios {
  set_time_limit(120s)
  with_server(() => {
    talkers = List.filled_by(8, i => "t{i}")
    for nick in ["slow", "bob"] + talkers { register(nick) }
    for nick in ["slow", "bob"] { _ = send(nick, "JOIN #a\r\n") }
    for nick in talkers {
      _ = send(nick, "PRIVMSG slow :{"x".repeat(450)}\r\n".repeat(170))
    }

    wait(45s)
    expect receive("bob") == ""
    wait(15s)
    expect receive("bob")
      == ":slow!u@127.0.0.1 QUIT :Connection closed\r\n:judge.room MODE #a +o bob\r\n"
  })
}

test "a client that stops reading is dropped, and a reader beside it gets every line"
    with scenarios {
  set_time_limit(120s)
  with_server(() => {
    talkers = List.filled_by(16, i => "t{i}")
    for nick in ["slow", "bob"] + talkers { register(nick) }
    for nick in ["slow", "bob"] { _ = send(nick, "JOIN #a\r\n") }
    for nick in talkers {
      _ = send(nick, "PRIVMSG slow :{"x".repeat(450)}\r\n".repeat(170) + "PRIVMSG bob :done\r\n")
    }

    lines = receive("bob").lines().map(line => copy line)
    expect lines.filter(line => line.ends_with(":done"))
      == talkers.map(nick => ":{nick}!u@127.0.0.1 PRIVMSG bob :done")
    expect lines.filter(line => not line.ends_with(":done"))
      == [":slow!u@127.0.0.1 QUIT :Too far behind", ":judge.room MODE #a +o bob"]
    expect send_until("slow", "", "behind\r\n")
      .ends_with("x\r\nERROR :Closing link: Too far behind\r\n")
  })
}

// The talkers all send their text at once, while Ann reads whatever arrives. Returns what she
// heard.
fn flood_ann(talkers: [Text], text_from: fn(Int) -> Text) -> Text {
  turns = [("ann", "")] + List.filled_by(talkers.size, i => (talkers[i], text_from(i)))
  replies = tasks.map(turns, ((nick, text)) => write_bytes(nick, text, 5s))
  replies[0].bytes().utf8_lossy()
}

test "one line from each of many outsiders can't get a judge who keeps reading dropped"
    with scenarios {
  set_time_limit(120s)
  with_server(() => {
    talkers = List.filled_by(150, i => "t{i}")
    for nick in ["ann"] + talkers { register(nick) }
    heard = flood_ann(talkers, _ => "PRIVMSG {["ann"; 66].join(",")} :{"x".repeat(230)}\r\n")
    expect heard.count("Too far behind") == 0 and heard.lines().size == 150 * 66
  })
}

// Each talker sends 60 commands, so none is slowed, and together they send Ann about 2.5 MB.
test "a judge who keeps reading hears all of a burst, however it's packed into lines"
    with scenarios {
  set_time_limit(120s)
  verb = each("PRIVMSG", "NOTICE")
  is_for_room = each(false, true)
  targets_per_line = each(1, 60)
  with_server(() => {
    talkers = List.filled_by(150, i => "t{i}")
    targets = List.filled_by(talkers.size, i => if is_for_room { "#{i % 50}" } else { "ann" })
    for nick in ["ann"] + talkers { register(nick) }
    if is_for_room {
      _ = send("ann", "JOIN {targets[..50].join(",")}\r\n")
      for i, nick in talkers { _ = send(nick, "JOIN {targets[i]}\r\n") }
      _ = receive("ann")
    }

    text = "x".repeat(250)
    heard = flood_ann(talkers, i => {
      line = "{verb} {List.filled(targets_per_line, targets[i]).join(",")} :{text}\r\n"
      line.repeat(60 / targets_per_line)
    })

    expected =
      List.filled_by(talkers.size, i => ":{talkers[i]}!u@127.0.0.1 {verb} {targets[i]} :{text}")
    expect heard.count("Too far behind") == 0
    expect heard.lines().sorted() == expected.flat_map(line => List<Str>.filled(60, line)).sorted()
  })
}

test "a client that only answers PING stays, and a silent one is dropped" with scenarios {
  with_server(() => {
    for nick in ["ann", "bob"] {
      register(nick)
      _ = send(nick, "JOIN #a\r\n")
    }

    // Neither half a line nor what it's sent keeps a client alive.
    _ = send("ann", each("", "PRIV"))
    ping = "PING :judge.room\r\n"
    wait(85s)
    expect receive("bob") == ""
    wait(5s)
    expect receive("bob") == ping and receive("ann") == ping
    _ = send("bob", "PONG :judge.room\r\nPRIVMSG #a :hello?\r\n")
    wait(80s)
    expect receive("bob") == ""
    wait(10s)
    expect receive("bob")
      == ":ann!u@127.0.0.1 QUIT :Ping timeout\r\n:judge.room MODE #a +o bob\r\n" + ping
    expect receive("ann")
      == ":bob!u@127.0.0.1 PRIVMSG #a :hello?\r\nERROR :Closing link: Ping timeout\r\n"
  })
}

// Ann isn't reading, so this holds up whatever the server sends her next.
fn clog_ann() {
  _ = send("bob", "PRIVMSG ann :{"x".repeat(450)}\r\n".repeat(170))
}

test "a judge whose PING was held up by a slow link still has time to answer it" with scenarios {
  with_server(() => {
    for nick in ["ann", "bob"] { register(nick) }
    wait(80s)
    clog_ann()
    wait(55s)
    expect receive("ann").lines().has("PING :judge.room")
    wait(60s)
    expect send("ann", "PING x\r\n") == ":judge.room PONG judge.room :x\r\n"
  })
}

test "a silent judge is dropped 90 s after their PING, however late that was" with scenarios {
  clogged_at = each(40s, 60s, 85s)
  clogged_for = each(0s, 20s, 55s)
  with_server(() => {
    for nick in ["ann", "bob"] { register(nick) }
    wait(clogged_at)
    clog_ann()
    wait(clogged_for)
    ping = "PING :judge.room\r\n"
    heard = write_bytes_until("ann", "", 90s, reply => reply.bytes().contains(ping))
    expect heard.bytes().contains(ping)
    wait(87s)
    expect receive("ann") == ""
    wait(3s)
    expect receive("ann") == "ERROR :Closing link: Ping timeout\r\n"
  })
}

test "a judge still hears others while the rest of a long line is on its way" with scenarios {
  with_server(() => {
    for nick in ["ann", "bob"] { register(nick) }
    _ = send("ann", "PRIVMSG bob :{"x".repeat(600)}")
    _ = send("bob", "PRIVMSG ann :hello?\r\n")
    expect receive("ann") == ":bob!u@127.0.0.1 PRIVMSG ann :hello?\r\n"
  })
}

// The line's tail would be a command of its own if the server lost its place.
test "wherever a line stalls, its sender is served and pinged, and it counts as one line"
    with scenarios {
  line = "PING a {"x".repeat(each(492, 493, 503, 1013, 3000))} PING :tail\r\n"
  start = line[..line.size - each(1, 2, 12, 300)]
  with_server(() => {
    for nick in ["ann", "bob"] { register(nick) }
    expect send("ann", start) == ""
    _ = send("bob", "PRIVMSG ann :hello?\r\n")
    expect receive("ann") == ":bob!u@127.0.0.1 PRIVMSG ann :hello?\r\n"
    wait(90s)
    expect receive("ann") == "PING :judge.room\r\n"
    answer = if line.size <= 512 {
      "PONG judge.room :a"
    } else {
      "417 ann :Input line was too long"
    }

    expect send("ann", "{line[start.size..]}PING y\r\n")
      == ":judge.room {answer}\r\n:judge.room PONG judge.room :y\r\n"
  })
}

const draw_options: List<Str> = ["--listen", "127.0.0.1:8090", "--draw", "draw.txt"]

fn with_draw(scenario: fn()) {
  scenarios.run(main, settings: draw_options, files: [("draw.txt", sample_draw)], scenario)
}

fn sign_in(connection: Str, nick: Str, password: Str) -> Text {
  send(connection, "PASS {password}\r\nNICK {nick}\r\nUSER u 0 * :Judge\r\n")
}

// Each of these is a mistake as the sample draw's seventh line.
const bad_lines: List<Str> = [
  "judge CY\{ other-pass",
  "judge fay tiny-pw",
  "judge fay :fig-12345",
  "judge fay fig-12345 extra",
  "jugde fay fig-12345",
  "panel #R\{1} di",
  "panel #t",
  "panel t ann",
  "panel #t ann ANN",
  "panel #t apple-123",
]

fn shows_a_password(text: Str) -> Bool {
  ["apple", "berry", "cherry", "damson", "other-pass", "tiny-pw", "fig-"].any(
    password => text.contains(password)
  )
}

test "a mistake in the draw stops the start, and shows its line number but no password"
    with scenarios {
  file = "{sample_draw}\n{bad_lines[each(0..bad_lines.size)]}\n"
  scenarios.run(main, autostart: false, files: [("draw.txt", file)], () => {
    run = scenarios.run_command(draw_options.join(" "))
    expect run.exit_code == 1 and run.stdout == ""
    expect run.stderr.contains("line 7 ") and not shows_a_password(run.stderr)
  })
}

test "a draw that can't be read stops the start" with scenarios {
  scenarios.run(main, autostart: false, () => {
    run = scenarios.run_command(draw_options.join(" "))
    expect run.exit_code == 1 and run.stderr.contains("draw.txt")
  })
}

test "nothing that follows a wrong password is done, not even a second guess" with scenarios {
  with_draw(() => {
    _ = sign_in("ann", "ann", "apple-123")
    reply = write_bytes("eve", "PASS guess\r\nNICK ann\r\nPASS apple-123\r\nNICK ann\r\n", 1s)
    expect reply.is_closed() and receive("ann") == ""
    expect reply.bytes()
      == ":judge.room 464 * :Password incorrect\r\nERROR :Closing link: Password incorrect\r\n"
  })
}

test "of several who sign in as one judge at once, just one stays" with scenarios {
  with_draw(() => {
    replies = simulate(only: [], () => tasks.map_index(3, i => sign_in("{i}", "ann", "apple-123")))
    closed = List
      .filled_by(3, i => replies[i] + receive("{i}"))
      .map(heard => heard.ends_with("ERROR :Closing link: Signed in elsewhere\r\n"))
    expect closed.sorted() == [false, true, true]
    winner = closed.find(false) else panic("one stays")
    expect send("{winner}", "PRIVMSG ann :hi\r\n") == ":ann!u@127.0.0.1 PRIVMSG ann :hi\r\n"
  })
}

fn numbered(number: Int) -> Text { "PRIVMSG ann :{number.zero_pad(450)}\r\n" }

// Ann isn't reading, so the last of Eve's messages to her have to wait.
fn put_ann_behind() {
  _ = sign_in("ann", "ann", "apple-123")
  for nick in ["eve", "tim"] { register(nick) }
  expect send("eve", List.filled_by(190, numbered).join("") + "PING done\r\n") == ""
}

const done = ":judge.room PONG judge.room :done\r\n"

test "a stranger who waits for a judge keeps hearing, and loses no command" with scenarios {
  with_draw(() => {
    put_ann_behind()
    expect send("tim", "PRIVMSG eve :hi\r\nPING done\r\n") == done
    expect write_bytes("eve", "", 10ms).bytes() == ":tim!u@127.0.0.1 PRIVMSG eve :hi\r\n"
    wait(10s)
    expect receive("eve") == "PING :judge.room\r\n"
    expect receive("ann") == List.filled_by(190, i => ":eve!u@127.0.0.1 {numbered(i)}").join("")
    expect receive("eve") == done
  })
}

test "a stranger who hangs up while waiting is gone at once" with scenarios {
  with_draw(() => {
    put_ann_behind()
    close("eve")
    wait(1s)
    register("EVE")
  })
}

test "a stranger's wait ends with the judge's connection" with scenarios {
  is_replaced = each(false, true)
  with_draw(() => {
    put_ann_behind()
    if is_replaced { _ = sign_in("new", "ann", "apple-123") } else { wait(60s) }
    expect receive("eve").ends_with(done)
  })
}

test "a command stops waiting once it would no longer reach the judge" with scenarios {
  with_draw(() => {
    _ = sign_in("bob", "bob", "berry-456")
    _ = sign_in("ann", "ann", "apple-123")
    for nick in ["eve", "tim"] { register(nick) }
    for nick in ["bob", "ann", "tim"] { _ = send(nick, "JOIN #a\r\n") }
    _ = send("eve", List.filled_by(190, numbered).join(""))
    expect send("tim", "PRIVMSG #a :hi\r\nPING done\r\n") == ""
    _ = send("bob", "KICK #a ann\r\n")
    wait(1s)
    expect receive("tim") == ":bob!u@127.0.0.1 KICK #a ann :bob\r\n" + done
  })
}

test "a shutdown says goodbye to a stranger who's waiting" with scenarios {
  with_draw(() => {
    put_ann_behind()
    send_sigterm()
    wait(1s)
    expect receive("eve") == "ERROR :Closing link: Server is shutting down\r\n"
  })
}

test "in a long flood, a judge's own command and another stranger's message don't wait for its end"
    with scenarios {
  set_time_limit(120s)
  with_draw(() => {
    _ = sign_in("ann", "ann", "apple-123")
    talkers = List.filled_by(60, i => "t{i}")
    for nick in talkers + ["tim"] { register(nick) }
    _ = tasks.map(talkers, nick => send(nick, numbered(0).repeat(120)))
    _ = send("tim", "PRIVMSG ann :hi\r\n")
    heard = send("ann", "PING done\r\n")
    expect heard.count(numbered(0)) == 60 * 120

    // Some 170 messages were already on their way, and each talker may then have a turn or two.
    hi = ":tim!u@127.0.0.1 PRIVMSG ann :hi\r\n"
    expect heard.cut_text(hi).0.count(numbered(0)) < 300
    expect heard.cut_text(done).0.count(numbered(0)) < 60 * 120 / 10
  })
}

// Ann doesn't answer, as if her PING were still on its way behind the flood.
test "a judge's time to answer a PING runs from when a flood ends" with scenarios {
  with_draw(() => {
    _ = sign_in("ann", "ann", "apple-123")
    register("eve")
    var heard = ""
    for _ in 0..10 {
      wait(30s)
      _ = send("eve", numbered(0).repeat(190))
      heard += receive("ann")
    }

    expect heard.count(numbered(0)) == 10 * 190 and heard.count("PING ") == 1
    wait(85s)
    expect receive("ann") == ""
    wait(5s)
    expect receive("ann") == "ERROR :Closing link: Ping timeout\r\n"
  })
}

test "only those who share a room with a client are told that it was too far behind"
    with scenarios {
  set_time_limit(120s)
  scenarios.run(main, settings: draw_options, files: [("draw.txt", plain_draw)], () => {
    _ = sign_in("ann", "ann", "apple-123")
    _ = sign_in("bob", "bob", "berry-456")
    talkers = List.filled_by(16, i => "t{i}")
    for nick in ["eve", "tim"] + talkers { register(nick) }
    _ = send("ann", "JOIN #r\r\nINVITE tim #r\r\n")
    for nick in ["bob", "tim"] { _ = send(nick, "JOIN #r\r\n") }
    for nick in ["ann", "bob"] { _ = receive(nick) }

    for nick in talkers {
      _ = send(nick, "PRIVMSG tim :{"x".repeat(450)}\r\n".repeat(170))
    }

    for nick in ["ann", "bob"] {
      expect receive(nick) == ":tim!u@127.0.0.1 QUIT :Too far behind\r\n"
    }

    expect receive("eve") == ""
  })
}

// Returns what the server printed.
fn reload(file: Str) -> Text {
  since = checkpoint()
  scenarios.reload_config([("draw.txt", file)])
  wait(1s)
  since.output()
}

test "each SIGHUP puts the file into effect" with scenarios {
  with_draw(() => {
    _ = sign_in("di", "di", "damson-000")
    _ = send("di", "JOIN #s\r\n")
    expect reload(sample_draw.replace("#s", "#t")) == "draw reloaded\n"
    expect receive("di")
      == ":judge.room KICK #s di :Draw changed\r\n:judge.room NOTICE di :You are drawn in #t\r\n"
    expect reload("judge fay fig-12345") == "draw reloaded\n"
    reply = write_bytes("di", "", 1s)
    expect reply.bytes() == "ERROR :Closing link: Draw changed\r\n" and reply.is_closed()
  })
}

test "an empty draw is refused at SIGHUP, and changes nothing" with scenarios {
  file = each("", "\n\n", " \t\r\n")
  with_draw(() => {
    _ = sign_in("di", "di", "damson-000")
    _ = send("di", "JOIN #s\r\n")
    register("eve")
    since = checkpoint()
    expect reload(file) == "" and receive("di") == ""
    expect since.was_logged("the old draw still holds: the draw has no judges")
    expect send("eve", "NICK ann\r\nJOIN #s\r\n").lines().map(line => copy line.words().list()[1])
      == ["433", "473"]
    expect reload("judge eve elder-111") == "draw reloaded\n"
    expect receive("di") == "ERROR :Closing link: Draw changed\r\n"
  })
}

test "a server may start with an empty draw, and get its judges later" with scenarios {
  scenarios.run(main, settings: draw_options, files: [("draw.txt", "")], () => {
    register("ann")
    expect reload(sample_draw) == "draw reloaded\n"
    expect receive("ann") == "ERROR :Closing link: Draw changed\r\n"
  })
}

test "a bad draw is reported at SIGHUP, and changes nothing" with scenarios {
  with_draw(() => {
    _ = sign_in("di", "di", "damson-000")
    _ = send("di", "JOIN #s\r\n")
    for line in bad_lines {
      since = checkpoint()
      expect reload("{sample_draw.replace("damson", "date")}\n{line}") == ""
      log = since.log_lines().join("\n")
      expect log.contains("line 7 ") and not shows_a_password(log)
    }

    since = checkpoint()
    scenarios.remove_file("draw.txt")
    scenarios.reload_config([])
    expect send("di", "TOPIC #s\r\n") == ":judge.room 331 di #s :No topic is set\r\n"
    expect since.output() == "" and since.was_logged("draw.txt")
    expect sign_in("new", "di", "damson-000").contains(" 001 ")
    expect reload(sample_draw) == "draw reloaded\n"
  })
}

test "someone who joins just as the draw changes is put out again, or never gets in"
    with scenarios {
  with_draw(() => {
    _ = sign_in("bob", "bob", "berry-456")
    _ = sign_in("di", "di", "damson-000")
    (bob, di, _) = simulate(
      only: [],
      () => tasks.all(
        () => send("bob", "JOIN #r[1]\r\n"),
        () => send("di", "JOIN #r[1]\r\n"),
        () => reload(sample_draw.replace("ann bob", "ann di")),
      ),
    )
    expect (bob + receive("bob")).ends_with(
      if bob.contains(" 473 ") { "(+i)\r\n" } else { " KICK #r[1] bob :Draw changed\r\n" }
    )
    expect not (di + receive("di")).contains("bob")
    expect send("di", "JOIN #r[1]\r\nNAMES #r[1]\r\n").contains(" 353 di = #r[1] :di\r\n")
  })
}

test "a recent message that's too long loses its end, and no half of a character is left"
    with scenarios {
  (letter, sent, shown) = each(("x", 490, 477), ("é", 245, 238))
  with_draw(() => {
    for nick in ["eve", "tim"] { register(nick) }
    _ = send("eve", "JOIN #lobby\r\nPRIVMSG #lobby :{letter.repeat(sent)}\r\n")
    expect send("tim", "JOIN #lobby\r\n")
      .ends_with("NAMES list\r\n:judge.room NOTICE #lobby :<eve> {letter.repeat(shown)}\r\n")
  })
}

test "those who join while a room is talking get each message once, in order" with scenarios {
  with_server(() => {
    for nick in ["ann", "bob", "eve"] { register(nick) }
    _ = send("ann", "JOIN #a\r\n")
    turns: List<(Str, Text)> = [
      ("ann", List.filled_by(6, i => "PRIVMSG #a :m{i}\r\n").join("")),
      ("bob", "JOIN #a\r\n"),
      ("eve", "PING x\r\nPING y\r\nJOIN #a\r\n"),
    ]
    replies = simulate(only: [], () => tasks.map(turns, ((nick, text)) => send(nick, text)))
    for heard in [replies[1] + receive("bob"), replies[2] + receive("eve")] {
      missed = heard.count(" NOTICE ")
      lines = heard.lines().map(line => copy line)
      expect lines.filter(line => line.contains(" NOTICE ") or line.contains(" PRIVMSG "))
        == List.filled_by(6, i => {
          if i < missed {
            ":judge.room NOTICE #a :<ann> m{i}"
          } else {
            ":ann!u@127.0.0.1 PRIVMSG #a :m{i}"
          }
        })
    }
  })
}
