// Strangers wait for a judge who's behind.
import tasks
import server/scenarios { close, send_sigterm, wait, write_bytes }
import ./helpers { sample_draw }
import ./scenes { receive, register, send, sign_in, with_draw }

const done = ":judge.room PONG judge.room :done\r\n"

fn numbered(number: Int) -> Text { "PRIVMSG ann :{number.zero_pad(450)}\r\n" }

// Ann isn't reading, so the last of Eve's messages to her have to wait.
fn put_ann_behind() {
  _ = sign_in("ann", "ann", "apple-123")
  for nick in ["eve", "tim"] { register(nick) }
  expect send("eve", List.filled_by(190, numbered).join("") + "PING done\r\n") == ""
}

test "a stranger who waits for a judge keeps hearing, and loses no command" with scenarios {
  with_draw(sample_draw, () => {
    put_ann_behind()
    expect send("tim", "PRIVMSG eve :hi\r\nPING done\r\n") == done
    expect write_bytes("eve", "", 10ms).bytes() == ":tim!u@127.0.0.1 PRIVMSG eve :hi\r\n"
    wait(10s)
    expect receive("eve") == "PING :judge.room\r\n"
    expect receive("ann") == List.filled_by(190, i => ":eve!u@127.0.0.1 {numbered(i)}").join("")
    expect receive("eve") == done
  })
}

test "a stranger who hangs up while waiting is gone at once" with scenarios {
  with_draw(sample_draw, () => {
    put_ann_behind()
    close("eve")
    wait(1s)
    register("EVE")
  })
}

test "a stranger's wait ends with the judge's connection" with scenarios {
  is_replaced = each(false, true)
  with_draw(sample_draw, () => {
    put_ann_behind()
    if is_replaced { _ = sign_in("new", "ann", "apple-123") } else { wait(60s) }
    expect receive("eve").ends_with(done)
  })
}

test "a command stops waiting once it would no longer reach the judge" with scenarios {
  with_draw(sample_draw, () => {
    _ = sign_in("bob", "bob", "berry-456")
    _ = sign_in("ann", "ann", "apple-123")
    for nick in ["eve", "tim"] { register(nick) }
    for nick in ["bob", "ann", "tim"] { _ = send(nick, "JOIN #a\r\n") }
    _ = send("eve", List.filled_by(190, numbered).join(""))
    expect send("tim", "PRIVMSG #a :hi\r\nPING done\r\n") == ""
    _ = send("bob", "KICK #a ann\r\n")
    wait(1s)
    expect receive("tim") == ":bob!u@127.0.0.1 KICK #a ann :bob\r\n" + done
  })
}

test "a shutdown says goodbye to a stranger who's waiting" with scenarios {
  with_draw(sample_draw, () => {
    put_ann_behind()
    send_sigterm()
    wait(1s)
    expect receive("eve") == "ERROR :Closing link: Server is shutting down\r\n"
  })
}

test "in a long flood, a judge's own command and another stranger's message don't wait for its end"
    with scenarios {
  set_time_limit(120s)
  with_draw(sample_draw, () => {
    _ = sign_in("ann", "ann", "apple-123")
    talkers = List.filled_by(60, i => "t{i}")
    for nick in talkers + ["tim"] { register(nick) }
    _ = tasks.map(talkers, nick => send(nick, numbered(0).repeat(120)))
    _ = send("tim", "PRIVMSG ann :hi\r\n")
    heard = send("ann", "PING done\r\n")
    expect heard.count(numbered(0)) == 60 * 120

    // Some 170 messages were already on their way, and each talker may then have a turn or two.
    hi = ":tim!u@127.0.0.1 PRIVMSG ann :hi\r\n"
    expect heard.cut_text(hi).0.count(numbered(0)) < 300
    expect heard.cut_text(done).0.count(numbered(0)) < 60 * 120 / 10
  })
}
