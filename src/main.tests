// Reading the draw, at the start and at each SIGHUP.
import server/scenarios { checkpoint, write_bytes }
import ./helpers { sample_draw }
import ./scenes { draw_options, receive, register, reload, send, sign_in, with_draw }

// Each of these is a mistake as the sample draw's seventh line.
const bad_lines: List<Str> = [
  "judge CY\{ other-pass",
  "judge fay tiny-pw",
  "judge fay :fig-12345",
  "judge fay fig-12345 extra",
  "jugde fay fig-12345",
  "panel #R\{1} di",
  "panel #t",
  "panel t ann",
  "panel #t ann ANN",
  "panel #t apple-123",
]

fn shows_a_password(text: Str) -> Bool {
  ["apple", "berry", "cherry", "damson", "other-pass", "tiny-pw", "fig-"].any(
    password => text.contains(password)
  )
}

test "a mistake in the draw stops the start, and shows its line number but no password"
    with scenarios {
  file = "{sample_draw}\n{bad_lines[each(0..bad_lines.size)]}\n"
  scenarios.run(main, autostart: false, files: [("draw.txt", file)], () => {
    run = scenarios.run_command(draw_options.join(" "))
    expect run.exit_code == 1 and run.stdout == ""
    expect run.stderr.contains("line 7 ") and not shows_a_password(run.stderr)
  })
}

test "a draw that can't be read stops the start" with scenarios {
  scenarios.run(main, autostart: false, () => {
    run = scenarios.run_command(draw_options.join(" "))
    expect run.exit_code == 1 and run.stderr.contains("draw.txt")
  })
}

test "a server may start with an empty draw, and get its judges later" with scenarios {
  with_draw("", () => {
    register("ann")
    expect reload(sample_draw) == "draw reloaded\n"
    expect receive("ann") == "ERROR :Closing link: Draw changed\r\n"
  })
}

test "each SIGHUP puts the file into effect" with scenarios {
  with_draw(sample_draw, () => {
    _ = sign_in("di", "di", "damson-000")
    _ = send("di", "JOIN #s\r\n")
    expect reload(sample_draw.replace("#s", "#t")) == "draw reloaded\n"
    expect receive("di")
      == ":judge.room KICK #s di :Draw changed\r\n:judge.room NOTICE di :You are drawn in #t\r\n"
    expect reload("judge fay fig-12345") == "draw reloaded\n"
    reply = write_bytes("di", "", 1s)
    expect reply.bytes() == "ERROR :Closing link: Draw changed\r\n" and reply.is_closed()
  })
}

test "an empty draw is refused at SIGHUP, and changes nothing" with scenarios {
  file = each("", "\n\n", " \t\r\n")
  with_draw(sample_draw, () => {
    _ = sign_in("di", "di", "damson-000")
    _ = send("di", "JOIN #s\r\n")
    register("eve")
    since = checkpoint()
    expect reload(file) == "" and receive("di") == ""
    expect since.was_logged("the old draw still holds: the draw has no judges")
    expect send("eve", "NICK ann\r\nJOIN #s\r\n").lines().map(line => copy line.words().list()[1])
      == ["433", "473"]
    expect reload("judge eve elder-111") == "draw reloaded\n"
    expect receive("di") == "ERROR :Closing link: Draw changed\r\n"
  })
}

test "a bad draw is reported at SIGHUP, and changes nothing" with scenarios {
  with_draw(sample_draw, () => {
    _ = sign_in("di", "di", "damson-000")
    _ = send("di", "JOIN #s\r\n")
    for line in bad_lines {
      since = checkpoint()
      expect reload("{sample_draw.replace("damson", "date")}\n{line}") == ""
      log = since.log_lines().join("\n")
      expect log.contains("line 7 ") and not shows_a_password(log)
    }

    since = checkpoint()
    scenarios.remove_file("draw.txt")
    scenarios.reload_config([])
    expect send("di", "TOPIC #s\r\n") == ":judge.room 331 di #s :No topic is set\r\n"
    expect since.output() == "" and since.was_logged("draw.txt")
    expect sign_in("new", "di", "damson-000").contains(" 001 ")
    expect reload(sample_draw) == "draw reloaded\n"
  })
}
