// These tests run the real main on a simulated network and clock.
import server/scenarios { checkpoint, send_sigterm, write_bytes }

fn with_server(scenario: fn()) {
  scenarios.run(main, settings: ["--listen", "127.0.0.1:8090"], scenario)
}

// Sends text on the named connection, which stays open, and returns what arrives within a second.
fn send(connection: Str, text: Str) -> Text {
  write_bytes(connection, text, 1s).bytes().utf8_lossy()
}

fn receive(connection: Str) -> Text { send(connection, "") }

test "a line may come in pieces, and end in LF or CR LF" with scenarios {
  with_server(() => {
    expect send("a", "PI") == ""
    expect send("a", "NG one\r\n\r\nping :and two\n")
      == ":judge.room PONG judge.room :one\r\n:judge.room PONG judge.room :and two\r\n"
  })
}

test "a shutdown says goodbye, and doesn't wait for an idle client" with scenarios {
  with_server(() => {
    _ = send("a", "PING x\r\n")
    since = checkpoint()
    send_sigterm()
    expect receive("a") == "ERROR :Closing link: Server is shutting down\r\n"
    expect since.exit_codes() == [0]
    expect checkpoint().at - since.at < 3000
  })
}
