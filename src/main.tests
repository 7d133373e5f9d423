// These tests run the real main on a simulated network and clock.
import server/scenarios { checkpoint, send_sigterm, wait, write_bytes }

fn with_server(scenario: fn()) {
  scenarios.run(main, settings: ["--listen", "127.0.0.1:8090"], scenario)
}

// Sends text on the named connection, which stays open, and returns what arrives within a second.
fn send(connection: Str, text: Str) -> Text {
  write_bytes(connection, text, 1s).bytes().utf8_lossy()
}

fn receive(connection: Str) -> Text { send(connection, "") }

test "a visitor is greeted, is forgiven a typo, and can quit" with scenarios {
  with_server(() => {
    expect receive("ann").starts_with("Welcome to Pipes and Wires.\n")
    expect send("ann", "qiut\n").starts_with("Sorry, that isn't a command.")

    reply = write_bytes("ann", "quit\r\n", 1s)
    expect reply.bytes() == "Goodbye.\n"
    expect reply.is_closed()
  })
}

test "a visitor can read the commands and the rules" with scenarios {
  with_server(() => {
    expect send("ann", "help\n").contains("join ROOM")
    expect send("ann", "rules\n").contains("never rises")
  })
}

test "an endless line ends the connection" with scenarios {
  with_server(() => {
    _ = receive("ann")
    expect send("ann", "x".repeat(2000)) == "That line is too long. Goodbye.\n"
  })
}

test "a silent visitor is dropped after ten minutes" with scenarios {
  with_server(() => {
    _ = receive("ann")
    wait(9m)
    expect receive("ann") == ""
    wait(1m)
    expect receive("ann") == "You've been quiet for too long. Goodbye.\n"
  })
}

test "a shutdown doesn't wait for an idle client" with scenarios {
  with_server(() => {
    _ = send("ann", "help\n")
    since = checkpoint()
    send_sigterm()
    expect since.exit_codes() == [0]
    elapsed_ms = checkpoint().at - since.at
    expect elapsed_ms < 1000
  })
}
