// A shutdown is prompt, and decides no game.
import tasks
import server/scenarios { checkpoint, send_sigterm, write_bytes, write_bytes_until }
import ../main { with_server, with_turns_of }
import ./helpers/players { receive, send, start_game, time_since }
import ./helpers/screens { shutting_down }

// Runs the scenario half a second after SIGTERM. The server is still there if anyone is in the
// middle of a line, since it gives them a few seconds to finish.
fn during_shutdown(scenario: concurrent fn()) {
  _ = tasks.all(send_sigterm, () => {
    _ = tasks.sleep(500ms)
    scenario()
  })
}

test "a shutdown doesn't wait for an idle client" with scenarios {
  with_server(() => {
    _ = send("ann", "help\n")
    since = checkpoint()
    send_sigterm()
    expect since.exit_codes() == [0]
    elapsed_ms = checkpoint().at - since.at
    expect elapsed_ms < 1000
  })
}

test "a shutdown isn't reported as a resignation" with scenarios {
  with_server(() => {
    _ = start_game()
    heard = simulate(only: [], () => {
      send_sigterm()
      tasks.map(["ann", "bob"], name => receive(name))
    })

    expect heard.all(text => text == shutting_down)
  })
}

test "a move during a shutdown doesn't hand the game to a rival who is typing" with scenarios {
  with_server(() => {
    _ = start_game()
    _ = send("bob", "lay J7")
    during_shutdown(() => {
      expect send("ann", "J1 J2\n").ends_with("Waiting for the electrician.\n{shutting_down}")
    })

    heard = receive("bob")
    expect not heard.contains("Game over") and heard.ends_with(shutting_down)
  })
}

test "a shutdown decides no game, whatever the players have typed or go on to type" with scenarios {
  set_time_limit(120s)
  typed = ["ann", "bob"].map(name => {
    line = each("", "look", "look\n", if name == "ann" { "J1 J2\n" } else { "J7 J6\n" })
    early = line.first_bytes(each(0, 2))
    (name, "{early}", "{line[early.size..]}")
  })

  with_server(() => {
    _ = start_game()
    _ = send("cat", "help\njo")  // Her unfinished line keeps the server going.
    for (name, early, _) in typed { _ = send(name, early) }
    during_shutdown(() => {
      heard = tasks.map(
        typed,
        ((name, _, late)) => write_bytes_until(name, late, 10s, reply => reply.is_closed()).bytes(),
      )
      expect heard.all(text => not text.contains("Game over") and text.ends_with(shutting_down))
    })
  })
}

test "time that runs out during a shutdown decides nothing" with scenarios {
  with_turns_of(2s, () => {
    start = start_game().time
    for name in ["ann", "bob"] { _ = write_bytes(name, "lo", 100ms) }
    during_shutdown(() => {
      _ = tasks.sleep(2.5s - time_since(start))
      expect send("bob", "ok\n").ends_with("Waiting for the plumber.\n{shutting_down}")
      expect send("ann", "ok\n").ends_with("Your turn.\n{shutting_down}")
    })
  })
}

test "a game against the computer doesn't hold up a shutdown, and isn't decided by it"
    with scenarios {
  with_server(() => {
    _ = send("ann", each("solo\n", "solo electrician\n"))
    since = checkpoint()
    send_sigterm()
    expect since.exit_codes() == [0] and time_since(since) < 1s
    expect receive("ann") == shutting_down
  })
}
