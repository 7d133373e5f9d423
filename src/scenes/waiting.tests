// How long a visitor may be silent, and how long a player may wait to be joined.
import tasks
import server/scenarios { checkpoint, close, wait, write_bytes }
import ../main { HoldUp, with_hold_up, with_server, with_turns_of }
import ./helpers/players {
  expect_dropped_after, receive, send, send_and_listen, start_game, wait_until,
}
import ./helpers/screens { invitation, nobody_joined, too_quiet }

test "a silent visitor is dropped after ten minutes" with scenarios {
  with_server(() => {
    _ = receive("ann")
    wait(9m)
    expect receive("ann") == ""
    wait(1m)
    expect receive("ann") == "You've been quiet for too long. Goodbye.\n"
  })
}

test "a visitor's ten minutes start again with each line" with scenarios {
  with_server(() => {
    _ = receive("ann")
    wait(9m)
    _ = send("ann", each("look\n", "qiut\n"))
    expect_dropped_after(10m, "ann")
  })
}

test "a player whose game ends after a long wait can accept the invitation to join" with scenarios {
  with_turns_of(1h, () => {
    _ = start_game()
    _ = send("ann", "pass\n")
    wait(11m)
    (line, result) = each(
      ("pass\n", "both players passed.\nIt's a draw."),
      ("resign\n", "the electrician walked off the job.\nYou win."),
    )
    expect send("bob", line).ends_with(invitation)
    expect receive("ann").ends_with("Game over: {result}\n{invitation}")
    expect send("ann", "join\n") == "Waiting for someone to join you.\n"
    expect_dropped_after(10m, "bob")
  })
}

test "a player has ten minutes after a game, however it ends and however long they waited"
    with scenarios {
  set_time_limit(120s)
  with_turns_of(1h, () => {
    _ = send("ann", "join\n")
    wait(each(0s, 9m))
    _ = send("bob", "join\n")
    last_line = each("pass\n", "resign\n", "quit\n", "")
    if last_line == "pass\n" { _ = send("ann", "pass\n") }
    wait(each(0s, 4m, 59m))

    if last_line.is_empty() { close("bob") } else { _ = send("bob", last_line) }
    expect receive("ann").ends_with(invitation)
    expect_dropped_after(10m, "ann")
  })
}

test "a player may wait for a rival for as long as they keep typing" with scenarios {
  with_server(() => {
    for line in ["join", "", "qiut", "pass", "try J1 J4", "help", "join attic", "join"] {
      expect not send("ann", "{line}\n").contains("Goodbye")
      wait(599s)
    }

    expect send("bob", "join\n").contains("You are the electrician.")
    expect receive("ann").contains("You are the plumber.")
  })
}

test "only a whole line restarts a wait" with scenarios {
  with_server(() => {
    _ = send("ann", "join\n")
    wait(4m)
    _ = send("ann", "lo")
    expect_dropped_after(6m, "ann", nobody_joined)
  })
}

test "stopping in the middle of a line ends the connection, and any wait" with scenarios {
  with_server(() => {
    (text, goodbye) = each(("jo", too_quiet), ("join\nlo", nobody_joined))
    _ = send("ann", text)
    expect_dropped_after(10m, "ann", goodbye)
    expect send("bob", "join\n").ends_with("Waiting for someone to join you.\n")
  })
}

test "an abandoned wait ends and empties its room, but a game lifts that limit" with scenarios {
  with_turns_of(1h, () => {
    start = checkpoint()
    _ = send("ann", "join attic\n")
    wait_until(9m, start)
    _ = send("ann", "look\n")
    expect_dropped_after(10m, "ann", nobody_joined)

    expect send("bob", "join attic\n").ends_with("Waiting for someone to join you.\n")
    _ = send("cat", each("", "join cellar\n"))
    wait(9m)
    expect send("cat", "join attic\n").contains("You are the electrician.")
    wait(30m)
    expect send("bob", "pass\n").contains("You passed.")
    expect receive("cat").contains("The plumber passed.")
  })
}

test "a mistyped solo keeps a wait, and a good one ends it and its limit" with scenarios {
  with_turns_of(1h, () => {
    _ = send("ann", "join attic\n")
    for line in ["solo wizard", "solo plumber electrician", "solo master master"] {
      expect send("ann", "{line}\n")
        == "Sorry, name a trade, a level or both, as in \"solo electrician master\".\n"
    }

    expect send("ann", "look\n") == "Waiting for someone to join you.\n"
    expect send("ann", each("solo\n", "solo electrician\n")).ends_with("Your turn.\n")
    expect send("bob", "join attic\n").ends_with("Waiting for someone to join you.\n")
    expect send("cat", "join\n").ends_with("Waiting for someone to join you.\n")
    wait(11m)
    for line in ["solo\n", "join attic\n"] {
      expect send("ann", line) == "Sorry, you're already in a game.\n"
    }
  })
}

test "a wait that ends just as someone joins or types has one outcome" with scenarios {
  set_time_limit(120s)
  with_server(() => {
    line = each("", "join\n")
    _ = receive("ann")
    start = checkpoint()
    _ = send("ann", "join\n")
    wait(9m)
    _ = receive("bob")
    wait_until(10m + each(-2..=2) * 1ms, start)
    (ann, bob) =
      tasks.all(() => send_and_listen("ann", line), () => send_and_listen("bob", "join\n"))
    if ann == nobody_joined {
      expect bob == "Waiting for someone to join you.\n"
    } else {
      expect ann.contains("You are the plumber.") and not ann.contains("Goodbye")
      expect bob.ends_with("Waiting for the plumber.\n")
    }
  })
}

test "a line that arrives in time keeps a wait, though the server is held up" with scenarios {
  with_hold_up(HoldUp { start: 5, length: 3000, spells: 3 }, 10m, launch => {
    wait_until(2s, launch)
    _ = send("ann", "join\n")
    wait_until(10m + 1s, launch)
    reply = write_bytes("ann", "look\n", 1m)
    expect reply.bytes() == "Waiting for someone to join you.\n" and not reply.is_closed()
  })
}
