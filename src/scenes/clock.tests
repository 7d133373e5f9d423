// The time limit on a turn, first on a server that's free and then on one that's held up.
import sim
import tasks
import server/scenarios { Checkpoint, checkpoint, wait, write_bytes }
import ../main { Few, HoldUp, Millis, on_seed_1, with_hold_up, with_turns_of }
import ../work { Trade }
import ./helpers/players {
  expect_dropped_after, receive, receive_at, receive_last_screen, send, send_and_listen, send_at,
  seven_moves, start_game, take_turn, time_since, wait_until,
}
import ./helpers/screens { has_empty_wall, invitation, only_a_try, out_of_time }

// Plays each move that far into its turn, and returns when the last was made.
fn play_slowly(moves: [Str], delay: Duration) -> Checkpoint {
  var turn_start = start_game().time
  for turn, move in moves {
    wait_until(delay, turn_start)
    turn_start = checkpoint()
    take_turn(turn, move)
  }

  turn_start
}

test "a turn lasts five minutes, and only its player is warned of the last one" with scenarios {
  on_seed_1(() => {
    length = "\nYou have 300 seconds for each turn.\nYour jobs:"
    _ = send("ann", "join\n")
    start = checkpoint()
    expect send("bob", "join\n").contains(length) and receive("ann").contains(length)

    expect receive_at(240s, start, "ann") == "One minute left.\n"
    expect receive("bob") == ""
    wait_until(299s, start)
    moved = send("ann", "J1 J4\n")
    expect moved.contains("You laid pipe from J1 to J4.")
    expect not moved.contains("One minute") and not moved.contains("seconds for each turn")
    expect receive("bob").ends_with("Your turn.\n")

    expect receive_at(539s, start, "bob") == "One minute left.\n"
    expect receive("ann") == ""
    expect receive_at(599s, start, "bob").ends_with(out_of_time(:electrician, "The plumber wins."))
  })
}

test "there's one warning in each turn, if turns are longer than a minute" with scenarios {
  (length, warnings) = each((60s, 0), (61s, 1))
  with_turns_of(length, () => {
    _ = start_game()
    for (mover, move) in [("ann", "J1 J4"), ("bob", "J7 M7"), ("ann", "J4 M4")] {
      wait(30s)
      heard = send(mover, "look\n")
      wait(29s)
      expect (heard + send(mover, "{move}\n")).count("One minute left.") == warnings
    }
  })
}

test "a player may think for the whole of a long turn" with scenarios {
  with_turns_of(1h, () => {
    _ = start_game()
    wait(59m)
    _ = send("ann", "pass\n")
    expect receive("bob").ends_with("Your turn.\n")
  })
}

test "a losing player who stops moving runs out of time" with scenarios {
  with_turns_of(2s, () => {
    ann = receive_at(2s, play_slowly(seven_moves, 300ms), "ann")
    bob = receive("bob")
    expect ann.ends_with(
      "Score: you 4, the electrician 0.\n" + out_of_time(:electrician, "You win.")
    )
    expect bob.ends_with(out_of_time(:electrician, "The plumber wins."))
    expect ann.contains("The electrician's jobs: F2") and bob.contains("The plumber's jobs:")
    expect not (ann + bob).contains("One minute left.")
  })
}

test "each turn has its own time, and the leader can run out of it too" with scenarios {
  with_turns_of(2s, () => {
    ann = receive_at(2s, play_slowly(seven_moves + ["pass"], 1.5s), "ann")
    expect ann.ends_with(
      "Score: you 4, the electrician 0.\n" + out_of_time(:plumber, "The electrician wins.")
    )
  })
}

test "the clock of a game that has ended doesn't run in the next" with scenarios {
  with_turns_of(2s, () => {
    wait_until(1.5s, start_game().time)
    _ = send(each("ann", "bob"), "resign\n")
    wait_until(1.5s, start_game().time)
    expect send("ann", "J1 J4\n").contains("You laid pipe from J1 to J4.")
  })
}

test "the clock runs against the computer as against a person" with scenarios {
  with_turns_of(2s, () => {
    _ = receive("ann")
    start = checkpoint()
    expect send("ann", "solo electrician master\n").ends_with("Your turn.\n")
    expect receive_at(2s, start, "ann").ends_with(out_of_time(:electrician, "The plumber wins."))
  })
}

test "other commands, mistakes and unfinished lines don't stop the clock" with scenarios {
  with_turns_of(2s, () => {
    start = start_game().time
    for i, text in ["look\n", "A1 B1\n", "xyzzy\n", "J1 J"] {
      wait_until((i + 1) * 400ms, start)
      _ = write_bytes("ann", text, 50ms)
    }

    expect receive_at(2s, start, "bob").ends_with(out_of_time(:plumber, "You win."))
    expect receive("ann").ends_with(out_of_time(:plumber, "The electrician wins."))
    expect send("ann", "4\n") == "Sorry, you aren't in a game.\n"
  })
}

test "tries don't stop the clock" with scenarios {
  with_turns_of(2s, () => {
    start = start_game().time
    for elapsed in [500ms, 1s, 1.5s] {
      wait_until(elapsed, start)
      expect write_bytes("ann", "try J1 J4\n", 50ms).bytes().ends_with(only_a_try)
    }

    for screen in [receive_at(2s, start, "bob"), receive("ann")] {
      expect has_empty_wall(screen) and screen.contains("Game over: the plumber ran out of time.")
    }
  })
}

test "a player who stops reading doesn't stop the clock, whoever's turn it is" with scenarios {
  with_turns_of(2s, () => {
    (flooder, reader, verdict) =
      each(("ann", "bob", "You win."), ("bob", "ann", "The electrician wins."))
    start = start_game().time
    _ = write_bytes(flooder, "rules\n".repeat(300), 0s)
    expect receive_at(2s, start, reader).ends_with(out_of_time(:plumber, verdict))
    expect receive(flooder).count("Game over: the plumber ran out of time.") == 1
  })
}

test "a player who stops in the middle of a line loses when their turn is up" with scenarios {
  with_turns_of(1h, () => {
    start = start_game().time
    _ = send("ann", "lay J1")
    expect receive_at(1h, start, "bob").ends_with(out_of_time(:plumber, "You win."))
    expect receive("ann").ends_with(invitation)
    expect_dropped_after(10m, "ann")
  })
}

test "a player who has begun a line isn't dropped while their rival thinks" with scenarios {
  with_turns_of(1h, () => {
    _ = start_game()
    _ = send("bob", "lay J7")
    wait(each(5m, 30m))
    _ = send("ann", "pass\n")
    expect receive("bob").ends_with("Your turn.\n")
    wait(30m)
    expect send("bob", " G7\n").contains("You laid wire from J7 to G7.")
  })
}

test "a slow line counts if it ends within the turn" with scenarios {
  with_turns_of(1h, () => {
    _ = start_game()
    for part in ["lay ", "J1 "] {
      expect send("ann", part) == ""
      wait(9m)
    }

    expect send("ann", "G1\n").contains("You laid pipe from J1 to G1.")
  })
}

test "a move counts until the last moment, and not after it" with scenarios {
  with_turns_of(2s, () => {
    lateness = each(-4..=4) * 1ms
    wait_until(2s + lateness, start_game().time)
    has_counted = send("ann", "J1 J4\n").contains("You laid pipe")
    expect receive("bob").contains("ran out of time") != has_counted

    // The simulated network takes one or two milliseconds to deliver each line.
    if lateness.abs() > 1ms { expect has_counted == (lateness < 0s) }
  })
}

test "both players are told the same outcome of a line at the last moment" with scenarios {
  with_turns_of(2s, () => {
    (sender, line) = each(("ann", "J1 J4\n"), ("ann", "resign\n"), ("bob", "resign\n"))
    wait_until(1.9s + each(-2..=2) * 1ms, start_game().time)
    [ann, bob] = simulate(only: [], () => {
      sim.set_max_delay(0s)
      tasks.map(["ann", "bob"], name => {
        _ = tasks.sleep(100ms)
        send_and_listen(name, if name == sender { line } else { "" })
      })
    }) else panic("there are two players")

    ending = if line == "resign\n" and not (ann + bob).contains("Sorry, you aren't in a game.") {
      "walked off the job"
    } else if ann.contains("You laid pipe") {
      "the electrician ran out of time"
    } else {
      "the plumber ran out of time"
    }

    expect [ann, bob].all(text => text.count("Game over") == 1 and text.contains(ending))
    expect ann.contains("laid pipe") == bob.contains("laid pipe")
    expect ann.contains("You win.") != bob.contains("You win.")
  })
}

// The scenario is given the start of the mover's first turn, the mover's name and their rival's.
fn with_held_up_turn(mover: Trade, hold_up: HoldUp, scenario: fn(Checkpoint, Str, Str)) {
  (name, rival, line) = if mover is :plumber {
    ("ann", "bob", "join\n")
  } else {
    ("bob", "ann", "pass\n")
  }

  with_hold_up(hold_up, 10s, launch => {
    _ = send("ann", "join\n")
    _ = receive("bob")
    wait_until(9s, launch)
    if mover is :electrician { _ = send("bob", "join\n") }
    wait_until(10s, launch)
    start = checkpoint()
    _ = write_bytes(rival, line, 0s)
    scenario(start, name, rival)
  })
}

test "a move that arrives in its turn counts, however the server is held up" (
  mover: Trade,
  is_pass: Bool,
  hold_up: HoldUp,
  sent_at: Millis,
  bytes_typed_early: Few,
  rivals_lines: Few,
) with scenarios {
  piece = if mover is :plumber { "J1 J2" } else { "J7 J6" }
  line = "{(if is_pass { "pass" } else { piece }).pad_end(each(0, 1024))}\r\n"
  with_held_up_turn(mover, hold_up, (start, name, rival) => {
    _ = send_at(0s, start, name, line[..bytes_typed_early])
    var rival_heard = send_at(0s, start, rival, "look\n".repeat(rivals_lines))
    var heard = send_at(sent_at * 1ms, start, name, line[bytes_typed_early..])
    heard.add(receive_last_screen(name))
    rival_heard.add(receive_last_screen(rival))

    news = if is_pass { "passed." } else { "laid {mover.material}" }
    expect heard.contains("You {news}") and rival_heard.contains("The {mover} {news}")
    expect not (heard + rival_heard).contains("the {mover} ran out of time")
  })
}

type NonMove = look | try_piece | blocked_piece | typo

test "a player who sends no move loses on time, however the server is held up" (
  mover: Trade,
  hold_up: HoldUp,
  sent_at: Millis,
  non_move: NonMove,
) with scenarios {
  line = match non_move {
    :look => "look\n"
    :try_piece => "try {mover.hub} J4\n"
    :blocked_piece => "A1 B1\n"
    :typo => "qiut\n"
  }

  with_held_up_turn(mover, hold_up, (start, name, rival) => {
    // The last line is never finished, and 50 screens are more than the connection holds unread.
    heard = send_at(sent_at * 1ms, start, name, line.repeat(each(0, 1, 50)) + "pass")
    expect receive_last_screen(rival).ends_with(out_of_time(mover, "You win."))
    expect 2s <= time_since(start) <= 2.5s + hold_up.spells * hold_up.length * 1ms
    expect (heard + receive_last_screen(name)).count("Game over") == 1
  })
}
