// Two people take turns, until one of them resigns or leaves.
import tasks
import server/scenarios { close, write_bytes }
import ../main { on_seed_1, with_server }
import ./helpers/players { level_game, receive, send, start_game, start_game_from }
import ./helpers/screens { invitation }

test "two players are paired, take turns and see each other's moves" with scenarios {
  with_server(() => {
    expect start_game().screen.contains("You are the plumber.")
    expect send("bob", "lay J7 G7\n") == "Sorry, it's the plumber's turn.\n"
    expect send("ann", "join\n") == "Sorry, you're already in a game.\n"
    expect send("ann", "lay J1 G1\n").ends_with("Waiting for the electrician.\n")
    expect receive("bob").contains("The plumber laid pipe from J1 to G1.")
    expect send("bob", "look\n").ends_with("Your turn.\n")
    expect receive("ann") == ""
  })
}

test "a blocked piece is explained to its player alone, who keeps the turn" with scenarios {
  with_server(() => {
    _ = start_game()
    for (pipe, wire) in [("J1 H1", "J7 G7"), ("J1 J4", "J7 J4"), ("J3 K3", "J5 K5")] {
      _ = send("ann", "{pipe}\n")
      _ = send("bob", "{wire}\n")
    }

    _ = receive("ann")
    expect send("ann", "A1 B1\n")
      == "Sorry, one end has to be on your pipe, or on the drain at J1.\n"
    expect send("ann", "J1 J2\n") == "Sorry, something already runs from J1 to J2.\n"
    expect send("ann", "H1 H2\n") == "Sorry, H1 is in a stud, which can only be crossed sideways.\n"
    expect send("ann", "J2 H2\n") == "Sorry, stud H can't bear another hole.\n"
    expect receive("bob") == ""

    _ = send("ann", "pass\n")
    _ = receive("bob")
    expect send("bob", "K5 K2\n").contains("You laid wire from K5 to K2.")
    _ = send("ann", "pass\n")
    _ = receive("bob")
    expect send("bob", "K2 J2\n") == "Sorry, a wire at J2 would be beneath a pipe joint.\n"
  })
}

test "resigning at a level score loses, even for whoever had it first" with scenarios {
  on_seed_1(() => {
    start_game_from(level_game)
    ending = "Game over: the plumber walked off the job.\n"
    expect send("ann", "resign\n")
      .ends_with("Score: you 2, the electrician 2.\n{ending}The electrician wins.\n{invitation}")
    expect receive("bob").ends_with("{ending}You win.\n{invitation}")
  })
}

test "a player who leaves loses, and the winner can play a new deal" with scenarios {
  with_server(() => {
    first = start_game().screen
    close("bob")
    expect receive("ann").contains("the electrician walked off the job.\nYou win.\n")

    second = start_game(electrician: "cat").screen
    expect second.contains("You are the plumber.") and second != first
  })
}

test "quitting in the middle of a game loses it" with scenarios {
  with_server(() => {
    _ = start_game()
    expect send("ann", "quit\n") == "Goodbye.\n"
    expect receive("bob").contains("the plumber walked off the job.\nYou win.\n")
  })
}

test "a player who is behind with their reading still hears how the game ended" with scenarios {
  with_server(() => {
    _ = start_game()

    // About 37 screens fill the connection, so that the server has to wait to send the last.
    _ = write_bytes("ann", "\n".repeat(each(30..45)), 0s)
    _ = send("bob", "resign\n")
    expect receive("ann").contains("You win.\n")
  })
}

test "if both resign at once, just one of them wins" with scenarios {
  with_server(() => {
    _ = start_game()
    heard = simulate(
      only: [],
      () => tasks.map(["ann", "bob"], name => send(name, "resign\n") + receive(name)),
    )
    expect heard.all(text => text.count("Game over") == 1)
    expect heard.count(text => text.contains("You win.")) == 1
  })
}
