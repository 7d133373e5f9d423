// Who is paired with whom.
import tasks
import server/scenarios { close }
import ../main { with_server }
import ./helpers/players { receive, send }

test "a room only pairs those who name it, and nobody plays themselves" with scenarios {
  with_server(() => {
    expect not send("ann", "join\njoin\njoin attic\n").contains("You are")
    expect send("bob", "join\n").ends_with("Waiting for someone to join you.\n")
    expect send("cat", "join ATTIC\n").contains("You are the electrician.")
    expect receive("ann").contains("You are the plumber.")
    expect send("bob", "pass\n") == "Sorry, you aren't in a game.\n"
  })
}

test "a room's name ignores ASCII case, and no other" with scenarios {
  with_server(() => {
    expect send("ann", "join café\n").ends_with("Waiting for someone to join you.\n")
    expect send("bob", "join CAFÉ\n").ends_with("Waiting for someone to join you.\n")
    expect send("cat", "join CAFé\n").contains("You are the electrician.")
    expect receive("ann").contains("You are the plumber.")
    expect send("bob", "look\n") == "Waiting for someone to join you.\n"
  })
}

test "a player stays in their room when a line is refused" with scenarios {
  with_server(() => {
    _ = receive("ann")
    expect send("ann", "resign\n") == "Sorry, you aren't in a game.\n"
    _ = send("ann", "join attic\n")
    expect send("ann", "resign\n") == "Sorry, you aren't in a game.\n"
    expect send("ann", "join the cellar\n") == "Sorry, that isn't a command. Try \"help\".\n"
    expect send("bob", "join attic\n").contains("You are the electrician.")
    expect receive("ann").contains("You are the plumber.")
  })
}

test "nobody is paired with a player who has left" with scenarios {
  with_server(() => {
    _ = send("ann", "join\n")
    close("ann")
    expect send("bob", "join\n").ends_with("Waiting for someone to join you.\n")
  })
}

test "players who join at once are each put in one game" with scenarios {
  with_server(() => {
    heard = simulate(
      only: [],
      () => tasks.map_index(5, i => send("player-{i}", "join\n") + receive("player-{i}")),
    )
    expect heard.count(text => text.contains("You are the plumber.")) == 2
    expect heard.count(text => text.contains("You are the electrician.")) == 2
    expect heard.all(text => text.count("You are the") <= 1)
  })
}
