// Games against the computer.
import tasks
import server/scenarios
import ../deal { Deal }
import ../helpers { spot }
import ../job { Job }
import ../main { on_seed_1, with_deal }
import ./helpers/players { pass_to_the_end, receive, send, send_and_listen }
import ./helpers/screens { has_empty_wall, invitation }

const won_by_passing = "Game over: both players passed.\nThe electrician wins.\n{invitation}"

fn electricians_moves(heard: Str) -> List<Text> {
  heard.lines()
    .filter(line => line.starts_with("The electrician laid") or line == "The electrician passed.")
    .map(line => "{line}")
}

test "the apprentice finishes all of its jobs, the quickest first" with scenarios {
  on_seed_1(() => {
    expect send("ann", "solo\n").ends_with("""

      Your rival is the computer, playing as an apprentice.
      You have 300 seconds for each turn.
      Your jobs: M5 for 2 (open), O4 for 2 (open), S6 for 3 (open).
      Score: you 0, the electrician 0.
      Your turn.

      """)

    replies = pass_to_the_end("ann")
    expect ["J6", "J5", "J4"].any(to => replies[0].contains("laid wire from J7 to {to}."))
    expect replies[2].contains("The electrician joined the outlet at M3, for 2 points!")
    finished =
      replies.find_where(reply => reply.contains("electrician 7.")) else panic("it stopped")
    expect replies[..finished + 1].all(reply => reply.contains("The electrician laid wire"))
    expect electricians_moves(replies[finished + 1..].join("")) == ["The electrician passed."]
    expect replies[finished + 1].ends_with("Score: you 0, the electrician 7.\n{won_by_passing}")
  })
}

test "the master passes as soon as that wins" with scenarios {
  on_seed_1(() => {
    expect send("ann", "solo master\n").contains("Your rival is the computer, playing as a master.")
    replies = pass_to_the_end("ann")
    last = replies.size - 1
    expect replies[..last].all(reply => reply.contains("The electrician laid wire"))
    expect replies.find_where(reply => reply.contains("The electrician joined")) == last - 1
    expect replies[last].ends_with(won_by_passing)
  })
}

test "a computer that's the plumber starts by itself, and a game can be replayed" with scenarios {
  on_seed_1(() => {
    _ = receive("ann")
    lines = ["SOLO Apprentice Electrician\n", "pass\n", "pass\n", "resign\n"]
    heard = lines.map(line => send("ann", line))
    (first, rest) = heard[0].cut_text("Waiting for the plumber.\n")
    second = rest else panic("there's no first screen")
    expect has_empty_wall(first) and not has_empty_wall(second)
    expect second.count("The plumber laid pipe") == 1 and second.ends_with("Your turn.\n")
    expect ["M5", "O4"].any(sink => heard[2].contains("joined the sink at {sink}, for 2 points!"))
    expect lines.map(line => send("ann", line)) == heard
  })
}

test "the computer makes the same moves, whichever of the player's fixtures are jobs"
    with scenarios {
  level = each("apprentice", "master")
  dealt = deal.from_seed(1)
  decoys = ["F5", "G5", "C6"].map(name => Job { trade: :plumber, fixture: spot(name) })
  twin = Deal { ..dealt, jobs: decoys + dealt.jobs.filter(each => each.trade is :electrician) }
  var games = List<List<Text>>()
  for each in [dealt, twin] {
    with_deal(each, () => {
      heard = send("ann", "solo {level}\nJ1 J4\n") + pass_to_the_end("ann").join("")
      games.push(electricians_moves(heard))
    })
  }

  count = min(games[0].size, games[1].size)
  expect count >= 4 and games[0][..count] == games[1][..count]
}

test "a computer's move never lands in the next game" with scenarios {
  on_seed_1(() => {
    _ = send("bob", "join\n")
    (next, prompt) =
      each(("solo plumber master", "Your turn.\n"), ("join", "Waiting for the plumber.\n"))
    heard =
      simulate(only: [], () => send_and_listen("ann", "solo electrician master\nresign\n{next}\n"))
    expect heard.count("Game over") == 1
    expect heard.contains("Game over: the electrician walked off the job.")
    screen = send("ann", "look\n")
    expect has_empty_wall(screen) and screen.ends_with(prompt)
  })
}

test "players who take on the computer at once each get a game of their own" with scenarios {
  on_seed_1(() => {
    alone = send_and_listen("ann", "solo electrician\n")
    heard = simulate(only: [], () => tasks.map(["bob", "cat", "dan"], name => {
      send_and_listen(
        name,
        if name == "dan" { "solo electrician\nquit\n" } else { "solo electrician\n" },
      )
    }))

    expect heard[0] == alone and heard[1] == alone and heard[2].ends_with("Goodbye.\n")
  })
}
