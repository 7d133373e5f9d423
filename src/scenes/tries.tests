// A try shows what a piece would do, and changes nothing.
import tasks
import server/scenarios { wait }
import ../deal { Deal }
import ../helpers { spot }
import ../job { Job }
import ../main { on_seed_1, with_deal }
import ../work { Trade }
import ./helpers/players {
  pass_to_the_end, receive, send, send_and_listen, seven_moves, start_game, start_game_from,
}
import ./helpers/screens { drawn_at, has_empty_wall, invitation, only_a_try, wall_of }
import ./helpers/whole_games { Typed, lines_of_game, overhear }

test "a try is shown to its player alone, and lays nothing" with scenarios {
  on_seed_1(() => {
    _ = start_game()
    tried = send("ann", "TRY j1 g1\n")
    expect tried.contains("═══(═)══════D") and drawn_at(tried, "H8") == "1/2"
    expect tried.ends_with("""


      You would lay pipe from J1 to G1.
      Your jobs: M5 for 2 (open), O4 for 2 (open), S6 for 3 (open).
      Score: you 0, the electrician 0.
      {only_a_try}
      """)

    expect send("ann", "try G1 G2\n")
      == "Sorry, one end has to be on your pipe, or on the drain at J1.\n"
    screen = send("ann", "look\n")
    expect has_empty_wall(screen) and drawn_at(screen, "H8") == "0/2"
    expect receive("bob") == ""
  })
}

test "a try shows the job that its piece goes on to finish" with scenarios {
  on_seed_1(() => {
    start_game_from(seven_moves[..6])
    tried = send("ann", "try M4 M5\n")
    expect ["M5", "M2", "M1"].map(name => drawn_at(tried, name)) == ["*S*", " : ", " : "]
    expect tried.ends_with("""


      You would lay pipe from M4 to M5.
      You would join the sink at M5, for 2 points.
      Your jobs: M5 for 2 (done), O4 for 2 (done), S6 for 3 (open).
      Score: you 4, the electrician 0.
      {only_a_try}
      """)

    screen = send("ann", "look\n")
    expect screen.contains("M5 for 2 (open)")
      and screen.contains("Score: you 2, the electrician 0.")
    expect wall_of(send("ann", "M4 M5\n")) == wall_of(tried)
    heard = receive("bob")
    expect heard.count("Score:") == 1 and drawn_at(heard, "M3") == "xOx"
    expect heard.ends_with("""


      The plumber laid pipe from M4 to M5.
      The plumber joined the sink at M5, for 2 points!
      Your outlet at M3 is lost: no legal route remains.
      Your jobs: F2 for 2 (open), M3 for 2 (lost), S4 for 3 (open).
      Score: you 0, the plumber 4.
      Your turn.

      """)
  })
}

test "a try shows the job that a stud's last hole would cost" with scenarios {
  on_seed_1(() => {
    start_game_from(["J1 G1", "J7 J4", "J1 J4"])
    tried = send("bob", "try J5 H5\n")
    expect drawn_at(tried, "F2") == "xOx" and drawn_at(tried, "H8") == "2/2"
    expect tried.contains("""
      You would lay wire from J5 to H5.
      Your outlet at F2 would be lost: no legal route would remain.
      Your jobs: F2 for 2 (lost), M3 for 2 (open), S4 for 3 (open).
      """)

    screen = send("bob", "look\n")
    expect screen.contains("F2 for 2 (open)") and drawn_at(screen, "H8") == "1/2"
  })
}

fn expect_refused_alike(connection: Str, ends: Str, reason: Str) {
  for verb in ["try", "lay"] {
    expect send(connection, "{verb} {ends}\n") == "Sorry, {reason}.\n"
  }
}

test "a try is refused in the same words as lay, unless it doesn't name two ends" with scenarios {
  on_seed_1(() => {
    for line in ["look\n", "join\n"] {
      _ = send("ann", line)
      expect_refused_alike("ann", "J1 J4", "you aren't in a game")
    }

    _ = start_game()
    expect_refused_alike("bob", "J7 J4", "it's the plumber's turn")
    expect_refused_alike("ann", "J1 J5", "a piece has to be straight, and one to three steps long")
    expect_refused_alike(
      "ann",
      "J1 Z9",
      "a spot is a letter from A to S and a number from 1 to 7, such as J1",
    )
    for line in ["try\n", "try pass\n", "try J1 J2 J3\n"] {
      expect send("ann", line) == "Sorry, name both ends of the piece, as in \"try J1 G1\".\n"
    }
  })
}

test "two passes end the game, even with a try between them" with scenarios {
  on_seed_1(() => {
    start_game_from(["pass"])
    expect send("bob", "try J7 J4\n").ends_with(only_a_try)
    for screen in [send("bob", "pass\n"), receive("ann")] {
      expect has_empty_wall(screen)
      expect screen.ends_with("Game over: both players passed.\nIt's a draw.\n{invitation}")
    }
  })
}

test "a try looks the same, whether or not its piece would end the game" with scenarios {
  var tries = List<Text>()
  for (outlet, is_last_piece) in [("M3", true), ("F2", false)] {
    jobs: List<Job> = [
      Job { trade: :plumber, fixture: spot("M5") },
      Job { trade: :electrician, fixture: spot(outlet) },
    ]
    with_deal(Deal { ..deal.from_seed(1), jobs }, () => {
      start_game_from(seven_moves[..6])
      tries.push(send("ann", "try M4 M5\n"))
      expect send("ann", "M4 M5\n").contains("Game over") == is_last_piece
    })
  }

  expect tries[0] == tries[1] and tries[0].ends_with(only_a_try)
}

test "a try that races the rival's move is either out of turn, or made on the new wall"
    with scenarios {
  on_seed_1(() => {
    _ = start_game()
    (ann, bob) = simulate(
      only: [],
      () => tasks.all(
        () => send_and_listen("ann", "J1 G1\n"),
        () => send_and_listen("bob", "try J7 G7\n"),
      ),
    )
    expect ann.count("Score:") == 1 and not ann.contains("would")

    tried = send("bob", "try J7 G7\n")
    expect drawn_at(tried, "H8") == "2/2"
    expect bob.ends_with(tried) != bob.starts_with("Sorry, it's the plumber's turn.\n")
  })
}

test "the computer plays the same game, whatever its rival has tried" with scenarios {
  level = each("master", "apprentice")
  var games = List<Text>()
  for tries in ["", "try J1 G1\ntry J1 M1\n"] {
    on_seed_1(() => {
      opening = send("ann", "solo {level}\n")
      for line in tries.lines() {
        tried = send("ann", "{line}\n")
        expect tried.count("Score:") == 1 and tried.ends_with(only_a_try)
      }

      wait(2s)
      expect receive("ann") == ""
      games.push(opening + send("ann", "J1 J4\n") + pass_to_the_end("ann").join(""))
    })
  }

  expect games[0] == games[1]
}

test "a whole game goes as it would without its tries, and only their player hears of them"
    with scenarios {
  set_time_limit(120s)
  (viewer, seed) = (each(Trade.all), each(0..4))
  dealt = deal.from_seed(seed)
  (lines, _) = lines_of_game(dealt, seed)
  var other_lines = List<Typed>(), other_replies = List<Text>()
  for i, reply in overhear(viewer, dealt, lines) {
    if lines[i].line.starts_with("try") {
      expect reply.is_empty() == (lines[i].trade != viewer)
    } else {
      other_lines.push(lines[i])
      other_replies.push(reply)
    }
  }

  expect overhear(viewer, dealt, other_lines) == other_replies
  expect not other_replies.join("").contains("ran out of time")
}
