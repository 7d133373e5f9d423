// The ways to run the real main on a simulated network and clock. The tests that use them are in
// scenes/, by subject, and scenes/helpers/ has what their players do and read.
import random
import sim
import tasks
import server/scenarios { Checkpoint, checkpoint, wait }
import ./game { Game, View }
import ./helpers { random_piece, spot, useful_piece }
import ./job { Job }
import ./scenes/helpers/players {
  pass_to_the_end, receive, send, send_and_listen, seven_moves, start_game, start_game_from,
}
import ./scenes/helpers/screens { drawn_at, has_empty_wall, invitation, only_a_try, wall_of }
import ./work { Trade }

const arguments: [Str] = ["--listen", "127.0.0.1:8090"]

// Every option has its default, so each game gets a new deal.
pub fn with_server(scenario: fn()) { scenarios.run(main, settings: arguments, scenario) }

// For a test that needs to know the wall and the jobs.
pub fn on_seed_1(scenario: fn()) {
  scenarios.run(main, settings: arguments + ["--seed", "1"], scenario)
}

// For a test in which the length of a turn matters. This is on seed 1 too.
pub fn with_turns_of(length: Duration, scenario: fn()) {
  seconds = "{length.seconds()}"
  scenarios.run(main, settings: arguments + ["--seed", "1", "--turn-seconds", seconds], scenario)
}

// The turns are long, since each line of a scripted game takes seconds, and many may be refused.
pub fn with_deal(dealt: Deal, scenario: fn()) {
  scenarios.run(() => {
    serve(cli.read<Options>("test").listen, dealt, 3600)
    0
  }, settings: arguments, scenario)
}

// A time in a two-second turn, which leaves a line long enough to arrive.
pub type Millis = Int where 5 <= it <= 1990
pub type Spell = Int where 0 <= it <= 3000
pub type Few = Int where 0 <= it <= 3

// From `start` milliseconds into a turn, other people's work keeps the server busy for a few spells
// of `length` milliseconds. Its other tasks only run between those.
pub data HoldUp { start: Millis, length: Spell, spells: Few }

fn HoldUp.run(self) {
  _ = tasks.sleep(@start * 1ms)
  for _ in 0..@spells {
    sim.block_core(@length * 1ms)
    _ = tasks.sleep(0s)
  }
}

// The hold-up's time counts from `lead_time` after the server's launch, which the scenario is
// given.
pub fn with_hold_up(hold_up: HoldUp, lead_time: Duration, scenario: fn(Checkpoint)) {
  launch = checkpoint()
  sim.set_max_delay(0s)
  scenarios.run(
    () => {
      tasks.cancel_when(
        () => serve(cli.read<Options>("test").listen, deal.from_seed(1), 2),
        () => {
          _ = tasks.sleep(lead_time)
          hold_up.run()
          _ = tasks.sleep(forever)
        },
      )

      0
    },
    settings: arguments,
    () => scenario(launch),
  )
}

test "each connection is only shown its own open jobs" with scenarios {
  with_server(() => {
    var heard = Map<Text, Text>()
    for line in ["join\n", "look\n", "J1 K1\nJ7 K7\n", ""] {
      for name in ["ann", "bob"] { heard.get_or_insert(name, "").add(send(name, line)) }
    }

    // Each has had four screens, with three jobs on each.
    expect heard["ann"].count("[S]") == 12 and not heard["ann"].contains("[O]")
    expect heard["bob"].count("[O]") == 12 and not heard["bob"].contains("[S]")
    expect heard.all((_, text) => text.count("(open)") == 12)
  })
}

data Typed { trade: Trade, line: Text }

// The lines of a whole game, with mistakes and moves out of turn, apart from the move that ends it.
// Each piece is tried first, even one that would end the game.
fn lines_of_game(dealt: Deal, seed: Int) -> (List<Typed>, Game) {
  var duel = Game(dealt), rng = random.new(seed)
  var lines = Trade.all.map(trade => Typed { trade, line: "join" })
  loop {
    turn = duel.view(:plumber).turn
    trade = if rng.chance(0.1) { turn.rival() } else { turn }
    if rng.chance(0.1) {
      lines.push(Typed { trade, line: rng.choice(["look", "join", "qiut"]) else "" })
      continue
    }

    useful = if rng.chance(0.7) { useful_piece(duel.view(trade)) } else { none }
    piece = useful else random_piece(edit rng)
    lines.push(Typed { trade, line: "try {piece.from} {piece.to}" })
    is_pass = rng.chance(0.03)
    if duel.outcome_of(trade, if is_pass { :pass } else { :lay(piece) }) is :played(next) {
      if next.ending() is not none { return (lines, duel) }
      duel = next
    }

    lines.push(Typed { trade, line: if is_pass { "pass" } else { "{piece.from} {piece.to}" } })
  }
}

// Swaps the rival's unfinished jobs for other unfinished fixtures, as far as there are any.
fn twin_deal(dealt: Deal, last: View) -> Deal {
  rival = last.viewer.rival()
  var spares = dealt.wall.fixtures
    .map((fixture, trade) => Job { trade, fixture })
    .filter(
      each => each.trade == rival
        and not dealt.jobs.has(each)
        and each.status_on(last.wall) is not :done
    )
  var twin = copy dealt
  for edit each in twin.jobs {
    if each.trade == rival and each.status_on(last.wall) is not :done {
      each = spares.pop() else each
    }
  }

  twin
}

// What one player is sent after each line, on a server that makes this deal.
fn overhear(viewer: Trade, dealt: Deal, lines: [Typed]) -> List<Text> {
  var heard = List<Text>()
  with_deal(dealt, () => {
    for Typed { trade, line } in lines {
      replies = Trade.all.map(each => send("{each}", if each == trade { "{line}\n" } else { "" }))
      heard.push(replies[Int(viewer)] + receive("{viewer}"))
    }
  })

  heard
}

test "a player is sent the same, whichever of the rival's unfinished fixtures are jobs"
    with scenarios {
  set_time_limit(120s)
  viewer = each(Trade.all)
  var compared = "", rivals_news = ""
  for seed in 0..8 {
    dealt = deal.from_seed(seed)
    (lines, last) = lines_of_game(dealt, seed)
    twin = twin_deal(dealt, last.view(viewer))
    heard = overhear(viewer, dealt, lines)
    heard_in_twin = overhear(viewer, twin, lines)

    // The twin ends sooner if its own jobs run out, and its end shows them.
    count = heard_in_twin.find_where(text => text.contains("Game over")) else lines.size
    expect heard[..count] == heard_in_twin[..count]
    if twin.jobs != dealt.jobs {
      compared.add(heard[..count].join(""))
      rivals_news.add(overhear(viewer.rival(), dealt, lines[..count]).join(""))
    }
  }

  // What was compared has jobs that were done and lost by each player, and several refusals.
  rival = viewer.rival()
  for text in [
    "You joined",
    "The {rival} joined",
    "is lost",
    "You would join",
    "{rival}'s turn",
    "one end has to be",
    "already in a game",
  ] {
    expect compared.contains(text)
  }

  expect rivals_news.contains("is lost")
}

test "a turn's length has to be from 2 to 3600 seconds" with scenarios {
  scenarios.run(main, autostart: false, () => {
    length = each("1", "3601", "soon", "0", "-5", "2.5")
    ended = scenarios.run_command("{arguments.join(" ")} --turn-seconds {length}")
    expect ended.exit_code == 2 and ended.stdout == ""
  })
}

test "a try is shown to its player alone, and lays nothing" with scenarios {
  on_seed_1(() => {
    _ = start_game()
    tried = send("ann", "TRY j1 g1\n")
    expect tried.contains("═══(═)══════D") and drawn_at(tried, "H8") == "1/2"
    expect tried.ends_with("""


      You would lay pipe from J1 to G1.
      Your jobs: M5 for 2 (open), O4 for 2 (open), S6 for 3 (open).
      Score: you 0, the electrician 0.
      {only_a_try}
      """)

    expect send("ann", "try G1 G2\n")
      == "Sorry, one end has to be on your pipe, or on the drain at J1.\n"
    screen = send("ann", "look\n")
    expect has_empty_wall(screen) and drawn_at(screen, "H8") == "0/2"
    expect receive("bob") == ""
  })
}

test "a try shows the job that its piece goes on to finish" with scenarios {
  on_seed_1(() => {
    start_game_from(seven_moves[..6])
    tried = send("ann", "try M4 M5\n")
    expect ["M5", "M2", "M1"].map(name => drawn_at(tried, name)) == ["*S*", " : ", " : "]
    expect tried.ends_with("""


      You would lay pipe from M4 to M5.
      You would join the sink at M5, for 2 points.
      Your jobs: M5 for 2 (done), O4 for 2 (done), S6 for 3 (open).
      Score: you 4, the electrician 0.
      {only_a_try}
      """)

    screen = send("ann", "look\n")
    expect screen.contains("M5 for 2 (open)")
      and screen.contains("Score: you 2, the electrician 0.")
    expect wall_of(send("ann", "M4 M5\n")) == wall_of(tried)
    heard = receive("bob")
    expect heard.count("Score:") == 1 and drawn_at(heard, "M3") == "xOx"
    expect heard.ends_with("""


      The plumber laid pipe from M4 to M5.
      The plumber joined the sink at M5, for 2 points!
      Your outlet at M3 is lost: no legal route remains.
      Your jobs: F2 for 2 (open), M3 for 2 (lost), S4 for 3 (open).
      Score: you 0, the plumber 4.
      Your turn.

      """)
  })
}

test "a try shows the job that a stud's last hole would cost" with scenarios {
  on_seed_1(() => {
    start_game_from(["J1 G1", "J7 J4", "J1 J4"])
    tried = send("bob", "try J5 H5\n")
    expect drawn_at(tried, "F2") == "xOx" and drawn_at(tried, "H8") == "2/2"
    expect tried.contains("""
      You would lay wire from J5 to H5.
      Your outlet at F2 would be lost: no legal route would remain.
      Your jobs: F2 for 2 (lost), M3 for 2 (open), S4 for 3 (open).
      """)

    screen = send("bob", "look\n")
    expect screen.contains("F2 for 2 (open)") and drawn_at(screen, "H8") == "1/2"
  })
}

fn expect_refused_alike(connection: Str, ends: Str, reason: Str) {
  for verb in ["try", "lay"] {
    expect send(connection, "{verb} {ends}\n") == "Sorry, {reason}.\n"
  }
}

test "a try is refused in the same words as lay, unless it doesn't name two ends" with scenarios {
  on_seed_1(() => {
    for line in ["look\n", "join\n"] {
      _ = send("ann", line)
      expect_refused_alike("ann", "J1 J4", "you aren't in a game")
    }

    _ = start_game()
    expect_refused_alike("bob", "J7 J4", "it's the plumber's turn")
    expect_refused_alike("ann", "J1 J5", "a piece has to be straight, and one to three steps long")
    expect_refused_alike(
      "ann",
      "J1 Z9",
      "a spot is a letter from A to S and a number from 1 to 7, such as J1",
    )
    for line in ["try\n", "try pass\n", "try J1 J2 J3\n"] {
      expect send("ann", line) == "Sorry, name both ends of the piece, as in \"try J1 G1\".\n"
    }
  })
}

test "two passes end the game, even with a try between them" with scenarios {
  on_seed_1(() => {
    start_game_from(["pass"])
    expect send("bob", "try J7 J4\n").ends_with(only_a_try)
    for screen in [send("bob", "pass\n"), receive("ann")] {
      expect has_empty_wall(screen)
      expect screen.ends_with("Game over: both players passed.\nIt's a draw.\n{invitation}")
    }
  })
}

test "the computer plays the same game, whatever its rival has tried" with scenarios {
  level = each("master", "apprentice")
  var games = List<Text>()
  for tries in ["", "try J1 G1\ntry J1 M1\n"] {
    on_seed_1(() => {
      opening = send("ann", "solo {level}\n")
      for line in tries.lines() {
        tried = send("ann", "{line}\n")
        expect tried.count("Score:") == 1 and tried.ends_with(only_a_try)
      }

      wait(2s)
      expect receive("ann") == ""
      games.push(opening + send("ann", "J1 J4\n") + pass_to_the_end("ann").join(""))
    })
  }

  expect games[0] == games[1]
}

test "a whole game goes as it would without its tries, and only their player hears of them"
    with scenarios {
  set_time_limit(120s)
  (viewer, seed) = (each(Trade.all), each(0..4))
  dealt = deal.from_seed(seed)
  (lines, _) = lines_of_game(dealt, seed)
  var other_lines = List<Typed>(), other_replies = List<Text>()
  for i, reply in overhear(viewer, dealt, lines) {
    if lines[i].line.starts_with("try") {
      expect reply.is_empty() == (lines[i].trade != viewer)
    } else {
      other_lines.push(lines[i])
      other_replies.push(reply)
    }
  }

  expect overhear(viewer, dealt, other_lines) == other_replies
  expect not other_replies.join("").contains("ran out of time")
}

test "a try looks the same, whether or not its piece would end the game" with scenarios {
  var tries = List<Text>()
  for (outlet, is_last_piece) in [("M3", true), ("F2", false)] {
    jobs: List<Job> = [
      Job { trade: :plumber, fixture: spot("M5") },
      Job { trade: :electrician, fixture: spot(outlet) },
    ]
    with_deal(Deal { ..deal.from_seed(1), jobs }, () => {
      start_game_from(seven_moves[..6])
      tries.push(send("ann", "try M4 M5\n"))
      expect send("ann", "M4 M5\n").contains("Game over") == is_last_piece
    })
  }

  expect tries[0] == tries[1] and tries[0].ends_with(only_a_try)
}

test "a try that races the rival's move is either out of turn, or made on the new wall"
    with scenarios {
  on_seed_1(() => {
    _ = start_game()
    (ann, bob) = simulate(
      only: [],
      () => tasks.all(
        () => send_and_listen("ann", "J1 G1\n"),
        () => send_and_listen("bob", "try J7 G7\n"),
      ),
    )
    expect ann.count("Score:") == 1 and not ann.contains("would")

    tried = send("bob", "try J7 G7\n")
    expect drawn_at(tried, "H8") == "2/2"
    expect bob.ends_with(tried) != bob.starts_with("Sorry, it's the plumber's turn.\n")
  })
}
