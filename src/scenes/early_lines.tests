// Lines that are typed ahead of the computer's move.
import server/scenarios { wait, write_bytes }
import ../main { Few, HoldUp, Millis, on_seed_1, with_hold_up }
import ../work { Trade }
import ./helpers/players {
  receive, receive_last_screen, send, send_and_listen, send_at, time_since,
}
import ./helpers/screens { drawn_at, out_of_time }

fn out_of_turn(mover: Trade) -> Text { "Sorry, it's the {mover}'s turn.\n" }

test "moves that come with an accepted one are out of turn against the computer" with scenarios {
  on_seed_1(() => {
    _ = send("ann", "solo\n")
    heard =
      simulate(only: [], () => send_and_listen("ann", "J1 J4\nlook\nJ1 G1\ntry J1 G1\npass\n"))
    (before, rest) = heard.cut_text(out_of_turn(:electrician).repeat(3))
    after = rest else panic("three lines weren't refused")
    expect before.contains("You laid pipe from J1 to J4.")
    expect after.contains("The electrician laid wire from J7 to J4.")
    expect after.ends_with("Your turn.\n") and drawn_at(after, "G1") == " · "
  })
}

test "a refused move makes no line early, and an early mistake gets its own answer" with scenarios {
  on_seed_1(() => {
    expect send("ann", "solo\n").ends_with("Your turn.\n")
    heard = simulate(only: [], () => send_and_listen("ann", "A1 B1\nJ1 J4\nJ1 J9\nJ1 G1\n"))
    news = heard.lines().filter(line => line.starts_with("Sorry") or line.contains(" laid "))
    expect news == [
      "Sorry, one end has to be on your pipe, or on the drain at J1.",
      "You laid pipe from J1 to J4.",
      "Sorry, a spot is a letter from A to S and a number from 1 to 7, such as J1.",
      "Sorry, it's the electrician's turn.",
      "The electrician laid wire from J7 to J4.",
    ]
  })
}

test "a move that comes with a solo in which the computer starts is out of turn" with scenarios {
  on_seed_1(() => {
    heard = simulate(only: [], () => send_and_listen("ann", "solo electrician\nJ7 J4\n"))
    expect heard.contains("Waiting for the plumber.\n" + out_of_turn(:plumber))
    expect heard.ends_with("Your turn.\n") and not heard.contains("laid wire")
  })
}

test "a line that's finished after the computer's move is in turn" with scenarios {
  on_seed_1(() => {
    _ = send("ann", "solo\n")
    expect send("ann", "J1 J4\nJ1 G").contains("The electrician laid wire from J7 to J4.")
    expect send("ann", "1\n").contains("You laid pipe from J1 to G1.")
  })
}

test "a move in answer to the computer's counts, though early lines are unanswered" with scenarios {
  on_seed_1(() => {
    _ = send("ann", "solo\n")
    _ = write_bytes("ann", "J1 J4\n" + "look\n".repeat(100) + "J1 K1\nJ1 G", 0s)
    wait(1s)
    heard = send_and_listen("ann", "1\n")
    expect heard.count(out_of_turn(:electrician)) == 1 and not heard.contains("from J1 to K1")
    expect heard.contains("You laid pipe from J1 to G1.")
  })
}

test "lines that were early in one game aren't in the next" with scenarios {
  on_seed_1(() => {
    heard = send_and_listen("ann", "solo electrician\nresign\nsolo\nJ1 J4\n")
    expect heard.contains("You laid pipe from J1 to J4.")
  })
}

table TypedAhead | line: Str {
  piece          | "J1 G1"
  wire           | "J7 G7"
  pass           | "pass"
  try_piece      | "try J1 G1"
}

// A simulated client doesn't read until its write is over, so larger ones are tried in test/.
type Padding = Int where 0 <= it <= 60

// Each move is behind some long lines. Enough of those fill the connection, or the read-ahead.
test "no move that comes with the line before the computer's turn is played after it" (
  trade: Trade,
  is_master: Bool,
  moves: [(Padding, TypedAhead); 2],
  unread_for: Millis,
  spells: Few,
) with scenarios {
  solo = "solo {trade} {if is_master { "master" } else { "apprentice" }}\n"
  var lines = if trade is :plumber { "{solo}J1 J4\n" } else { solo }
  for (padding, move) in moves {
    lines.add("{"look".pad_end(1000)}\n".repeat(padding) + "{move.line}\n")
  }

  with_hold_up(HoldUp { start: 5, length: 200, spells }, 10s, launch => {
    _ = receive("ann")
    var heard = send_at(10s, launch, "ann", lines)
    wait(unread_for * 1ms)
    heard.add(receive_last_screen("ann"))
    expect heard.count(out_of_turn(trade.rival())) == moves.size
    expect heard.count("You laid") == Int(trade is :plumber)
    expect not heard.contains("You passed") and not heard.contains("You would")

    // The computer moved once, within a second, and then the player's two seconds ran out.
    expect heard.count("The {trade.rival()} laid") == 1
    expect heard.contains(out_of_time(trade, "The {trade.rival()} wins."))
    expect time_since(launch) <= 13s + spells * 200ms
  })
}
