// Ten pieces that answer passes, and finish no job, end a game.
import server/scenarios
import ../deal { Deal }
import ../helpers { spot }
import ../job { Job }
import ../main { on_seed_1, with_deal }
import ./helpers/players { level_game, receive, send, seven_moves, start_game, start_game_from }
import ./helpers/screens { invitation, only_a_try }

const seven_more_moves: [Str] = ["G7 E7", "P4 R4", "E7 E4", "R4 R6", "E4 E1", "R6 S6", "E1 F1"]

const ten_wires: [Str] = [
  "J7 J6", "J6 I6", "I6 I5", "I5 I4", "I4 I3", "I3 I2", "I2 I1", "J6 K6", "K6 K5", "K5 J5",
]

const ten_pipes: [Str] = [
  "J2 J3", "J3 J4", "J1 K1", "J1 I1", "J2 K2", "J2 I2", "J3 K3", "J3 I3", "J4 K4", "J4 I4",
]

const ten_free_turns = "Game over: ten free turns went by with no job finished.\n"

// Expects the game to go on after each piece.
fn answer_passes(passer: Str, layer: Str, pieces: [Str]) {
  for piece in pieces {
    _ = send(passer, "pass\n")
    expect send(layer, "{piece}\n").contains("You laid")
    expect receive(passer).ends_with("Your turn.\n")
  }
}

test "ten free turns that finish no job end the game, and the leader wins" with scenarios {
  on_seed_1(() => {
    start_game_from(seven_moves + seven_more_moves)
    answer_passes("ann", "bob", ten_wires[..9])
    _ = send("ann", "pass\n")
    _ = receive("bob")
    expect send("bob", "A1 B1\n").starts_with("Sorry, one end has to be on your wire")
    expect send("bob", "try K5 J5\n").ends_with(only_a_try)

    bob = send("bob", "K5 J5\n")
    ann = receive("ann")
    expect ann.ends_with("Score: you 7, the electrician 0.\n{ten_free_turns}You win.\n{invitation}")
    expect bob.ends_with("{ten_free_turns}The plumber wins.\n{invitation}")
    expect ann.contains("The electrician's jobs: F2") and bob.contains("The plumber's jobs: M5")
  })
}

test "ten free turns at a level score go to whoever had it first" with scenarios {
  on_seed_1(() => {
    start_game_from(level_game)
    answer_passes("ann", "bob", [
      "J7 K7", "K7 K6", "J7 I7", "I7 I6", "M6 M7", "M7 N7", "N7 N6", "N7 O7", "O7 O6",
    ])
    _ = send("ann", "pass\n")
    reason = "as the first to that score.\n{invitation}"
    expect send("bob", "O6 N6\n").ends_with("{ten_free_turns}The plumber wins, {reason}")
    expect receive("ann").ends_with("{ten_free_turns}You win, {reason}")
  })
}

test "free turns are counted afresh once the passer lays a piece" with scenarios {
  on_seed_1(() => {
    start_game_from(seven_moves + seven_more_moves)
    answer_passes("ann", "bob", ten_wires[..9])
    expect send("ann", "J1 K1\n").contains("You laid")
    expect send("bob", "K5 J5\n").contains("You laid")
    answer_passes("ann", "bob", ["E7 D7"])
  })
}

test "free turns are counted afresh once a job is finished, even by the tenth" with scenarios {
  on_seed_1(() => {
    _ = start_game()
    answer_passes("ann", "bob", ten_wires[..7] + ["I4 K4", "K4 M4", "M4 M3"])
    expect send("ann", "look\n").contains("Score: you 0, the electrician 2.")
    answer_passes("ann", "bob", ["J6 K6"])
  })
}

test "the plumber has ten free turns too, and they may end in a draw" with scenarios {
  on_seed_1(() => {
    start_game_from(["J1 J2"])
    answer_passes("bob", "ann", ten_pipes[..9])
    _ = send("bob", "pass\n")
    for screen in [send("ann", "{ten_pipes[9]}\n"), receive("bob")] {
      expect screen.ends_with("{ten_free_turns}It's a draw.\n{invitation}")
    }
  })
}

test "a player has ten free turns against the computer too" with scenarios {
  jobs: List<Job> = [Job { trade: :plumber, fixture: spot("M5") }]  // With none, it only passes.
  with_deal(Deal { ..deal.from_seed(1), jobs }, () => {
    _ = send("ann", "solo\n")
    for piece in ["J1 J2"] + ten_pipes[..9] {
      expect send("ann", "{piece}\n").contains("The electrician passed.")
    }

    expect send("ann", "{ten_pipes[9]}\n").ends_with("{ten_free_turns}It's a draw.\n{invitation}")
  })
}
