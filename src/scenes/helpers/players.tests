// What a scene's players can do: type, listen, watch the time and get a game going. Each is named
// by their connection, which opens when it's first used.
import server/scenarios { Checkpoint, checkpoint, wait, write_bytes, write_bytes_until }
import ./screens { invitation, too_quiet }

// On seed 1, the plumber then leads by 4 to 0, and the electrician has lost the outlet at M3.
pub const seven_moves: [Str] = ["J1 J4", "J7 M7", "J4 M4", "M7 P7", "M4 P4", "J7 G7", "M4 M5"]

// On seed 1, each player then has 2 points, and the plumber had them first.
pub const level_game: [Str] = [
  "J1 J2", "J7 J6", "J2 J5", "J6 I6", "J5 M5", "J6 M6", "pass", "M6 N6", "pass", "N6 N3", "pass",
  "N3 M3",
]

// Sends text on the named connection, which stays open, and returns what arrives within a second.
pub fn send(connection: Str, text: Str) -> Text {
  write_bytes(connection, text, 1s).bytes().utf8_lossy()
}

pub fn receive(connection: Str) -> Text { send(connection, "") }

// Returns all that arrives in the next five seconds.
pub fn send_and_listen(connection: Str, text: Str) -> Text {
  write_bytes_until(connection, text, 5s, reply => reply.is_closed()).bytes().utf8_lossy()
}

pub fn receive_last_screen(connection: Str) -> Text {
  write_bytes_until(connection, "", 1m, reply => reply.bytes().contains(invitation))
    .bytes()
    .utf8_lossy()
}

pub fn time_since(start: Checkpoint) -> Duration { (checkpoint().at - start.at) * 1ms }

pub fn wait_until(elapsed: Duration, start: Checkpoint) { wait(elapsed - time_since(start)) }

pub fn send_at(elapsed: Duration, start: Checkpoint, connection: Str, text: Str) -> Text {
  if elapsed > time_since(start) { wait_until(elapsed, start) }
  write_bytes(connection, text, 0s).bytes().utf8_lossy()
}

// Returns what the connection is sent that long after the start, and expects nothing before.
pub fn receive_at(elapsed: Duration, start: Checkpoint, connection: Str) -> Text {
  wait_until(elapsed - 200ms, start)
  expect write_bytes(connection, "", 190ms).bytes().is_empty()
  write_bytes(connection, "", 100ms).bytes().utf8_lossy()
}

// The margin allows for the second that each silent `receive` takes.
pub fn expect_dropped_after(silence: Duration, connection: Str, goodbye: Str = too_quiet) {
  margin = 5s
  wait(silence - margin)
  expect receive(connection) == ""
  wait(margin)
  reply = write_bytes(connection, "", 1s)
  expect reply.bytes() == goodbye and reply.is_closed()
}

// When a game started, and its plumber's first screen.
pub data Opening { time: Checkpoint, screen: Text }

// Ann is the plumber. Both players have read their first screens when this returns.
pub fn start_game(electrician: Str = "bob") -> Opening {
  _ = send("ann", "join\n")
  time = checkpoint()
  _ = send(electrician, "join\n")
  Opening { time, screen: receive("ann") }
}

// Starts a game between ann and bob, and brings it to the position after these moves.
pub fn start_game_from(moves: [Str]) {
  _ = start_game()
  for turn, move in moves { take_turn(turn, move) }
}

// Turns are counted from 0. The game has to go on, and both players read of the move.
pub fn take_turn(turn: Int, move: Str) {
  (mover, rival) = if turn % 2 == 0 { ("ann", "bob") } else { ("bob", "ann") }
  expect send(mover, "{move}\n").contains("Waiting for the")
  expect receive(rival).ends_with("Your turn.\n")
}

// Passes until the game is over, and returns what each pass was answered with.
pub fn pass_to_the_end(connection: Str) -> List<Text> {
  var replies = List<Text>()
  loop {
    reply = send(connection, "pass\n")
    replies.push(reply)
    if reply.ends_with(invitation) { return replies }
    expect reply.count("Score:") == 2 and reply.ends_with("Your turn.\n")
  }
}
