// Sends moves ahead of the computer's on the built server, where the two really race.
import net
import tasks
import ./client { invitation, read_turn, read_until, visit, with_server }

const last_reply = "Sorry, you're already in a game.\n"

fn main() {
  // A server's first game is its slowest.
  for _ in 0..5 { with_server([], type_ahead) }

  // The system takes 256 KB in one write. More would be sent in parts, with pauses between them.
  for size in [10 << 10, 100 << 10, 200 << 10] {
    with_server([], port => type_far_ahead(port, size))
  }

  with_server(
    [],
    port => tasks.cancel_when(
      () => for _ in 0..50 { type_ahead(port) },
      () => tasks.each_index(3, _ => {
        play_nonstop(port) catch e { panic("a solo game failed: {e}") }
      }),
    ),
  )
}

fn type_ahead(port: net.Port) {
  plumber = visit(port) else panic("the server is full")
  plumber.add("solo\n")
  _ = read_turn(plumber)
  heard = send_together(plumber, "J1 J4\nlook\nJ1 G1\ntry J1 G1\npass\n")
  if heard.count("Sorry, it's the electrician's turn.\n") != 3
      or heard.count("You laid pipe") != 1
      or not heard.contains("The electrician laid wire from J7 to J4.") {
    panic("a line that came with a move wasn't out of turn")
  }

  electrician = visit(port) else panic("the server is full")
  opening = send_together(electrician, "solo electrician\nJ7 J4\n")
  if not opening.contains("Sorry, it's the plumber's turn.\n") {
    panic("a move that came with solo wasn't out of turn")
  }
}

// The second move is that many bytes behind the first, and the player is slow to start reading.
fn type_far_ahead(port: net.Port, size: Int) {
  player = visit(port) else panic("the server is full")
  lines = "solo\nJ1 J4\n" + "{"rules".pad_end(999)}\n".repeat(size / 1000) + "J1 G1\njoin\n"
  (_, heard) = tasks.all(
    () => player.add(lines),
    () => {
      _ = tasks.sleep(1s)
      var received = List<u8>()
      while not received.last_items(4000).contains(last_reply) {
        received.extend(read_until(player, "\n"))
      }

      received
    },
  )

  if not heard.contains("Sorry, it's the electrician's turn.\n") {
    panic("a move at the end of a long write wasn't out of turn")
  }
}

// Returns the answers to the lines, and the computer's move.
fn send_together(player: net.Conn, lines: Str) -> Text {
  player.add("{lines}join\n")
  var heard = List<u8>()
  while not (heard.contains(last_reply) and heard.contains("Your turn.\n")) {
    heard.extend(read_until(player, "\n"))
  }

  heard.utf8_lossy()
}

fn play_nonstop(port: net.Port) {
  player = visit(port) else panic("the server is full")
  var line = "solo\n"
  while not tasks.is_canceled() {
    heard = tasks.uncanceled(60s, () => {
      player.add(line)
      read_turn(player)
    })

    line = if heard.ends_with(invitation) { "solo\n" } else { "pass\n" }
  }
}
