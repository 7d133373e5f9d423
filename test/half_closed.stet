// Closes just the sending side of a connection to the built server, as a piped-in script does.
import net
import ./client { invitation, read_turn, read_until, start_game, with_server }

fn main() { with_server([], move_and_stop_sending) }

// The move is played and answered, and only then has its player left.
fn move_and_stop_sending(port: net.Port) {
  duel = start_game(port, 0) else panic("the server is full")
  _ = read_turn(duel.plumber)
  duel.plumber.add("J1 J4\n")
  Net.shutdown(duel.plumber)

  answer = read_until(duel.plumber, "Waiting for the electrician.\n")
  if not answer.contains("You laid pipe from J1 to J4.") { panic("the move wasn't answered") }

  heard = read_until(duel.electrician, invitation)
  (before, after) = heard.cut_bytes("Your turn.\n")
  last_screen = after else panic("the electrician never had a turn")
  if not before.contains("The plumber laid pipe from J1 to J4.")
      or not last_screen.contains("Game over: the plumber walked off the job.\nYou win.\n") {
    panic("the electrician wasn't told of the move, and then of the end")
  }
}
