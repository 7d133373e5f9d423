// A line is early if it was finished before the computer's move. A piece, pass or try in such a
// line is out of turn, as it would be against a person, even if the computer has moved by the time
// that it's read. The server can't tell when a line arrived, so it counts them:
//
// 1. `after_line`: when a line leaves the computer to move, all that follow may be early.
// 2. `count_arrived`: before any reply is sent, the lines that have arrived are counted.
// 3. `is_out_of_turn` refuses the moves among those, and `after_line` counts each one off.
// 4. `wait_for_answers`: the computer holds its move briefly while that happens.
//
// The lobby keeps the count with the computer, so no line is early once their game is over.
import shared_state
import tasks
import server/listener
import ./command { Command }
import ./lobby { Lobby, PlayerId, Shared }
import ./transport

const max_read_ahead = 64 << 10  // how much is read in order to count the lines
const max_courtesy = 250ms       // how long a computer puts off its move while they're answered
const lines_counted = tasks.Notify.new()

// Which of a player's next lines are early.
pub type EarlyLines =
  | uncounted      // Any may be, so all are taken to be.
  | counted(Size)  // Just this many are.

pub const no_lines: EarlyLines = :counted(0)

// Follows each line that's answered. While the computer is to move, more may be arriving.
pub fn after_line(edit state: Lobby, id: PlayerId) {
  claim state.has_only_changed_computers(old state)

  if state.is_computer_to_move(id) {
    state.set_early_lines(id, :uncounted)
  } else if state.early_lines(id) is :counted(count) and count > 0 {
    state.set_early_lines(id, :counted(count - 1))
  }
}

// If too much has arrived to be read ahead, the lines stay uncounted until a later call.
pub fn count_arrived(edit connection: listener.Connection, id: PlayerId) {
  if lines_of(id) is :uncounted and transport.read_ahead(edit connection, max_read_ahead) {
    count = connection.buffered().count(byte => byte == '\n')
    shared_state.change(Shared, (state, tx) => {
      state.set_early_lines(id, :counted(count))
      tx.wake_all(count_signal(id))
    })
  }
}

// Whether this, the player's next line, came too early to be obeyed.
pub fn is_out_of_turn(state: Lobby, id: PlayerId, request: Command) -> Bool {
  needs_turn = request is :play(:lay(_) | :pass) | :try_piece(_)
  needs_turn and match state.early_lines(id) {
    :uncounted => true
    :counted(count) => count > 0
  }
}

// Early moves are refused either way, but that reads better before "Your turn" than after it. `id`
// is the person, and `since` is when their computer began to think.
pub fn wait_for_answers(id: PlayerId, since: MonotonicTime) {
  time_left = since + max_courtesy - Clock.monotonic()
  _ = count_signal(id).wait_until(time_left, () => lines_of(id) == no_lines)
}

fn lines_of(id: PlayerId) -> EarlyLines {
  shared_state.read(Shared, state => state.early_lines(id))
}

fn count_signal(id: PlayerId) -> tasks.Notify { lines_counted.derive(id.number) }
