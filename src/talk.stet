// Handles one connection, from its greeting to its goodbye.
import net
import shared_state
import tasks
import server/listener
import ./alarms
import ./dispatch
import ./early
import ./lobby { PlayerId, Shared }
import ./solo
import ./transport

const greeting = """
  Welcome to Pipes and Wires.
  Type "join" to play, "solo" to play the computer, "rules" to learn how, or
  "help" for the other commands.

  """

pub const options: listener.Options = listener.Options {
  idle_timeout: transport.patience,
  shutdown_timeout: 4s,
  files_per_connection: 0,
  memory_per_connection: 256 << 10,  // A player takes 40 KB, and a flood of lines up to 160 KB.
  limits: tasks.Limits { cpu: :per_slice(10s), memory: 4 << 20 },
}

// However the connection ends, even in a panic, its Presence is dropped, and the player leaves.
unique type Presence { id: PlayerId } cleanup leave(id)

fn leave(id: PlayerId) {
  // A shutdown ends connections one by one, and whoever's goes first hasn't resigned.
  if listener.is_draining() { return }
  shared_state.change(Shared, (state, tx) => state.leave(edit tx, id, Clock.monotonic()))
}

pub fn handle_connection(edit connection: listener.Connection) {
  presence = Presence { id: shared_state.change(Shared, (state, _) => state.arrive()) }
  tasks.cancel_when(
    () => converse(edit connection, presence.id),
    () => {
      _ = tasks.all(() => alarms.wake_reader(presence.id), () => solo.run_computers(presence.id))
    },
  )
}

// Each round handles one line, or one wake for news or an alarm. The order of its steps matters.
fn converse(edit connection: listener.Connection, id: PlayerId) {
  transport.send(edit connection, id, greeting)

  var held_replies = ""
  loop {
    // The clock is checked after the line is obeyed, and goes by the time before looking for it,
    // however long the server is then held up. So a move that came in time counts, and a flood of
    // other lines only gets one more.
    looked_at = Clock.monotonic()
    typed = transport.next_line(edit connection, id, looked_at)
    if typed is some(line) and not obey_unless_dismissed(id, line) { break }
    alarms.check(id, looked_at)
    if is_dismissed(id) { break }

    // Replies go last, so that a line which answers the computer's move isn't counted as early.
    early.count_arrived(edit connection, id)
    transport.send_or_hold(edit connection, id, edit held_replies)
  }

  transport.send_last(edit connection, id, held_replies)
}

// Returns false if the player has quit, or was dismissed while their connection was full.
fn obey_unless_dismissed(id: PlayerId, line: [u8]) -> Bool {
  shared_state.change(Shared, (state, tx) => {
    not state.is_dismissed(id) and dispatch.obey(edit state, edit tx, id, line, Clock.monotonic())
  })
}

fn is_dismissed(id: PlayerId) -> Bool { shared_state.read(Shared, state => state.is_dismissed(id)) }

// The listener calls this whenever a connection ends, unless handle_connection returned normally.
pub fn send_goodbye(socket: net.Conn, reason: listener.EndReason) {
  goodbye = match reason {
    :full => "The server is full. Try again later.\n"
    :draining => "The server is shutting down. Goodbye.\n"
    :idle => "You've been quiet for too long. Goodbye.\n"
    :too_long => "That line is too long. Goodbye.\n"
    :stopped(_) | :closed | :aborted => return
  }

  _ = Net.write(socket, goodbye)
}
