// Reads a player's lines from their connection, and sends them what they have to be told.
import shared_state
import tasks
import server/listener
import ./alarms
import ./lobby { PlayerId, Shared }

pub const patience = 10m  // how long a visitor may be silent, which is enough to read the rules
const max_line_size = 1024
const max_held = 16 << 10

// Returns none if there's something to tell the player, or their alarm is due, before they've typed
// a line. If it's due already, any line that has reached the server by `now` is returned.
pub fn next_line(
  edit connection: listener.Connection,
  id: PlayerId,
  now: MonotonicTime,
) -> List<u8>? {
  connection.mark_idle()  // A shutdown doesn't wait for a connection that is between commands.

  // An idle player gets no more news. Their time counts from now, where read_line_or would count it
  // from their last line, which may have come long before their game ended.
  if shared_state.read(Shared, state => state.is_idle(id) and not state.has_output(id)) {
    connection.idle_timeout = patience
    return connection.read_line(max_line_size)
  }

  // Only the lobby's timers limit a turn or a wait, even in the middle of a line. A read_timeout
  // would drop a player who had begun to type while their rival was thinking.
  connection.idle_timeout = forever
  if alarms.is_due(id, now) { _ = read_ahead(edit connection, max_line_size + "\r\n".size) }
  connection.read_line_or(
    max_line_size,
    lobby.attention_signal(id),
    () => shared_state.read(Shared, state => state.has_output(id))
      or alarms.is_due(id, Clock.monotonic()),
  )
}

// Buffers the input that has arrived, and returns false if it stopped at `limit` with more to come.
pub fn read_ahead(edit connection: listener.Connection, limit: Int) -> Bool {
  while Net.peek(connection.socket) is :has_input {
    if connection.buffered_size() >= limit { return false }

    // The lines before the end of the input still have to be obeyed.
    connection.fill_buffer() catch :closed { break }
  }

  true
}

// Sends the player's outbox. The replies to lines that came together are sent together, so while
// another line is waiting they're kept in `held`, up to a limit.
pub fn send_or_hold(edit connection: listener.Connection, id: PlayerId, edit held: Text) {
  held.add(take_output(id))
  if not has_next_line(connection) or held.size >= max_held {
    send(edit connection, id, replace(edit held, ""))
  }
}

// Sends the player's outbox for the last time, even if more lines are waiting.
pub fn send_last(edit connection: listener.Connection, id: PlayerId, held: Str) {
  send(edit connection, id, held + take_output(id))
}

fn take_output(id: PlayerId) -> Text {
  shared_state.change(Shared, (state, _) => state.take_output(id))
}

fn has_next_line(connection: listener.Connection) -> Bool {
  connection.buffered().first_items(max_line_size + 1).has('\n')
}

// A player's time runs out with their lines unread only if their connection is full. To know that,
// this starts with a write that never waits, where connection.send may wait for a busy server too.
pub fn send(edit connection: listener.Connection, id: PlayerId, text: [u8]) {
  sent = if Net.write_some(connection.socket, text) is :sent(count) { count } else { 0 }
  if sent == text.size { return }
  tasks.cancel_when(
    () => {
      connection.send(text[sent..])
      connection.flush()
    },
    () => alarms.check_without_reader(id),
  )
}
