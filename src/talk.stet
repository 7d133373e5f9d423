// Handles one connection: it reads each line, sends what the player has to be told, keeps their
// time, and runs any computer that they're playing.
import cores
import net
import shared_state { Tx }
import tasks
import server/listener
import ./alarms
import ./command
import ./computer
import ./lobby { Lobby, PlayerId, Prompt, Shared }

part proofs/talk

const max_line_size = 1024
const max_unsent = 16 << 10  // Replies to lines that came together are sent together, up to this.
const max_read_ahead = 64 << 10  // how much is read in order to count the early lines
const max_courtesy = 250ms  // how long a computer puts off its move while those are answered
const patience = 10m  // long enough to read the rules
const help: Str = embed "help.txt"
const rules: Str = embed "rules.txt"
const greeting = """
  Welcome to Pipes and Wires.
  Type "join" to play, "solo" to play the computer, "rules" to learn how, or
  "help" for the other commands.

  """

pub const options: listener.Options = listener.Options {
  idle_timeout: patience,
  shutdown_timeout: 4s,
  files_per_connection: 0,
  memory_per_connection: 256 << 10,  // A player takes 40 KB, and a flood of lines up to 160 KB.
  limits: tasks.Limits { cpu: :per_slice(10s), memory: 4 << 20 },
}

// However the connection ends, even in a panic, its Presence is dropped, and the player leaves.
unique type Presence { id: PlayerId } cleanup leave(id)

fn leave(id: PlayerId) {
  // A shutdown ends connections one by one, and whoever's goes first hasn't resigned.
  if listener.is_draining() { return }
  shared_state.change(Shared, (state, tx) => state.leave(edit tx, id, Clock.monotonic()))
}

pub fn handle_connection(edit connection: listener.Connection) {
  presence = Presence { id: shared_state.change(Shared, (state, _) => state.arrive()) }
  tasks.cancel_when(
    () => converse(edit connection, presence.id),
    () => {
      _ = tasks.all(() => alarms.wake_reader(presence.id), () => run_computers(presence.id))
    },
  )
}

// Runs each computer that the player takes on, until its game ends.
fn run_computers(id: PlayerId) {
  while lobby.solo_signal(id).wait_for_item(() => computer_against(id)) is :ok(rival) {
    _ = tasks.race(
      () => lobby.attention_signal(rival).wait_until(() => computer_against(id) != rival),
      () => alarms.check_without_reader(rival),
      () => take_turns(rival, id),
    )
  }
}

fn computer_against(id: PlayerId) -> PlayerId? {
  shared_state.read(Shared, state => state.computer_against(id))
}

// The computer thinks on another thread, so that it holds up nobody.
fn take_turns(id: PlayerId, rival: PlayerId) {
  while lobby.timer_signal(id).wait_for_item(() => prompt_for(id)) is :ok(prompt) {
    latest = Clock.monotonic() + max_courtesy
    move = cores.compute(() => computer.choose_move(prompt.level, prompt.view)) else return

    // Early moves are refused either way, but that reads better before "Your turn" than after it.
    _ = lobby.count_signal(id).wait_until(latest - Clock.monotonic(), () => early_lines(rival) == 0)
    if tasks.is_canceled() { return }
    shared_state.change(
      Shared,
      (state, tx) => state.play_for_computer(edit tx, id, move, Clock.monotonic()),
    )
  }
}

fn prompt_for(id: PlayerId) -> Prompt? {
  shared_state.read(Shared, state => state.prompt_for(id, Clock.monotonic()))
}

fn early_lines(id: PlayerId) -> Size? { shared_state.read(Shared, state => state.early_lines(id)) }

fn converse(edit connection: listener.Connection, id: PlayerId) {
  send(edit connection, id, greeting)

  var is_staying = true, unsent = ""
  while is_staying {
    // The timer goes by the time before looking for a line, however long the server is then held
    // up. So a line that came in time is obeyed first, and a flood only gets that one line.
    looked_at = Clock.monotonic()
    typed = next_line(edit connection, id, looked_at)
    is_staying = if typed is some(line) { obey_unless_dismissed(id, line) } else { true }
    if is_staying {
      alarms.check(id, looked_at)
      is_staying = not is_dismissed(id)
    }

    // This comes before any reply, so that a line which answers the computer's move isn't counted.
    if is_staying and early_lines(id) is none and read_ahead(edit connection, max_read_ahead) {
      count = connection.buffered().count(byte => byte == '\n')
      shared_state.change(Shared, (state, tx) => state.set_early_lines(edit tx, id, count))
    }

    unsent.add(shared_state.change(Shared, (state, _) => state.take_output(id)))
    if not is_staying or not has_next_line(connection) or unsent.size >= max_unsent {
      send(edit connection, id, replace(edit unsent, ""))
    }
  }
}

// Returns false if the player has quit, or was dismissed while their connection was full.
fn obey_unless_dismissed(id: PlayerId, line: [u8]) -> Bool {
  shared_state.change(Shared, (state, tx) => {
    not state.is_dismissed(id) and answer(edit state, edit tx, id, line, Clock.monotonic())
  })
}

fn is_dismissed(id: PlayerId) -> Bool { shared_state.read(Shared, state => state.is_dismissed(id)) }

fn has_next_line(connection: listener.Connection) -> Bool {
  connection.buffered().first_items(max_line_size + 1).has('\n')
}

// A player's time runs out with their lines unread only if their connection is full. To know that,
// this starts with a write that never waits, where connection.send may wait for a busy server too.
fn send(edit connection: listener.Connection, id: PlayerId, text: [u8]) {
  sent = if Net.write_some(connection.socket, text) is :sent(count) { count } else { 0 }
  if sent == text.size { return }
  tasks.cancel_when(
    () => {
      connection.send(text[sent..])
      connection.flush()
    },
    () => alarms.check_without_reader(id),
  )
}

// Buffers the input that has arrived, and returns false if it stopped at `limit` with more to come.
fn read_ahead(edit connection: listener.Connection, limit: Int) -> Bool {
  while Net.peek(connection.socket) is :has_input {
    if connection.buffered_size() >= limit { return false }

    // The lines before the end of the input still have to be obeyed.
    connection.fill_buffer() catch :closed { break }
  }

  true
}

// Returns none if there's something to tell the player, or their alarm is due, before they've typed
// a line. If it's due already, any line that has reached the server by `now` is returned.
fn next_line(edit connection: listener.Connection, id: PlayerId, now: MonotonicTime) -> List<u8>? {
  connection.mark_idle()  // A shutdown doesn't wait for a connection that is between commands.

  // An idle player gets no more news. Their time counts from now, where read_line_or would count it
  // from their last line, which may have come long before their game ended.
  if shared_state.read(Shared, state => state.is_idle(id) and not state.has_output(id)) {
    connection.idle_timeout = patience
    return connection.read_line(max_line_size)
  }

  // Only the lobby's timers limit a turn or a wait, even in the middle of a line. A read_timeout
  // would drop a player who had begun to type while their rival was thinking.
  connection.idle_timeout = forever
  if alarms.is_due(id, now) { _ = read_ahead(edit connection, max_line_size + "\r\n".size) }
  connection.read_line_or(
    max_line_size,
    lobby.attention_signal(id),
    () => shared_state.read(Shared, state => state.has_output(id))
      or alarms.is_due(id, Clock.monotonic()),
  )
}

// Returns false if the player has quit.
fn answer(edit state: Lobby, edit tx: Tx, id: PlayerId, line: [u8], now: MonotonicTime) -> Bool {
  // An early piece, pass or try changes no game, seat or clock, whoever's turn it is by now.
  claim if (old state).early_lines(id) returns early
      and early != 0
      and command.parse(line) returns :play(:lay(_) | :pass) | :try_piece(_) {
    state.has_only_answered(old state, id)
  }

  // If a line leaves the computer to move, whatever follows is early until it has been counted.
  claim if state.is_waiting_for_computer(id) { state.early_lines(id) is none }

  is_staying = obey(edit state, edit tx, id, line, state.early_lines(id) != 0, now)
  state.count_off_line(id)
  is_staying
}

// Returns false if the player has quit. A line that isn't a command doesn't end the connection,
// since a typo would then lose the game. The listener turns away browsers by itself.
fn obey(
  edit state: Lobby,
  edit tx: Tx,
  id: PlayerId,
  line: [u8],
  is_early: Bool,
  now: MonotonicTime,
) -> Bool {
  // Nothing that's typed in a game touches anyone's clock, but for a move that's accepted.
  claim if (old state).is_playing(id) and not state.has_timers_of(old state) {
    command.parse(line) returns :play(move) and (old state).accepts(id, move)
  }

  // Nor does an early piece or pass do anything but get an answer.
  claim if (old state).is_playing(id)
      and is_early
      and command.parse(line) returns :play(:lay(_) | :pass) {
    state.has_only_answered(old state, id)
  }

  // A try in a game changes no game, seat or clock, and nobody else is told of it.
  claim if (old state).is_playing(id) and command.parse(line) returns :try_piece(_) {
    state.has_only_answered(old state, id)
  }

  state.restart_wait(edit tx, id, now)
  request = command.parse(line) catch mistake {
    state.refuse(edit tx, id, mistake.message)
    return true
  }

  match request {
    :join(room) => state.join(edit tx, id, room, now)
    :solo(trade, level) => state.solo(edit tx, id, trade, level, now)
    :play(:lay(_) | :pass) | :try_piece(_) if is_early => state.refuse_as_early(edit tx, id)
    :play(move) => state.play(edit tx, id, move, now)
    :try_piece(piece) => state.try_piece(edit tx, id, piece)
    :look => state.look(edit tx, id)
    :help => state.tell(edit tx, id, help)
    :rules => state.tell(edit tx, id, rules)
    :quit => state.tell(edit tx, id, "Goodbye.\n")
  }

  request is not :quit
}

// The listener calls this whenever a connection ends, unless handle_connection returned normally.
pub fn send_goodbye(socket: net.Conn, reason: listener.EndReason) {
  goodbye = match reason {
    :full => "The server is full. Try again later.\n"
    :draining => "The server is shutting down. Goodbye.\n"
    :idle => "You've been quiet for too long. Goodbye.\n"
    :too_long => "That line is too long. Goodbye.\n"
    :stopped(_) | :closed | :aborted => return
  }

  _ = Net.write(socket, goodbye)
}
