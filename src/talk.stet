// Handles one connection: it reads each line, sends what the player has to be told, keeps their
// time, and runs any computer that they're playing.
import cores
import net
import shared_state { Tx }
import tasks
import server/listener
import ./alarms
import ./command
import ./computer
import ./early
import ./lobby { Lobby, PlayerId, Prompt, Shared }
import ./transport

part proofs/talk

const help: Str = embed "help.txt"
const rules: Str = embed "rules.txt"
const greeting = """
  Welcome to Pipes and Wires.
  Type "join" to play, "solo" to play the computer, "rules" to learn how, or
  "help" for the other commands.

  """

pub const options: listener.Options = listener.Options {
  idle_timeout: transport.patience,
  shutdown_timeout: 4s,
  files_per_connection: 0,
  memory_per_connection: 256 << 10,  // A player takes 40 KB, and a flood of lines up to 160 KB.
  limits: tasks.Limits { cpu: :per_slice(10s), memory: 4 << 20 },
}

// However the connection ends, even in a panic, its Presence is dropped, and the player leaves.
unique type Presence { id: PlayerId } cleanup leave(id)

fn leave(id: PlayerId) {
  // A shutdown ends connections one by one, and whoever's goes first hasn't resigned.
  if listener.is_draining() { return }
  shared_state.change(Shared, (state, tx) => state.leave(edit tx, id, Clock.monotonic()))
}

pub fn handle_connection(edit connection: listener.Connection) {
  presence = Presence { id: shared_state.change(Shared, (state, _) => state.arrive()) }
  tasks.cancel_when(
    () => converse(edit connection, presence.id),
    () => {
      _ = tasks.all(() => alarms.wake_reader(presence.id), () => run_computers(presence.id))
    },
  )
}

// Runs each computer that the player takes on, until its game ends.
fn run_computers(id: PlayerId) {
  while lobby.solo_signal(id).wait_for_item(() => computer_against(id)) is :ok(rival) {
    _ = tasks.race(
      () => lobby.attention_signal(rival).wait_until(() => computer_against(id) != rival),
      () => alarms.check_without_reader(rival),
      () => take_turns(rival, id),
    )
  }
}

fn computer_against(id: PlayerId) -> PlayerId? {
  shared_state.read(Shared, state => state.computer_against(id))
}

// The computer thinks on another thread, so that it holds up nobody.
fn take_turns(id: PlayerId, rival: PlayerId) {
  while lobby.timer_signal(id).wait_for_item(() => prompt_for(id)) is :ok(prompt) {
    prompted_at = Clock.monotonic()
    move = cores.compute(() => computer.choose_move(prompt.level, prompt.view)) else return
    early.wait_for_answers(rival, prompted_at)
    if tasks.is_canceled() { return }
    shared_state.change(
      Shared,
      (state, tx) => state.play_for_computer(edit tx, id, move, Clock.monotonic()),
    )
  }
}

fn prompt_for(id: PlayerId) -> Prompt? {
  shared_state.read(Shared, state => state.prompt_for(id, Clock.monotonic()))
}

// Each round handles one line, or one wake for news or an alarm. The order of its steps matters.
fn converse(edit connection: listener.Connection, id: PlayerId) {
  transport.send(edit connection, id, greeting)

  var held_replies = ""
  loop {
    // The clock is checked after the line is obeyed, and goes by the time before looking for it,
    // however long the server is then held up. So a move that came in time counts, and a flood of
    // other lines only gets one more.
    looked_at = Clock.monotonic()
    typed = transport.next_line(edit connection, id, looked_at)
    if typed is some(line) and not obey_unless_dismissed(id, line) { break }
    alarms.check(id, looked_at)
    if is_dismissed(id) { break }

    // Replies go last, so that a line which answers the computer's move isn't counted as early.
    early.count_arrived(edit connection, id)
    transport.send_or_hold(edit connection, id, edit held_replies)
  }

  transport.send_last(edit connection, id, held_replies)
}

// Returns false if the player has quit, or was dismissed while their connection was full.
fn obey_unless_dismissed(id: PlayerId, line: [u8]) -> Bool {
  shared_state.change(Shared, (state, tx) => {
    not state.is_dismissed(id) and obey(edit state, edit tx, id, line, Clock.monotonic())
  })
}

fn is_dismissed(id: PlayerId) -> Bool { shared_state.read(Shared, state => state.is_dismissed(id)) }

// Returns false if the player has quit. A line that isn't a command doesn't end the connection,
// since a typo would then lose the game. The listener turns away browsers by itself.
fn obey(edit state: Lobby, edit tx: Tx, id: PlayerId, line: [u8], now: MonotonicTime) -> Bool {
  // Nothing that's typed in a game touches anyone's clock, but for a move that's accepted.
  claim if (old state).is_playing(id) and not state.has_timers_of(old state) {
    command.parse(line) returns :play(move) and (old state).accepts(id, move)
  }

  // A try in a game changes no game, seat or clock, and nobody else is told of it.
  claim if (old state).is_playing(id) and command.parse(line) returns :try_piece(_) {
    state.has_only_answered(old state, id)
  }

  // The same goes for an early piece, pass or try, whoever's turn it is by now.
  claim if (old state).early_lines(id) returns lines
      and lines is not :counted(0)
      and command.parse(line) returns :play(:lay(_) | :pass) | :try_piece(_) {
    state.has_only_answered(old state, id)
  }

  // If a line leaves the computer to move, whatever follows is early until it has been counted.
  claim if state.is_waiting_for_computer(id) { state.early_lines(id) is :uncounted }

  state.restart_wait(edit tx, id, now)
  var is_staying = true
  {
    request = command.parse(line)
    match request {
      _ if early.is_out_of_turn(state, id, request) => state.refuse_out_of_turn(edit tx, id)
      :join(room) => state.join(edit tx, id, room, now)
      :solo(trade, level) => state.solo(edit tx, id, trade, level, now)
      :play(move) => state.play(edit tx, id, move, now)
      :try_piece(piece) => state.try_piece(edit tx, id, piece)
      :look => state.look(edit tx, id)
      :help => state.tell(edit tx, id, help)
      :rules => state.tell(edit tx, id, rules)
      :quit => {
        state.tell(edit tx, id, "Goodbye.\n")
        is_staying = false
      }
    }
  } catch mistake {
    state.refuse(edit tx, id, mistake.message)
  }

  early.after_line(edit state, id)
  is_staying
}

// The listener calls this whenever a connection ends, unless handle_connection returned normally.
pub fn send_goodbye(socket: net.Conn, reason: listener.EndReason) {
  goodbye = match reason {
    :full => "The server is full. Try again later.\n"
    :draining => "The server is shutting down. Goodbye.\n"
    :idle => "You've been quiet for too long. Goodbye.\n"
    :too_long => "That line is too long. Goodbye.\n"
    :stopped(_) | :closed | :aborted => return
  }

  _ = Net.write(socket, goodbye)
}
