// Carries out the command in a line, as one change to the lobby.
import shared_state { Tx }
import ./command
import ./early
import ./lobby { Lobby, PlayerId }

part proofs/dispatch

const help: Str = embed "help.txt"
const rules: Str = embed "rules.txt"

// Returns false if the player has quit. A line that isn't a command doesn't end the connection,
// since a typo would then lose the game. The listener turns away browsers by itself.
pub fn obey(edit state: Lobby, edit tx: Tx, id: PlayerId, line: [u8], now: MonotonicTime) -> Bool {
  // Nothing that's typed in a game touches anyone's clock, but for a move that's accepted.
  claim if (old state).is_playing(id) and not state.has_timers_of(old state) {
    command.parse(line) returns :play(move) and (old state).accepts(id, move)
  }

  // A try in a game changes no game, seat or clock, and nobody else is told of it.
  claim if (old state).is_playing(id) and command.parse(line) returns :try_piece(_) {
    state.has_only_answered(old state, id)
  }

  // The same goes for an early piece, pass or try, whoever's turn it is by now.
  claim if (old state).early_lines(id) returns lines
      and lines is not :counted(0)
      and command.parse(line) returns :play(:lay(_) | :pass) | :try_piece(_) {
    state.has_only_answered(old state, id)
  }

  // If a line leaves the computer to move, whatever follows is early until it has been counted.
  claim if state.is_waiting_for_computer(id) { state.early_lines(id) is :uncounted }

  state.restart_wait(edit tx, id, now)
  var is_staying = true
  {
    request = command.parse(line)
    match request {
      _ if early.is_out_of_turn(state, id, request) => state.refuse_out_of_turn(edit tx, id)
      :join(room) => state.join(edit tx, id, room, now)
      :solo(trade, level) => state.solo(edit tx, id, trade, level, now)
      :play(move) => state.play(edit tx, id, move, now)
      :try_piece(piece) => state.try_piece(edit tx, id, piece)
      :look => state.look(edit tx, id)
      :help => state.tell(edit tx, id, help)
      :rules => state.tell(edit tx, id, rules)
      :quit => {
        state.tell(edit tx, id, "Goodbye.\n")
        is_staying = false
      }
    }
  } catch mistake {
    state.refuse(edit tx, id, mistake.message)
  }

  early.after_line(edit state, id)
  is_staying
}
