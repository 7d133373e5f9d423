// Runs the computer in a game that `solo` has started. It has no connection, so this does what a
// person's would: it keeps the computer's time, and plays its moves.
import cores
import shared_state
import tasks
import ./alarms
import ./computer
import ./early
import ./lobby { PlayerId, Prompt, Shared }

// Runs each computer that the person takes on, one game at a time, until this task is canceled.
pub fn run_computers(person: PlayerId) {
  while lobby.solo_signal(person).wait_for_item(() => computer_against(person)) is :ok(id) {
    _ = tasks.race(
      () => lobby.attention_signal(id).wait_until(() => computer_against(person) != id),
      () => alarms.check_without_reader(id),
      () => take_turns(id, person),
    )
  }
}

fn computer_against(person: PlayerId) -> PlayerId? {
  shared_state.read(Shared, state => state.computer_against(person))
}

// The computer thinks on another thread, so that it holds up nobody.
fn take_turns(id: PlayerId, person: PlayerId) {
  while lobby.timer_signal(id).wait_for_item(() => prompt_for(id)) is :ok(prompt) {
    prompted_at = Clock.monotonic()
    move = cores.compute(() => computer.choose_move(prompt.level, prompt.view)) else return
    early.wait_for_answers(person, prompted_at)
    if tasks.is_canceled() { return }
    shared_state.change(
      Shared,
      (state, tx) => state.play_for_computer(edit tx, id, move, Clock.monotonic()),
    )
  }
}

fn prompt_for(id: PlayerId) -> Prompt? {
  shared_state.read(Shared, state => state.prompt_for(id, Clock.monotonic()))
}
