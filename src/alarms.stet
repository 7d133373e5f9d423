// Decides when a player's timer is checked. An alarm is the time of their warning, or of the end of
// their turn or their wait.
//
// A turn mustn't run out while its move is waiting to be read. So the task that reads a player's
// lines makes the check, and `wake_reader` only wakes it. When no line can be read,
// `check_without_reader` makes the check instead.
import shared_state
import tasks
import server/listener
import ./lobby { PlayerId, Shared }

// There are no alarms during a shutdown, so time that runs out then decides nothing.
fn next_alarm(id: PlayerId) -> MonotonicTime? {
  alarm = try shared_state.read(Shared, state => state.next_alarm(id))
  if listener.is_draining() { none } else { alarm }
}

pub fn is_due(id: PlayerId, time: MonotonicTime) -> Bool {
  next_alarm(id) is some(alarm) and time >= alarm
}

// Warns the player, or ends their turn or their wait, if that was due by this time.
pub fn check(id: PlayerId, time: MonotonicTime) {
  if is_due(id, time) {
    shared_state.change(Shared, (state, tx) => state.check_timer(edit tx, id, time))
  }
}

// Wakes the player's reader once for each alarm, until this task is canceled.
pub fn wake_reader(id: PlayerId) {
  while wait_until_due(id) is some(alarm) {
    lobby.attention_signal(id).wake_all()
    _ = lobby.timer_signal(id).wait_until(() => next_alarm(id) != alarm)
  }
}

// Checks each alarm of a computer, or of someone whose connection is full, until this task is
// canceled.
pub fn check_without_reader(id: PlayerId) {
  while wait_until_due(id) is not none { check(id, Clock.monotonic()) }
}

// Follows the player's timer as it changes, and returns the first alarm that comes due. Returns
// none if this task is canceled.
fn wait_until_due(id: PlayerId) -> MonotonicTime? {
  while not tasks.is_canceled() {
    alarm = next_alarm(id)
    time_left = if alarm is some(time) { time - Clock.monotonic() } else { forever }
    if time_left <= 0s { return alarm }
    _ = lobby.timer_signal(id).wait_until(time_left, () => next_alarm(id) != alarm)
  }

  none
}
