// The proofs about what a player is told suppose that rivals sit at the same game, and that nobody
// else disturbs it. This compares the seating with a plain list, as players come and go and time
// passes.
type Who = Int where 0 <= it < 5
type Action = join | join_attic | pass | resign | reconnect | check_timer

const turn_seconds = 300
const step_length = 100s

data Pair { plumber: PlayerId, electrician: PlayerId, turn_start: MonotonicTime, passes: Int = 0 }
data Waiter { id: PlayerId, room: Text, since: MonotonicTime }
data Seating { waiting: List<Waiter> = [], pairs: List<Pair> = [] }

fn Pair.has(self, id: PlayerId) -> Bool { id == @plumber or id == @electrician }

fn Pair.mover(self) -> PlayerId {
  if @passes == 0 { @plumber } else { @electrician }
}

fn Seating.join(edit self, id: PlayerId, room: Str, now: MonotonicTime) {
  if @pairs.any(pair => pair.has(id)) { return }
  @waiting.retain(each => each.id != id)
  if @waiting.find_where(each => each.room == room) is some(at) {
    @pairs.push(Pair { plumber: @waiting.remove(at).id, electrician: id, turn_start: now })
  } else {
    @waiting.push(Waiter { id, room, since: now })
  }
}

fn Seating.pass(edit self, id: PlayerId, now: MonotonicTime) {
  for edit pair in @pairs {
    if id == pair.mover() {
      pair.passes += 1
      pair.turn_start = now
    }
  }

  @pairs.retain(pair => pair.passes < 2)
}

fn Seating.place_of(self, id: PlayerId) -> Place {
  if @waiting.first_where(each => each.id == id) is some(each) { return :waiting(each.room) }
  Pair { plumber, electrician, .. } = @pairs.first_where(pair => pair.has(id)) else return :idle
  :playing(
    if id == plumber {
      Seat { trade: :plumber, game: plumber, rival: electrician }
    } else {
      Seat { trade: :electrician, game: plumber, rival: plumber }
    }
  )
}

test "players are seated as a plain list says, and only hear from their rivals" (
  steps: List<(Who, Action)>,
) {
  var lobby = Lobby { fixed_deal: none, turn_seconds }, tx = Tx.for_test(), seating = Seating {}
  var ids = List.filled_by(5, _ => lobby.arrive()), now = Clock.monotonic()
  for (who, action) in steps {
    now += step_length
    id = ids[who]
    earlier_pairs = copy seating.pairs
    match action {
      :join | :join_attic => {
        room = if action is :join { "" } else { "attic" }
        lobby.join(edit tx, id, room, now)
        seating.join(id, room, now)
      }
      :pass => {
        lobby.play(edit tx, id, :pass, now)
        seating.pass(id, now)
      }
      :resign => {
        lobby.play(edit tx, id, :resign, now)
        seating.pairs.retain(pair => not pair.has(id))
      }
      :reconnect => {
        lobby.leave(edit tx, id, now)
        ids[who] = lobby.arrive()
        seating.pairs.retain(pair => not pair.has(id))
        seating.waiting.retain(each => each.id != id)
      }
      :check_timer => {
        lobby.check_timer(edit tx, id, now)
        seating.pairs.retain(
          pair => pair.mover() != id or now - pair.turn_start < turn_seconds * 1s
        )
        overdue = seating.waiting.find_where(each => each.id == id and now - each.since >= 10m)
        expect lobby.is_dismissed(id) == (overdue is not none)
        if overdue is some(at) {
          _ = seating.waiting.remove(at)
          lobby.leave(edit tx, id, now)
          ids[who] = lobby.arrive()
        }
      }
    }

    for each in ids {
      expect lobby.players.at(each).place == seating.place_of(each)
      is_rival = (earlier_pairs + seating.pairs).any(pair => pair.has(id) and pair.has(each))
      expect lobby.take_output(each).is_empty() or each == id or is_rival
    }

    for pair in seating.pairs {
      expect (lobby.games.at(pair.plumber).view(:plumber).turn is :plumber) == (pair.passes == 0)
      expect lobby.timers.at(pair.mover()).deadline == pair.turn_start + turn_seconds * 1s
    }

    // Nothing is kept for a game that has ended, or for a player who has gone.
    expect lobby.games.size() == seating.pairs.size and lobby.players.size() == ids.size
    expect lobby.waiting.size() == seating.waiting.size
    expect lobby.timers.size() == seating.pairs.size + seating.waiting.size
  }
}
