// The proofs about what a player is told suppose that rivals sit at the same game, and that nobody
// else disturbs it. This compares the seating with a plain list, as players come and go and time
// passes.
import ./helpers

type Who = Int where 0 <= it < 5

type Action =
  | join
  | join_attic
  | try_piece
  | pass
  | resign
  | reconnect
  | check_timer
  | solo(Trade)
  | computers_pass
  | check_computers_timers

const turn_seconds = 300
const step_length = 100s

data Pair { plumber: PlayerId, electrician: PlayerId, turn_start: MonotonicTime, passes: Int = 0 }
data Waiter { id: PlayerId, room: Text, since: MonotonicTime }
data Seating { waiting: List<Waiter> = [], pairs: List<Pair> = [] }

fn Pair.has(self, id: PlayerId) -> Bool { id == @plumber or id == @electrician }

fn Pair.mover(self) -> PlayerId {
  if @passes == 0 { @plumber } else { @electrician }
}

fn Pair.is_overdue(self, id: PlayerId, now: MonotonicTime) -> Bool {
  @mover() == id and now - @turn_start >= turn_seconds * 1s
}

fn Seating.join(edit self, id: PlayerId, room: Str, now: MonotonicTime) {
  if @pairs.any(pair => pair.has(id)) { return }
  @waiting.retain(each => each.id != id)
  if @waiting.find_where(each => each.room == room) is some(at) {
    @pairs.push(Pair { plumber: @waiting.remove(at).id, electrician: id, turn_start: now })
  } else {
    @waiting.push(Waiter { id, room, since: now })
  }
}

fn Seating.solo(edit self, id: PlayerId, trade: Trade, rival: PlayerId, now: MonotonicTime) {
  @waiting.retain(each => each.id != id)
  (plumber, electrician) = if trade is :plumber { (id, rival) } else { (rival, id) }
  @pairs.push(Pair { plumber, electrician, turn_start: now })
}

fn Seating.pass(edit self, id: PlayerId, now: MonotonicTime) {
  for edit pair in @pairs {
    if id == pair.mover() {
      pair.passes += 1
      pair.turn_start = now
    }
  }

  @pairs.retain(pair => pair.passes < 2)
}

fn Seating.place_of(self, id: PlayerId) -> Place {
  if @waiting.first_where(each => each.id == id) is some(each) { return :waiting(each.room) }
  Pair { plumber, electrician, .. } = @pairs.first_where(pair => pair.has(id)) else return :idle
  :playing(
    if id == plumber {
      Seat { trade: :plumber, game: plumber, rival: electrician }
    } else {
      Seat { trade: :electrician, game: plumber, rival: plumber }
    }
  )
}

test "players are seated as a plain list says, and only hear from their rivals" (
  steps: List<(Who, Action)>,
) {
  var lobby = Lobby { fixed_deal: none, turn_seconds }, tx = Tx.for_test(), seating = Seating {}
  var ids = List.filled_by(5, _ => lobby.arrive()), now = Clock.monotonic()

  // The computers that each has ever played, which go on acting after their games are over.
  var computers = List.filled(5, List<PlayerId>())
  for (who, action) in steps {
    now += step_length
    id = ids[who]
    earlier_pairs = copy seating.pairs
    match action {
      :join | :join_attic => {
        room = if action is :join { "" } else { "attic" }
        lobby.join(edit tx, id, room, now)
        seating.join(id, room, now)
      }
      :try_piece => for ends in ["J1-J2", "J7-J6"] {
        lobby.try_piece(edit tx, id, helpers.piece(ends))
      }
      :pass => {
        lobby.play(edit tx, id, :pass, now)
        seating.pass(id, now)
      }
      :resign => {
        lobby.play(edit tx, id, :resign, now)
        seating.pairs.retain(pair => not pair.has(id))
      }
      :reconnect => {
        lobby.leave(edit tx, id, now)
        ids[who] = lobby.arrive()
        seating.pairs.retain(pair => not pair.has(id))
        seating.waiting.retain(each => each.id != id)
      }
      :solo(trade) => {
        lobby.solo(edit tx, id, trade, :master, now)
        if seating.place_of(id) is not :playing(_) {
          rival = lobby.computer_against(id) else panic("no game started")
          expect not ids.has(rival) and not computers.flatten().has(rival)
          computers[who].push(rival)
          seating.solo(id, trade, rival, now)
        }
      }
      :computers_pass => for each in computers[who] {
        lobby.play_for_computer(edit tx, each, :pass, now)
        if not seating.pairs.any(pair => pair.is_overdue(each, now)) { seating.pass(each, now) }
      }
      :check_computers_timers => for each in computers[who] {
        lobby.check_timer(edit tx, each, now)
        seating.pairs.retain(pair => not pair.is_overdue(each, now))
      }
      :check_timer => {
        lobby.check_timer(edit tx, id, now)
        seating.pairs.retain(pair => not pair.is_overdue(id, now))
        overdue = seating.waiting.find_where(each => each.id == id and now - each.since >= 10m)
        expect lobby.is_dismissed(id) == (overdue is not none)
        if overdue is some(at) {
          _ = seating.waiting.remove(at)
          lobby.leave(edit tx, id, now)
          ids[who] = lobby.arrive()
        }
      }
    }

    for each in ids {
      expect lobby.players.at(each).place == seating.place_of(each)
      is_rival = (earlier_pairs + seating.pairs).any(pair => pair.has(id) and pair.has(each))
      expect lobby.take_output(each).is_empty() or each == id or is_rival
    }

    for pair in seating.pairs {
      expect (lobby.games.at(pair.plumber).view(:plumber).turn is :plumber) == (pair.passes == 0)
      expect lobby.timers.at(pair.mover()).deadline == pair.turn_start + turn_seconds * 1s
    }

    // Nothing is kept for a game that has ended, or for a player who has gone.
    solo_count = computers.flatten().count(each => seating.place_of(each) is :playing(_))
    expect lobby.games.size() == seating.pairs.size
    expect lobby.players.size() == ids.size + solo_count and lobby.computers.size() == solo_count
    expect lobby.waiting.size() == seating.waiting.size
    expect lobby.timers.size() == seating.pairs.size + seating.waiting.size
  }
}

test "a computer that's left no time loses, even if its move comes before its clock is checked" {
  var lobby = Lobby { fixed_deal: none, turn_seconds }, tx = Tx.for_test()
  id = lobby.arrive()
  start = Clock.monotonic()
  lobby.solo(edit tx, id, :electrician, :master, start)
  rival = lobby.computer_against(id) else panic("no game started")
  expect lobby.take_output(id)
    .contains("\nYour rival is the computer, playing as a master.\nYou have 300")

  lateness = each(-1..=1) * 1ms
  now = start + turn_seconds * 1s + lateness
  lobby.play_for_computer(edit tx, rival, :pass, now)
  lobby.check_timer(edit tx, rival, now)
  heard = lobby.take_output(id)
  expect heard.contains("The plumber passed.") == (lateness < 0s)
  expect heard.contains("the plumber ran out of time.\nYou win.") == (lateness >= 0s)

  // Its old screens are gone.
  if lateness < 0s { expect lobby.take_output(rival).count("Score:") == 1 }
}
