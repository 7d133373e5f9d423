// The terms in which the lobby's claims say how long a player has.
part of lobby

pub spec fn Lobby.has_timers_of(self, earlier: Lobby) -> Bool { identical(@timers, earlier.timers) }

// Whether the player's time is up just one turn after `start`.
spec fn Lobby.has_whole_turn(self, id: PlayerId, start: MonotonicTime) -> Bool {
  @timers.get(id)?.deadline == start + Duration.from_seconds(@turn_seconds)
}

// This is none if the move would be refused.
spec fn Lobby.game_after(self, mover: PlayerId, move: Move) -> Game? {
  outcome = (try @game_of(mover)).outcome_of((try @seat_of(mover)).trade, move)
  if outcome is :played(duel) { duel } else { none }
}

pub spec fn Lobby.is_playing(self, id: PlayerId) -> Bool { @seat_of(id) is not none }

pub spec fn Lobby.accepts(self, mover: PlayerId, move: Move) -> Bool {
  @game_after(mover, move) is not none
}

spec fn Lobby.is_computers_turn(self, id: PlayerId, now: MonotonicTime) -> Bool {
  @computers.has(id) and @timers.get(id) is some(timer) and now < timer.deadline
}

pub spec fn Lobby.is_waiting_for_computer(self, id: PlayerId) -> Bool {
  @seat_of(id) is some(seat) and @computers.has(seat.rival) and @timers.has(seat.rival)
}
