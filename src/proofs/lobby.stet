// Why nothing that's put in a player's outbox gives away the rival's unfinished jobs. It compares
// two lobbies in which that player's games are twins, as secrecy.stet defines them.
part of lobby

spec fn Side.may_be_twin_of(self, other: Side, viewer: Trade) -> Bool {
  opaque
  @game is some(a) and other.game is some(b) and a.may_be_twin_of(b, viewer)
}

spec fn Side.is_twin_of(self, other: Side, viewer: Trade) -> Bool {
  @game is some(a) and other.game is some(b) and a.is_twin_of(b, viewer) and @outbox == other.outbox
}

// Whether the viewer is still playing in both lobbies, and the rival has finished the same jobs.
pub spec fn Lobby.may_be_twin_of(self, other: Lobby, viewer: PlayerId) -> Bool {
  @seat_of(viewer) is some(seat)
    and other.seat_of(viewer) is not none
    and @side_of(viewer).may_be_twin_of(other.side_of(viewer), seat.trade)
}

// Whether the viewer's games are twins, and the viewer has been told just the same in both.
pub spec fn Lobby.is_twin_of(self, other: Lobby, viewer: PlayerId, rival: PlayerId) -> Bool {
  @are_rivals(viewer, rival)
    and other.are_rivals(viewer, rival)
    and @seat_of(viewer) is some(seat)
    and other.seat_of(viewer) == seat
    and @side_of(viewer).is_twin_of(other.side_of(viewer), seat.trade)
}

pub proof fn twins_get_the_same_screen(a: Lobby, b: Lobby, viewer: PlayerId, rival: PlayerId) {
  require a.is_twin_of(b, viewer, rival)
  claim if a.surroundings(viewer) returns first {
    if b.surroundings(viewer) returns second { first == second }
  }

  if a.seat_of(viewer) is some(seat)
      and a.game_of(viewer) is some(first)
      and b.game_of(viewer) is some(second) {
    game.twins_look_the_same(first, second, seat.trade)
  }
}

pub proof fn twins_answer_a_try_alike(
  a: Lobby,
  b: Lobby,
  viewer: PlayerId,
  rival: PlayerId,
  piece: Piece,
) {
  require a.is_twin_of(b, viewer, rival)
  claim if a.answer_to_try(viewer, piece) returns first {
    if b.answer_to_try(viewer, piece) returns second { first == second }
  }

  if a.seat_of(viewer) is some(seat)
      and a.game_of(viewer) is some(first)
      and b.game_of(viewer) is some(second) {
    game.twins_look_the_same(first, second, seat.trade)
  }
}

// A computer makes the same move, whichever of its rival's unfinished fixtures are jobs.
pub proof fn computer_never_peeks(
  a: Lobby,
  b: Lobby,
  id: PlayerId,
  rival: PlayerId,
  now: MonotonicTime,
  later: MonotonicTime,
) {
  require a.is_twin_of(b, id, rival), a.computers.get(id)?.level == b.computers.get(id)?.level
  claim if a.prompt_for(id, now) returns some(first)
      and b.prompt_for(id, later) returns some(second) {
    computer.choose_move(first.level, first.view) == computer.choose_move(second.level, second.view)
  }

  if a.seat_of(id) is some(seat)
      and a.game_of(id) is some(first)
      and b.game_of(id) is some(second) {
    game.twins_look_the_same(first, second, seat.trade)
  }
}

pub proof fn move_keeps_twins(
  a: Lobby,
  b: Lobby,
  later_a: Lobby,
  later_b: Lobby,
  viewer: PlayerId,
  rival: PlayerId,
  mover: PlayerId,
  move: Move,
) {
  require a.is_twin_of(b, viewer, rival), mover == viewer or mover == rival
  require later_a.has_reported(a, mover, move), later_b.has_reported(b, mover, move)
  require later_a.may_be_twin_of(later_b, viewer)
  claim later_a.is_twin_of(later_b, viewer, rival)

  if a.seat_of(viewer) is some(seat) and a.seat_of(mover) is some(own) {
    prove b.seat_of(mover) == own
    prove later_a.seat_of(viewer) == seat and later_b.seat_of(viewer) == seat
    sides_stay_twins(
      a.side_of(viewer),
      b.side_of(viewer),
      later_a.side_of(viewer),
      later_b.side_of(viewer),
      seat.trade,
      own.trade,
      move,
    )
  }
}

proof fn sides_stay_twins(
  a: Side,
  b: Side,
  later_a: Side,
  later_b: Side,
  viewer: Trade,
  mover: Trade,
  move: Move,
) {
  require a.is_twin_of(b, viewer), later_a.may_be_twin_of(later_b, viewer)
  require later_a.follows(a, viewer, mover, move), later_b.follows(b, viewer, mover, move)
  claim later_a.is_twin_of(later_b, viewer)

  if a.game is some(first) and b.game is some(second) {
    game.twins_look_the_same(first, second, viewer)
    game.twins_stay_twins(first, second, viewer, mover, move)
    if first.outcome_of(mover, move) is :played(x)
        and second.outcome_of(mover, move) is :played(y) {
      game.twins_look_the_same(x, y, viewer)
    }
  }
}
