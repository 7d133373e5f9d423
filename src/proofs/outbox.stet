// The terms in which the lobby's claims say what each player is told.
part of lobby

spec fn Lobby.seat_of(self, id: PlayerId) -> Seat? {
  if @players.get(id) is some(player) and player.place is :playing(seat) { seat } else { none }
}

spec fn Lobby.game_of(self, id: PlayerId) -> Game? { @games.get((try @seat_of(id)).game) }

spec fn Lobby.outbox_of(self, id: PlayerId) -> [u8] {
  if @players.get(id) is some(player) { player.outbox.bytes } else { [] }
}

// Whether this is the earlier lobby, with just this text added to that player's outbox.
spec fn Lobby.has_only_told(self, earlier: Lobby, id: PlayerId, text: [u8]) -> Bool {
  @has_only_answered(earlier, id) and @outbox_of(id) == earlier.outbox_of(id) + text
}

// The same, whatever the player has been told.
pub spec fn Lobby.has_only_answered(self, earlier: Lobby, id: PlayerId) -> Bool {
  @players.get(id)?.place == earlier.players.get(id)?.place
    and identical(@games, earlier.games)
    and @has_timers_of(earlier)
    and every other: PlayerId {
      other == id or identical(@players.get(other), earlier.players.get(other))
    }
}

pub spec fn Lobby.has_only_changed_computers(self, earlier: Lobby) -> Bool {
  identical(self, Lobby { ..earlier, computers: @computers })
}

spec fn Lobby.keeps_games_except(self, earlier: Lobby, changed: PlayerId?) -> Bool {
  every key: PlayerId {
    key == changed or identical(@games.get(key), earlier.games.get(key))
  }
}

// What one player has of the lobby. There's no game once it has ended.
spec data Side { game: Game?, outbox: List<u8> }

spec fn Lobby.side_of(self, id: PlayerId) -> Side {
  Side { game: @game_of(id), outbox: @outbox_of(id) }
}

// Whether this is the viewer's side after the move. It doesn't say what they're told at the end.
spec fn Side.follows(self, earlier: Side, viewer: Trade, mover: Trade, move: Move) -> Bool {
  opaque
  before = earlier.game else return true
  before.outcome_of(mover, move) returns _ and match before.outcome_of(mover, move) {
    :refused(_) if viewer != mover => identical(self, earlier)
    :refused(refusal) => identical(@game, earlier.game)
      and excuse_for(mover, refusal) returns _
      and @outbox == earlier.outbox + excuse_for(mover, refusal).bytes
    :played(after) if after.ending() is none => identical(@game, some(after))
      and news_for(viewer, mover, move, before, after) returns _
      and @outbox == earlier.outbox + news_for(viewer, mover, move, before, after).bytes
    :played(_) => @game is none
  }
}

fn excuse_for(mover: Trade, refusal: Refusal) -> Text { apology(report.refusal(mover, refusal)) }

// Whether these two players sit at the same game, with a trade each.
spec fn Lobby.are_rivals(self, one: PlayerId, other: PlayerId) -> Bool {
  @seat_of(one) is some(first)
    and @seat_of(other) is some(second)
    and first.game == second.game
    and first.trade != second.trade
    and first.rival == other
    and second.rival == one
}

spec fn Lobby.has_welcomed(
  self,
  earlier: Lobby,
  id: PlayerId,
  trade: Trade,
  rivals_level: Level?,
) -> Bool {
  @seat_of(id)?.trade == trade
    and @game_of(id) is some(duel)
    and @outbox_of(id)
      == earlier.outbox_of(id)
        + report.opening(duel.view(trade), earlier.turn_seconds, rivals_level).bytes
}

// Whether the mover and their rival have each been told of the move, and either keep their seats or
// both leave them.
pub spec fn Lobby.has_reported(self, earlier: Lobby, mover: PlayerId, move: Move) -> Bool {
  opaque
  own = earlier.seat_of(mover) else return true
  if not earlier.are_rivals(mover, own.rival) { return true }
  @side_of(mover).follows(earlier.side_of(mover), own.trade, own.trade, move)
    and @side_of(own.rival).follows(earlier.side_of(own.rival), own.trade.rival(), own.trade, move)
    and ((@seat_of(mover) is none and @seat_of(own.rival) is none)
      or (@seat_of(mover) == own and @seat_of(own.rival) == earlier.seat_of(own.rival)))
}
