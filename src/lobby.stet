// The state that all connections share: who is waiting, who is playing, and what each has yet to be
// told. A change runs on a draft, so a panic in one leaves the other games as they were.
import shared_state { SharedState, Table, Tx, Visitor }
import tasks
import ./deal
import ./game { Game, Move }
import ./report
import ./work { Trade }

const output_added = tasks.Notify.new()

pub shared port Shared = SharedState<Lobby>

pub data PlayerId { number: Int }

type Place = idle | waiting(room: Text) | playing(Seat)
data Seat { trade: Trade, game: PlayerId, rival: PlayerId }

// The outbox stays small without a limit: it's emptied before each of the player's own commands is
// read, and a rival can only move once between two of those.
data Player { place: Place = :idle, outbox: Text = "" }

pub type Lobby {
  fixed_seed: Int?,
  arrivals: Int = 0,
  players: Table<PlayerId, Player> = Table(),
  waiting: Table<Text, PlayerId> = Table(),  // by room, where "" is the room for strangers
  games: Table<PlayerId, Game> = Table(),    // by plumber
}

fn Lobby.visit_tables(edit self, edit visitor: Visitor) {
  @players.visit(edit visitor)
  @waiting.visit(edit visitor)
  @games.visit(edit visitor)
}

pub fn new(fixed_seed: Int?) -> SharedState<Lobby> {
  shared_state.new(Lobby { fixed_seed }, Lobby.visit_tables)
}

// Wakes a connection when there's something in its player's outbox.
pub fn output_signal(id: PlayerId) -> tasks.Notify { output_added.derive(id.number) }

pub fn Lobby.tell(edit self, edit tx: Tx, id: PlayerId, text: Str) {
  @players.at_to_edit(id).outbox.add(text)
  tx.wake_all(output_signal(id))
}

pub fn Lobby.refuse(edit self, edit tx: Tx, id: PlayerId, reason: Str) {
  @tell(edit tx, id, "Sorry, {reason}.\n")
}

pub fn Lobby.has_output(self, id: PlayerId) -> Bool { not @players.at(id).outbox.is_empty() }

pub fn Lobby.take_output(edit self, id: PlayerId) -> Text {
  replace(edit @players.at_to_edit(id).outbox, "")
}

pub fn Lobby.is_idle(self, id: PlayerId) -> Bool { @players.at(id).place is :idle }

pub fn Lobby.arrive(edit self) -> PlayerId {
  @arrivals += 1
  id = PlayerId { number: @arrivals }
  @players.put(id, Player {})
  id
}

pub fn Lobby.leave(edit self, edit tx: Tx, id: PlayerId) {
  match @players.at(id).place {
    :idle => {}
    :waiting(room) => @waiting.remove(room)
    :playing(_) => @play(edit tx, id, :resign)
  }

  @players.remove(id)
}

// A player who is already waiting moves to the new room.
pub fn Lobby.join(edit self, edit tx: Tx, id: PlayerId, room: Str) {
  match @players.at(id).place {
    :idle => {}
    :waiting(old_room) => @waiting.remove(old_room)
    :playing(_) => return @refuse(edit tx, id, "you're already in a game")
  }

  if @waiting.get(room) is some(host) {
    @start_game(edit tx, host, id)
    @waiting.remove(room)
  } else {
    @waiting.put(room, id)
    @players.at_to_edit(id).place = :waiting(room)
    @look(edit tx, id)
  }
}

fn Lobby.start_game(edit self, edit tx: Tx, plumber: PlayerId, electrician: PlayerId) {
  duel = Game(deal.from_seed(@fixed_seed else Random.below(Int.max_value())))
  for (id, seat) in both_seats(plumber, Seat {
    trade: :plumber,
    game: plumber,
    rival: electrician,
  }) {
    @players.at_to_edit(id).place = :playing(seat)
    @tell(edit tx, id, report.opening(duel.view(seat.trade)))
  }

  @games.put(plumber, duel)
}

fn both_seats(id: PlayerId, seat: Seat) -> [(PlayerId, Seat); 2] {
  [(id, seat), (seat.rival, Seat { ..seat, trade: seat.trade.rival(), rival: id })]
}

pub fn Lobby.look(edit self, edit tx: Tx, id: PlayerId) {
  text: Text = match @players.at(id).place {
    :idle => "Type \"join\" to start a game.\n"
    :waiting(_) => "Waiting for someone to join you.\n"
    :playing(seat) => report.screen(@games.at(seat.game).view(seat.trade))
  }

  @tell(edit tx, id, text)
}

pub fn Lobby.play(edit self, edit tx: Tx, mover: PlayerId, move: Move) {
  :playing(own) =
    @players.at(mover).place else return @refuse(edit tx, mover, "you aren't in a game")
  before = copy @games.at(own.game)
  after = before.after(own.trade, move) catch refusal {
    return @refuse(edit tx, mover, report.refusal(own.trade, refusal))
  }

  is_over = after.ending() is not none
  for (id, seat) in both_seats(mover, own) {
    news = report.after_move(own.trade, move, before.view(seat.trade), after.view(seat.trade))
    @tell(edit tx, id, news)
    if is_over {
      @players.at_to_edit(id).place = :idle
      @look(edit tx, id)
    }
  }

  if is_over { @games.remove(own.game) } else { @games.put(own.game, after) }
}
