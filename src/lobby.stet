// The state that all connections share: who is waiting, who is playing, and what each has yet to be
// told. A change runs on a draft, so a panic in one leaves the other games as they were.
import shared_state { SharedState, Table, Tx, Visitor }
import tasks
import ./computer { Level }
import ./deal { Deal }
import ./early { EarlyLines }
import ./game { Game, Move, Refusal, View }
import ./grid { Piece }
import ./report
import ./work { Trade }

part proofs/outbox, proofs/lobby, proofs/timers

const max_wait = 10m
const already_playing = "you're already in a game"
const not_playing = "you aren't in a game"
const one_minute_left = "One minute left.\n"
const output_added = tasks.Notify.new()
const timer_set = tasks.Notify.new()
const solo_started = tasks.Notify.new()

pub shared port Shared = SharedState<Lobby>

pub data PlayerId { number: Int }
pub type TurnSeconds = Int where 2 <= it <= 3600

type Place = idle | waiting(room: Text) | playing(Seat)
data Seat { trade: Trade, game: PlayerId, rival: PlayerId }

// The outbox stays small without a limit: it's emptied before each of the player's own commands is
// read, and between two of those a rival can only move once, and a timer only run out once.
data Player { place: Place = :idle, outbox: Text = "", is_dismissed: Bool = false }

// `warning` is when to tell the player that a minute is left, if that has yet to be done.
data Timer { deadline: MonotonicTime, warning: MonotonicTime? = none }

data Computer { level: Level, rivals_early_lines: EarlyLines = early.no_lines }

// All that a computer is given to choose a move by.
pub data Prompt { level: Level, view: View }

pub type Lobby {
  fixed_deal: Frozen<Deal>?,  // It's frozen so that a change doesn't copy it.
  turn_seconds: TurnSeconds,
  arrivals: Int = 0,
  players: Table<PlayerId, Player> = Table(),
  waiting: Table<Text, PlayerId> = Table(),        // by room, where "" is the room for strangers
  games: Table<PlayerId, Game> = Table(),          // by plumber
  timers: Table<PlayerId, Timer> = Table(),        // for each player who is waiting, or is to move
  computers: Table<PlayerId, Computer> = Table(),  // the players that aren't people
}

fn Lobby.visit_tables(edit self, edit visitor: Visitor) {
  @players.visit(edit visitor)
  @waiting.visit(edit visitor)
  @games.visit(edit visitor)
  @timers.visit(edit visitor)
  @computers.visit(edit visitor)
}

pub fn new(fixed_deal: Deal?, turn_seconds: TurnSeconds) -> SharedState<Lobby> {
  shared_state.new(
    Lobby { fixed_deal: fixed_deal.map(dealt => Frozen.of(dealt)), turn_seconds },
    Lobby.visit_tables,
  )
}

// Wakes the task that acts for a player when there's something in their outbox, or their alarm is
// due. A computer's task learns in this way that its game has ended.
pub fn attention_signal(id: PlayerId) -> tasks.Notify { output_added.derive(id.number) }

// Wakes the tasks that watch a player's timer when it's set. For a computer, that includes the one
// that takes its turns, since a new timer means that it's to move.
pub fn timer_signal(id: PlayerId) -> tasks.Notify { timer_set.derive(id.number) }

// Wakes the task that runs a player's computer rivals when they start a game against one.
pub fn solo_signal(id: PlayerId) -> tasks.Notify { solo_started.derive(id.number) }

pub fn Lobby.tell(edit self, edit tx: Tx, id: PlayerId, text: Str) {
  claim @has_only_told(old self, id, text)

  @players.at_to_edit(id).outbox.add(text)
  tx.wake_all(attention_signal(id))
}

pub fn Lobby.refuse(edit self, edit tx: Tx, id: PlayerId, reason: Str) {
  claim @has_only_told(old self, id, apology(reason))

  @tell(edit tx, id, apology(reason))
}

fn apology(reason: Str) -> Text { "Sorry, {reason}.\n" }

pub fn Lobby.has_output(self, id: PlayerId) -> Bool { not @players.at(id).outbox.is_empty() }

pub fn Lobby.take_output(edit self, id: PlayerId) -> Text {
  claim result.bytes == (old self).outbox_of(id) and @outbox_of(id).is_empty()

  replace(edit @players.at_to_edit(id).outbox, "")
}

pub fn Lobby.is_idle(self, id: PlayerId) -> Bool { @players.at(id).place is :idle }

fn Lobby.is_in_game(self, id: PlayerId) -> Bool { @players.at(id).place is :playing(_) }

// Whether the player has waited for too long, and has been told goodbye.
pub fn Lobby.is_dismissed(self, id: PlayerId) -> Bool { @players.at(id).is_dismissed }

pub fn Lobby.arrive(edit self) -> PlayerId {
  @arrivals += 1
  id = PlayerId { number: @arrivals }
  @players.put(id, Player {})
  id
}

pub fn Lobby.leave(edit self, edit tx: Tx, id: PlayerId, now: MonotonicTime) {
  if @is_in_game(id) { @play(edit tx, id, :resign, now) }
  @leave_room(id)
  @players.remove(id)
}

// Does nothing unless the player is waiting to be joined.
fn Lobby.leave_room(edit self, id: PlayerId) {
  :waiting(room) = @players.at(id).place else return
  @waiting.remove(room)
  @timers.remove(id)
  @players.at_to_edit(id).place = :idle
}

// A player who is already waiting moves to the new room.
pub fn Lobby.join(edit self, edit tx: Tx, id: PlayerId, room: Str, now: MonotonicTime) {
  claim if (old self).seat_of(id) is not none {
    @has_only_told(old self, id, apology(already_playing))
  }

  if @is_in_game(id) { return @refuse(edit tx, id, already_playing) }
  @leave_room(id)

  if @waiting.get(room) is some(host) {
    @leave_room(host)
    @start_game(edit tx, host, id, now)
  } else {
    @waiting.put(room, id)
    @players.at_to_edit(id).place = :waiting(room)
    @restart_wait(edit tx, id, now)
    @look(edit tx, id)
  }
}

// The computer is a player like any other, but lasts for just one game. Its id is never used again,
// so a move that it was still thinking of can't land in the next game.
pub fn Lobby.solo(
  edit self,
  edit tx: Tx,
  id: PlayerId,
  trade: Trade,
  level: Level,
  now: MonotonicTime,
) {
  claim if (old self).seat_of(id) is not none {
    @has_only_told(old self, id, apology(already_playing))
  }

  if @is_in_game(id) { return @refuse(edit tx, id, already_playing) }
  @leave_room(id)

  rival = @arrive()
  @computers.put(rival, Computer { level })
  match trade {
    :plumber => @start_game(edit tx, id, rival, now)
    :electrician => @start_game(edit tx, rival, id, now)
  }

  tx.wake_all(solo_signal(id))
}

pub fn Lobby.computer_against(self, id: PlayerId) -> PlayerId? {
  :playing(seat) = @players.at(id).place else return none
  if @computers.has(seat.rival) { seat.rival } else { none }
}

// Whether the player's rival is a computer, and it's that one's turn.
pub fn Lobby.is_computer_to_move(self, id: PlayerId) -> Bool {
  @computer_against(id) is some(rival) and @is_to_move(rival)
}

// In a game, only the player to move has a timer.
fn Lobby.is_to_move(self, id: PlayerId) -> Bool { @timers.has(id) }

// This is only stored here, and early.stet has its rules. No line is early against a person.
pub fn Lobby.early_lines(self, id: PlayerId) -> EarlyLines {
  rival = @computer_against(id) else return early.no_lines
  @computers.at(rival).rivals_early_lines
}

// Does nothing if the player's game against the computer has ended.
pub fn Lobby.set_early_lines(edit self, id: PlayerId, lines: EarlyLines) {
  claim @has_only_changed_computers(old self)

  rival = @computer_against(id) else return
  @computers.at_to_edit(rival).rivals_early_lines = lines
}

pub fn Lobby.refuse_out_of_turn(edit self, edit tx: Tx, id: PlayerId) {
  claim (old self).seat_of(id) is some(own)
    and @has_only_told(old self, id, excuse_for(own.trade, :not_your_turn))

  :playing(seat) = @players.at(id).place else panic("only a player in a game has turns")
  @refuse(edit tx, id, report.refusal(seat.trade, :not_your_turn))
}

// Returns none unless this is a computer that's to move, and has time left.
pub fn Lobby.prompt_for(self, id: PlayerId, now: MonotonicTime) -> Prompt? {
  claim (result is not none) == @is_computers_turn(id, now)

  // It's given what a person in its seat would be shown.
  claim if result is some(prompt) {
    @computers.get(id)?.level == prompt.level
      and @seat_of(id) is some(seat)
      and @game_of(id) is some(duel)
      and identical(prompt.view, duel.view(seat.trade))
  }

  level = (try @computers.get(id)).level
  if now >= (try @timers.get(id)).deadline { return none }
  :playing(seat) = @players.at(id).place else panic("a computer is always in a game")
  Prompt { level, view: @games.at(seat.game).view(seat.trade) }
}

// Does nothing if the computer's game or its time ran out while it was thinking.
pub fn Lobby.play_for_computer(
  edit self,
  edit tx: Tx,
  id: PlayerId,
  move: Move,
  now: MonotonicTime,
) {
  // A computer does nothing unless its own clock is running.
  claim (old self).is_computers_turn(id, now) or identical(self, old self)

  // A move stops that clock, so it can't make a second.
  claim if (old self).is_computers_turn(id, now)
      and (old self).seat_of(id)?.rival != id
      and (old self).accepts(id, move) {
    @timers.get(id) is none
  }

  // No other game is touched.
  claim @keeps_games_except(old self, (old self).seat_of(id)?.game)

  if @prompt_for(id, now) is none { return }
  _ = @take_output(id)  // Nobody reads its screens, which would pile up.
  @play(edit tx, id, move, now)
}

// Does nothing unless the player is waiting to be joined.
pub fn Lobby.restart_wait(edit self, edit tx: Tx, id: PlayerId, now: MonotonicTime) {
  claim if (old self).seat_of(id) is not none { identical(self, old self) }

  if @players.at(id).place is :waiting(_) {
    @set_timer(edit tx, id, Timer { deadline: now + max_wait })
  }
}

fn Lobby.start_game(
  edit self,
  edit tx: Tx,
  plumber: PlayerId,
  electrician: PlayerId,
  now: MonotonicTime,
) {
  // Each gets a trade of their own, and is shown only that trade's view.
  claim if plumber != electrician {
    @are_rivals(plumber, electrician)
      and @has_welcomed(old self, plumber, :plumber, (old @computers).get(electrician)?.level)
      and @has_welcomed(old self, electrician, :electrician, (old @computers).get(plumber)?.level)
  }

  // The plumber's turn starts now, and neither player's wait is timed any longer.
  claim if plumber != electrician {
    @has_whole_turn(plumber, now) and @timers.get(electrician) is none
  }

  duel = match @fixed_deal {
    some(dealt) => Game(dealt)
    none => Game(deal.from_seed(secret_seed()))
  }

  for (id, seat) in both_seats(plumber, Seat {
    trade: :plumber,
    game: plumber,
    rival: electrician,
  }) {
    @players.at_to_edit(id).place = :playing(seat)
    @tell(
      edit tx,
      id,
      report.opening(duel.view(seat.trade), @turn_seconds, @computers.get(seat.rival)?.level),
    )
  }

  @games.put(plumber, duel)
  @start_turn(edit tx, plumber, electrician, now)
}

// Starts this player's clock, and stops their rival's.
fn Lobby.start_turn(edit self, edit tx: Tx, id: PlayerId, rival: PlayerId, now: MonotonicTime) {
  claim @has_whole_turn(id, now) and (rival == id or @timers.get(rival) is none)
  claim identical(self, Lobby { ..old self, timers: @timers })
  claim every other: PlayerId {
    other == id or other == rival or @timers.get(other) == (old @timers).get(other)
  }

  @timers.remove(rival)
  deadline = now + @turn_seconds * 1s
  warning = if @turn_seconds > 60 { some(deadline - 1m) } else { none }
  @set_timer(edit tx, id, Timer { deadline, warning })
}

fn Lobby.set_timer(edit self, edit tx: Tx, id: PlayerId, timer: Timer) {
  @timers.put(id, timer)
  tx.wake_all(timer_signal(id))
}

// A player's first screen gives away about 40 bits of the seed. If there weren't many more, trying
// every seed would find the rival's jobs.
fn secret_seed() -> Int {
  claim Random.below returned result
  claim before Random.below(count) { count >= 1 << 60 }

  Random.below(Int.max_value())
}

fn both_seats(id: PlayerId, seat: Seat) -> [(PlayerId, Seat); 2] {
  [(id, seat), (seat.rival, Seat { ..seat, trade: seat.trade.rival(), rival: id })]
}

pub fn Lobby.look(edit self, edit tx: Tx, id: PlayerId) {
  claim (old self).surroundings(id) returns _
  claim @has_only_told(old self, id, (old self).surroundings(id))

  @tell(edit tx, id, @surroundings(id))
}

fn Lobby.surroundings(self, id: PlayerId) -> Text {
  match @players.at(id).place {
    :idle => "Type \"join\" to start a game.\n"
    :waiting(_) => "Waiting for someone to join you.\n"
    :playing(seat) => report.screen(@games.at(seat.game).view(seat.trade))
  }
}

pub fn Lobby.try_piece(edit self, edit tx: Tx, id: PlayerId, piece: Piece) {
  // A try changes nothing but its own player's outbox.
  claim (old self).answer_to_try(id, piece) returns _
  claim @has_only_told(old self, id, (old self).answer_to_try(id, piece))
  claim identical(self, Lobby { ..old self, players: @players })

  @tell(edit tx, id, @answer_to_try(id, piece))
}

fn Lobby.answer_to_try(self, id: PlayerId, piece: Piece) -> Text {
  :playing(seat) = @players.at(id).place else return apology(not_playing)
  before = @games.at(seat.game).view(seat.trade)
  after = before.with_piece(piece) catch refusal {
    return apology(report.refusal(seat.trade, refusal))
  }

  report.after_try(piece, before, after)
}

pub fn Lobby.play(edit self, edit tx: Tx, mover: PlayerId, move: Move, now: MonotonicTime) {
  // A refusal goes to the mover alone, and each player is told of a move from their own views.
  claim @has_reported(old self, mover, move)

  // Nobody else hears of it.
  claim every other: PlayerId {
    other == mover
      or other == (old self).seat_of(mover)?.rival
      or identical(@players.get(other), (old @players).get(other))
  }

  claim @keeps_games_except(old self, (old self).seat_of(mover)?.game)

  // Once a game is over, nothing of its computer is left.
  claim if (old self).seat_of(mover) is some(seat)
      and (old self).game_after(mover, move) is some(duel)
      and duel.ending() is not none {
    every id in [mover, seat.rival] {
      if (old @computers).has(id) { not @computers.has(id) and not @players.has(id) }
    }
  }

  // Only a move that's accepted stops the mover's clock. If the game goes on, the rival's starts.
  claim if (old self).seat_of(mover) is some(seat)
      and (old self).game_after(mover, move) is some(duel) {
    (mover == seat.rival or @timers.get(mover) is none)
      and if duel.ending() is none {
        @has_whole_turn(seat.rival, now)
      } else {
        @timers.get(seat.rival) is none
      }
  } else {
    @has_timers_of(old self)
  }

  :playing(own) = @players.at(mover).place else return @refuse(edit tx, mover, not_playing)
  before = copy @games.at(own.game)
  after = match before.outcome_of(own.trade, move) {
    :played(duel) => duel
    :refused(refusal) => return @refuse(edit tx, mover, report.refusal(own.trade, refusal))
  }

  for (id, seat) in both_seats(mover, own) {
    @tell(edit tx, id, news_for(seat.trade, own.trade, move, before, after))
  }

  if after.ending() is none {
    @games.put(own.game, after)
    @start_turn(edit tx, own.rival, mover, now)
  } else {
    @games.remove(own.game)
    @unseat(edit tx, mover)
    @unseat(edit tx, own.rival)
  }
}

// After a game, a person is invited to start another, and a computer is forgotten.
fn Lobby.unseat(edit self, edit tx: Tx, id: PlayerId) {
  @timers.remove(id)
  if @computers.has(id) {
    @computers.remove(id)
    @players.remove(id)
  } else {
    @players.at_to_edit(id).place = :idle
    @look(edit tx, id)
  }
}

fn news_for(viewer: Trade, mover: Trade, move: Move, before: Game, after: Game) -> Text {
  report.after_move(mover, move, before.view(viewer), after.view(viewer))
}

// When check_timer will next have something to do.
pub fn Lobby.next_alarm(self, id: PlayerId) -> MonotonicTime? {
  timer = try @timers.get(id)
  timer.warning else timer.deadline
}

// Only this ends a turn on time, so a move at the last moment counts if it gets in first.
pub fn Lobby.check_timer(edit self, edit tx: Tx, id: PlayerId, now: MonotonicTime) {
  spec is_due = (old @timers).get(id) is some(running) and now >= running.deadline

  // Until the deadline, no game or wait ends and no deadline moves, and only this player is warned.
  claim is_due or identical(@games, old @games)
  claim is_due or every each: PlayerId {
    @players.get(each)?.place == (old @players).get(each)?.place
      and @timers.get(each)?.deadline == (old @timers).get(each)?.deadline
      and (each == id or @outbox_of(each) == (old self).outbox_of(each))
  }

  // From then on, a player in a game has run out of time.
  claim if is_due { @has_reported(old self, id, :time_out) }

  timer = @timers.get(id) else return
  if now >= timer.deadline {
    match @players.at(id).place {
      :idle => panic("an idle player has no timer")
      :waiting(_) => @dismiss(edit tx, id)
      :playing(_) => @play(edit tx, id, :time_out, now)
    }
  } else if timer.warning is some(due) and now >= due {
    @set_timer(edit tx, id, Timer { deadline: timer.deadline })
    @tell(edit tx, id, one_minute_left)
  }
}

// The room is emptied at once, so that nobody is paired with a connection that's about to end.
fn Lobby.dismiss(edit self, edit tx: Tx, id: PlayerId) {
  @leave_room(id)
  @players.at_to_edit(id).is_dismissed = true
  @tell(edit tx, id, "Nobody has joined you. Goodbye.\n")
}
