// Plays whole games against a slow, plain model of the rules. The model adds a piece's steps to a
// list, and then looks over the whole list for anything that's forbidden.
import random
import ./deal
import ./game { Ending, Game, Move, TrackedJob, View }
import ./grid { Piece, Spot }
import ./helpers { random_piece, spot, useful_piece }
import ./job { Job, Status }
import ./work { Trade }

const stud_columns = [3, 7, 11, 15]

data Step { trade: Trade, from: Spot, to: Spot }

// Each step is listed in both directions.
data Model { allowances: [Size; 4], fixtures: Map<Spot, Trade>, steps: List<Step> = [] }

fn hub(trade: Trade) -> Spot {
  spot(if trade is :plumber { "J1" } else { "J7" })
}

fn Step.is_level(self) -> Bool { @from.row == @to.row }

fn Model.holes_in(self, column: Int) -> Int {
  Set.of(@steps.filter_map(step => if step.from.column == column { step.from } else { none })).size
}

// Each rule is about a single column.
fn Model.is_legal_in(self, column: Int) -> Bool {
  inside = @steps.filter(step => step.from.column == column)
  if stud_columns.find(column) is some(stud) {
    if @holes_in(column) > @allowances[stud] { return false }
    if inside.any(
      a => not a.is_level() or inside.any(b => a.from == b.from and a.trade != b.trade)
    ) {
      return false
    }
  }

  for a in inside {
    if @fixtures.get(a.from) is some(owner) and owner != a.trade { return false }
    if inside.count(b => a.from == b.from and a.to == b.to) > 1 { return false }
    is_joint = a.trade is :plumber
      and inside.any(b => b.trade is :plumber and b.from == a.from and b.is_level() != a.is_level())
    if is_joint and inside.any(b => b.trade is :electrician and b.from.row <= a.from.row) {
      return false
    }
  }

  true
}

fn Model.is_legal(self) -> Bool {
  for column in 0..19 {
    if not @is_legal_in(column) { return false }
  }

  true
}

fn Model.with_piece(self, trade: Trade, piece: Piece) -> Model? {
  ends = [piece.from, piece.to]
  if not ends.has(hub(trade))
      and not @steps.any(step => step.trade == trade and ends.has(step.from)) {
    return none
  }

  var next = self, from = piece.from
  while from != piece.to {
    to = Spot {
      column: from.column + (piece.to.column - from.column).sign(),
      row: from.row + (piece.to.row - from.row).sign(),
    }

    next.steps.extend([Step { trade, from, to }, Step { trade, from: to, to: from }])
    from = to
  }

  if next.is_legal() { next } else { none }
}

// Spreads out from the hub, and never downward for pipes.
fn Model.is_joined(self, trade: Trade, fixture: Spot) -> Bool {
  var joined = Set.of([hub(trade)]), is_growing = true
  while is_growing {
    is_growing = false
    for step in @steps {
      is_usable = step.trade == trade and (trade is :electrician or step.to.row >= step.from.row)
      if is_usable and joined.has(step.from) and joined.add(step.to) { is_growing = true }
    }
  }

  joined.has(fixture)
}

// Where an attempt has got to, which way it came, and how many holes each stud then has.
data Attempt { spot: Spot, is_level: Bool, holes: List<Int> }

// Tries to lay the rest of a path to the hub, and takes each step out again afterward.
fn Model.can_finish(edit self, trade: Trade, from: Spot, edit tried: Set<Attempt>) -> Bool {
  goal = hub(trade)
  if from == goal { return true }
  around = [(-1, 0), (1, 0), (0, -1), (0, 1)].filter_map(
    ((across, up)) => grid.spot_at(from.column + across, from.row + up)
  )
  for to in around.sorted_by(to => to.distance_to(goal)) {
    if trade is :plumber and to.row > from.row { continue }
    step = Step { trade, from, to }
    step_count = @steps.size
    if not @steps.has(step) { @steps.extend([step, Step { trade, from: to, to: from }]) }
    is_finished = @is_legal_in(from.column)
      and @is_legal_in(to.column)
      and tried.add(Attempt {
        spot: to,
        is_level: step.is_level(),
        holes: stud_columns.map(column => @holes_in(column)),
      })
      and @can_finish(trade, to, edit tried)
    @steps.truncate(step_count)
    if is_finished { return true }
  }

  false
}

fn Model.status_of(self, job: Job) -> Status {
  if @is_joined(job.trade, job.fixture) { return :done }
  var scratch = copy self, tried = Set<Attempt>()
  if scratch.can_finish(job.trade, job.fixture, edit tried) { :open } else { :lost }
}

// The model of a game keeps its whole history, and reads the result from that.
data Turn { trade: Trade, move: Move, statuses: List<Status> }
data History { jobs: List<Job>, turns: List<Turn> = [] }

fn History.record(edit self, trade: Trade, move: Move, model: Model) {
  statuses = List.filled_by(@jobs.size, i => {
    // The search for a lost job is slow, so it isn't repeated.
    was_lost = @turns.any(turn => turn.statuses[i] is :lost)
    if was_lost and not model.is_joined(@jobs[i].trade, @jobs[i].fixture) {
      Status.lost
    } else {
      model.status_of(@jobs[i])
    }
  })

  @turns.push(Turn { trade, move, statuses })
}

fn History.latest(self) -> Turn { @turns.last() else panic("nobody has moved") }

fn History.score_after(self, turn: Turn, trade: Trade) -> Int {
  var score = 0
  for i, each in @jobs {
    is_far = each.fixture.column < stud_columns[0] or each.fixture.column > stud_columns[3]
    if each.trade == trade and turn.statuses[i] is :done {
      score += if is_far { 3 } else { 2 }
    }
  }

  score
}

fn History.score(self, trade: Trade) -> Int { @score_after(@latest(), trade) }

fn History.ending(self) -> Ending? {
  last = @latest()
  if last.move is :resign { return :forfeited(:resigned(last.trade)) }
  if last.move is :time_out { return :forfeited(:timed_out(last.trade)) }
  if not last.statuses.has(:open) { return :no_open_jobs }
  if @turns.last_items(2).count(turn => turn.move is :pass) == 2 { return :both_passed }
  if @is_stalled() { :stalled } else { none }
}

// Whether the last twenty turns were ten passes, each answered with a piece that finished no job.
fn History.is_stalled(self) -> Bool {
  turns = @turns.last_items(20)
  turns.size == 20
    and turns.chunks(2).all(
      pair => pair[0].move is :pass
        and pair[1].move is :lay(_)
        and pair[0].statuses.count(each => each is :done)
          == pair[1].statuses.count(each => each is :done)
    )
}

// Whoever was first to have the best score, unless somebody resigned or ran out of time.
fn History.leader(self) -> Trade? {
  if @latest().move is :resign | :time_out {
    return Trade.all.first_where(trade => trade != @latest().trade)
  }

  best = max(@score(:plumber), @score(:electrician))
  if best == 0 { return none }
  first = try @turns.first_where(turn => Trade.all.any(trade => @score_after(turn, trade) == best))
  Trade.all.first_where(trade => @score_after(first, trade) == best)
}

fn expect_views_agree(history: History, duel: Game) {
  for viewer in Trade.all {
    view = duel.view(viewer)
    expect view.ending == history.ending() and view.leader == history.leader()
    expect Trade.all.all(trade => view.score(trade) == history.score(trade))
    expect view.turn != history.latest().trade

    var shown = List<TrackedJob>()
    for i, each in history.jobs {
      status = history.latest().statuses[i]
      if each.trade == viewer or status is :done or history.ending() is not none {
        shown.push(TrackedJob { job: each, status })
      }
    }

    expect view.jobs == shown
  }

  // A job that's done or lost stays that way.
  if history.turns.last_items(2) is [before, after] {
    for i, status in before.statuses { expect status is :open or after.statuses[i] == status }
  }
}

// A try shows what its piece went on to do, but keeps the turn, and the rival's secrets.
fn expect_try_agrees(history: History, duel: Game, tried: View) {
  Turn { trade, statuses, .. } = history.latest()
  expect tried.wall == duel.view(trade).wall and tried.turn == trade and tried.ending is none
  expect Trade.all.all(each => tried.score(each) == history.score(each))

  jobs =
    List.filled_by(statuses.size, i => TrackedJob { job: history.jobs[i], status: statuses[i] })
  expect tried.jobs == jobs.filter(each => each.job.trade == trade or each.status is :done)
}

// The chances that each move is a useful piece, a pass or a forfeit. The rest are random pieces.
// A tardy player forfeits by running out of time. In a one-sided game, one trade mostly passes.
table Style | useful: F64 | pass: F64 | forfeit: F64 {
  aimless   | 0.05        | 0.001     | 0.0
  eager     | 0.6         | 0.02      | 0.0
  restless  | 0.3         | 0.06      | 0.004
  tardy     | 0.6         | 0.02      | 0.02
  one_sided | 0.05        | 0.0       | 0.0
}

// Plays a game to its end, and compares it with the model after every move.
fn play_against_model(seed: Int, style: Style) -> History {
  dealt = deal.from_seed(seed)
  var duel = Game(dealt), rng = random.new(seed), history = History { jobs: dealt.jobs }
  var model = Model { allowances: dealt.wall.allowances, fixtures: dealt.wall.fixtures }
  for trade in Trade.all { model.fixtures[hub(trade)] = trade }

  while duel.ending() is none {
    var trade: Trade = if history.turns.size % 2 == 0 { :plumber } else { :electrician }
    useful = if rng.chance(style.useful) { useful_piece(duel.view(trade)) } else { none }
    var move: Move = :lay(useful else random_piece(edit rng))
    if rng.chance(style.pass) { move = :pass }
    if style is :one_sided and Int(trade) == seed % 2 and rng.chance(0.6) { move = :pass }
    if rng.chance(style.forfeit) {
      move = if style is :tardy { :time_out } else { :resign }
      if move is :resign and rng.chance(0.5) { trade = trade.rival() }
    }

    if move is :lay(piece) {
      model = model.with_piece(trade, piece) else {
        expect useful is none
        expect duel.view(trade).with_piece(piece) fails :blocked(_)
        expect duel.play(trade, move) fails :blocked(_)
        continue
      }
    }

    before = duel.view(trade)
    duel.play(trade, move)
    history.record(trade, move, model)
    expect_views_agree(history, duel)
    if move is :lay(piece) { expect_try_agrees(history, duel, before.with_piece(piece)) }
  }

  history
}

test "whole games agree with the model" { _ = play_against_model(each(0..40), each(Style.all)) }

test "the games against the model end in every way" {
  set_time_limit(120s)
  games = List.filled_by(
    80,
    seed => play_against_model(seed / 2, if seed % 2 == 0 { :eager } else { :restless }),
  )
  expect Set.of(games.map(history => history.ending())).size == 4  // Either trade may resign.

  played_out = games.filter(history => history.ending() is not some(:forfeited(:resigned(_))))
  results = played_out.map(
    history => (history.leader(), history.score(:plumber) == history.score(:electrician))
  )
  expect Set.of(results).size == 5  // a draw, and each trade's wins on points and on a tie

  tardy_endings = List.filled_by(10, seed => play_against_model(seed, :tardy).ending())
  expect Trade.all.all(trade => tardy_endings.has(:forfeited(:timed_out(trade))))

  stalled = List
    .filled_by(10, seed => play_against_model(seed, :one_sided))
    .filter(history => history.ending() == :stalled)
  expect Trade.all.all(trade => stalled.any(history => history.latest().trade == trade))
}
