// One duel: whose turn it is, how the jobs stand, and who wins. The jobs are private to this
// module, and only leave it in a player's View.
import ./deal { Deal }
import ./grid { Piece, Spot }
import ./job { Job, Status }
import ./path
import ./route
import ./wall { Obstacle, Wall }
import ./work { Trade }

part proofs/game, proofs/secrecy

const max_free_turns = 10

// Nobody can type :time_out. The server plays it for a player whose time is up.
pub type Move = lay(Piece) | pass | resign | time_out
pub type Refusal = game_over | not_your_turn | blocked(Obstacle)
pub type Ending = no_open_jobs | both_passed | stalled | forfeited(Forfeit)
pub type Forfeit = resigned(Trade) | timed_out(Trade)  // That trade loses, whatever the score.

pub data TrackedJob { job: Job, status: Status }

pub type Game {
  wall: Wall,
  jobs: List<TrackedJob>,
  turn: Trade = :plumber,
  passes_in_a_row: Size = 0,
  free_turns: Size = 0,  // how many pieces in a row have answered a pass, and finished no job
  last_to_score: Trade? = none,
  forfeit: Forfeit? = none,
}
  // A job is done exactly when it's joined up, and lost exactly when this wall has no route for it.
  claim every tracked in @jobs { tracked.is_true_of(@wall) }
  // A score counts every job that's joined up, and nothing else.
  claim every trade: Trade {
    score(@jobs, trade) == @jobs.sum(each => points_earned(each.job, trade, @wall))
  }

spec fn TrackedJob.is_true_of(self, wall: Wall) -> Bool {
  (@status is :done) == path.is_joined(wall.work, @job.trade, @job.fixture)
    and (@status is :lost) == not route.has_route(wall, @job.trade, @job.fixture)
}

spec fn points_earned(job: Job, trade: Trade, wall: Wall) -> Int {
  if job.trade == trade and path.is_joined(wall.work, trade, job.fixture) {
    job.points()
  } else {
    0
  }
}

fn track(jobs: [Job], wall: Wall) -> List<TrackedJob> {
  claim result.size == jobs.size
  claim every i, tracked in result { tracked.job == jobs[i] and tracked.is_true_of(wall) }

  var all = List<TrackedJob>()
  for each in jobs {
    all.push(TrackedJob { job: each, status: each.status_on(wall) })
  }

  all
}

pub fn Game.new(dealt: Deal) -> Game {
  claim identical(result.wall, dealt.wall) and result.jobs.map(each => each.job) == dealt.jobs
  claim result.turn is :plumber and result.passes_in_a_row == 0 and result.free_turns == 0
  claim result.forfeit is none
  claim if result.earned(:plumber) == result.earned(:electrician) { result.leader() is none }

  Game { wall: dealt.wall, jobs: track(dealt.jobs, dealt.wall) }
}

fn score(jobs: [TrackedJob], trade: Trade) -> Int {
  jobs.sum(each => if each.job.trade == trade and each.status is :done {
    each.job.points()
  } else {
    0
  })
}

spec fn Game.earned(self, trade: Trade) -> Int { score(@jobs, trade) }

spec fn Game.has_job_to_finish(self) -> Bool {
  any each in @jobs {
    route.has_route(@wall, each.job.trade, each.job.fixture)
      and not path.is_joined(@wall.work, each.job.trade, each.job.fixture)
  }
}

// Who has lost, whatever the score.
spec fn Game.forfeiter(self) -> Trade? {
  match try @forfeit {
    :resigned(trade) | :timed_out(trade) => trade
  }
}

pub fn Game.ending(self) -> Ending? {
  claim (result is none)
    == (@forfeiter() is none and @has_job_to_finish() and @passes_in_a_row < 2 and @free_turns < 10)

  // The reason that's given is true.
  claim every forfeit: Forfeit { (result == :forfeited(forfeit)) == (@forfeit == forfeit) }
  claim if result == :no_open_jobs { not @has_job_to_finish() }
  claim if result == :both_passed { @passes_in_a_row >= 2 }
  claim if result == :stalled { @free_turns >= 10 and @has_job_to_finish() }

  if @forfeit is some(forfeit) { return :forfeited(forfeit) }
  if @jobs.all(each => each.status is not :open) { return :no_open_jobs }
  if @passes_in_a_row >= 2 { return :both_passed }
  if @free_turns >= max_free_turns { :stalled } else { none }
}

// Who would win if the game ended now. A tie goes to whoever reached that score first, so there's
// only a draw if nobody has scored.
fn Game.leader(self) -> Trade? {
  claim every trade: Trade {
    if @forfeiter() == trade.rival()
        or (@forfeiter() is none and @earned(trade) > @earned(trade.rival())) {
      result == trade
    }
  }

  if @forfeit is some(:resigned(trade) | :timed_out(trade)) { return trade.rival() }
  lead = score(@jobs, :plumber) - score(@jobs, :electrician)
  if lead > 0 { :plumber } else if lead < 0 { :electrician } else { @last_to_score?.rival() }
}

pub fn Game.play(edit self, trade: Trade, move: Move) fails Refusal {
  // A move that's refused changes nothing.
  claim if fails { identical(self, old self) }

  // A move is refused for these reasons, and no other.
  claim if (old self).ending() is not none {
    fails :game_over
  } else if move is not :resign and old @turn != trade {
    fails :not_your_turn
  } else if move is :lay(piece) and not (old @wall).allows(trade, piece) {
    fails :blocked(_)
  } else {
    succeeds
  }

  // A piece goes where it was asked for, as the mover's work. No other move touches the wall.
  claim if succeeds and move is :lay(piece) {
    @wall.adds_only(old @wall, trade, piece)
  } else {
    identical(@wall, old @wall) and @jobs == old @jobs
  }

  // The players alternate, though either may resign at any time.
  claim if succeeds and move is not :resign { old @turn == trade and @turn != trade }

  // Only a pass counts toward two in a row, and only a player's own move resigns for them. Only the
  // player to move can lose on time, and no other move makes them.
  claim if succeeds {
    match move {
      :lay(_) => @passes_in_a_row == 0 and @forfeit is none
      :pass => @passes_in_a_row == old @passes_in_a_row + 1 and @forfeit is none
      :resign => @forfeit == :resigned(trade)
      :time_out => @forfeit == :timed_out(old @turn)
    }
  }

  // A piece that answers a pass and scores nothing is a free turn. Any other starts the count
  // again.
  claim if succeeds and move is :lay(_) {
    if old @passes_in_a_row > 0 and @earned(trade) == (old self).earned(trade) {
      @free_turns == old @free_turns + 1
    } else {
      @free_turns == 0
    }
  } else {
    @free_turns == old @free_turns
  }

  // A move never lowers the mover's score, and never changes the rival's.
  claim @earned(trade) >= (old self).earned(trade)
  claim @earned(trade.rival()) == (old self).earned(trade.rival())

  // Drawing level doesn't take the lead, so a tie goes to whoever got there first.
  claim if move is :lay(_) | :pass and @earned(trade) == @earned(trade.rival()) {
    @leader() == (old self).leader()
  }

  // Nothing is ever taken out of the wall, and the jobs stay those that were dealt.
  claim @wall.extends(old @wall)
  claim @jobs.size == (old @jobs).size and every i, each in @jobs { each.job == (old @jobs)[i].job }

  if @ending() is not none { fail Refusal.game_over }
  if move is not :resign and trade != @turn { fail Refusal.not_your_turn }
  match move {
    :lay(piece) => {
      wall = @wall.with_piece(trade, piece) catch obstacle { fail Refusal.blocked(obstacle) }
      jobs = track(@jobs.map(each => each.job), wall)
      proof only_the_mover_scores(@jobs, jobs, @wall, wall, trade, piece)
      has_scored = score(jobs, trade) > score(@jobs, trade)
      if has_scored { @last_to_score = trade }
      @free_turns = if @passes_in_a_row > 0 and not has_scored { @free_turns + 1 } else { 0 }
      @wall = wall
      @jobs = jobs
      @passes_in_a_row = 0
    }
    :pass => @passes_in_a_row += 1
    :resign => @forfeit = :resigned(trade)
    :time_out => @forfeit = :timed_out(trade)
  }

  @turn = trade.rival()
}

pub type Outcome = played(Game) | refused(Refusal)

// What the move would lead to, as one value that a claim can compare.
pub fn Game.outcome_of(self, trade: Trade, move: Move) -> Outcome {
  var next = self
  next.play(trade, move) catch refusal { return :refused(refusal) }
  :played(next)
}

// All that one player may know.
pub data View {
  viewer: Trade,
  wall: Wall,
  jobs: List<TrackedJob>,
  turn: Trade,
  is_after_pass: Bool,
  ending: Ending?,
  leader: Trade?,
}

pub fn View.score(self, trade: Trade) -> Int { score(@jobs, trade) }

pub fn View.open_jobs(self) -> List<Job> {
  @jobs.filter(each => each.job.trade == @viewer and each.status is :open).map(each => each.job)
}

// The view with the viewer's piece tried in it. Only the wall and the jobs' statuses change, so the
// game never looks over: whether a piece would end it depends on the rival's secret jobs.
pub fn View.with_piece(self, piece: Piece) -> View fails Refusal {
  claim if succeeds {
    result.ending is none and result.viewer == @viewer and result.turn == @viewer
  }

  if @ending is not none { fail Refusal.game_over }
  if @turn != @viewer { fail Refusal.not_your_turn }
  wall = @wall.with_piece(@viewer, piece) catch obstacle { fail Refusal.blocked(obstacle) }
  View { ..self, jobs: track(@jobs.map(each => each.job), wall), wall }
}

pub fn Game.view(self, viewer: Trade) -> View {
  // Until the game ends, the only jobs of the rival's that show are finished ones.
  claim @ending() is not none
    or every shown in result.jobs { shown.job.trade == viewer or shown.status is :done }
  claim every each in @jobs {
    if each.job.trade == viewer or each.status is :done or @ending() is not none {
      result.jobs.has(each)
    }
  }

  // What a player is told about a job is true of the wall that they see.
  claim identical(result.wall, @wall) and every shown in result.jobs { shown.is_true_of(@wall) }

  // Both players see the real scores, and how the game really stands.
  claim every trade: Trade { result.score(trade) == @earned(trade) }
  claim result.viewer == viewer and result.turn == @turn
  claim result.is_after_pass == (@passes_in_a_row > 0)
  claim result.ending == @ending() and result.leader == @leader()

  ending = @ending()
  jobs =
    @jobs.filter(each => each.job.trade == viewer or each.status is :done or ending is not none)
  View {
    viewer,
    wall: @wall,
    jobs,
    turn: @turn,
    is_after_pass: @passes_in_a_row > 0,
    ending,
    leader: @leader(),
  }
}

// A try is refused just when laying its piece would be, and for the same reason. Otherwise it shows
// the wall, the player's jobs and the scores that laying it would give.
pub proof fn try_is_truthful(duel: Game, trade: Trade, piece: Piece) {
  claim if duel.view(trade) returns view and duel.outcome_of(trade, :lay(piece)) returns outcome {
    if view.with_piece(piece) fails refusal { outcome is :refused(reason) and reason == refusal }
      and if view.with_piece(piece) returns tried {
        outcome is :played(next)
          and identical(tried.wall, next.wall)
          and tried.jobs
            == next.jobs.filter(each => each.job.trade == trade or each.status is :done)
          and every each: Trade { tried.score(each) == next.earned(each) }
      }
  }

  if duel.view(trade) returns view
      and view.with_piece(piece) returns tried
      and duel.outcome_of(trade, :lay(piece)) returns :played(next) {
    own_piece_uncovers_no_job(duel, next, trade, piece)
    prove tried.jobs.map(each => each.job) == duel.known_jobs(trade)
    same_jobs_stand_alike(
      tried.jobs,
      next.jobs.filter(each => each.job.trade == trade or each.status is :done),
      next.wall,
    )
  }
}

// If I keep passing, my rival gets ten pieces at most before they score or the game ends.
pub proof fn passing_ends_a_stall(duel: Game, rival: Trade, pieces: [Piece]) {
  claim if duel.after_free_turns(rival, pieces) is some(later)
      and later.earned(rival) == duel.earned(rival) {
    pieces.size < 10 or (pieces.size == 10 and later.ending() is not none)
  }

  free_turns_are_counted(duel, rival, pieces)
}
