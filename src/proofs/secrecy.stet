// Why nothing about a game gives away the rival's unfinished jobs. It compares "twins": two games
// that differ only in those jobs.
part of game

// The jobs that the viewer may know of: their own, and those that are finished.
pub spec fn Game.known_jobs(self, viewer: Trade) -> [Job] {
  @jobs.filter(each => each.job.trade == viewer or each.status is :done).map(each => each.job)
}

pub spec fn Game.may_be_twin_of(self, other: Game, viewer: Trade) -> Bool {
  @ending() is none and other.ending() is none and @known_jobs(viewer) == other.known_jobs(viewer)
}

// Whether two games are both still going, and differ only in the rival's unfinished jobs.
pub spec fn Game.is_twin_of(self, other: Game, viewer: Trade) -> Bool {
  opaque
  @may_be_twin_of(other, viewer)
    and identical(@wall, other.wall)
    and @turn == other.turn
    and @passes_in_a_row == other.passes_in_a_row
    and @free_turns == other.free_turns
    and @leader() == other.leader()
}

// A player's whole view is the same, whichever of the rival's unfinished fixtures are jobs.
pub proof fn twins_look_the_same(a: Game, b: Game, viewer: Trade) {
  require a.is_twin_of(b, viewer)
  claim identical(a.view(viewer), b.view(viewer))

  known_jobs_stand_alike(a, b, viewer)
}

// Games on the same wall start as twins, if the viewer has the same jobs in both.
pub proof fn games_start_as_twins(a: Deal, b: Deal, viewer: Trade) {
  require identical(a.wall, b.wall)
  claim if Game(a) returns first
      and Game(b) returns second
      and first.may_be_twin_of(second, viewer) {
    first.is_twin_of(second, viewer)
  }

  if Game(a) returns first and Game(b) returns second and first.may_be_twin_of(second, viewer) {
    known_jobs_stand_alike(first, second, viewer)
  }
}

// Twins accept the same moves, refuse the rest for the same reasons, and stay twins until one of
// them ends or the rival finishes a job that the other lacks.
pub proof fn twins_stay_twins(a: Game, b: Game, viewer: Trade, mover: Trade, move: Move) {
  require a.is_twin_of(b, viewer)
  claim match (a.outcome_of(mover, move), b.outcome_of(mover, move)) {
    (:refused(first), :refused(second)) => first == second
    (:played(first), :played(second)) =>
      not first.may_be_twin_of(second, viewer) or first.is_twin_of(second, viewer)
    else => false
  }

  if a.outcome_of(mover, move) returns :played(first)
      and b.outcome_of(mover, move) returns :played(second)
      and first.may_be_twin_of(second, viewer) {
    known_jobs_stand_alike(a, b, viewer)
    known_jobs_stand_alike(first, second, viewer)
  }
}

proof fn known_jobs_stand_alike(a: Game, b: Game, viewer: Trade) {
  require identical(a.wall, b.wall), a.known_jobs(viewer) == b.known_jobs(viewer)

  spec first = a.jobs.filter(each => each.job.trade == viewer or each.status is :done)
  spec second = b.jobs.filter(each => each.job.trade == viewer or each.status is :done)
  claim first == second
  claim every trade: Trade { a.earned(trade) == b.earned(trade) }

  // Only finished jobs score, and those are known.
  prove every trade: Trade {
    a.earned(trade) == score(first, trade) and b.earned(trade) == score(second, trade)
  }
}

proof fn same_jobs_stand_alike(first: [TrackedJob], second: [TrackedJob], wall: Wall) {
  require first.map(each => each.job) == second.map(each => each.job)
  require every each in first { each.is_true_of(wall) }
  require every each in second { each.is_true_of(wall) }
  claim first == second
}

proof fn own_piece_uncovers_no_job(before: Game, after: Game, mover: Trade, piece: Piece) {
  require after.wall.adds_only(before.wall, mover, piece), before.jobs.size == after.jobs.size
  require every i, each in before.jobs { each.job == after.jobs[i].job }
  claim before.known_jobs(mover) == after.known_jobs(mover)

  prove every i, each in before.jobs {
    each.job.trade == mover or (each.status is :done) == (after.jobs[i].status is :done)
  } by {
    piece_only_joins_its_own(each.job, before.wall, after.wall, mover, piece)
  }

  same_jobs_are_known(before.jobs, after.jobs, mover)
}

proof fn same_jobs_are_known(a: [TrackedJob], b: [TrackedJob], viewer: Trade) {
  require a.size == b.size
  require every i, each in a {
    each.job == b[i].job
      and (each.job.trade == viewer or (each.status is :done) == (b[i].status is :done))
  }

  claim a.filter(each => each.job.trade == viewer or each.status is :done).map(each => each.job)
    == b.filter(each => each.job.trade == viewer or each.status is :done).map(each => each.job)

  if not a.is_empty() {
    same_jobs_are_known(a[..a.size - 1], b[..b.size - 1], viewer)
  }
}
