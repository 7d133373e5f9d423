// A player's job, and how it stands on a wall.
import ./grid { Axis, Piece, Spot, Stud, row_count }
import ./path
import ./route
import ./wall { Wall }
import ./work { Trade }

part proofs/job, proofs/finish

pub data Job { trade: Trade, fixture: Spot }
pub type Status = open | done | lost

// A job is worth one point, and one more for each stud between its fixture and the hub.
pub fn Job.points(self) -> Int {
  claim 1 <= result <= 3
  claim if @fixture.stud() is none {
    result == 1 + range_list(0, grid.stud_count).count(stud => @is_behind(stud))
  }

  1 + (@fixture.bay() - @trade.hub.bay()).abs()
}

spec fn Job.is_behind(self, stud: Int) -> Bool {
  (@fixture.column < grid.stud_column(stud)) != (@trade.hub.column < grid.stud_column(stud))
}

pub fn Job.status_on(self, wall: Wall) -> Status {
  claim (result is :done) == path.is_joined(wall.work, @trade, @fixture)
  claim (result is :lost) == not route.has_route(wall, @trade, @fixture)

  if path.find_laid(wall.work, @trade, @fixture) is some(spots) {
    proof laid_path_was_a_route(wall, wall, self, spots)
    return :done
  }

  if route.find(wall, @trade, @fixture) is none { :lost } else { :open }
}

// Nobody is told to give up on a job that they could have finished, whatever is laid afterward.
// This holds the definition of a route to the rules for laying pieces.
pub proof fn lost_job_is_never_finished(job: Job, earlier: Wall, later: Wall) {
  require later.extends(earlier)
  claim if job.status_on(earlier) is :lost { job.status_on(later) is not :done }

  if path.find_laid(later.work, job.trade, job.fixture) returns some(spots) {
    laid_path_was_a_route(earlier, later, job, spots)
  }
}

// Nobody is left to work on a job that can't be finished: laying its route, one accepted piece
// after another, gets it done. The server never calls this, which is here for its claim.
pub fn open_job_can_be_finished(job: Job, wall: Wall) -> Bool fails nothing {
  claim result

  if job.status_on(wall) is not :open { return true }
  spots = route.find(wall, job.trade, job.fixture) else return false
  var built = wall
  for i in reverse 1..spots.size {
    // The route stays legal, and its end at the hub is laid.
    invariant route.is_legal(built, job.trade, spots) and is_laid_from(built, job.trade, spots, i)

    if built.work.laid_between(spots[i - 1], spots[i]) == job.trade { continue }
    piece = grid.piece_between(spots[i], spots[i - 1]) else return false
    proof route_has_room(built, job, spots, i)
    later = built.with_piece(job.trade, piece) catch _ { return false }
    proof route_stays_legal(built, later, job, spots, i)
    proof laid_part_grows(built, later, job.trade, spots, i)
    built = later
  }

  job.status_on(built) is :done
}

pub proof fn finished_job_stays_finished(job: Job, earlier: Wall, later: Wall) {
  require later.extends(earlier)
  claim if job.status_on(earlier) is :done { job.status_on(later) is :done }

  if path.find_laid(earlier.work, job.trade, job.fixture) returns some(spots) {
    prove path.is_laid(later.work, job.trade, spots)
  }
}
