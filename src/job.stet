// A player's job, and how it stands on a wall.
import ./grid { Axis, Spot, Stud, row_count }
import ./path
import ./route
import ./wall { Wall }
import ./work { Trade }

part proofs/job

pub data Job { trade: Trade, fixture: Spot }
pub type Status = open | done | lost

// A job is worth one point, and one more for each stud between its fixture and the hub.
pub fn Job.points(self) -> Int {
  claim 1 <= result <= 3
  claim if @fixture.stud() is none {
    result == 1 + range_list(0, grid.stud_count).count(stud => @is_behind(stud))
  }

  1 + (@fixture.bay() - @trade.hub.bay()).abs()
}

spec fn Job.is_behind(self, stud: Int) -> Bool {
  (@fixture.column < grid.stud_column(stud)) != (@trade.hub.column < grid.stud_column(stud))
}

pub fn Job.status_on(self, wall: Wall) -> Status {
  claim (result is :done) == path.is_joined(wall.work, @trade, @fixture)
  claim (result is :lost) == not route.has_route(wall, @trade, @fixture)

  if path.find_laid(wall.work, @trade, @fixture) is some(spots) {
    proof laid_path_was_a_route(wall, wall, self, spots)
    return :done
  }

  if route.find(wall, @trade, @fixture) is none { :lost } else { :open }
}

// Nobody is told to give up on a job that they could have finished, whatever is laid afterward.
// This holds the definition of a route to the rules for laying pieces.
pub proof fn lost_job_is_never_finished(job: Job, earlier: Wall, later: Wall) {
  require later.extends(earlier)
  claim if job.status_on(earlier) is :lost { job.status_on(later) is not :done }

  if path.find_laid(later.work, job.trade, job.fixture) returns some(spots) {
    laid_path_was_a_route(earlier, later, job, spots)
  }
}

pub proof fn finished_job_stays_finished(job: Job, earlier: Wall, later: Wall) {
  require later.extends(earlier)
  claim if job.status_on(earlier) is :done { job.status_on(later) is :done }

  if path.find_laid(earlier.work, job.trade, job.fixture) returns some(spots) {
    prove path.is_laid(later.work, job.trade, spots)
  }
}
