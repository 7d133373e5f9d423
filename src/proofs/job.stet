// Why a path that gets laid was a legal route on every earlier wall.
part of job

proof fn laid_path_was_a_route(earlier: Wall, later: Wall, job: Job, spots: [Spot]) {
  require later.extends(earlier), path.is_path(job.trade, job.fixture, spots)
  require path.is_laid(later.work, job.trade, spots), path.has_no_loop(spots)
  claim route.is_legal(earlier, job.trade, spots)

  prove every i in 1..spots.size {
    earlier.obstacle_between(job.trade, spots[i - 1], spots[i]) is none
      and later.work.runs(job.trade, spots[i - 1], spots[i - 1].axis_to(spots[i]))
      and later.work.runs(job.trade, spots[i], spots[i - 1].axis_to(spots[i]))
  } by {
    wall.laid_link_was_clear(earlier, later, job.trade, spots[i - 1], spots[i])
  }

  prove every i in 1..spots.size - 1 {
    if job.trade is :plumber and spots[i - 1].axis_to(spots[i]) != spots[i].axis_to(spots[i + 1]) {
      not earlier.work.is_over_wire(spots[i])
    }
  } by {
    joint_was_not_over_wire(earlier, later, spots[i])
  }

  prove every stud: Stud {
    route.new_holes(earlier, spots, stud) <= earlier.holes_left(stud)
  } by {
    laid_holes_were_left(earlier, later, spots, stud)
  }
}

proof fn joint_was_not_over_wire(earlier: Wall, later: Wall, joint: Spot) {
  require later.extends(earlier), later.work.is_joint(joint)
  claim not earlier.work.is_over_wire(joint)

  prove every spot: Spot {
    if earlier.work.has_work(:electrician, spot) { later.work.has_work(:electrician, spot) }
  }
}

proof fn laid_holes_were_left(earlier: Wall, later: Wall, spots: [Spot], stud: Stud) {
  require later.extends(earlier), path.has_no_loop(spots)
  require every spot in spots { spot.stud() is none or not later.work.is_bare(spot) }
  claim route.new_holes(earlier, spots, stud) <= earlier.holes_left(stud)

  holes_add_up(earlier, spots, stud)
  prove every row in 0..row_count {
    if would_be_drilled(earlier, spots, stud, row) { later.work.is_drilled(stud, row) }
  }

  prove holes_with(earlier, spots, stud) <= later.work.holes(stud)
}

spec fn would_be_drilled(wall: Wall, spots: [Spot], stud: Stud, row: Int) -> Bool {
  wall.work.is_drilled(stud, row)
    or (grid.spot_at(grid.stud_column(stud), row) is some(spot) and spots.has(spot))
}

spec fn holes_with(wall: Wall, spots: [Spot], stud: Stud) -> Int {
  range_list(0, row_count).count(row => would_be_drilled(wall, spots, stud, row))
}

// Without a loop, no hole is counted twice.
proof fn holes_add_up(wall: Wall, spots: [Spot], stud: Stud) {
  require path.has_no_loop(spots)
  claim holes_with(wall, spots, stud) == wall.work.holes(stud) + route.new_holes(wall, spots, stud)

  if spots.last() is some(last) {
    rest = spots[..spots.size - 1]
    holes_add_up(wall, rest, stud)
    count_differs_at(
      range_list(0, row_count),
      last.row,
      row => would_be_drilled(wall, rest, stud, row),
      row => would_be_drilled(wall, spots, stud, row),
    )
  }
}
