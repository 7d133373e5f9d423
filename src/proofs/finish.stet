// Why a legal route can be laid, link by link from the hub. Link `at` ends at `spots[at]`.
part of job

spec fn is_laid_from(wall: Wall, trade: Trade, spots: [Spot], at: Int) -> Bool {
  every i in max(at, 1)..spots.size { wall.work.laid_between(spots[i - 1], spots[i]) == trade }
}

proof fn laid_part_grows(earlier: Wall, later: Wall, trade: Trade, spots: [Spot], at: Int) {
  require 1 <= at < spots.size, spots[at].is_beside(spots[at - 1])
  require later.extends(earlier), later.work.is_run_of(trade, spots[at], spots[at - 1])
  require is_laid_from(earlier, trade, spots, at + 1)
  claim is_laid_from(later, trade, spots, at)

  prove later.work.laid_between(spots[at - 1], spots[at]) == trade
}

proof fn route_has_room(wall: Wall, job: Job, spots: [Spot], at: Int) {
  require 1 <= at < spots.size
  require path.is_path(job.trade, job.fixture, spots), route.is_legal(wall, job.trade, spots)
  require wall.work.laid_between(spots[at - 1], spots[at]) != job.trade
  require is_laid_from(wall, job.trade, spots, at + 1)
  claim wall.has_room(job.trade, spots[at], spots[at - 1])

  prove wall.obstacle_between(job.trade, spots[at - 1], spots[at]) is none

  if wall.work.stud_to_drill(spots[at - 1]) is some(stud) {
    prove route.new_holes(wall, spots, stud) >= 1
  }
}

proof fn route_stays_legal(earlier: Wall, later: Wall, job: Job, spots: [Spot], at: Int) {
  require 1 <= at < spots.size
  require path.is_path(job.trade, job.fixture, spots), route.is_legal(earlier, job.trade, spots)
  require earlier.has_room(job.trade, spots[at], spots[at - 1])
  require later.adds_only(earlier, job.trade, Piece { from: spots[at], to: spots[at - 1] })
  require later.work.gains_link(earlier.work, job.trade, spots[at], spots[at - 1])
  claim route.is_legal(later, job.trade, spots)

  spec piece = Piece { from: spots[at], to: spots[at - 1] }
  prove if job.trade is :plumber {
    every spot: Spot {
      later.work.is_over_wire(spot) == earlier.work.is_over_wire(spot)
    }
  }

  prove every i in 1..spots.size {
    later.obstacle_between(job.trade, spots[i - 1], spots[i]) is none
  } by {
    if job.trade is :plumber {
      links_meet_at_a_turn(earlier, job.fixture, spots, min(i, at), max(i, at))
    }

    link_stays_clear(earlier, later, job.trade, piece, spots[i - 1], spots[i])
  }

  prove every stud: Stud {
    route.new_holes(later, spots, stud) <= later.holes_left(stud)
  } by {
    hole_is_paid_once(earlier, later, job.trade, spots, at, stud)
  }
}

// Whether two links that share a spot would make a joint there, above a wire.
spec fn meet_over_wire(wall: Wall, a: Spot, b: Spot, c: Spot, d: Spot) -> Bool {
  a.axis_to(b) != c.axis_to(d)
    and (((a == c or a == d) and wall.work.is_over_wire(a))
      or ((b == c or b == d) and wall.work.is_over_wire(b)))
}

proof fn link_stays_clear(
  earlier: Wall,
  later: Wall,
  trade: Trade,
  piece: Piece,
  from: Spot,
  to: Spot,
) {
  require from.is_beside(to), earlier.obstacle_between(trade, from, to) is none
  require later.adds_only(earlier, trade, piece)
  require later.work.gains_link(earlier.work, trade, piece.from, piece.to)
  require trade is :electrician or not meet_over_wire(earlier, from, to, piece.from, piece.to)
  claim later.obstacle_between(trade, from, to) is none

  if trade is :plumber {
    prove every spot: Spot {
      later.work.is_over_wire(spot) == earlier.work.is_over_wire(spot)
    }
  } else {
    prove every spot: Spot {
      later.work.is_under_joint(spot) == earlier.work.is_under_joint(spot)
    }
  }
}

// A route may visit a spot twice, but a pipe's can't cross itself, since it never rises. So
// wherever two of its links make a joint, the route turns, and its turns aren't above a wire.
proof fn links_meet_at_a_turn(wall: Wall, sink: Spot, spots: [Spot], first: Int, second: Int) {
  require 1 <= first <= second < spots.size
  require path.starts_path(:plumber, sink, spots), route.never_turns_over_wire(wall, spots)
  claim not meet_over_wire(wall, spots[first - 1], spots[first], spots[second - 1], spots[second])

  if first + 1 < second { never_rises(sink, spots, first, second - 2) }
}

proof fn never_rises(sink: Spot, spots: [Spot], from: Int, to: Int) {
  require 0 <= from <= to < spots.size, path.starts_path(:plumber, sink, spots)
  claim spots[to].row <= spots[from].row

  if from < to { never_rises(sink, spots, from, to - 1) }
}

// A hole that the link drills is one fewer for the route to drill.
proof fn hole_is_paid_once(
  earlier: Wall,
  later: Wall,
  trade: Trade,
  spots: [Spot],
  at: Int,
  stud: Stud,
) {
  require 1 <= at < spots.size, later.extends(earlier)
  require earlier.work.stud_to_drill(spots[at]) is none
  require later.work.gains_link(earlier.work, trade, spots[at], spots[at - 1])
  claim later.holes_left(stud) - route.new_holes(later, spots, stud)
    >= earlier.holes_left(stud) - route.new_holes(earlier, spots, stud)

  spec drilled = spots[at - 1]
  prove every spot: Spot {
    (later.work.stud_to_drill(spot) == stud)
      == (earlier.work.stud_to_drill(spot) == stud and spot != drilled)
  }
}
