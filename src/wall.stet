// The wall that both players see, and the rules for laying a piece in it.
import ./grid { Axis, Piece, Spot, Stud, row_count, stud_count }
import ./work { Trade, Work }

part proofs/wall

// Why a piece can't be laid.
pub type Obstacle =
  | detached
  | occupied(from: Spot, to: Spot)
  | rivals_fixture(Spot)
  | along_stud(Spot)
  | rivals_hole(Spot)
  | stud_full(Stud)
  | under_joint(Spot)
  | over_wire(Spot)

pub type Wall {
  pub readonly allowances: [Size; stud_count],
  pub readonly fixtures: Map<Spot, Trade>,  // the sinks and outlets
  pub readonly work: Work,
}
  // No stud ever has more holes than its allowance.
  claim every stud: Stud { @work.holes(stud) <= @allowances[stud] }
  // No wire ever passes through a pipe joint, or beneath one.
  claim every joint: Spot, wire: Spot {
    if @work.is_joint(joint) and @work.has_work(:electrician, wire) {
      wire.column != joint.column or wire.row > joint.row
    }
  }
  // Nobody's work touches their rival's fixtures, runs up a stud or shares a hole.
  claim every trade: Trade, spot: Spot {
    if @work.has_work(trade, spot) {
      spot != trade.rival().hub and @fixtures.get(spot) != trade.rival()
    }
  }
  claim every trade: Trade, spot: Spot {
    if @work.has_work(trade, spot) and spot.stud() is not none {
      not @work.runs(trade, spot, :upright) and not @work.has_work(trade.rival(), spot)
    }
  }

pub fn Wall.new(allowances: [Size; stud_count], take fixtures: Map<Spot, Trade>) -> Wall {
  Wall { allowances, fixtures, work: Work() }
}

// Whether the trade has its hub here, or one of its sinks or outlets.
pub fn Wall.is_reserved_for(self, trade: Trade, spot: Spot) -> Bool {
  spot == trade.hub or @fixtures.get(spot) == trade
}

pub fn Wall.holes_left(self, stud: Stud) -> Int { @allowances[stud] - @work.holes(stud) }

// What stops the trade from running its work through this spot along the axis.
fn Wall.obstacle_at(self, trade: Trade, spot: Spot, axis: Axis) -> Obstacle? {
  if @is_reserved_for(trade.rival(), spot) { return :rivals_fixture(spot) }
  if spot.stud() is not none {
    if axis is :upright { return :along_stud(spot) }
    if @work.has_work(trade.rival(), spot) { return :rivals_hole(spot) }
  }

  match trade {
    :plumber => {
      makes_joint = @work.runs(:plumber, spot, axis.across())
      if makes_joint and @work.is_over_wire(spot) { :over_wire(spot) } else { none }
    }
    :electrician => if @work.is_under_joint(spot) { :under_joint(spot) } else { none }
  }
}

// What stops the trade from having its work between two spots that are side by side, apart from a
// lack of holes. That depends on what else it has to drill, so it's left to the caller.
pub fn Wall.obstacle_between(self, trade: Trade, from: Spot, to: Spot) -> Obstacle? {
  if @work.laid_between(from, to) == trade.rival() { return :occupied(from, to) }
  axis = from.axis_to(to)
  @obstacle_at(trade, from, axis) else @obstacle_at(trade, to, axis)
}

// Whether a new piece can start here.
fn Wall.is_attached(self, trade: Trade, spot: Spot) -> Bool {
  spot == trade.hub or @work.has_work(trade, spot)
}

// Whether this wall is the earlier one, with or without more work in it.
pub spec fn Wall.extends(self, earlier: Wall) -> Bool {
  @allowances == earlier.allowances
    and identical(@fixtures, earlier.fixtures)
    and @work.includes(earlier.work)
}

// Whether the rules allow this piece: it starts from the trade's own work, nothing is in its place,
// and a wall can hold it and still keep all of Wall's claims. This doesn't ask about obstacles, so
// a mistake in those can't change it.
pub spec fn Wall.allows(self, trade: Trade, piece: Piece) -> Bool {
  (@is_attached(trade, piece.from) or @is_attached(trade, piece.to))
    and @work.is_run_of(none, piece.from, piece.to)
    and any later: Wall {
      later.extends(self) and later.work.is_run_of(trade, piece.from, piece.to)
    }
}

// Whether this wall is the earlier one with the trade's piece in it, and no other change.
pub spec fn Wall.adds_only(self, earlier: Wall, trade: Trade, piece: Piece) -> Bool {
  @extends(earlier)
    and @work.is_run_of(trade, piece.from, piece.to)
    and @work.matches_outside(earlier.work, piece.from, piece.to)
}

// Whether there's room for a link, as a search for a route sees it.
pub spec fn Wall.has_room(self, trade: Trade, from: Spot, to: Spot) -> Bool {
  from.is_beside(to)
    and @is_attached(trade, from)
    and @work.laid_between(from, to) is none
    and @obstacle_between(trade, from, to) is none
    and if @work.stud_to_drill(to) is some(stud) { @holes_left(stud) > 0 }
}

fn Wall.lay_link(edit self, trade: Trade, from: Spot, to: Spot) fails Obstacle {
  require from.is_beside(to), @is_attached(trade, from)
  claim @extends(old self)
  claim if succeeds {
    @is_attached(trade, to)
      and (old @work).laid_between(from, to) is none
      and @work.laid_between(from, to) == trade
      and @work.matches_outside(old @work, from, to)
      and @work.gains_link(old @work, trade, from, to)
  }

  claim if (old self).has_room(trade, from, to) { succeeds }

  // If any later wall has this link, it can be laid now, and that wall is still a later one.
  claim every later: Wall {
    if later.extends(old self)
        and later.work.laid_between(from, to) == trade
        and (old @work).laid_between(from, to) is none {
      succeeds and later.extends(self)
    }
  }

  prove every later: Wall {
    if later.extends(self) and later.work.laid_between(from, to) == trade {
      @obstacle_between(trade, from, to) is none
        and if @work.stud_to_drill(to) is some(stud) { @holes_left(stud) > 0 }
    }
  } by {
    laid_link_was_clear(self, later, trade, from, to)
    laid_hole_was_left(self, later, trade, to)
  }

  if @work.laid_between(from, to) == trade { fail Obstacle.occupied(from, to) }
  if @obstacle_between(trade, from, to) is some(obstacle) { fail obstacle }
  if @work.stud_to_drill(to) is some(stud) and @holes_left(stud) == 0 {
    fail Obstacle.stud_full(stud)
  }

  @work.add_link(trade, from, to)
}

// Returns the wall with the piece in it. Either end may be the one that touches the trade's work.
pub fn Wall.with_piece(self, trade: Trade, piece: Piece) -> Wall fails Obstacle {
  claim succeeds == @allows(trade, piece)
  claim if succeeds { result.adds_only(self, trade, piece) }
  claim if @has_room(trade, piece.from, piece.to) {
    succeeds and result.work.gains_link(@work, trade, piece.from, piece.to)
  }

  var at = piece.from, end = piece.to
  if not @is_attached(trade, at) { swap(edit at, edit end) }
  if not @is_attached(trade, at) { fail Obstacle.detached }

  spec start = at
  var wall = self
  while at != end {
    invariant at.is_within(start, end) and wall.extends(self) and wall.is_attached(trade, at)
    invariant @work.is_run_of(none, start, at) and wall.work.is_run_of(trade, start, at)
    invariant wall.work.matches_outside(@work, start, at)
    invariant if at == start { identical(wall, self) }
    invariant if at.is_beside(start) { wall.work.gains_link(@work, trade, start, at) }
    invariant every later: Wall {
      if later.extends(self) and later.work.is_run_of(trade, start, end) { later.extends(wall) }
    }

    next = at.step_toward(end)
    wall.lay_link(trade, at, next)
    at = next
  }

  wall
}
