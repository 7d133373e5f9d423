// The two trades, and the pipes and wires that they've laid. What may be laid is up to wall.stet.
import ./grid { Axis, Spot, Stud, row_count }

// A trade's `hub` is the spot that all of its work grows from.
pub table Trade | material: Str | fixture_name: Str | hub_name: Str | hub: Spot {
  plumber       | "pipe"        | "sink"            | "drain"       | Spot { column: 9, row: 0 }
  electrician   | "wire"        | "outlet"          | "panel"       | Spot { column: 9, row: 6 }
}

pub table Trade.rival(self) -> Trade {
  :plumber     => :electrician
  :electrician => :plumber
}

// The stretch between two spots that are side by side. It's named by its midpoint, in half steps,
// so it's the same from either end.
data Link { x: Int, y: Int }

fn link_between(a: Spot, b: Spot) -> Link { Link { x: a.column + b.column, y: a.row + b.row } }

pub type Work { links: Map<Link, Trade> }

pub fn Work.new() -> Work {
  claim every a: Spot, b: Spot { result.laid_between(a, b) is none and result.is_bare(a) }

  Work { links: Map() }
}

// Whose work runs between two spots that are side by side.
pub fn Work.laid_between(self, a: Spot, b: Spot) -> Trade? { @links.get(link_between(a, b)) }

// Whether the trade's work leaves this spot along the axis, in either direction.
pub fn Work.runs(self, trade: Trade, spot: Spot, axis: Axis) -> Bool {
  Link { x, y } = link_between(spot, spot)
  match axis {
    :level => @links.get(Link { x: x - 1, y }) == trade or @links.get(Link { x: x + 1, y }) == trade
    :upright =>
      @links.get(Link { x, y: y - 1 }) == trade or @links.get(Link { x, y: y + 1 }) == trade
  }
}

pub fn Work.has_work(self, trade: Trade, spot: Spot) -> Bool {
  @runs(trade, spot, :level) or @runs(trade, spot, :upright)
}

pub fn Work.is_bare(self, spot: Spot) -> Bool {
  not @has_work(:plumber, spot) and not @has_work(:electrician, spot)
}

// A joint is where a pipe turns or branches.
pub fn Work.is_joint(self, spot: Spot) -> Bool {
  @runs(:plumber, spot, :level) and @runs(:plumber, spot, :upright)
}

// Whether there's a joint at this spot or anywhere straight above it.
pub fn Work.is_under_joint(self, spot: Spot) -> Bool {
  claim result == any above: Spot { above.is_at_or_above(spot) and @is_joint(above) }

  for row in spot.row..row_count {
    invariant every above: Spot {
      if above.is_at_or_above(spot) and above.row < row { not @is_joint(above) }
    }

    if @is_joint(Spot { ..spot, row }) { return true }
  }

  false
}

// Whether there's a wire at this spot or anywhere straight below it.
pub fn Work.is_over_wire(self, spot: Spot) -> Bool {
  claim result == any below: Spot {
    spot.is_at_or_above(below) and @has_work(:electrician, below)
  }

  for row in 0..spot.row + 1 {
    if @has_work(:electrician, Spot { ..spot, row }) { return true }
  }

  false
}

// A hole is any spot in a stud that has a pipe or a wire in it.
pub fn Work.is_drilled(self, stud: Stud, row: Int) -> Bool {
  grid.spot_at(grid.stud_column(stud), row) is some(spot) and not @is_bare(spot)
}

pub fn Work.holes(self, stud: Stud) -> Int {
  claim result == range_list(0, row_count).count(row => @is_drilled(stud, row))

  var count = 0
  for row in 0..row_count { count += Int(@is_drilled(stud, row)) }
  count
}

// The stud that would get a new hole if something were laid to this spot.
pub fn Work.stud_to_drill(self, spot: Spot) -> Stud? {
  if @is_bare(spot) { spot.stud() } else { none }
}

pub spec fn Work.includes(self, earlier: Work) -> Bool {
  every link, trade in earlier.links { @links.get(link) == trade }
}

// Whether every link of a straight run with those ends has this owner, which is none for a free
// one.
pub spec fn Work.is_run_of(self, owner: Trade?, from: Spot, to: Spot) -> Bool {
  every a: Spot, b: Spot {
    if a.is_beside(b) and a.is_within(from, to) and b.is_within(from, to) {
      @laid_between(a, b) == owner
    }
  }
}

// Whether this work and the other are the same everywhere but along that run.
pub spec fn Work.matches_outside(self, other: Work, from: Spot, to: Spot) -> Bool {
  every a: Spot, b: Spot {
    if a.is_beside(b) and not (a.is_within(from, to) and b.is_within(from, to)) {
      @laid_between(a, b) == other.laid_between(a, b)
    }
  }
}

// What one more link does to the runs and the holes.
pub spec fn Work.gains_link(self, earlier: Work, trade: Trade, from: Spot, to: Spot) -> Bool {
  (every owner: Trade, spot: Spot, axis: Axis {
    @runs(owner, spot, axis)
      == (earlier.runs(owner, spot, axis)
        or (owner == trade and (spot == from or spot == to) and axis == from.axis_to(to)))
  })
    and (earlier.stud_to_drill(from) is not none or every stud: Stud {
      @holes(stud) == earlier.holes(stud) + Int(earlier.stud_to_drill(to) == stud)
    })
}

pub fn Work.add_link(edit self, trade: Trade, from: Spot, to: Spot) {
  require from.is_beside(to), @laid_between(from, to) is none
  claim @includes(old self) and @laid_between(from, to) == trade
  claim @matches_outside(old self, from, to)
  claim every later: Work {
    if later.includes(old self) and later.laid_between(from, to) == trade { later.includes(self) }
  }

  claim @gains_link(old self, trade, from, to)

  spec before = self
  @links[link_between(from, to)] = trade
  prove every stud: Stud {
    if before.stud_to_drill(from) is none {
      @holes(stud) == before.holes(stud) + Int(before.stud_to_drill(to) == stud)
    }
  } by {
    one_spot_filled(before, self, to, stud)
  }
}

// The wall's claims would still hold if these definitions overlooked some work, so this ties them
// to what has been laid.
pub proof fn no_joint_or_hole_is_overlooked(work: Work, trade: Trade, spot: Spot, next: Spot) {
  require spot.is_beside(next), work.laid_between(spot, next) == trade
  claim work.has_work(trade, spot)
  claim if spot.stud() is some(stud) { work.is_drilled(stud, spot.row) }
  claim every other: Spot {
    if trade is :plumber
        and spot.is_beside(other)
        and work.laid_between(spot, other) == trade
        and other.row != next.row
        and other.column != next.column {
      work.is_joint(spot)
    }
  }
}

proof fn one_spot_filled(before: Work, after: Work, filled: Spot, stud: Stud) {
  require every spot: Spot {
    if spot.stud() is not none {
      after.is_bare(spot) == (before.is_bare(spot) and spot != filled)
    }
  }

  claim after.holes(stud) == before.holes(stud) + Int(before.stud_to_drill(filled) == stud)

  count_differs_at(
    range_list(0, row_count),
    filled.row,
    row => before.is_drilled(stud, row),
    row => after.is_drilled(stud, row),
  )
}
