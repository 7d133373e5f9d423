// Sets of spots, as bits, so that a search can take a step from all of them at once.
import ./grid { Direction, Spot, column_count, row_count }

const whole_row: u32 = (1 << column_count) - 1

pub type Spots { rows: [u32; row_count] }

pub fn Spots.new() -> Spots { Spots { rows: [0; row_count] } }

pub fn Spots.such_that(is_member: fn(Spot) -> Bool) -> Spots {
  var found = Spots()
  for row in 0..row_count {
    for column in 0..column_count {
      if is_member(Spot { column, row }) { found.add(Spot { column, row }) }
    }
  }

  found
}

pub fn Spots.has(self, spot: Spot) -> Bool { ((@rows[spot.row] >> spot.column) & 1) == 1 }

pub fn Spots.add(edit self, spot: Spot) { @rows[spot.row] |= u32(1) << spot.column }

// In order of row, and then of column.
pub fn Spots.list(self) -> List<Spot> {
  var found = List<Spot>()
  for row in 0..row_count {
    for column in 0..column_count {
      if @has(Spot { column, row }) { found.push(Spot { column, row }) }
    }
  }

  found
}

inline fn by_row(bits: fn(Int) -> u32) -> Spots {
  var made = Spots()
  for row in 0..row_count { made.rows[row] = bits(row) }
  made
}

pub fn Spots.plus(self, other: Spots) -> Spots { by_row(row => @rows[row] | other.rows[row]) }

pub fn Spots.within(self, other: Spots) -> Spots { by_row(row => @rows[row] & other.rows[row]) }

pub fn Spots.without(self, other: Spots) -> Spots { by_row(row => @rows[row] & ~other.rows[row]) }

// Moves every spot one step, and drops those that leave the wall.
pub fn Spots.step(self, direction: Direction) -> Spots {
  match direction {
    :left => by_row(row => @rows[row] >> 1)
    :right => by_row(row => (@rows[row] <<% 1) & whole_row)
    :down => by_row(row => if row < row_count - 1 { @rows[row + 1] } else { 0 })
    :up => by_row(row => if row > 0 { @rows[row - 1] } else { 0 })
  }
}

pub fn Spots.and_all_below(self) -> Spots {
  var spread = self
  for row in reverse 1..row_count { spread.rows[row - 1] |= spread.rows[row] }
  spread
}

pub fn Spots.and_all_above(self) -> Spots {
  var spread = self
  for row in 1..row_count { spread.rows[row] |= spread.rows[row - 1] }
  spread
}
