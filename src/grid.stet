// The wall's geometry: its spots, its studs, and the straight pieces that players lay.

pub const column_count = 19
pub const row_count = 7
pub const stud_count = 4
pub const bay_width = 3  // A bay is the space beside a stud.
pub const stud_spacing = bay_width + 1
pub const max_piece_length = 3

pub type Column = Int where 0 <= it < column_count
pub type Row = Int where 0 <= it < row_count  // Row 0 is on the floor.
pub type Stud = Int where 0 <= it < stud_count
pub type Axis = level | upright

pub table Axis.across(self) -> Axis {
  :level   => :upright
  :upright => :level
}

pub table Direction | axis: Axis | columns: Int | rows: Int {
  left              | :level     | -1           | 0
  right             | :level     | 1            | 0
  down              | :upright   | 0            | -1
  up                | :upright   | 0            | 1
}

pub table Direction.opposite(self) -> Direction {
  :left  => :right
  :right => :left
  :down  => :up
  :up    => :down
}

pub data Spot { column: Column, row: Row }

pub Spot is Shown {
  fn text(self) -> Text { "{column_letter(@column)}{@row + 1}" }
}

pub fn column_letter(column: Column) -> Char { Char('A' + u8(column)) }

pub fn stud_column(stud: Stud) -> Column { stud * stud_spacing + bay_width }

// Returns none for a place that's off the wall.
pub fn spot_at(column: Int, row: Int) -> Spot? {
  Spot { column: try Column.of(column), row: try Row.of(row) }
}

// Reads a name such as "J1" or "j1".
pub fn parse_spot(name: Str) -> Spot? {
  [letter, digit] = name.bytes else return none
  spot_at(Int(letter.lower_ascii()) - Int('a'), Int(digit) - Int('1'))
}

// The stud that this spot is inside, if any.
pub fn Spot.stud(self) -> Stud? {
  claim every stud: Stud { (result == stud) == (@column == stud_column(stud)) }

  if @column % stud_spacing == bay_width { @column / stud_spacing } else { none }
}

// Bays are numbered from the left, and a stud goes with the bay on its left.
pub fn Spot.bay(self) -> Int { @column / stud_spacing }

pub fn Spot.distance_to(self, other: Spot) -> Int {
  (@column - other.column).abs() + (@row - other.row).abs()
}

pub fn Spot.is_beside(self, other: Spot) -> Bool { @distance_to(other) == 1 }

pub fn Spot.is_at_or_above(self, other: Spot) -> Bool {
  @column == other.column and @row >= other.row
}

// Whether this spot is on a straight run with those ends.
pub spec fn Spot.is_within(self, from: Spot, to: Spot) -> Bool {
  min(from.column, to.column) <= @column <= max(from.column, to.column)
    and min(from.row, to.row) <= @row <= max(from.row, to.row)
}

// The axis of a straight run to another spot.
pub fn Spot.axis_to(self, other: Spot) -> Axis {
  if @row == other.row { :level } else { :upright }
}

pub fn Spot.neighbors(self) -> List<Spot> {
  claim every other: Spot { result.has(other) == @is_beside(other) }

  var found = List<Spot>()
  if @column > 0 { found.push(Spot { ..self, column: @column - 1 }) }
  if @column < column_count - 1 { found.push(Spot { ..self, column: @column + 1 }) }
  if @row > 0 { found.push(Spot { ..self, row: @row - 1 }) }
  if @row < row_count - 1 { found.push(Spot { ..self, row: @row + 1 }) }
  found
}

// Returns none at the edge of the wall.
pub fn Spot.step(self, direction: Direction) -> Spot? {
  spot_at(@column + direction.columns, @row + direction.rows)
}

// The next spot on the way to another.
pub fn Spot.step_toward(self, goal: Spot) -> Spot {
  require self != goal
  claim @is_beside(result) and result.distance_to(goal) == @distance_to(goal) - 1

  match @axis_to(goal) {
    :level => Spot { ..self, column: @column + (goal.column - @column).sign() }
    :upright => Spot { ..self, row: @row + (goal.row - @row).sign() }
  }
}

// A length of pipe or wire, which is what a player lays in one turn.
pub data Piece { from: Spot, to: Spot } where is_short_and_straight(from, to)

fn is_short_and_straight(from: Spot, to: Spot) -> Bool {
  (from.row == to.row or from.column == to.column) and 1 <= from.distance_to(to) <= max_piece_length
}

pub fn piece_between(from: Spot, to: Spot) -> Piece? {
  if is_short_and_straight(from, to) { Piece { from, to } } else { none }
}

pub fn Piece.direction(self) -> Direction {
  match @from.axis_to(@to) {
    :level => if @to.column < @from.column { :left } else { :right }
    :upright => if @to.row < @from.row { :down } else { :up }
  }
}
