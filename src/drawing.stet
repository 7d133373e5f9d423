// Draws the wall as one player sees it. Pipes are double lines and wires are single ones.
//
// A spot takes three characters, with a gap of one character or one line between spots, so a link
// always shows even where a letter hides its end. That fits a terminal of 80 columns.
import ./game { View }
import ./grid { Column, Direction, Row, Spot, column_count, row_count }
import ./job { Status }
import ./wall { Wall }
import ./work { Trade, Work }

const wood = "░░░"

// A character for each set of directions that the work leaves in. From the lowest, the index has a
// bit for left, right, down and up, which is the order of Direction.
table line_characters(trade: Trade) -> Str {
  :plumber     => " ═══║╗╔╦║╝╚╩║╣╠╬"
  :electrician => " ───│┐┌┬│┘└┴│┤├┼"
}

table job_brackets(status: Status) -> (Str, Str) {
  :open => ("[", "]")
  :done => ("*", "*")
  :lost => ("x", "x")
}

pub fn draw(view: View) -> Text {
  letters = line_of(" ", column => " {grid.column_letter(column)}  ")
  var text = line_of(" ", column => "{hole_count(view.wall, column)} ") + letters
  for row in reverse 0..row_count {
    text.add(line_of("{row + 1}", column => spot_and_gap(view, Spot { column, row })))
    if row > 0 {
      text.add(line_of(" ", column => "{gap_below(view.wall.work, Spot { column, row })} "))
    }
  }

  text + letters
}

fn line_of(label: Str, part: fn(Column) -> Text) -> Text {
  var line = "{label} "
  for column in 0..column_count { line.add(part(column)) }
  _ = line.pop()  // There's no gap after the last column.
  "{(line + label).trim_end()}\n"
}

fn hole_count(wall: Wall, column: Column) -> Text {
  stud = Spot { column, row: 0 }.stud() else return "   "
  "{wall.work.holes(stud)}/{wall.allowances[stud]}"
}

fn laid_toward(work: Work, spot: Spot, direction: Direction) -> Trade? {
  work.laid_between(spot, try spot.step(direction))
}

table level_line(owner: Trade?) -> Str {
  some(:plumber)     => "═"
  some(:electrician) => "─"
  none               => " "
}

fn spot_and_gap(view: View, spot: Spot) -> Text {
  work = view.wall.work
  gap = level_line(laid_toward(work, spot, :right))
  center = symbol(view.wall, spot)
  if spot.stud() is not none {
    return if work.is_bare(spot) { "{wood} " } else { "({center}){gap}" }
  }

  (before, after) = match view.jobs.first_where(each => each.job.fixture == spot) {
    some(shown) => job_brackets(shown.status)
    none => (level_line(laid_toward(work, spot, :left)), gap)
  }

  "{before}{center}{after}{gap}"
}

fn symbol(wall: Wall, spot: Spot) -> Char {
  for trade in Trade.all {
    if spot == trade.hub { return initial(trade.hub_name) }
  }

  if wall.fixtures.get(spot) is some(trade) { return initial(trade.fixture_name) }

  work = wall.work
  match Trade.all.filter(trade => work.has_work(trade, spot)) {
    [] => if work.is_under_joint(spot) { ':' } else { '·' }
    [trade] => line_character(work, trade, spot)
    else => if work.runs(:plumber, spot, :level) { '╪' } else { '╫' }
  }
}

fn initial(name: Str) -> Char { Char(name[0].upper_ascii()) }

fn line_character(work: Work, trade: Trade, spot: Spot) -> Char {
  exits = Direction.all.sum(each => Int(laid_toward(work, spot, each) == trade) << Int(each))
  line_characters(trade).char_list()[exits]
}

fn gap_below(work: Work, spot: Spot) -> Str {
  if spot.stud() is not none { return wood }
  match laid_toward(work, spot, :down) {
    some(:plumber) => " ║ "
    some(:electrician) => " │ "
    none => if work.is_under_joint(spot) { " : " } else { "   " }
  }
}
