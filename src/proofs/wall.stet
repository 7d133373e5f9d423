// Why an obstacle only ever stops work that would break one of the wall's rules.
part of wall

pub proof fn laid_link_was_clear(earlier: Wall, later: Wall, trade: Trade, from: Spot, to: Spot) {
  require later.extends(earlier), from.is_beside(to), later.work.laid_between(from, to) == trade
  claim later.work.runs(trade, from, from.axis_to(to))
    and later.work.runs(trade, to, from.axis_to(to))
  claim earlier.obstacle_between(trade, from, to) is none

  // Whatever was in the way then is still there, and the later wall's claims rule it out.
  prove every owner: Trade, spot: Spot, axis: Axis {
    if earlier.work.runs(owner, spot, axis) { later.work.runs(owner, spot, axis) }
  }
}

proof fn laid_hole_was_left(earlier: Wall, later: Wall, trade: Trade, spot: Spot) {
  require later.extends(earlier), later.work.has_work(trade, spot)
  claim if earlier.work.stud_to_drill(spot) is some(stud) { earlier.holes_left(stud) > 0 }

  if earlier.work.stud_to_drill(spot) is some(stud) {
    prove every row in 0..row_count {
      if earlier.work.is_drilled(stud, row) { later.work.is_drilled(stud, row) }
    }

    count_differs_at(
      range_list(0, row_count),
      spot.row,
      row => earlier.work.is_drilled(stud, row),
      row => earlier.work.is_drilled(stud, row) or row == spot.row,
    )
    prove range_list(0, row_count)
        .count(row => earlier.work.is_drilled(stud, row) or row == spot.row)
      <= later.work.holes(stud)
  }
}
