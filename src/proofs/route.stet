// Why the search in route.stet finds a route exactly when there is one.
part of route

spec fn Tip.points_along(self, spots: [Spot]) -> Bool {
  spots.size > 0
    and @spot == spots[spots.size - 1]
    and if spots.size == 1 {
      @heading is none
    } else {
      @heading == spots[spots.size - 2].axis_to(@spot)
    }
}

spec fn Tip.describes(self, wall: Wall, spots: [Spot]) -> Bool {
  @points_along(spots) and every stud: Stud {
    @holes_left[stud] == wall.holes_left(stud) - new_holes(wall, spots, stud)
  }
}

spec fn Tip.keeps_up_with(self, wall: Wall, spots: [Spot]) -> Bool {
  @points_along(spots) and every stud: Stud {
    @holes_left[stud] >= wall.holes_left(stud) - new_holes(wall, spots, stud)
  }
}

spec fn is_way_to(wall: Wall, trade: Trade, fixture: Spot, way: [Spot], tip: Tip) -> Bool {
  opaque
  path.starts_path(trade, fixture, way) and is_legal(wall, trade, way) and tip.describes(wall, way)
}

spec fn are_ways_to(
  wall: Wall,
  trade: Trade,
  fixture: Spot,
  ways: [List<Spot>],
  tips: [Tip],
) -> Bool {
  ways.size == tips.size and every i, way in ways { is_way_to(wall, trade, fixture, way, tips[i]) }
}

spec fn is_step_covered(wall: Wall, trade: Trade, tip: Tip, next: Spot, tips: [Tip]) -> Bool {
  further = tip.step(wall, trade, next) else return true
  any known in tips { known.covers(further) }
}

spec fn is_explored(wall: Wall, trade: Trade, tip: Tip, tips: [Tip]) -> Bool {
  tip.spot != trade.hub and every next: Spot {
    if tip.spot.is_beside(next) { is_step_covered(wall, trade, tip, next, tips) }
  }
}

proof fn step_follows_the_rules(
  wall: Wall,
  trade: Trade,
  fixture: Spot,
  way: [Spot],
  tip: Tip,
  next: Spot,
) {
  require is_way_to(wall, trade, fixture, way, tip), tip.spot.is_beside(next)
  claim if tip.step(wall, trade, next) is some(further) {
    is_way_to(wall, trade, fixture, way + [next], further)
  }
}

// However far a legal route has got, a search that has run out of tips has one that's as good.
proof fn search_keeps_up(
  wall: Wall,
  trade: Trade,
  start: Tip,
  tips: [Tip],
  spots: [Spot],
  count: Int,
) {
  require start.describes(wall, [start.spot]), tips.has(start)
  require every tip in tips { is_explored(wall, trade, tip, tips) }
  require path.starts_path(trade, start.spot, spots), is_legal(wall, trade, spots)
  require 1 <= count <= spots.size
  claim any tip in tips { tip.keeps_up_with(wall, spots[..count]) }

  if count > 1 {
    search_keeps_up(wall, trade, start, tips, spots, count - 1)
    if tips.first_where(tip => tip.keeps_up_with(wall, spots[..count - 1])) is some(tip) {
      step_keeps_up(wall, trade, spots, count - 1, tip)
      prove is_step_covered(wall, trade, tip, spots[count - 1], tips)
    }
  }
}

proof fn step_keeps_up(wall: Wall, trade: Trade, spots: [Spot], at: Int, tip: Tip) {
  require 1 <= at < spots.size
  require path.starts_path(trade, spots[0], spots), is_legal(wall, trade, spots)
  require tip.keeps_up_with(wall, spots[..at])
  claim tip.step(wall, trade, spots[at]) is some(further)
    and further.keeps_up_with(wall, spots[..at + 1])

  prove every stud: Stud {
    new_holes(wall, spots[..at + 1], stud)
      == new_holes(wall, spots[..at], stud) + Int(wall.work.stud_to_drill(spots[at]) == stud)
  }

  prove every stud: Stud {
    new_holes(wall, spots[..at + 1], stud) <= new_holes(wall, spots, stud)
  }
}

proof fn search_misses_no_route(wall: Wall, trade: Trade, start: Tip, tips: [Tip], spots: [Spot]) {
  require start.describes(wall, [start.spot]), tips.has(start)
  require every tip in tips { is_explored(wall, trade, tip, tips) }
  claim if path.is_path(trade, start.spot, spots) { not is_legal(wall, trade, spots) }

  if path.is_path(trade, start.spot, spots) and is_legal(wall, trade, spots) {
    search_keeps_up(wall, trade, start, tips, spots, spots.size)
  }
}
