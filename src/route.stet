// Decides whether a sink or an outlet could still be joined to its hub, on the wall as it stands.
import ./grid { Axis, Spot, Stud, stud_count }
import ./path
import ./wall { Wall }
import ./work { Trade }

part proofs/route

// A route is a path that's either laid already, or that the trade would be allowed to finish.
pub spec fn has_route(wall: Wall, trade: Trade, fixture: Spot) -> Bool {
  any spots: List<Spot> {
    path.is_path(trade, fixture, spots) and is_legal(wall, trade, spots)
  }
}

pub spec fn is_legal(wall: Wall, trade: Trade, spots: [Spot]) -> Bool {
  is_clear(wall, trade, spots)
    and (trade is :electrician or never_turns_over_wire(wall, spots))
    and every stud: Stud { new_holes(wall, spots, stud) <= wall.holes_left(stud) }
}

pub spec fn is_clear(wall: Wall, trade: Trade, spots: [Spot]) -> Bool {
  every i in 1..spots.size { wall.obstacle_between(trade, spots[i - 1], spots[i]) is none }
}

pub spec fn never_turns_over_wire(wall: Wall, spots: [Spot]) -> Bool {
  every i in 1..spots.size - 1 {
    spots[i - 1].axis_to(spots[i]) == spots[i].axis_to(spots[i + 1])
      or not wall.work.is_over_wire(spots[i])
  }
}

pub spec fn new_holes(wall: Wall, spots: [Spot], stud: Stud) -> Int {
  spots.count(spot => wall.work.stud_to_drill(spot) == stud)
}

// All that matters about a partial route for how it can go on. Holes are counted, since a wire
// that doubles back may need several in one stud.
pub data Tip { spot: Spot, heading: Axis?, holes_left: [Int; stud_count] }

pub fn Tip.start(wall: Wall, spot: Spot) -> Tip {
  claim result.describes(wall, [spot])

  var holes_left = [0; stud_count]
  for stud in 0..stud_count {
    holes_left[stud] = wall.holes_left(stud) - Int(wall.work.stud_to_drill(spot) == stud)
  }

  Tip { spot, heading: none, holes_left }
}

// Returns none if the route can't go on to that neighbor.
pub fn Tip.step(self, wall: Wall, trade: Trade, next: Spot) -> Tip? {
  if not path.can_flow(trade, @spot, next) { return none }
  if wall.obstacle_between(trade, @spot, next) is not none { return none }

  heading = @spot.axis_to(next)
  is_turn = @heading == heading.across()
  if trade is :plumber and is_turn and wall.work.is_over_wire(@spot) { return none }

  var holes_left = @holes_left
  if wall.work.stud_to_drill(next) is some(stud) {
    if holes_left[stud] <= 0 { return none }
    holes_left[stud] -= 1
  }

  Tip { spot: next, heading, holes_left }
}

// Whether this tip can go on in every way that the other can.
pub fn Tip.covers(self, other: Tip) -> Bool {
  claim result
    == (@spot == other.spot
      and @heading == other.heading
      and every stud: Stud { @holes_left[stud] >= other.holes_left[stud] })

  if @spot != other.spot or @heading != other.heading { return false }
  for stud in 0..stud_count {
    if @holes_left[stud] < other.holes_left[stud] { return false }
  }

  true
}

// Searches breadth first for a route from the fixture to the hub.
pub fn find(wall: Wall, trade: Trade, fixture: Spot) -> List<Spot>? {
  claim (result is not none) == has_route(wall, trade, fixture)
  claim if result is some(spots) {
    path.is_path(trade, fixture, spots) and is_legal(wall, trade, spots)
  }

  start = Tip.start(wall, fixture)
  if start.holes_left.any(left => left < 0) { return none }

  var tips: List<Tip> = [start], ways: List<List<Spot>> = [[fixture]], explored: Size = 0
  while explored < tips.size {
    invariant are_ways_to(wall, trade, fixture, ways, tips)
    invariant every i in 0..explored { is_explored(wall, trade, tips[i], tips) }

    tip = tips[explored]
    if tip.spot == trade.hub { return ways[explored] }
    neighbors = tip.spot.neighbors()
    for at, next in neighbors {
      invariant every i in 0..explored { is_explored(wall, trade, tips[i], tips) }
      invariant every i in 0..at { is_step_covered(wall, trade, tip, neighbors[i], tips) }

      further = tip.step(wall, trade, next) else continue
      if tips.any(known => known.covers(further)) { continue }
      proof step_follows_the_rules(wall, trade, fixture, ways[explored], tip, next)
      tips.push(further)
      ways.push(ways[explored] + [next])
    }

    explored += 1
  }

  prove every spots: List<Spot> {
    if path.is_path(trade, fixture, spots) { not is_legal(wall, trade, spots) }
  } by {
    search_misses_no_route(wall, trade, start, tips, spots)
  }

  none
}
