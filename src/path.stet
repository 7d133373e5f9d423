// Decides whether a sink or an outlet is joined to its hub by what has been laid.
import ./grid { Spot }
import ./work { Trade, Work }

// A path leads from a fixture to the trade's hub, one spot at a time. A sink's path never rises.
pub spec fn is_path(trade: Trade, fixture: Spot, spots: [Spot]) -> Bool {
  starts_path(trade, fixture, spots) and spots[spots.size - 1] == trade.hub
}

pub spec fn starts_path(trade: Trade, fixture: Spot, spots: [Spot]) -> Bool {
  spots.size > 0 and spots[0] == fixture and every i in 1..spots.size {
    spots[i - 1].is_beside(spots[i]) and (trade is :electrician or spots[i].row <= spots[i - 1].row)
  }
}

pub spec fn is_laid(work: Work, trade: Trade, spots: [Spot]) -> Bool {
  every i in 1..spots.size { work.laid_between(spots[i - 1], spots[i]) == trade }
}

pub spec fn is_joined(work: Work, trade: Trade, fixture: Spot) -> Bool {
  any spots: List<Spot> {
    is_path(trade, fixture, spots) and is_laid(work, trade, spots)
  }
}

pub spec fn has_no_loop(spots: [Spot]) -> Bool {
  every j in 0..spots.size {
    every i in 0..j { spots[i] != spots[j] }
  }
}

// Whether a path may take this step on its way to the hub.
pub fn can_flow(trade: Trade, from: Spot, to: Spot) -> Bool {
  trade is :electrician or to.row <= from.row
}

fn flows(work: Work, trade: Trade, from: Spot, to: Spot) -> Bool {
  can_flow(trade, from, to) and work.laid_between(from, to) == trade
}

// Searches the trade's own work, breadth first, for a path from the fixture to the hub.
pub fn find_laid(work: Work, trade: Trade, fixture: Spot) -> List<Spot>? {
  claim (result is not none) == is_joined(work, trade, fixture)
  claim if result is some(spots) {
    is_path(trade, fixture, spots) and is_laid(work, trade, spots) and has_no_loop(spots)
  }

  var reached: List<Spot> = [fixture], ways: List<List<Spot>> = [[fixture]], explored: Size = 0
  while explored < reached.size {
    invariant are_ways_to(work, trade, fixture, ways, reached)

    // No laid link leads from an explored spot to one that the search has missed.
    invariant every i in 0..explored { is_explored(work, trade, reached[i], reached) }

    here = reached[explored]
    if here == trade.hub { return ways[explored] }
    neighbors = here.neighbors()
    for at, next in neighbors {
      invariant are_ways_to(work, trade, fixture, ways, reached)
      invariant every i in 0..explored { is_explored(work, trade, reached[i], reached) }
      invariant every i in 0..at {
        if flows(work, trade, here, neighbors[i]) { reached.has(neighbors[i]) }
      }

      if flows(work, trade, here, next) and not reached.has(next) {
        reached.push(next)
        ways.push(ways[explored] + [next])
      }
    }

    explored += 1
  }

  prove every spots: List<Spot> {
    if is_path(trade, fixture, spots) { not is_laid(work, trade, spots) }
  } by {
    stays_inside(work, trade, fixture, reached, spots)
  }

  none
}

spec fn are_ways_to(
  work: Work,
  trade: Trade,
  fixture: Spot,
  ways: [List<Spot>],
  reached: [Spot],
) -> Bool {
  ways.size == reached.size and every i, way in ways {
    starts_path(trade, fixture, way)
      and is_laid(work, trade, way)
      and has_no_loop(way)
      and way[way.size - 1] == reached[i]
      and every spot in way { reached.has(spot) }
  }
}

spec fn is_explored(work: Work, trade: Trade, spot: Spot, reached: [Spot]) -> Bool {
  spot != trade.hub and every next: Spot {
    if spot.is_beside(next) and flows(work, trade, spot, next) { reached.has(next) }
  }
}

proof fn stays_inside(work: Work, trade: Trade, fixture: Spot, reached: [Spot], spots: [Spot]) {
  require reached.has(fixture), every spot in reached { is_explored(work, trade, spot, reached) }
  claim if is_path(trade, fixture, spots) { not is_laid(work, trade, spots) }

  if is_path(trade, fixture, spots) and is_laid(work, trade, spots) {
    prove every i in 0..spots.size { reached.has(spots[i]) }
  }
}
