// A copy of a wall that's quick to change and to search, on which the master tries out its ideas.
// It repeats the rules in wall.stet, but only advises: the real wall has the last word.
import ./grid { Axis, Direction, Piece, Spot, Stud, stud_count }
import ./spots { Spots }
import ./wall { Wall }
import ./work { Trade }

const everywhere: Spots = Spots.such_that(_ => true)
const in_studs: Spots = Spots.such_that(spot => spot.stud() is not none)

// One trade's part of the wall. `links` has the spots that its work leaves in each direction.
data Layer { reserved: Spots, links: [Spots; 4] }

fn Layer.runs(self, axis: Axis) -> Spots {
  [left, right, down, up] = @links
  if axis is :level { left.plus(right) } else { down.plus(up) }
}

fn Layer.work(self) -> Spots { @runs(:level).plus(@runs(:upright)) }

pub type Sketch { layers: [Layer; 2], holes_left: [Int; stud_count], full_studs: Spots }

pub fn Sketch.new(wall: Wall) -> Sketch {
  var holes_left = [0; stud_count]
  for stud in 0..stud_count { holes_left[stud] = wall.holes_left(stud) }
  Sketch {
    layers: [layer_of(wall, :plumber), layer_of(wall, :electrician)],
    holes_left,
    full_studs: find_full_studs(holes_left),
  }
}

fn layer_of(wall: Wall, trade: Trade) -> Layer {
  var links = [Spots(); 4]
  for direction in Direction.all {
    links[Int(direction)] = Spots.such_that(
      spot => spot.step(direction) is some(next) and wall.work.laid_between(spot, next) == trade
    )
  }

  Layer { reserved: Spots.such_that(spot => wall.is_reserved_for(trade, spot)), links }
}

fn find_full_studs(holes_left: [Int; stud_count]) -> Spots {
  Spots.such_that(spot => spot.stud() is some(stud) and holes_left[stud] == 0)
}

// The piece has to be one that `pieces` lists.
pub fn Sketch.with_piece(self, trade: Trade, piece: Piece) -> Sketch {
  var later = self, at = piece.from
  work = @layers[Int(trade)].work()
  direction = piece.direction()
  while at != piece.to {
    later.layers[Int(trade)].links[Int(direction)].add(at)
    at = at.step_toward(piece.to)
    later.layers[Int(trade)].links[Int(direction.opposite())].add(at)
    if at.stud() is some(stud) and not work.has(at) {
      later.holes_left[stud] -= 1
      if later.holes_left[stud] == 0 { later.full_studs = find_full_studs(later.holes_left) }
    }
  }

  later
}

// Where a trade may go. `exits` has the spots that a new link may leave in each direction.
data Room { exits: [Spots; 4], turns: Spots }

fn Sketch.room_for(self, trade: Trade) -> Room {
  own = @layers[Int(trade)]
  rival = @layers[Int(trade.rival())]
  var clear = everywhere
    .without(rival.reserved)
    .without(in_studs.within(rival.work()))
    .without(@full_studs.without(own.work()))
  var turns = everywhere
  match trade {
    :plumber => turns = turns.without(rival.work().and_all_above())
    :electrician =>
      clear = clear.without(rival.runs(:level).within(rival.runs(:upright)).and_all_below())
  }

  var exits = [Spots(); 4]
  for i, direction in Direction.all {
    var ends = clear.without(own.runs(direction.axis.across()).without(turns))
    if direction.axis is :upright { ends = ends.without(in_studs) }
    exits[i] =
      ends.within(ends.step(direction.opposite())).without(own.links[i].plus(rival.links[i]))
  }

  Room { exits, turns }
}

// Every piece that the trade may lay, each starting from its own work.
pub fn Sketch.pieces(self, trade: Trade) -> List<Piece> {
  room = @room_for(trade)
  var starts = @layers[Int(trade)].work(), found = List<Piece>()
  starts.add(trade.hub)
  for from in starts.list() {
    for i, direction in Direction.all {
      var to = from
      while from.distance_to(to) < grid.max_piece_length and room.exits[i].has(to) {
        to = to.step(direction) else panic("no exit leads off the wall")
        found.push(Piece { from, to })
      }
    }
  }

  found
}

// How many pieces each fixture needs, or none if it's out of reach. This errs on the hopeful side
// for a route that needs two new holes in one stud, since it doesn't count them.
pub fn Sketch.pieces_needed(self, trade: Trade, fixtures: [Spot]) -> List<Int?> {
  room = @room_for(trade)
  var needed = List<Int?>.filled(fixtures.size, none), count = 0
  var reach = Reach { along: [Spots(); 2] }
  for edit each in reach.along { each.add(trade.hub) }
  loop {
    reach = reach.following(trade, @layers[Int(trade)].links, room.turns)
    for i, fixture in fixtures {
      if needed[i] is none and reach.along.any(each => each.has(fixture)) { needed[i] = count }
    }

    if needed.all(each => each is not none) { return needed }
    further = reach.extended(trade, room.exits, room.turns, grid.max_piece_length)
    if further == reach { return needed }
    reach = further
    count += 1
  }
}

// How far a search has spread from the hub, by the axis along which it may go on from each spot.
data Reach { along: [Spots; 2] }

// Adds every straight run of up to that many of these links.
fn Reach.extended(self, trade: Trade, links: [Spots; 4], turns: Spots, length: Int) -> Reach {
  var along = @along
  for i, direction in Direction.all {
    if trade is :plumber and direction is :down { continue }
    var tips = @along[Int(direction.axis)]
    for _ in 0..length {
      tips = tips.within(links[i]).step(direction)
      along[Int(direction.axis)] = along[Int(direction.axis)].plus(tips)
    }
  }

  corners = along[0].plus(along[1]).within(turns)
  Reach { along: [along[0].plus(corners), along[1].plus(corners)] }
}

// Adds everything that these links lead to.
fn Reach.following(self, trade: Trade, links: [Spots; 4], turns: Spots) -> Reach {
  var reach = self
  loop {
    further = reach.extended(trade, links, turns, grid.max_piece_length)
    if further == reach { return reach }
    reach = further
  }
}
