// The computer's first level, which minds its own work.
import ./game { View }
import ./grid { Direction, Piece, Spot }
import ./route { Tip }
import ./wall { Wall }
import ./work { Trade }

// A route that's being followed from a fixture toward the hub. Once it's there, its last piece
// touches the trade's own work, so that's the one to lay first.
data Lead { tip: Tip, last_piece: Piece? }

// `tips` has all that have been reached, and `leads` those that took the most pieces.
type Search { tips: Map<Spot, List<Tip>> = Map(), leads: List<Lead> = [] }

// A piece for the open job that needs the fewest, which leaves it needing one fewer. The search
// starts from all of them at once, and each round allows one more piece.
pub fn choose_piece(view: View) -> Piece? {
  claim if view.open_jobs().is_empty() { result is none }

  View { wall, viewer: trade, .. } = view
  var search = Search {}
  for each in view.open_jobs() { search.add(Tip.start(wall, each.fixture), none) }
  while not search.leads.is_empty() {
    search.follow_laid_work(wall, trade)
    if search.leads.first_where(lead => lead.tip.spot == trade.hub) is some(lead) {
      return lead.last_piece
    }

    for lead in replace(edit search.leads, []) {
      for direction in Direction.all { search.try_pieces(wall, trade, lead.tip, direction) }
    }
  }

  none
}

fn Search.add(edit self, tip: Tip, last_piece: Piece?) {
  edit known = @tips.get_or_insert(tip.spot, [])
  if known.any(each => each.covers(tip)) { return }
  known.push(tip)
  @leads.push(Lead { tip, last_piece })
}

fn Search.follow_laid_work(edit self, wall: Wall, trade: Trade) {
  var explored = 0
  while explored < @leads.size {
    Lead { tip, last_piece } = @leads[explored]
    for next in tip.spot.neighbors() {
      if wall.work.laid_between(tip.spot, next) != trade { continue }
      if tip.step(wall, trade, next) is some(further) { @add(further, last_piece) }
    }

    explored += 1
  }
}

fn Search.try_pieces(edit self, wall: Wall, trade: Trade, start: Tip, direction: Direction) {
  var tip = start
  for _ in 0..grid.max_piece_length {
    next = tip.spot.step(direction) else return
    if wall.work.laid_between(tip.spot, next) is not none { return }
    tip = tip.step(wall, trade, next) else return
    @add(tip, Piece { from: next, to: start.spot })
  }
}
