// The computer's second level, which also blocks its rival and guards its own routes. Its effort is
// counted in pieces and never in time, so a busy server doesn't change its mind. The weights were
// chosen on seeds 101 to 300, so that seeds 1 to 100 are a fair measure of its strength.
import ./apprentice
import ./game { View }
import ./grid { Piece, Spot }
import ./job { Job }
import ./sketch { Sketch }
import ./spots { Spots }
import ./wall { Wall }
import ./work { Trade }

const shortlist_size = 12     // how many pieces get a closer look
const half_value_pieces = 12  // A fixture that needs this many is worth half of one that's joined.

// What each of a fixture's points counts for.
const own_weight = 10
const rivals_weight = 5
const progress_weight = 2  // for each piece by which the rival has come nearer to it

// The fixtures that a trade may be after, and what each is worth.
data Aims { trade: Trade, fixtures: List<Spot>, values: List<Int> }
data Contest { own: Aims, rival: Aims }

pub fn choose_piece(view: View) -> Piece? {
  trade = view.viewer
  contest = Contest { own: own_aims(view), rival: guess_aims(view.wall, trade.rival()) }
  drawn = Sketch(view.wall)
  ranked = drawn.pieces(trade)
    .map(piece => (piece, contest.lead(drawn.with_piece(trade, piece))))
    .sorted_by(((_, lead)) => -lead)

  var best: Piece? = none, best_outlook = contest.outlook(drawn)
  for (piece, _) in ranked.first_items(shortlist_size) {
    outlook = contest.outlook(drawn.with_piece(trade, piece))
    if outlook > best_outlook {
      best = piece
      best_outlook = outlook
    }
  }

  // If no piece looks better than a pass, it gets on with any job that's open.
  best else apprentice.choose_piece(view)
}

fn own_aims(view: View) -> Aims {
  jobs = view.open_jobs()
  Aims {
    trade: view.viewer,
    fixtures: jobs.map(each => each.fixture),
    values: jobs.map(each => each.points() * own_weight),
  }
}

// Any of the trade's fixtures may be a job, and those that its work is heading for are likelier.
fn guess_aims(wall: Wall, trade: Trade) -> Aims {
  // These go by position, since a player isn't shown the order in which they were dealt.
  fixtures = Spots.such_that(spot => wall.fixtures.get(spot) == trade).list()
  needed_at_first = Sketch(Wall(wall.allowances, wall.fixtures)).pieces_needed(trade, fixtures)
  needed_now = Sketch(wall).pieces_needed(trade, fixtures)
  values = List.filled_by(fixtures.size, i => {
    progress = match (needed_at_first[i], needed_now[i]) {
      (some(first), some(now)) if now < first => first - now
      else => 0
    }

    Job { trade, fixture: fixtures[i] }.points() * (rivals_weight + progress * progress_weight)
  })

  Aims { trade, fixtures, values }
}

// A fixture counts in full once it's joined, for less the more pieces it needs, and not at all if
// it's cut off.
fn Aims.prospects(self, drawn: Sketch) -> Int {
  var total = 0
  for i, needed in drawn.pieces_needed(@trade, @fixtures) {
    if needed is some(count) {
      total += @values[i] * (1000 * half_value_pieces / (half_value_pieces + count))
    }
  }

  total
}

fn Contest.lead(self, drawn: Sketch) -> Int { @own.prospects(drawn) - @rival.prospects(drawn) }

// How a wall looks with the rival to move. Counting their worst reply guards a route. Counting
// what can be done next, if they mind their own work, finds a block that takes two pieces.
fn Contest.outlook(self, drawn: Sketch) -> Int {
  attacked = after_best_move(drawn, @rival.trade, later => -@lead(later))
  left_alone = after_best_move(drawn, @rival.trade, later => @rival.prospects(later))
  followed_up = after_best_move(left_alone, @own.trade, later => @lead(later))
  @lead(attacked) + 2 * @lead(followed_up)
}

// The wall after whichever of the trade's moves has the most merit, which may be a pass.
fn after_best_move(drawn: Sketch, trade: Trade, merit: fn(Sketch) -> Int) -> Sketch {
  piece = drawn.pieces(trade).max_by(each => merit(drawn.with_piece(trade, each))) else return drawn
  later = drawn.with_piece(trade, piece)
  if merit(later) > merit(drawn) { later } else { drawn }
}
