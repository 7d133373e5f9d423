import ./deal
import ./helpers { accepted_pieces, cluttered, piece, pieces_taken, spot, view_of, wall_with }
import ./path

// Tries every series of that many pieces, and knows nothing of routes.
fn can_finish_in(count: Int, built: Wall, trade: Trade, fixture: Spot) -> Bool {
  if path.find_laid(built.work, trade, fixture) is not none { return true }
  count > 0
    and accepted_pieces(built, trade).any(
      each => (each.from.column, each.from.row) < (each.to.column, each.to.row)
        and can_finish_in(count - 1, built.with_piece(trade, each), trade, fixture)
    )
}

test "work that's already laid costs nothing" {
  expect pieces_taken(wall_with(), :plumber, [spot("F5")]) == 4
  built = wall_with(pipes: "J1-G1 G1-E1 E1-E4 E4-E5")
  expect choose_piece(view_of(built, :plumber, [spot("F5")])) == piece("E5-F5")
}

test "a pipe that climbs is no help, until a piece gives it a way down" {
  built = wall_with(pipes: "J1-J4 J4-J6 J6-G6 G6-G3 G5-F5")
  expect pieces_taken(built, :plumber, [spot("F5")]) == 1
}

test "a wire goes the long way round if the short way needs too many holes" {
  sinks = Map.of(["I5", "J5", "K5"], name => (spot(name), Trade.plumber))
  expect pieces_taken(Wall([2, 2, 2, 2], sinks), :electrician, [spot("K4")]) == 3
  expect pieces_taken(Wall([2, 2, 1, 2], sinks), :electrician, [spot("K4")]) == 4
  expect pieces_taken(Wall([2, 1, 1, 2], sinks), :electrician, [spot("K4")]) is none
}

test "every open job gets finished, and the one that needs the fewest pieces comes first" {
  seed = each(0..30)
  trade = each(Trade.all)
  built = cluttered(deal.from_seed(seed).wall, seed, 10 * seed)
  fixtures = built.fixtures.keys().filter(fixture => built.fixtures[fixture] == trade)
  open = view_of(built, trade, fixtures).open_jobs().map(each => each.fixture)
  counts = open.map(fixture => pieces_taken(built, trade, [fixture]) else panic("it gave up"))
  expect pieces_taken(built, trade, open) == counts.min()
}

test "no shorter series of pieces would finish a job" {
  seed = each(0..12)
  built = cluttered(deal.from_seed(seed).wall, seed, 20 * seed)
  for fixture, trade in built.fixtures {
    // Trying every series of three would take minutes.
    if pieces_taken(built, trade, [fixture]) is some(count) and count > 0 {
      expect not can_finish_in(min(count - 1, 2), built, trade, fixture)
    }
  }
}
