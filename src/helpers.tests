// Shorthand that the other tests share.
import random
import ./apprentice
import ./deal { Deal }
import ./game { Game, Move, View }
import ./grid { Piece, Spot }
import ./job { Job }
import ./path
import ./route
import ./wall { Wall }
import ./work { Trade }

pub fn spot(name: Str) -> Spot { grid.parse_spot(name) else panic("not a spot") }

// Reads a piece such as "J1-G1".
pub fn piece(ends: Str) -> Piece { Piece { from: spot(ends[..2]), to: spot(ends[3..]) } }

// A wall with a sink at F5, an outlet at N3 and two holes to a stud. The pipes are laid first.
pub fn wall_with(pipes: Str = "", wires: Str = "") -> Wall {
  fixtures = Map.of_pairs([(spot("F5"), Trade.plumber), (spot("N3"), Trade.electrician)])
  var built = Wall([2, 2, 2, 2], fixtures)
  for ends in pipes.words() { built = built.with_piece(:plumber, piece(ends)) }
  for ends in wires.words() { built = built.with_piece(:electrician, piece(ends)) }
  built
}

// Reads "pass", "time_out" or a piece.
pub fn move_named(word: Str) -> Move {
  match word {
    "pass" => :pass
    "time_out" => :time_out
    else => :lay(piece(word))
  }
}

// Plays the moves in turn, the plumber's first, in a game whose jobs are the named fixtures.
pub fn game_after(moves: Str, fixtures: Str = "F5 N3", built: Wall = wall_with()) -> Game {
  jobs =
    fixtures.words().map(name => Job { trade: built.fixtures[spot(name)], fixture: spot(name) })
  var duel = Game(Deal { wall: built, jobs })
  for word in moves.words() { duel.play(duel.view(:plumber).turn, move_named(word)) }
  duel
}

// A piece of any length, in any direction, at any place. Most such pieces are refused.
pub fn random_piece(edit rng: random.Rng) -> Piece {
  loop {
    from = Spot { column: rng.below(grid.column_count), row: rng.below(grid.row_count) }
    steps = rng.between(-grid.max_piece_length, grid.max_piece_length)
    (across, up) = if rng.chance(0.5) { (steps, 0) } else { (0, steps) }
    to = grid.spot_at(from.column + across, from.row + up) else continue
    if to != from { return Piece { from, to } }
  }
}

// The next step along a route for one of the player's open jobs.
pub fn useful_piece(view: View) -> Piece? {
  wanted = try view.jobs.first_where(each => each.status is :open)
  spots =
    route.find(view.wall, view.viewer, wanted.job.fixture) else panic("an open job has a route")
  for i in reverse 1..spots.size {
    piece = Piece { from: spots[i], to: spots[i - 1] }
    if view.wall.work.laid_between(piece.from, piece.to) is none { return piece }
  }

  panic("an open job has something left to lay")
}

// Every piece that the wall accepts from the trade, each way round.
pub fn accepted_pieces(built: Wall, trade: Trade) -> List<Piece> {
  var found = List<Piece>()
  spots = all_spots()
  for from in spots {
    for to in spots {
      candidate = grid.piece_between(from, to) else continue
      _ = built.with_piece(trade, candidate) catch _ { continue }
      found.push(candidate)
    }
  }

  found
}

pub fn all_spots() -> List<Spot> {
  List.filled_by(grid.column_count * grid.row_count, i => Spot {
    column: i / grid.row_count,
    row: i % grid.row_count,
  })
}

// The wall after each trade has tried that many random pieces.
pub fn cluttered(bare: Wall, seed: Int, tries: Int) -> Wall {
  var rng = random.new(seed), built = bare
  for _ in 0..tries {
    for trade in Trade.all {
      built = built.with_piece(trade, random_piece(edit rng)) catch _ { continue }
    }
  }

  built
}

// The view of a player whose jobs are these fixtures.
pub fn view_of(built: Wall, trade: Trade, fixtures: [Spot]) -> View {
  Game(Deal { wall: built, jobs: fixtures.map(fixture => Job { trade, fixture }) }).view(trade)
}

// How many pieces the apprentice lays to finish one of these jobs, or none if it gives up at once.
pub fn pieces_taken(start: Wall, trade: Trade, fixtures: [Spot]) -> Int? {
  var built = copy start, count = 0
  while fixtures.all(fixture => path.find_laid(built.work, trade, fixture) is none) {
    chosen = apprentice.choose_piece(view_of(built, trade, fixtures))
    expect chosen is not none or count == 0
    built = built.with_piece(trade, try chosen)
    count += 1
  }

  count
}
