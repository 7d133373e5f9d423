import random
import ./deal { Deal }
import ./game { Game }
import ./helpers { random_piece, spot, useful_piece, wall_with }
import ./job { Job }

fn sample_seen_by(viewer: Trade) -> Text {
  built = wall_with(
    pipes: "J1-J4 J4-G4 G4-F4 F4-F5 J4-J6 J2-L2",
    wires: "J7-I7 I7-I5 I5-L5 L5-N5 I7-G7 G7-G4 G4-G3",
  )
  jobs: List<Job> = [
    Job { trade: :plumber, fixture: spot("F5") },
    Job { trade: :electrician, fixture: spot("N3") },
  ]
  draw(Game(Deal { wall: built, jobs }).view(viewer))
}

test "an open job is marked only for its owner" {
  expect sample_seen_by(:plumber) == sample_seen_by(:electrician).replace("[O]", " O ")
}

test "a wall fits in 80 columns" (seed: Int, viewer: Trade) {
  expect draw(Game(deal.from_seed(seed)).view(viewer)).lines().all(line => line.char_count() < 80)
}

test "the drawing shows pipes, wires, crossings, holes, drips and jobs" {
  expect sample_seen_by(:electrician) == """
                  0/2             2/2             2/2             0/2
       A   B   C   D   E   F   G   H   I   J   K   L   M   N   O   P   Q   R   S
    7  ·   ·   ·  ░░░  ·   ·   ┌──(─)──┬───P   ·  ░░░  ·   ·   ·  ░░░  ·   ·   · 7
                  ░░░          │  ░░░  │          ░░░             ░░░
    6  ·   ·   ·  ░░░  ·   ·   │  ░░░  │   ║   ·  ░░░  ·   ·   ·  ░░░  ·   ·   · 6
                  ░░░          │  ░░░  │   ║      ░░░             ░░░
    5  ·   ·   ·  ░░░  ·  *S*  │  ░░░  └───╫──────(─)───────   ·  ░░░  ·   ·   · 5
                  ░░░      ║   │  ░░░      ║      ░░░             ░░░
    4  ·   ·   ·  ░░░  ·   ╚═══╪══(═)══════╣   ·  ░░░  ·   ·   ·  ░░░  ·   ·   · 4
                  ░░░      :   │  ░░░      ║      ░░░             ░░░
    3  ·   ·   ·  ░░░  ·   :   │  ░░░  ·   ║   ·  ░░░  ·  [O]  ·  ░░░  ·   ·   · 3
                  ░░░      :      ░░░      ║      ░░░             ░░░
    2  ·   ·   ·  ░░░  ·   :   ·  ░░░  ·   ╠══════(═)  ·   ·   ·  ░░░  ·   ·   · 2
                  ░░░      :      ░░░      ║      ░░░             ░░░
    1  ·   ·   ·  ░░░  ·   :   ·  ░░░  ·   D   ·  ░░░  ·   ·   ·  ░░░  ·   ·   · 1
       A   B   C   D   E   F   G   H   I   J   K   L   M   N   O   P   Q   R   S

    """
}

data Picture { lines: List<List<Char>> }

// The character in the middle of the spot, or that many characters to its right or below it.
fn Picture.at(self, place: Spot, right: Int = 0, down: Int = 0) -> Char {
  @lines[14 - 2 * place.row + down].get(3 + 4 * place.column + right) else ' '
}

fn Picture.owner_toward(self, place: Spot, direction: Direction) -> Trade? {
  match @at(place, 2 * direction.columns, -direction.rows) {
    '═' | '║' => :plumber
    '─' | '│' => :electrician
    else => none
  }
}

table corners_open_to(direction: Direction) -> Str {
  :left  => "╝╩╗╦╣╬┘┴┐┬┤┼"
  :right => "╚╩╔╦╠╬└┴┌┬├┼"
  :up    => "╝╚╩╣╠╬┘└┴┤├┼"
  :down  => "╗╔╦╣╠╬┐┌┬┤├┼"
}

fn Picture.expect_spot(self, view: View, place: Spot) {
  work = view.wall.work
  middle = @at(place)
  is_corner = Direction.all.any(each => corners_open_to(each).contains("{middle}"))
  for direction in Direction.all {
    next = grid.spot_at(place.column + direction.columns, place.row + direction.rows) else continue
    owner = work.laid_between(place, next)
    expect @owner_toward(place, direction) == owner
    if is_corner {
      expect corners_open_to(direction).contains("{middle}") == (owner is not none)
    }
  }

  fixture = view.wall.fixtures.get(place)
  expect (middle == 'S') == (fixture == :plumber) and (middle == 'O') == (fixture == :electrician)
  if middle is ':' | '·' { expect (middle == ':') == work.is_under_joint(place) }

  marked: Status? = match "{@at(place, -1)}{@at(place, 1)}" {
    "[]" => :open
    "**" => :done
    "xx" => :lost
    else => none
  }

  expect marked == view.jobs.first_where(each => each.job.fixture == place)?.status
}

fn Picture.expect_stud(self, wall: Wall, stud: grid.Stud) {
  column = grid.stud_column(stud)
  holes = List.filled_by(row_count, row => @at(Spot { column, row }, -1)).count(c => c == '(')
  label = [-1, 0, 1].map(right => "{@at(Spot { column, row: row_count - 1 }, right, -2)}")
  expect label.join("") == "{holes}/{wall.allowances[stud]}" and holes == wall.work.holes(stud)
}

test "a game's wall and jobs can be read back from its drawing" {
  seed = each(0..30)
  var duel = Game(deal.from_seed(seed)), rng = random.new(seed)
  for _ in 0..10 * seed {
    turn = duel.view(:plumber).turn
    useful = if rng.chance(0.2) { useful_piece(duel.view(turn)) } else { none }
    duel.play(turn, :lay(useful else random_piece(edit rng))) catch _ {}
  }

  for viewer in Trade.all {
    view = duel.view(viewer)
    picture = Picture { lines: draw(view).lines().map(line => line.char_list()) }
    for stud in 0..grid.stud_count { picture.expect_stud(view.wall, stud) }
    for column in 0..column_count {
      for row in 0..row_count { picture.expect_spot(view, Spot { column, row }) }
    }
  }
}
