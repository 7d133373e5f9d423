import ./deal { Deal }
import ./game { Game }
import ./helpers { spot, wall_with }
import ./job { Job }

fn sample_seen_by(viewer: Trade) -> Text {
  built = wall_with(
    pipes: "J1-J4 J4-G4 G4-F4 F4-F5 J4-J6 J2-L2",
    wires: "J7-I7 I7-I5 I5-L5 L5-N5 I7-G7 G7-G4 G4-G3",
  )
  jobs: List<Job> = [
    Job { trade: :plumber, fixture: spot("F5") },
    Job { trade: :electrician, fixture: spot("N3") },
  ]
  draw(Game(Deal { wall: built, jobs }).view(viewer))
}

test "an open job is marked only for its owner" {
  expect sample_seen_by(:plumber) == sample_seen_by(:electrician).replace("[O]", " O ")
}

test "a wall fits in 80 columns" (seed: Int, viewer: Trade) {
  expect draw(Game(deal.from_seed(seed)).view(viewer)).lines().all(line => line.char_count() < 80)
}

test "the drawing shows pipes, wires, crossings, holes, drips and jobs" {
  expect sample_seen_by(:electrician) == """
                  0/2             2/2             2/2             0/2
       A   B   C   D   E   F   G   H   I   J   K   L   M   N   O   P   Q   R   S
    7  ·   ·   ·  ░░░  ·   ·   ┌──(─)──┬───P   ·  ░░░  ·   ·   ·  ░░░  ·   ·   · 7
                  ░░░          │  ░░░  │          ░░░             ░░░
    6  ·   ·   ·  ░░░  ·   ·   │  ░░░  │   ║   ·  ░░░  ·   ·   ·  ░░░  ·   ·   · 6
                  ░░░          │  ░░░  │   ║      ░░░             ░░░
    5  ·   ·   ·  ░░░  ·  *S*  │  ░░░  └───╫──────(─)───────   ·  ░░░  ·   ·   · 5
                  ░░░      ║   │  ░░░      ║      ░░░             ░░░
    4  ·   ·   ·  ░░░  ·   ╚═══╪══(═)══════╣   ·  ░░░  ·   ·   ·  ░░░  ·   ·   · 4
                  ░░░      :   │  ░░░      ║      ░░░             ░░░
    3  ·   ·   ·  ░░░  ·   :   │  ░░░  ·   ║   ·  ░░░  ·  [O]  ·  ░░░  ·   ·   · 3
                  ░░░      :      ░░░      ║      ░░░             ░░░
    2  ·   ·   ·  ░░░  ·   :   ·  ░░░  ·   ╠══════(═)  ·   ·   ·  ░░░  ·   ·   · 2
                  ░░░      :      ░░░      ║      ░░░             ░░░
    1  ·   ·   ·  ░░░  ·   :   ·  ░░░  ·   D   ·  ░░░  ·   ·   ·  ░░░  ·   ·   · 1
       A   B   C   D   E   F   G   H   I   J   K   L   M   N   O   P   Q   R   S

    """
}
