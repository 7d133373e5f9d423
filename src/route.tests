import ./grid { Piece }
import ./helpers { cluttered, spot, wall_with }

fn can_drain(built: Wall) -> Bool { find(built, :plumber, spot("F5")) is not none }

fn can_power(built: Wall) -> Bool { find(built, :electrician, spot("N3")) is not none }

test "a full stud cuts off a trade that has no hole in it" {
  expect can_drain(wall_with(wires: "J7-G7 G7-G6"))
  expect not can_drain(wall_with(wires: "J7-G7 G7-G6 G6-H6"))
  expect not can_power(wall_with(pipes: "J1-M1 M1-M2 M2-L2"))
}

test "a hole only helps a sink that's at least as high" {
  expect can_drain(wall_with(pipes: "J1-J4 J4-J5 J5-H5", wires: "J7-H7"))
  expect not can_drain(wall_with(pipes: "J1-J4 J4-J6 J6-H6", wires: "J7-H7"))
}

test "a joint above an outlet cuts it off, but a straight pipe doesn't" {
  expect can_power(wall_with(pipes: "J1-J4 J4-M4 M4-N4"))
  expect not can_power(wall_with(pipes: "J1-J4 J4-M4 M4-N4 N4-N5"))
}

test "a joint in the top row closes its whole column to wire" {
  expect can_power(wall_with(pipes: "J1-K1 K1-K4 K4-K7"))
  expect not can_power(wall_with(pipes: "J1-K1 K1-K4 K4-K7 K7-L7"))
}

test "a sink is cut off if every place where its pipe could turn is above a wire" {
  wires = "J7-J4 J7-K7 K7-K4 J4-G4 G4-D4 D4-A4"
  expect can_drain(wall_with(wires: "{wires} K4-L4"))  // straight down, across the wire
  expect can_drain(wall_with(wires: "{wires} F4-F3"))  // through stud L and back
  expect not can_drain(wall_with(wires: "{wires} K4-L4 F4-F3"))
}

test "a wire that has to double back needs two holes in one stud" {
  sinks = Map.of(["I5", "J5", "K5"], name => (spot(name), Trade.plumber))
  expect find(Wall([2, 2, 1, 2], sinks), :electrician, spot("J3")) is not none
  expect find(Wall([2, 1, 1, 2], sinks), :electrician, spot("J3")) is none
}

test "on a cluttered wall, a route that's found can really be laid" (seed: u32, tries: u8) {
  built = cluttered(wall_with(), seed, 4 * Int(tries))
  for fixture, trade in built.fixtures {
    spots = find(built, trade, fixture) else continue
    var finished = built
    for i in reverse 1..spots.size {
      if finished.work.laid_between(spots[i], spots[i - 1]) == trade { continue }
      finished = finished.with_piece(trade, Piece { from: spots[i], to: spots[i - 1] })
    }

    expect path.find_laid(finished.work, trade, fixture) is not none
  }
}
