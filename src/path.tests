import ./helpers { spot, wall_with }

fn drains(pipes: Str) -> Bool {
  find_laid(wall_with(pipes).work, :plumber, spot("F5")) is not none
}

fn has_power(wires: Str) -> Bool {
  find_laid(wall_with(wires: wires).work, :electrician, spot("N3")) is not none
}

test "a sink drains through pipes that are level or fall" {
  expect drains("J1-G1 G1-F1 F1-F4 F4-F5")
  expect drains("J1-J4 J4-G4 G4-G5 G5-E5")
}

test "a sink isn't joined by a pipe that stops beside it" {
  expect not drains(each("", "J1-G1 G1-F1 F1-F4"))
}

test "a sink doesn't drain if its path rises anywhere" {
  expect not drains("J1-G1 G1-G4 G4-G6 G6-F6 F6-F5")  // at the sink
  expect not drains("J1-J3 J3-G3 G3-G2 G2-F2 F2-F5")  // partway, though it stays below the sink
}

test "a path that rises doesn't spoil another that doesn't" {
  expect drains("J1-J3 J3-G3 G3-G2 G2-F2 F2-F5 F3-G3")
}

test "a wire may rise and fall" {
  expect has_power("J7-M7 M7-M4 M4-M1 M1-N1 N1-N3")
  expect not has_power("J7-M7 M7-M4 M4-M1 M1-N1 N1-N2")
}

test "water doesn't flow along a wire" {
  built = wall_with(pipes: "J1-J2", wires: "J7-J4 J4-J2")
  expect find_laid(built.work, :plumber, spot("J3")) is none
}
