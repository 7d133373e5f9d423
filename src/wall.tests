import ./helpers { piece, spot, wall_with }

const stud_h: Stud = 1

test "a piece fills every link between its ends, and no other" {
  built = wall_with(pipes: "J1-J3")
  expect built.work.laid_between(spot("J1"), spot("J2")) == :plumber
  expect built.work.laid_between(spot("J3"), spot("J2")) == :plumber
  expect built.work.is_bare(spot(each("J4", "I1", "K2")))
}

test "one end of a piece has to touch the player's own work" {
  expect wall_with(pipes: "J1-J4 K3-J3") == wall_with(pipes: "J4-J1 J3-K3")
  expect wall_with(pipes: "A1-B1") fails :detached
  expect wall_with(pipes: "J1-J4", wires: "J4-K4") fails :detached
}

test "nothing is laid on top of other work" {
  expect wall_with(pipes: "J1-J3 J2-J4") fails :occupied(_, _)
  expect wall_with(pipes: "J1-J4 J4-J5", wires: "J7-J4") fails :occupied(_, _)
}

test "a wire may cross a straight pipe" {
  built = wall_with(pipes: "J1-J4 J4-J6", wires: "J7-I7 I7-I5 I5-K5")
  expect built.work.has_work(each(Trade.all), spot("J5"))
}

test "each trade keeps out of the other's fixtures and hub" {
  expect wall_with(pipes: "J1-J4 J4-J7") fails :rivals_fixture(_)
  expect wall_with(wires: "J7-G7 G7-F7 F7-F4") fails :rivals_fixture(_)
}

test "entering a stud drills one hole, and leaving it drills no more" {
  expect wall_with(pipes: "J1-I1").work.holes(stud_h) == 0
  expect wall_with(pipes: each("J1-H1", "J1-G1", "J1-H1 H1-E1")).work.holes(stud_h) == 1
}

test "both trades spend the same allowance" {
  expect wall_with(pipes: "J1-G1", wires: "J7-G7").holes_left(stud_h) == 0
  expect wall_with(pipes: "J1-G1 G1-G2 G2-H2", wires: "J7-G7") fails :stud_full(1)
}

test "a hole in a full stud can still be finished" {
  expect wall_with(pipes: "J1-G1", wires: "J7-H7 H7-F7").work.holes(stud_h) == 2
}

test "a hole holds one trade, and nothing runs up a stud" {
  expect wall_with(pipes: "J1-H1 H1-H2") fails :along_stud(_)
  expect wall_with(pipes: "J1-H1", wires: "J7-G7 G7-G4 G4-G1 G1-H1") fails :rivals_hole(_)
}

test "a pipe has a joint where it turns or branches, and nowhere else" {
  built = wall_with(pipes: "J1-J3 J3-J5 J5-K5 J2-I2")
  expect built.work.is_joint(spot(each("J5", "J2")))
  expect not built.work.is_joint(spot(each("J1", "J3", "K5", "I2")))
}

test "a wire may pass above a joint, but not through it or anywhere beneath it" {
  pipes = "J1-J4 J4-K4 K4-K5"
  expect wall_with(pipes, wires: "J7-J6 J6-L6").work.has_work(:electrician, spot("K6"))
  expect wall_with(pipes, wires: "J7-M7 M7-M4 M4-K4") fails :under_joint(_)
  expect wall_with(pipes, wires: "J7-M7 M7-M4 M4-M1 {each("M3-K3", "M1-K1")}") fails :under_joint(_)
}

test "a pipe may run straight above a wire, but not turn there" {
  built = wall_with(pipes: "J1-J4 J4-K4", wires: "J7-M7 M7-M4 M4-M2 M2-K2")
  expect built.with_piece(:plumber, piece(each("K4-K5", "K4-K3"))) fails :over_wire(_)
  expect built.with_piece(:plumber, piece("J3-K3")).work.has_work(:plumber, spot("K3"))
}

test "a piece can't make a joint above a wire by running into another pipe" {
  built = wall_with(pipes: "J1-J4 J4-J5 J5-K5 J1-K1", wires: "J7-M7 M7-M4 M4-K4")
  longer = built.with_piece(:plumber, piece("K1-K3"))
  expect longer.with_piece(:plumber, piece("K3-K5")) fails :over_wire(_)
}
