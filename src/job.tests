import ./helpers { spot, wall_with }

fn sink(name: Str) -> Job { Job { trade: :plumber, fixture: spot(name) } }

test "a job is worth more the more studs it crosses" {
  expect sink(each("E2", "G4", "M4", "O6")).points() == 2
  expect sink(each("A2", "C4", "Q4", "S6")).points() == 3
}

test "a job is open until it's done or lost" {
  expect sink("F5").status_on(wall_with()) is :open
  expect sink("F5").status_on(wall_with(pipes: "J1-G1 G1-F1 F1-F4 F4-F5")) is :done
  expect sink("F5").status_on(wall_with(wires: "J7-G7 G7-G6 G6-H6")) is :lost
}

test "a sink that's reached by a climbing pipe is open only while another way remains" {
  pipes = "J1-J4 J4-J6 J6-G6 G6-F6 F6-F5"
  expect sink("F5").status_on(wall_with(pipes)) is :open
  expect sink("F5").status_on(wall_with(pipes, wires: "J7-H7")) is :lost
}
