import ./helpers { game_after, move_named, piece, spot, wall_with }

fn lines_under_wall(text: Str) -> List<Text> {
  (text.cut_text("\n\n").1 else panic("no blank line")).lines().map(line => "{line}")
}

// What the viewer reads of the last of these moves.
fn last_report(viewer: Trade, moves: Str) -> List<Text> {
  words = moves.words().list()
  last = words.size - 1
  before = game_after(words[..last].join(" ")).view(viewer)
  after = game_after(moves).view(viewer)
  lines_under_wall(after_move(before.turn, move_named(words[last]), before, after))
}

// What the viewer reads when they try a piece after these moves.
fn try_report(viewer: Trade, moves: Str, ends: Str) -> List<Text> {
  view = game_after(moves).view(viewer)
  lines_under_wall(after_try(piece(ends), view, view.with_piece(piece(ends))))
}

test "the opening says what to do" {
  expect lines_under_wall(opening(game_after("").view(:electrician), 45)) == [
    "You are the electrician. Join the outlets in [brackets] to the panel at J7.",
    `To lay a piece, name its ends, as in "lay J7 G7".`,
    "You have 45 seconds for each turn.",
    "Your jobs: N3 for 2 (open).",
    "Score: you 0, the plumber 0.",
    "Waiting for the plumber.",
  ]
}

test "only its owner hears that a job is lost, and only once" {
  pieces = "pass J7-G7 pass G7-G6 pass G6-H6"
  expect last_report(:plumber, pieces) == [
    "The electrician laid wire from G6 to H6.",
    "Your sink at F5 is lost: no legal route remains.",
    "Your jobs: F5 for 2 (lost).",
    "Score: you 0, the electrician 0.",
    "Your turn.",
  ]
  expect not last_report(:electrician, pieces).any(line => line.contains("F5"))
  expect not last_report(:plumber, "{pieces} pass").any(line => line.contains("is lost"))
}

test "the end shows the rival's jobs" {
  expect last_report(:electrician, "pass J7-G7 pass G7-G6 pass G6-H6 pass pass") == [
    "You passed.",
    "Your jobs: N3 for 2 (open).",
    "The plumber's jobs: F5 for 2 (lost).",
    "Score: you 0, the plumber 0.",
    "Game over: both players passed.",
    "It's a draw.",
  ]
}

test "a finished job is announced, and a tie is explained" {
  expect last_report(:plumber, "J1-G1 J7-M7 G1-F1 M7-N7 F1-F4 N7-N4 F4-F5 N4-N3") == [
    "The electrician laid wire from N4 to N3.",
    "The electrician joined the outlet at N3, for 2 points!",
    "Your jobs: F5 for 2 (done).",
    "The electrician's jobs: N3 for 2 (done).",
    "Score: you 2, the electrician 2.",
    "Game over: every job is done or lost.",
    "You win, as the first to that score.",
  ]
}

test "a win on time at a level score isn't called a draw or a tie" {
  expect last_report(:electrician, "time_out") == [
    "Your jobs: N3 for 2 (open).",
    "The plumber's jobs: F5 for 2 (open).",
    "Score: you 0, the plumber 0.",
    "Game over: the plumber ran out of time.",
    "You win.",
  ]
}

test "a try tells of a job that would be lost, unless it's lost already" {
  pieces = "J1-J4 J7-G7 J4-J6 pass"
  expect try_report(:plumber, pieces, "J6-H6") == [
    "You would lay pipe from J6 to H6.",
    "Your sink at F5 would be lost: no legal route would remain.",
    "Your jobs: F5 for 2 (lost).",
    "Score: you 0, the electrician 0.",
    "That was only a try, and nothing has been laid.",
    "Your turn.",
  ]

  later = try_report(:plumber, "{pieces} J6-H6 pass", "J1-K1")
  expect later[..2] == ["You would lay pipe from J1 to K1.", "Your jobs: F5 for 2 (lost)."]
}

test "a try of the game's last piece tells of the job and the score, but not of the end" {
  pieces = "J1-G1 J7-M7 G1-F1 M7-N7 F1-F4 N7-N4 F4-F5"
  expect try_report(:electrician, pieces, "N4-N3") == [
    "You would lay wire from N4 to N3.",
    "You would join the outlet at N3, for 2 points.",
    "Your jobs: N3 for 2 (done).",
    "Score: you 2, the plumber 2.",
    "That was only a try, and nothing has been laid.",
    "Your turn.",
  ]
}

expect refusal(:plumber, :blocked(:stud_full(2))) == "stud L can't bear another hole"
expect refusal(:plumber, :blocked(:over_wire(spot("K4")))) == "a joint at K4 would be above a wire"

// The wall's claims say when a piece is refused, but not that the reason given is the true one.
test "a refusal names what's in the way, where it is and whose it is" {
  built = wall_with(pipes: "J1-J4 J4-K4 J1-M1 J1-H1", wires: "J7-M7 M7-M4 J7-G7 G7-F7 G7-G4 G4-G1")
  (trade, ends, reason) = each(
    (Trade.plumber, "J4-J7", "J7 belongs to the electrician"),
    (Trade.plumber, "K4-L4", "stud L can't bear another hole"),
    (Trade.plumber, "J5-J3", "something already runs from J3 to J4"),
    (Trade.electrician, "F7-F4", "F5 belongs to the plumber"),
    (Trade.electrician, "G1-H1", "the hole at H1 is the plumber's"),
    (Trade.electrician, "G4-I4", "stud H can't bear another hole"),
    (Trade.electrician, "L7-L5", "L7 is in a stud, which can only be crossed sideways"),
    (Trade.electrician, "A1-B1", "one end has to be on your wire, or on the panel at J7"),
  )
  _ = built.with_piece(trade, piece(ends)) catch obstacle {
    expect refusal(trade, :blocked(obstacle)) == reason
    return
  }

  panic("the piece was accepted")
}
