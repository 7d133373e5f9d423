import ./helpers { game_after, piece, spot }

fn sink() -> Job { Job { trade: :plumber, fixture: spot("F5") } }

fn outlet() -> Job { Job { trade: :electrician, fixture: spot("N3") } }

test "a move out of turn, or one that's blocked, changes nothing" {
  var game = game_after("J1-G1 J7-G7 J1-J2 pass")
  before = game
  expect game.play(:electrician, each(Move.pass, Move.lay(piece("J7-K7")))) fails :not_your_turn

  // The piece's first step is free, and its second isn't.
  expect game.play(:plumber, :lay(piece("J2-G2"))) fails :blocked(:stud_full(_))
  expect game == before
}

test "two passes in a row end the game, in a draw if nobody has scored" {
  expect game_after("pass J7-K7 pass").ending() is none

  var game = game_after("pass pass")
  expect game.ending() == :both_passed and game.leader() is none
  expect game.play(:plumber, each(Move.pass, Move.resign)) fails :game_over
}

test "the game ends when no job is open, and the higher score wins" {
  game =
    game_after("J1-K1 J7-G7 K1-K2 G7-G6 K2-K3 G6-H6 pass J7-M7 pass M7-N7 pass N7-N4 pass N4-N3")
  view = game.view(each(Trade.all))
  expect view.ending == :no_open_jobs and view.leader == :electrician
  expect view.score(:plumber) == 0 and view.score(:electrician) == 2
}

test "a tenth free turn that leaves no job open ends the game for that reason" {
  var game = game_after("", fixtures: "F5")
  wires = "J7-G7 G7-G6 J7-K7 K7-K6 K6-K5 K5-K4 K4-K3 K3-K2 K2-K1"
  (last, ending) = each(("G6-H6", Ending.no_open_jobs), ("J7-J6", Ending.stalled))
  for ends in "{wires} {last}".words() {
    game.play(:plumber, :pass)
    game.play(:electrician, :lay(piece(ends)))
  }

  expect game.ending() == ending
}

test "a tie goes to whoever reached the score first" {
  opening = "J1-G1 J7-M7 G1-F1 M7-N7 F1-F4 N7-N4"
  expect game_after("{opening} F4-F5 N4-N3").leader() == :plumber
  expect game_after("{opening} pass N4-N3 F4-F5").leader() == :electrician
}

test "a player who resigns loses, even when ahead or out of turn" {
  var game = game_after("J1-G1 pass G1-F1 pass F1-F4 pass F4-F5")
  expect game.leader() == :plumber
  game.play(:plumber, :resign)
  expect game.ending() == :forfeited(:resigned(:plumber)) and game.leader() == :electrician
}

test "a player who runs out of time loses, even when ahead, but only on their own turn" {
  var game = game_after("J1-G1 pass G1-F1 pass F1-F4 pass F4-F5 pass")
  expect game.play(:electrician, :time_out) fails :not_your_turn
  game.play(:plumber, :time_out)
  expect game.ending() == :forfeited(:timed_out(:plumber)) and game.leader() == :electrician
  expect game.play(each(Trade.all), each(Move.pass, Move.resign, Move.time_out)) fails :game_over
}

test "a rival's job shows once it's finished, but not when it's lost" {
  finished = game_after("J1-G1 pass G1-F1 pass F1-F4 pass F4-F5")
  expect finished.view(:electrician).jobs.map(each => each.job) == [sink(), outlet()]

  cut_off = game_after("pass J7-G7 pass G7-G6 pass G6-H6")
  expect cut_off.view(:plumber).jobs == [TrackedJob { job: sink(), status: :lost }]
  expect cut_off.view(:electrician).jobs == [TrackedJob { job: outlet(), status: :open }]
}

test "every job shows when the game ends" {
  expect game_after("pass pass").view(each(Trade.all)).jobs.size == 2
}

test "a try of a piece that would end the game shows neither the end nor the rival's jobs" {
  var game = game_after("J1-K1 J7-G7 K1-K2 G7-G6 K2-K3 G6-H6 pass J7-M7 pass M7-N7 pass N7-N4 pass")
  tried = game.view(:electrician).with_piece(piece("N4-N3"))
  expect tried.ending is none and tried.jobs == [TrackedJob { job: outlet(), status: :done }]

  game.play(:electrician, :lay(piece("N4-N3")))
  expect game.ending() == :no_open_jobs
}

test "a try is refused out of turn, and once the game is over" {
  expect game_after("").view(:electrician).with_piece(piece("A1-B1")) fails :not_your_turn
  expect game_after("pass pass").view(each(Trade.all)).with_piece(piece("J1-J2")) fails :game_over
}
