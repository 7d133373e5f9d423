import ./deal { Deal }
import ./game { Game }
import ./helpers { accepted_pieces, game_after, spot, view_of, wall_with }
import ./job { Job }
import ./wall { Wall }
import ./work { Trade }

fn wall_after_move(level: Level, view: View) -> Wall {
  :lay(chosen) = choose_move(level, view) else panic("it passed")
  view.wall.with_piece(view.viewer, chosen)
}

test "the master cuts off a fixture that the apprentice leaves alone" {
  level = each(Level.all)
  view = view_of(wall_with(pipes: "J1-J4 J4-G4 J1-M1", wires: "J7-K7"), :plumber, [spot("F5")])
  outlet = Job { trade: :electrician, fixture: spot("N3") }
  expect (outlet.status_on(wall_after_move(level, view)) is :lost) == (level is :master)
}

test "the master takes a stud's last hole in time, and the apprentice doesn't" {
  level = each(Level.all)
  duel = game_after("J1-J2 J7-J4 J2-M2 J4-M4 J1-H1", "M5 F2 M3", deal.from_seed(1).wall)
  guarded = wall_after_move(level, duel.view(:electrician))
  outlet = Job { trade: :electrician, fixture: spot("F2") }
  is_exposed = accepted_pieces(guarded, :plumber)
    .any(reply => outlet.status_on(guarded.with_piece(:plumber, reply)) is :lost)
  expect is_exposed == (level is :apprentice)
}

test "at a level score, the master only answers a pass with a pass if it got there first" {
  built = deal.from_seed(1).wall
  jobs = "M5 O4 F2 M3"
  tied = "J1-J2 J7-J6 J2-J5 J6-I6 J5-M5 J6-M6 pass M6-N6 pass N6-N3 pass N3-M3"
  expect choose_move(:master, game_after("{tied} pass", jobs, built).view(:electrician)) is :lay(_)
  expect choose_move(:master, game_after("pass", jobs, built).view(:electrician)) is :lay(_)
  expect choose_move(:master, game_after(tied, jobs, built).view(:plumber)) is :lay(_)

  view = game_after("{tied} J1-K1 pass", jobs, built).view(:plumber)
  expect view.score(:plumber) == 2 and view.score(:electrician) == 2
  expect choose_move(:master, view) is :pass and choose_move(:apprentice, view) is :lay(_)
}

test "with no open job, the master blocks until its rival passes" {
  moves = "pass J7-G7 pass G7-G6"
  view = game_after("{moves} J1-K1", "F5").view(:electrician)
  expect Job { trade: :plumber, fixture: spot("F5") }.status_on(wall_after_move(:master, view))
    is :lost
  expect choose_move(:apprentice, view) is :pass
  expect choose_move(:master, game_after("{moves} pass", "F5").view(:electrician)) is :pass
}

test "the master lays pieces until it scores against a rival who only passes, and then wins" {
  trade = each(Trade.all)
  var duel = Game(deal.from_seed(each(1..=10)))
  while duel.ending() is none {
    view = duel.view(trade)
    move: Move = if view.turn == trade { choose_move(:master, view) } else { :pass }
    if view.turn == trade { expect (move is :pass) == (view.score(trade) > 0) }
    duel.play(view.turn, move)
  }

  expect duel.view(trade).leader == trade
}

test "no move depends on the rival's unfinished jobs, or on the order of the deal" {
  dealt = deal.from_seed(each(1..=4))
  masters_trade = each(Trade.all)
  var duel = Game(dealt)
  var reordered = Wall(
    dealt.wall.allowances,
    Map.of(dealt.wall.fixtures.entry_list().reversed(), entry => (entry.key, entry.value)),
  )
  while duel.ending() is none {
    trade = duel.view(:plumber).turn
    view = duel.view(trade)
    level: Level = if trade == masters_trade { :master } else { :apprentice }
    move = choose_move(level, view)

    // In the twin, the rival's unfinished jobs are just the fixtures that aren't jobs here.
    decoys = dealt.wall.fixtures
      .map((fixture, owner) => Job { trade: owner, fixture })
      .filter(
        each => each.trade != trade
          and not dealt.jobs.has(each)
          and each.status_on(view.wall) is not :done
      )
    twin = Game(Deal { wall: reordered, jobs: decoys + view.jobs.map(each => each.job) })
    if twin.ending() is none {
      seen = twin.view(trade)
      expect choose_move(level, View { ..view, wall: seen.wall, jobs: seen.jobs }) == move
    }

    duel.play(trade, move)
    if move is :lay(chosen) { reordered = reordered.with_piece(trade, chosen) }
  }
}
