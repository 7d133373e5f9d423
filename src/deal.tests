test "each trade gets three of its six fixtures as jobs, worth seven points" (seed: Int) {
  deal = from_seed(seed)
  for trade in Trade.all {
    jobs = deal.jobs.filter(each => each.trade == trade)
    expect deal.wall.fixtures.count((_, owner) => owner == trade) == 6
    expect Set.of(jobs).size == 3 and jobs.sum(each => each.points()) == 7
    expect jobs.map(each => each.points()).sorted() == [2, 2, 3]
    expect jobs.all(each => deal.wall.fixtures.get(each.fixture) == trade)
  }
}

test "every fixture can be reached at the start" (seed: Int) {
  deal = from_seed(seed)
  for fixture, trade in deal.wall.fixtures {
    expect fixture.stud() is none
    expect Job { trade, fixture }.status_on(deal.wall) is :open
  }
}

test "no sink is dealt where outlets box it in" {
  deal = from_seed(each(4123, 1271, 524306))
  expect deal.wall.fixtures.all(
    (fixture, trade) => Job { trade, fixture }.status_on(deal.wall) is :open
  )
}

test "different seeds deal different jobs" {
  expect Set.of(List.filled_by(20, seed => from_seed(seed).jobs)).size == 20
}

test "the outer studs bear two holes, and each inner one two or three" {
  dealt = Set.of(List.filled_by(200, seed => from_seed(seed).wall.allowances))
  expect dealt == Set.of([[2, 2, 2, 2], [2, 2, 3, 2], [2, 3, 2, 2], [2, 3, 3, 2]])
}

// Two of four near fixtures and one of two far ones can be picked in 12 ways. If the deal favored
// some, a rival could tell the jobs from the wall.
test "any of a trade's fixtures are about as likely to be its jobs" {
  set_time_limit(120s)
  trade = each(Trade.all)
  var counts = Map<List<Bool>, Int>()
  for seed in 0..2400 {
    deal = from_seed(seed)
    own = deal.wall.fixtures.keys().filter(spot => deal.wall.fixtures[spot] == trade)
    from_left = own.sorted_by(spot => (spot.column, spot.row))
    counts.increment(from_left.map(fixture => deal.jobs.has(Job { trade, fixture })))
  }

  expect counts.size == 12 and counts.all((_, count) => 150 <= count <= 250)
}
