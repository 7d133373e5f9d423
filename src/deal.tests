test "each trade gets three of its six fixtures as jobs, worth seven points" (seed: Int) {
  deal = from_seed(seed)
  for trade in Trade.all {
    jobs = deal.jobs.filter(each => each.trade == trade)
    expect deal.wall.fixtures.count((_, owner) => owner == trade) == 6
    expect Set.of(jobs).size == 3 and jobs.sum(each => each.points()) == 7
    expect jobs.all(each => deal.wall.fixtures.get(each.fixture) == trade)
  }
}

test "every fixture can be reached at the start" (seed: Int) {
  deal = from_seed(seed)
  for fixture, trade in deal.wall.fixtures {
    expect fixture.stud() is none
    expect Job { trade, fixture }.status_on(deal.wall) is :open
  }
}

test "different seeds deal different jobs" {
  expect Set.of(List.filled_by(20, seed => from_seed(seed).jobs)).size == 20
}
