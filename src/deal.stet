// Sets up a game: the studs' allowances, where the fixtures are, and which of them are jobs.
import random { Rng }
import ./grid { Row, Spot, Stud }
import ./job { Job }
import ./wall { Wall }
import ./work { Trade }

pub data Deal { wall: Wall, jobs: List<Job> }

// The hubs are in bay 2. Each trade gets one fixture for each bay that's listed, and only half of
// them are jobs, so a rival has to guess which are worth blocking.
table Reach | bays: [Int]  | job_count: Size {
  near      | [1, 1, 3, 3] | 2
  far       | [0, 4]       | 1
}

// Sinks tend to be above outlets, so that each trade is in the other's way.
table fixture_rows(trade: Trade) -> (Row, Row) {
  :plumber     => (3, 5)
  :electrician => (1, 3)
}

pub fn from_seed(seed: Int) -> Deal {
  // The outer studs bear two holes each, and the inner ones two or three.
  claim every stud: Stud {
    2 <= result.wall.allowances[stud] <= if stud is 1 | 2 { 3 } else { 2 }
  }

  // Every job starts open, and so would any other fixture, or a rival could rule it out.
  claim every each in result.jobs { each.status_on(result.wall) is :open }
  claim every fixture, trade in result.wall.fixtures {
    Job { trade, fixture }.status_on(result.wall) is :open
  }

  // Now and then, outlets box in a sink.
  var rng = random.new(seed)
  loop {
    dealt = draw(edit rng)
    if is_all_open(dealt.wall) { return dealt }
  }
}

fn is_all_open(wall: Wall) -> Bool {
  wall.fixtures.all((fixture, trade) => Job { trade, fixture }.status_on(wall) is :open)
}

spec fn are_placed(jobs: [Job], fixtures: Map<Spot, Trade>) -> Bool {
  every each in jobs { fixtures.get(each.fixture) == each.trade }
}

fn draw(edit rng: Rng) -> Deal {
  claim are_placed(result.jobs, result.wall.fixtures)

  var fixtures = Map<Spot, Trade>(), jobs = List<Job>()
  for trade in Trade.all {
    invariant are_placed(jobs, fixtures)

    for reach in Reach.all {
      var candidates = List<Job>()
      for bay in reach.bays {
        invariant are_placed(jobs, fixtures) and are_placed(candidates, fixtures)

        candidates.push(Job { trade, fixture: place_fixture(edit fixtures, edit rng, trade, bay) })
      }

      jobs.append(rng.sample(candidates, reach.job_count))
    }
  }

  // With only one hole in a stud, whoever moved first would get all that's behind it.
  allowances: [Size; grid.stud_count] = [2, rng.between(2, 3), rng.between(2, 3), 2]
  Deal { wall: Wall(allowances, fixtures), jobs }
}

fn place_fixture(edit fixtures: Map<Spot, Trade>, edit rng: Rng, trade: Trade, bay: Int) -> Spot {
  claim fixtures.get(result) == trade
  claim every spot, owner in old fixtures { fixtures.get(spot) == owner }

  (lowest, highest) = fixture_rows(trade)
  loop {
    column = bay * grid.stud_spacing + rng.below(grid.bay_width)
    spot = Spot { column, row: rng.between(lowest, highest) }
    if not fixtures.has(spot) {
      fixtures[spot] = trade
      return spot
    }
  }
}
