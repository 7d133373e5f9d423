// Plays whole games against a slow, plain model of the rules. The model adds a piece's steps to a
// list, and then looks over the whole list for anything that's forbidden.
import arrays
import random
import ./deal
import ./game { Game, View }
import ./grid { Piece, Spot }
import ./helpers { random_piece, spot }
import ./job { Job, Status }
import ./route
import ./work { Trade }

const stud_columns = [3, 7, 11, 15]

data Step { trade: Trade, from: Spot, to: Spot }

// Each step is listed in both directions.
data Model { allowances: [Size; 4], fixtures: Map<Spot, Trade>, steps: List<Step> = [] }

fn hub(trade: Trade) -> Spot {
  spot(if trade is :plumber { "J1" } else { "J7" })
}

fn Step.is_level(self) -> Bool { @from.row == @to.row }

fn Model.holes_in(self, column: Int) -> Int {
  Set.of(@steps.filter_map(step => if step.from.column == column { step.from } else { none })).size
}

// Each rule is about a single column.
fn Model.is_legal_in(self, column: Int) -> Bool {
  inside = @steps.filter(step => step.from.column == column)
  if stud_columns.find(column) is some(stud) {
    if @holes_in(column) > @allowances[stud] { return false }
    if inside.any(
      a => not a.is_level() or inside.any(b => a.from == b.from and a.trade != b.trade)
    ) {
      return false
    }
  }

  for a in inside {
    if @fixtures.get(a.from) is some(owner) and owner != a.trade { return false }
    if inside.count(b => a.from == b.from and a.to == b.to) > 1 { return false }
    is_joint = a.trade is :plumber
      and inside.any(b => b.trade is :plumber and b.from == a.from and b.is_level() != a.is_level())
    if is_joint and inside.any(b => b.trade is :electrician and b.from.row <= a.from.row) {
      return false
    }
  }

  true
}

fn Model.is_legal(self) -> Bool {
  for column in 0..19 {
    if not @is_legal_in(column) { return false }
  }

  true
}

fn Model.with_piece(self, trade: Trade, piece: Piece) -> Model? {
  ends = [piece.from, piece.to]
  if not ends.has(hub(trade))
      and not @steps.any(step => step.trade == trade and ends.has(step.from)) {
    return none
  }

  var next = self, from = piece.from
  while from != piece.to {
    to = Spot {
      column: from.column + (piece.to.column - from.column).sign(),
      row: from.row + (piece.to.row - from.row).sign(),
    }

    next.steps.extend([Step { trade, from, to }, Step { trade, from: to, to: from }])
    from = to
  }

  if next.is_legal() { next } else { none }
}

// Spreads out from the hub, and never downward for pipes.
fn Model.is_joined(self, trade: Trade, fixture: Spot) -> Bool {
  var joined = Set.of([hub(trade)]), is_growing = true
  while is_growing {
    is_growing = false
    for step in @steps {
      is_usable = step.trade == trade and (trade is :electrician or step.to.row >= step.from.row)
      if is_usable and joined.has(step.from) and joined.add(step.to) { is_growing = true }
    }
  }

  joined.has(fixture)
}

// Where an attempt has got to, which way it came, and how many holes each stud then has.
data Attempt { spot: Spot, is_level: Bool, holes: [Int; 4] }

// Tries to lay the rest of a path to the hub, and takes each step out again afterward.
fn Model.can_finish(edit self, trade: Trade, from: Spot, edit tried: Set<Attempt>) -> Bool {
  goal = hub(trade)
  if from == goal { return true }
  around = [(-1, 0), (1, 0), (0, -1), (0, 1)].filter_map(
    ((across, up)) => grid.spot_at(from.column + across, from.row + up)
  )
  for to in around.sorted_by(to => to.distance_to(goal)) {
    if trade is :plumber and to.row > from.row { continue }
    step = Step { trade, from, to }
    step_count = @steps.size
    if not @steps.has(step) { @steps.extend([step, Step { trade, from: to, to: from }]) }
    is_finished = @is_legal_in(from.column)
      and @is_legal_in(to.column)
      and tried.add(Attempt {
        spot: to,
        is_level: step.is_level(),
        holes: arrays.map(stud_columns, column => @holes_in(column)),
      })
      and @can_finish(trade, to, edit tried)
    @steps.truncate(step_count)
    if is_finished { return true }
  }

  false
}

fn Model.status_of(self, job: Job) -> Status {
  if @is_joined(job.trade, job.fixture) { return :done }
  var scratch = copy self, tried = Set<Attempt>()
  if scratch.can_finish(job.trade, job.fixture, edit tried) { :open } else { :lost }
}

// The next step along a route for one of the player's open jobs.
fn useful_piece(view: View) -> Piece? {
  wanted = try view.jobs.first_where(each => each.status is :open)
  spots =
    route.find(view.wall, view.viewer, wanted.job.fixture) else panic("an open job has a route")
  for i in reverse 1..spots.size {
    piece = Piece { from: spots[i], to: spots[i - 1] }
    if view.wall.work.laid_between(piece.from, piece.to) is none { return piece }
  }

  panic("an open job has something left to lay")
}

test "whole games agree with the model" {
  seed = each(0..40)
  dealt = deal.from_seed(seed)
  var duel = Game(dealt), rng = random.new(seed)
  var model = Model { allowances: dealt.wall.allowances, fixtures: dealt.wall.fixtures }
  for trade in Trade.all { model.fixtures[hub(trade)] = trade }

  while duel.ending() is none {
    trade = duel.view(:plumber).turn
    useful = if rng.chance(0.05) { useful_piece(duel.view(trade)) } else { none }
    piece = useful else random_piece(edit rng)
    before = duel
    if model.with_piece(trade, piece) is some(next) {
      duel.play(trade, :lay(piece))
      model = next
      for viewer in Trade.all {
        expect_jobs_agree(model, before.view(viewer), duel.view(viewer))
      }
    } else {
      expect useful is none
      expect duel.play(trade, :lay(piece)) fails :blocked(_)
      if rng.chance(0.001) { duel.play(trade, :pass) }  // A player may be boxed in.
    }
  }
}

fn expect_jobs_agree(model: Model, before: View, after: View) {
  for each in after.jobs {
    // The model's search for a lost job is slow, so it isn't repeated.
    if each.status is :lost and before.jobs.has(each) { continue }
    expect each.status == model.status_of(each.job)
  }

  // A job that's done or lost stays that way.
  expect before.jobs.all(each => each.status is :open or after.jobs.has(each))
}
