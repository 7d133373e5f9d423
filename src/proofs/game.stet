// Why a piece can only raise the score of the player who laid it, and why passing ends a stall.
part of game

proof fn only_the_mover_scores(
  before: [TrackedJob],
  after: [TrackedJob],
  earlier: Wall,
  later: Wall,
  mover: Trade,
  piece: Piece,
) {
  require later.adds_only(earlier, mover, piece), earlier.allows(mover, piece)
  require before.size == after.size
  require every i, each in before {
    each.job == after[i].job and each.is_true_of(earlier) and after[i].is_true_of(later)
  }

  claim score(after, mover) >= score(before, mover)
  claim score(after, mover.rival()) == score(before, mover.rival())

  prove every i, each in before {
    if each.status is :done { after[i].status is :done }
      and if each.job.trade != mover and after[i].status is :done { each.status is :done }
  } by {
    piece_only_joins_its_own(each.job, earlier, later, mover, piece)
  }
}

proof fn piece_only_joins_its_own(
  job: Job,
  earlier: Wall,
  later: Wall,
  mover: Trade,
  piece: Piece,
) {
  require later.adds_only(earlier, mover, piece)

  spec was_joined = path.is_joined(earlier.work, job.trade, job.fixture)
  spec is_joined = path.is_joined(later.work, job.trade, job.fixture)
  claim if was_joined { is_joined }
  claim if is_joined and job.trade != mover { was_joined }

  prove every spots: List<Spot> {
    if path.is_path(job.trade, job.fixture, spots)
        and path.is_laid(earlier.work, job.trade, spots) {
      path.is_laid(later.work, job.trade, spots)
    }
  }

  prove every spots: List<Spot> {
    if job.trade != mover
        and path.is_path(job.trade, job.fixture, spots)
        and path.is_laid(later.work, job.trade, spots) {
      path.is_laid(earlier.work, job.trade, spots)
    }
  }
}

// The game after the trade has answered a pass with each piece, or none if any move is refused.
spec fn Game.after_free_turns(self, trade: Trade, pieces: [Piece]) -> Game? {
  if pieces.is_empty() { return self }
  earlier = try @after_free_turns(trade, pieces[..pieces.size - 1])
  (try earlier.after(trade.rival(), :pass)).after(trade, :lay(pieces[pieces.size - 1]))
}

spec fn Game.after(self, trade: Trade, move: Move) -> Game? {
  if @outcome_of(trade, move) returns _ and @outcome_of(trade, move) is :played(next) {
    next
  } else {
    none
  }
}

proof fn free_turns_are_counted(duel: Game, trade: Trade, pieces: [Piece]) {
  claim if duel.after_free_turns(trade, pieces) is some(later) {
    later.earned(trade) >= duel.earned(trade)
      and if later.earned(trade) == duel.earned(trade) and not pieces.is_empty() {
        pieces.size <= later.free_turns <= 10
      }
  }

  if not pieces.is_empty() {
    free_turns_are_counted(duel, trade, pieces[..pieces.size - 1])
  }
}
