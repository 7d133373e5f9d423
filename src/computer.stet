// Chooses the computer's moves. It only gets its seat's View, as a screen does, so it can't peek.
import ./apprentice
import ./game { Game, Move, View }
import ./master
import ./work { Trade }

pub table Level | title: Str {
  apprentice    | "an apprentice"
  master        | "a master"
}

pub fn choose_move(level: Level, view: View) -> Move uses nothing {
  spec has_open_job = any each in view.jobs {
    each.job.trade == view.viewer and each.status is :open
  }

  // It never resigns, and only lays what the rules allow.
  claim result is :pass or (result is :lay(piece) and view.wall.allows(view.viewer, piece))

  // The apprentice passes exactly when it has no open job.
  claim if level is :apprentice { (result is :pass) == not has_open_job }

  // The master answers a pass with a pass if that wins. Otherwise it works on while it has a job.
  claim if level is :master {
    if view.is_after_pass and view.leader == view.viewer {
      result is :pass
    } else if has_open_job {
      result is :lay(_)
    }
  }

  proposed = match level {
    :apprentice => apprentice.choose_piece(view)
    :master => if should_end_game(view) { return :pass } else { master.choose_piece(view) }
  }

  // The searches aren't proved, so their answers are checked.
  if proposed is some(piece) {
    _ = view.wall.with_piece(view.viewer, piece) catch _ { panic("the chosen piece is blocked") }
    return :lay(piece)
  }

  if not view.open_jobs().is_empty() { panic("an open job has a piece to lay") }
  :pass
}

// Whether a second pass would win, or there's no hope of doing better.
fn should_end_game(view: View) -> Bool {
  view.is_after_pass and (view.leader == view.viewer or view.open_jobs().is_empty())
}

// On its turn, the game accepts the computer's move as it would a person's, and that ends the turn.
pub proof fn move_is_accepted(level: Level, duel: Game, trade: Trade) {
  claim if duel.view(trade) returns view
      and view.ending is none
      and view.turn == trade
      and choose_move(level, view) returns move
      and duel.outcome_of(trade, move) returns outcome {
    outcome is :played(next) and next.view(trade).turn != trade
  }
}

// If a pass would win the game, the master makes it.
pub proof fn master_takes_a_win(duel: Game, trade: Trade) {
  claim if duel.outcome_of(trade, :pass) returns :played(next)
      and next.view(trade) returns last
      and last.ending is not none
      and last.leader == trade {
    choose_move(:master, duel.view(trade)) is :pass
  }
}
