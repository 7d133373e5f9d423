// Chooses the computer's moves. It only gets its seat's View, as a screen does, so it can't peek.
import ./apprentice
import ./game { Move, View }
import ./master

pub table Level | title: Str {
  apprentice    | "an apprentice"
  master        | "a master"
}

pub fn choose_move(level: Level, view: View) -> Move uses nothing {
  proposed = match level {
    :apprentice => apprentice.choose_piece(view)
    :master => if should_end_game(view) { return :pass } else { master.choose_piece(view) }
  }

  // The searches aren't proved, so their answers are checked.
  if proposed is some(piece) {
    _ = view.wall.with_piece(view.viewer, piece) catch _ { panic("the chosen piece is blocked") }
    return :lay(piece)
  }

  if not view.open_jobs().is_empty() { panic("an open job has a piece to lay") }
  :pass
}

// Whether a second pass would win, or there's no hope of doing better.
fn should_end_game(view: View) -> Bool {
  view.is_after_pass and (view.leader == view.viewer or view.open_jobs().is_empty())
}
