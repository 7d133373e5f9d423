// Puts a game into words. It only gets a player's View, so it can't give away a rival's job.
import ./computer { Level }
import ./drawing
import ./game { Ending, Move, Refusal, TrackedJob, View }
import ./grid { Piece }
import ./job { Job }
import ./wall { Obstacle }
import ./work { Trade }

const legend = "S sink  D drain  ══ pipe   O outlet  P panel  ── wire   : under a joint"

// `rivals_level` is none if the rival is a person.
pub fn opening(view: View, turn_seconds: Int, rivals_level: Level? = none) -> Text {
  trade = view.viewer
  introduction =
    rivals_level.map(level => "Your rival is the computer, playing as {level.title}.\n") else ""
  screen(view, """
    You are the {trade}. Join the {trade.fixture_name}s in [brackets] to the {trade.hub_name} at {trade.hub}.
    To lay a piece, name its ends, as in "lay {trade.hub} G{trade.hub.row + 1}".
    {introduction}You have {turn_seconds} seconds for each turn.

    """)
}

pub fn after_move(mover: Trade, move: Move, before: View, after: View) -> Text {
  screen(after, news_of(:real, mover, move, before, after))
}

pub fn after_try(piece: Piece, before: View, after: View) -> Text {
  news = news_of(:tried, after.viewer, :lay(piece), before, after)
  screen(after, news, reminder: "That was only a try, and nothing has been laid.\n")
}

// A try has the same news as its move, worded as what would happen.
table Wording | laid: Str   | joined: Str  | is_lost: Str    | remains: Str   | cheer: Str {
  real        | "laid"      | "joined"     | "is lost"       | "remains"      | "!"
  tried       | "would lay" | "would join" | "would be lost" | "would remain" | "."
}

fn news_of(wording: Wording, mover: Trade, move: Move, before: View, after: View) -> Text {
  name = subject(mover, after.viewer)
  var news = match move {
    :lay(piece) => "{name} {wording.laid} {mover.material} from {piece.from} to {piece.to}.\n"
    :pass => "{name} passed.\n"
    :resign | :time_out => ""  // The ending says so.
  }

  for shown in after.jobs {
    if is_news(shown, before) { news.add(job_news(wording, shown, after.viewer)) }
  }

  news
}

fn subject(trade: Trade, viewer: Trade) -> Text {
  if trade == viewer { "You" } else { "The {trade}" }
}

// A rival's unfinished jobs come into view when the game ends, but that isn't the move's doing.
fn is_news(shown: TrackedJob, before: View) -> Bool {
  not before.jobs.has(shown) and (shown.job.trade == before.viewer or shown.status is :done)
}

fn job_news(wording: Wording, shown: TrackedJob, viewer: Trade) -> Text {
  name = subject(shown.job.trade, viewer)
  fixture = fixture_text(shown.job)
  points = shown.job.points()
  match shown.status {
    :done => "{name} {wording.joined} the {fixture}, for {points} points{wording.cheer}\n"
    :lost => "Your {fixture} {wording.is_lost}: no legal route {wording.remains}.\n"
    :open => ""
  }
}

fn fixture_text(job: Job) -> Text { "{job.trade.fixture_name} at {job.fixture}" }

// The news goes under the wall, where it can't scroll out of sight.
pub fn screen(view: View, news: Str = "", reminder: Str = "") -> Text {
  rival = view.viewer.rival()
  var text = "\n{drawing.draw(view)}{legend}\n\n{news}"
  text.add("Your jobs: {job_list(view, view.viewer)}.\n")
  if view.ending is not none { text.add("The {rival}'s jobs: {job_list(view, rival)}.\n") }
  text.add("Score: you {view.score(view.viewer)}, the {rival} {view.score(rival)}.\n")
  text.add(reminder)
  text + match view.ending {
    some(ending) => "Game over: {why_it_ended(ending)}.\n{verdict(view)}\n"
    none => if view.turn == view.viewer { "Your turn.\n" } else { "Waiting for the {rival}.\n" }
  }
}

fn job_list(view: View, owner: Trade) -> Text {
  owned = view.jobs.filter(each => each.job.trade == owner)
  owned.map(each => "{each.job.fixture} for {each.job.points()} ({each.status})").join(", ")
}

fn why_it_ended(ending: Ending) -> Text {
  match ending {
    :no_open_jobs => "every job is done or lost"
    :both_passed => "both players passed"
    :stalled => "ten free turns went by with no job finished"
    :forfeited(:resigned(trade)) => "the {trade} walked off the job"
    :forfeited(:timed_out(trade)) => "the {trade} ran out of time"
  }
}

fn verdict(view: View) -> Text {
  winner = view.leader else return "It's a draw."
  wins = if winner == view.viewer { "You win" } else { "The {winner} wins" }
  is_tie =
    view.score(:plumber) == view.score(:electrician) and view.ending is not some(:forfeited(_))
  if is_tie { "{wins}, as the first to that score." } else { "{wins}." }
}

pub fn refusal(trade: Trade, reason: Refusal) -> Text {
  match reason {
    :game_over => "the game is over"
    :not_your_turn => "it's the {trade.rival()}'s turn"
    :blocked(obstacle) => obstacle_text(trade, obstacle)
  }
}

fn obstacle_text(trade: Trade, obstacle: Obstacle) -> Text {
  match obstacle {
    :detached =>
      "one end has to be on your {trade.material}, or on the {trade.hub_name} at {trade.hub}"
    :occupied(from, to) => "something already runs from {from} to {to}"
    :rivals_fixture(spot) => "{spot} belongs to the {trade.rival()}"
    :along_stud(spot) => "{spot} is in a stud, which can only be crossed sideways"
    :rivals_hole(spot) => "the hole at {spot} is the {trade.rival()}'s"
    :stud_full(stud) => "stud {grid.column_letter(grid.stud_column(stud))} can't bear another hole"
    :under_joint(spot) => "a wire at {spot} would be beneath a pipe joint"
    :over_wire(spot) => "a joint at {spot} would be above a wire"
  }
}
