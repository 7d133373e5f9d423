// What the server says, and how to read a screen.
import ../../work { Trade }

pub const invitation = "Type \"join\" to start a game.\n"
pub const too_quiet = "You've been quiet for too long. Goodbye.\n"
pub const nobody_joined = "Nobody has joined you. Goodbye.\n"
pub const shutting_down = "The server is shutting down. Goodbye.\n"
pub const only_a_try = "That was only a try, and nothing has been laid.\nYour turn.\n"

pub fn out_of_time(loser: Trade, verdict: Str) -> Text {
  "Game over: the {loser} ran out of time.\n{verdict}\n{invitation}"
}

pub fn wall_of(screen: Str) -> Text { screen.cut_text("S sink").0 }

pub fn has_empty_wall(screen: Str) -> Bool {
  drawing = wall_of(screen)
  ["═", "║", "─", "│"].all(stroke => not drawing.contains(stroke))
}

// The three characters that a screen has for a spot. A stud's count of holes is in row 8.
pub fn drawn_at(screen: Str, name: Str) -> Text {
  line = screen.lines()[1 + 2 * Int('8' - name[1])].char_list()
  start = 2 + 4 * Int(name[0] - 'A')
  line[start..start + 3].map(each => "{each}").join("")
}
