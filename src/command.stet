// Reads the lines that players type.
import ./computer { Level }
import ./game { Move }
import ./grid { Piece, Spot }
import ./work { Trade }

pub type Command =
  | join(room: Text)
  | solo(Trade, Level)
  | play(Move)
  | try_piece(Piece)
  | look
  | help
  | rules
  | quit

// No message repeats what was typed, so a client can't get control characters onto a screen.
pub table Mistake | message: Str {
  unknown         | `that isn't a command. Try "help"`
  bad_piece       | `name both ends of the piece, as in "lay J1 G1"`
  bad_try         | `name both ends of the piece, as in "try J1 G1"`
  off_wall        | "a spot is a letter from A to S and a number from 1 to 7, such as J1"
  bad_shape       | "a piece has to be straight, and one to three steps long"
  bad_solo        | `name a trade, a level or both, as in "solo electrician master"`
}

pub fn parse(line: [u8]) -> Command fails Mistake {
  // No line loses a game on time.
  claim if succeeds { result is not :play(:time_out) }

  text = line.utf8_lossy().lower_ascii()
  words = text.words().list()
  match words {
    // These two come before the test of UTF-8, so that a garbled solo, or a try that doesn't name
    // two ends, is still shown its own example. Neither can accept a garbled word.
    ["solo", ..] => solo(words[1..])
    ["try", ..] if words.size != 3 => fail Mistake.bad_try

    // Garbled bytes all read alike, so without this, different names could lead to the same room.
    _ if line.utf8() is none => fail Mistake.unknown
    ["join"] => :join("")
    ["join", room] => :join(room)
    ["lay", from, to] => lay(from, to)
    ["lay", ..] => fail Mistake.bad_piece
    ["try", from, to] => :try_piece(piece_named(from, to))
    [from, to] if looks_like_spot(from) => lay(from, to)
    ["pass"] => :play(:pass)
    ["resign"] => :play(:resign)
    ["look"] | [] => :look
    ["help"] => :help
    ["rules"] => :rules
    ["quit"] => :quit
    else => fail Mistake.unknown
  }
}

fn solo(choices: [Str]) -> Command {
  trades = choices.filter_map(word => Trade.from_name(word))
  levels = choices.filter_map(word => Level.from_name(word))
  if trades.size > 1 or levels.size > 1 or trades.size + levels.size < choices.size {
    fail Mistake.bad_solo
  }

  :solo(trades.first() else :plumber, levels.first() else :apprentice)
}

// This includes a name that's off the wall, so that its player is told what's wrong with it.
fn looks_like_spot(word: Str) -> Bool {
  word.bytes is [letter, digit, ..] and letter.is_letter() and digit.is_digit()
}

fn lay(from: Str, to: Str) -> Command { :play(:lay(piece_named(from, to))) }

fn piece_named(from: Str, to: Str) -> Piece {
  grid.piece_between(spot_named(from), spot_named(to)) else fail Mistake.bad_shape
}

fn spot_named(name: Str) -> Spot { grid.parse_spot(name) else fail Mistake.off_wall }
