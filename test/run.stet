// Plays whole games on the built server, while it's under load.
import exec
import net
import tasks
import ./client { Duel, invitation, read_turn, read_until, start_game, visit, with_server }

const game_count = 200
const flooded_game_count = 10
const solo_count = 20
const flood_size = 512 << 10
const scarce_memory = exec.EnvVar { name: "STET_MEMORY", value: "16M" }
const max_crowd = 800  // more connections than that memory could hold

// A game on seed 1's wall, in which the plumber's joints cut off two of the outlets.
const rounds: List<(Text, Text)> = [
  ("J1 J4", "J7 M7"),
  ("J4 M4", "M7 P7"),
  ("M4 P4", "J7 G7"),
  ("M4 M5", "P7 Q7"),
  ("P4 R4", "Q7 Q4"),
  ("R4 R6", "Q4 Q3"),
  ("R6 S6", "G7 E7"),
  ("pass", "E7 E4"),
  ("pass", "E4 E2"),
  ("pass", "E2 F2"),
]

fn main() {
  with_server([], play_beside_a_flood)
  for line in ["rules\n", "try J1 G1\n"] {
    with_server([], options: ["--turn-seconds", "2"], port => time_out_every_game(port, line))
  }

  with_server([scarce_memory], play_every_game_that_fits)
  with_server([], play_beside_masters)
  with_server([scarce_memory], play_every_master_that_fits)
  measure_the_master()

  // These have the two costliest replies, the most reply for the time spent, and the most input.
  for line in ["try J1 G1\n", "\n", "rules\n", "{"look".pad_end(1024)}\n"] {
    with_server([scarce_memory], port => play_while_floods_fill_the_server(port, line))
  }
}

fn play_beside_a_flood(port: net.Port) {
  flooder = net.connect("127.0.0.1", port)
  flooder.add("rules\n".repeat(10_000))
  _ = tasks.map_index(game_count, number => {
    duel = start_game(port, number) else panic("the server is full")
    play_to_the_end(duel)
  })
}

// Every plumber floods the server with the line, and never reads.
fn time_out_every_game(port: net.Port, line: Str) {
  _ = tasks.map_index(flooded_game_count, number => {
    before_start = Clock.monotonic()
    duel = start_game(port, number) else panic("the server is full")
    _ = read_until(duel.electrician, "Waiting for the plumber.\n")
    after_start = Clock.monotonic()

    _ = Net.write_some(duel.plumber, line.repeat(flood_size / line.size))
    screen = read_until(duel.electrician, invitation)
    if not screen.contains("Game over: the plumber ran out of time.\nYou win.\n") {
      panic("a flooded game had the wrong result")
    }

    if not (before_start + 2s <= Clock.monotonic() <= after_start + 3s) {
      panic("a flooded game didn't end on time")
    }
  })
}

fn play_every_game_that_fits(port: net.Port) {
  var duels = List<Duel>()
  while 2 * duels.size < max_crowd and start_game(port, duels.size) is some(duel) {
    duels.push(duel)
  }

  if duels.size < 10 { panic("the server turned away games that it had room for") }
  _ = tasks.map(duels, duel => play_to_the_end(duel))
}

// Everyone else who gets in joins a game, repeats the line, and never reads.
fn play_while_floods_fill_the_server(port: net.Port, line: Str) {
  duel = start_game(port, 0) else panic("the server is full")
  var flooders = List<net.Conn>()
  while flooders.size < max_crowd and visit(port) is some(flooder) { flooders.push(flooder) }
  for flooder in flooders {
    _ = Net.write_some(flooder, "join\n" + line.repeat(flood_size / line.size))
  }

  _ = tasks.sleep(1s)  // Their replies pile up meanwhile.
  play_to_the_end(duel)

  // If memory had run out, it would be luck that the players weren't the ones to be cut off.
  if flooders.any(flooder => Net.write_some(flooder, line) is :closed) {
    panic("the server cut off a client that it had let in")
  }
}

// Twenty players take on the master over and over, until two people have played ten games.
fn play_beside_masters(port: net.Port) {
  expected = pass_against_the_master(visit(port) else panic("the server is full"), 1s)
  tasks.cancel_when(
    () => for number in 0..10 {
      _ = tasks.sleep(100ms)
      duel = start_game(port, number) else panic("the server is full")
      play_to_the_end(duel, patience: 250ms)
    },
    () => tasks.each_index(solo_count, _ => {
      repeat_against_the_master(port, expected) catch e { panic("a solo game failed: {e}") }
    }),
  )
}

fn repeat_against_the_master(port: net.Port, expected: [u8]) {
  player = visit(port) else panic("the server is full")
  while not tasks.is_canceled() {
    heard = tasks.uncanceled(60s, () => pass_against_the_master(player, 1s))
    if heard != expected { panic("a busy master played differently") }
  }
}

fn play_every_master_that_fits(port: net.Port) {
  var players = List<net.Conn>()
  while players.size < max_crowd and visit(port) is some(player) { players.push(player) }
  games = tasks.map(players, player => pass_against_the_master(player, 60s))
  if games.any(heard => heard != games[0]) { panic("a busy master played differently") }
}

// Returns all that the player is sent.
fn pass_against_the_master(player: net.Conn, patience: Duration) -> List<u8> {
  player.add("solo master\n")
  var heard = read_turn(player, patience)
  while not heard.ends_with(invitation) {
    player.add("pass\n")
    heard.extend(read_turn(player, patience))
  }

  if not heard.contains("Game over: both players passed.\nThe electrician wins.\n") {
    panic("the master didn't win")
  }

  heard
}

fn measure_the_master() {
  var wins = [0, 0]
  for seed in 1..=100 {
    with_server([], seed: seed, port => {
      wins[0] += Int(is_won_by_master(port, "plumber", "electrician"))
      wins[1] += Int(is_won_by_master(port, "electrician", "plumber"))
    })
  }

  Console.print("The master won {wins[0]} games as the plumber, and {wins[1]} as the electrician.")
  if wins.sum() < 140 { panic("the master won too few games") }
}

// Plays both levels at once, and answers each with the other's moves.
fn is_won_by_master(port: net.Port, masters_trade: Str, apprentices_trade: Str) -> Bool {
  against_master = net.connect("127.0.0.1", port)
  against_master.add("solo master {apprentices_trade}\n")
  against_apprentice = net.connect("127.0.0.1", port)
  against_apprentice.add("solo apprentice {masters_trade}\n")

  // The plumber's first screen has no move to pass on.
  if masters_trade == "plumber" { _ = read_turn(against_apprentice) }
  loop {
    heard = read_turn(against_master)
    if heard.ends_with(invitation) { return heard.contains("The {masters_trade} wins") }
    repeat_rivals_move(heard, against_apprentice)
    repeat_rivals_move(read_turn(against_apprentice), against_master)
  }
}

fn repeat_rivals_move(heard: [u8], player: net.Conn) {
  for line in heard.utf8_lossy().lines() {
    match line.trim_suffix(".").words().list() {
      ["The", _, "laid", _, "from", from, "to", to] => player.add("{from} {to}\n")
      ["The", _, "passed"] => player.add("pass\n")
      else => {}
    }
  }
}

fn play_to_the_end(duel: Duel, patience: Duration = 60s) {
  for (pipe, wire) in rounds {
    _ = read_until(duel.plumber, "Your turn.\n", patience)
    duel.plumber.add("{pipe}\n")
    _ = read_until(duel.electrician, "Your turn.\n", patience)
    duel.electrician.add("{wire}\r\n")
  }

  expect_result(duel.plumber, "you 7, the electrician 2", "You win.")
  expect_result(duel.electrician, "you 2, the plumber 7", "The plumber wins.")
}

fn expect_result(player: net.Conn, score: Str, verdict: Str) {
  screen = read_until(player, invitation)
  if not screen.contains("Score: {score}.\nGame over: every job is done or lost.\n{verdict}\n") {
    panic("the game had the wrong result")
  }
}
