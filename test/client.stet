// Starts the built server, and talks to it as a player does. PROGRAM is the server's path, and PORT
// is a free port.
import error
import exec
import net
import settings
import tasks
import unix

pub const invitation = "to start a game.\n"

pub data Duel { plumber: net.Conn, electrician: net.Conn }

pub fn with_server(
  variables: [exec.EnvVar],
  options: [Text] = [],
  seed: Int? = 1,
  scenario: fn(net.Port) fails error.Error,
) {
  program = Env.get("PROGRAM") else panic("PROGRAM isn't set")
  port = settings.port("PORT") else panic("PORT isn't set")
  seeding: List<Text> = if seed is some(number) { ["--seed", "{number}"] } else { [] }
  command = exec.any_program(program, ["--listen", "127.0.0.1:{port}"] + seeding + options)
  start = exec.Start { output: :pipe, error: :inherit, settings: variables }
  :started(server) = exec.start(command, start) else panic("the server didn't start")
  if Exec.stream(server, :output)?.next() is none { panic("the server didn't start") }

  scenario(port)

  // On Windows, :term is a kill.
  stopped = exec.stop(server, :term, 10s)
  if stopped is not :exited(0) and Process.system() is not :windows {
    panic("the server didn't stop cleanly")
  }
}

// Returns none if the server is full.
pub fn visit(port: net.Port) -> net.Conn? {
  visitor = net.connect("127.0.0.1", port)
  if read_until(visitor, ".\n").starts_with("The server is full.") { return none }

  // Until a visitor has typed something, a newcomer may take their place.
  visitor.add("look\n")
  _ = read_until(visitor, invitation)
  visitor
}

// Returns none if the server is full.
pub fn start_game(port: net.Port, number: Int) -> Duel? {
  join = "join {number.zero_pad(1000)}\n"  // nearly the longest line allowed
  plumber = try visit(port)
  plumber.add(join)
  _ = read_until(plumber, "Waiting for someone to join you.\n")
  electrician = try visit(port)
  electrician.add(join)
  Duel { plumber, electrician }
}

pub fn read_until(player: net.Conn, ending: Str, patience: Duration = 60s) -> List<u8> {
  read_until_any(player, [ending], patience)
}

// Reads until it's the player's turn, or the game is over.
pub fn read_turn(player: net.Conn, patience: Duration = 60s) -> List<u8> {
  read_until_any(player, ["Your turn.\n", invitation], patience)
}

fn read_until_any(player: net.Conn, endings: [Str], patience: Duration) -> List<u8> {
  start = Clock.monotonic()
  var received = List<u8>()
  while not endings.any(ending => received.ends_with(ending)) {
    received.extend(tasks.limit_waits(60s, () => player.next()) else panic("the server went quiet"))
  }

  if Clock.monotonic() - start > patience { panic("the server answered too slowly") }
  received
}
