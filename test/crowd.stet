// Plays short turns on the built server, while a crowd that starts games all at once holds it up.
import error
import net
import tasks
import ./client { Duel, invitation, read_turn, read_until, start_game, visit, with_server }

const two_second_turns: [Text] = ["--turn-seconds", "2"]

// A thousand hold the server up for longer than a turn. slow/big_crowd.stet has three times as
// many.
fn main() { play_beside(1000) }

pub fn play_beside(crowd_size: Int) {
  with_crowd(crowd_size, lay_in_the_rush)
  with_crowd(crowd_size, pass_in_the_rush)
  with_crowd(crowd_size, time_out_in_the_rush)
  with_server([], options: two_second_turns, look_nonstop)
}

// Both players have had their first screens. There's no seed, since a deal is what takes the time.
fn with_crowd(size: Int, scenario: fn(Duel, [net.Conn]) fails error.Error) {
  with_server([], options: two_second_turns, seed: none, port => {
    var crowd = List<net.Conn>()
    for _ in 0..size { crowd.push(visit(port) else panic("the server is full")) }
    duel = start_game(port, 0) else panic("the server is full")
    _ = read_turn(duel.plumber)
    _ = read_until(duel.electrician, "Waiting for the plumber.\n")
    scenario(duel, crowd)
  })
}

fn rush(crowd: [net.Conn]) {
  for visitor in crowd { visitor.add("solo\n") }
}

fn expect_once(heard: [u8], line: Str) {
  if heard.utf8_lossy().count("\n{line}\n") != 1 { panic("a player didn't read \"{line}\" once") }
}

fn lay_in_the_rush(duel: Duel, crowd: [net.Conn]) {
  rush(crowd)
  duel.plumber.add("J1 J2\n")
  expect_once(read_turn(duel.plumber), "You laid pipe from J1 to J2.")
  expect_once(read_turn(duel.electrician), "The plumber laid pipe from J1 to J2.")
}

fn pass_in_the_rush(duel: Duel, crowd: [net.Conn]) {
  duel.plumber.add("pass\n")
  _ = read_until(duel.electrician, "Your turn.\n")
  rush(crowd)
  duel.electrician.add("pass\n")
  for player in [duel.plumber.id(), duel.electrician.id()] {
    expect_once(read_until(player, invitation), "Game over: both players passed.")
  }
}

fn time_out_in_the_rush(duel: Duel, crowd: [net.Conn]) {
  rush(crowd)
  for player in [duel.plumber.id(), duel.electrician.id()] {
    expect_once(read_until(player, invitation), "Game over: the plumber ran out of time.")
  }
}

// The plumber always has more lines waiting, and reads every answer.
fn look_nonstop(port: net.Port) {
  start = Clock.monotonic()
  duel = start_game(port, 0) else panic("the server is full")
  heard = tasks.cancel_when(
    () => read_until(duel.electrician, invitation),
    () => {
      _ = tasks.all(
        () => while Net.write(duel.plumber, "look\n".repeat(1000)) is :sent {},
        () => {
          var answers = List<u8>()
          while Net.read(duel.plumber, edit answers, 1 << 20) is :ok(_) { answers.clear() }
        },
      )
    },
  )

  expect_once(heard, "You win.")
  if Clock.monotonic() - start > 3s { panic("a flood stretched its sender's turn") }
}
