// The ways to run the real main on a simulated network and clock. The tests that use them are in
// scenes/, by subject, and scenes/helpers/ has what their players do and read.
import sim
import tasks
import server/scenarios { Checkpoint, checkpoint }

const arguments: [Str] = ["--listen", "127.0.0.1:8090"]

// Every option has its default, so each game gets a new deal.
pub fn with_server(scenario: fn()) { scenarios.run(main, settings: arguments, scenario) }

// For a test that needs to know the wall and the jobs.
pub fn on_seed_1(scenario: fn()) {
  scenarios.run(main, settings: arguments + ["--seed", "1"], scenario)
}

// For a test in which the length of a turn matters. This is on seed 1 too.
pub fn with_turns_of(length: Duration, scenario: fn()) {
  seconds = "{length.seconds()}"
  scenarios.run(main, settings: arguments + ["--seed", "1", "--turn-seconds", seconds], scenario)
}

// The turns are long, since each line of a scripted game takes seconds, and many may be refused.
pub fn with_deal(dealt: Deal, scenario: fn()) {
  scenarios.run(() => {
    serve(cli.read<Options>("test").listen, dealt, 3600)
    0
  }, settings: arguments, scenario)
}

// A time in a two-second turn, which leaves a line long enough to arrive.
pub type Millis = Int where 5 <= it <= 1990
pub type Spell = Int where 0 <= it <= 3000
pub type Few = Int where 0 <= it <= 3

// From `start` milliseconds into a turn, other people's work keeps the server busy for a few spells
// of `length` milliseconds. Its other tasks only run between those.
pub data HoldUp { start: Millis, length: Spell, spells: Few }

fn HoldUp.run(self) {
  _ = tasks.sleep(@start * 1ms)
  for _ in 0..@spells {
    sim.block_core(@length * 1ms)
    _ = tasks.sleep(0s)
  }
}

// The hold-up's time counts from `lead_time` after the server's launch, which the scenario is
// given.
pub fn with_hold_up(hold_up: HoldUp, lead_time: Duration, scenario: fn(Checkpoint)) {
  launch = checkpoint()
  sim.set_max_delay(0s)
  scenarios.run(
    () => {
      tasks.cancel_when(
        () => serve(cli.read<Options>("test").listen, deal.from_seed(1), 2),
        () => {
          _ = tasks.sleep(lead_time)
          hold_up.run()
          _ = tasks.sleep(forever)
        },
      )

      0
    },
    settings: arguments,
    () => scenario(launch),
  )
}

test "a turn's length has to be from 2 to 3600 seconds" with scenarios {
  scenarios.run(main, autostart: false, () => {
    length = each("1", "3601", "soon", "0", "-5", "2.5")
    ended = scenarios.run_command("{arguments.join(" ")} --turn-seconds {length}")
    expect ended.exit_code == 2 and ended.stdout == ""
  })
}
