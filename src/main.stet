// pipes-and-wires --listen HOST:PORT [--seed NUMBER] [--turn-seconds NUMBER]
//
// A server on which a plumber and an electrician duel for the holes in one wall.

import cli
import net
import tasks
import server/listener
import ./deal { Deal }
import ./lobby { Shared, TurnSeconds }
import ./talk

data Options is cli.Cli {
  listen: net.Address,              // where players connect
  seed: Int?,                       // deals every game the same wall and jobs, for practice
  turn_seconds: TurnSeconds = 300,  // how long a player has for each turn
}

// The exit code is 2 for a bad option, and 1 for any other failure.
fn main() {
  Options { listen: address, seed, turn_seconds } = cli.read<Options>("pipes-and-wires")
  serve(address, seed.map(deal.from_seed), turn_seconds)
}

fn serve(address: net.Address, fixed_deal: Deal?, turn_seconds: TurnSeconds) {
  with Shared = lobby.new(fixed_deal, turn_seconds) {
    has_listened = listener.serve(
      address.host,
      address.port,
      talk.options,
      port => Console.line("listening on {address.line_with_port(port)}"),
      connection => talk.handle_connection(edit connection),
      talk.send_goodbye,
    )
    if not has_listened { tasks.quit(1) }
  }
}
