// Handles one connection: it reads each line, and sends what the player has to be told.
import net
import tasks
import server/listener
import ./command

const max_line_size = 1024
const help: [u8] = embed "help.txt"
const rules: [u8] = embed "rules.txt"
const greeting = """
  Welcome to Pipes and Wires.
  Type "join" to play, "rules" to learn how, or "help" for the other commands.

  """

pub const options: listener.Options = listener.Options {
  idle_timeout: 10m,  // long enough to read the rules
  shutdown_timeout: 4s,
  files_per_connection: 0,
  limits: tasks.Limits { cpu: :per_slice(10s), memory: 4 << 20 },
}

pub fn handle_connection(edit connection: listener.Connection) {
  connection.send(greeting)
  loop {
    connection.mark_idle()  // A shutdown doesn't wait for a connection that is between commands.
    line = connection.read_line(max_line_size)
    request = command.parse(line) catch mistake {
      connection.send("Sorry, {mistake.message}.\n")
      continue
    }

    match request {
      :join(_) | :play(_) | :look => connection.send("Sorry, there are no games yet.\n")
      :help => connection.send(help)
      :rules => connection.send(rules)
      :quit => return connection.send("Goodbye.\n")
    }
  }
}

// The listener calls this whenever a connection ends, unless handle_connection returned normally.
pub fn send_goodbye(socket: net.Conn, reason: listener.EndReason) {
  goodbye = match reason {
    :full => "The server is full. Try again later.\n"
    :draining => "The server is shutting down. Goodbye.\n"
    :idle => "You've been quiet for too long. Goodbye.\n"
    :too_long => "That line is too long. Goodbye.\n"
    :stopped(_) | :closed | :aborted => return
  }

  _ = Net.write(socket, goodbye)
}
