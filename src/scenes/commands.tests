// The greeting, the help, and lines that aren't commands.
import server/scenarios { write_bytes }
import ../main { with_server }
import ./helpers/players { receive, send }
import ./helpers/screens { invitation }

test "a visitor is greeted, is forgiven a typo, and can quit" with scenarios {
  with_server(() => {
    expect receive("ann").starts_with("Welcome to Pipes and Wires.\n")
    expect send("ann", "qiut\n").starts_with("Sorry, that isn't a command.")

    reply = write_bytes("ann", "quit\r\n", 1s)
    expect reply.bytes() == "Goodbye.\n"
    expect reply.is_closed()
  })
}

test "a visitor can read the commands and the rules" with scenarios {
  with_server(() => {
    expect send("ann", "help\n").contains("join ROOM")
    expect send("ann", "rules\n").contains("never rises")
    expect send("ann", "help\n").contains("disconnected ten minutes after your last")
    expect send("ann", "rules\n").contains("If your time runs out, you lose")
    expect send("ann", "rules\n").contains("ten free turns")
  })
}

test "the greeting and the help tell of solo" with scenarios {
  with_server(() => {
    expect receive("ann").contains(`"solo"`) and send("ann", "help\n").contains("\nsolo ")
  })
}

test "the help tells of try" with scenarios {
  with_server(() => { expect send("ann", "help\n").contains("\ntry J1 G1 ") })
}

test "an endless line ends the connection" with scenarios {
  with_server(() => {
    _ = receive("ann")
    expect send("ann", "x".repeat(2000)) == "That line is too long. Goodbye.\n"
  })
}

test "a line may have 1,024 bytes, and no more" with scenarios {
  with_server(() => {
    _ = receive("ann")
    newline = each("\n", "\r\n")
    expect send("ann", "look".pad_end(1024) + newline) == invitation
    expect send("ann", "look".pad_end(1025) + newline) == "That line is too long. Goodbye.\n"
  })
}

test "the lines before one that ends the connection are answered, and none after it"
    with scenarios {
  with_server(() => {
    _ = receive("ann")
    (rest, goodbye) =
      each(("quit\nhelp\n", "Goodbye.\n"), ("x".repeat(2000), "That line is too long. Goodbye.\n"))
    reply = write_bytes("ann", "look\n{rest}", 1s)
    expect reply.bytes() == invitation + goodbye and reply.is_closed()
  })
}
