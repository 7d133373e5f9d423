// The secrecy of jobs, from the line that's typed to the text that's sent.
part of dispatch

// Whatever line either player types, the viewer is told the same, whichever of the rival's
// unfinished fixtures are jobs. The lobbies are then twins again, so this holds for every line
// until one of the games ends, or the rival finishes a job that the other game lacks. The server
// never calls this, which is here for its claim.
pub fn no_line_reveals_a_job(
  edit a: Lobby,
  edit b: Lobby,
  edit tx: Tx,
  viewer: PlayerId,
  rival: PlayerId,
  sender: PlayerId,
  line: [u8],
  now: MonotonicTime,
) fails nothing {
  proved require a.is_twin_of(b, viewer, rival), sender == viewer or sender == rival
  proved require (a.early_lines(sender) is :counted(0)) == (b.early_lines(sender) is :counted(0))
  claim if a.may_be_twin_of(b, viewer) { a.is_twin_of(b, viewer, rival) }

  spec earlier_a = a
  spec earlier_b = b
  spec is_early = a.early_lines(sender) is not :counted(0)
  proof lobby.twins_get_the_same_screen(a, b, viewer, rival)
  _ = obey(edit a, edit tx, sender, line, now)
  _ = obey(edit b, edit tx, sender, line, now)
  prove if command.parse(line) fails _ { a.is_twin_of(b, viewer, rival) }
  prove if command.parse(line) returns :help | :rules | :quit { a.is_twin_of(b, viewer, rival) }
  prove if command.parse(line) returns :join(_) { a.is_twin_of(b, viewer, rival) }
  prove if command.parse(line) returns :solo(_, _) { a.is_twin_of(b, viewer, rival) }
  prove if command.parse(line) returns :look { a.is_twin_of(b, viewer, rival) }
  proof if command.parse(line) returns :try_piece(piece) {
    lobby.twins_answer_a_try_alike(earlier_a, earlier_b, viewer, rival, piece)
  }

  prove if command.parse(line) returns :try_piece(_) { a.is_twin_of(b, viewer, rival) }
  spec is_refused_as_early = is_early and command.parse(line) returns :play(:lay(_) | :pass)
  prove if is_refused_as_early { a.is_twin_of(b, viewer, rival) }
  proof if command.parse(line) returns :play(move)
      and not is_refused_as_early
      and a.may_be_twin_of(b, viewer) {
    lobby.move_keeps_twins(earlier_a, earlier_b, a, b, viewer, rival, sender, move)
  }
}
