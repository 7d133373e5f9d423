// Makes up the lines of a whole game, and replays them on a server.
import random
import ../../deal { Deal }
import ../../game { Game }
import ../../helpers { random_piece, useful_piece }
import ../../main { with_deal }
import ../../work { Trade }
import ./players { receive, send }

pub data Typed { trade: Trade, line: Text }

// The lines of a whole game, with mistakes and moves out of turn, apart from the move that ends it.
// Each piece is tried first, even one that would end the game.
pub fn lines_of_game(dealt: Deal, seed: Int) -> (List<Typed>, Game) {
  var duel = Game(dealt), rng = random.new(seed)
  var lines = Trade.all.map(trade => Typed { trade, line: "join" })
  loop {
    turn = duel.view(:plumber).turn
    trade = if rng.chance(0.1) { turn.rival() } else { turn }
    if rng.chance(0.1) {
      lines.push(Typed { trade, line: rng.choice(["look", "join", "qiut"]) else "" })
      continue
    }

    useful = if rng.chance(0.7) { useful_piece(duel.view(trade)) } else { none }
    piece = useful else random_piece(edit rng)
    lines.push(Typed { trade, line: "try {piece.from} {piece.to}" })
    is_pass = rng.chance(0.03)
    if duel.outcome_of(trade, if is_pass { :pass } else { :lay(piece) }) is :played(next) {
      if next.ending() is not none { return (lines, duel) }
      duel = next
    }

    lines.push(Typed { trade, line: if is_pass { "pass" } else { "{piece.from} {piece.to}" } })
  }
}

// What one player is sent after each line, on a server that makes this deal.
pub fn overhear(viewer: Trade, dealt: Deal, lines: [Typed]) -> List<Text> {
  var heard = List<Text>()
  with_deal(dealt, () => {
    for Typed { trade, line } in lines {
      replies = Trade.all.map(each => send("{each}", if each == trade { "{line}\n" } else { "" }))
      heard.push(replies[Int(viewer)] + receive("{viewer}"))
    }
  })

  heard
}
