// A sketch has its own copy of the rules, so these compare it with the real wall.
import random
import ./deal
import ./helpers { accepted_pieces, cluttered, pieces_taken }

test "a sketch offers just the pieces that the wall accepts, and lays them as the wall does" {
  seed = each(0..10)
  var built = deal.from_seed(seed).wall, rng = random.new(seed)
  var drawn = Sketch(built)
  for turn in 0..40 {
    trade = Trade.all[turn % 2]
    offered = drawn.pieces(trade)
    both_ways = offered + offered.map(each => Piece { from: each.to, to: each.from })
    expect Set.of(both_ways) == Set.of(accepted_pieces(built, trade))

    chosen = rng.choice(offered) else continue
    built = built.with_piece(trade, chosen)
    drawn = drawn.with_piece(trade, chosen)
    expect drawn == Sketch(built)
  }
}

test "a sketch counts the pieces that the apprentice takes, or no more if holes are scarce" {
  seed = each(0..20)
  dealt = deal.from_seed(seed).wall
  is_scarce = each(false, true)
  built =
    cluttered(if is_scarce { dealt } else { Wall([7, 7, 7, 7], dealt.fixtures) }, seed, 15 * seed)
  for fixture, trade in built.fixtures {
    needed = Sketch(built).pieces_needed(trade, [fixture])[0]
    taken = pieces_taken(built, trade, [fixture])
    if not is_scarce { expect needed == taken }
    if taken is some(exact) { expect needed is some(estimate) and estimate <= exact }
  }
}
