// Nothing that a player is sent gives away their rival's jobs.
import server/scenarios
import ../deal { Deal }
import ../game { View }
import ../job { Job }
import ../main { with_server }
import ../work { Trade }
import ./helpers/players { send }
import ./helpers/whole_games { lines_of_game, overhear }

test "each connection is only shown its own open jobs" with scenarios {
  with_server(() => {
    var heard = Map<Text, Text>()
    for line in ["join\n", "look\n", "J1 K1\nJ7 K7\n", ""] {
      for name in ["ann", "bob"] { heard.get_or_insert(name, "").add(send(name, line)) }
    }

    // Each has had four screens, with three jobs on each.
    expect heard["ann"].count("[S]") == 12 and not heard["ann"].contains("[O]")
    expect heard["bob"].count("[O]") == 12 and not heard["bob"].contains("[S]")
    expect heard.all((_, text) => text.count("(open)") == 12)
  })
}

// Swaps the rival's unfinished jobs for other unfinished fixtures, as far as there are any.
fn twin_deal(dealt: Deal, last: View) -> Deal {
  rival = last.viewer.rival()
  var spares = dealt.wall.fixtures
    .map((fixture, trade) => Job { trade, fixture })
    .filter(
      each => each.trade == rival
        and not dealt.jobs.has(each)
        and each.status_on(last.wall) is not :done
    )
  var twin = copy dealt
  for edit each in twin.jobs {
    if each.trade == rival and each.status_on(last.wall) is not :done {
      each = spares.pop() else each
    }
  }

  twin
}

test "a player is sent the same, whichever of the rival's unfinished fixtures are jobs"
    with scenarios {
  set_time_limit(120s)
  viewer = each(Trade.all)
  var compared = "", rivals_news = ""
  for seed in 0..8 {
    dealt = deal.from_seed(seed)
    (lines, last) = lines_of_game(dealt, seed)
    twin = twin_deal(dealt, last.view(viewer))
    heard = overhear(viewer, dealt, lines)
    heard_in_twin = overhear(viewer, twin, lines)

    // The twin ends sooner if its own jobs run out, and its end shows them.
    count = heard_in_twin.find_where(text => text.contains("Game over")) else lines.size
    expect heard[..count] == heard_in_twin[..count]
    if twin.jobs != dealt.jobs {
      compared.add(heard[..count].join(""))
      rivals_news.add(overhear(viewer.rival(), dealt, lines[..count]).join(""))
    }
  }

  // What was compared has jobs that were done and lost by each player, and several refusals.
  rival = viewer.rival()
  for text in [
    "You joined",
    "The {rival} joined",
    "is lost",
    "You would join",
    "{rival}'s turn",
    "one end has to be",
    "already in a game",
  ] {
    expect compared.contains(text)
  }

  expect rivals_news.contains("is lost")
}
