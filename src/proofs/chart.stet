// Why the picks along a route are all that a player needs to follow it.
part of chart

// A pick that's added to the list changes nothing until its turn comes.
proof fn ignores_later_pick(chart: Chart, picks: [Event], later: Event, moves: Int) {
  claim if follow(chart, picks, moves) is some(player) {
    follow(chart, picks + [later], moves) == player and player.made >= 0
  }

  decreases max(moves, 0)

  if moves > 0 { ignores_later_pick(chart, picks, later, moves - 1) }
}

proof fn follows_one_more(chart: Chart, picks: [Event], moves: Int, state: State, way: Size) {
  require moves >= 0, follow(chart, picks, moves) == Follower { state, made: picks.size }
  claim if step(chart.forks, state, way) is some(next) {
    site = chart.sites[state.fork]
    if site.is_menu and site.exits.get(way) is some(row) {
      follow(chart, picks + [Event { row, facts: next.facts }], moves + 1)
        == Follower { state: next, made: picks.size + 1 }
    } else {
      follow(chart, picks, moves + 1) == Follower { state: next, made: picks.size }
    }
  }

  if chart.sites.get(state.fork) is some(site)
      and site.exits.get(way) is some(row)
      and step(chart.forks, state, way) is some(next) {
    ignores_later_pick(chart, picks, Event { row, facts: next.facts }, moves)
    prove site.exits.find(row) == way
  }
}
