// Why the choices along a route are all that a player needs to follow it.
part of chart

// A choice that's added to the list changes nothing until its turn comes.
proof fn ignores_later_choice(chart: Chart, choices: [Size], row: Size, moves: Int) {
  claim if follow(chart, choices, moves) is some(player) {
    follow(chart, choices + [row], moves) == player and player.made >= 0
  }

  decreases max(moves, 0)

  if moves > 0 { ignores_later_choice(chart, choices, row, moves - 1) }
}

proof fn follows_one_more(chart: Chart, choices: [Size], moves: Int, state: State, way: Size) {
  require moves >= 0, follow(chart, choices, moves) == Follower { state, made: choices.size }
  claim if step(chart.forks, state, way) is some(next) {
    site = chart.sites[state.fork]
    if site.is_menu and site.exits.get(way) is some(row) {
      follow(chart, choices + [row], moves + 1) == Follower { state: next, made: choices.size + 1 }
    } else {
      follow(chart, choices, moves + 1) == Follower { state: next, made: choices.size }
    }
  }

  if chart.sites.get(state.fork) is some(site) and site.exits.get(way) is some(row) {
    ignores_later_choice(chart, choices, row, moves)
    prove site.exits.find(row) == way
  }
}

// Only a menu can hold a trap, since play has just one way out of any other fork.
pub proof fn last_choice_springs_trap(chart: Chart, choices: [Size], state: State, row: Size) {
  require lead_to(chart, choices, state)
  claim every way: Size {
    if is_trap(chart.forks, state, way)
        and chart.sites[state.fork].exits.get(way) == row
        and step(chart.forks, state, way) is some(next) {
      lead_to(chart, choices + [row], next)
    }
  }

  prove every way: Size {
    every moves: Steps {
      if is_trap(chart.forks, state, way)
          and chart.sites[state.fork].exits.get(way) == row
          and follow(chart, choices, moves.count) == Follower { state, made: choices.size }
          and step(chart.forks, state, way) is some(next) {
        lead_to(chart, choices + [row], next)
      }
    }
  } by {
    follows_one_more(chart, choices, max(moves.count, 0), state, way)
  }
}
