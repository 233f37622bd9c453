// What the marks mean for a player. These follow from the claims on Analysis.
part of analysis

// A player who stops anywhere but between conversations, at END, at a missing passage or before any
// passage has been written, has run out of a passage that's marked.
pub proof fn no_player_runs_out_unmarked(found: Analysis, ways: [Size]) {
  claim if found.paths is some(paths)
      and after(paths.chart.forks, ways) is some(state)
      and is_stopped(paths.chart.forks, state)
      and state.fork > chart.nowhere {
    shows_running_out(found.findings, paths.chart.sites[state.fork])
  }

  if found.paths is some(paths) and after(paths.chart.forks, ways) is some(state) {
    reach.visits_are_exact(paths.search.reach)
    flow.fallback_keeps_play_going(paths.chart.forks, state)
    prove flow.leads_to(paths.chart.forks, ways, Point { fork: state.fork })
  }
}

// A player who can never stop has made a choice or started a conversation that's marked, unless the
// whole story is.
pub proof fn no_player_is_trapped_unmarked(found: Analysis, ways: [Size]) {
  claim if found.paths is some(paths)
      and after(paths.chart.forks, ways) is some(state)
      and not can_stop(paths.chart.forks, state) {
    shows_endless_story(found.findings) or any at in 0..ways.size {
      after(paths.chart.forks, ways[..at]) is some(before)
        and shows_trap(found.findings, paths.chart, before.fork, ways[at])
    }
  }

  decreases ways.size

  if ways.size > 0 and found.paths is some(paths) {
    earlier = ways[..ways.size - 1]
    no_player_is_trapped_unmarked(found, earlier)
    reach.visits_are_exact(paths.search.reach)

    // If the player was trapped before the last way, the same choice is to blame.
    prove every at in 0..earlier.size { earlier[..at] == ways[..at] }
  }
}
