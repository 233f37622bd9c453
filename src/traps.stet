// Finds the loops that a player can get into and never leave.
import bitset { BitSet }
import ./flow { Fork, State, max_facts, start, step }
import ./reach { Reach }

// Play could still stop from this visit, but not once it has taken this way.
pub data Trap { visit: Size, way: Size }

pub data Traps {
  // Whether any playthrough stops at all.
  can_stop: Bool,
  // The earliest trap for each way out of a fork that's ever one.
  entrances: List<Trap>,
}

pub fn find(reach: Reach) -> Traps {
  trapped = trapped_states(reach)
  if trapped.is_empty() { return Traps { can_stop: true, entrances: [] } }

  var entrances = Map<Way, Trap>()
  for number, visit in reach.visits {
    if trapped.has(key(visit.state)) { continue }
    for way in 0..=reach.forks[visit.state.fork].exits.size {
      next = step(reach.forks, visit.state, way) else continue
      if trapped.has(key(next)) {
        _ = entrances.get_or_insert(
          Way { fork: visit.state.fork, way },
          Trap { visit: number, way },
        )
      }
    }
  }

  Traps { can_stop: not trapped.has(key(start)), entrances: entrances.values() }
}

data Way { fork: Size, way: Size }

fn ways_into(forks: [Fork]) -> List<List<Way>> {
  var ways = List.filled(forks.size, List<Way>())
  for number, fork in forks {
    for way, exit in fork.exits { ways[exit.to].push(Way { fork: number, way }) }
    if fork.fallback is some(to) { ways[to].push(Way { fork: number, way: fork.exits.size }) }
  }

  ways
}

fn key(state: State) -> Size { (state.fork << max_facts) + state.facts }

// Searches backward from wherever play stops, and returns the keys of the states that are left.
fn trapped_states(reach: Reach) -> BitSet {
  var trapped = BitSet.new(), waiting = List<State>()
  for visit in reach.visits {
    if reach.forks[visit.state.fork] == Fork {} {
      waiting.push(visit.state)
    } else {
      trapped.add(key(visit.state))
    }
  }

  incoming = ways_into(reach.forks)
  while waiting.pop() is some(state) {
    for way in incoming[state.fork] {
      each_state_before(reach.forks, way, state, before => {
        if trapped.remove(key(before)) { waiting.push(before) }
      })
    }
  }

  trapped
}

// Calls `found` with each state from which this way leads to `state`.
fn each_state_before(forks: [Fork], taken: Way, state: State, found: fn(State)) {
  changed = forks[taken.fork].exits.get(taken.way).map(exit => exit.sets | exit.clears) else 0

  // The facts that the exit changes may have had any values, so this counts down through every
  // subset of them.
  var flipped = changed
  loop {
    before = State { fork: taken.fork, facts: state.facts ^ flipped }
    if step(forks, before, taken.way) == state { found(before) }
    if flipped == 0 { return }
    flipped = (flipped - 1) & changed
  }
}
