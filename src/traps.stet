// Finds the loops that a player can get into and never leave.
import ./flow { Fork, State, step }
import ./reach { Reach }

// Play could still stop from this visit, but not once it has taken this way.
pub data Trap { visit: Size, way: Size }

pub data Traps {
  // Whether any playthrough stops at all.
  can_stop: Bool,
  // The earliest trap for each way out of a fork that's ever one.
  entrances: List<Trap>,
}

pub fn find(reach: Reach) -> Traps {
  can_stop = visits_that_can_stop(reach)
  if not can_stop.has(false) { return Traps { can_stop: true, entrances: [] } }

  var entrances = Map<Way, Trap>()
  for number, visit in reach.visits {
    if not can_stop[number] { continue }
    for way in 0..=reach.forks[visit.state.fork].exits.size {
      next = step(reach.forks, visit.state, way) else continue
      if not can_stop[reach.find(next) else panic("the search follows every step")] {
        _ = entrances.get_or_insert(
          Way { fork: visit.state.fork, way },
          Trap { visit: number, way },
        )
      }
    }
  }

  Traps { can_stop: can_stop[0], entrances: entrances.values() }
}

data Way { fork: Size, way: Size }

fn ways_into(forks: [Fork]) -> List<List<Way>> {
  var ways = List.filled(forks.size, List<Way>())
  for number, fork in forks {
    for way, exit in fork.exits { ways[exit.to].push(Way { fork: number, way }) }
    if fork.fallback is some(to) { ways[to].push(Way { fork: number, way: fork.exits.size }) }
  }

  ways
}

// Searches backward from the visits where play stops.
fn visits_that_can_stop(reach: Reach) -> List<Bool> {
  var can_stop = reach.visits.map(visit => reach.forks[visit.state.fork] == Fork {})
  var waiting = Deque<Size>()
  for number, stops in can_stop {
    if stops { waiting.push_back(number) }
  }

  incoming = ways_into(reach.forks)
  while waiting.pop_front() is some(number) {
    state = reach.visits[number].state
    for way in incoming[state.fork] {
      each_state_before(reach.forks, way, state, before => {
        if reach.find(before) is some(earlier) and not can_stop[earlier] {
          can_stop[earlier] = true
          waiting.push_back(earlier)
        }
      })
    }
  }

  can_stop
}

// Calls `found` with each state from which this way leads to `state`.
fn each_state_before(forks: [Fork], taken: Way, state: State, found: fn(State)) {
  changed = forks[taken.fork].exits.get(taken.way).map(exit => exit.sets | exit.clears) else 0

  // The facts that the exit changes may have had any values, so this counts down through every
  // subset of them.
  var flipped = changed
  loop {
    before = State { fork: taken.fork, facts: state.facts ^ flipped }
    if step(forks, before, taken.way) == state { found(before) }
    if flipped == 0 { return }
    flipped = (flipped - 1) & changed
  }
}
