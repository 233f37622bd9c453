// Finds the loops that a player can get into and never leave.
part proofs/traps

import bitset { BitSet }
import ./flow {
  Facts, Fork, State, Steps, after, can_stop, is_stopped, is_trap, max_facts, start, step,
  stops_within,
}
import ./reach { Reach, Visit, is_visited }

// Play could still stop from this visit, but not once it has taken this way.
pub data Trap { visit: Size, way: Size }

pub data Traps {
  // Whether any playthrough stops at all.
  can_stop: Bool,
  // The earliest trap for each way out of a fork that's ever one.
  earliest: List<Trap>,
}

// Each one that's listed is a trap, and no way that's a trap for some player is left out.
pub spec fn are_exact(traps: Traps, forks: [Fork], visits: [Visit]) -> Bool {
  traps.can_stop == can_stop(forks, start)
    and (every trap in traps.earliest {
      trap.visit < visits.size and is_trap(forks, visits[trap.visit].state, trap.way)
    })
    and are_all(traps.earliest, forks, visits)
}

pub spec fn are_all(earliest: [Trap], forks: [Fork], visits: [Visit]) -> Bool {
  every visit in visits {
    every way: Size {
      if is_trap(forks, visit.state, way) {
        any trap in earliest {
          visits.get(trap.visit) is some(first)
            and first.state.fork == visit.state.fork
            and trap.way == way
        }
      }
    }
  }
}

pub fn find(found: Reach) -> Traps {
  claim are_exact(result, found.forks, found.visits)

  proof reach.visits_are_exact(found)
  trapped = trapped_states(found)
  if trapped.is_empty() { return Traps { can_stop: true, earliest: [] } }

  var earliest = Map<Way, Trap>()
  for number, visit in found.visits {
    // All that's listed is a trap, and no trap of an earlier visit has been missed.
    invariant are_traps(earliest, found.forks, found.visits)
    invariant every earlier in 0..number {
      every way: Size {
        is_listed(earliest, found.forks, found.visits[earlier].state, way)
      }
    }

    if trapped.has(key(visit.state)) { continue }
    for way in 0..found.forks[visit.state.fork].exits.size + 1 {
      invariant are_traps(earliest, found.forks, found.visits)
      invariant every earlier in 0..number {
        every other: Size {
          is_listed(earliest, found.forks, found.visits[earlier].state, other)
        }
      }

      invariant every tried: Size {
        if tried < way { is_listed(earliest, found.forks, visit.state, tried) }
      }

      next = step(found.forks, visit.state, way) else continue
      if trapped.has(key(next)) {
        _ = earliest.get_or_insert(Way { fork: visit.state.fork, way }, Trap { visit: number, way })
      }
    }
  }

  proof listed_traps_are_all(earliest, found.forks, found.visits)
  Traps { can_stop: not trapped.has(key(start)), earliest: earliest.values() }
}

data Way { fork: Size, way: Size }

spec fn are_traps(earliest: Map<Way, Trap>, forks: [Fork], visits: [Visit]) -> Bool {
  every taken, trap in earliest {
    trap.visit < visits.size
      and is_trap(forks, visits[trap.visit].state, trap.way)
      and taken == Way { fork: visits[trap.visit].state.fork, way: trap.way }
  }
}

spec fn is_listed(earliest: Map<Way, Trap>, forks: [Fork], state: State, way: Size) -> Bool {
  not is_trap(forks, state, way) or earliest.has(Way { fork: state.fork, way })
}

spec fn is_incoming(incoming: [List<Way>], forks: [Fork], from: State, way: Size) -> Bool {
  if step(forks, from, way) is some(next) {
    next.fork < incoming.size and incoming[next.fork].has(Way { fork: from.fork, way })
  } else {
    true
  }
}

fn ways_into(forks: [Fork]) -> List<List<Way>> {
  claim every from: State {
    every way: Size { is_incoming(result, forks, from, way) }
  }

  var ways = List.filled(forks.size, List<Way>())
  for number, fork in forks {
    for way, exit in fork.exits {
      invariant every from: State {
        every tried: Size {
          if from.fork < number or (from.fork == number and tried < way) {
            is_incoming(ways, forks, from, tried)
          }
        }
      }

      ways[exit.to].push(Way { fork: number, way })
    }

    if fork.fallback is some(to) { ways[to].push(Way { fork: number, way: fork.exits.size }) }
  }

  ways
}

fn key(state: State) -> Size { (state.fork << max_facts) + state.facts }

fn has_stopped(forks: [Fork], state: State) -> Bool {
  claim result == is_stopped(forks, state)

  fork = forks[state.fork]
  prove step(forks, state, fork.exits.size) is none
    or fork.is_between
    or not is_stopped(forks, state)

  fork.is_between
    or (fork.fallback is none and not fork.exits.any(exit => exit.condition.holds(state.facts)))
}

spec fn is_in(keys: BitSet, state: State) -> Bool {
  state.fork < 1 << 48 and keys.has((state.fork << max_facts) + state.facts)
}

// Each state that has been let out can stop, and none that's left has stopped yet.
spec fn is_sorted_out(forks: [Fork], visits: [Visit], trapped: BitSet, waiting: [State]) -> Bool {
  (every state in waiting { can_stop(forks, state) }) and every visit in visits {
    if is_in(trapped, visit.state) {
      not is_stopped(forks, visit.state)
    } else {
      can_stop(forks, visit.state)
    }
  }
}

// This step doesn't leave `trapped`, except for a state that has yet to be searched from.
spec fn is_contained(
  forks: [Fork],
  trapped: BitSet,
  waiting: [State],
  from: State,
  way: Size,
) -> Bool {
  if is_in(trapped, from) and step(forks, from, way) is some(next) {
    is_in(trapped, next) or waiting.has(next)
  } else {
    true
  }
}

// Searches backward from wherever play stops, and returns the keys of the states that are left.
fn trapped_states(found: Reach) -> BitSet {
  claim every visit in found.visits {
    is_in(result, visit.state) == not can_stop(found.forks, visit.state)
  }

  proof reach.visits_are_exact(found)
  (forks, visits) = (found.forks, found.visits)
  var trapped = BitSet.new(), waiting = List<State>()
  for done, visit in visits {
    invariant every state in waiting { can_stop(forks, state) }
    invariant every state: State {
      if is_in(trapped, state) { not is_stopped(forks, state) }
    }

    invariant every at in 0..done {
      is_in(trapped, visits[at].state) or waiting.has(visits[at].state)
    }

    if has_stopped(forks, visit.state) {
      proof stopped_can_stop(forks, visit.state)
      waiting.push(visit.state)
    } else {
      trapped.add(key(visit.state))
    }
  }

  incoming = ways_into(forks)
  while waiting.pop() is some(state) {
    invariant is_sorted_out(forks, visits, trapped, waiting)
    invariant every visit in visits {
      every way: Size { is_contained(forks, trapped, waiting, visit.state, way) }
    }

    proof earlier_can_stop(forks, state)
    ways = incoming[state.fork]
    for done, taken in ways {
      invariant is_sorted_out(forks, visits, trapped, waiting)
      invariant every visit in visits {
        every way: Size {
          is_contained(forks, trapped, waiting, visit.state, way)
            or (step(forks, visit.state, way) == state
              and any at in done..ways.size { ways[at] == Way { fork: visit.state.fork, way } })
        }
      }

      free_states_before(forks, taken, state, edit trapped, edit waiting)
    }
  }

  proof none_can_stop(forks, visits, trapped)
  trapped
}

spec fn comes_before(forks: [Fork], taken: Way, from: State, to: State) -> Bool {
  from.fork == taken.fork and step(forks, from, taken.way) == to
}

// Moves each state from which this way leads to `state` out of `trapped`, and into `waiting`.
fn free_states_before(
  forks: [Fork],
  taken: Way,
  state: State,
  edit trapped: BitSet,
  edit waiting: List<State>,
) {
  claim every each: State {
    is_in(trapped, each)
      == (is_in(old trapped, each) and not comes_before(forks, taken, each, state))
  }

  claim every each: State {
    waiting.has(each)
      == ((old waiting).has(each) or is_in(trapped, each) != is_in(old trapped, each))
  }

  changed: Facts =
    forks[taken.fork].exits.get(taken.way).map(exit => exit.sets | exit.clears | exit.flips) else 0
  prove every each: State {
    if comes_before(forks, taken, each, state) { ((each.facts ^ state.facts) & ~changed) == 0 }
  }

  // The facts that the exit changes may have had any values, so this counts down through every
  // subset of them.
  var flipped = changed
  loop {
    invariant every each: State {
      is_done = (each.facts ^ state.facts) > flipped and comes_before(forks, taken, each, state)
      is_in(trapped, each) == (is_in(old trapped, each) and not is_done)
    }

    before = State { fork: taken.fork, facts: state.facts ^ flipped }
    if step(forks, before, taken.way) == state and trapped.remove(key(before)) {
      waiting.push(before)
    }

    prove every facts: Facts {
      ((facts ^ state.facts) == flipped) == (facts == before.facts)
    }

    if flipped == 0 { return }
    prove every facts: Facts {
      subset = facts ^ state.facts
      if (subset & ~changed) == 0 { (subset >= flipped) == (subset > ((flipped - 1) & changed)) }
    }

    flipped = (flipped - 1) & changed
  }
}
