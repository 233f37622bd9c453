// Why the states that the backward search leaves are just those from which play can't stop.
part of traps

proof fn stopped_can_stop(forks: [Fork], state: State) {
  require is_stopped(forks, state)
  claim can_stop(forks, state)
}

proof fn can_stop_within(forks: [Fork], state: State, steps: Steps) {
  require stops_within(forks, state, steps.count)
  claim can_stop(forks, state)
}

proof fn earlier_can_stop(forks: [Fork], next: State) {
  require can_stop(forks, next)
  claim every state: State {
    every way: Size {
      if step(forks, state, way) == next { can_stop(forks, state) }
    }
  }

  prove every state: State {
    every way: Size {
      every steps: Steps {
        if step(forks, state, way) == next and stops_within(forks, next, steps.count) {
          can_stop(forks, state)
        }
      }
    }
  } by {
    can_stop_within(forks, state, Steps { count: max(steps.count, 0) + 1 })
  }
}

spec fn is_closed(forks: [Fork], visits: [Visit], trapped: BitSet) -> Bool {
  every visit in visits {
    if is_in(trapped, visit.state) {
      not is_stopped(forks, visit.state) and every way: Size {
        if step(forks, visit.state, way) is some(next) {
          is_in(trapped, next) and is_visited(visits, next)
        }
      }
    }
  }
}

proof fn none_can_stop(forks: [Fork], visits: [Visit], trapped: BitSet) {
  require is_closed(forks, visits, trapped)
  claim every visit in visits {
    if is_in(trapped, visit.state) { not can_stop(forks, visit.state) }
  }

  prove every steps: Steps {
    every visit in visits {
      if is_in(trapped, visit.state) { not stops_within(forks, visit.state, steps.count) }
    }
  } by {
    none_stop_within(forks, visits, trapped, steps.count)
  }
}

proof fn none_stop_within(forks: [Fork], visits: [Visit], trapped: BitSet, steps: Int) {
  require is_closed(forks, visits, trapped)
  claim every visit in visits {
    if is_in(trapped, visit.state) { not stops_within(forks, visit.state, steps) }
  }

  decreases max(steps, 0)

  if steps > 0 { none_stop_within(forks, visits, trapped, steps - 1) }
}

proof fn listed_traps_are_all(earliest: Map<Way, Trap>, forks: [Fork], visits: [Visit]) {
  require are_traps(earliest, forks, visits)
  require every visit in visits {
    every way: Size { is_listed(earliest, forks, visit.state, way) }
  }

  claim are_all(earliest.values(), forks, visits)

  prove every taken: Way {
    if earliest.get(taken) is some(trap) { earliest.values().has(trap) }
  }
}
