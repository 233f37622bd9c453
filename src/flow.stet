// The rules of play. A story's flow is a list of forks, which are the places where the facts or the
// direction of play can change. Both the search and the playthrough move by `step`.

// The search tries every combination of facts that can occur, so each fact may double its work.
pub const max_facts = 12

// Bit i is set if fact number i is true.
pub type Facts = u16 where it < 1 << max_facts

pub type FactNumber = Int where 0 <= it < max_facts

pub fn only(fact: FactNumber) -> Facts {
  claim every other: FactNumber { is_true(other, result) == (other == fact) }

  u16(1) << fact
}

pub fn is_true(fact: FactNumber, facts: Facts) -> Bool { ((facts >> fact) & 1) == 1 }

pub data Condition { required: Facts = 0, forbidden: Facts = 0 }

pub fn Condition.holds(self, facts: Facts) -> Bool {
  claim result == every fact in 0..max_facts {
    if is_true(fact, facts) { not is_true(fact, @forbidden) } else { not is_true(fact, @required) }
  }

  (facts & @required) == @required and (facts & @forbidden) == 0
}

// Returns whether it would hold for some values of the `free` facts.
pub fn Condition.could_hold(self, facts: Facts, free: Facts) -> Bool {
  claim result == any other: Facts { (other & ~free) == (facts & ~free) and @holds(other) }

  @holds((facts & ~free) | (@required & free))
}

pub data Exit {
  to: Size,
  condition: Condition = Condition {},
  sets: Facts = 0,
  clears: Facts = 0,
  flips: Facts = 0,
}

// Play leaves by any exit whose condition holds. If there's none it goes to `fallback`, and without
// one of those it stops.
pub data Fork {
  exits: List<Exit> = [],
  fallback: Size? = none,
  // No conversation is under way here, so a player who gets here has stopped, but may go on.
  is_between: Bool = false,
}

pub data State { fork: Size, facts: Facts }

// A place in the story, which the players who come to this fork pass if the condition holds.
pub data Point { fork: Size, condition: Condition = Condition {} }

pub fn Point.admits(self, state: State) -> Bool {
  state.fork == @fork and @condition.holds(state.facts)
}

// Play begins at the first fork, with every fact false.
pub const start = State { fork: 0, facts: 0 }

// A way out of a fork is the position of an exit, or the number of exits for the fallback. Returns
// none if that way is closed.
pub fn step(forks: [Fork], state: State, way: Size) -> State? {
  claim if result is not none {
    state.fork < forks.size and way <= forks[state.fork].exits.size
  }

  claim if forks.get(state.fork) is some(here) {
    (result is not none)
      == if here.exits.get(way) is some(exit) {
        exit.condition.holds(state.facts)
      } else {
        way == here.exits.size
          and here.fallback is not none
          and every exit in here.exits { not exit.condition.holds(state.facts) }
      }
  }

  fork = try forks.get(state.fork)
  if fork.exits.get(way) is some(exit) {
    if not exit.condition.holds(state.facts) { return none }
    return State { fork: exit.to, facts: ((state.facts | exit.sets) & ~exit.clears) ^ exit.flips }
  }

  if way > fork.exits.size or fork.exits.any(exit => exit.condition.holds(state.facts)) {
    return none
  }

  State { fork: try fork.fallback, facts: state.facts }
}

pub fn open_ways(forks: [Fork], state: State) -> List<Size> {
  claim every way: Size { result.has(way) == (step(forks, state, way) is not none) }

  var ways = List<Size>()
  for way in 0..=forks[state.fork].exits.size {
    if step(forks, state, way) is not none { ways.push(way) }
  }

  ways
}

// Where a player is who starts the story and takes these ways, or none if one of them is closed.
pub spec fn after(forks: [Fork], ways: [Size]) -> State? {
  last = ways.last() else return start
  before = after(forks, ways[..ways.size - 1]) else return none
  step(forks, before, last)
}

pub spec fn is_reachable(forks: [Fork], state: State) -> Bool {
  any ways: List<Size> { after(forks, ways) == state }
}

pub spec fn leads_to(forks: [Fork], ways: [Size], point: Point) -> Bool {
  after(forks, ways) is some(state) and point.admits(state)
}

// Some playthrough passes this point.
pub spec fn is_reached(forks: [Fork], point: Point) -> Bool {
  any ways: List<Size> { leads_to(forks, ways, point) }
}

// Play has stopped, between conversations, at an ending or at a dead end.
pub spec fn is_stopped(forks: [Fork], state: State) -> Bool {
  (forks.get(state.fork) is some(fork) and fork.is_between)
    or every way: Size { step(forks, state, way) is none }
}

pub spec fn stops_within(forks: [Fork], state: State, steps: Int) -> Bool {
  decreases max(steps, 0)

  is_stopped(forks, state)
    or (steps > 0 and any way: Size {
      step(forks, state, way) is some(next) and stops_within(forks, next, steps - 1)
    })
}

// Unlike an Int in an `any`, this has no limit.
pub spec data Steps { count: Int }

// A player in this state has some way to play on until the story stops.
pub spec fn can_stop(forks: [Fork], state: State) -> Bool {
  any steps: Steps { stops_within(forks, state, steps.count) }
}

pub proof fn fallback_keeps_play_going(forks: [Fork], state: State) {
  require state.fork < forks.size
  claim if forks[state.fork].fallback is not none and not forks[state.fork].is_between {
    not is_stopped(forks, state)
  }

  exits = forks[state.fork].exits
  way = exits.find_where(exit => exit.condition.holds(state.facts)) else exits.size
  prove forks[state.fork].fallback is none or step(forks, state, way) is not none
}

// Play could still stop from this state, but not once it has taken this way.
pub spec fn is_trap(forks: [Fork], state: State, way: Size) -> Bool {
  can_stop(forks, state) and step(forks, state, way) is some(next) and not can_stop(forks, next)
}

// An exit changes just the facts that it names, and a fallback changes none.
pub proof fn steps_change_only_named_facts(
  forks: [Fork],
  state: State,
  way: Size,
  fact: FactNumber,
) {
  claim if step(forks, state, way) is some(next) {
    was_true = is_true(fact, state.facts)
    if forks[state.fork].exits.get(way) is some(exit) {
      is_set = (was_true or is_true(fact, exit.sets)) and not is_true(fact, exit.clears)
      next.fork == exit.to and is_true(fact, next.facts) == (is_set != is_true(fact, exit.flips))
    } else {
      next.fork == forks[state.fork].fallback and is_true(fact, next.facts) == was_true
    }
  }
}
