// Finds every state that a player can be in, and a route to each.
import ./arrivals { Arrivals }
import ./flow {
  FactNumber, Facts, Fork, Point, State, after, is_reachable, is_reached, is_true, leads_to, start,
  step,
}

// The search first came to this state by taking `way` from the visit whose number is `parent`.
// There can be millions of these, so their numbers are narrow.
pub data Visit { state: State, parent: u32, way: u32 }

// `index` has an item for each fork.
pub type Reach {
  pub readonly forks: List<Fork>,
  pub readonly visits: List<Visit>,
  index: List<Arrivals>,
}
  claim @index.size == @forks.size and is_indexed(@index, @visits)
  claim is_traced(@forks, @visits)
  claim has(@index, start) and is_explored(@forks, @index, @visits, @visits.size)

spec fn has(index: [Arrivals], state: State) -> Bool {
  state.fork < index.size and index[state.fork].has(state.facts)
}

spec fn is_indexed(index: [Arrivals], visits: [Visit]) -> Bool {
  every state: State {
    if has(index, state) {
      number = index[state.fork].visit(state.facts)
      number < visits.size and visits[number].state == state
    }
  }
}

// The first visit is the start, and each of the others is a step on from an earlier one.
spec fn is_traced(forks: [Fork], visits: [Visit]) -> Bool {
  visits.size > 0 and visits[0].state == start and every number in 1..visits.size {
    visits[number].parent < number
      and step(forks, visits[visits[number].parent].state, visits[number].way)
        == visits[number].state
  }
}

spec fn is_followed(forks: [Fork], index: [Arrivals], state: State, way: Size) -> Bool {
  if step(forks, state, way) is some(next) { has(index, next) } else { true }
}

// No step from the first `count` visits leads to a state that's missing from the index.
spec fn is_explored(forks: [Fork], index: [Arrivals], visits: [Visit], count: Int) -> Bool {
  count <= visits.size and every number in 0..count {
    every way: Size { is_followed(forks, index, visits[number].state, way) }
  }
}

// The search is breadth first, so each route is as short as any.
pub fn Reach.new(take forks: List<Fork>) -> Reach {
  claim result.forks == old forks

  var visits: List<Visit> = [Visit { state: start, parent: 0, way: 0 }]
  var index = List.filled(forks.size, Arrivals.new())
  index[start.fork].add(start.facts, 0)

  var parent: Size = 0
  while parent < visits.size {
    invariant is_indexed(index, visits) and is_traced(forks, visits)
    invariant has(index, start) and is_explored(forks, index, visits, parent)

    state = visits[parent].state
    for way in 0..forks[state.fork].exits.size + 1 {
      invariant parent < visits.size and visits[parent].state == state
      invariant is_indexed(index, visits) and is_traced(forks, visits)
      invariant has(index, start) and is_explored(forks, index, visits, parent)
      invariant every tried: Size {
        if tried < way { is_followed(forks, index, state, tried) }
      }

      next = step(forks, state, way) else continue
      if index[next.fork].has(next.facts) { continue }
      index[next.fork].add(next.facts, visits.size)
      visits.push(Visit { state: next, parent: u32(parent), way: u32(way) })
    }

    parent += 1
  }

  Reach { forks, visits, index }
}

fn Reach.visit(self, state: State) -> Size {
  require @index[state.fork].has(state.facts)
  claim result < @visits.size and @visits[result].state == state

  @index[state.fork].visit(state.facts)
}

// Returns the visit to this point that has the shortest route, or none if no player can get there.
pub fn Reach.first_visit(self, point: Point) -> Size? {
  claim if result is some(number) {
    number < @visits.size and point.admits(@visits[number].state)
  }

  claim (result is not none) == is_reached(@forks, point)

  proof misses_nothing(self)
  proof visits_are_exact(self)
  for facts in @index[point.fork].combinations {
    if point.condition.holds(facts) { return @visit(State { fork: point.fork, facts }) }
  }

  none
}

// Returns a visit for each combination of facts that a player can have at this point, with the
// shortest routes first.
pub fn Reach.visits_to(self, point: Point) -> List<Size> {
  claim every number in result {
    number < @visits.size and point.admits(@visits[number].state)
  }

  claim every ways: List<Size> {
    if leads_to(@forks, ways, point) {
      any number in result { after(@forks, ways) == @visits[number].state }
    }
  }

  proof misses_nothing(self)
  var numbers = List<Size>()
  combinations = @index[point.fork].combinations
  for done, facts in combinations {
    invariant every at in 0..done {
      if point.condition.holds(combinations[at]) {
        numbers.has(@index[point.fork].visit(combinations[at]))
      }
    }

    if point.condition.holds(facts) { numbers.push(@visit(State { fork: point.fork, facts })) }
  }

  numbers
}

pub type Certainty = always | sometimes | not_ever

// Returns how often a fact is true at this point, or none if no player can get there.
pub fn Reach.certainty(self, point: Point, fact: FactNumber) -> Certainty? {
  claim (result is some(:always | :sometimes)) == can_be(@forks, point, fact, true)
  claim (result is some(:not_ever | :sometimes)) == can_be(@forks, point, fact, false)

  match (@has_visit_with(point, fact, true), @has_visit_with(point, fact, false)) {
    (true, false) => :always
    (true, true) => :sometimes
    (false, true) => :not_ever
    (false, false) => none
  }
}

spec fn arrives_with(
  forks: [Fork],
  ways: [Size],
  point: Point,
  fact: FactNumber,
  value: Bool,
) -> Bool {
  after(forks, ways) is some(state) and point.admits(state) and is_true(fact, state.facts) == value
}

// Some playthrough comes to this point while the fact has this value.
pub spec fn can_be(forks: [Fork], point: Point, fact: FactNumber, value: Bool) -> Bool {
  any ways: List<Size> { arrives_with(forks, ways, point, fact, value) }
}

fn Reach.has_visit_with(self, point: Point, fact: FactNumber, value: Bool) -> Bool {
  claim result == can_be(@forks, point, fact, value)

  proof misses_nothing(self)
  for facts in @index[point.fork].combinations {
    if point.condition.holds(facts) and is_true(fact, facts) == value {
      spec number = @visit(State { fork: point.fork, facts })
      proof ways_arrive(@forks, @visits, number)
      prove arrives_with(@forks, ways_to(@visits, number), point, fact, value)
      return true
    }
  }

  false
}

// Returns the ways to take, from the start, to make this visit.
pub fn Reach.route(self, number: Size) -> List<Size> {
  require number < @visits.size
  claim after(@forks, result) == @visits[number].state

  var backward = List<Size>(), at = number
  while at > 0 {
    invariant ways_to(@visits, at) + backward.reversed() == ways_to(@visits, number)

    backward.push(@visits[at].way)
    at = @visits[at].parent
  }

  proof ways_arrive(@forks, @visits, number)
  backward.reversed()
}

spec fn ways_to(visits: [Visit], number: Int) -> [Size] {
  decreases max(number, 0)

  if 0 < number < visits.size and visits[number].parent < number {
    ways_to(visits, visits[number].parent) + [visits[number].way]
  } else {
    []
  }
}

proof fn ways_arrive(forks: [Fork], visits: [Visit], number: Size) {
  require is_traced(forks, visits), number < visits.size
  claim after(forks, ways_to(visits, number)) == visits[number].state
  claim ways_to(visits, number).size <= number
  decreases number

  if number > 0 { ways_arrive(forks, visits, visits[number].parent) }
}

pub spec fn is_visited(visits: [Visit], state: State) -> Bool {
  any visit in visits { visit.state == state }
}

// The visits are just the states that a player can be in.
pub proof fn visits_are_exact(reach: Reach) {
  claim every ways: List<Size> {
    if after(reach.forks, ways) is some(state) {
      is_visited(reach.visits, state) and state.fork < reach.forks.size
    }
  }

  claim every visit in reach.visits { is_reachable(reach.forks, visit.state) }
  claim is_visited(reach.visits, start)
  claim every visit in reach.visits {
    every way: Size {
      if step(reach.forks, visit.state, way) is some(next) { is_visited(reach.visits, next) }
    }
  }

  misses_nothing(reach)
  prove every number in 0..reach.visits.size {
    is_reachable(reach.forks, reach.visits[number].state)
  } by {
    ways_arrive(reach.forks, reach.visits, number)
  }
}

proof fn misses_nothing(reach: Reach) {
  claim every ways: List<Size> {
    if after(reach.forks, ways) is some(state) { has(reach.index, state) }
  } by {
    has_state_after(reach, ways)
  }
}

proof fn has_state_after(reach: Reach, ways: [Size]) {
  claim if after(reach.forks, ways) is some(state) { has(reach.index, state) }

  if ways.size > 0 { has_state_after(reach, ways[..ways.size - 1]) }
}
