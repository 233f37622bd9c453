// Plays a story from one of its rows, with the facts of a real route to that row.
import ./analysis { Paths, is_played }
import ./chart { Chart, Event, ending }
import ./flow { Exit, FactNumber, Facts, Fork, State, after, is_true, leads_to, open_ways, step }
import ./reach

pub type Status =
  | choosing(ways: List<Size>)
  | ended
  | dead_end
  // It came back to a state without offering a choice, so it would go on for ever.
  | looping

// A playthrough as it stood when it last stopped. `played` is the size of its transcript.
pub data Pause { state: State, status: Status, played: Size }

pub type Playthrough {
  pub readonly row: Size,
  // A visit for each combination of facts that a player can have at the row.
  pub readonly starts: List<Size>,
  // The position in that list of the one being played.
  pub readonly start_number: Size = 0,
  // What has been played, in order.
  pub readonly transcript: List<Event> = [],
  pub readonly now: Pause,
  earlier: List<Pause> = [],
}

// Returns none if the row isn't reachable.
pub fn Playthrough.from_row(paths: Paths, row: Size) -> Playthrough? {
  claim (result is not none) == is_played(paths.chart, row)

  // It can be tried with the facts of each player who gets there, and with no others.
  claim if result is some(game) and paths.chart.points[row] is some(point) {
    visits = paths.search.reach.visits
    (every number in game.starts { number < visits.size and point.admits(visits[number].state) })
      and every ways: List<Size> {
        if leads_to(paths.chart.forks, ways, point) {
          any number in game.starts { after(paths.chart.forks, ways) == visits[number].state }
        }
      }
  }

  proof reach.visits_are_exact(paths.search.reach)
  starts = paths.search.reach.visits_to(try paths.chart.points[row])
  if starts.is_empty() { none } else { begin(paths, row, starts, 0) }
}

fn begin(paths: Paths, row: Size, take starts: List<Size>, start_number: Size) -> Playthrough {
  var transcript = List<Event>()
  now = run(
    paths.chart,
    paths.search.reach.visits[starts[start_number]].state,
    row,
    edit transcript,
  )
  Playthrough { row, starts, start_number, transcript, now }
}

pub fn Playthrough.starting_visit(self) -> Size { @starts[@start_number] }

// Starts again, with the next combination of facts that a player can have at the row.
pub fn Playthrough.try_other_facts(edit self, paths: Paths) {
  self = begin(paths, @row, @starts, (@start_number + 1) % @starts.size)
}

// Returns the rows that are on offer: choices, or between conversations, entries and game facts.
pub fn Playthrough.offers(self, chart: Chart) -> List<Size> {
  :choosing(ways) = @now.status else return []
  ways.map(way => chart.sites[@now.state.fork].exits[way])
}

// Does nothing if nothing is on offer at this position.
pub fn Playthrough.choose(edit self, chart: Chart, position: Size) {
  :choosing(ways) = @now.status else return
  way = ways.get(position) else return

  @earlier.push(@now)
  next = leave(chart, @now.state, way, edit @transcript)
  @now = run(chart, next, 0, edit @transcript)
}

pub fn Playthrough.take_back(edit self) {
  @now = @earlier.pop() else return
  @transcript.truncate(@now.played)
}

pub fn Playthrough.last_row(self) -> Size { @transcript.last()?.row else @row }

fn leave(chart: Chart, state: State, way: Size, edit transcript: List<Event>) -> State {
  next = step(chart.forks, state, way) else panic("only open ways are taken")
  if chart.sites[state.fork].exits.get(way) is some(row) {
    transcript.push(Event { row, facts: next.facts })
  }

  next
}

// Plays until the story stops. At the first fork, it leaves out any speech above `first_row`.
fn run(chart: Chart, from: State, first_row: Size, edit transcript: List<Event>) -> Pause {
  var state = from, seen = Set<State>()
  while not seen.has(state) {
    site = chart.sites[state.fork]
    for row in site.speeches {
      if seen.is_empty() and row < first_row { continue }
      if chart.points[row] is some(point) and point.admits(state) {
        transcript.push(Event { row, facts: state.facts })
      }
    }

    fork = chart.forks[state.fork]
    ways = open_ways(chart.forks, state)
    played = transcript.size
    if state.fork == ending or (fork.is_between and not could_start(fork, state.facts)) {
      return Pause { state, status: :ended, played }
    }

    if ways.is_empty() { return Pause { state, status: :dead_end, played } }
    if site.is_menu and ways[0] < site.exits.size {
      // Conversations are offered before the game's facts.
      offered = ways.sorted_by(way => fork.exits[way].flips != 0)
      return Pause { state, status: :choosing(offered), played }
    }

    seen.add(state)
    state = leave(chart, state, ways[0], edit transcript)
  }

  Pause { state, status: :looping, played: transcript.size }
}

spec fn can_flip(exits: [Exit], fact: FactNumber) -> Bool {
  any exit in exits { is_true(fact, exit.flips) }
}

spec fn differ_by_flips(exits: [Exit], one: Facts, other: Facts) -> Bool {
  every fact: FactNumber {
    is_true(fact, one) == is_true(fact, other) or can_flip(exits, fact)
  }
}

// Returns whether a conversation is open at this fork, or some flipping would open one.
fn could_start(between: Fork, facts: Facts) -> Bool {
  claim result == any other: Facts {
    differ_by_flips(between.exits, facts, other)
      and any exit in between.exits { exit.flips == 0 and exit.condition.holds(other) }
  }

  var free: Facts = 0
  for done, exit in between.exits {
    invariant every fact: FactNumber {
      is_true(fact, free) == can_flip(between.exits[..done], fact)
    }

    free |= exit.flips
  }

  prove every other: Facts {
    differ_by_flips(between.exits, facts, other) == ((other & ~free) == (facts & ~free))
  }

  between.exits.any(exit => exit.flips == 0 and exit.condition.could_hold(facts, free))
}
