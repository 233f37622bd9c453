// Turns a script into forks, and keeps track of which rows belong to each.
//
// Speech changes nothing, so it gets no fork of its own, and belongs to the next one. That keeps
// the search small, and means that writing speech never calls for a new search.
part proofs/chart

import ./flow {
  Condition, Exit, Facts, Fork, Point, State, Steps, after, is_trap, max_facts, only, step,
}
import ./outline { Outline }
import ./syntax { Test, end_name }

// A script with entries or game facts starts between conversations. This fork is then a menu, of
// each conversation that can be started and each fact that the game can flip.
pub const between = 0

// Every jump to END leads to this fork, unless the script has entries.
pub const ending = 1

// Every jump to a passage that doesn't exist leads to this one.
pub const nowhere = 2

// The part of the script that one fork stands for.
pub data Site {
  // The rows of the speech on the way to the fork.
  speeches: List<Size> = [],
  // The row of each of the fork's exits.
  exits: List<Size> = [],
  // The player picks the exit from a menu, and other forks have at most one.
  is_menu: Bool = false,
  // If this fork is past the end of a passage, that passage's last row that can be played.
  falls_off: Size? = none,
}

pub type Chart {
  // The first three are the start (which may be `between`), `ending` and `nowhere`.
  pub readonly forks: List<Fork>,
  pub readonly sites: List<Site>,
  // Where each row is played. A row above the first passage is between conversations, or has none
  // if play never is.
  pub readonly points: List<Point?>,
}
  claim @sites.size == @forks.size
  claim every number, site in @sites { has_a_row_for_each_exit(site, @forks[number]) }
  claim every number, site in @sites {
    if number > nowhere { is_finished(site, @forks[number]) } else { site.falls_off is none }
  }

// No two of the rows are the same, so a row tells a player which exit to take.
spec fn has_a_row_for_each_exit(site: Site, fork: Fork) -> Bool {
  site.exits.size == fork.exits.size
    and (site.is_menu or site.exits.size <= 1)
    and every i in 0..site.exits.size {
      every j in 0..i { site.exits[j] < site.exits[i] }
    }
}

// It's part of a conversation, where the game changes no fact.
spec fn is_in_conversation(fork: Fork) -> Bool {
  not fork.is_between and every exit in fork.exits { exit.flips == 0 }
}

// Play either has somewhere to go from this fork, or always runs out of the passage here.
spec fn is_finished(site: Site, fork: Fork) -> Bool {
  is_in_conversation(fork)
    and if site.falls_off is none {
      fork.fallback is not none
    } else {
      fork.exits.is_empty() and fork.fallback is none
    }
}

// A chart whose last fork is still being added to.
type Draft {
  forks: List<Fork> = List.filled(3, Fork {}),
  sites: List<Site> = List.filled(3, Site {}),
  points: List<Point?> = [],
}

// The first `count` forks are finished, and the exits are all on rows that have been read.
spec fn is_drafted(draft: Draft, count: Int) -> Bool {
  draft.sites.size == draft.forks.size and count > nowhere and every number, site in draft.sites {
    has_a_row_for_each_exit(site, draft.forks[number])
      and if nowhere < number < count {
        is_finished(site, draft.forks[number])
      } else {
        site.falls_off is none
      }
  }
}

// Only a menu is left with exits at the end of a step.
spec fn is_open(draft: Draft, row: Int) -> Bool {
  last = draft.forks.size - 1
  is_drafted(draft, last)
    and draft.forks[last].fallback is none
    and is_in_conversation(draft.forks[last])
    and (draft.sites[last].is_menu or draft.sites[last].exits.is_empty())
    and every exit in draft.sites[last].exits { exit < row }
}

// Returns none if the script has too many facts.
pub fn Chart.of(outline: Outline) -> Chart? {
  claim (result is none) == (outline.facts.size > max_facts)
  claim if result is some(chart) { chart.points.size == outline.lines.size }

  if outline.facts.size > max_facts { return none }

  has_entries = outline.has_entries()
  starts_between = has_entries or (outline.game_facts.size > 0 and outline.passages.size > 0)
  var draft = Draft {}, first_forks = Map<Text, Size>(), row: Size = 0
  while row < outline.lines.size {
    if outline.lines[row].statement is :passage(name) {
      _ = first_forks.get_or_insert(name, draft.forks.size)
      draft.add_passage(outline, row)
    } else if outline.is_playable(row) {
      condition = condition_of(outline, outline.lines[row].tests)
      draft.points.push(Point { fork: between, condition })
    } else {
      draft.points.push(if starts_between { Point { fork: between } } else { none })
    }

    row = draft.points.size
  }

  if starts_between {
    draft.add_between(outline, first_forks)
  } else {
    draft.forks[flow.start.fork].fallback = first_forks.values().first()
  }

  first_forks[end_name] = if has_entries { between } else { ending }
  draft.connect_jumps(outline, first_forks)
  Draft { forks, sites, points } = take draft
  Chart { forks, sites, points }
}

fn Draft.current(self) -> Size { @forks.size - 1 }

fn Draft.add_fork(edit self) {
  @forks.push(Fork {})
  @sites.push(Site {})
}

// Starts the fork that play goes on to if it takes no exit from the current one.
fn Draft.fall_through(edit self) {
  @forks[@current()].fallback = @forks.size
  @add_fork()
}

fn Draft.close_menu(edit self) {
  if @sites[@current()].is_menu { @fall_through() }
}

fn Draft.add_passage(edit self, outline: Outline, heading: Size) {
  proved require is_drafted(self, @forks.size)
    and @points.size == heading
    and heading < outline.lines.size
  claim is_drafted(self, @forks.size) and @points.size <= outline.lines.size

  @add_fork()
  @points.push(Point { fork: @current() })

  var last_played = heading
  for row in heading + 1..outline.lines.size {
    invariant is_open(self, row) and @points.size == row

    if outline.is_heading(row) { break }
    if outline.is_playable(row) {
      @add_step(outline, row)
      last_played = row
    } else {
      @points.push(Point { fork: @current() })
    }
  }

  @close_menu()
  @sites[@current()].falls_off = last_played
}

fn Draft.add_step(edit self, outline: Outline, row: Size) {
  proved require is_open(self, row)
  claim is_open(self, row + 1) and @points.size == old @points.size + 1

  line = outline.lines[row]
  if line.statement is not :choice(_, _) { @close_menu() }

  fork = @current()
  condition = condition_of(outline, line.tests)
  @points.push(Point { fork, condition })

  match line.statement {
    :speech(_, _) => @sites[fork].speeches.push(row)
    :choice(_, _) => {
      @add_exit(row, Exit { to: nowhere, condition })
      @sites[fork].is_menu = true
    }
    :jump(_) => {
      @add_exit(row, Exit { to: nowhere, condition })
      @fall_through()
    }
    :assign(name, value) => {
      var exit = Exit { to: fork + 1, condition }
      if value { exit.sets = bit_of(outline, name) } else { exit.clears = bit_of(outline, name) }
      @add_exit(row, exit)
      @fall_through()
    }
    else => panic("only a step is playable")
  }
}

fn Draft.add_exit(edit self, row: Size, exit: Exit) {
  @forks[@current()].exits.push(exit)
  @sites[@current()].exits.push(row)
}

fn Draft.add_between(edit self, outline: Outline, first_forks: Map<Text, Size>) {
  proved require is_drafted(self, @forks.size)
  claim is_drafted(self, @forks.size) and @points == old @points

  // With no entries, the first heading stands in for one.
  stand_in = if outline.has_entries() { none } else { outline.passages.values().first() }
  var fork = Fork { is_between: true }, site = Site { is_menu: true }
  for row, line in outline.lines {
    invariant has_a_row_for_each_exit(site, fork) and every exit in site.exits { exit < row }

    exit = match line.statement {
      :entry(_) if outline.is_playable(row) => Exit {
        to: nowhere,
        condition: condition_of(outline, line.tests),
      }
      :passage(name) if row == stand_in => Exit { to: first_forks[name] }
      :game_fact(name) if outline.game_facts.get(name) == row => Exit {
        to: between,
        flips: bit_of(outline, name),
      }
      else => continue
    }

    fork.exits.push(exit)
    site.exits.push(row)
  }

  @forks[between] = fork
  @sites[between] = site
}

fn Draft.connect_jumps(edit self, outline: Outline, first_forks: Map<Text, Size>) {
  proved require is_drafted(self, @forks.size)
  claim is_drafted(self, @forks.size) and @points == old @points

  for fork, site in @sites {
    for way, row in site.exits {
      target = outline.lines[row].statement.target() else continue
      if first_forks.get(target) is some(first) { @forks[fork].exits[way].to = first }
    }
  }
}

fn bit_of(outline: Outline, fact: Str) -> Facts { only(outline.facts[fact]) }

fn condition_of(outline: Outline, tests: [Test]) -> Condition {
  var condition = Condition {}
  for test in tests {
    bit = bit_of(outline, test.fact)
    if test.value { condition.required |= bit } else { condition.forbidden |= bit }
  }

  condition
}

// A row that's played, and the facts just after it.
pub data Event { row: Size, facts: Facts }

// A pick is anything that's taken from a menu: a choice, an entry or one of the game's flips. This
// is a player who has made the first `made` of a list of them.
pub spec data Follower { state: State, made: Int }

// At a menu with something on offer, the player makes the next pick on the list, which has to be on
// offer too, and to leave the facts that the list says. Anywhere else the player has no say.
pub spec fn move_on(chart: Chart, picks: [Event], player: Follower) -> Follower? {
  exits = (try chart.forks.get(player.state.fork)).exits
  site = try chart.sites.get(player.state.fork)
  first_open = exits.find_where(exit => exit.condition.holds(player.state.facts))
  if site.is_menu and first_open is not none {
    pick = try picks.get(player.made)
    state = try step(chart.forks, player.state, try site.exits.find(pick.row))
    if state.facts == pick.facts { Follower { state, made: player.made + 1 } } else { none }
  } else {
    Follower {
      state: try step(chart.forks, player.state, first_open else exits.size),
      made: player.made,
    }
  }
}

pub spec fn follow(chart: Chart, picks: [Event], moves: Int) -> Follower? {
  decreases max(moves, 0)

  if moves <= 0 { return Follower { state: flow.start, made: 0 } }
  move_on(chart, picks, try follow(chart, picks, moves - 1))
}

// A player who starts the story and makes these picks, and no others, comes to this state.
pub spec fn lead_to(chart: Chart, picks: [Event], state: State) -> Bool {
  any moves: Steps {
    follow(chart, picks, moves.count) == Follower { state, made: picks.size }
  }
}

// Returns the picks that a player makes along this route.
pub fn Chart.picks_along(self, route: [Size]) -> List<Event> {
  claim after(@forks, route) is some(state) and lead_to(self, result, state)

  var picks = List<Event>(), state = flow.start
  for done, way in route {
    invariant after(@forks, route[..done]) == state

    // A player who has just the picks so far keeps pace with the route.
    invariant follow(self, picks, done) == Follower { state, made: picks.size }

    site = @sites[state.fork]
    proof follows_one_more(self, picks, done, state, way)
    state = step(@forks, state, way) else panic("a route only takes open ways")
    if site.is_menu and site.exits.get(way) is some(row) {
      picks.push(Event { row, facts: state.facts })
    }
  }

  picks
}
