// Turns a script into forks, and keeps track of which rows belong to each.
//
// Speech changes nothing, so it gets no fork of its own, and belongs to the next one. That keeps
// the search small, and means that writing speech never calls for a new search.
import ./flow { Condition, Exit, Facts, Fork, Point, max_facts, only }
import ./outline { Outline }
import ./syntax { Test, end_name }

// Every jump to END leads to this fork.
pub const ending = 1

// Every jump to a passage that doesn't exist leads to this one.
pub const nowhere = 2

// The part of the script that one fork stands for.
pub data Site {
  // The rows of the speech on the way to the fork.
  speeches: List<Size> = [],
  // The row of each of the fork's exits.
  exits: List<Size> = [],
  // The player picks the exit from a menu, and other forks have at most one.
  is_menu: Bool = false,
  // If this fork is past the end of a passage, that passage's last row that can be played.
  falls_off: Size? = none,
}

pub type Chart {
  // The first three are the start, `ending` and `nowhere`.
  pub readonly forks: List<Fork> = List.filled(3, Fork {}),
  pub readonly sites: List<Site> = List.filled(3, Site {}),
  // Where each row is played. It's none for the rows above the first passage.
  pub readonly points: List<Point?> = [],
}

// Returns none if the script has too many facts.
pub fn Chart.of(outline: Outline) -> Chart? {
  if outline.facts.size > max_facts { return none }

  var chart = Chart {}, entrances = Map<Text, Size>(), row: Size = 0
  while row < outline.lines.size {
    if outline.lines[row].statement is :passage(name) {
      _ = entrances.get_or_insert(name, chart.forks.size)
      chart.add_passage(outline, row)
    } else {
      chart.points.push(none)
    }

    row = chart.points.size
  }

  chart.forks[flow.start.fork].fallback = entrances.values().first()
  entrances[end_name] = ending
  chart.connect_jumps(outline, entrances)
  chart
}

fn Chart.current(self) -> Size { @forks.size - 1 }

fn Chart.add_fork(edit self) {
  @forks.push(Fork {})
  @sites.push(Site {})
}

// Starts the fork that play goes on to if it takes no exit from the current one.
fn Chart.fall_through(edit self) {
  @forks[@current()].fallback = @forks.size
  @add_fork()
}

fn Chart.close_menu(edit self) {
  if @sites[@current()].is_menu { @fall_through() }
}

fn Chart.add_passage(edit self, outline: Outline, heading: Size) {
  @add_fork()
  @points.push(Point { fork: @current() })

  var last_played = heading
  for row in heading + 1..outline.lines.size {
    if outline.is_heading(row) { break }
    if outline.is_playable(row) {
      @add_step(outline, row)
      last_played = row
    } else {
      @points.push(Point { fork: @current() })
    }
  }

  @close_menu()
  @sites[@current()].falls_off = last_played
}

fn Chart.add_step(edit self, outline: Outline, row: Size) {
  line = outline.lines[row]
  if line.statement is not :choice(_, _) { @close_menu() }

  fork = @current()
  condition = condition_of(outline, line.tests)
  @points.push(Point { fork, condition })

  match line.statement {
    :speech(_, _) => @sites[fork].speeches.push(row)
    :choice(_, _) => {
      @add_exit(row, Exit { to: nowhere, condition })
      @sites[fork].is_menu = true
    }
    :jump(_) => {
      @add_exit(row, Exit { to: nowhere, condition })
      @fall_through()
    }
    :assign(name, value) => {
      var exit = Exit { to: fork + 1, condition }
      if value { exit.sets = bit_of(outline, name) } else { exit.clears = bit_of(outline, name) }
      @add_exit(row, exit)
      @fall_through()
    }
    else => panic("only a step is playable")
  }
}

fn Chart.add_exit(edit self, row: Size, exit: Exit) {
  @forks[@current()].exits.push(exit)
  @sites[@current()].exits.push(row)
}

fn Chart.connect_jumps(edit self, outline: Outline, entrances: Map<Text, Size>) {
  for fork, site in @sites {
    for way, row in site.exits {
      target = outline.lines[row].statement.target() else continue
      if entrances.get(target) is some(entrance) { @forks[fork].exits[way].to = entrance }
    }
  }
}

fn bit_of(outline: Outline, fact: Str) -> Facts { only(outline.facts[fact]) }

fn condition_of(outline: Outline, tests: [Test]) -> Condition {
  var condition = Condition {}
  for test in tests {
    bit = bit_of(outline, test.fact)
    if test.value { condition.required |= bit } else { condition.forbidden |= bit }
  }

  condition
}

// Returns the rows of the choices that a player makes along this route.
pub fn Chart.choices_along(self, route: [Size]) -> List<Size> {
  var rows = List<Size>(), state = flow.start
  for way in route {
    site = @sites[state.fork]
    if site.is_menu and site.exits.get(way) is some(row) { rows.push(row) }
    state = flow.step(@forks, state, way) else panic("a route only takes open ways")
  }

  rows
}
