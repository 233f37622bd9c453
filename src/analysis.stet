// What the editor can tell the writer about each row of a script.
part proofs/analysis

import ./chart { Chart, Event, Site, lead_to }
import ./flow { Point, State, after, can_stop, is_reached, is_stopped, is_trap, max_facts }
import ./outline { Mistake, Outline }
import ./reach { Certainty, Reach, can_be }
import ./traps { Traps }

// A dead end holds the first visit that runs into it.
pub type Finding =
  | mistake(Mistake)
  | too_many_facts
  | falls_off(visit: Size)
  | trap(visit: Size)
  | endless_story
  | unreachable
  | condition_never_holds

pub type FindingKind = mistake | dead_end | unreachable

pub fn Finding.kind(self) -> FindingKind {
  match self {
    :mistake(:unknown_passage(_)) | :falls_off(_) | :trap(_) | :endless_story => :dead_end
    :mistake(_) | :too_many_facts => :mistake
    :unreachable | :condition_never_holds => :unreachable
  }
}

pub fn Finding.message(self) -> Text {
  match self {
    :mistake(mistake) => mistake.message()
    :too_many_facts => "This fact is over the limit of {max_facts}."
    :falls_off(_) => "Dead end: the passage can run out here, with no jump or open choice."
    :trap(_) => "Dead end: this can lead into a loop with no way out."
    :endless_story => "Dead end: no playthrough ever finishes."
    :unreachable => "Unreachable: no playthrough comes here."
    :condition_never_holds => "Unreachable: its condition never holds here."
  }
}

// This is the slow part of an analysis, so it's kept for as long as the forks stay the same.
pub type Search { pub readonly reach: Reach, pub readonly traps: Traps }
  claim traps.are_exact(@traps, @reach.forks, @reach.visits)

pub type Paths { pub readonly chart: Chart, pub readonly search: Frozen<Search> }
  claim @search.reach.forks == @chart.forks

fn Paths.new(take chart: Chart, earlier: Frozen<Search>?) -> Paths {
  claim result.chart == old chart

  if earlier is some(search) and search.reach.forks == chart.forks {
    return Paths { chart, search }
  }

  found = Reach.new(chart.forks)
  Paths { chart, search: Frozen.of(Search { traps: traps.find(found), reach: found }) }
}

// Returns the picks that lead from the start to this visit.
pub fn Paths.picks_to(self, visit: Size) -> List<Event> {
  claim lead_to(@chart, result, @search.reach.visits[visit].state)

  @chart.picks_along(@search.reach.route(visit))
}

pub type Analysis {
  pub readonly outline: Outline,
  // This is none if there are too many facts, and then no row is called reachable or unreachable.
  pub readonly paths: Paths?,
  // The findings of each row.
  pub readonly findings: List<List<Finding>>,
}
  claim @findings.size == @outline.lines.size
  claim (@paths is none) == (@outline.facts.size > max_facts)
  claim if @paths is some(paths) { Chart.of(@outline) == paths.chart }
  claim are_true(@findings, @outline, @paths)
  claim if @paths is some(paths) {
    every row in 0..@findings.size {
      is_marked_if_unreachable(@findings[row], row, @outline, paths.chart)
    }
  }
  claim if @paths is some(paths) { has_every_dead_end(@findings, paths) }

// Only a heading, or a line that play doesn't skip, can be called unreachable.
pub spec fn is_in_story(outline: Outline, row: Int) -> Bool {
  0 <= row < outline.lines.size and (outline.is_playable(row) or outline.is_heading(row))
}

pub spec fn is_played(chart: Chart, row: Int) -> Bool {
  0 <= row < chart.points.size
    and chart.points[row] is some(point)
    and is_reached(chart.forks, point)
}

// Some player comes to this row, whether or not its condition holds.
pub spec fn is_passed(chart: Chart, row: Int) -> Bool {
  0 <= row < chart.points.size
    and chart.points[row] is some(point)
    and is_reached(chart.forks, Point { fork: point.fork })
}

pub spec fn runs_out_at(chart: Chart, state: State, row: Int) -> Bool {
  is_stopped(chart.forks, state)
    and chart.sites.get(state.fork) is some(site)
    and site.falls_off is some(last)
    and last == row
}

pub spec fn is_exit_at(chart: Chart, state: State, way: Size, row: Int) -> Bool {
  chart.sites.get(state.fork) is some(site) and site.exits.get(way) is some(exit) and exit == row
}

spec fn is_true_of(finding: Finding, row: Int, outline: Outline, paths: Paths) -> Bool {
  match finding {
    :unreachable => is_in_story(outline, row)
      and not is_passed(paths.chart, row)
      and not is_played(paths.chart, row)
    :condition_never_holds =>
      is_in_story(outline, row) and is_passed(paths.chart, row) and not is_played(paths.chart, row)
    :falls_off(visit) => paths.search.reach.visits.get(visit) is some(made)
      and runs_out_at(paths.chart, made.state, row)
    :trap(visit) => paths.search.reach.visits.get(visit) is some(made) and any way: Size {
      is_trap(paths.chart.forks, made.state, way) and is_exit_at(paths.chart, made.state, way, row)
    }
    :endless_story => not can_stop(paths.chart.forks, flow.start)
    :mistake(_) => true
    :too_many_facts => false
  }
}

spec fn are_true(findings: [List<Finding>], outline: Outline, found: Paths?) -> Bool {
  every row, marks in findings {
    every finding in marks {
      finding is :mistake(_)
        or if found is some(paths) {
          is_true_of(finding, row, outline, paths)
        } else {
          finding is :too_many_facts
        }
    }
  }
}

spec fn is_marked_if_unreachable(
  marks: [Finding],
  row: Int,
  outline: Outline,
  chart: Chart,
) -> Bool {
  not is_in_story(outline, row)
    or is_played(chart, row)
    or marks.has(:unreachable)
    or marks.has(:condition_never_holds)
}

pub spec fn shows_running_out(findings: [List<Finding>], site: Site) -> Bool {
  site.falls_off is some(row)
    and row < findings.size
    and any finding in findings[row] { finding is :falls_off(_) }
}

pub spec fn shows_trap(findings: [List<Finding>], chart: Chart, fork: Size, way: Size) -> Bool {
  chart.sites.get(fork) is some(site)
    and site.exits.get(way) is some(row)
    and row < findings.size
    and any finding in findings[row] { finding is :trap(_) }
}

pub spec fn shows_endless_story(findings: [List<Finding>]) -> Bool {
  any marks in findings { marks.has(:endless_story) }
}

spec fn has_every_running_out(findings: [List<Finding>], chart: Chart, count: Int) -> Bool {
  every fork, site in chart.sites {
    if fork < count and site.falls_off is not none and is_reached(chart.forks, Point { fork }) {
      shows_running_out(findings, site)
    }
  }
}

spec fn has_every_trap(findings: [List<Finding>], paths: Paths, count: Int) -> Bool {
  every at, trap in paths.search.traps.earliest {
    if at < count {
      paths.search.reach.visits.get(trap.visit) is some(made)
        and shows_trap(findings, paths.chart, made.state.fork, trap.way)
    }
  }
}

spec fn has_every_dead_end(findings: [List<Finding>], paths: Paths) -> Bool {
  has_every_running_out(findings, paths.chart, paths.chart.sites.size)
    and has_every_trap(findings, paths, paths.search.traps.earliest.size)
    and (can_stop(paths.chart.forks, flow.start) or shows_endless_story(findings))
}

pub fn Analysis.new(texts: [Str], earlier: Frozen<Search>? = none) -> Analysis {
  claim identical(result.outline, Outline.new(texts))

  outline = Outline.new(texts)
  var findings = List.filled(texts.size, List<Finding>())
  for row, mistake in outline.mistakes {
    invariant every marks in findings {
      every finding in marks { finding is :mistake(_) }
    }

    findings[row].push(:mistake(mistake))
  }

  some(chart) = Chart.of(outline) else {
    mark_extra_facts(outline, edit findings)
    return Analysis { outline, paths: none, findings }
  }

  paths = Paths.new(chart, earlier)
  mark_dead_ends(outline, paths, edit findings)
  mark_unreachable(outline, paths, edit findings)
  Analysis { outline, paths, findings }
}

// Analyzes a later version of the same script.
pub fn Analysis.updated(self, texts: [Str]) -> Analysis { Analysis.new(texts, @paths?.search) }

fn mark_extra_facts(outline: Outline, edit findings: List<List<Finding>>) {
  proved require are_true(findings, outline, none)
  claim are_true(findings, outline, none) and findings.size == old findings.size

  for row, line in outline.lines {
    if line.statement is :fact(name) | :game_fact(name) and outline.facts[name] >= max_facts {
      findings[row].push(:too_many_facts)
    }
  }
}

fn mark_dead_ends(outline: Outline, paths: Paths, edit findings: List<List<Finding>>) {
  proved require are_true(findings, outline, paths)
  claim are_true(findings, outline, paths) and findings.size == old findings.size
  claim has_every_dead_end(findings, paths)

  search = paths.search
  for fork, site in paths.chart.sites {
    invariant are_true(findings, outline, paths)
    invariant has_every_running_out(findings, paths.chart, fork)

    if site.falls_off is some(row) and search.reach.first_visit(Point { fork }) is some(visit) {
      findings[row].push(:falls_off(visit))
    }
  }

  // Only a menu can hold a trap, so each one is a choice or the start of a conversation.
  for done, trap in search.traps.earliest {
    invariant has_every_running_out(findings, paths.chart, paths.chart.sites.size)
    invariant has_every_trap(findings, paths, done)

    site = paths.chart.sites[search.reach.visits[trap.visit].state.fork]
    findings[site.exits[trap.way]].push(:trap(trap.visit))
  }

  if not search.traps.can_stop { findings[outline.passages.values()[0]].push(:endless_story) }
}

fn mark_unreachable(outline: Outline, paths: Paths, edit findings: List<List<Finding>>) {
  proved require findings.size == paths.chart.points.size and are_true(findings, outline, paths)
  proved require has_every_dead_end(findings, paths)
  claim has_every_dead_end(findings, paths)
  claim are_true(findings, outline, paths) and findings.size == old findings.size
  claim every row in 0..findings.size {
    is_marked_if_unreachable(findings[row], row, outline, paths.chart)
  }

  for row, place in paths.chart.points {
    invariant are_true(findings, outline, paths) and has_every_dead_end(findings, paths)
    invariant every done in 0..row {
      is_marked_if_unreachable(findings[done], done, outline, paths.chart)
    }

    if not outline.is_playable(row) and not outline.is_heading(row) { continue }
    point = place else panic("steps and headings are in passages")
    if paths.search.reach.first_visit(point) is none {
      is_come_to = paths.search.reach.first_visit(Point { fork: point.fork }) is not none
      findings[row].push(if is_come_to { :condition_never_holds } else { :unreachable })
    }
  }
}

// With too many facts there's no chart, and this is only said of an entry.
pub fn Analysis.is_between_conversations(self, row: Size) -> Bool {
  if @paths is some(paths) {
    paths.chart.points[row]?.fork == chart.between
  } else {
    @outline.lines[row].statement is :entry(_) and @outline.is_playable(row)
  }
}

// Returns some picks that get a player to this row, or none if it isn't reachable.
pub fn Analysis.route_to(self, row: Size) -> List<Event>? {
  claim (result is not none) == (@paths is some(known) and is_played(known.chart, row))
  claim if result is some(picks) {
    @paths is some(known)
      and known.chart.points[row] is some(point)
      and any state: State { lead_to(known.chart, picks, state) and point.admits(state) }
  }

  paths = try @paths
  paths.picks_to(try paths.search.reach.first_visit(try paths.chart.points[row]))
}

// Returns some picks that run into the dead end that was found at this row.
pub fn Analysis.route_into(self, row: Size, finding: Finding) -> List<Event>? {
  claim if @findings.get(row) is some(marks) and marks.has(finding) and @paths is some(known) {
    match finding {
      :falls_off(_) => result is some(picks) and any state: State {
        lead_to(known.chart, picks, state) and runs_out_at(known.chart, state, row)
      }
      :trap(_) => result is some(picks) and any state: State {
        lead_to(known.chart, picks, state) and not can_stop(known.chart.forks, state)
      }
      else => result is none
    }
  }

  match finding {
    :falls_off(visit) => (try @paths).picks_to(visit)
    :trap(visit) => {
      paths = try @paths
      site = paths.chart.sites[paths.search.reach.visits[visit].state.fork]
      way = site.exits.find(row) else panic("a trap is marked at its exit")
      paths.chart.picks_along(paths.search.reach.route(visit) + [way])
    }
    else => none
  }
}

// "Always" rules out a player for whom the fact is false, "never" one for whom it's true, and
// "sometimes" says that there are both.
pub spec fn describes(certainty: Certainty, chart: Chart, point: Point, fact: Size) -> Bool {
  fact < max_facts
    and can_be(chart.forks, point, fact, true) == (certainty is not :not_ever)
    and can_be(chart.forks, point, fact, false) == (certainty is not :always)
}

// Returns how often each fact is true as this row is played. If the row's condition never holds,
// this describes the players who pass it by, which shows the writer why.
pub fn Analysis.knowledge_at(self, row: Size) -> Map<Text, Certainty>? {
  claim (result is not none) == (@paths is some(known) and is_passed(known.chart, row))
  claim if result is some(shown)
      and @paths is some(known)
      and known.chart.points[row] is some(own) {
    place = if is_played(known.chart, row) { own } else { Point { fork: own.fork } }
    (every name, _ in shown { @outline.facts.has(name) }) and every name, number in @outline.facts {
      shown.get(name) is some(certainty) and describes(certainty, known.chart, place, number)
    }
  }

  paths = try @paths
  found = paths.search.reach
  played = try paths.chart.points[row]
  points = [played, Point { fork: played.fork }]
  point = try points.first_where(each => found.first_visit(each) is not none)

  prove point == if is_played(paths.chart, row) { played } else { Point { fork: played.fork } }

  var knowledge = Map<Text, Certainty>()
  for name, number in @outline.facts {
    invariant every done, _ in knowledge { @outline.facts.has(done) }
    invariant every done, fact in @outline.facts {
      _rest.has(done)
        or (knowledge.get(done) is some(certainty)
          and describes(certainty, paths.chart, point, fact))
    }

    knowledge[name] = found.certainty(point, number) else panic("this point has a visit")
  }

  knowledge
}
