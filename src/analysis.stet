// What the editor can tell the writer about each row of a script.
import ./chart { Chart }
import ./flow { Point, max_facts }
import ./outline { Mistake, Outline }
import ./reach { Certainty, Reach }
import ./traps { Traps }

// A dead end holds the first visit that runs into it.
pub type Finding =
  | mistake(Mistake)
  | too_many_facts
  | falls_off(visit: Size)
  | trap(visit: Size)
  | endless_story
  | unreachable
  | condition_never_holds

pub type FindingKind = mistake | dead_end | unreachable

pub fn Finding.kind(self) -> FindingKind {
  match self {
    :mistake(:unknown_passage(_)) | :falls_off(_) | :trap(_) | :endless_story => :dead_end
    :mistake(_) | :too_many_facts => :mistake
    :unreachable | :condition_never_holds => :unreachable
  }
}

pub fn Finding.message(self) -> Text {
  match self {
    :mistake(mistake) => mistake.message()
    :too_many_facts => "This fact is over the limit of {max_facts}."
    :falls_off(_) => "Dead end: the passage can run out here, with no jump or open choice."
    :trap(_) => "Dead end: this can lead into a loop with no way out."
    :endless_story => "Dead end: no playthrough ever finishes."
    :unreachable => "Unreachable: no playthrough comes here."
    :condition_never_holds => "Unreachable: its condition never holds here."
  }
}

// This is the slow part of an analysis, so it's kept for as long as the forks stay the same.
pub data Search { reach: Reach, traps: Traps }

pub type Paths { pub readonly chart: Chart, pub readonly search: Frozen<Search> }
  claim @search.reach.forks == @chart.forks

fn Paths.new(take chart: Chart, earlier: Frozen<Search>?) -> Paths {
  if earlier is some(search) and search.reach.forks == chart.forks {
    return Paths { chart, search }
  }

  found = Reach.new(chart.forks)
  Paths { chart, search: Frozen.of(Search { traps: traps.find(found), reach: found }) }
}

// Returns the rows of the choices that lead from the start to this visit.
pub fn Paths.choices_to(self, visit: Size) -> List<Size> {
  @chart.choices_along(@search.reach.route(visit))
}

pub type Analysis {
  pub readonly outline: Outline,
  // This is none if there are too many facts, and then no row is called reachable or unreachable.
  pub readonly paths: Paths?,
  // The findings of each row.
  pub readonly findings: List<List<Finding>>,
}

pub fn Analysis.new(texts: [Str], earlier: Frozen<Search>? = none) -> Analysis {
  outline = Outline.new(texts)
  var findings = List.filled(texts.size, List<Finding>())
  for row, mistake in outline.mistakes { findings[row].push(:mistake(mistake)) }

  some(chart) = Chart.of(outline) else {
    mark_extra_facts(outline, edit findings)
    return Analysis { outline, paths: none, findings }
  }

  paths = Paths.new(chart, earlier)
  mark_dead_ends(outline, paths, edit findings)
  mark_unreachable(outline, paths, edit findings)
  Analysis { outline, paths, findings }
}

// Analyzes a later version of the same script.
pub fn Analysis.updated(self, texts: [Str]) -> Analysis { Analysis.new(texts, @paths?.search) }

fn mark_extra_facts(outline: Outline, edit findings: List<List<Finding>>) {
  for row, line in outline.lines {
    if line.statement is :fact(name) and outline.facts[name] >= max_facts {
      findings[row].push(:too_many_facts)
    }
  }
}

fn mark_dead_ends(outline: Outline, paths: Paths, edit findings: List<List<Finding>>) {
  search = paths.search
  for fork, site in paths.chart.sites {
    if site.falls_off is some(row) and search.reach.first_visit(Point { fork }) is some(visit) {
      findings[row].push(:falls_off(visit))
    }
  }

  // Only a fork with several open ways can hold a trap, so each one is a choice.
  for trap in search.traps.entrances {
    site = paths.chart.sites[search.reach.visits[trap.visit].state.fork]
    findings[site.exits[trap.way]].push(:trap(trap.visit))
  }

  if not search.traps.can_stop { findings[outline.passages.values()[0]].push(:endless_story) }
}

fn mark_unreachable(outline: Outline, paths: Paths, edit findings: List<List<Finding>>) {
  for row, place in paths.chart.points {
    if not outline.is_playable(row) and not outline.is_heading(row) { continue }
    point = place else panic("steps and headings are in passages")
    if paths.search.reach.first_visit(point) is none {
      is_passed = paths.search.reach.first_visit(Point { fork: point.fork }) is not none
      findings[row].push(if is_passed { :condition_never_holds } else { :unreachable })
    }
  }
}

// Returns the rows of some choices that get a player to this row, or none if it isn't reachable.
pub fn Analysis.route_to(self, row: Size) -> List<Size>? {
  paths = try @paths
  paths.choices_to(try paths.search.reach.first_visit(try paths.chart.points[row]))
}

// Returns the rows of some choices that run into the dead end that was found at this row.
pub fn Analysis.route_into(self, row: Size, finding: Finding) -> List<Size>? {
  match finding {
    :falls_off(visit) => (try @paths).choices_to(visit)
    :trap(visit) => (try @paths).choices_to(visit) + [row]
    else => none
  }
}

// Returns how often each fact is true as this row is played. If the row's condition never holds,
// this describes the players who pass it by, which shows the writer why.
pub fn Analysis.knowledge_at(self, row: Size) -> Map<Text, Certainty>? {
  paths = try @paths
  found = paths.search.reach
  played = try paths.chart.points[row]
  points = [played, Point { fork: played.fork }]
  point = try points.first_where(each => found.first_visit(each) is not none)

  var knowledge = Map<Text, Certainty>()
  for name, number in @outline.facts {
    knowledge[name] = found.certainty(point, number) else panic("this point has a visit")
  }

  knowledge
}
