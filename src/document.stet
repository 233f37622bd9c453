// The lines of a script and their identifiers. Every edit goes through `splice`. Only that and
// `renumber` give a line an identifier.
import ./renumbering { Renumbering }
import ./syntax

pub type Id = Size

// A line that stops being spoken holds on to its identifier, since it may be half reworded.
pub data Line { text: Text, id: Id? = none, parts: List<Part> = [] }

// A line as it was before it was run together with other text, or cut in two. It lets that line get
// its identifier back when it's whole and by itself again. Parts aren't saved.
pub data Part {
  text: Text,
  id: Id?,
  // Where in the row it would begin if it were whole. Its text leaves out any condition.
  origin: Int,
  // The bytes of the row that are left of it.
  start: Size,
  end: Size,
}

// Identifiers are counted out from `next_id`, so a new one has never been used, even by a line that
// has since been deleted.
pub type Document { pub readonly lines: List<Line>, pub readonly next_id: Id }
  claim are_distinct(@lines)
  claim every line in @lines { is_older(line.id, @next_id) }
  claim every line in @lines { line.id is not none or not is_spoken(line.text) }

pub spec fn are_distinct(lines: [Line]) -> Bool {
  every i in 0..lines.size {
    every j in 0..i { lines[i].id is none or lines[i].id != lines[j].id }
  }
}

pub spec fn is_older(id: Id?, next_id: Id) -> Bool {
  if id is some(number) { number < next_id } else { true }
}

pub fn is_spoken(text: Str) -> Bool { syntax.parse(text).statement.is_spoken() }

pub fn Document.new(wanted: [Line], next_id: Id = 1) -> Document {
  var document = Document { lines: [], next_id }
  document.splice(0, 0, wanted)
  document
}

pub fn Document.texts(self) -> List<Str> { @lines.map(line => line.text[..]) }

pub fn Document.renumber(edit self, plan: Renumbering) {
  require plan.first_new >= @next_id
  claim @next_id == plan.next_id and @lines.size == old @lines.size
  claim every row, before in old @lines {
    now = @lines[row]
    now.text == before.text
      and if plan.replaces(before.id) {
        now.id is some(id) and id >= plan.first_new
      } else {
        now.id == before.id
      }
  }

  @lines = plan.applied_to(@lines)
  @next_id = plan.next_id
}

// Replaces the rows from `start` up to `end`. Each wanted line gets the identifier that it asks for
// if that's free. Otherwise it gets a new one if it's spoken.
pub fn Document.splice(edit self, start: Size, end: Size, wanted: [Line]) {
  require start <= end <= @lines.size
  claim @lines.size == old @lines.size - (end - start) + wanted.size
  claim @lines[..start] == (old @lines)[..start]
  claim @lines[start + wanted.size..] == (old @lines)[end..]
  claim @next_id >= old @next_id
  claim every at, line in wanted {
    placed = @lines[start + at]
    placed.text == line.text
      and if may_keep(old @lines, old @next_id, start, end, wanted, at) {
        placed.id == line.id
      } else {
        is_new(placed, old @next_id)
      }
  }

  // A rename rewords many lines, one at a time, and none of those needs a look at the others.
  if wanted is [line]
      and end == start + 1
      and line.id == @lines[start].id
      and (line.id is not none or not is_spoken(line.text)) {
    @lines[start] = line
    return
  }

  var taken = Set<Id>()
  for row, line in @lines {
    invariant every id: Id {
      taken.has(id) == any other in 0..row { not (start <= other < end) and @lines[other].id == id }
    }

    if not (start <= row < end) and line.id is some(id) { taken.add(id) }
  }

  var next_id = @next_id
  granted = grant(wanted, taken, edit next_id)
  @next_id = next_id
  @lines.replace_range(start, end, granted)
}

// The line at `at` asks for an identifier that this document gave out, and that's held by no line
// outside the splice, nor asked for by an earlier line in it.
pub spec fn may_keep(
  lines: [Line],
  next_id: Id,
  start: Size,
  end: Size,
  wanted: [Line],
  at: Int,
) -> Bool {
  0 <= at < wanted.size
    and wanted[at].id is some(id)
    and id < next_id
    and (every row in 0..lines.size { start <= row < end or lines[row].id != id })
    and (every earlier in 0..at { wanted[earlier].id != id })
}

pub spec fn is_new(line: Line, first_new: Id) -> Bool {
  if line.id is some(id) { id >= first_new } else { not is_spoken(line.text) }
}

spec fn is_granted(wanted: [Line], at: Int, held: Set<Id>, first_new: Id, line: Line) -> Bool {
  0 <= at < wanted.size
    and line.text == wanted[at].text
    and if wanted[at].id is some(id)
        and id < first_new
        and not held.has(id)
        and (every earlier in 0..at { wanted[earlier].id != id }) {
          line.id == id
        } else {
          is_new(line, first_new)
        }
}

fn grant(wanted: [Line], held: Set<Id>, edit next_id: Id) -> List<Line> {
  claim result.size == wanted.size and are_distinct(result) and next_id >= old next_id
  claim every at, line in result {
    is_older(line.id, next_id) and is_granted(wanted, at, held, old next_id, line)
  }

  first_new = next_id
  var lines = List<Line>(), asked = Set<Id>()
  for done, line in wanted {
    invariant lines.size == done and are_distinct(lines) and next_id >= first_new
    invariant every id: Id {
      asked.has(id) == any earlier in 0..done { wanted[earlier].id == id }
    }

    invariant every at, each in lines {
      is_older(each.id, next_id) and is_granted(wanted, at, held, first_new, each)
    }

    // A copy has no right to the identifiers of its original's parts either.
    parts: List<Part> = if line.id is none { line.parts } else { [] }
    if line.id is some(id) and id < first_new and not held.has(id) and not asked.has(id) {
      lines.push(line)
    } else if is_spoken(line.text) {
      lines.push(Line { text: line.text, id: next_id, parts })
      next_id += 1
    } else {
      lines.push(Line { text: line.text, parts })
    }

    if line.id is some(id) { asked.add(id) }
  }

  lines
}
