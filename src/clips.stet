// Edits work on characters, while identifiers belong to lines. This module decides which identifier
// each line asks for after a stretch of text is replaced.
//
// A clip is a stretch of text, as a list of at least one line. Its first and last may be parts of
// lines, so a line break alone is two empty lines.
import ./document { Id, Line, is_spoken }
import ./syntax

// `offset` counts bytes from the start of the row.
pub data Position { row: Size = 0, offset: Size = 0 }

pub Position is Ordered

pub data Range { from: Position, to: Position }

// The identifiers of lines that have been run together with other text, by what they said at the
// time. It lets a line get its identifier back when it's split off again.
pub type Joined = Map<Text, Id>

// A part of a line takes the identifier along only if it has all that the line says.
pub fn copy_range(lines: [Line], range: Range) -> List<Line> {
  var clip = List<Line>()
  for row in range.from.row..=range.to.row {
    line = lines[row]
    start = if row == range.from.row { range.from.offset } else { 0 }
    end = if row == range.to.row { range.to.offset } else { line.text.size }
    text = line.text[start..end]
    clip.push(Line { text, id: if says_the_same(text, line.text) { line.id } else { none } })
  }

  clip
}

// Spaces and conditions make no difference.
fn says_the_same(one: Str, other: Str) -> Bool {
  if is_spoken(one) {
    return syntax.parse(one).statement == syntax.parse(other).statement
  }

  not one.is_blank() and one.trim() == other.trim()
}

// Returns the lines that take the place of the range's rows, when the clip replaces the range.
pub fn paste_over(lines: [Line], range: Range, clip: [Line], edit joined: Joined) -> List<Line> {
  require clip.size > 0

  first = lines[range.from.row]
  last = lines[range.to.row]
  head = remnant(first, first.text[..range.from.offset])
  tail = remnant(last, last.text[range.to.offset..])

  // What's left of a line comes before any copy of it.
  var pasted = copy clip
  for edit line in pasted {
    if line.id == head.id or line.id == tail.id { line.id = none }
  }

  bottom = pasted.size - 1
  is_one_row = range.from.row == range.to.row

  // If two of these say the same, the later one counts.
  if not head.text.is_blank() { remember(pasted[0], edit joined) }
  if not tail.text.is_blank() { remember(pasted[bottom], edit joined) }
  if not head.text.is_blank() and not is_one_row { remember(first, edit joined) }
  if not tail.text.is_blank() and (head.text.is_blank() or not is_one_row) {
    remember(last, edit joined)
  }

  pasted[bottom] = Line {
    text: pasted[bottom].text + tail.text,
    id: tail.id else pasted[bottom].id,
  }

  pasted[0] = Line { text: head.text + pasted[0].text, id: head.id else pasted[0].id }

  if not is_one_row {
    // Deleting from the middle of one line to the middle of another can leave just the second.
    if bottom == 0 and is_only(pasted[0].text, last, first) {
      pasted[0].id = tail.id else pasted[0].id
    }
  } else if head.text.is_blank() and tail.text.is_blank() {
    // Replacing all of a line's words is rewording it.
    pasted[0].id = pasted[0].id else first.id
  } else if bottom > 0 and not head.text.is_blank() and not tail.text.is_blank() {
    (upper, lower) = ids_after_split(first, pasted[0].text, pasted[bottom].text, joined)
    pasted[0].id = upper
    pasted[bottom].id = lower
  }

  pasted
}

fn remnant(line: Line, text: Str) -> Line {
  Line { text, id: if text.is_blank() { none } else { line.id } }
}

fn remember(line: Line, edit joined: Joined) {
  if line.id is some(id) {
    joined[line.text.trim()] = id
  } else {
    joined.swap_remove(line.text.trim())
  }
}

fn is_only(text: Str, line: Line, other: Line) -> Bool {
  says_the_same(text, line.text) and not says_the_same(text, other.text)
}

// The upper part keeps the line's identifier, unless the lower one is plainly that line.
fn ids_after_split(line: Line, upper: Str, lower: Str, joined: Joined) -> (Id?, Id?) {
  upper_had = joined.get(upper.trim())
  lower_had = joined.get(lower.trim())
  is_lower = says_the_same(lower, line.text)
    or lower_had == line.id
    or (lower_had is none and is_spoken(lower) and not is_spoken(upper))

  if line.id is not none and is_lower and not says_the_same(upper, line.text) {
    (if upper_had == line.id { none } else { upper_had }, line.id)
  } else {
    (line.id, lower_had)
  }
}
