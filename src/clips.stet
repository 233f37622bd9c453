// Edits work on characters, while identifiers belong to lines. This module decides which identifier
// each line asks for after a stretch of text is replaced.
//
// A clip is a stretch of text, as a list of at least one line. Its first and last may be parts of
// lines, so a line break alone is two empty lines.
import ./document { Id, Line, Part, is_spoken }
import ./syntax

// `offset` counts bytes from the start of the row.
pub data Position { row: Size = 0, offset: Size = 0 }

pub Position is Ordered

pub data Range { from: Position, to: Position }

// A piece of a line takes the identifier along only if it has all that the line says.
pub fn copy_range(lines: [Line], range: Range) -> List<Line> {
  var clip = List<Line>()
  for row in range.from.row..=range.to.row {
    line = lines[row]
    start = if row == range.from.row { range.from.offset } else { 0 }
    end = if row == range.to.row { range.to.offset } else { line.text.size }
    text = line.text[start..end]
    clip.push(
      if says_the_same(text, line.text) {
        Line { ..line, text }
      } else if text.is_blank() or range.from.row == range.to.row {
        Line { text }
      } else {
        // Wherever it's pasted, it may make the whole line again.
        Line { text, parts: with_own_part(line) }
      }
    )
  }

  clip
}

// Spaces and conditions make no difference.
fn says_the_same(one: Str, other: Str) -> Bool {
  if is_spoken(one) {
    return syntax.parse(one).statement == syntax.parse(other).statement
  }

  not one.is_blank() and one.trim() == other.trim()
}

// Returns the lines that take the place of the range's rows, when the clip replaces the range.
pub fn paste_over(lines: [Line], range: Range, clip: [Line]) -> List<Line> {
  require clip.size > 0
  claim result.size == clip.size
  claim if clip is [typed]
      and typed.text != ""
      and typed.id is none
      and range.from.row == range.to.row {
    result[0].id == lines[range.from.row].id
  }

  first = lines[range.from.row]
  last = lines[range.to.row]
  head = remnant(first, first.text[..range.from.offset])
  tail = remnant(last, last.text[range.to.offset..])

  // What's left of a line comes before any copy of it.
  var pasted = copy clip
  for edit line in pasted {
    if line.id is not none and (line.id == head.id or line.id == tail.id) {
      line = Line { text: line.text }
    }
  }

  bottom = pasted.size - 1
  is_one_row = range.from.row == range.to.row

  parts = parts_involved(first, head, pasted, tail, if is_one_row { none } else { last })

  pasted[bottom] = Line {
    text: pasted[bottom].text + tail.text,
    id: tail.id else pasted[bottom].id,
  }

  pasted[0] = Line { text: head.text + pasted[0].text, id: head.id else pasted[0].id }

  if not is_one_row {
    // Deleting from the middle of one line to the middle of another can leave just the second.
    if bottom == 0 and is_only(pasted[0].text, last, first) {
      pasted[0].id = tail.id else pasted[0].id
    }
  } else if head.text.is_blank() and tail.text.is_blank() {
    // Replacing all of a line's words is rewording it.
    pasted[0].id = pasted[0].id else first.id
  } else if bottom > 0 and not head.text.is_blank() and not tail.text.is_blank() {
    (upper, lower) = ids_after_split(first, pasted[0].text, pasted[bottom].text, parts)
    pasted[0].id = upper
    pasted[bottom].id = lower
  } else if clip is [Line { text: "", .. }] and head.text.is_blank() != tail.text.is_blank() {
    if part_left(pasted[0].text, parts, head.text.is_blank()) is some(part)
        and (part.id is none or lines.all(line => line.id != part.id)) {
      pasted[0].id = part.id
    }
  }

  // Partway through erasing one of its parts, a row may happen to say what another did.
  if is_one_row and bottom == 0 and not head.text.is_blank() and not tail.text.is_blank() {
    pasted[0].parts = parts
  } else {
    share_parts(edit pasted, parts)
  }

  pasted
}

fn remnant(line: Line, text: Str) -> Line {
  Line { text, id: if text.is_blank() { none } else { line.id } }
}

fn as_part(line: Line) -> Part { Part { text: line.text.trim(), id: line.id } }

// Text that has no identifier may be a key or two, and not a line.
fn with_own_part(line: Line) -> List<Part> {
  if line.id is none { line.parts } else { line.parts + [as_part(line)] }
}

// Returns the parts of what's pasted and of what's left around it, and those that the edit makes,
// from left to right. `last` is none if the edit is within one row.
fn parts_involved(first: Line, head: Line, clip: [Line], tail: Line, last: Line?) -> List<Part> {
  (has_head, has_tail) = (not head.text.is_blank(), not tail.text.is_blank())
  if clip is [line] and not has_head and not has_tail { return line.parts }

  (top, bottom) = (clip[0], clip[clip.size - 1])
  var parts = List<Part>()
  if has_head {
    parts += first.parts
    if last is not none or (not has_tail and top.id is not none) { parts.push(as_part(first)) }
  }

  parts += with_own_part(top)
  if clip.size > 1 { parts += with_own_part(bottom) }

  if has_tail and last is some(lower) {
    parts += lower.parts + [as_part(lower)]
  } else if has_tail and not has_head {
    parts += if bottom.text.is_blank() { first.parts } else { with_own_part(first) }
  }

  parts
}

// Erasing one end of a row can leave just one of the lines that were run together there. A part
// that means nothing by itself, such as speech without its speaker, isn't such a line.
fn part_left(text: Str, parts: [Part], is_front_erased: Bool) -> Part? {
  found = parts.filter(part => part.text == text.trim())
  part = try if is_front_erased { found.last() } else { found.first() }
  if part.id is none and syntax.parse(text).statement is :malformed(_) { none } else { part }
}

// A part is forgotten once it's a line by itself, so that it can't pass its identifier to another
// line with the same words.
fn share_parts(edit lines: List<Line>, parts: [Part]) {
  if lines is [line] {
    if not parts.any(part => part.text == line.text.trim()) { lines[0].parts = parts }
    return
  }

  bottom = lines.size - 1
  for (row, other) in [(0, bottom), (bottom, 0)] {
    text = lines[row].text.trim()
    lines[row].parts = parts.filter(part => {
      is_other = part.text == lines[other].text.trim()
        or (part.id is not none and part.id == lines[other].id)
      text.contains(part.text) and part.text != text and not is_other
    })
  }
}

// Returns the identifier that this text had as a line. Of several lines in a row, it's the first's.
fn former_id(text: Str, parts: [Part]) -> Id? {
  if parts.last_where(part => part.text == text) is some(part) { return part.id }
  if not parts.any(part => text.ends_with(part.text)) { return none }
  (try parts.last_where(part => text.starts_with(part.text))).id
}

fn is_only(text: Str, line: Line, other: Line) -> Bool {
  says_the_same(text, line.text) and not says_the_same(text, other.text)
}

// The upper part keeps the line's identifier, unless the lower one is plainly that line.
fn ids_after_split(line: Line, upper: Str, lower: Str, parts: [Part]) -> (Id?, Id?) {
  upper_had = former_id(upper.trim(), parts)
  lower_had = former_id(lower.trim(), parts)
  is_lower = says_the_same(lower, line.text)
    or lower_had == line.id
    or (lower_had is none and is_spoken(lower) and not is_spoken(upper))

  if line.id is not none and is_lower and not says_the_same(upper, line.text) {
    (if upper_had == line.id { none } else { upper_had }, line.id)
  } else {
    (line.id, lower_had)
  }
}
