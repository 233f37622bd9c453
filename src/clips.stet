// Edits work on characters, while identifiers belong to lines. This module decides which identifier
// each line asks for after a stretch of text is replaced.
//
// A clip is a stretch of text, as a list of at least one line. Its first and last may be parts of
// lines, so a line break alone is two empty lines.
import ./document { Id, Line, Part, is_spoken }
import ./joins
import ./syntax

// `offset` counts bytes from the start of the row.
pub data Position { row: Size = 0, offset: Size = 0 }

pub Position is Ordered

pub data Range { from: Position, to: Position }

// A piece of a line takes the identifier along only if it has all that the line says.
pub fn copy_range(lines: [Line], range: Range) -> List<Line> {
  var clip = List<Line>()
  for row in range.from.row..=range.to.row {
    line = lines[row]
    start = if row == range.from.row { range.from.offset } else { 0 }
    end = if row == range.to.row { range.to.offset } else { line.text.size }
    text = line.text[start..end]
    clip.push(
      if says_the_same(text, line.text) {
        Line { text, id: line.id, parts: joins.within(line.parts, start, end) }
      } else if text.is_blank() or range.from.row == range.to.row {
        Line { text }
      } else {
        // Wherever it's pasted, it may make the whole line again.
        Line { text, parts: joins.within(joins.with_own_part(line), start, end) }
      }
    )
  }

  clip
}

// Spaces and conditions make no difference.
fn says_the_same(one: Str, other: Str) -> Bool {
  if is_spoken(one) {
    return syntax.parse(one).statement == syntax.parse(other).statement
  }

  not one.is_blank() and one.trim() == other.trim()
}

// What replacing a range does to the lines that it touches. NOTES.md has the rule for each.
type Edit =
  // The range covers a line break.
  | join
  // It covers all of a line's words.
  | rewording
  // A line break goes in among them.
  | split
  // Text goes in or comes out among them.
  | inner_edit
  // Text comes off one end of the line, and none goes in.
  | erasure
  // Text goes in at one end.
  | addition

type ClipSize = nothing | one_line | several_lines

fn size_of(clip: [Line]) -> ClipSize {
  match clip {
    [Line { text: "", .. }] => :nothing
    [_] => :one_line
    else => :several_lines
  }
}

// The head is what's left before the range, and the tail what's left after it.
table edit_of(is_one_row: Bool, has_head: Bool, has_tail: Bool, size: ClipSize) -> Edit {
  false | _     | _     | _              => :join
  _     | false | false | _              => :rewording
  _     | true  | true  | :several_lines => :split
  _     | true  | true  | _              => :inner_edit
  _     | _     | _     | :nothing       => :erasure
  _     | _     | _     | _              => :addition
}

// Returns the lines that take the place of the range's rows, when the clip replaces the range.
pub fn paste_over(lines: [Line], range: Range, clip: [Line]) -> List<Line> {
  require clip.size > 0
  claim result.size == clip.size
  claim if clip is [typed]
      and typed.text != ""
      and typed.id is none
      and range.from.row == range.to.row {
    result[0].id == lines[range.from.row].id
  }

  (first, last) = (lines[range.from.row], lines[range.to.row])
  is_one_row = range.from.row == range.to.row
  may_share_row = not is_one_row or puts_line_beside(first, range, clip)
  var head = remnant(first, 0, range.from.offset, may_share_row)
  tail = remnant(last, range.to.offset, last.text.size, may_share_row)

  // An identifier goes with a line's words, and not with its condition.
  has_head = has_words(head.text)
  if not has_head { head.id = none }

  var pasted = between(head, clip, tail)
  bottom = pasted.size - 1
  kind = edit_of(is_one_row, has_head, not tail.text.is_blank(), size_of(clip))
  match kind {
    :join => pasted[0].id = id_after_join(first, last, head, tail, pasted)
    // It's the same line, unless one that has an identifier is moved into its place.
    :rewording => pasted[0].id = pasted[0].id else first.id
    :split => {
      (upper, lower) = ids_after_split(first, pasted[0], pasted[bottom])
      pasted[0].id = upper
      pasted[bottom].id = lower
    }
    :erasure => pasted[0].id = id_after_erasure(pasted[0], lines)
    :inner_edit | :addition => {}
  }

  // Partway through erasing one of its parts, a row may happen to say what another did.
  if kind is not :inner_edit { joins.forget_restored(edit pasted) }
  pasted
}

// Runs the clip together with what's left on each side of it. A row asks for the head's identifier,
// or else the tail's, or else the one that was pasted.
fn between(head: Line, clip: [Line], tail: Line) -> List<Line> {
  // What's left of a line comes before any copy of it.
  var pasted = copy clip
  for edit line in pasted {
    if line.id is not none and (line.id == head.id or line.id == tail.id) {
      line = Line { text: line.text }
    } else if line.id is not none {
      line.parts = joins.with_own_part(line)
    }
  }

  bottom = pasted.size - 1
  pasted[bottom] = joined(pasted[bottom], tail, tail.id else pasted[bottom].id)
  pasted[0] = joined(head, pasted[0], head.id else pasted[0].id)
  joins.note_retyped(edit pasted[0], clip[0].text.size)
  pasted
}

fn has_words(text: Str) -> Bool { not text.is_blank() and syntax.words_start(text) < text.size }

// Anything that's typed in front of a line may become a line of its own.
fn puts_line_beside(line: Line, range: Range, clip: [Line]) -> Bool {
  if not has_words(line.text[..range.from.offset]) {
    not clip[clip.size - 1].text.is_blank()
  } else {
    line.text[range.to.offset..].is_blank() and clip[0].id is not none
  }
}

fn lacks_own_part(line: Line) -> Bool {
  not line.parts.is_empty()
    and line.parts.all(part => part.id != line.id or part.end <= syntax.words_start(line.text))
}

fn remnant(line: Line, start: Size, end: Size, may_share_row: Bool) -> Line {
  claim result.id == if result.text.is_blank() { none } else { line.id }

  text = line.text[start..end]
  parts = if may_share_row or lacks_own_part(line) { joins.with_own_part(line) } else { line.parts }
  Line {
    text,
    id: if text.is_blank() { none } else { line.id },
    parts: joins.within(parts, start, end),
  }
}

fn joined(left: Line, right: Line, id: Id?) -> Line {
  Line { text: left.text + right.text, id, parts: joins.of_both(left, right) }
}

// The first of two joined lines keeps its identifier, unless only the second is left of them.
fn id_after_join(first: Line, last: Line, head: Line, tail: Line, pasted: [Line]) -> Id? {
  if pasted is [only] and is_only(only.text, last, first) and tail.id is some(id) { return id }

  // A condition that's left without words may be about to get new ones.
  if head.text.is_blank() { pasted[0].id } else { pasted[0].id else first.id }
}

fn is_only(text: Str, line: Line, other: Line) -> Bool {
  says_the_same(text, line.text) and not says_the_same(text, other.text)
}

// Erasing all of a row's own line can leave one that was run together with it. That gets its own
// identifier back, unless one of the script's lines has it by now.
fn id_after_erasure(left: Line, lines: [Line]) -> Id? {
  part = part_left(left) else return left.id
  if part.id is none or lines.all(line => line.id != part.id) { part.id } else { left.id }
}

// A part that means nothing by itself, such as speech without its speaker, isn't a line that's
// left.
fn part_left(line: Line) -> Part? {
  if not lacks_own_part(line) { return none }
  part = try joins.leading_part(line)
  words = line.text[part.origin..]
  is_scrap = syntax.parse(words).statement is :malformed(_) or is_spoken(words)
  if part.id is none and is_scrap { none } else { part }
}

// The upper part keeps the line's identifier, unless the lower one is plainly that line.
fn ids_after_split(line: Line, upper: Line, lower: Line) -> (Id?, Id?) {
  upper_had = joins.leading_part(upper)?.id
  lower_had = joins.leading_part(lower)?.id
  has_other_line = lower.parts.any(part => part.id is not none and part.id != line.id)
  is_lower = says_the_same(lower.text, line.text)
    or lower_had == line.id
    or (not has_other_line and is_spoken(lower.text) and not is_spoken(upper.text))

  if line.id is not none and is_lower and not says_the_same(upper.text, line.text) {
    (if upper_had == line.id { none } else { upper_had }, line.id)
  } else {
    (line.id, lower_had)
  }
}
