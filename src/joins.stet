// Keeps track of the lines that have been run together in a row, as its text is cut up and joined.
import ./document { Line, Part }
import ./syntax { words_start }

fn shifted(part: Part, distance: Int) -> Part {
  Part {
    ..part,
    origin: part.origin + distance,
    start: part.start + distance,
    end: part.end + distance,
  }
}

fn is_whole(part: Part, row: Str) -> Bool {
  row.bytes.slice(part.origin, part.origin + part.text.size) == part.text.bytes
}

fn is_same_line(one: Part, other: Part) -> Bool { one.id == other.id and one.text == other.text }

// Notes the line itself as a part. It reaches as far as the next line that's joined to it.
pub fn with_own_part(line: Line) -> List<Part> {
  start = words_start(line.text)
  others =
    line.parts.filter(part => part.id is not none and part.id != line.id and part.origin > start)
  limit = others.map(part => part.origin).min() else line.text.size
  text = line.text.first_bytes(limit)[start..].trim_end()

  if text.is_empty() { return line.parts }

  own = Part { text, id: line.id, origin: start, start, end: start + text.size }
  line.parts.filter(part => not is_same_line(part, own)) + [own]
}

// Returns the parts of the text between these offsets.
pub fn within(parts: [Part], start: Size, end: Size) -> List<Part> {
  parts
    .map(part => Part { ..part, start: max(part.start, start), end: min(part.end, end) })
    .filter(part => part.start < part.end)
    .map(part => shifted(part, -start))
}

// Returns the parts of the text that these two make side by side.
pub fn of_both(left: Line, right: Line) -> List<Part> {
  var parts = left.parts
  for part in right.parts.map(each => shifted(each, left.text.size)) {
    // Two pieces of one line count as one, along with what's between them.
    if edit parts.first_where(each => is_same_line(each, part)) is some(known) {
      known.end = part.end
    } else {
      parts.push(part)
    }
  }

  parts
}

// A part that these typed bytes make whole again has them back.
pub fn note_retyped(edit line: Line, typed_size: Size) {
  for edit part in line.parts {
    if is_whole(part, line.text) and part.end - part.start + typed_size == part.text.size {
      (part.start, part.end) = (part.origin, part.origin + part.text.size)
    }
  }
}

// Returns the line that this row begins with, if that's whole.
pub fn leading_part(line: Line) -> Part? {
  found =
    line.parts.filter(part => part.origin == words_start(line.text) and is_whole(part, line.text))
  found.min_by(part => (part.start, -part.text.size))
}

// There's nothing to remember about a line that has its row to itself again.
pub fn forget_restored(edit lines: List<Line>) {
  claim lines.size == old lines.size and every row, line in lines { line.id == (old lines)[row].id }

  for edit line in lines {
    words = line.text[words_start(line.text)..].trim_end()
    if line.parts.all(part => part.id is none or part.text == words) { line.parts.clear() }
  }
}
