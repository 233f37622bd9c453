// A script on disk. It's the text that the writer sees, with a tag such as ` #id:L0007` after each
// spoken line, and a last line that says which identifier comes next.
import ./document { Document, Id, Line }
import ./syntax

const tag = " #id:"
const counter = "#next-id:"

// Far more than any script will need, and few enough that counting on can't overflow.
const max_id_digits = 15

pub fn id_text(id: Id) -> Text { "L{id.zero_pad(4)}" }

fn read_id(text: Str) -> Id? {
  digits = try text.strip_prefix("L")
  if digits.size > max_id_digits { none } else { Id.of(try digits.parse_digits(10)) }
}

fn read_counter(text: Str) -> Id? { read_id(try text.trim().strip_prefix(counter)) }

fn read_line(saved: Str) -> Line {
  (text, some(label)) = saved.cut_last_text(tag) else return Line { text: saved }
  id = read_id(label.trim())
  if id is none and not label.is_blank() { Line { text: saved } } else { Line { text, id } }
}

// Returns a line of a file without its tag, or nothing if it's the counter.
pub fn untagged(saved: Str) -> Text {
  if read_counter(saved) is none { read_line(saved).text } else { "" }
}

fn write_line(line: Line) -> Text {
  if line.id is some(id) and is_worth_tagging(line.text) { return "{line.text}{tag}{id_text(id)}" }

  // An empty tag stops the writer's own text from being mistaken for a tag or the counter.
  if untagged(line.text) == line.text { line.text } else { "{line.text}{tag}" }
}

// A spoken line that's commented out or half reworded is likely to come back.
pub fn is_worth_tagging(text: Str) -> Bool {
  statement = syntax.parse(text).statement
  statement.is_spoken() or statement is :comment | :malformed(_)
}

pub fn write(script: Document) -> Text {
  var saved = ""
  for line in script.lines { saved.add("{write_line(line)}\n") }
  saved + "{counter}{id_text(script.next_id)}\n"
}

// Returns the first identifier that the file hasn't given out. Its untagged lines don't count.
pub fn first_unused_id(saved: Str) -> Id {
  var next_id: Id = 1
  for text in rows_of(saved) {
    if read_counter(text) is some(id) { next_id = max(next_id, id) }
    if read_line(text).id is some(id) { next_id = max(next_id, id + 1) }
  }

  next_id
}

fn rows_of(saved: Str) -> List<Str> { saved.trim_prefix("\u{feff}").lines() }

// Another editor may have added or copied lines, and those get new identifiers. Of several spoken
// lines with one tag, the first keeps it. The result has at least one line.
pub fn read(saved: Str) -> Document {
  var lines = rows_of(saved).filter(text => read_counter(text) is none).map(text => read_line(text))
  spoken_ids =
    Set.of(lines.filter(line => document.is_spoken(line.text)).filter_map(line => line.id))
  for edit line in lines {
    id = line.id else continue
    if spoken_ids.has(id) and not document.is_spoken(line.text) { line.id = none }
  }

  if lines.is_empty() { lines.push(Line { text: "" }) }
  Document.new(lines, first_unused_id(saved))
}
