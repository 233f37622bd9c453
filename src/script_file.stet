// A script on disk. It's the text that the writer sees, with a tag such as ` #id:L0007` after each
// spoken line, and a last line that says which identifier comes next.
import ./document { Document, Id, Line, is_spoken }
import ./syntax { counter, tag }

const byte_order_mark = "\u{feff}"
const decimal_digits = ascii_set("0123456789")

// Far more than any script will need, and few enough that counting on can't overflow.
const max_id_digits = 15

// The counter has to fit too, so every identifier is below this.
pub const max_next_id = Int(10).pow(max_id_digits) - 1

pub type IdLimit = too_high(row: Size) | used_up

pub IdLimit is Shown {
  fn text(self) -> LogLine {
    match self {
      :too_high(row) => "line {row + 1}: the file's identifiers would go past L{max_next_id - 1}"
      :used_up => "this script has no identifiers left"
    }
  }
}

pub fn id_text(id: Id) -> Text { "L{id.zero_pad(4)}" }

fn read_id(text: Str) -> Id? {
  digits = try text.strip_prefix("L")
  if digits.size > max_id_digits { none } else { Id.of(try digits.parse_digits(10)) }
}

fn read_counter(text: Str) -> Id? { read_id(try text.trim().strip_prefix(counter)) }

// A row that's cut at a tag. The label is an L and any number of digits, or is empty.
data Tagged { before: Str, label: Str, after: Str }

// An empty tag only counts at the end of the row, after a space.
fn last_tag(row: Str) -> Tagged? {
  if row.trim_end().strip_suffix(tag) is some(before) and before.ends_with(" ") {
    return Tagged { before, label: "", after: "" }
  }

  var unsearched = row
  while unsearched.cut_last_text(tag) is (before, some(_)) {
    rest = row[before.size + tag.size..].trim_start()
    if rest.starts_with("L") and rest.get(1) is some('0'..='9') {
      end = rest.bytes.skip(1, decimal_digits)
      return Tagged { before, label: rest[..end], after: rest[end..] }
    }

    unsearched = before
  }

  none
}

fn read_line(saved: Str) -> Line {
  Tagged { before, label, after } = last_tag(saved) else return Line { text: saved }
  id = read_id(label)
  if id is none and not label.is_empty() { return Line { text: saved } }

  head = before.strip_suffix(" ") else before.trim_suffix("\t")
  if before.ends_with(" ") and after.is_blank() { return Line { text: head, id } }

  // Only speech and choices have tags anywhere else. Words that were added after a choice's tag
  // make it malformed, but it's still that choice.
  text = head + after
  if is_spoken(text) or is_spoken(head) { Line { text, id } } else { Line { text: saved } }
}

// Returns a line of a file without its tag, or nothing if it's the counter.
pub fn untagged(saved: Str) -> Text {
  if read_counter(saved) is none { read_line(saved).text } else { "" }
}

fn write_line(line: Line) -> Text {
  if line.id is some(id) and is_worth_tagging(line.text) { return "{line.text} {tag}{id_text(id)}" }

  // An empty tag stops the writer's own text from being mistaken for a tag, the counter or a line
  // ending.
  if untagged(line.text) == line.text and not line.text.ends_with("\r") {
    line.text
  } else {
    "{line.text} {tag}"
  }
}

// A spoken line that's commented out or half reworded is likely to come back.
pub fn is_worth_tagging(text: Str) -> Bool {
  statement = syntax.parse(text).statement
  statement.is_spoken() or statement is :comment | :malformed(_)
}

pub fn write(script: Document) -> Text {
  require script.next_id <= max_next_id

  // Reading drops one byte-order mark, which mustn't be the writer's own.
  var saved = ""
  if script.lines.first() is some(first) and first.text.starts_with(byte_order_mark) {
    saved.add(byte_order_mark)
  }

  for line in script.lines { saved.add("{write_line(line)}\n") }
  saved + "{counter}{id_text(script.next_id)}\n"
}

// Returns the first identifier that the file hasn't given out. Its untagged lines don't count.
pub fn first_unused_id(saved: Str) -> Id {
  saved.lines().map(row => first_id_after(row)).max() else 1
}

fn first_id_after(row: Str) -> Id {
  if read_line(row).id is some(id) { id + 1 } else { max(read_counter(row) else 1, 1) }
}

// A tag or a counter that's too long to read would otherwise be taken for speech.
fn has_overlong_id(row: Str) -> Bool {
  label = last_tag(row)?.label else row.trim().strip_prefix(counter) else return false
  digits = label.trim().strip_prefix("L") else return false
  digits.size > max_id_digits and digits.bytes.all(byte => byte.is_digit()) and is_spoken(row)
}

// Another editor may have added or copied lines, and those get new identifiers. Of several spoken
// lines with one tag, the first keeps it. The result has at least one line.
pub fn read(saved: Str) -> Document {
  rows = saved.lines()
  if rows.find_where(row => has_overlong_id(row)) is some(row) { fail IdLimit.too_high(row) }

  var lines = rows.filter(text => read_counter(text) is none).map(text => read_line(text))
  spoken_ids = Set.of(lines.filter(line => is_spoken(line.text)).filter_map(line => line.id))
  for edit line in lines {
    id = line.id else continue
    if spoken_ids.has(id) and not is_spoken(line.text) { line.id = none }
  }

  if lines.is_empty() { lines.push(Line { text: "" }) }
  script = Document.new(lines, first_unused_id(saved))
  if script.next_id > max_next_id {
    fail IdLimit.too_high(rows.find_max_by(row => first_id_after(row)) else panic("it has rows"))
  }

  script
}
