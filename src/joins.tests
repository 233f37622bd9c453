// Runs lines together and splits them again in any order, with slips that are put right along the
// way. Whenever one of them has a row to itself, it has to have its own identifier.
import ./clips { Position }
import ./document { Document, Id, Line }
import ./editor { Direction, Editor }

// Lines often say the same as each other, or begin or end with what another says.
table Words | text: Str {
  yes       | "A: yes"
  longer    | "A: yes sir"
  choice    | "* Go -> END"
  comment   | "// A: yes"
  guarded   | "[if a] A: yes"
}

data Original { text: Text, id: Id, is_joined_to_last: Bool = false }

type Slip = stray_key | stray_line_break | erased_key

type Action =
  | join(line: u8)
  | split(line: u8)
  | slip(line: u8, offset: u8, Slip)
  | erase(line: u8, Direction)

type Writer { editor: Editor, lines: List<Original> }

fn Writer.position(self, line: Size, offset: Size = 0) -> Position {
  var start = Position {}
  for at in 1..=line {
    start = if @lines[at].is_joined_to_last {
      Position { ..start, offset: start.offset + @lines[at - 1].text.size }
    } else {
      Position { row: start.row + 1 }
    }
  }

  Position { ..start, offset: start.offset + offset }
}

fn Writer.is_alone(self, line: Size) -> Bool {
  not @lines[line].is_joined_to_last and @lines.get(line + 1)?.is_joined_to_last != true
}

fn Writer.set_joined(edit self, line: Size, is_joined: Bool) {
  if line == 0 or @lines[line].is_joined_to_last == is_joined { return }
  @editor.move_to(@position(line))
  if is_joined { @editor.delete(:back) } else { @editor.insert("\n") }
  @lines[line].is_joined_to_last = is_joined
}

fn Writer.slip(edit self, line: Size, pick: u8, slip: Slip) {
  offset: Size = pick % @lines[line].text.size
  @editor.move_to(@position(line, offset))
  if slip is :erased_key {
    @editor.delete(:forward)
    @editor.insert(@lines[line].text[offset..offset + 1])
  } else {
    @editor.insert(if slip is :stray_key { "x" } else { "\n" })
    @editor.delete(:back)
  }
}

// Erases one of the lines in a row, a key at a time.
fn Writer.erase(edit self, line: Size, direction: Direction) {
  if @is_alone(line) { return }
  size = @lines[line].text.size
  @editor.move_to(@position(line, if direction is :back { size } else { 0 }))
  for _ in 0..size { @editor.delete(direction) }
  if not @lines.remove(line).is_joined_to_last { @lines[line].is_joined_to_last = false }
}

fn Writer.check(self) {
  for at, line in @lines {
    row = @editor.document.lines[@position(at).row]
    if @is_alone(at) { expect (row.text, row.id) == (line.text, line.id) }
  }
}

type Actions = List<Action> where it.size <= 30

test "each line gets its own identifier back, in whatever order lines are joined and split" (
  words: [Words; 4],
  first_joins: [u8; 3],
  actions: Actions,
) {
  lines = List.filled_by(words.size, at => Original { text: words[at].text, id: at + 1 })
  script = Document.new(lines.map(line => Line { text: line.text, id: line.id }), words.size + 1)
  var writer = Writer { editor: Editor.new(script), lines }
  for line in first_joins { writer.set_joined(line % words.size, true) }

  for action in actions {
    size = writer.lines.size
    match action {
      :join(line) => writer.set_joined(line % size, true)
      :split(line) => writer.set_joined(line % size, false)
      :slip(line, offset, slip) => writer.slip(line % size, offset, slip)
      :erase(line, direction) => writer.erase(line % size, direction)
    }

    writer.check()
  }

  for line in 0..writer.lines.size { writer.set_joined(line, false) }
  writer.check()
}
