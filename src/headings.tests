// Changes any heading of a generated script, with jumps above and below it, and compares every row
// with a plain model of "When jumps follow a heading" in README.md. keys.tests tries more keys, on
// one heading.
import ./clips { Position }
import ./editor { Direction, Editor }
import ./helpers { type_keys }
import ./script_file

type Name = a | b | ab | ba

// Choices and entries count as jumps. The other forms only look like one.
table Form    | before: Str           | after: Str | is_jump: Bool {
  plain       | "-> "                 | ""         | true
  tight       | "[if a]->"            | ""         | true
  spaced      | "  ->  "              | "  "       | true
  choice      | "* a -> b -> "        | ""         | true
  conditional | "* [if not b] ab -> " | " "        | true
  entry       | "~ entry "            | ""         | true
  tight_entry | "[if a]~entry\t"      | "  "       | true
  comment     | "// -> "              | ""         | false
  speech      | "A: a -> "            | ""         | false
  wordless    | "* -> "               | ""         | false
  fact        | "~ fact "             | ""         | false
  game_fact   | "~ game "             | ""         | false
  old_entry   | "// ~ entry "         | ""         | false
}

// A heading's text may be malformed.
type Row = heading(Text) | mention(Form, name: Text)

fn Row.text(self) -> Text {
  match self {
    :heading(text) => text
    :mention(form, name) => "{form.before}{name}{form.after}"
  }
}

fn Row.name(self) -> Str? {
  :heading(text) = self else return none
  name = (try text.trim().strip_prefix("==")).trim()
  if name is "" | "END" or not name.bytes.all(byte => byte.is_letter()) { none } else { name }
}

fn Row.leads_to(self, name: Str) -> Bool {
  self is :mention(form, target) and form.is_jump and target == name
}

fn usable_name(rows: [Row], row: Size) -> Str? {
  name = try rows[row].name()
  if rows.count(each => each.name() == name) == 1 { name } else { none }
}

// The heading that's being changed, and the rows that led to it when that began.
data Change { row: Size, old_name: Text, jumps: List<Size> }

type Model { rows: List<Row>, change: Change? = none }

fn Model.is_waiting(self) -> Bool {
  @change is some(change) and change.jumps.size > 0 and usable_name(@rows, change.row) is none
}

fn Model.leave_row(edit self) {
  if not @is_waiting() { @change = none }
}

fn Model.retype(edit self, row: Size, text: Str) {
  if @change?.row != row {
    old_name = usable_name(@rows, row) else ""
    jumps = List.filled_by(@rows.size, at => Size(at)).filter(at => @rows[at].leads_to(old_name))
    @change = Change { row, old_name, jumps }
  }

  change = copy @change else panic("it has begun")
  @rows[row] = :heading(text)
  name = copy (usable_name(@rows, row) else change.old_name)
  for jump in change.jumps {
    if @rows[jump] is :mention(form, _) { @rows[jump] = :mention(form, name) }
  }
}

table Piece | text: Str {
  a         | "a"
  b         | "b"
  space     | " "
  reserved  | "END"
  sign      | "== "
}

type Key =
  | write(Piece)
  | type_over(Piece)
  | erase(Direction)
  | step(Direction)
  | paste_and_undo(Piece)
  | paste_with_line_break(Name)
  | split

type Sketch = heading(Name) | mention(Form, Name)

fn Sketch.row(self) -> Row {
  match self {
    :heading(name) => :heading("== {name.name}")
    :mention(form, name) => :mention(form, name.name)
  }
}

type Action =
  | press(Key)
  | go_to_heading(u8, [Key; 2])
  | go_to_row(u8)
  | retype_twice(heading: u8, Name, visited: u8, Key)
  | rename(heading: u8, Name)
  | write_below(Sketch)
  | move_row(Direction)
  | duplicate_row
  | cut_and_write(Name)
  | undo_and_redo(times: u8)

fn pick_heading(model: Model, pick: u8) -> Size {
  rows = List.filled_by(model.rows.size, at => Size(at)).filter(at => model.rows[at] is :heading(_))
  rows[pick % rows.size]
}

fn go_to(edit editor: Editor, edit model: Model, row: Size) {
  if row != editor.caret.row { model.leave_row() }
  editor.move_to(editor.end_of(row))
}

// Retypes the heading in a key that also adds a row below it, and moves the caret there.
fn break_heading(edit model: Model, row: Size, upper: Str, lower: Str) {
  model.retype(row, upper)
  model.rows.insert(row + 1, :heading(lower))
  if edit model.change is some(change) {
    for edit jump in change.jumps {
      if jump > row { jump += 1 }
    }
  }

  model.leave_row()
}

fn press(edit editor: Editor, edit model: Model, key: Key) {
  Position { row, offset } = copy editor.caret
  :heading(text) = copy model.rows[row] else return
  (head, tail) = (text[..offset], text[offset..])
  match key {
    :write(piece) => {
      type_keys(edit editor, piece.text)
      model.retype(row, "{head}{piece.text}{tail}")
    }
    :type_over(piece) => {
      editor.select(Position { row }, editor.end_of(row))
      type_keys(edit editor, "== {piece.text}")
      model.retype(row, "== {piece.text}")
    }
    :erase(:back) | :step(:back) if head.is_empty() => {}
    :erase(:forward) | :step(:forward) if tail.is_empty() => {}
    :erase(direction) => {
      editor.delete(direction)
      model.retype(
        row,
        if direction is :back { head[..offset - 1] + tail } else { head + tail[1..] },
      )
    }
    :step(direction) => editor.move_to(editor.beside_caret(direction))
    :paste_and_undo(piece) => {
      editor.insert(piece.text.repeat(2))
      editor.undo()
      model.retype(row, text)
    }
    :paste_with_line_break(name) => if tail.is_empty() and model.rows[row].name() is not none {
      editor.insert("{name.name}\n")
      break_heading(edit model, row, text + name.name, "")
    }
    :split => if head.contains("==") and not tail.is_blank() and not tail.has('=') {
      editor.insert("\n")
      break_heading(edit model, row, head, tail)
    }
  }
}

fn rename(edit editor: Editor, edit model: Model, row: Size, name: Str) {
  old_name = copy model.rows[row].name() else return
  first = model.rows.find_where(each => each.name() == name)
  if first is not none and first != row {
    expect editor.rename_passage(row, name) fails :repeated_passage(_)
    return
  }

  editor.rename_passage(row, name)
  model.leave_row()
  model.retype(row, model.rows[row].text().replace(old_name, name))
  model.change = none
}

fn perform(edit editor: Editor, edit model: Model, action: Action) {
  row = editor.caret.row
  match action {
    :press(key) => press(edit editor, edit model, key)
    :go_to_heading(pick, keys) => {
      go_to(edit editor, edit model, pick_heading(model, pick))
      for key in keys { press(edit editor, edit model, key) }
    }
    :go_to_row(pick) => go_to(edit editor, edit model, pick % model.rows.size)
    // The first name may be one that other jumps were waiting for.
    :retype_twice(pick, name, visited, key) => {
      heading = pick_heading(model, pick)
      go_to(edit editor, edit model, heading)
      editor.move_to(Position { row: heading }, is_selecting: true)
      type_keys(edit editor, "== {name.name}")
      model.retype(heading, "== {name.name}")
      for place in [visited % model.rows.size, heading] { go_to(edit editor, edit model, place) }
      press(edit editor, edit model, key)
    }
    :rename(pick, name) => rename(edit editor, edit model, pick_heading(model, pick), name.name)
    :write_below(sketch) => {
      go_to(edit editor, edit model, row)
      type_keys(edit editor, "\n{sketch.row().text()}")
      model.rows.insert(row + 1, sketch.row())
      model.change = Change { row: row + 1, old_name: "", jumps: [] }
    }
    :move_row(direction) => {
      editor.move_lines(direction)
      other = if direction is :back { row - 1 } else { row + 1 }
      if 0 <= other < model.rows.size {
        model.rows.swap(row, other)
        model.change = none
      }
    }
    :duplicate_row => {
      editor.duplicate_lines()
      model.rows.insert(row + 1, copy model.rows[row])
      model.change = none
    }
    :cut_and_write(name) => if model.rows[row] is :heading(_) {
      // Only the last row is left blank.
      editor.cut()
      if row < model.rows.size - 1 {
        editor.insert("\n")
        editor.move_to(Position { row })
      }

      type_keys(edit editor, "== {name.name}")
      model.rows[row] = :heading("== {name.name}")
      model.change = Change { row, old_name: "", jumps: [] }
    }
    :undo_and_redo(times) => {
      revision = editor.revision
      for _ in 0..=times % 4 { editor.undo() }
      for _ in revision..editor.revision { editor.redo() }
    }
  }
}

type Sketches = List<Sketch> where it.size <= 6

type Actions = List<Action> where it.size <= 30

test "wherever a heading and its jumps are, just those that led to it follow" (
  above: Sketches,
  forms: [Form; 4],
  below: Sketches,
  actions: Actions,
) {
  middle: List<Sketch> = [
    :mention(forms[0], :a),
    :mention(forms[1], :b),
    :heading(:a),
    :heading(:b),
    :mention(forms[2], :a),
    :mention(forms[3], :b),
    :mention(:plain, :ab),
  ]
  var model = Model { rows: (above + middle + below).map(sketch => sketch.row()) }
  var editor = Editor.new(script_file.read(model.rows.map(row => row.text()).join("\n")))
  editor.move_to(editor.end_of(above.size + 2))

  for action in actions {
    ids = editor.document.lines.filter_map(line => line.id)
    perform(edit editor, edit model, action)
    expect editor.document.lines.map(line => line.text) == model.rows.map(row => row.text())
    expect ids.all(id => editor.document.lines.any(line => line.id == id))
  }
}
