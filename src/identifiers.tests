// Edits a script with generated actions, beside a plain list that knows which line is which. A line
// has to keep one identifier for life, and no other line may ever have it.
import ./clips { Position }
import ./document { Id, Line }
import ./editor { Direction, Editor }
import ./helpers { type_keys }
import ./script_file

// There are few of these, so lines often say the same as each other.
table Words | text: Str {
  yes       | "A: yes"
  longer    | "A: yes sir"
  choice    | "* Go -> END"
  comment   | "// B: cut"
  jump      | "-> END"
}

// A row gets a serial number when it first has an identifier, and none is used again.
data Row { text: Text, serial: Size? = none }

fn Row.is_spoken(self) -> Bool {
  not @text.starts_with("//") and (@text.has(':') or @text.has('*'))
}

// Which line break is selected along with some rows.
type Grip = caret_only | break_below | break_above | no_break

data Span { row: u8, extra_rows: u8, grip: Grip }

data Clip { rows: List<Row>, grip: Grip }

type Rewording =
  | add_word
  | toggle_condition
  | toggle_comment
  | type_over(Words)
  | erase_and_type(Words)

type Erasing =
  | selection
  | backspace_from_end
  | backspace_from_below
  | delete_from_start
  | delete_from_above

type Action =
  | reword(row: u8, Rewording)
  | write_above(row: u8, Words)
  | write_below(row: u8, Words)
  | move(Span, Direction)
  | duplicate(Span)
  | copy_rows(Span)
  | cut(Span)
  | paste(row: u8)
  | paste_from_file(row: u8, saved_row: u8)
  | erase(row: u8, Erasing)
  | join_and_split(row: u8)
  | undo
  | redo
  | save_and_reopen

// The model's rows, and the editor's lines at the same moment.
data Version { rows: List<Row>, lines: List<Line> }

type Writer {
  editor: Editor,
  rows: List<Row>,
  clip: Clip? = none,
  past: List<Version> = [],
  future: List<Version> = [],
  // The identifier that each serial number was first seen with.
  ids: List<Id> = [],
}

fn Writer.new(texts: [Text]) -> Writer {
  Writer {
    editor: Editor.new(script_file.read(texts.join("\n"))),
    rows: texts.map(text => Row { text }),
  }
}

fn Writer.erase_keys(edit self, count: Int, direction: Direction) {
  for _ in 0..count { @editor.delete(direction) }
}

fn Writer.go_to_start(edit self, row: Size) { @editor.move_to(Position { row }) }

fn Writer.go_to_end(edit self, row: Size) { @editor.move_to(@editor.end_of(row)) }

// Returns the first row that it selected, the one after the last, and the grip that there's room
// for.
fn Writer.select(edit self, span: Span) -> (Size, Size, Grip) {
  start: Size = span.row % @rows.size
  end: Size = min(start + 1 + span.extra_rows % 3, @rows.size)
  if span.grip is :break_below and end < @rows.size {
    @editor.select(Position { row: start }, Position { row: end })
  } else if span.grip is :break_above and start > 0 {
    @editor.select(@editor.end_of(start - 1), @editor.end_of(end - 1))
  } else if span.grip is :no_break and not @rows[end - 1].text.is_empty() {
    @editor.select(Position { row: start }, @editor.end_of(end - 1))
  } else {
    @go_to_end(start)
    return (start, start + 1, :caret_only)
  }

  (start, end, span.grip)
}

// A selection that starts at the end of the row above takes that row along when it's moved.
fn Writer.select_rows(edit self, span: Span) -> (Size, Size) {
  (start, end, _) =
    @select(if span.grip is :break_above { Span { ..span, grip: :no_break } } else { span })
  (start, end)
}

fn Writer.toggle_prefix(edit self, row: Size, prefix: Str) {
  @go_to_start(row)
  if @rows[row].text.starts_with(prefix) {
    @erase_keys(prefix.size, :forward)
    @rows[row].text = @rows[row].text.trim_prefix(prefix)
  } else {
    type_keys(edit @editor, prefix)
    @rows[row].text = prefix + @rows[row].text
  }
}

fn Writer.reword(edit self, row: Size, rewording: Rewording) {
  text = copy @rows[row].text
  match rewording {
    :add_word => if text.cut(' ') is (first, some(rest))
        and @rows[row].is_spoken()
        and first != "[if" {
      @editor.move_to(Position { row, offset: first.size })
      type_keys(edit @editor, " oh")
      @rows[row].text = "{first} oh {rest}"
    }
    :toggle_condition => if @rows[row].is_spoken() { @toggle_prefix(row, "[if f] ") }
    :toggle_comment => if text.has(':') or text.has('*') { @toggle_prefix(row, "// ") }
    :type_over(words) | :erase_and_type(words) => {
      @go_to_end(row)
      if rewording is :type_over(_) {
        @editor.move_to(Position { row }, is_selecting: true)
      } else {
        @erase_keys(text.size, :back)
      }

      type_keys(edit @editor, words.text)
      @rows[row].text = words.text
    }
  }
}

fn Writer.move(edit self, span: Span, direction: Direction) {
  (start, end) = @select_rows(span)
  @editor.move_lines(direction)
  if direction is :back and start > 0 { @rows[start - 1..end].rotate_left(1) }
  if direction is :forward and end < @rows.size { @rows[start..end + 1].rotate_right(1) }
}

fn Writer.duplicate(edit self, span: Span) {
  (start, end) = @select_rows(span)
  @editor.duplicate_lines()
  for row in start..end {
    @rows.insert(end + row - start, Row { text: @rows[row].text })
  }
}

fn Writer.take_clip(edit self, span: Span, is_cut: Bool) {
  (start, end, grip) = @select(span)
  @clip = Clip { rows: @rows[start..end], grip }
  if not is_cut { return @editor.copy_selection() }

  @editor.cut()
  leaves_blank = grip is :no_break or (grip is :caret_only and end == @rows.size)
  @rows.remove_range(start, end)
  if leaves_blank { @rows.insert(start, Row { text: "" }) }
}

// A line whose original is gone is being moved, and any other is a copy.
fn Writer.paste(edit self, row: Size) {
  clip = copy @clip else return
  if clip.grip is :break_below { @go_to_start(row) } else { @go_to_end(row) }
  if clip.grip is :no_break { type_keys(edit @editor, "\n") }
  @editor.paste()

  first = if clip.grip is :caret_only | :break_below { row } else { row + 1 }
  for at, pasted in clip.rows {
    is_copy = @rows.any(each => each.serial == pasted.serial)
    @rows.insert(first + at, if is_copy { Row { text: pasted.text } } else { pasted })
  }
}

// Each of these takes out the row and one line break.
fn Writer.erase(edit self, row: Size, erasing: Erasing) {
  keys = @rows[row].text.size + 1
  match erasing {
    :backspace_from_end if row > 0 => {
      @go_to_end(row)
      @erase_keys(keys, :back)
    }
    // Beside a blank row, these two would leave the erased row in its place.
    :delete_from_above if row > 0 and not @rows[row - 1].text.is_empty() => {
      @go_to_end(row - 1)
      @erase_keys(keys, :forward)
    }
    _ if row == @rows.size - 1 => return
    :backspace_from_below if not @rows[row + 1].text.is_empty() => {
      @go_to_start(row + 1)
      @erase_keys(keys, :back)
    }
    :selection | :backspace_from_end | :backspace_from_below | :delete_from_above => {
      @editor.select(Position { row }, Position { row: row + 1 })
      @erase_keys(1, :back)
    }
    :delete_from_start => {
      @go_to_start(row)
      @erase_keys(keys, :forward)
    }
  }

  @rows.remove(row)
}

fn Writer.change(edit self, action: Action) {
  size = @rows.size
  match action {
    :reword(row, rewording) => @reword(row % size, rewording)
    :write_above(row, words) => {
      @go_to_start(row % size)
      type_keys(edit @editor, "{words.text}\n")
      @rows.insert(row % size, Row { text: words.text })
    }
    :write_below(row, words) => {
      @go_to_end(row % size)
      type_keys(edit @editor, "\n{words.text}")
      @rows.insert(row % size + 1, Row { text: words.text })
    }
    :move(span, direction) => @move(span, direction)
    :duplicate(span) => @duplicate(span)
    :copy_rows(span) => @take_clip(span, is_cut: false)
    :cut(span) => @take_clip(span, is_cut: true)
    :paste(row) => @paste(row % size)
    :paste_from_file(row, saved_row) => {
      @go_to_start(row % size)
      @editor.insert("{script_file.write(@editor.document).lines()[saved_row % size]}\n")
      @rows.insert(row % size, Row { text: @rows[saved_row % size].text })
    }
    :erase(row, erasing) => @erase(row % size, erasing)
    :join_and_split(row) => if row % size > 0 {
      @go_to_start(row % size)
      @erase_keys(1, :back)
      type_keys(edit @editor, "\n")
    }
    :undo | :redo | :save_and_reopen => panic("that isn't an edit")
  }
}

fn Writer.version(self) -> Version { Version { rows: @rows, lines: @editor.document.lines } }

// One action may take several presses to undo.
fn Writer.return_to(edit self, version: Version, direction: Direction) {
  for _ in 0..200 {
    if @editor.document.lines == version.lines { break }
    if direction is :back { @editor.undo() } else { @editor.redo() }
  }

  @rows = version.rows
}

// Only speech, choices and comments have their identifiers saved.
fn Writer.save_and_reopen(edit self) {
  @editor = Editor.new(script_file.read(script_file.write(@editor.document)))
  (@clip, @past, @future) = (none, [], [])
  for edit row in @rows {
    if row.text == Words.jump.text { row.serial = none }
  }
}

fn Writer.perform(edit self, action: Action) {
  before = @version()
  match action {
    :undo => if @past.pop() is some(version) {
      @future.push(before)
      @return_to(version, :back)
    }
    :redo => if @future.pop() is some(version) {
      @past.push(before)
      @return_to(version, :forward)
    }
    :save_and_reopen => @save_and_reopen()
    else => {
      revision = @editor.revision
      @change(action)
      if @editor.revision != revision { @future.clear() }
      if @editor.document.lines != before.lines { @past.push(before) }
    }
  }
}

fn Writer.check(edit self) {
  lines = @editor.document.lines
  expect lines.map(line => line.text) == @rows.map(row => row.text)
  for at, row in copy @rows {
    if row.is_spoken() { expect lines[at].id is not none }
    if row.serial is some(serial) {
      expect lines[at].id == @ids[serial]
    } else if lines[at].id is some(id) {
      expect not @ids.has(id)
      @rows[at].serial = @ids.size
      @ids.push(id)
    }
  }
}

type Actions = List<Action> where it.size <= 40

test "each identifier stays with its line through any mix of edits and sessions" (
  first: [Words; 4],
  actions: Actions,
) {
  var writer = Writer.new(first.map(words => copy words.text))
  writer.check()
  for action in actions {
    writer.perform(action)
    writer.check()
  }
}
