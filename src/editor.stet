// A script that's being edited, with its caret, selection, clipboard and history.
part retyping

import unicode
import ./clipboard { Clipboard }
import ./clips { Position, Range }
import ./document { Document, Id, Line, is_new }
import ./history { History, Place }
import ./renaming {
  Renaming, begins_in, can_be_named, has_followed, heading_name, is_renamed_jump, is_taken,
  renamed_heading, target_of,
}
import ./renumbering { Renumbering }
import ./script_file

pub type Direction = back | forward

// Keys of one kind that are pressed in a row are undone together.
type Run = typing | erasing

pub type Editor {
  pub readonly document: Document,
  pub readonly caret: Position = Position {},
  // The other end of the selection. It's at the caret if nothing is selected.
  anchor: Position = Position {},
  // This goes up whenever the document changes.
  pub readonly revision: Int = 0,
  clipboard: Clipboard? = none,
  history: History = History.new(),
  run: Run? = none,
  // The heading's change that's under way. retyping.stet says when one begins and ends.
  renaming: Renaming? = none,
}
  // Nothing, not even an undo, winds back the count that new identifiers come from.
  claim every method { @document.next_id >= old @document.next_id }
  // Whether there's anything to save, or to analyze again, is judged by the revision alone.
  claim every method {
    @revision > old @revision or (@revision == old @revision and @document == old @document)
  }

pub fn Editor.new(take script: Document) -> Editor {
  require script.lines.size > 0

  Editor { document: script }
}

pub fn Editor.text(self, row: Size) -> Str { @document.lines[row].text }

pub fn Editor.last_row(self) -> Size { @document.lines.size - 1 }

pub fn Editor.end_of(self, row: Size) -> Position { Position { row, offset: @text(row).size } }

pub fn Editor.has_selection(self) -> Bool { @anchor != @caret }

pub fn Editor.selection(self) -> Range {
  if @anchor < @caret {
    Range { from: @anchor, to: @caret }
  } else {
    Range { from: @caret, to: @anchor }
  }
}

fn Editor.put_caret(edit self, position: Position, is_selecting: Bool = false) {
  require @text(position.row).is_boundary(position.offset)

  @caret = position
  @run = none
  if not is_selecting { @anchor = position }
}

pub fn Editor.move_to(edit self, position: Position, is_selecting: Bool = false) {
  @note_move_to(position.row)
  @put_caret(position, is_selecting)
}

pub fn Editor.select(edit self, from: Position, to: Position) {
  require @text(from.row).is_boundary(from.offset)

  @anchor = from
  @move_to(to, is_selecting: true)
}

// Returns the position one character from the caret, or the caret's own at an end of the script.
pub fn Editor.beside_caret(self, direction: Direction) -> Position {
  Position { row, offset } = @caret
  text = @text(row)
  match direction {
    :back if offset > 0 => Position { row, offset: unicode.grapheme_start(text, offset - 1) }
    :back if row > 0 => @end_of(row - 1)
    :forward if offset < text.size => Position {
      row,
      offset: offset + unicode.first_graphemes(text[offset..], 1).size,
    }
    :forward if row < @last_row() => Position { row: row + 1 }
    else => @caret
  }
}

// Returns the far edge of the next word in this direction.
pub fn Editor.word_beside_caret(self, direction: Direction) -> Position {
  Position { row, offset } = @caret
  text = @text(row)
  match direction {
    :back if offset > 0 => {
      (before, _) = unicode.split_suffix_where(text[..offset].trim_end(), c => not c.is_space())
      Position { row, offset: before.size }
    }
    :forward if offset < text.size => {
      (_, after) = unicode.split_prefix_where(text[offset..].trim_start(), c => not c.is_space())
      Position { row, offset: text.size - after.size }
    }
    else => @beside_caret(direction)
  }
}

// Replaces the selection with text from the keyboard or another program. Tags are dropped, since
// text from a file is a copy.
pub fn Editor.insert(edit self, text: Str) {
  is_letter = text.char_count() == 1 and not text.is_blank()
  @begin_edit(if is_letter { :typing } else { none })

  pieces = text.replace("\r\n", "\n").replace("\r", "\n")
  @replace_selection(pieces.split('\n').map(piece => Line { text: script_file.untagged(piece) }))
  if text.char_count() == 1 { @run = :typing }
}

// Deletes the selection, or else one character.
pub fn Editor.delete(edit self, direction: Direction) {
  if not @has_selection() { @anchor = @beside_caret(direction) }
  if not @has_selection() { return }

  @begin_edit(:erasing)
  @replace_selection([Line { text: "" }])
  @run = :erasing
  @note_erasure()
}

// Copies the selection, or else the caret's line.
pub fn Editor.copy_selection(edit self) { @clipboard = @copied() }

fn Editor.copied(self) -> Clipboard {
  if @has_selection() {
    Clipboard.of_range(@document.lines, @selection())
  } else {
    Clipboard.of_line(@document.lines[@caret.row])
  }
}

// Cuts the selection, or else the caret's line.
pub fn Editor.cut(edit self) {
  var taken = @copied()
  if @has_selection() {
    @cut_selection(edit taken)
  } else if @caret.row < @last_row() {
    @select(Position { row: @caret.row }, Position { row: @caret.row + 1 })
    @cut_selection(edit taken)
  } else {
    @clear_last_row()
  }

  @clipboard = taken
}

fn Editor.cut_selection(edit self, edit taken: Clipboard) {
  Range { from, to } = @selection()
  rows = copy @document.lines[from.row..to.row + 1]
  @insert("")

  // The identifier leaves with the words, so that what's typed in their place is a new line.
  if taken.has_identifier_of(@document.lines[from.row]) {
    @rewrite_row(from.row, Line { text: @text(from.row) })
  }

  taken.note_cut(from, rows, left: @document.lines[from.row])
}

// The last row has no line break to cut, so it's left blank. That isn't retyping it, and ends any
// change to a heading just as taking out a row does.
fn Editor.clear_last_row(edit self) {
  row = @last_row()
  id = if @text(row).is_blank() { @document.lines[row].id } else { none }
  @put_caret(@end_of(row))
  @begin_edit()
  @splice(row, row + 1, [Line { text: "", id }])
  @put_caret(Position { row })
}

// A pasted line keeps its identifier if its original is gone, and otherwise it's a copy.
pub fn Editor.paste(edit self) {
  taken = @clipboard else return
  if taken.is_whole_line and not @has_selection() { @move_to(Position { row: @caret.row }) }
  @begin_edit()
  if taken.rows_to_put_back(@document.lines, @selection()) is some(rows) {
    @replace_range(@selection(), rows)
  } else {
    @replace_selection(taken.clip)
  }
}

// Returns the first row that the selection touches, and the one after the last.
fn Editor.selected_rows(self) -> (Size, Size) {
  Range { from, to } = @selection()
  (from.row, if to.offset == 0 and to.row > from.row { to.row } else { to.row + 1 })
}

// Each line that had an identifier still has it, with the same words.
pub spec fn keeps_identifiers(before: [Line], now: [Line]) -> Bool {
  every line in before {
    line.id is none or any kept in now { kept.id == line.id and kept.text == line.text }
  }
}

// Swaps the selected lines with the one above or below them.
pub fn Editor.move_lines(edit self, direction: Direction) {
  claim @document.lines.size == old @document.lines.size
  claim keeps_identifiers(old @document.lines, @document.lines)

  @begin_edit()
  (start, end) = @selected_rows()
  match direction {
    :back if start > 0 => {
      @splice(start - 1, end, @document.lines[start..end] + [@document.lines[start - 1]])
      @shift_selection(-1)
    }
    :forward if end <= @last_row() => {
      @splice(start, end + 1, [@document.lines[end]] + @document.lines[start..end])
      @shift_selection(1)
    }
    else => {}
  }
}

// Adds a copy of the selected lines below them, and moves to the copy.
pub fn Editor.duplicate_lines(edit self) {
  claim if (old self).selected_rows() is (top, below) {
    before = (old @document).lines
    count = below - top
    @document.lines[..below] == before[..below]
      and @document.lines[below + count..] == before[below..]
      and every row in top..below {
        made = @document.lines[row + count]
        made.text == before[row].text and is_new(made, old @document.next_id)
      }
  }

  @begin_edit()
  (start, end) = @selected_rows()
  @splice(end, end, copy @document.lines[start..end])
  @shift_selection(end - start)
}

fn Editor.shift_selection(edit self, rows: Int) {
  @select(@shifted(@anchor, rows), @shifted(@caret, rows))
}

// A selection that ends with a line break loses it at the bottom of the script.
fn Editor.shifted(self, position: Position, rows: Int) -> Position {
  row = position.row + rows
  if row > @last_row() { @end_of(@last_row()) } else { Position { ..position, row } }
}

// This reaches every place that a line can come back from.
pub fn Editor.renumber(edit self, plan: Renumbering) {
  @document.renumber(plan)
  @history.renumber(plan)
  if edit @clipboard is some(taken) { taken.renumber(plan) }
  @revision += 1
}

pub fn Editor.undo(edit self) {
  if @history.undo(edit @document, @place()) is some(place) { @resume_at(place) }
}

pub fn Editor.redo(edit self) {
  if @history.redo(edit @document, @place()) is some(place) { @resume_at(place) }
}

fn Editor.place(self) -> Place { Place { caret: @caret, renaming: @renaming } }

fn Editor.resume_at(edit self, place: Place) {
  @renaming = place.renaming
  @revision += 1
  @put_caret(place.caret)
}

fn Editor.begin_edit(edit self, run: Run? = none) {
  continues_step = run is not none and (run == @run or @is_retyping_name())
  if not continues_step { @history.end_step() }
}

fn Editor.replace_selection(edit self, clip: [Line]) {
  claim if clip.size == 1 and (old @anchor).row == (old @caret).row {
    row = (old @caret).row
    is_rewritten(old self, self, row, (old self).renaming_of(row))
  }

  // Typing over any part of a line, or all of it, is rewording.
  claim if clip is [typed]
      and typed.text != ""
      and typed.id is none
      and (old @anchor).row == (old @caret).row {
    id = (old @document).lines[(old @caret).row].id
    id is none or @document.lines[(old @caret).row].id == id
  }

  range = @selection()
  @replace_range(range, clips.paste_over(@document.lines, range, clip))
}

// Puts these lines in place of the range's rows, and the caret before the text that followed it.
fn Editor.replace_range(edit self, range: Range, lines: [Line]) {
  tail_size = @text(range.to.row).size - range.to.offset
  row = range.from.row + lines.size - 1
  caret = Position { row, offset: lines[lines.size - 1].text.size - tail_size }

  if range.from.row == range.to.row and lines is [line] {
    @rewrite_row(row, line)
  } else {
    @replace_rows(range, lines)
  }

  @put_caret(caret)
}

// This ends any heading's change. Undoing it goes back to the one that it's `part_of`.
fn Editor.splice(edit self, start: Size, end: Size, lines: [Line], part_of: Renaming? = none) {
  claim if lines is [line] and end == start + 1 {
    before = (old @document).lines
    @document.lines.size == before.size and every row, now in @document.lines {
      if row == start {
        now.text == line.text
          and (line.id is none or line.id != before[row].id or now.id == line.id)
      } else {
        now == before[row]
      }
    }
  }

  @history.splice(edit @document, start, end, lines, Place { caret: @caret, renaming: part_of })
  @renaming = none
  @revision += 1
}
