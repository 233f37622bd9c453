// A script that's being edited, with its caret, selection, clipboard and history.
import unicode
import ./clipboard { Clipboard }
import ./clips { Position, Range }
import ./document { Document, Id, Line, is_new }
import ./history { History, Place }
import ./renaming {
  Renaming, begins_in, can_be_named, has_followed, heading_name, is_renamed_jump, is_taken,
  target_of,
}
import ./renumbering { Renumbering }
import ./script_file

pub type Direction = back | forward

// Keys of one kind that are pressed in a row are undone together.
type Run = typing | erasing

pub type Editor {
  pub readonly document: Document,
  pub readonly caret: Position = Position {},
  // The other end of the selection. It's at the caret if nothing is selected.
  anchor: Position = Position {},
  // This goes up whenever the document changes.
  pub readonly revision: Int = 0,
  clipboard: Clipboard? = none,
  history: History = History.new(),
  run: Run? = none,
  // This lasts from the first edit of a row until the caret leaves it or another row is edited.
  renaming: Renaming? = none,
}
  // Nothing, not even an undo, winds back the count that new identifiers come from.
  claim every method { @document.next_id >= old @document.next_id }
  // Whether there's anything to save, or to analyze again, is judged by the revision alone.
  claim every method {
    @revision > old @revision or (@revision == old @revision and @document == old @document)
  }

pub fn Editor.new(take script: Document) -> Editor {
  require script.lines.size > 0

  Editor { document: script }
}

pub fn Editor.text(self, row: Size) -> Str { @document.lines[row].text }

pub fn Editor.last_row(self) -> Size { @document.lines.size - 1 }

pub fn Editor.end_of(self, row: Size) -> Position { Position { row, offset: @text(row).size } }

pub fn Editor.has_selection(self) -> Bool { @anchor != @caret }

pub fn Editor.selection(self) -> Range {
  if @anchor < @caret {
    Range { from: @anchor, to: @caret }
  } else {
    Range { from: @caret, to: @anchor }
  }
}

fn Editor.put_caret(edit self, position: Position, is_selecting: Bool = false) {
  require @text(position.row).is_boundary(position.offset)

  @caret = position
  @run = none
  if not is_selecting { @anchor = position }
}

pub fn Editor.move_to(edit self, position: Position, is_selecting: Bool = false) {
  if @renaming is not none and not @has_waiting_jumps() {
    @history.end_step()
    if position.row != @caret.row { @renaming = none }
  }

  @put_caret(position, is_selecting)
}

// A rename whose new name isn't usable yet waits for the writer to mend it.
fn Editor.has_waiting_jumps(self) -> Bool {
  @renaming is some(pending) and pending.is_waiting(@text(pending.heading))
}

pub fn Editor.select(edit self, from: Position, to: Position) {
  require @text(from.row).is_boundary(from.offset)

  @anchor = from
  @move_to(to, is_selecting: true)
}

// Returns the position one character from the caret, or the caret's own at an end of the script.
pub fn Editor.beside_caret(self, direction: Direction) -> Position {
  Position { row, offset } = @caret
  text = @text(row)
  match direction {
    :back if offset > 0 => Position { row, offset: unicode.grapheme_start(text, offset - 1) }
    :back if row > 0 => @end_of(row - 1)
    :forward if offset < text.size => Position {
      row,
      offset: offset + unicode.first_graphemes(text[offset..], 1).size,
    }
    :forward if row < @last_row() => Position { row: row + 1 }
    else => @caret
  }
}

// Returns the far edge of the next word in this direction.
pub fn Editor.word_beside_caret(self, direction: Direction) -> Position {
  Position { row, offset } = @caret
  text = @text(row)
  match direction {
    :back if offset > 0 => {
      (before, _) = unicode.split_suffix_where(text[..offset].trim_end(), c => not c.is_space())
      Position { row, offset: before.size }
    }
    :forward if offset < text.size => {
      (_, after) = unicode.split_prefix_where(text[offset..].trim_start(), c => not c.is_space())
      Position { row, offset: text.size - after.size }
    }
    else => @beside_caret(direction)
  }
}

// Replaces the selection with text from the keyboard or another program. Tags are dropped, since
// text from a file is a copy.
pub fn Editor.insert(edit self, text: Str) {
  is_letter = text.char_count() == 1 and not text.is_blank()
  @begin_edit(if is_letter { :typing } else { none })

  pieces = text.replace("\r\n", "\n").replace("\r", "\n")
  @replace_selection(pieces.split('\n').map(piece => Line { text: script_file.untagged(piece) }))
  if text.char_count() == 1 { @run = :typing }
}

// Deletes the selection, or else one character.
pub fn Editor.delete(edit self, direction: Direction) {
  if not @has_selection() { @anchor = @beside_caret(direction) }
  if not @has_selection() { return }

  @begin_edit(:erasing)
  @replace_selection([Line { text: "" }])
  @run = :erasing

  // Erasing one of two headings that were run together leaves the other as it was.
  if @renaming is some(pending)
      and heading_name(@text(pending.heading)) is some(name)
      and pending.joined_names.has(name) {
    @renaming = none
  }
}

// Copies the selection, or else the caret's line.
pub fn Editor.copy_selection(edit self) { @clipboard = @copied() }

fn Editor.copied(self) -> Clipboard {
  if @has_selection() {
    Clipboard.of_range(@document.lines, @selection())
  } else {
    Clipboard.of_line(@document.lines[@caret.row])
  }
}

// Cuts the selection, or else the caret's line.
pub fn Editor.cut(edit self) {
  var taken = @copied()
  if @has_selection() {
    @cut_selection(edit taken)
  } else if @caret.row < @last_row() {
    @select(Position { row: @caret.row }, Position { row: @caret.row + 1 })
    @cut_selection(edit taken)
  } else {
    @clear_last_row()
  }

  @clipboard = taken
}

fn Editor.cut_selection(edit self, edit taken: Clipboard) {
  Range { from, to } = @selection()
  rows = copy @document.lines[from.row..to.row + 1]
  @insert("")

  // The identifier leaves with the words, so that what's typed in their place is a new line.
  if taken.has_identifier_of(@document.lines[from.row]) {
    @rewrite_row(Line { text: @text(from.row) }, @renaming_of(from.row))
  }

  taken.note_cut(from, rows, left: @document.lines[from.row])
}

// The last row has no line break to cut, so it's left blank. That isn't retyping it, and ends any
// change to a heading just as taking out a row does.
fn Editor.clear_last_row(edit self) {
  row = @last_row()
  id = if @text(row).is_blank() { @document.lines[row].id } else { none }
  @put_caret(@end_of(row))
  @begin_edit()
  @splice(row, row + 1, [Line { text: "", id }])
  @put_caret(Position { row })
}

// A pasted line keeps its identifier if its original is gone, and otherwise it's a copy.
pub fn Editor.paste(edit self) {
  taken = @clipboard else return
  if taken.is_whole_line and not @has_selection() { @move_to(Position { row: @caret.row }) }
  @begin_edit()
  if taken.rows_to_put_back(@document.lines, @selection()) is some(rows) {
    @replace_range(@selection(), rows)
  } else {
    @replace_selection(taken.clip)
  }
}

// Returns the first row that the selection touches, and the one after the last.
fn Editor.selected_rows(self) -> (Size, Size) {
  Range { from, to } = @selection()
  (from.row, if to.offset == 0 and to.row > from.row { to.row } else { to.row + 1 })
}

// Each line that had an identifier still has it, with the same words.
pub spec fn keeps_identifiers(before: [Line], now: [Line]) -> Bool {
  every line in before {
    line.id is none or any kept in now { kept.id == line.id and kept.text == line.text }
  }
}

// Swaps the selected lines with the one above or below them.
pub fn Editor.move_lines(edit self, direction: Direction) {
  claim @document.lines.size == old @document.lines.size
  claim keeps_identifiers(old @document.lines, @document.lines)

  @begin_edit()
  (start, end) = @selected_rows()
  match direction {
    :back if start > 0 => {
      @splice(start - 1, end, @document.lines[start..end] + [@document.lines[start - 1]])
      @shift_selection(-1)
    }
    :forward if end <= @last_row() => {
      @splice(start, end + 1, [@document.lines[end]] + @document.lines[start..end])
      @shift_selection(1)
    }
    else => {}
  }
}

// Adds a copy of the selected lines below them, and moves to the copy.
pub fn Editor.duplicate_lines(edit self) {
  claim if (old self).selected_rows() is (top, below) {
    before = (old @document).lines
    count = below - top
    @document.lines[..below] == before[..below]
      and @document.lines[below + count..] == before[below..]
      and every row in top..below {
        made = @document.lines[row + count]
        made.text == before[row].text and is_new(made, old @document.next_id)
      }
  }

  @begin_edit()
  (start, end) = @selected_rows()
  @splice(end, end, copy @document.lines[start..end])
  @shift_selection(end - start)
}

fn Editor.shift_selection(edit self, rows: Int) {
  @select(@shifted(@anchor, rows), @shifted(@caret, rows))
}

// A selection that ends with a line break loses it at the bottom of the script.
fn Editor.shifted(self, position: Position, rows: Int) -> Position {
  row = position.row + rows
  if row > @last_row() { @end_of(@last_row()) } else { Position { ..position, row } }
}

// The heading has the new name. So has every jump that led to it, with its old identifier, and
// every other line is as it was.
pub spec fn is_renamed(
  before: [Line],
  now: [Line],
  heading: Size,
  old_name: Str,
  name: Str,
) -> Bool {
  now.size == before.size and every row, line in before {
    if row == heading {
      heading_name(now[row].text) is some(new_name) and new_name == name
    } else if target_of(line.text) is some(target) and target == old_name {
      is_renamed_jump(line.text, now[row].text, name)
        and (line.id is none or now[row].id == line.id)
    } else {
      now[row] == line
    }
  }
}

// This is a change of its own, apart from any typing in the heading before or after it. It fails
// with a Mistake, and changes nothing, if the passage can't have that name. Returns whether any
// jumps followed.
pub fn Editor.rename_passage(edit self, heading: Size, name: Str) -> ignorable Bool {
  claim if fails { identical(self, old self) }
  claim if heading < old @document.lines.size
      and not ((old @renaming) is some(pending)
        and pending.heading == heading
        and pending.is_waiting((old self).text(heading)))
      and heading_name((old self).text(heading)) is some(old_name)
      and not is_taken((old @document).texts(), heading, old_name) {
    succeeds == can_be_named((old @document).texts(), heading, name.trim())
      and (fails
        or is_renamed(old @document.lines, @document.lines, heading, old_name, name.trim()))
  }

  text = renaming.renamed_heading(@document.texts(), heading, name)
  if not @has_waiting_jumps() { @renaming = none }
  @begin_edit()
  change = @renaming_of(heading)
  @rewrite_row(Line { text }, change)
  @renaming = none

  // The caret's own row may have changed under it.
  @move_to(@end_of(@caret.row))
  not change.jumps.is_empty()
}

// This reaches every place that a line can come back from.
pub fn Editor.renumber(edit self, plan: Renumbering) {
  @document.renumber(plan)
  @history.renumber(plan)
  if edit @clipboard is some(taken) { taken.renumber(plan) }
  @revision += 1
}

pub fn Editor.undo(edit self) {
  if @history.undo(edit @document, @place()) is some(place) { @resume_at(place) }
}

pub fn Editor.redo(edit self) {
  if @history.redo(edit @document, @place()) is some(place) { @resume_at(place) }
}

fn Editor.place(self) -> Place { Place { caret: @caret, renaming: @renaming } }

fn Editor.resume_at(edit self, place: Place) {
  @renaming = place.renaming
  @revision += 1
  @put_caret(place.caret)
}

// Erasing a passage's name and typing another are undone together.
fn Editor.begin_edit(edit self, run: Run? = none) {
  is_renaming =
    @renaming is some(pending) and pending.heading == @caret.row and pending.jumps.size > 0
  if run is none or (run != @run and not is_renaming) { @history.end_step() }
}

fn Editor.replace_selection(edit self, clip: [Line]) {
  claim if clip.size == 1 and (old @anchor).row == (old @caret).row {
    heading = (old @caret).row
    change = (old self).renaming_of(heading)
    @document.lines.size == old @document.lines.size
      and (@renaming is some(kept) and is_same_change(kept, change))
      and every each, now in @document.lines {
        each == heading
          or is_updated(change, @text(heading), each, (old @document).lines[each], now)
      }
  }

  // Typing over any part of a line, or all of it, is rewording.
  claim if clip is [typed]
      and typed.text != ""
      and typed.id is none
      and (old @anchor).row == (old @caret).row {
    id = (old @document).lines[(old @caret).row].id
    id is none or @document.lines[(old @caret).row].id == id
  }

  range = @selection()
  @replace_range(range, clips.paste_over(@document.lines, range, clip))
}

// Puts these lines in place of the range's rows, and the caret before the text that followed it.
fn Editor.replace_range(edit self, range: Range, lines: [Line]) {
  tail_size = @text(range.to.row).size - range.to.offset
  row = range.from.row + lines.size - 1
  caret = Position { row, offset: lines[lines.size - 1].text.size - tail_size }

  if range.from.row == range.to.row and lines is [line] {
    @rewrite_row(line, @renaming_of(row))
  } else {
    @replace_rows(range, lines)
  }

  @put_caret(caret)
}

// Makes an edit that adds or removes a line break. That can retype a heading or write one too.
fn Editor.replace_rows(edit self, range: Range, lines: [Line]) {
  (start, end) = (range.from.row, range.to.row + 1)
  var old_names = @document.lines[start..end].filter_map(line => heading_name(line.text))
  if @renaming is some(pending) and start <= pending.heading < end {
    old_names += pending.joined_names
  }

  bottom = lines.size - 1

  headings = @surviving_headings(range, bottom)
  if headings is [(pending, edge)] {
    frees_jump = lines.any(line => pending.joined_jumps.has(line.text.trim()))
    intact = lines.find_where(line => {
      not frees_jump
        and (line.text == @text(pending.heading) or heading_name(line.text) == pending.latest_name)
    })

    if intact is some(at) {
      // Only the lines around the heading are edited, which ends its change.
      @update_jumps(pending, lines[at].text)
      @splice(start, end, lines)
    } else {
      @retype_across_rows(pending, start, end, lines, edge)
    }

    if (intact else edge) == bottom { return }
  } else {
    @splice(start, end, lines)
  }

  // The caret ends up on the bottom line, so the writer may go on with a new heading there.
  if heading_name(lines[bottom].text) is some(name) {
    if not old_names.has(name) { @renaming = Renaming.without_jumps(start + bottom, name) }
  } else if headings.size == 2 and bottom == 0 {
    @renaming = Renaming.of_joined(start, headings.filter_map(((each, _)) => each.latest_name))
  }
}

// Replaces the rows from `start` up to `end`, and goes on with the heading's change in
// `lines[edge]`.
fn Editor.retype_across_rows(
  edit self,
  pending: Renaming,
  start: Size,
  end: Size,
  lines: [Line],
  edge: Size,
) {
  var change = copy pending
  for (row, at) in [(start, 0), (end - 1, lines.size - 1)] {
    if lines[at].text.contains(@text(row).trim()) { change.note_joined(row, @text(row)) }
  }

  @splice(start, end, lines, pending)
  var moved = change.after_splice(start, end, lines.size, @document.texts(), start + edge)
  for at, line in lines { moved.note_split_off(start + at, line.text) }
  @update_jumps(moved, lines[edge].text)
}

// Returns the change of each heading that replacing the range leaves some of, and whether that's
// left in the top line or the bottom one.
fn Editor.surviving_headings(self, range: Range, bottom: Size) -> List<(Renaming, Size)> {
  Range { from, to } = range
  (head, tail) = (@text(from.row)[..from.offset], @text(to.row)[to.offset..])
  var edges = List<(Size, Size)>()
  if not head.is_blank() { edges.push((from.row, 0)) }
  if not tail.is_blank() { edges.push((to.row, bottom)) }

  // In a row that's split, the heading goes with its sign.
  if tail.contains("==") and not head.contains("==") { edges.reverse() }
  edges.dedup_by(((row, _)) => row)

  edges
    .map(((row, edge)) => (@renaming_of(row), edge))
    .filter(((pending, _)) => pending.latest_name is not none)
}

fn Editor.renaming_of(self, row: Size) -> Renaming {
  claim result.heading == row
  claim if @renaming is some(pending) and pending.heading == row {
    identical(result, pending)
  } else {
    begins_in(result, @document.texts())
  }

  if @renaming is some(pending) and pending.heading == row { return pending }
  Renaming.new(@document.texts(), row)
}

// One of the change's jumps has followed it and kept its identifier. Any other row is as it was.
spec fn is_updated(
  change: Renaming,
  heading_text: Str,
  row: Size,
  before: Line,
  now: Line,
) -> Bool {
  if change.jumps.has(row) {
    has_followed(change, heading_text, before.text, now.text)
      and (before.id is none or now.id == before.id)
  } else {
    now == before
  }
}

spec fn is_same_change(one: Renaming, other: Renaming) -> Bool {
  one.heading == other.heading and one.jumps == other.jumps and one.old_name == other.old_name
}

// If the row is a heading, the jumps to its passage follow.
fn Editor.rewrite_row(edit self, line: Line, pending: Renaming) {
  claim @document.lines.size == old @document.lines.size and @text(pending.heading) == line.text
  claim if line.id is not none and line.id == (old @document).lines[pending.heading].id {
    @document.lines[pending.heading].id == line.id
  }

  claim every row, now in @document.lines {
    row == pending.heading or is_updated(pending, line.text, row, (old @document).lines[row], now)
  }

  claim @renaming is some(kept) and is_same_change(kept, pending)

  @splice(pending.heading, pending.heading + 1, [line], pending)
  @update_jumps(pending, line.text)
}

// Points the jumps at the heading, and leaves its change under way.
fn Editor.update_jumps(edit self, take pending: Renaming, heading_text: Str) {
  claim @document.lines.size == old @document.lines.size
  claim every row, now in @document.lines {
    is_updated(old pending, heading_text, row, (old @document).lines[row], now)
  }

  claim @renaming is some(kept) and is_same_change(kept, old pending)

  for done, jump in pending.jumps {
    invariant every row, now in @document.lines {
      before = (old @document).lines[row]
      if any at in 0..done { pending.jumps[at] == row } {
        is_updated(pending, heading_text, row, before, now)
      } else {
        now == before
      }
    }

    line = Line { ..@document.lines[jump], text: pending.follow(@text(jump), heading_text) }
    if line != @document.lines[jump] { @splice(jump, jump + 1, [line]) }
  }

  pending.note_name(heading_text)
  @renaming = pending
}

// This ends any rename. Undoing it goes back to the one that it's `part_of`.
fn Editor.splice(edit self, start: Size, end: Size, lines: [Line], part_of: Renaming? = none) {
  claim if lines is [line] and end == start + 1 {
    before = (old @document).lines
    @document.lines.size == before.size and every row, now in @document.lines {
      if row == start {
        now.text == line.text
          and (line.id is none or line.id != before[row].id or now.id == line.id)
      } else {
        now == before[row]
      }
    }
  }

  @history.splice(edit @document, start, end, lines, Place { caret: @caret, renaming: part_of })
  @renaming = none
  @revision += 1
}
