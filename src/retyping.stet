// Takes a heading's change from its first key to its end, and keeps its jumps up to date meanwhile.
// It begins with an edit of the heading's row, and ends when the caret leaves that row or another
// is edited. README.md has the rules, under "When jumps follow a heading".
part of editor

// Returns the change that an edit of this row would be part of. A heading's goes on even while its
// row is malformed, and any other row that isn't a heading has none.
fn Editor.renaming_of(self, row: Size) -> Renaming? {
  claim if @renaming is some(renaming) and renaming.heading == row {
    result is some(found) and identical(found, renaming)
  } else if result is some(begun) {
    begun.heading == row and begins_in(begun, @document.texts())
  } else {
    heading_name(@text(row)) is none
  }

  if @renaming is some(renaming) and renaming.heading == row { return renaming }
  if heading_name(@text(row)) is none { none } else { Renaming.new(@document.texts(), row) }
}

// If the row has just become a heading, no jumps follow as the writer goes on with its name.
fn Editor.note_written(edit self, row: Size) {
  @renaming = heading_name(@text(row)).map(name => Renaming.without_jumps(row, name))
}

// While the new name isn't usable, the jumps wait for the writer to mend it.
fn Editor.has_waiting_jumps(self) -> Bool {
  @renaming is some(renaming) and renaming.is_waiting(@text(renaming.heading))
}

// Erasing a passage's name and typing another are undone together.
fn Editor.is_retyping_name(self) -> Bool {
  @renaming is some(renaming) and renaming.heading == @caret.row and renaming.jumps.size > 0
}

// Any move ends a step of the history, and one to another row ends the change too. While jumps are
// waiting, both go on.
fn Editor.note_move_to(edit self, row: Size) {
  if @has_waiting_jumps() { return }
  @history.end_step()
  if row != @caret.row { @renaming = none }
}

// Erasing one of two headings that were run together leaves the other as it was.
fn Editor.note_erasure(edit self) {
  if @renaming is some(renaming)
      and heading_name(@text(renaming.heading)) is some(name)
      and renaming.joined_names.has(name) {
    @renaming = none
  }
}

// One of the change's jumps has followed it and kept its identifier. Any other row is as it was.
spec fn is_updated(
  renaming: Renaming,
  heading_text: Str,
  row: Size,
  before: Line,
  now: Line,
) -> Bool {
  if renaming.jumps.has(row) {
    has_followed(renaming, heading_text, before.text, now.text)
      and (before.id is none or now.id == before.id)
  } else {
    now == before
  }
}

spec fn is_same_change(one: Renaming, other: Renaming) -> Bool {
  one.heading == other.heading and one.jumps == other.jumps and one.old_name == other.old_name
}

// Only this row has been rewritten, along with the jumps of its change, if it had one. That's still
// under way. If it had none, and is now a heading, that has begun a change with no jumps.
spec fn is_rewritten(before: Editor, now: Editor, row: Size, renaming: Renaming?) -> Bool {
  (old_lines, lines) = (before.document.lines, now.document.lines)
  lines.size == old_lines.size
    and row < lines.size
    and if renaming is some(had) {
      (now.renaming is some(kept) and is_same_change(kept, had)) and every other, line in lines {
        other == row or is_updated(had, lines[row].text, other, old_lines[other], line)
      }
    } else {
      (every other, line in lines { other == row or line == old_lines[other] })
        and if now.renaming is some(begun) {
          begun.heading == row and begun.jumps.is_empty()
        } else {
          heading_name(lines[row].text) is none
        }
    }
}

// If the row is a heading, the jumps to its passage follow.
fn Editor.rewrite_row(edit self, row: Size, line: Line) {
  claim is_rewritten(old self, self, row, (old self).renaming_of(row)) and @text(row) == line.text
  claim if line.id is not none and line.id == (old @document).lines[row].id {
    @document.lines[row].id == line.id
  }

  if @renaming_of(row) is some(renaming) {
    @splice(row, row + 1, [line], renaming)
    @update_jumps(renaming, line.text)
  } else {
    @splice(row, row + 1, [line])
    @note_written(row)
  }
}

// Points the jumps at the heading, and leaves its change under way.
fn Editor.update_jumps(edit self, take renaming: Renaming, heading_text: Str) {
  claim @document.lines.size == old @document.lines.size
  claim every row, now in @document.lines {
    is_updated(old renaming, heading_text, row, (old @document).lines[row], now)
  }

  claim @renaming is some(kept) and is_same_change(kept, old renaming)

  for done, jump in renaming.jumps {
    invariant every row, now in @document.lines {
      before = (old @document).lines[row]
      if any at in 0..done { renaming.jumps[at] == row } {
        is_updated(renaming, heading_text, row, before, now)
      } else {
        now == before
      }
    }

    line = Line { ..@document.lines[jump], text: renaming.follow(@text(jump), heading_text) }
    if line != @document.lines[jump] { @splice(jump, jump + 1, [line]) }
  }

  renaming.note_name(heading_text)
  @renaming = renaming
}

// The heading has the new name. So has every jump that led to it, with its old identifier, and
// every other line is as it was.
pub spec fn is_renamed(
  before: [Line],
  now: [Line],
  heading: Size,
  old_name: Str,
  name: Str,
) -> Bool {
  now.size == before.size and every row, line in before {
    if row == heading {
      heading_name(now[row].text) is some(new_name) and new_name == name
    } else if target_of(line.text) is some(target) and target == old_name {
      is_renamed_jump(line.text, now[row].text, name)
        and (line.id is none or now[row].id == line.id)
    } else {
      now[row] == line
    }
  }
}

// This is a change of its own, apart from any typing in the heading before or after it. It fails
// with a Mistake, and changes nothing, if the passage can't have that name. Returns whether any
// jumps followed.
pub fn Editor.rename_passage(edit self, heading: Size, name: Str) -> ignorable Bool {
  claim if fails { identical(self, old self) }
  claim if heading < old @document.lines.size
      and not ((old @renaming) is some(renaming)
        and renaming.heading == heading
        and renaming.is_waiting((old self).text(heading)))
      and heading_name((old self).text(heading)) is some(old_name)
      and not is_taken((old @document).texts(), heading, old_name) {
    succeeds == can_be_named((old @document).texts(), heading, name.trim())
      and (fails
        or is_renamed(old @document.lines, @document.lines, heading, old_name, name.trim()))
  }

  text = renamed_heading(@document.texts(), heading, name)
  if not @has_waiting_jumps() { @renaming = none }
  @begin_edit()
  @rewrite_row(heading, Line { text })
  has_jumps = @renaming is some(renaming) and renaming.jumps.size > 0
  @renaming = none

  // The caret's own row may have changed under it.
  @move_to(@end_of(@caret.row))
  has_jumps
}

// What an edit that adds or removes a line break leaves of the headings in its rows. `at` is a
// position among the lines that it makes.
type Remains =
  // Only the lines around the heading are edited, which ends its change.
  | intact(Renaming, at: Size)
  | retyped(Renaming, at: Size)
  // Two headings are on one row, which is then no heading.
  | run_together(names: List<Text>)
  // None is left, or two are and each is still in a line of its own, or they make one name.
  | nothing_to_follow

// Makes an edit that adds or removes a line break. That can retype a heading or write one too.
fn Editor.replace_rows(edit self, range: Range, lines: [Line]) {
  (start, end) = (range.from.row, range.to.row + 1)
  added = lines.map(line => line.text[..])
  remains = @remains_after(range, added)

  // The caret ends up on the bottom line, so the writer may go on with a new heading there.
  bottom = lines.size - 1
  has_new_heading = not (remains is :intact(_, at) | :retyped(_, at) and at == bottom)
    and heading_name(added[bottom]) is some(name)
    and not @has_heading_in(start, end, name)

  match remains {
    :intact(renaming, at) => {
      @update_jumps(renaming, added[at])
      @splice(start, end, lines)
    }
    :retyped(renaming, at) => {
      moved = renaming.after_replacing(@document.texts(), start, end, added, at)
      @splice(start, end, lines, renaming)
      @update_jumps(moved, added[at])
    }
    :run_together(names) => {
      @splice(start, end, lines)
      @renaming = Renaming.of_joined(start, names)
    }
    :nothing_to_follow => @splice(start, end, lines)
  }

  if has_new_heading { @note_written(start + bottom) }
}

fn Editor.remains_after(self, range: Range, added: [Str]) -> Remains {
  match @surviving_headings(range, added.size - 1) {
    [(renaming, edge)] => match renaming.find_intact(@text(renaming.heading), added) {
      some(at) => :intact(renaming, at)
      none => :retyped(renaming, edge)
    }
    [(upper, _), (lower, _)] if added is [text] and heading_name(text) is none =>
      :run_together([upper, lower].filter_map(renaming => renaming.latest_name))
    else => :nothing_to_follow
  }
}

// Returns the change of each heading that replacing the range leaves some of, and whether that's
// left in the top line or the bottom one.
fn Editor.surviving_headings(self, range: Range, bottom: Size) -> List<(Renaming, Size)> {
  Range { from, to } = range
  (head, tail) = (@text(from.row)[..from.offset], @text(to.row)[to.offset..])
  var edges = List<(Size, Size)>()
  if not head.is_blank() { edges.push((from.row, 0)) }
  if not tail.is_blank() { edges.push((to.row, bottom)) }

  // In a row that's split, the heading goes with its sign.
  if tail.contains("==") and not head.contains("==") { edges.reverse() }
  edges.dedup_by(((row, _)) => row)

  edges
    .filter_map(((row, edge)) => (try @renaming_of(row), edge))
    .filter(((renaming, _)) => renaming.latest_name is not none)
}

// One that's run together with another counts too.
fn Editor.has_heading_in(self, start: Size, end: Size, name: Str) -> Bool {
  @document.lines[start..end].any(line => heading_name(line.text) == name)
    or (@renaming is some(renaming)
      and start <= renaming.heading < end
      and renaming.joined_names.has(name))
}
