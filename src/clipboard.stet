// What was last copied or cut.
import ./clips { Position, Range }
import ./document { Line }
import ./renumbering { Renumbering }

pub type Clipboard {
  pub readonly clip: List<Line>,
  // A line that was taken without a selection is pasted above the caret's row, and not at the
  // caret.
  pub readonly is_whole_line: Bool = false,
  cut: Frozen<Cut>? = none,
}

// Where a cut began, the rows that it touched, and the one row that it left in their place. The
// clip alone can't say which identifiers those rows had.
data Cut { from: Position, rows: List<Line>, left: Line }

pub fn Clipboard.of_range(lines: [Line], range: Range) -> Clipboard {
  Clipboard { clip: clips.copy_range(lines, range) }
}

pub fn Clipboard.of_line(line: Line) -> Clipboard {
  Clipboard { clip: [line, Line { text: "" }], is_whole_line: true }
}

pub fn Clipboard.has_identifier_of(self, line: Line) -> Bool {
  line.id is not none and @clip.any(each => each.id == line.id)
}

pub fn Clipboard.note_cut(edit self, from: Position, take rows: List<Line>, left: Line) {
  @cut = Frozen.of(Cut { from, rows, left })
}

// Returns the cut's own rows, if pasting over this range puts it straight back. For that, the range
// is just the place of the cut, its row is as the cut left it, and none of the lines has come back
// anywhere else.
pub fn Clipboard.rows_to_put_back(self, lines: [Line], range: Range) -> [Line]? {
  from self

  cut = try @cut
  if range != Range { from: cut.from, to: cut.from } or lines[cut.from.row] != cut.left {
    return none
  }

  ids = Set.of(cut.rows.filter_map(line => line.id))
  has_come_back = lines.any(line => line.id != cut.left.id and line.id is some(id) and ids.has(id))
  if has_come_back { none } else { cut.rows }
}

// Lines that are pasted will ask for their new identifiers.
pub fn Clipboard.renumber(edit self, plan: Renumbering) {
  @clip = plan.applied_to(@clip)
  @cut = @cut.map(cut => Frozen.of(Cut {
    from: cut.from,
    rows: plan.applied_to(cut.rows),
    left: plan.applied_to([cut.left])[0],
  }))
}
