// Undo and redo. Lines that come back ask for the identifiers that they had.
import ./clips { Position }
import ./document { Document, Line }
import ./renaming { Renaming }
import ./renumbering { Renumbering }

// `added` lines, from row `start` on, took the place of `removed`.
data Change { start: Size, added: Size, removed: List<Line> }

// Where the writer was, and the rename that was under way there.
pub data Place { caret: Position, renaming: Renaming? }

// What one undo takes back, and where the writer was before it.
data Step { changes: List<Change>, place: Place }

// Finished steps are frozen because the screen's event loop copies its state at every key.
pub type History {
  done: List<Frozen<Step>> = [],
  undone: List<Frozen<Step>> = [],
  // The step that's still being added to.
  open: Step? = none,
}

pub fn History.new() -> History { History {} }

// The next change will be undone separately from those before it.
pub fn History.end_step(edit self) {
  if @open.take() is some(step) { @done.push(Frozen.of(step)) }
}

// Splices the document, and records that.
pub fn History.splice(
  edit self,
  edit script: Document,
  start: Size,
  end: Size,
  lines: [Line],
  place: Place,
) {
  var step = @open.take() else Step { changes: [], place }
  step.changes.push(apply(edit script, start, end, lines))
  @open = step
  @undone.clear()
}

// Returns where the writer goes on from, or none if there's nothing to undo.
pub fn History.undo(edit self, edit script: Document, place: Place) -> Place? {
  @end_step()
  revert(edit @done, edit @undone, edit script, place)
}

pub fn History.redo(edit self, edit script: Document, place: Place) -> Place? {
  @end_step()
  revert(edit @undone, edit @done, edit script, place)
}

// Lines that come back will ask for their new identifiers.
pub fn History.renumber(edit self, plan: Renumbering) {
  for edit frozen in @done { frozen.edit_value(step => step.renumber(plan)) }
  for edit frozen in @undone { frozen.edit_value(step => step.renumber(plan)) }
  if edit @open is some(step) { step.renumber(plan) }
}

fn Step.renumber(edit self, plan: Renumbering) {
  for edit change in @changes { change.removed = plan.applied_to(change.removed) }
}

fn apply(edit script: Document, start: Size, end: Size, lines: [Line]) -> Change {
  change = Change { start, added: lines.size, removed: script.lines[start..end] }
  script.splice(start, end, lines)
  change
}

// Takes back the last step of `from`, and adds its opposite to `to`.
fn revert(
  edit from: List<Frozen<Step>>,
  edit to: List<Frozen<Step>>,
  edit script: Document,
  place: Place,
) -> Place? {
  step = try from.pop()
  var changes = List<Change>()
  for change in reverse step.changes {
    changes.push(apply(edit script, change.start, change.start + change.added, change.removed))
  }

  to.push(Frozen.of(Step { changes, place }))
  step.place
}
