// Undo and redo. Lines that come back ask for the identifiers that they had.
import ./clips { Position }
import ./document { Document, Line }
import ./renaming { Renaming }
import ./renumbering { Renumbering }

// `added` lines, from row `start` on, took the place of `removed`.
data Splice { start: Size, added: Size, removed: List<Line> }

// Where the writer was, and the heading's change that was under way there.
pub data Place { caret: Position, renaming: Renaming? }

// What one undo takes back, and where the writer was before it.
data Step { splices: List<Splice>, place: Place }

// Finished steps are frozen because the screen's event loop copies its state at every key.
pub type History {
  done: List<Frozen<Step>> = [],
  undone: List<Frozen<Step>> = [],
  // The step that's still being added to.
  open: Step? = none,
}

pub fn History.new() -> History { History {} }

// The next edit will be undone separately from those before it.
pub fn History.end_step(edit self) {
  if @open.take() is some(step) { @done.push(Frozen.of(step)) }
}

// Splices the document, and records that.
pub fn History.splice(
  edit self,
  edit script: Document,
  start: Size,
  end: Size,
  lines: [Line],
  place: Place,
) {
  var step = @open.take() else Step { splices: [], place }
  step.splices.push(apply(edit script, start, end, lines))
  @open = step
  @undone.clear()
}

// Returns where the writer goes on from, or none if there's nothing to undo.
pub fn History.undo(edit self, edit script: Document, place: Place) -> Place? {
  @end_step()
  revert(edit @done, edit @undone, edit script, place)
}

pub fn History.redo(edit self, edit script: Document, place: Place) -> Place? {
  @end_step()
  revert(edit @undone, edit @done, edit script, place)
}

// Lines that come back will ask for their new identifiers.
pub fn History.renumber(edit self, plan: Renumbering) {
  for edit frozen in @done { frozen.edit_value(step => step.renumber(plan)) }
  for edit frozen in @undone { frozen.edit_value(step => step.renumber(plan)) }
  if edit @open is some(step) { step.renumber(plan) }
}

fn Step.renumber(edit self, plan: Renumbering) {
  for edit splice in @splices { splice.removed = plan.applied_to(splice.removed) }
}

fn apply(edit script: Document, start: Size, end: Size, lines: [Line]) -> Splice {
  made = Splice { start, added: lines.size, removed: script.lines[start..end] }
  script.splice(start, end, lines)
  made
}

// Takes back the last step of `from`, and adds its opposite to `to`.
fn revert(
  edit from: List<Frozen<Step>>,
  edit to: List<Frozen<Step>>,
  edit script: Document,
  place: Place,
) -> Place? {
  step = try from.pop()
  var splices = List<Splice>()
  for splice in reverse step.splices {
    splices.push(apply(edit script, splice.start, splice.start + splice.added, splice.removed))
  }

  to.push(Frozen.of(Step { splices, place }))
  step.place
}
