// The state of the program, and what the writer can do to it. It knows nothing of files or keys.
import ./analysis { Analysis }
import ./chart { Chart }
import ./clips { Position }
import ./completion { Completion }
import ./document { Document }
import ./editor { Editor }
import ./outline { Outline }
import ./play { Playthrough }
import ./renaming { written_name }
import ./script_file { IdLimit, max_next_id }
import ./viewport { Viewport }

pub data Suggestions { completion: Completion, selected: Size = 0 }

// `selected` is a position among the playthrough's offers.
pub data Game { playthrough: Playthrough, selected: Size = 0 }

// When play begins at an entry, that's selected, since it may be far down a long list.
pub fn Game.reset_selection(edit self, outline: Outline, chart: Chart) {
  row = @playthrough.row
  @selected = if @playthrough.transcript.is_empty()
      and outline.lines[row].statement is :entry(_)
      and @playthrough.offers(chart).find(row) is some(position) {
    position
  } else {
    0
  }
}

pub data RenameForm { heading: Size, name: Text, problem: Text = "" }

pub type Mode = editing | renaming(RenameForm) | playing(Game) | help

pub data App {
  mode: Mode = :editing,
  editor: Editor,
  // It's frozen because the event loop copies the App at every key.
  analysis: Frozen<Analysis>,
  viewport: Viewport = Viewport.new(),
  suggestions: Suggestions? = none,
  // This is shown until the next key.
  notice: Text = "",
}

pub fn App.new(take script: Document) -> App {
  App { analysis: Frozen.of(Analysis.new(script.texts())), editor: Editor.new(script) }
}

// Every change to the script has to go through here, so that the analysis keeps up with it, and
// so that it can always be saved.
pub fn App.change<E>(edit self, action: fn(edit Editor) fails E) {
  revision = @editor.revision

  // A copy is slow, and no one change can use up half of all the identifiers.
  backup: Editor? = if @editor.document.next_id > max_next_id / 2 { copy @editor } else { none }
  action(edit @editor)
  if @editor.document.next_id > max_next_id and backup is some(before) {
    @editor = before
    @notice = "Not changed: {IdLimit.used_up}"
  } else if @editor.revision != revision {
    @analysis = Frozen.of(@analysis.updated(@editor.document.texts()))
  }
}

pub fn App.suggest(edit self) {
  Position { row, offset } = @editor.caret
  found = completion.at(@analysis.outline, @editor.text(row), offset)
  @suggestions = found.map(offered => Suggestions { completion: offered })
}

pub fn App.select_suggestion(edit self, distance: Int) {
  edit open = @suggestions else return
  open.selected = (open.selected + distance).floor_mod(open.completion.candidates.size)
}

pub fn App.accept_suggestion(edit self) {
  open = @suggestions.take() else return
  word = open.completion.candidates[open.selected]
  row = @editor.caret.row
  @editor.select(
    Position { row, offset: open.completion.start },
    Position { row, offset: open.completion.end },
  )
  @change((edit editor) => editor.insert(word))

  // A keyword ends with a space, and has a name to follow.
  if word.ends_with(" ") { @suggest() }
}

pub fn App.play_from_caret(edit self) {
  paths =
    @analysis.paths else return @notice.add("There are too many facts to find a route to play.")

  // From above the first passage, play begins at the start.
  var row = @editor.caret.row
  if paths.chart.points[row] is none {
    row = @analysis.outline.passages.values().first()
      else return @notice.add("There's no passage to play yet.")
  }

  if Playthrough.from_row(paths, row) is some(playthrough) {
    var game = Game { playthrough }
    game.reset_selection(@analysis.outline, paths.chart)
    @mode = :playing(game)
  } else {
    @notice = "No playthrough reaches this line, so there's nothing to play from."
  }
}

pub fn App.edit_where_play_stopped(edit self) {
  if @mode is :playing(game) { @editor.move_to(@editor.end_of(game.playthrough.last_row())) }
  @mode = :editing
}

pub fn App.begin_rename(edit self) {
  above = @editor.document.lines[..@editor.caret.row + 1]
  if above.find_last_where(line => written_name(line.text) is not none) is some(heading)
      and written_name(above[heading].text) is some(name) {
    @mode = :renaming(RenameForm { heading, name })
  } else {
    @notice = "Move into the passage that you want to rename."
  }
}

pub fn App.finish_rename(edit self) {
  :renaming(form) = copy @mode else return
  old_name = renaming.heading_name(@editor.text(form.heading))
  var has_jumps = false
  @change((edit editor) => has_jumps = editor.rename_passage(form.heading, form.name)) catch e {
    @mode = :renaming(RenameForm { ..form, problem: e.message() })
    return
  }

  @mode = :editing
  @notice = if has_jumps {
    "Renamed the passage, and every jump to it."
  } else if old_name is some(name)
      and name != form.name.trim()
      and @analysis.outline.passages.has(name) {
    "Renamed. No jumps followed, since another passage is called {name}."
  } else {
    "Renamed. No jumps were changed."
  }
}

pub fn App.follow_jump(edit self) {
  outline = @analysis.outline
  if outline.lines[@editor.caret.row].statement.target() is some(name)
      and outline.passages.get(name) is some(row) {
    @editor.move_to(Position { row })
  } else {
    @notice = "This line doesn't lead to a passage."
  }
}

// After the last mark, this goes round to the first.
pub fn App.go_to_next_mark(edit self) {
  findings = @analysis.findings
  for distance in 1..=findings.size {
    row = (@editor.caret.row + distance) % findings.size
    if not findings[row].is_empty() { return @editor.move_to(Position { row }) }
  }

  @notice = "Nothing is marked."
}
