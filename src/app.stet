// The state of the program, and what the writer can do to it. It knows nothing of files or keys.
import ./analysis { Analysis }
import ./clips { Position }
import ./completion { Completion }
import ./document { Document }
import ./editor { Editor }
import ./viewport { Viewport }

pub data Suggestions { completion: Completion, selected: Size = 0 }

pub data App {
  editor: Editor,
  // It's frozen because the event loop copies the App at every key.
  analysis: Frozen<Analysis>,
  viewport: Viewport = Viewport.new(),
  suggestions: Suggestions? = none,
  // This is shown until the next key.
  notice: Text = "",
}

pub fn App.new(take script: Document) -> App {
  App { analysis: Frozen.of(Analysis.new(script.texts())), editor: Editor.new(script) }
}

// Every change to the script has to go through here, so that the analysis keeps up with it.
pub fn App.change<E>(edit self, action: fn(edit Editor) fails E) {
  revision = @editor.revision
  action(edit @editor)
  if @editor.revision != revision {
    @analysis = Frozen.of(@analysis.updated(@editor.document.texts()))
  }
}

pub fn App.suggest(edit self) {
  Position { row, offset } = @editor.caret
  found = completion.at(@analysis.outline, @editor.text(row), offset)
  @suggestions = found.map(offered => Suggestions { completion: offered })
}

pub fn App.select_suggestion(edit self, distance: Int) {
  edit open = @suggestions else return
  open.selected = (open.selected + distance).floor_mod(open.completion.candidates.size)
}

pub fn App.accept_suggestion(edit self) {
  open = @suggestions.take() else return
  word = open.completion.candidates[open.selected]
  row = @editor.caret.row
  @editor.select(
    Position { row, offset: open.completion.start },
    Position { row, offset: open.completion.end },
  )
  @change((edit editor) => editor.insert(word))

  // A keyword ends with a space, and has a name to follow.
  if word.ends_with(" ") { @suggest() }
}
