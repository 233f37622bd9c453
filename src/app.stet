// The state of the program, and what the writer can do to it. It knows nothing of files or keys.
import ./analysis { Analysis }
import ./document { Document }
import ./editor { Editor }
import ./viewport { Viewport }

pub data App {
  editor: Editor,
  // It's frozen because the event loop copies the App at every key.
  analysis: Frozen<Analysis>,
  viewport: Viewport = Viewport.new(),
  // This is shown until the next key.
  notice: Text = "",
}

pub fn App.new(take script: Document) -> App {
  App { analysis: Frozen.of(Analysis.new(script.texts())), editor: Editor.new(script) }
}

// Every change to the script has to go through here, so that the analysis keeps up with it.
pub fn App.change<E>(edit self, action: fn(edit Editor) fails E) {
  revision = @editor.revision
  action(edit @editor)
  if @editor.revision != revision {
    @analysis = Frozen.of(@analysis.updated(@editor.document.texts()))
  }
}
