// Spells a heading with generated keys, and compares where the choices lead with a plain model.
import ./script_file

// The heading is on the last row. `d` is taken, and the other names have no passage unless it's
// that one.
const first_targets: List<Text> = ["a", "ab", "b", "d", "s", "s"]

fn script(targets: [Text], heading: Str) -> Text {
  var text = "== d\n"
  for index, target in targets { text.add("* Go -> {target} #id:L{index + 1}\n") }
  "{text}{heading}\n"
}

fn usable_name(heading: Str) -> Str? {
  name = (try heading.trim().strip_prefix("==")).trim()
  if name is "" | "d" or not name.bytes.all(byte => byte.is_letter()) { none } else { name }
}

data Model {
  // The heading, and where the choices led, before the present change began.
  heading: Text,
  targets: List<Text> = first_targets,
  is_first_change: Bool = true,
}

fn Model.targets_with(self, heading: Str) -> List<Text> {
  name = usable_name(heading) else return @targets
  @targets.map(target => if usable_name(@heading) == target { "{name}" } else { target })
}

fn Model.end_change(edit self, heading: Str) {
  self = Model { heading, targets: @targets_with(heading), is_first_change: false }
}

fn App.heading(self) -> Text { @editor.text(@editor.last_row()) }

fn App.press(edit self, key: Key, mods: Mods = :plain) { _ = handle(edit self, :key(key, mods)) }

fn App.press_ctrl(edit self, letter: Char) { @press(:char(letter), :ctrl) }

fn App.paste(edit self, text: Str) { _ = handle(edit self, :paste(text)) }

fn App.type_text(edit self, text: Str) {
  for c in text.chars { @press(:char(c)) }
}

table Piece | text: Str {
  a         | "a"
  b         | "b"
  taken     | "d"
  space     | " "
  sign      | "== "
}

table Motion | key: Key {
  left       | :left
  right      | :right
  home       | :home
  end        | :end
}

type Action =
  | write(Piece)
  | rewrite(Piece)
  | move(Motion, is_selecting: Bool)
  | backspace
  | delete
  | complete
  | cut
  | cut_and_paste
  | select_all_and_deselect
  | undo
  | redo
  | undo_and_redo(times: u8)
  | leave_and_return
  | edit_another_line
  | type_line_in_front
  | paste_with_line_break(Piece)
  | rename(Piece)

fn App.perform(edit self, action: Action, edit model: Model) {
  is_at_start = @editor.caret.offset == 0
  match action {
    :write(piece) => @type_text(piece.text)
    :rewrite(piece) => {
      @press(:home)
      @press(:end, :shift)
      @type_text("== {piece.text}")
    }
    // These would leave the row.
    :move(:left, _) | :backspace if is_at_start => {}
    :move(motion, is_selecting) => @press(motion.key, if is_selecting { :shift } else { :plain })
    :backspace => @press(:backspace)
    :delete => @press(:delete)
    :complete => @press(:tab)
    :cut => {
      // The jumps stay where they are when the whole line goes.
      if not @editor.has_selection() {
        model.end_change(@heading())
        model.heading = ""
      }

      @press_ctrl('x')
    }
    :cut_and_paste => if @editor.has_selection() {
      for letter in "xv".chars { @press_ctrl(letter) }
    }
    :select_all_and_deselect => {
      @press_ctrl('a')
      @press(:end)
    }
    // The model has no history, so it can't be left in an earlier change.
    :undo => if model.is_first_change { @press_ctrl('z') }
    :redo => if model.is_first_change { @press_ctrl('y') }
    :undo_and_redo(times) => {
      revision = @editor.revision
      for _ in 0..=times % 4 { @press_ctrl('z') }
      for _ in revision..@editor.revision { @press_ctrl('y') }
    }
    :leave_and_return => {
      @press(:home, :ctrl)
      @press(:end, :ctrl)
      if usable_name(@heading()) is not none { model.end_change(@heading()) }
    }
    :edit_another_line => {
      @press(:home)
      @press(:left)
      @type_text(" ")
      @press(:backspace)
      @press(:end, :ctrl)
      model.end_change(@heading())
    }
    // These two take out the line that they add.
    :type_line_in_front => {
      @press(:home)
      @type_text("//")
      for key in [Key.enter, :left] { @press(key) }
      @press_ctrl('x')
      model.end_change(@heading())
    }
    :paste_with_line_break(piece) => {
      @press(:end)
      @paste("{piece.text}\n")
      @press(:backspace)
      model.end_change(@heading())
    }
    // A row without the sign belongs to the passage above, which Ctrl-R would rename.
    :rename(piece) => if @heading().trim().starts_with("==") {
      before = @heading()
      @press_ctrl('r')
      if edit @mode is :renaming(form) { form.name = piece.text }
      @finish_rename()
      expect (@mode is :editing) == (piece is :a | :b)
      if @mode is not :editing {
        @mode = :editing
        return
      }

      expect usable_name(@heading()) == piece.text
      if usable_name(before) is not none { model.end_change(before) }
      model.end_change(@heading())
    }
  }
}

type Start = existing | blank_row | pasted(Piece)

type Actions = List<Action> where it.size <= 40

test "whichever keys spell a heading, just the jumps that led to it follow" (
  start: Start,
  actions: Actions,
) {
  var model = Model { heading: if start is :existing { "== s" } else { "" } }
  var app = App.new(script_file.read(script(model.targets, model.heading)))
  app.press(:end, :ctrl)
  if start is :pasted(piece) {
    app.press(:backspace)
    app.paste("\n== {piece.text}")
    model.is_first_change = false
  }

  for action in actions {
    app.perform(action, edit model)
    expected = script(model.targets_with(app.heading()), app.heading())
    expect app.editor.document.lines == script_file.read(expected).lines
  }
}
