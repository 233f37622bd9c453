// What each key does while the writer is editing.
import extra/tui { Event, Key, Mods }
import ./app { App }
import ./clips { Position }
import ./editor { Editor }

// Returns whether the event meant anything.
pub fn handle(edit app: App, event: Event) -> Bool {
  if app.suggestions is not none and handle_suggestions(edit app, event) { return true }
  app.suggestions = none

  if run_command(edit app, event) { return true }
  if event is :key(key, mods) and destination(edit app, key, mods) is some(position) {
    app.editor.move_to(position, is_selecting: mods.has_shift)
    return true
  }

  var is_handled = false
  app.change((edit editor) => is_handled = edit_text(edit editor, event))
  if event is :key(:char(_), :plain) { app.suggest() }
  is_handled
}

fn handle_suggestions(edit app: App, event: Event) -> Bool {
  match event {
    :key(:tab, :plain) => app.accept_suggestion()
    :key(:up, :plain) => app.select_suggestion(-1)
    :key(:down, :plain) => app.select_suggestion(1)
    else => return false
  }

  true
}

fn run_command(edit app: App, event: Event) -> Bool {
  match event {
    :key(:tab, :plain) => app.suggest()
    :key(:char('p'), :ctrl) => app.play_from_caret()
    :key(:char('r'), :ctrl) => app.begin_rename()
    :key(:char('g'), :ctrl) => app.follow_jump()
    :key(:char('n'), :ctrl) => app.go_to_next_mark()
    :key(:function(1), _) => app.mode = :help
    else => return false
  }

  true
}

// Returns where this key moves the caret, if that's what it does.
fn destination(edit app: App, key: Key, mods: Mods) -> Position? {
  if mods.has_alt { return none }

  caret = app.editor.caret
  match key {
    :left if mods.has_ctrl => app.editor.word_beside_caret(:back)
    :right if mods.has_ctrl => app.editor.word_beside_caret(:forward)
    :left if app.editor.has_selection() and not mods.has_shift => app.editor.selection().from
    :right if app.editor.has_selection() and not mods.has_shift => app.editor.selection().to
    :left => app.editor.beside_caret(:back)
    :right => app.editor.beside_caret(:forward)
    :home => Position { row: if mods.has_ctrl { 0 } else { caret.row } }
    :end => app.editor.end_of(if mods.has_ctrl { app.editor.last_row() } else { caret.row })
    :up => rows_down(edit app, -1)
    :down => rows_down(edit app, 1)
    :page_up => rows_down(edit app, -app.viewport.rows)
    :page_down => rows_down(edit app, app.viewport.rows)
    else => none
  }
}

fn rows_down(edit app: App, distance: Int) -> Position {
  app.viewport.move_vertically(app.editor.document.lines, app.editor.caret, distance)
}

fn edit_text(edit editor: Editor, event: Event) -> Bool {
  match event {
    :paste(text) => editor.insert(text)
    :key(:char(c), :plain) => editor.insert("{c}")
    :key(:enter, _) | :key(:char('j'), :ctrl) => editor.insert("\n")
    :key(:backspace, _) | :key(:char('h'), :ctrl) => editor.delete(:back)
    :key(:delete, _) => editor.delete(:forward)
    :key(:up, :alt) => editor.move_lines(:back)
    :key(:down, :alt) => editor.move_lines(:forward)
    :key(:char('a'), :ctrl) => editor.select(Position {}, editor.end_of(editor.last_row()))
    :key(:char('c'), :ctrl) => editor.copy_selection()
    :key(:char('x'), :ctrl) => editor.cut()
    :key(:char('v'), :ctrl) => editor.paste()
    :key(:char('d'), :ctrl) => editor.duplicate_lines()
    :key(:char('z'), :ctrl) => editor.undo()
    :key(:char('y'), :ctrl) => editor.redo()
    else => return false
  }

  true
}
