// Lays out the screen. This runs several times for each key, so it only changes the script inside a
// handler.
import extra/term_ui as ui
import ./analysis { Analysis, FindingKind }
import ./app { App, Mode }
import ./flow { max_facts }
import ./inspector
import ./keys
import ./play_view
import ./script_pane
import ./styles

const help: Str = embed "help.txt"

table hints(mode: Mode) -> Str {
  :editing     => "F1 help  ^P play  ^N next mark  ^R rename  ^S save  ^E export  ^Q quit"
  :renaming(_) => "Enter rename  Esc back"
  :help        => "Esc back"
  :playing(_)  => "1-9/Enter choose  Backspace take back  f other facts  e edit here  Esc back"
}

// On a narrower screen, the inspector goes below the script.
const min_columns_side_by_side = 72

pub fn show(edit app: App) {
  ui.intercept_keys(_ => {
    app.notice.clear()
    false
  })

  match app.mode {
    :editing => {
      show_script(edit app)
      ui.on_event(event => keys.handle(edit app, event))
    }
    :renaming(_) => {
      show_script(edit app)
      show_rename_form(edit app)
    }
    :playing(_) => show_game(edit app)
    :help => {
      ui.scroll("help", () => ui.text(help.trim_end()))
      if is_dismissed() or ui.is_pressed(:function(1)) { app.mode = :editing }
    }
  }

  if app.notice.is_empty() {
    ui.label(hints(app.mode), style: styles.muted)
  } else {
    ui.text(app.notice, style: styles.strong)
  }
}

fn show_game(edit app: App) {
  if edit app.mode is :playing(game) { play_view.show(app.analysis.value, edit game) }
  if ui.is_pressed(:char('e')) { app.edit_where_play_stopped() }
  if is_dismissed() { app.mode = :editing }
}

fn show_rename_form(edit app: App) {
  ui.dialog("rename", "Rename this passage", () => {
    :renaming(form) = edit app.mode else return
    is_submitted = ui.text_input("name", edit form.name)
    if ui.has_changed("name", form.name) { form.problem.clear() }
    ui.text(form.problem, style: styles.alarm)

    if is_submitted { app.finish_rename() }
    if is_dismissed() { app.mode = :editing }
  })
}

fn show_script(edit app: App) {
  ui.with_size((columns, _) => {
    if columns >= min_columns_side_by_side {
      ui.row(() => show_panes(edit app, :fixed(max(32, columns / 3)), :fill))
    } else {
      show_panes(edit app, :fill, :percent(45))
    }
  })
}

// The width and height are the inspector's.
fn show_panes(edit app: App, width: ui.Length, height: ui.Length) {
  ui.canvas((edit frame) => script_pane.draw(edit app, edit frame))
  ui.panel(inspector.title(app), width, height, padding: (1, 0), () => {
    inspector.show(app.analysis.value, app.editor.caret.row)
  })
}

// Counts the rows that have each kind of mark, and the facts.
pub fn summary(found: Analysis) -> Text {
  var text = ""
  for kind in FindingKind.all {
    count = found.findings.count(findings => findings.any(finding => finding.kind() == kind))
    counted = match kind {
      :mistake => count.with_noun("mistake", "mistakes")
      :dead_end => count.with_noun("dead end", "dead ends")
      :unreachable => "{count} unreachable"
    }

    if count > 0 { text.add("{styles.sign(kind)} {counted}  ") }
  }

  "{text}{found.outline.facts.size}/{max_facts} facts"
}

// Ctrl-C counts too, since it would otherwise end the program.
pub fn is_dismissed() -> Bool {
  ui.is_pressed(:escape, help: "back") or ui.is_pressed(:char('c'), mods: :ctrl)
}
