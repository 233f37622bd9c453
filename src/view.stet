// Lays out the screen. This runs several times for each key, so it only changes the script inside a
// handler.
import extra/term_ui as ui
import ./app { App }
import ./keys
import ./script_pane
import ./styles

const hints = "^Q quit"

pub fn show(edit app: App) {
  ui.intercept_keys(_ => {
    app.notice.clear()
    false
  })

  ui.canvas((edit frame) => script_pane.draw(edit app, edit frame))
  ui.on_event(event => keys.handle(edit app, event))
  if app.notice.is_empty() {
    ui.label(hints, style: styles.muted)
  } else {
    ui.text(app.notice, style: styles.strong)
  }
}
