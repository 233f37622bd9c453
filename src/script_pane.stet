// Draws the script, with a gutter for line numbers and marks.
import unicode
import extra/tui { Frame, Style, StyledRange }
import ./app { App, Suggestions }
import ./styles
import ./syntax { Parsed, arrow }
import ./viewport { Strip }

const max_suggestions_shown = 6

pub fn draw(edit app: App, edit frame: Frame) {
  digits = max(3, "{app.editor.document.lines.size}".size)
  gutter = digits + 3
  if frame.rows == 0 or frame.columns <= gutter { return }

  caret = app.editor.caret
  strips =
    app.viewport.lay_out(app.editor.document.lines, caret, frame.columns - gutter, frame.rows)
  for y, strip in strips {
    if strip.start == 0 { draw_gutter(app, edit frame, strip.row, y, digits) }
    frame.put_row(gutter, y, runs_of(app, strip))
    if strip.has(caret) {
      frame.cursor = (gutter + app.viewport.column_of(app.editor.document.lines, caret), y)
    }
  }

  if app.suggestions is some(open) and frame.cursor is some((x, y)) {
    typed = app.editor.text(caret.row)[open.completion.start..caret.offset]
    draw_suggestions(open, edit frame, x - viewport.width_of(typed), y)
  }
}

// Lists them under the word that starts at (x, y), or over it if there's more room there.
fn draw_suggestions(open: Suggestions, edit frame: Frame, x: Int, y: Int) {
  names = open.completion.candidates
  room_below = frame.rows - y - 1
  count = min(min(names.size, max_suggestions_shown), max(room_below, y))
  first = max(0, open.selected + 1 - count)
  width = names.map(name => viewport.width_of(name)).max() else panic("a completion isn't empty")

  top = if count <= room_below { y + 1 } else { y - count }
  for at in first..first + count {
    is_selected = at == open.selected
    label = " {unicode.pad_end(names[at], width)} {if is_selected { "Tab" } else { "   " }} "
    left = max(0, min(x - 1, frame.columns - viewport.width_of(label)))
    frame.put(
      left,
      top + at - first,
      label,
      if is_selected { styles.selected_suggestion } else { styles.suggestion },
    )
  }
}

// There's room for two marks, since a row can be both a dead end and unreachable.
fn draw_gutter(app: App, edit frame: Frame, row: Size, y: Size, digits: Size) {
  style = if row == app.editor.caret.row { styles.strong } else { styles.muted }
  frame.put(0, y, "{row + 1}".pad_start(digits), style)

  var kinds = app.analysis.findings[row].map(finding => finding.kind())
  kinds.dedup()
  if kinds.size == 1 { frame.append(" ", style) }
  for kind in kinds { frame.append(styles.sign(kind), styles.of_finding(kind)) }
}

fn runs_of(app: App, strip: Strip) -> List<tui.Run> {
  // The extra space shows whether the line break is selected.
  text = viewport.as_shown(app.editor.text(strip.row)) + " "
  var ranges = if app.analysis.findings[strip.row].any(finding => finding.kind() is :unreachable) {
    List.filled(1, StyledRange { start: 0, end: text.size, style: styles.muted })
  } else {
    highlight(text, app.analysis.outline.lines[strip.row])
  }

  selected = app.editor.selection()
  if selected.from.row <= strip.row <= selected.to.row {
    start = if strip.row == selected.from.row { selected.from.offset } else { 0 }
    end = if strip.row == selected.to.row { selected.to.offset } else { text.size }
    ranges.push(StyledRange { start, end, style: Style { reverse: true } })
  }

  tui.styled_runs(
    text[strip.start..if strip.is_last { text.size } else { strip.end }],
    ranges,
    strip.start,
  )
}

fn highlight(text: Str, line: Parsed) -> List<StyledRange> {
  var ranges: List<StyledRange> = match line.statement {
    :blank | :malformed(_) => []
    :comment => [over(text, styles.muted)]
    :passage(_) => [over(text, styles.heading)]
    :fact(_) | :game_fact(_) | :assign(_, _) => [over(text, styles.fact)]
    :jump(_) | :entry(_) => [over(text, styles.jump)]
    :choice(_, _) => [over(text, styles.jump), over(text.cut_last_text(arrow).0, styles.choice)]
    :speech(_, _) => [over(text.cut(':').0, styles.speaker)]
  }

  if not line.tests.is_empty() {
    (start, end) = syntax.first_condition(text)
    ranges.push(StyledRange { start, end, style: styles.fact })
  }

  ranges
}

fn over(prefix: Str, style: Style) -> StyledRange {
  StyledRange { start: 0, end: prefix.size, style }
}
