import ./helpers { type_keys }
import ./script_file

table Row   | text: Str {
  heading   | "== a"
  other     | "== ab"
  malformed | "== a b"
  jump      | "-> a"
  choice    | "* Go -> ab"
}

fn App.jumps_to(self, heading: Size) -> Int {
  outline = @analysis.outline
  outline.lines.count(
    line => line.statement.target() is some(name) and outline.passages.get(name) == heading
  )
}

test "Ctrl-R says that jumps followed just when they did" (rows: [Row; 6], pick: u8) {
  row: Size = pick % rows.size
  if rows[row] is :jump | :choice { return }

  var app = App.new(script_file.read(rows.map(each => copy each.text).join("\n")))
  app.editor.move_to(app.editor.end_of(row))
  typed = each("", "b", "!")
  app.change((edit editor) => type_keys(edit editor, typed))

  app.begin_rename()
  if edit app.mode is :renaming(form) { form.name = "new" }
  app.finish_rename()
  expect app.editor.text(row) == "== new"
  expect app.notice.contains(if app.jumps_to(row) > 0 { "every jump" } else { "No jumps" })
}
