// The part of the screen that deals with files: the title bar, and saving, exporting and quitting.
import io
import extra/term_ui as ui
import extra/tui { Style }
import ./app { App }
import ./clips { Position }
import ./document { Id }
import ./refusal { Refusal }
import ./script_file { IdLimit }
import ./storage { Storage }
import ./view

type Task = save | export | save_and_quit

type Question = unsaved_changes | changed_on_disk(Task)

pub type Desk { pub app: App, storage: Storage, saved_revision: Int, question: Question? = none }

pub fn Desk.new(take app: App, take files: Storage) -> Desk {
  Desk { saved_revision: app.editor.revision, app, storage: files }
}

pub fn Desk.has_unsaved_changes(self) -> Bool { @app.editor.revision != @saved_revision }

pub fn Desk.show(edit self) {
  // It only quits if there's nothing to save, the save has worked, or the writer says to discard.
  claim before ui.quit() {
    last Desk.has_unsaved_changes returned false
      or Storage.save returned _
      or last ui.is_pressed(:char('t'), mods: :ctrl) returned true
  }

  claim before Storage.allow_overwrite(_, _) {
    last ui.is_pressed(:char('o'), mods: :ctrl) returned true
  }

  ui.row(gap: 2, padding: (1, 0), style: Style { reverse: true }, () => {
    name = storage.file_name(@storage.script_path)
    ui.label(if @has_unsaved_changes() { "{name} (unsaved)" } else { name }, width: :fill)
    ui.label(view.summary(@app.analysis.value))
  })

  view.show(edit @app)

  if ui.is_pressed(:char('s'), mods: :ctrl) { @attempt(:save) }
  if ui.is_pressed(:char('e'), mods: :ctrl) { @attempt(:export) }
  if ui.is_pressed(:char('q'), mods: :ctrl) {
    if @has_unsaved_changes() { @question = :unsaved_changes } else { ui.quit() }
  }

  if @question is some(question) { @ask(question) }
}

// Every answer needs Ctrl, since the writer may still be typing.
fn Desk.ask(edit self, question: Question) {
  ui.dialog("question", "", gap: 1, () => {
    match question {
      :unsaved_changes => {
        ui.text("Save your changes before quitting?")
        if ui.is_pressed(:char('s'), mods: :ctrl, help: "save") { @attempt(:save_and_quit) }
        if ui.is_pressed(:char('t'), mods: :ctrl, help: "discard them") { ui.quit() }
      }
      :changed_on_disk(task) => {
        ui.text("Another program has changed this file. Save over its changes?")
        if ui.is_pressed(:char('o'), mods: :ctrl, help: "overwrite") {
          @attempt(task, may_overwrite: true)
        }
      }
    }

    if view.is_dismissed() { @question = none }

    // An undo that's pressed here would otherwise suspend the program.
    _ = ui.is_pressed(:char('z'), mods: :ctrl)
    ui.key_help()
  })
}

fn Desk.attempt(edit self, task: Task, may_overwrite: Bool = false) {
  @question = none
  ids = @app.editor.document.lines.map(line => line.id)
  @perform(task, may_overwrite) catch e {
    match e {
      io.Error(error) if error.reason is :changed => @question = :changed_on_disk(task)
      // Only the save can run out of identifiers, even on the way to an export.
      IdLimit(_) => @app.notice = "Not saved: {e}"
      else => @app.notice = "Not {if task is :export { "exported" } else { "saved" }}: {e}"
    }

    if e is Refusal(refused) { @app.editor.move_to(Position { row: refused.row }) }
  }

  @report_renumbering(ids)
}

// Compares each row's identifier with the one that it had. Those that aren't saved don't count.
fn Desk.report_renumbering(edit self, old_ids: [Id?]) {
  var count = 0
  for row, line in @app.editor.document.lines {
    if line.id != old_ids[row] and script_file.is_worth_tagging(line.text) { count += 1 }
  }

  if count > 0 {
    @app.notice = "{count.with_noun("line was", "lines were")} renumbered. {@app.notice}".trim_end()
  }
}

fn Desk.perform(edit self, task: Task, may_overwrite: Bool) {
  claim before ui.quit() { Storage.save returned _ }
  claim @saved_revision == old @saved_revision
    or any Storage.save(_, script) returned _ { script == @app.editor.document }
  claim if not may_overwrite { Storage.allow_overwrite never called }

  // The other version's lines may already have been exported.
  renumbering = if may_overwrite {
    @storage.allow_overwrite(@app.editor.document)
  } else {
    @storage.allow_identical(@app.editor.document)
  }

  if renumbering is some(plan) { @app.change((edit editor) => editor.renumber(plan)) }
  @storage.save(@app.editor.document)
  @saved_revision = @app.editor.revision

  match task {
    :save => @app.notice = "Saved."
    :save_and_quit => ui.quit()
    :export => {
      @storage.export(@app.editor.document)
      @app.notice = "Saved, and exported to {@storage.export_path.display()}"
    }
  }
}
