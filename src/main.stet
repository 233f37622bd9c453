// dialogue SCRIPT
//
// An editor for a game's branching conversations.
import cli
import io
import screen_io { ScreenIo }
import system
import terminal
import extra/term_ui as ui
import ./app { App }
import ./desk { Desk }
import ./document { Document }
import ./script_file
import ./sheet
import ./storage { Storage }

// Edits a game's conversations. Press F1 in the editor for its keys, and for how to write a script.
data Options {
  script: cli.File,
  out: cli.File?,  // where to export, instead of NAME.json in the working folder
  export: Bool,    // export and exit, without opening the editor
  sheet: Bool,     // print the lines to record as CSV and exit, without changing any file
}

Options is cli.Cli { script as "SCRIPT" }

fn Options.script_name(self) -> Text { storage.file_name(@script.path()) }

fn Options.export_path(self) -> Path {
  if @out is some(file) { file.path() } else { "./{@script_name().cut_last('.').0}.json" }
}

// How long the program has to finish after a signal such as SIGTERM.
const time_to_stop = 5s

// Takes over the terminal, runs the view until it ends, and then puts the terminal back.
fn run_on_screen(edit state: Desk) -> ui.Ending {
  (ending, received) = terminal.full_screen(time_to_stop, screen => with ScreenIo = screen.io() {
    options = ui.Options { uses_mouse: false }
    ui.run(edit state, options, (edit draft, edit provider) => with ui.View = edit provider {
      draft.show()
    })
  })

  // If a signal stopped the program, it exits by that signal once main has returned.
  if received is some(signal) { Signals.exit_with_signal(signal) }
  ending
}

fn edit_script(files: Storage, script: Document, name: Str) -> u8 {
  var state = Desk.new(App.new(script), files)
  state.app.notice = rescue_notice(name)

  status = (if run_on_screen(edit state) is :quit {
    return report_on_quitting(state.app.notice)
  } else {
    u8(130)
  }) catch e {
    io.report(1, "dialogue: can't use the terminal: {e}")
  }

  if state.has_unsaved_changes() { rescue(state.app.editor.document, name) }
  status
}

// The key that quits may leave a notice, which the screen had no time to show.
fn report_on_quitting(notice: Str) -> u8 {
  if notice.is_empty() { 0 } else { io.report(0, "dialogue: {system.unquoted_line(notice)}") }
}

fn rescue_notice(name: Str) -> Text {
  found = storage.last_rescue(name) catch e { return "Can't look for unsaved changes: {e}" }
  if found is some(file) { "An earlier session left unsaved changes in {file}" } else { "" }
}

// The writer wasn't asked whether to save, so this leaves the script's own file alone.
fn rescue(script: Document, name: Str) {
  file = storage.rescue(script, name) catch e {
    Console.print(script_file.write(script))
    return Log.line("dialogue: can't keep your unsaved changes, so they're printed above: {e}")
  }

  Log.line("dialogue: your unsaved changes are in {file}")
}

fn export_script(take files: Storage, script: Document) -> u8 {
  if not files.has_file() {
    return io.report(1, "dialogue: {io.error(files.script_path, :missing)}")
  }

  files.export(script) catch e { return io.report(1, "dialogue: not exported: {e}") }
  0
}

fn read_sheet(options: Options) -> Text {
  (files, script) = storage.open(options.script.path(), options.export_path())
  if not files.has_file() { fail io.error(files.script_path, :missing) }
  sheet.to_csv(script, files.first_unsaved_id)
}

fn print_sheet(options: Options) -> u8 {
  claim never uses files except [files.read]

  io.write_stdout(read_sheet(options)) catch e { return io.report(1, "dialogue: no sheet: {e}") }
  0
}

fn main() -> u8 {
  options = cli.read<Options>("dialogue") catch e { return cli.report(e) }
  if options.sheet and (options.export or options.out is not none) {
    return cli.report(cli.invalid("dialogue", "--sheet can't be used with --export or --out"))
  }

  if options.sheet { return print_sheet(options) }

  (files, script) = storage.open(options.script.path(), options.export_path()) catch e {
    return io.report(1, "dialogue: {e}")
  }

  if options.export {
    export_script(files, script)
  } else {
    edit_script(files, script, options.script_name())
  }
}
