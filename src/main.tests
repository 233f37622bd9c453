// These tests run the real main on a simulated machine.
import extra/tui
import server/scenarios {
  HostProcess, becomes_true, main_host, read_file, run_command, start_command, write_file,
}

const ctrl_e = "\x05"
const ctrl_q = "\x11"
const ctrl_s = "\x13"
const leave_full_screen = "\x1b[?1049l"

fn screen(editor: HostProcess) -> Text {
  var pane = tui.Pane.new(80, 24, 0)
  _ = pane.push(editor.terminal_output().bytes)
  pane.frame(0).text()
}

fn press(editor: HostProcess, keys: Str, expected: Str) {
  editor.type_text(keys)
  _ = becomes_true(5s, () => screen(editor).contains(expected))
  expect screen(editor).contains(expected)
}

fn start_editor() -> HostProcess {
  editor = start_command("a.dlg", has_terminal: true)
  press(editor, "", "a.dlg")
  editor
}

fn file_has(path: Str, text: Str) -> Bool {
  read_file(path) is some(saved) and saved.contains(text)
}

test "a line that's reworded in a later session is exported with the same identifier"
    with scenarios {
  scenarios.run(main, autostart: false, () => {
    first = start_editor()
    press(first, "== a\rAnn: Hi\r-> END", "(unsaved)")
    press(first, ctrl_s, "Saved.")
    first.type_text(ctrl_q)
    expect first.wait_for_exit(5s) == 0 and first.terminal_output().contains(leave_full_screen)

    press(start_editor(), "\x1b[BBob: Hey\r\x1b[F there{ctrl_e}", "exported to")
    expect file_has("a.dlg", "Bob: Hey #id:L0002\nAnn: Hi there #id:L0001")
    expect file_has("a.json", "Hi there")
  })
}

test "quitting asks about unsaved changes" with scenarios {
  answer = each("y", "n")
  scenarios.run(main, autostart: false, () => {
    editor = start_editor()
    press(editor, "// note{ctrl_q}", "Save your changes")
    press(editor, "\x03s", "// notes")
    editor.type_text(ctrl_q + answer)
    expect editor.wait_for_exit(5s) == 0
    expect file_has("a.dlg", "// notes") == (answer == "y")
  })
}

test "a save that fails doesn't quit" with scenarios {
  scenarios.run(main, autostart: false, () => {
    editor = start_editor()
    main_host().edit_disk(disk => disk.free_bytes = 0)
    press(editor, "// note{ctrl_q}y", "Not saved")
    expect editor.exit_code() is none and screen(editor).contains("(unsaved)")
  })
}

test "the second of two editors asks before it saves over the first" with scenarios {
  scenarios.run(main, autostart: false, () => {
    (first, second) = (start_editor(), start_editor())
    press(first, "// first{ctrl_s}", "Saved.")
    press(second, "// second{ctrl_s}", "Another program")
    expect file_has("a.dlg", "// first")
    press(second, "o", "Saved.")
    expect file_has("a.dlg", "// second")
  })
}

test "after a signal, the terminal is put back and unsaved changes are rescued" with scenarios {
  is_hangup = each(true, false)
  scenarios.run(main, autostart: false, () => {
    editor = start_editor()
    press(editor, "// note", "// note")
    editor.signal(if is_hangup { :hup } else { :term })
    expect editor.wait_for_exit(10s) == if is_hangup { 129 } else { 143 }
    expect editor.terminal_output().contains(leave_full_screen)
    expect file_has("a.dlg.1.unsaved", "// note") and read_file("a.dlg") is none
    press(start_editor(), "", "left unsaved changes in a.dlg.1.unsaved")
  })
}

test "--export needs no terminal, and the editor says that it does" with scenarios {
  scenarios.run(main, autostart: false, () => {
    write_file("a.dlg", "== a\nAnn: Hi")
    expect run_command("a.dlg --export --out b.txt").exit_code == 0 and file_has("b.txt", "L0001")

    result = run_command("a.dlg")
    expect result.exit_code == 1 and result.stderr.contains("can't use the terminal")
  })
}

test "--export refuses a script that's missing or has a mistake" with scenarios {
  scenarios.run(main, autostart: false, () => {
    expect run_command("a.dlg --export").exit_code == 1 and read_file("a.dlg") is none

    write_file("a.dlg", "== a\n-> b")
    result = run_command("a.dlg --export")
    expect result.exit_code == 1 and result.stderr.contains("line 2: Dead end")
    expect read_file("a.json") is none
  })
}
