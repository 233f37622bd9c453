// These tests run the real main on a simulated machine.
import file_details
import extra/tui
import server/scenarios {
  CommandResult, HostProcess, becomes_true, main_host, read_file, run_command, start_command,
  write_file,
}
import ./helpers { otter, otter_sheet }
import ./keyboard { ctrl, down, end_key, escape, f1, pasted, up }

const leave_full_screen = "\x1b[?1049l"

// The tests of other modules can use these too, for what only shows in the whole program.
pub fn with_program(scene: fn()) { scenarios.run(main, autostart: false, scene) }

pub fn screen(editor: HostProcess) -> Text {
  var pane = tui.Pane.new(80, 24, 0)
  _ = pane.push(editor.terminal_output().bytes)
  pane.frame(0).text()
}

pub fn press(editor: HostProcess, keys: Str, expected: Str) {
  editor.type_text(keys)
  _ = becomes_true(5s, () => screen(editor).contains(expected))
  expect screen(editor).contains(expected)
}

pub fn start_editor() -> HostProcess {
  editor = start_command("a.dlg", has_terminal: true)
  press(editor, "", "a.dlg")
  editor
}

fn file_has(path: Str, text: Str) -> Bool {
  read_file(path) is some(saved) and saved.contains(text)
}

test "a line that's reworded in a later session is exported with the same identifier"
    with scenarios {
  with_program(() => {
    first = start_editor()
    press(first, "== a\rAnn: Hi\r-> END", "(unsaved)")
    press(first, ctrl('s'), "Saved.")
    first.type_text(ctrl('q'))
    expect first.wait_for_exit(5s) == 0 and first.terminal_output().contains(leave_full_screen)

    press(start_editor(), "{down}Bob: Hey\r{end_key} there{ctrl('e')}", "exported to")
    expect file_has("a.dlg", "Bob: Hey #id:L0002\nAnn: Hi there #id:L0001")
    expect file_has("a.json", "Hi there")
  })
}

const readme: Str = embed "../README.md"

// Returns the indented block of README.md that begins with this line.
fn readme_block(first_line: Str) -> Text {
  rest = readme.cut_text("\n    {first_line}\n").1 else panic("README.md has no such block")
  lines = rest.lines()
  end = lines.find_where(line => line != "" and not line.starts_with("    ")) else lines.size
  "{first_line}\n{lines[..end].map(line => line.trim()).join("\n")}".trim()
}

test "the first conversation in README.md runs as shown" with scenarios {
  (first_passage, some(rest)) = readme_block("~ fact has_coin")
      .replace("\n", "\r")
      .cut_text("\r\r== reeds")
    else panic("it has no second passage")
  with_program(() => {
    editor = start_editor()
    press(editor, first_passage, "6 ■ * I'll look for one. -> reeds")
    expect screen(editor).contains("5 × *")
    press(editor, "\r\r== reeds{rest}{up.repeat(7)}", "Sometimes has_coin")
    press(editor, down, "Always    has_coin")
    press(editor, "{up}{ctrl('p')}11", "The end.")
    press(editor, escape, "F1 help")
    press(editor, ctrl('e'), "exported to")
    expect run_command("a.dlg --sheet").stdout == readme_block("id,speaker,passage,text") + "\n"
  })
}

const help: Str = embed "help.txt"

test "all of the help fits on a screen of 80 by 24" with scenarios {
  with_program(() => {
    editor = start_editor()
    press(editor, f1, "Esc back")
    shown = screen(editor)
    expect shown.contains("~ entry") and shown.contains("~ game")
    for line in help.lines() { expect shown.contains(line) }
  })
}

test "quitting asks about unsaved changes" with scenarios {
  answer = each(ctrl('s'), ctrl('t'))
  with_program(() => {
    editor = start_editor()
    press(editor, "// note{ctrl('q')}", "Save your changes")
    press(editor, "{ctrl('c')}s", "// notes")
    editor.type_text(ctrl('q') + answer)
    expect editor.wait_for_exit(5s) == 0
    expect file_has("a.dlg", "// notes") == (answer == ctrl('s'))
  })
}

test "a save that fails doesn't quit" with scenarios {
  with_program(() => {
    editor = start_editor()
    main_host().edit_disk(disk => disk.free_bytes = 0)
    press(editor, "// note{ctrl('q')}{ctrl('s')}", "Not saved")
    expect editor.exit_code() is none and screen(editor).contains("(unsaved)")
  })
}

test "the second of two editors asks before it saves over the first" with scenarios {
  with_program(() => {
    (first, second) = (start_editor(), start_editor())
    press(first, "// first{ctrl('s')}", "Saved.")
    press(second, "// second{ctrl('s')}", "Another program")
    expect file_has("a.dlg", "// first")
    press(second, ctrl('o'), "Saved.")
    expect file_has("a.dlg", "// second")
  })
}

const greeting = "== a\nAnn: Hi. #id:L0001\n-> END\n#next-id:L0002\n"
const their_passage = "== b\nBo: Theirs.\n-> END\n"

fn start_with_unsaved_word() -> HostProcess {
  write_file("a.dlg", greeting)
  editor = start_editor()
  press(editor, "{down}{end_key} One.", "Ann: Hi. One.")
  editor
}

fn press_in_vain(editor: HostProcess, keys: Str) {
  (shown, saved) = (screen(editor), read_file("a.dlg"))
  editor.type_text(keys)
  expect not becomes_true(1s, () => screen(editor) != shown)
  expect editor.exit_code() is none and read_file("a.dlg") == saved and read_file("a.json") is none
}

test "typing on doesn't save over another program's changes, and Ctrl-O does" with scenarios {
  key = each(ctrl('s'), ctrl('e'))
  with_program(() => {
    editor = start_with_unsaved_word()
    write_file("a.dlg", greeting + their_passage)
    press(editor, key, "Another program")
    press_in_vain(editor, " Then go on.\ro\r{pasted("o")}")

    press(editor, escape, "-> END")
    expect becomes_true(5s, () => not screen(editor).contains("Another program"))
    expect screen(editor).contains("Ann: Hi. One.  ") and screen(editor).contains("(unsaved)")

    press(editor, key + ctrl('o'), "Saved")
    expect read_file("a.dlg") == greeting.replace("Hi.", "Hi. One.")
    expect file_has("a.json", "Hi. One.") == (key == ctrl('e'))
  })
}

test "typing on doesn't quit, and then Ctrl-S saves or Ctrl-T discards" with scenarios {
  (answer, words) = each((ctrl('s'), "Hi. One."), (ctrl('t'), "Hi."))
  with_program(() => {
    editor = start_with_unsaved_word()
    press(editor, ctrl('q'), "Save your changes")
    press_in_vain(editor, " Then you.\r{ctrl('o')}{ctrl('q')}{ctrl('z')}")

    editor.type_text(answer)
    expect editor.wait_for_exit(5s) == 0
    expect read_file("a.dlg") == greeting.replace("Hi.", words)
  })
}

test "saving on the way out asks about another program's changes too" with scenarios {
  with_program(() => {
    editor = start_with_unsaved_word()
    press(editor, ctrl('q'), "Save your changes")
    write_file("a.dlg", greeting + their_passage)
    press(editor, ctrl('s'), "Another program")
    press_in_vain(editor, ctrl('t') + ctrl('s'))

    editor.type_text(ctrl('o'))
    expect editor.wait_for_exit(5s) == 0
    expect read_file("a.dlg") == greeting.replace("Hi.", "Hi. One.")
  })
}

test "an identifier that another editor exported is retired when its line is saved over"
    with scenarios {
  with_program(() => {
    (first, second) = (start_editor(), start_editor())
    press(first, "== a\rAnn: Hi{ctrl('e')}", "exported to")
    press(second, "== b\r{ctrl('s')}", "Another program")
    press(second, "{ctrl('o')}Bob: Bye", "Bob: Bye")
    press(second, ctrl('s'), "Saved.")
    expect file_has("a.json", "L0001") and file_has("a.dlg", "Bob: Bye #id:L0002")
  })
}

test "overwriting on the way out says how many lines were renumbered" with scenarios {
  with_program(() => {
    (first, second) = (start_editor(), start_editor())
    press(first, "A: one\rB: two{ctrl('s')}", "Saved.")
    press(second, "C: three\rD: four{ctrl('q')}{ctrl('s')}", "Another program")
    second.type_text(ctrl('o'))
    expect second.wait_for_exit(5s) == 0
    expect file_has("a.dlg", "C: three #id:L0003\nD: four #id:L0004")
    expect screen(second).contains("2 lines were renumbered.")
  })
}

test "after a signal, the terminal is put back and unsaved changes are rescued" with scenarios {
  is_hangup = each(true, false)
  with_program(() => {
    editor = start_editor()
    press(editor, "// note", "// note")
    editor.signal(if is_hangup { :hup } else { :term })
    expect editor.wait_for_exit(10s) == if is_hangup { 129 } else { 143 }
    expect editor.terminal_output().contains(leave_full_screen)
    expect file_has("a.dlg.1.unsaved", "// note") and read_file("a.dlg") is none
    press(start_editor(), "", "left unsaved changes in a.dlg.1.unsaved")
  })
}

test "--export needs no terminal, and the editor says that it does" with scenarios {
  with_program(() => {
    write_file("a.dlg", "== a\nAnn: Hi")
    expect run_command("a.dlg --export --out b.txt").exit_code == 0 and file_has("b.txt", "L0001")

    result = run_command("a.dlg")
    expect result.exit_code == 1 and result.stderr.contains("can't use the terminal")
  })
}

test "an export is named after its script, and goes in the working folder" with scenarios {
  (script, exported) = each(("sub/act.one.dlg", "act.one.json"), ("notes", "notes.json"))
  with_program(() => {
    write_file(script, "== a\nAnn: Hi.\n-> END\n")
    expect run_command("{script} --export").exit_code == 0 and file_has(exported, "L0001")
  })
}

test "--export saves a script that has its export's name, and doesn't replace it" with scenarios {
  with_program(() => {
    write_file("b.json", "== a\nAnn: Hi.\n-> END\n")
    expect run_command("b.json --export") == CommandResult {
      exit_code: 1,
      stderr: "dialogue: not exported: the export would replace the script\n",
    }

    expect read_file("b.json") == greeting
  })
}

test "--export refuses a script that's missing or has a mistake" with scenarios {
  with_program(() => {
    expect run_command("a.dlg --export").exit_code == 1 and read_file("a.dlg") is none

    write_file("a.dlg", "== a\n-> b")
    result = run_command("a.dlg --export")
    expect result.exit_code == 1 and result.stderr.contains("line 2: Dead end")
    expect read_file("a.json") is none
  })
}

fn disk_changes() -> Int { main_host().edit_disk(disk => disk.changes_tried) }

// Runs a command, which mustn't even try to change the disk.
fn run_report(command: Str) -> CommandResult {
  before = disk_changes()
  result = run_command(command)
  expect disk_changes() == before
  result
}

fn expect_refusal(command: Str, exit_code: Int, reason: Str) {
  result = run_report(command)
  expect result.exit_code == exit_code and result.stdout == "" and result.stderr.contains(reason)
}

test "--sheet needs no terminal, and leaves even a file that a save would tidy" with scenarios {
  script = each(otter, "\u{feff}" + otter.replace("\n", "\r\n"), otter.replace(" #id:L0002", ""))
  with_program(() => {
    write_file("a.dlg", script)
    expect run_report("a.dlg --sheet") == CommandResult { exit_code: 0, stdout: otter_sheet }
    expect read_file("a.dlg") == script
  })
}

test "--sheet works when the file and its folder are read-only" with scenarios {
  with_program(() => {
    write_file("a.dlg", otter)
    main_host().edit_disk(disk => with Fs, Disk, FileInfo, FileControl = edit disk {
      file_details.chmod("a.dlg", 0o444)
      file_details.chmod(".", 0o555)
    })

    expect run_report("a.dlg --sheet") == CommandResult { exit_code: 0, stdout: otter_sheet }
    expect run_command("a.dlg --export").stderr.contains("denied")
  })
}

test "--sheet refuses a script that's missing, can't be read or has a mistake" with scenarios {
  with_program(() => {
    expect_refusal("a.dlg --sheet", 1, "no such file")
    expect read_file("a.dlg") is none

    write_file("a.dlg", [u8(0xff)])
    expect_refusal("a.dlg --sheet", 1, "UTF-8")

    write_file("a.dlg", otter.replace("-> boat", "-> gone"))
    expect_refusal("a.dlg --sheet", 1, "line 9: Dead end")
  })
}

test "--sheet waits until a new line's identifier is saved, and then agrees with the export"
    with scenarios {
  with_program(() => {
    write_file("a.dlg", otter.replace(" #id:L0007", ""))
    expect_refusal("a.dlg --sheet", 1, "line 10: its identifier isn't saved yet")
    if each(true, false) {
      press(start_editor(), ctrl('s'), "Saved.")
    } else {
      expect run_command("a.dlg --export").exit_code == 0 and file_has("a.json", "L0008")
    }

    expect run_report("a.dlg --sheet").stdout == otter_sheet.replace("L0007", "L0008")
  })
}

test "--sheet is in the help, and goes with neither --export nor --out" with scenarios {
  with_program(() => {
    expect run_command("--help").stdout.contains("--sheet")

    write_file("a.dlg", otter)
    for options in ["--sheet --export", "--sheet --out x.csv"] {
      expect_refusal("a.dlg {options}", 2, "--sheet can't be used with")
      expect_refusal("missing.dlg {options}", 2, "--sheet can't be used with")
    }
  })
}

test "a script with too high an identifier is refused, and left alone" with scenarios {
  row = each(
    "A: x #id:L999999999999999",
    "A: x #id:L999999999999998",
    "A: x #id:L1000000000000000",
    "A: x #id:L99999999999999999999",
    "#next-id:L999999999999999",
    "#next-id:L1000000000000001",
  )
  script = "== a\n{row}\nB: y\n-> END\n"
  with_program(() => {
    write_file("a.dlg", script)
    for command in ["a.dlg --export", "a.dlg --export", "a.dlg --sheet", "a.dlg"] {
      result = run_command(command)
      expect result.exit_code == 1 and result.stderr.contains("line 2: ")
      expect read_file("a.dlg") == script and read_file("a.json") is none
    }
  })
}

test "a key that needs an identifier is refused once the last is used, and the rest is saved"
    with scenarios {
  with_program(() => {
    write_file("a.dlg", "#next-id:L999999999999998")
    editor = start_editor()
    press(editor, "A: x\rB:", "no identifiers left")
    press(editor, ctrl('s'), "Saved.")
    expect read_file("a.dlg") == "A: x #id:L999999999999998\nB\n#next-id:L999999999999999\n"
    press(start_editor(), "", "L999999999999998 in")
  })
}
