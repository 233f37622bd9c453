import system { FakeDisk, FakeLog }
import extra/tui { Mods }
import ./document { Document }
import ./export
import ./keyboard { backspace, ctrl, down, end_key, escape, holding, home, pasted, right, up }
import ./script_file

with Fs, Disk, FileInfo, FileControl = FakeDisk.new(), Log = FakeLog.new()

fn open_desk() -> Desk {
  (files, script) = storage.open("a.dlg", "a.json")
  Desk.new(App.new(script), files)
}

fn Desk.press(edit self, keys: Str) {
  var session = ui.Session.new((40, 8))
  session.send_keys(keys)
  _ = session.render((edit provider) => with ui.View = edit provider { @show() })
}

fn tagged_lines() -> List<Text> {
  io.read_text("a.dlg").lines().filter(line => line.contains("#id:")).map(line => copy line)
}

test "a selection across two rows that's cut and pasted straight back keeps its identifier" {
  (script, selecting) = each(
    (
      "~ fact met\n== a\n[if met] Bo: Yes. #id:L0001\n[if met] -> END\n-> END\n#next-id:L0002\n",
      down + down + right + holding(:shift, down),
    ),
    (
      "== dock\n* No -> dock #id:L0001\n#next-id:L0002\n",
      right.repeat(3) + holding(:shift, right).repeat(13),
    ),
  )
  io.save("a.dlg", script)
  var desk = open_desk()
  desk.press(selecting + ctrl('x') + each("", ctrl('s')) + ctrl('v'))
  desk.press(each("", ctrl('z') + ctrl('z') + ctrl('y') + ctrl('y')) + ctrl('s'))
  expect io.read_text("a.dlg") == script
}

test "a cut goes back with its identifiers after words that were typed where it was made" {
  script =
    "== a\nAnn: One. #id:L0001\nBo: Two. #id:L0002\nCy: Three. #id:L0003\n-> END\n#next-id:L0004\n"
  io.save("a.dlg", script)
  var desk = open_desk()
  desk.app.editor.select(Position { row: 1, offset: 5 }, Position { row: 3, offset: 4 })
  desk.press(ctrl('x'))
  expect desk.app.editor.text(1) == "Ann: Three." and desk.app.editor.document.lines[1].id == 1

  desk.press("Oh. {ctrl('v')}{ctrl('s')}")
  expect io.read_text("a.dlg") == script.replace("One.", "Oh. One.")
}

test "a line from another program loses the tag among its words, and is saved as a new one" {
  io.save("a.dlg", "== a\nAnn: Hi. #id:L0001\n\n-> END\n#next-id:L0002\n")
  var desk = open_desk()
  desk.press(down + down + pasted("Bo: Come #id:L0001 in.") + ctrl('s'))
  expect tagged_lines() == ["Ann: Hi. #id:L0001", "Bo: Come in. #id:L0002"]
}

test "an export that's refused goes to the mistake, and has still saved the script" {
  io.save("a.dlg", "== a\nAnn: Hi.\noops\n-> END\n")
  var desk = open_desk()
  desk.press(ctrl('e'))
  expect desk.app.notice == "Not exported: line 3: Write a spoken line as Name: words"
  expect desk.app.editor.caret == Position { row: 2 }
  expect tagged_lines() == ["Ann: Hi. #id:L0001"] and not io.exists("a.json")
}

fn Desk.overwrite(edit self, key: Str = ctrl('s')) {
  @press(key)
  expect @question is some(:changed_on_disk(_))
  @press(ctrl('o'))
}

// The second window has exported Bob's line as L0002, and the first has given that to Cy's.
fn rivals(script: Str = "== a\nAnn: Hello. #id:L0001\n-> END\n#next-id:L0002\n") -> (Desk, Desk) {
  io.save("a.dlg", script)
  var first = open_desk(), second = open_desk()
  second.press("{down}{end_key}\rBob: Two.{ctrl('e')}")
  expect io.read_text("a.json").contains("L0002")
  first.press("{down}{end_key} Hi.\rCy: One.\rDi: Three.")
  (first, second)
}

const renumbered: List<Text> = [
  "Ann: Hello. Hi. #id:L0001",
  "Cy: One. #id:L0004",
  "Di: Three. #id:L0003",
]

test "overwriting renumbers just the line whose identifier the other version has used" {
  var (first, second) = rivals()
  if each(false, true) { second.press(ctrl('x') + ctrl('s')) }
  key = each(ctrl('s'), ctrl('e'))
  first.overwrite(key)
  expect tagged_lines() == renumbered and not first.has_unsaved_changes()
  expect first.app.notice.contains("Saved") and first.app.notice.contains("1 line was renumbered.")
  if key == ctrl('e') {
    expect io.read_text("a.json") == export.to_json(script_file.read(io.read_text("a.dlg")))
  }
}

test "undo and redo don't bring a replaced identifier back" {
  var (first, _) = rivals()
  first.overwrite()
  first.press(ctrl('z').repeat(12))
  expect first.app.editor.document.texts() == ["== a", "Ann: Hello.", "-> END"]
  first.press(ctrl('y').repeat(12) + ctrl('s'))
  expect tagged_lines() == renumbered
}

test "a line that was cut before overwriting is pasted with a new identifier" {
  var (first, _) = rivals()
  first.press(up + ctrl('x'))
  first.overwrite()
  expect first.app.notice == "Saved."
  first.press(ctrl('v') + ctrl('s'))
  expect tagged_lines() == renumbered
}

test "a selection that was cut before overwriting goes back with the replaced identifiers" {
  var (first, _) = rivals()
  first.press(home + right + holding(:shift, up) + ctrl('x'))
  first.overwrite()
  first.press(ctrl('v') + ctrl('s'))
  expect tagged_lines() == renumbered
}

test "a line that was joined to another before overwriting is split off with a new identifier" {
  var (first, _) = rivals()
  first.press(up + home + backspace)
  first.overwrite()
  first.press("\r{ctrl('s')}")
  expect tagged_lines() == renumbered
}

test "nothing is renumbered if the other version has given out no identifier" {
  io.save("a.dlg", "== a\nAnn: Hello. #id:L0001\n-> END\n#next-id:L0002\n")
  var first = open_desk(), second = open_desk()
  if each(true, false) {
    second.press("// note\r{ctrl('s')}")
  } else {
    io.save("a.dlg", io.read_text("a.dlg") + "Bob: Untagged.")
  }

  first.press("{down}{end_key}\rCy: One.\rDi: Three.")
  first.overwrite()
  expect tagged_lines() == ["Ann: Hello. #id:L0001", "Cy: One. #id:L0002", "Di: Three. #id:L0003"]
  expect first.app.notice == "Saved."
}

test "declining to overwrite changes nothing" {
  var (first, _) = rivals()
  (script, saved) = (copy first.app.editor.document, io.read_text("a.dlg"))
  for key in [ctrl('s'), ctrl('c')] { first.press(key) }
  expect first.app.editor.document == script and io.read_text("a.dlg") == saved
  first.overwrite()
  expect tagged_lines() == renumbered
}

test "a line that both windows numbered alike on opening it keeps its identifier" {
  var (first, _) = rivals("== a\nAnn: Hello.\n-> END\n")
  first.overwrite()
  expect tagged_lines() == renumbered
}

test "a line that was numbered on opening gives way to another that's saved with its identifier" {
  io.save("a.dlg", "Ann: Hello.")
  var first = open_desk()
  io.save("a.dlg", "Bob: Two. #id:L0001\nAnn: Hello. #id:L0002")
  first.overwrite()
  expect tagged_lines() == ["Ann: Hello. #id:L0003"]
}

test "a cut line is renumbered even if both versions read the same, and nothing is asked" {
  var first = open_desk(), second = open_desk()
  second.press("Bob: Two.{ctrl('s')}{ctrl('x')}{ctrl('s')}")
  first.press("Cy: One.{ctrl('x')}{ctrl('s')}")
  expect first.question is none
  first.press(ctrl('v') + ctrl('s'))
  expect tagged_lines() == ["Cy: One. #id:L0002"]
}

test "an overwrite that fails still says what it renumbered, and the next save has that" {
  var (first, _) = rivals()
  room = replace(edit Fs.free_bytes, 0)
  first.overwrite()
  expect first.app.notice.contains("Not saved") and first.app.notice.contains("1 line was")
  Fs.free_bytes = room
  first.press(ctrl('s'))
  expect tagged_lines() == renumbered
}

test "an overwrite that needs too high an identifier changes nothing" {
  theirs = each("A: x #id:L999999999999998", "A: x #id:L999999999999999")
  var desk = open_desk()
  desk.press("B: y")
  script = copy desk.app.editor.document
  io.save("a.dlg", theirs)
  for _ in 0..2 { desk.overwrite() }
  expect desk.app.notice.starts_with("Not saved")
  expect io.read_text("a.dlg") == theirs and desk.app.editor.document == script
}

type Event = write_line | save | reopen

type Events = List<(Bool, Event)> where it.size <= 20

test "however two editors take turns, the file never forgets an identifier that it has had" (
  events: Events,
) {
  var desks: List<Desk> = [open_desk(), open_desk()], highest = 0
  for (is_second, event) in events {
    edit desk = desks[if is_second { 1 } else { 0 }]
    match event {
      :write_line => desk.press("A:\r")
      :reopen => desk = open_desk()
      :save => {
        desk.press(ctrl('s'))
        if desk.question is not none { desk.press(ctrl('o')) }

        saved = script_file.read(io.read_text("a.dlg"))
        expect not desk.has_unsaved_changes() and saved.next_id == desk.app.editor.document.next_id
        expect saved.next_id >= highest
        highest = saved.next_id
      }
    }
  }
}

table Keys  | text: Str {
  reword    | "{end_key} too"
  go_up     | up
  cut       | ctrl('x')
  paste     | ctrl('v')
  duplicate | ctrl('d')
  undo      | ctrl('z')
  redo      | ctrl('y')
}

type Turn = write_line | press(Keys) | save | save_while_joined | decline | reopen

type Turns = List<(Bool, Turn)> where it.size <= 30

// `settled` is the file's counter when this window last opened or saved it.
data Window { desk: Desk, settled: Size }

fn saved_script() -> Document { script_file.read(io.read_text("a.dlg")) }

fn Window.open() -> Window {
  Window { desk: open_desk(), settled: saved_script().next_id }
}

// Saves, and expects just the identifiers that both versions gave out to be replaced.
fn Window.save(edit self, may_overwrite: Bool = true) {
  before = copy @desk.app.editor.document
  theirs = saved_script().next_id
  @desk.press(ctrl('s'))
  is_asked = @desk.question is not none
  if is_asked and not may_overwrite {
    @desk.press(ctrl('c'))
    expect @desk.app.editor.document == before
    return
  }

  if is_asked { @desk.press(ctrl('o')) }
  var count = 0
  for row, line in @desk.app.editor.document.lines {
    if is_asked and before.lines[row].id is some(id) and @settled <= id < theirs {
      expect line.id is some(fresh) and fresh >= max(before.next_id, theirs)
      count += 1
    } else {
      expect line.id == before.lines[row].id
    }
  }

  notice = @desk.app.notice
  expect if count == 0 {
    notice == "Saved."
  } else {
    notice.starts_with("{count} line") and notice.ends_with("renumbered. Saved.")
  }

  @settled = saved_script().next_id
}

// Every line that's written has a speaker of its own, by which it's known in the file.
fn Window.take_turn(edit self, turn: Turn, speaker: Str) {
  match turn {
    :write_line => @desk.press(end_key + pasted("\r{speaker}: Hi"))
    :press(keys) => @desk.press(keys.text)
    :save => @save()
    :save_while_joined => if @desk.app.editor.caret.row > 0 {
      @desk.press(home + backspace)
      @save()
      @desk.press("\r")
    }
    :decline => @save(may_overwrite: false)
    :reopen => self = Window.open()
  }
}

test "however two windows take turns, an identifier is only ever saved for one line" (
  turns: Turns,
) {
  io.save("a.dlg", "Ann: Hi #id:L0001\n#next-id:L0002\n")
  var windows: List<Window> = [Window.open(), Window.open()], owners = Map<Size, Text>()
  opening: Turns = [(false, :write_line), (true, :write_line)]
  closing: Turns = [(false, :save), (true, :save), (false, :save)]
  for number, (is_second, turn) in opening + turns + closing {
    windows[if is_second { 1 } else { 0 }].take_turn(turn, "Guard{number}")
    for line in saved_script().lines {
      id = line.id else continue
      speaker = line.text.cut(':').0.replace(" too", "")
      expect owners.get_or_insert(id, speaker) == speaker
    }
  }
}

// The keys that raise each question, with the file changed, and the letters that answer it.
table Asking    | keys: Str             | answers: Str {
  saving        | ctrl('s')             | "o"
  exporting     | ctrl('e')             | "o"
  quitting      | ctrl('q')             | "st"
  saving_to_end | ctrl('q') + ctrl('s') | "o"
}

fn Desk.render(edit self, edit session: ui.Session) -> Text {
  session.render((edit provider) => with ui.View = edit provider { @show() }).text()
}

// Returns the screen, on which the question has stayed open through all of the events.
fn expect_no_answer(asking: Asking, events: [tui.Event]) -> Text {
  var (desk, _) = rivals()
  var session = ui.Session.new((80, 24))
  session.send_keys(asking.keys)
  shown = desk.render(edit session)
  (question, script, saved) = (desk.question, copy desk.app.editor.document, copy Fs.files)
  expect question is not none

  for event in events {
    if event is :key(:escape, :plain) { continue }
    if event is :key(:char(c), :ctrl) and "c{asking.answers}".contains("{c}") { continue }

    session.send_event(event)
    expect desk.render(edit session) == shown and not session.has_quit()
    expect desk.question == question and desk.app.editor.document == script and Fs.files == saved
  }

  shown
}

test "a question names its keys, and no other letter or sign does anything" {
  var events = List<tui.Event>()
  for byte in u8(' ')..='~' {
    events.push(:paste("{Char(byte)}"))
    for mods in [Mods.plain, :alt, :ctrl] { events.push(:key(:char(Char(byte)), mods)) }
  }

  events.push(:paste(ctrl('o') + ctrl('s') + ctrl('t') + ctrl('c') + escape))
  asking = each(Asking.all)
  shown = expect_no_answer(asking, events)
  expect shown.contains("escape back")
  for letter in asking.answers.chars { expect shown.contains("ctrl+{letter} ") }
}

type Strays = List<tui.Event> where it.size <= 10

test "a question stays open, and nothing changes, through any other keys or pastes" (
  asking: Asking,
  events: Strays,
) {
  _ = expect_no_answer(asking, events)
}
