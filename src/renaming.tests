import server/scenarios { read_file, write_file }
import ./chart { Chart }
import ./clips { Position }
import ./editor { Editor }
import ./helpers { type_keys }
import ./keyboard { backspace, ctrl, end_key, holding, left, right, up }
import ./main { press, screen, start_editor, with_program }
import ./script_file

const harbor = """
  == dock
  Ann: This way -> dock
  * Stay at the dock -> dock
  * Go -> dock2
  == dock2
  ~ fact dock
  [if dock]->dock
  // -> dock
  -> do
  """

// What `harbor` should be once its first passage has this name.
fn harbor_with(name: Str) -> Text {
  harbor.replace_first("== dock", "== {name}")
    .replace("dock -> dock", "dock -> {name}")
    .replace("]->dock", "]->{name}")
}

fn at_first_heading() -> Editor {
  var editor = Editor.new(script_file.read(harbor))
  editor.move_to(editor.end_of(0))
  editor
}

fn Editor.whole_text(self) -> Text { @document.texts().join("\n") }

fn Editor.type_at(edit self, row: Size, offset: Size, keys: Str) {
  @move_to(Position { row, offset })
  type_keys(edit self, keys)
}

test "a rename changes the jumps to the passage, and no other text or identifier" {
  var editor = at_first_heading()
  editor.rename_passage(0, " quay ")
  expect editor.whole_text() == harbor_with("quay")
  expect editor.document.lines.map(line => line.id)
    == at_first_heading().document.lines.map(line => line.id)
  editor.undo()
  expect editor.document == at_first_heading().document
}

test "a name that's taken, reserved or malformed is refused" {
  var editor = at_first_heading()
  expect editor.rename_passage(0, "dock2") fails :repeated_passage("dock2")
  expect editor.rename_passage(0, each("END", "", "a b")) fails :malformed(_)
  expect editor.whole_text() == harbor
}

test "an entry follows through names that contain its own keyword" {
  var editor = Editor.new(script_file.read("[if entry] ~ entry sentry \n== sentry"))
  for name in ["entry", "entry_entry", "é", "not"] {
    editor.rename_passage(1, name)
    expect editor.whole_text() == "[if entry] ~ entry {name} \n== {name}"
  }
}

type Name = a | aa | b | ab

test "a rename never changes where play goes" (jumps: [List<Name>; 3], renamed: u8, name: Name) {
  var script = ""
  for number, targets in jumps {
    script.add("== {Name.all[number].name}\n")
    for target in targets {
      script.add("* a -> {if target is :ab { "END" } else { target.name }}\n")
    }
  }

  before = Outline.new(script.lines())
  var editor = Editor.new(script_file.read(script))
  editor.rename_passage(before.passages.values()[renamed % 3], name.name) catch _ {
    expect name is not :ab
  }

  expect Chart.of(Outline.new(editor.document.texts())) == Chart.of(before)
}

test "jumps follow a heading that's retyped, past names that other jumps use" {
  var editor = at_first_heading()
  for _ in 0..4 { editor.delete(:back) }
  type_keys(edit editor, "dock23")
  expect editor.whole_text() == harbor_with("dock23")
  editor.undo()
  expect editor.whole_text() == harbor
}

test "jumps wait while the new name is taken, even if the caret goes to look" {
  var editor = at_first_heading()
  editor.insert("2")
  expect editor.whole_text() == harbor.replace_first("== dock", "== dock2")
  editor.move_to(Position { row: 4 })
  editor.move_to(editor.end_of(0))
  editor.insert("3")
  expect editor.whole_text() == harbor_with("dock23")
}

test "a rename mends a name that's taken, and leaves the other passage's jumps alone" {
  var editor = at_first_heading()
  editor.insert("2")
  editor.rename_passage(0, "quay")
  expect editor.whole_text() == harbor_with("quay")
}

test "renaming a copy of a passage leaves the original's jumps alone" {
  var editor = at_first_heading()
  editor.duplicate_lines()
  editor.move_to(editor.end_of(each(0, 1)))
  type_keys(edit editor, "_old")
  expect editor.whole_text().replace("== dock_old\n", "") == harbor
}

test "a new heading takes no jumps along as it's typed" {
  var editor = at_first_heading()
  editor.move_to(editor.end_of(8))
  type_keys(edit editor, "\n== door")
  expect editor.whole_text() == "{harbor}\n== door"
}

test "undoing a completion after leaving the row takes its change up again" {
  var editor = at_first_heading()
  editor.move_to(editor.end_of(8))
  for keys in ["\n", "== do", "or"] { editor.insert(keys) }
  editor.move_to(Position {})
  editor.undo()
  editor.insert("me")
  expect editor.whole_text() == "{harbor}\n== dome"
}

test "what's typed after a move within the heading is undone by itself" {
  var editor = at_first_heading()
  editor.insert("s")
  editor.move_to(Position { offset: 3 })
  editor.insert("a")
  editor.undo()
  expect editor.whole_text() == harbor_with("docks")
}

test "a new heading that's pasted along with a line break takes no jumps along" {
  var editor = at_first_heading()
  editor.move_to(editor.end_of(8))
  editor.insert("\n== do")
  editor.insert("or")
  expect editor.whole_text() == "{harbor}\n== door"
}

test "jumps follow a name that's pasted along with a line break" {
  var editor = at_first_heading()
  editor.select(Position { offset: 3 }, editor.end_of(0))
  editor.insert("quay\n")
  expect editor.whole_text() == harbor_with("quay").replace_first("\n", "\n\n")
  editor.undo()
  expect editor.whole_text() == harbor
}

test "jumps stay with a retyped heading when a line is typed in front of it" {
  line = each("// note", "== inn")
  var editor = at_first_heading()
  editor.insert("s")
  editor.move_to(Position {})
  type_keys(edit editor, "{line}\n")
  expect editor.whole_text() == "{line}\n{harbor_with("docks")}"
}

test "a name that's split by mistake and joined again picks up no jumps" {
  var editor = at_first_heading()
  editor.move_to(Position { offset: each(0..=7) })
  editor.insert("\n")
  editor.delete(:back)
  expect editor.whole_text() == harbor
  editor.move_to(editor.end_of(0))
  editor.insert("s")
  expect editor.whole_text() == harbor_with("docks")
}

test "a heading that's joined to a jump to it, and split off again, still takes that jump along" {
  var editor = Editor.new(script_file.read("-> a\n== a\n-> a"))
  editor.move_to(Position { row: each(1, 2) })
  editor.delete(:back)
  editor.insert("\n")
  editor.move_to(editor.end_of(1))
  editor.insert("b")
  expect editor.whole_text() == "-> ab\n== ab\n-> ab"
}

test "an entry that's run into its heading, and split off again, still follows it" {
  var editor = Editor.new(script_file.read("~ entry a\n== a\n-> a"))
  editor.move_to(Position { row: 1 })
  editor.delete(:back)
  editor.insert("\n")
  editor.move_to(editor.end_of(1))
  editor.insert("b")
  expect editor.whole_text() == "~ entry ab\n== ab\n-> ab"
}

test "a choice that's joined to its heading while the name is retyped follows once it's split off" {
  var editor = Editor.new(script_file.read("== dock\n* Again -> dock\n-> dock"))
  editor.move_to(Position { offset: 3 })
  for _ in 0..5 { editor.delete(:forward) }
  type_keys(edit editor, "quay\n")
  expect editor.whole_text() == "== quay\n* Again -> quay\n-> quay"
}

test "a heading that was run together with another, and is by itself again, takes its jumps along" {
  var editor = Editor.new(script_file.read("== a\n== b\n-> a\n-> b"))
  editor.move_to(Position { row: 1 })
  editor.delete(:back)
  if each(true, false) {
    editor.insert("\n")
  } else {
    for _ in 0..4 { editor.delete(:back) }
  }

  editor.move_to(editor.end_of(editor.caret.row))
  editor.insert("c")
  expect editor.whole_text().ends_with("== bc\n-> a\n-> bc")
}

test "a heading whose joined jump was erased doesn't lose the others to one that's typed in front" {
  var editor = Editor.new(script_file.read("== a\n-> a\n-> a"))
  editor.move_to(editor.end_of(0))
  for _ in 0..5 { editor.delete(:forward) }
  editor.type_at(0, 0, "== b\n")
  expect editor.whole_text() == "== b\n== a\n-> a"
}

test "erasing the line above a heading, from the heading's own row, doesn't lose its jumps" {
  var editor = Editor.new(script_file.read("//\n== a\n-> a"))
  editor.move_to(Position { row: 1 })
  for _ in 0..3 { editor.delete(:back) }
  editor.move_to(editor.end_of(0))
  editor.insert("b")
  expect editor.whole_text() == "== ab\n-> ab"
}

test "a deleted passage's jumps don't go to the one below" {
  var editor = Editor.new(script_file.read("== a\n== b\n-> a"))
  if each(true, false) {
    offset = each(0, 3)
    editor.select(Position { offset }, Position { row: 1, offset })
    editor.delete(:back)
  } else {
    editor.move_to(Position { row: 1 })
    for _ in 0..5 { editor.delete(:back) }
  }

  editor.move_to(editor.end_of(0))
  editor.insert("c")
  expect editor.whole_text() == "== bc\n-> a"
}

type Timing = before_join | while_joined | after_split

test "joining a heading to any neighbor, and splitting them again, makes no difference to a rename" {
  other = each("", "A: hi", "// note", "-> a", "* Go -> a", "-> ab", "== b")
  (is_below, timing, added) = (each(true, false), each(Timing.all), each("b", "bc"))

  // With two headings on the row, there's no telling whose name is being typed.
  if other == "== b" and timing is :while_joined { return }

  pair = if is_below { "{other}\n== a" } else { "== a\n{other}" }
  script = script_file.read("-> a\n{pair}\n-> a\n-> b")
  row: Size = if is_below { 2 } else { 1 }
  var plain = Editor.new(script), editor = Editor.new(script)
  plain.type_at(row, 4, added)

  if timing is :before_join { editor.type_at(row, 4, added) }
  var seam = editor.text(1).size
  editor.move_to(Position { row, offset: if is_below { 0 } else { seam } })
  editor.delete(if is_below { :back } else { :forward })
  if timing is :while_joined {
    editor.type_at(1, if is_below { seam + 4 } else { seam }, added)
    if not is_below { seam += added.size }
  }

  editor.type_at(1, seam, "\n")
  if timing is :after_split { editor.type_at(row, 4, added) }
  expect editor.whole_text() == plain.whole_text()
}

// The rest of these tests press keys in the whole program, where completion and saving play a part.

// The file of a script whose choices were written before their passages.
fn inn_choices(rest: Str, first_target: Str = "inn") -> Text {
  """
    == dock
    * Go in. -> {first_target} #id:L0001
    * Sneak round. -> inn_yard #id:L0002
    {rest}
    #next-id:L0004

    """
}

// The same, with a third choice that leads to a passage of this name.
fn inn_choices_and(name: Str) -> Text {
  inn_choices("* Wait. -> {name} #id:L0003\n== {name}\n-> END")
}

// Presses the keys at the bottom of the script, and returns what's then saved.
fn after_keys(script: Str, keys: Str) -> Text? {
  write_file("a.dlg", script)
  editor = start_editor()
  editor.type_text("{holding(:ctrl, end_key)}{keys}{ctrl('s')}{ctrl('q')}")
  expect editor.wait_for_exit(5s) == 0
  read_file("a.dlg")
}

test "completing a new heading leaves the choice without a passage as a dead end" with scenarios {
  with_program(() => {
    write_file("a.dlg", inn_choices(""))
    editor = start_editor()
    press(editor, "{holding(:ctrl, end_key)}== inn\t", "== inn_yard")
    expect screen(editor).contains("2 ■ * Go in. -> inn ")

    press(editor, ctrl('e'), "Not exported: line 2: Dead end: there's no passage called inn.")
    expect read_file("a.dlg") == inn_choices("== inn_yard") and read_file("a.json") is none
  })
}

test "a new heading takes no jumps along after a move within its row, or a save" with scenarios {
  keys = each("== inn{left}{right}_yard", "== nn{left}{left}i{end_key}{ctrl('s')}_yard")
  with_program(() => {
    expect after_keys(inn_choices(""), keys) == inn_choices("== inn_yard")
  })
}

test "a new heading takes no jumps along when its keys are undone and redone" with scenarios {
  (keys, name) = each(
    ("", "inn"),
    ("\t", "inn_yard"),
    ("\t{ctrl('z')}", "inn"),
    ("\t{ctrl('z')}{ctrl('y')}", "inn_yard"),
    ("\t{ctrl('z')}{ctrl('y')}{ctrl('z')}", "inn"),
    ("\t{ctrl('z')}{ctrl('y')}{ctrl('z')}{end_key}_bar", "inn_bar"),
  )
  with_program(() => {
    expect after_keys(inn_choices(""), "== inn{keys}") == inn_choices("== {name}")
  })
}

test "a retyped heading takes no jumps from a name that it had along the way" with scenarios {
  (keys, name) = each(
    ("\t", "inn_yard"),
    ("\t{ctrl('z')}{ctrl('z')}", "stub"),
    ("{left.repeat(3)}old_", "old_inn"),
  )
  with_program(() => {
    expect after_keys(inn_choices_and("stub"), "{up}{end_key}{backspace.repeat(4)}inn{keys}")
      == inn_choices_and(name)
  })
}

test "jumps follow a new heading once the caret has left it and come back" with scenarios {
  with_program(() => {
    expect after_keys(inn_choices(""), "== inn\r-> END{up}{end_key}_bar")
      == inn_choices("== inn_bar\n-> END", first_target: "inn_bar")
  })
}

test "jumps follow a new heading that's renamed at once by Ctrl-R" with scenarios {
  with_program(() => {
    expect after_keys(inn_choices(""), "== inn{ctrl('r')}{ctrl('u')}tavern\r")
      == inn_choices("== tavern", first_target: "tavern")
  })
}
