import ./chart { Chart }
import ./clips { Position }
import ./editor { Editor }
import ./script_file

const harbor = """
  == dock
  Ann: This way -> dock
  * Stay at the dock -> dock
  * Go -> dock2
  == dock2
  ~ fact dock
  [if dock]->dock
  // -> dock
  -> do
  """

// What `harbor` should be once its first passage has this name.
fn harbor_with(name: Str) -> Text {
  harbor.replace_first("== dock", "== {name}")
    .replace("dock -> dock", "dock -> {name}")
    .replace("]->dock", "]->{name}")
}

fn at_first_heading() -> Editor {
  var editor = Editor.new(script_file.read(harbor))
  editor.move_to(editor.end_of(0))
  editor
}

fn Editor.whole_text(self) -> Text { @document.texts().join("\n") }

test "a rename changes the jumps to the passage, and no other text or identifier" {
  var editor = at_first_heading()
  editor.rename_passage(0, " quay ")
  expect editor.whole_text() == harbor_with("quay")
  expect editor.document.lines.map(line => line.id)
    == at_first_heading().document.lines.map(line => line.id)
  editor.undo()
  expect editor.document == at_first_heading().document
}

test "a name that's taken, reserved or malformed is refused" {
  var editor = at_first_heading()
  expect editor.rename_passage(0, "dock2") fails :repeated_passage("dock2")
  expect editor.rename_passage(0, each("END", "", "a b")) fails :malformed(_)
  expect editor.whole_text() == harbor
}

test "jumps follow a heading that's retyped, past names that other jumps use" {
  var editor = at_first_heading()
  for _ in 0..4 { editor.delete(:back) }
  for key in "dock23".chars { editor.insert("{key}") }
  expect editor.whole_text() == harbor_with("dock23")
  editor.undo()
  expect editor.whole_text() == harbor
}

test "jumps wait while the new name is taken, even if the caret goes to look" {
  var editor = at_first_heading()
  editor.insert("2")
  expect editor.whole_text() == harbor.replace_first("== dock", "== dock2")
  editor.move_to(Position { row: 4 })
  editor.move_to(editor.end_of(0))
  editor.insert("3")
  expect editor.whole_text() == harbor_with("dock23")
}

test "a rename mends a name that's taken, and leaves the other passage's jumps alone" {
  var editor = at_first_heading()
  editor.insert("2")
  editor.rename_passage(0, "quay")
  expect editor.whole_text() == harbor_with("quay")
}

test "renaming a copy of a passage leaves the original's jumps alone" {
  var editor = at_first_heading()
  editor.duplicate_lines()
  editor.move_to(editor.end_of(each(0, 1)))
  for key in "_old".chars { editor.insert("{key}") }
  expect editor.whole_text().replace("== dock_old\n", "") == harbor
}

test "a new heading takes no jumps along as it's typed" {
  var editor = at_first_heading()
  editor.move_to(editor.end_of(8))
  for key in "\n== door".chars { editor.insert("{key}") }
  expect editor.whole_text() == "{harbor}\n== door"
}

type Name = a | aa | b | ab

test "a rename never changes where play goes" (jumps: [List<Name>; 3], renamed: u8, name: Name) {
  var script = ""
  for number, targets in jumps {
    script.add("== {Name.all[number].name}\n")
    for target in targets {
      script.add("* a -> {if target is :ab { "END" } else { target.name }}\n")
    }
  }

  before = Outline.new(script.lines())
  var editor = Editor.new(script_file.read(script))
  editor.rename_passage(before.passages.values()[renamed % 3], name.name) catch _ {
    expect name is not :ab
  }

  expect Chart.of(Outline.new(editor.document.texts())) == Chart.of(before)
}
