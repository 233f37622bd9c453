import ./helpers { type_keys }

// Its lines have the identifiers 1, 2 and 3.
fn three_lines() -> Editor { Editor.new(script_file.read("A: one\nA: two\nA: three")) }

fn at(row: Size, offset: Size) -> Position { Position { row, offset } }

fn Editor.summary(self) -> Text {
  @document.lines
    .map(line => if line.id is some(id) { "{line.text}#{id}" } else { line.text })
    .join("|")
}

test "a line keeps its identifier when it's erased and typed again" {
  var editor = three_lines()
  editor.move_to(editor.end_of(1))
  if each(true, false) {
    for _ in 0..6 { editor.delete(:back) }
  } else {
    editor.move_to(at(1, 0), is_selecting: true)
  }

  type_keys(edit editor, "B: other\nB: more")
  expect editor.summary() == "A: one#1|B: other#2|B: more#4|A: three#3"
}

test "a new line that's typed in front of an old one doesn't take its identifier" {
  var editor = three_lines()
  editor.move_to(at(1, 0))
  type_keys(edit editor, "\nB: new\n")
  expect editor.summary() == "A: one#1||B: new#4|A: two#2|A: three#3"
}

test "when a line is split, the part with the speaker keeps the identifier" {
  var editor = three_lines()
  editor.move_to(at(2, 5))
  type_keys(edit editor, "\nB: ")
  editor.move_to(at(0, 0))
  type_keys(edit editor, "[if a] \n")
  expect editor.summary() == "[if a] |A: one#1|A: two#2|A: th#3|B: ree#4"
}

test "words typed after a speaker or a star reword that line, even if the old ones are split off" {
  (lead, ending) = each(("Ann: ", ""), ("* ", " -> END"))
  var editor = Editor.new(script_file.read("{lead}Old{ending}"))
  editor.move_to(at(0, lead.size))
  type_keys(edit editor, "New{ending}\n{lead}")
  expect editor.summary() == "{lead}New{ending}#1|{lead}Old{ending}#2"
}

test "lines that are joined by mistake and split again are as they were" {
  var editor = three_lines()
  for row in [2, 1] {
    editor.move_to(at(row, 0))
    editor.delete(:back)
  }

  expect editor.summary() == "A: oneA: twoA: three#1"

  for row in [0, 1] {
    editor.move_to(at(row, 6))
    editor.insert("\n")
  }

  expect editor.document == three_lines().document
}

test "erasing a line from the start of the one below leaves that one its own identifier" {
  var editor = three_lines()
  editor.move_to(at(2, 0))
  for _ in 0..7 { editor.delete(:back) }
  expect editor.summary() == "A: one#1|A: three#3"
}

test "erasing a comment from the start of a line with the same words leaves that its identifier" {
  var editor = Editor.new(script_file.read("// A: yes #id:L0001\nA: yes #id:L0002"))
  editor.move_to(at(1, 0))
  for _ in 0..10 { editor.delete(:back) }
  expect editor.summary() == "A: yes#2"
}

test "a line that's pasted beside another keeps its identifier when the other is erased" {
  (offset, direction) = each((0, Direction.forward), (6, Direction.back))
  var editor = three_lines()
  editor.select(at(0, 0), editor.end_of(0))
  editor.cut()
  editor.move_to(at(1, offset))
  editor.paste()
  editor.move_to(at(1, 6))
  for _ in 0..6 { editor.delete(direction) }
  expect editor.summary() == "|A: one#1|A: three#3"
}

test "a line that was split and joined keeps its identifier when its speaker is retyped" {
  var editor = three_lines()
  editor.move_to(at(0, 3))
  editor.insert("\n")
  for _ in 0..4 { editor.delete(:back) }
  type_keys(edit editor, "B: ")
  expect editor.summary() == "B: one#1|A: two#2|A: three#3"
}

test "three lines that are joined from the top, and split from the top, are as they were" {
  var editor = three_lines()
  for _ in 0..2 {
    editor.move_to(editor.end_of(0))
    editor.delete(:forward)
  }

  for row in [0, 1] {
    editor.move_to(at(row, 6))
    editor.insert("\n")
  }

  expect editor.document == three_lines().document
}

test "three lines that are joined and split are as they were, even if some say the same" {
  script = script_file.read("A: yes\n{each("A: yes", "B: no?")}\nA: yes")
  var editor = Editor.new(script)
  for _ in 0..2 {
    editor.move_to(editor.end_of(0))
    editor.delete(:forward)
  }

  for row in [0, 1] {
    editor.move_to(at(row, 6))
    editor.insert("\n")
  }

  expect editor.document.lines == script.lines
}

test "joined lines get their identifiers back after a split in the wrong place" {
  var editor = three_lines()
  editor.move_to(at(1, 0))
  for offset in [7, 6] {
    editor.delete(:back)
    editor.move_to(at(0, offset))
    editor.insert("\n")
  }

  expect editor.summary() == three_lines().summary()
}

test "a line that's commented out for a second time keeps its identifier from one typed above" {
  var editor = Editor.new(script_file.read("A: yes"))
  for line in ["B: no", "// A: yes", "B: new"] {
    start = at(editor.last_row(), 0)
    for keys in ["// ", "{line}\n"] {
      editor.move_to(start)
      type_keys(edit editor, keys)
    }

    for _ in 0..3 { editor.delete(:forward) }
  }

  expect editor.summary() == "B: no#2|// A: yes|B: new#3|A: yes#1"
}

test "a joined line gets its identifier back after a move, or a split that's undone" {
  var editor = three_lines()
  editor.move_to(at(2, 0))
  editor.delete(:back)
  editor.insert("\n")
  editor.undo()
  editor.cut()
  editor.move_to(at(0, 0))
  editor.paste()
  editor.move_to(at(0, 6))
  editor.insert("\n")
  expect editor.summary() == "A: two#2|A: three#3|A: one#1|"
}

test "a new line with the words of one that was cut doesn't take its identifier" {
  var editor = three_lines()
  editor.move_to(at(1, 0))
  editor.delete(:back)
  if each(true, false) { editor.insert("\n") } else { editor.undo() }
  editor.cut()
  editor.move_to(at(each(0, 1), 0))
  type_keys(edit editor, "A: two\n")
  expect editor.summary().contains("A: two#4")
  editor.paste()
  expect editor.summary().contains("A: two#4|A: two#2")
}

test "a line that's joined to its twin or to a comment, and split again, is as it was" {
  script = script_file.read("{each("A: yes", "// A: no")} #id:L0001\nA: yes #id:L0002")
  var editor = Editor.new(script)
  editor.move_to(at(1, 0))
  editor.delete(:back)
  editor.insert("\n")
  expect editor.document == script
}

test "a comment that's joined to its untagged twin, and split again, keeps its identifier" {
  script = script_file.read("// A: yes #id:L0001\n// A: yes")
  var editor = Editor.new(script)
  editor.move_to(at(1, 0))
  editor.delete(:back)
  editor.insert("\n")
  expect editor.document == script
}

test "twins that are commented out, joined and split still have their own identifiers" {
  var editor = Editor.new(script_file.read("A: yes\nA: yes"))
  for row in [0, 1] {
    editor.move_to(at(row, 0))
    type_keys(edit editor, "//")
  }

  editor.move_to(at(1, 0))
  editor.delete(:back)
  editor.insert("\n")
  editor.move_to(at(0, 2))
  for _ in 0..2 { editor.delete(:back) }
  expect editor.summary() == "A: yes#1|//A: yes#2"
}

test "a line that's moved in behind another's condition keeps its own identifier" {
  var editor = Editor.new(script_file.read("B: two\n[if a] A: one"))
  editor.select(at(0, 0), editor.end_of(0))
  editor.cut()
  editor.select(at(1, 7), editor.end_of(1))
  editor.paste()
  expect editor.summary() == "|[if a] B: two#1"
}

test "a new line that's typed between a condition and its words doesn't take their identifier" {
  var editor = Editor.new(script_file.read("[if a] A: one"))
  editor.move_to(at(0, 7))
  type_keys(edit editor, "B: new\n")
  expect editor.summary() == "[if a] B: new#2|A: one#1"
}

test "erasing back to the condition of the line above leaves a line its own identifier" {
  var editor = Editor.new(script_file.read("[if a] A: one\nB: two"))
  editor.move_to(at(1, 0))
  for _ in 0..7 { editor.delete(:back) }
  expect editor.summary() == "[if a] B: two#2"
}

type Arrival = typed | cut | copied | from_below

type Room = beside | selected | erased_first | erased_after

// Brings other words to where those of the first line begin, and returns the identifiers.
fn ids_after(lead: Str, arrival: Arrival, room: Room, words: Str) -> List<Size?> {
  var editor = Editor.new(script_file.read("{lead}A: one\n{words}"))
  editor.select(at(1, 0), editor.end_of(1))
  if arrival is :cut { editor.cut() } else { editor.copy_selection() }

  editor.move_to(at(0, lead.size))
  if room is :selected { editor.move_to(editor.end_of(0), is_selecting: true) }
  if room is :erased_first {
    for _ in 0..6 { editor.delete(:forward) }
  }

  match arrival {
    :typed => type_keys(edit editor, words)
    :cut | :copied => editor.paste()
    :from_below => {
      editor.move_to(at(1, 0))
      while editor.caret != at(0, lead.size) { editor.delete(:back) }
    }
  }

  if room is :beside { editor.insert("\n") }
  if room is :erased_after {
    for _ in 0..6 { editor.delete(:forward) }
  }

  editor.document.lines.map(line => line.id)
}

test "however words come to stand after a condition, the identifiers are as they'd be without it" {
  (arrival, room) = (each(Arrival.all), each(Room.all))
  words = each("B: two", "A: one", "* Go -> END")
  expect ids_after(each("[if a] ", "  [if a and not b]", "[if a] [if b] "), arrival, room, words)
    == ids_after("", arrival, room, words)
}

test "a copy that's pasted beside its original, and then split off, is still the copy" {
  (offset, expected) = each((0, "|A: one#4|A: one#1|"), (6, "|A: one#1|A: one#4|"))
  var editor = three_lines()
  editor.insert("\n")
  editor.select(at(1, 0), at(1, 6))
  editor.copy_selection()
  editor.move_to(at(1, offset))
  editor.paste()
  editor.move_to(at(1, 6))
  editor.insert("\n")
  expect editor.summary().starts_with(expected)
}

test "a line keeps its identifier when it's cut and pasted, however it's selected" {
  (from, to, place) = each(
    (at(0, 2), at(0, 2), at(1, 4)),
    (at(0, 0), at(1, 0), at(1, 0)),
    (at(0, 3), at(1, 3), at(1, 3)),
    (at(1, 0), at(2, 0), at(0, 0)),
  )
  var editor = three_lines()
  editor.select(from, to)
  editor.cut()
  editor.move_to(place)
  editor.paste()
  expect editor.summary() == "A: two#2|A: one#1|A: three#3"
}

test "words that are cut take the identifier with them, for one paste" {
  var editor = three_lines()
  editor.select(at(0, 0), editor.end_of(0))
  editor.cut()
  type_keys(edit editor, "B: new")
  editor.move_to(editor.end_of(2))
  for _ in 0..2 {
    editor.insert("\n")
    editor.paste()
  }

  expect editor.summary() == "B: new#4|A: two#2|A: three#3|A: one#1|A: one#5"
}

test "any text that's cut and pasted straight back is as it was" {
  var editor = three_lines()
  editor.select(at(each(0..3), each(0..7)), at(each(0..3), each(0..7)))
  if not editor.has_selection() { return }
  editor.cut()
  editor.paste()
  expect editor.summary() == three_lines().summary()
}

// Rows of every kind, with and without identifiers, that begin or end as others do.
table Row      | saved: Str {
  speech       | "A: yes"
  longer       | "A: yes sir"
  guarded      | "[if a] A: yes"
  guarded_jump | "[if a] -> dock"
  choice       | "* No -> dock"
  jump         | "-> dock"
  heading      | "== dock"
  short_name   | "== do"
  comment      | "// A: yes"
  cut_out      | "// A: yes #id:L0007"
  condition    | "[if a]  #id:L0008"
  erased       | " #id:L0009"
  blank        | ""
}

// What the writer does between a cut and its paste, none of which edits the script.
type Pause = no_pause | looks_around | undoes_and_redoes | pastes_and_undoes

fn Editor.ids(self) -> List<Size?> { @document.lines.map(line => line.id) }

test "whatever is cut and pasted straight back, every line has the identifier that it had" (
  rows: [Row; 4],
  ends: [(u8, u8); 2],
  pause: Pause,
) {
  var editor = Editor.new(script_file.read(rows.map(row => "{row.saved}\n").join("")))
  places = ends.map(((row, offset)) => at(row % 4, offset % (editor.text(row % 4).size + 1)))
  (before, first_new) = (editor.ids(), editor.document.next_id)
  editor.select(places[0], places[1])
  if not editor.has_selection() { return }

  editor.cut()
  place = editor.caret
  match pause {
    :no_pause => {}
    :looks_around => for to in [at(0, 0), editor.end_of(editor.last_row()), place] {
      editor.move_to(to)
    }
    :undoes_and_redoes => {
      editor.undo()
      editor.redo()
    }
    :pastes_and_undoes => {
      editor.paste()
      editor.undo()
    }
  }

  editor.paste()
  expect editor.ids() == before

  for _ in 0..2 { editor.undo() }
  expect editor.ids() == before
  for _ in 0..2 { editor.redo() }
  expect editor.ids() == before

  // A second paste is a copy, so the rows in the middle of it are new.
  start = editor.caret.row
  editor.paste()
  for row in start + 1..editor.caret.row {
    expect editor.ids()[row].map(id => id >= first_new) else true
  }
}

test "a copy gets a new identifier, even just above its original" {
  var editor = three_lines()
  editor.copy_selection()
  editor.paste()
  editor.duplicate_lines()
  expect editor.summary() == "A: one#4|A: one#1|A: one#5|A: two#2|A: three#3"
}

test "pasting lines over themselves changes nothing" {
  var editor = three_lines()
  editor.select(at(0, each(0, 4, 6)), at(2, each(0, 4, 8)))
  editor.copy_selection()
  editor.paste()
  expect editor.document == three_lines().document
}

test "text from another program is a copy, whatever tags it has" {
  var editor = three_lines()
  editor.insert("A: two #id:L0002\r\n== b\r#next-id:L0009")
  expect editor.summary() == "A: two#4|== b|A: one#1|A: two#2|A: three#3"
}

test "lines move up and down with their identifiers, and stop at the ends" {
  var editor = three_lines()
  editor.select(at(0, 0), at(2, 0))
  for _ in 0..2 { editor.move_lines(:forward) }
  expect editor.summary() == "A: three#3|A: one#1|A: two#2"
  for _ in 0..2 { editor.move_lines(:back) }
  expect editor.document == three_lines().document
}

test "the caret moves by whole characters and words" {
  var editor = Editor.new(script_file.read("Zoe\u{301}: hi there"))
  editor.move_to(at(0, 2))
  expect editor.beside_caret(:forward) == at(0, 5)
  editor.move_to(at(0, 5))
  expect editor.beside_caret(:back) == at(0, 2)
  editor.move_to(at(0, 7))
  expect editor.word_beside_caret(:back) == at(0, 0)
    and editor.word_beside_caret(:forward) == at(0, 9)
}

test "undo takes back a word at a time, and redo gives a line the same identifier" {
  var editor = Editor.new(script_file.read(""))
  type_keys(edit editor, "A: one two")
  editor.undo()
  expect editor.summary() == "A: one#1" and editor.caret == at(0, 6)
  for _ in 0..3 { editor.undo() }
  expect editor.summary() == ""
  for _ in 0..4 { editor.redo() }
  expect editor.summary() == "A: one two#1"
}

test "a line that's written after an undo doesn't get the undone line's identifier" {
  var editor = Editor.new(script_file.read(""))
  editor.insert("A: one")
  editor.undo()
  editor.insert("B: two")
  editor.redo()
  expect editor.summary() == "B: two#2"
}

type Action =
  | place(row: u8, offset: u8, is_selecting: Bool)
  | write(u8)
  | erase(Direction)
  | move_lines(Direction)
  | copy_selection
  | cut
  | paste
  | duplicate
  | undo
  | redo

fn Editor.perform(edit self, action: Action) {
  match action {
    :place(row, offset, is_selecting) => {
      end = @end_of(row % @document.lines.size)
      @move_to(at(end.row, unicode.grapheme_start(@text(end.row), offset % 9)), is_selecting)
    }
    :write(piece) => @insert(["é", "\n", "B: ", "\n== a\n-> a"][piece % 4])
    :erase(direction) => @delete(direction)
    :move_lines(direction) => @move_lines(direction)
    :copy_selection => @copy_selection()
    :cut => @cut()
    :paste => @paste()
    :duplicate => @duplicate_lines()
    :undo => @undo()
    :redo => @redo()
  }
}

// Copying a line, pasting it and joining the two doubles it, so hundreds of actions can make
// gigabytes.
type Actions = List<Action> where it.size <= 40

test "any edits can be undone and redone, identifiers included" (actions: Actions) {
  var editor = three_lines()
  for action in actions { editor.perform(action) }
  editor.insert("!")
  edited = editor.document.lines

  for _ in 0..=actions.size { editor.undo() }
  expect editor.document.lines == three_lines().document.lines
  for _ in 0..=actions.size { editor.redo() }
  expect editor.document.lines == edited
}
