// A tag gives its line an identifier or is marked as a mistake, wherever it's written.
import ./clips { Position }
import ./document { Document }
import ./editor { Editor }
import ./export
import ./helpers { sheet_of }
import ./outline { Outline }
import ./refusal { Refusal }
import ./script_file { IdLimit }

// The first of these rows is row 1.
fn file_with(rows: Str, next_id: Int = 2) -> Text {
  "== a\n{rows}\n-> END\n#next-id:L000{next_id}\n"
}

fn mistakes(script: Document) -> List<Size> { Outline.new(script.texts()).mistakes.keys() }

fn says_to_remove(script: Document, row: Size) -> Bool {
  Outline.new(script.texts()).mistakes.get(row) is some(mistake)
    and mistake.message().starts_with("Remove")
}

test "a tag that isn't at the end leaves the words, and is saved at the end" {
  (row, text, speaker, words) = each(
    ("Ann: Hello. #id:L0001 Come in.", "Ann: Hello. Come in.", "Ann", "Hello. Come in."),
    ("Ann: Hello #id:L0001!", "Ann: Hello!", "Ann", "Hello!"),
    ("Ann: Hello.\t#id:L0001", "Ann: Hello.", "Ann", "Hello."),
    ("Ann: Hello.#id:L0001", "Ann: Hello.", "Ann", "Hello."),
    ("Ann: Hello.  #id:L0001 Hi.", "Ann: Hello.  Hi.", "Ann", "Hello.  Hi."),
    ("* Go #id:L0001 on -> END", "* Go on -> END", "", "Go on"),
  )
  script = script_file.read(file_with(row))
  expect mistakes(script).is_empty()
  expect script_file.write(script) == file_with("{text} #id:L0001")
  expect sheet_of(file_with(row)).lines()[1..] == ["L0001,{speaker},a,{words}"]

  exported = export.to_json(script)
  expect exported.contains(`"id": "L0001"`) and exported.contains("\"text\": \"{words}\"")
}

test "a second tag is a mistake until it's erased, and the line keeps the last" {
  saved = file_with("Ann: Hi. #id:L0001 Bo: Yo. #id:L0002", next_id: 3)
  var editor = Editor.new(script_file.read(saved))
  expect editor.document.lines[1].id == 2 and says_to_remove(editor.document, 1)
  expect export.to_json(editor.document) fails Refusal { row: 1, .. }
  expect sheet_of(saved) fails Refusal { row: 1, .. }

  editor.move_to(Position { row: 1, offset: "Ann: Hi. ".size })
  for _ in 0.."#id:L0001 ".size { editor.delete(:forward) }
  expect editor.text(1) == "Ann: Hi. Bo: Yo." and editor.document.lines[1].id == 2
  expect mistakes(editor.document).is_empty()
}

test "a counter that can't be read is a mistake" {
  expect says_to_remove(script_file.read("== a\n#next-id:2\n-> END"), 1)
}

test "a tag in the middle of a comment is just text" {
  saved = file_with("// see #id:L0001 below\nAnn: Hi. #id:L0001")
  script = script_file.read(saved)
  expect mistakes(script).is_empty() and script.lines[2].id == 1
  expect script_file.write(script) == saved
}

test "a tag among the words can be repeated or too long, like one at the end" {
  repeated = script_file.read(file_with("Ann: Hi #id:L0001 there\nBo: Yo #id:L0001"))
  expect repeated.lines.map(line => line.id) == [none, 1, 2, none]
  expect script_file.read("Ann: New\nAnn: Hi #id:L0005 there").lines.map(line => line.id) == [6, 5]

  long = "#id:L1000000000000000"
  row = each("Ann: Hi {long} there", "Ann: Hi #id:L0001\t{long}", "* Go {long} on -> END")
  expect script_file.read(file_with(row)) fails IdLimit.too_high(1)
  expect script_file.read("// Hi {long} there").texts() == ["// Hi {long} there"]
}

table Spoken | text: Str {
  speech     | "Old Ann: Ça va?"
  guarded    | "[if met] Ann: Hi"
  choice     | "* [if met] Go on -> END"
}

table Addition | text: Str {
  word         | " more"
  sign         | "!"
  tab          | "\t"
  speaker      | " Bo:"
  arrow        | " -> a"
  accent       | "é"
  hash         | " #idea"
  scrap        | " #id:L?"
  counter      | "#next-id:L0009"
}

type Additions = List<Addition> where it.size <= 5

test "wherever a line's tag stands, and whatever is added to the line, it's the same line" (
  spoken: Spoken,
  gap: u8,
  pick: u8,
  is_at_end: Bool,
  additions: Additions,
) {
  added = additions.map(each => copy each.text).join("")
  head = if is_at_end { spoken.text } else { spoken.text.first_bytes(pick % spoken.text.size) }
  (space, tail) = ([" ", "\t", ""][gap % 3], spoken.text[head.size..] + added)
  text = if space.is_empty() { head.trim_suffix(" ") + tail } else { head + tail }

  // With its tag in the middle, a line that's been made unreadable isn't known for speech.
  if not is_at_end and not document.is_spoken(text) { return }

  script = script_file.read("~ fact met\n" + file_with("{head}{space}#id:L0001{tail}"))
  expect script.lines[2].id == 1 and script.next_id == 2
  expect script.lines[2].text.trim_end() == text.trim_end()
  expect script_file.read(script_file.write(script)) == script
  expect says_to_remove(script, 2) == additions.any(each => each is :scrap | :counter)
}

test "wherever a tag is left in a line, it's marked, and the line keeps its identifier" {
  (text, left) = (each(Spoken.all).text, each("#id:L0002", "#id:", "#next-id:L0002", "#next-id:"))
  for at in 0..=text.size {
    if not text.is_boundary(at) { continue }

    row = "{text[..at]}{left}{text[at..]} #id:L0001"
    script = script_file.read("~ fact met\n" + file_with(row))
    expect says_to_remove(script, 2) and script.lines[2].id == 1
    expect export.to_json(script) fails Refusal { row: 2, .. }
  }
}
