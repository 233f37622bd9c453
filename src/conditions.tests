// A condition is either obeyed or marked as a mistake, wherever it's written.
import ./analysis { Analysis }
import ./clips { Position }
import ./document { Document }
import ./editor { Editor }
import ./export
import ./helpers { marks, rows_of, type_keys }
import ./outline { Outline }
import ./play { Playthrough }
import ./refusal { Refusal }
import ./script_file
import ./sheet
import ./syntax { Typed }

// The first of these rows is row 4, on line 5. There, `met` is true and `paid` is false.
fn after_meeting(rows: [Str]) -> Document {
  script_file.read("~ fact met\n~ fact paid\n== dock\n~ set met\n{rows.join("\n")}")
}

test "speech and choices are only played if all of their conditions hold" {
  script = after_meeting([
    "[if met] [if paid] Ann: Thanks.",
    "[if met] [if not paid] Ann: Pay up.",
    "* [if met] [if paid] Board. -> END",
    "* Leave. -> END",
  ])
  expect marks(Analysis.new(script.texts())) == "5× 7×"

  paths = Analysis.new(script.texts()).paths else panic("too many facts")
  game = Playthrough.from_row(paths, 2) else panic("the start is reachable")
  expect rows_of(game.transcript) == [3, 5] and game.offers(paths.chart) == [7]

  exported = export.to_json(script).words().list().join("")
  when = `"when":[{"fact":"met","value":true},{"fact":"paid","value":true}]`
  expect exported.contains(`"speaker":"Ann","text":"Thanks.",` + when)
  expect exported.contains(`"text":"Board.","to":"END",` + when)
}

test "commands and jumps can have several conditions too" {
  rows = ["[if met] [if not paid] ~ set paid", "[if met] [if paid] -> END", "Ann: Stay.", "-> END"]
  script = after_meeting(rows)
  expect marks(Analysis.new(script.texts())) == "7× 8×"
  expect Analysis.new(script.texts()).knowledge_at(5)?.values() == [:always, :always]

  misspelled = after_meeting([rows[0], "[if met] [if pad] -> END", rows[2], rows[3]])
  expect Analysis.new(misspelled.texts()).findings[5] == [:mistake(:unknown_fact("pad"))]
}

test "a condition among the words is a mistake, and the line keeps its identifier meanwhile" {
  script = after_meeting([
    "Ann: [if paid] Thanks. #id:L0001",
    "Ann [if paid]: Thanks. #id:L0002",
    "Ann: [sighs] Well. #id:L0003",
    "// [if paid] later",
    "* Board. [if paid] -> END #id:L0004",
    "* Leave. -> END #id:L0005",
  ])
  expect marks(Analysis.new(script.texts())) == "5! 6! 9!"
  expect export.to_json(script) fails Refusal { row: 4, .. }

  var editor = Editor.new(script_file.read(script_file.write(script)))
  editor.select(Position { row: 4 }, editor.end_of(4))
  type_keys(edit editor, "[if paid] Ann: Thanks.")
  expect editor.document.lines[4..].map(line => line.id) == [1, 2, 3, none, 4, 5]
}

test "a choice with a condition among its words still follows a rename" {
  var editor = Editor.new(after_meeting(["* Board. [if paid] -> dock"]))
  editor.rename_passage(2, "quay")
  expect editor.text(4) == "* Board. [if paid] -> quay"
}

// Each · stands for the space.
fn spaced_script(third_row: Str, space: Str) -> Document {
  rows = [
    "~ fact met",
    "== a",
    third_row,
    "* [if not met]·[if·met] Pay. -> END",
    "* [·if·not·met] Ça va·? -> END",
  ]
  script_file.read(rows.join("\n").replace("·", space))
}

test "a condition with a no-break or a wide space is obeyed, and words keep theirs" {
  space = each("\u{a0}", "\u{3000}")
  script = spaced_script("[if not met] [if·met] Ann: Hi.", space)
  expect marks(Analysis.new(script.texts())) == "3× 4×"
  expect sheet.to_csv(script, script.next_id).lines()[1..] == ["L0003,,a,Ça va{space}?"]

  exported = export.to_json(script).words().list().join("")
  when = `"when":[{"fact":"met","value":false},{"fact":"met","value":true}]`
  expect exported.contains(`"speaker":"Ann","text":"Hi.",` + when)
}

test "a condition with a no-break or a wide space is a mistake among the words" {
  script = spaced_script("Ann: [if·met] Hi.", each("\u{a0}", "\u{3000}"))
  expect marks(Analysis.new(script.texts())) == "3! 4×"
  expect export.to_json(script) fails Refusal { row: 2, .. }
}

// A condition can stand at each ^, and can't at each %.
table Form | text: Str {
  speech   | "^Old %Ann%:% [sighs] %Well%.% [iffy]%"
  choice   | "^*^ ^Go %[off]% -> in %->% END%"
  jump     | "^-> END"
  command  | "^~ set met"
}

table Condition | text: Str                 | tests: Str {
  plain         | "[if met] "               | "met"
  tight         | "[if not paid]"           | "not paid"
  double        | " [if paid and not met] " | "paid and not met"
  padded        | "[ if paid ]"             | "paid"
  tabbed        | "[if\tmet]\t"             | "met"
}

type Insertions = List<(u8, Condition)> where 1 <= it.size <= 4

test "wherever conditions are written, they count as one or the line is a mistake" (
  form: Form,
  insertions: Insertions,
  may_stray: Bool,
) {
  pattern = if may_stray { copy form.text } else { form.text.replace("%", "") }
  places = pattern.count("^") + pattern.count("%")
  var line = "", bare = "", tests = List<Text>(), place = 0, has_stray = false
  for c in pattern.chars {
    if c is not '^' | '%' {
      line.push_char(c)
      bare.push_char(c)
      continue
    }

    for (pick, condition) in insertions {
      if pick % places != place { continue }
      line.add(condition.text)
      tests.push(condition.tests)
      if c == '%' { has_stray = true }
    }

    place += 1
  }

  outline = Outline.new(after_meeting([line]).texts())
  expect outline.is_playable(4) == not has_stray
  if has_stray {
    expect outline.mistakes[4].message().starts_with("A condition goes")
  } else {
    expect outline.lines[4] == syntax.parse("[if {tests.join(" and ")}] {bare}")
  }
}

// Unicode's White_Space characters, but for the line feed.
const spaces: List<Char> = (
  " \t\x0b\x0c\r\u{85}\u{a0}\u{1680}\u{2000}\u{2001}\u{2002}\u{2003}\u{2004}\u{2005}\u{2006}"
    + "\u{2007}\u{2008}\u{2009}\u{200a}\u{2028}\u{2029}\u{202f}\u{205f}\u{3000}"
).char_list()

// Each · is a space in a condition, or on the way to one.
table Spaced   | text: Str {
  speech       | "·[·if·met·and·not·paid·]·[if··paid]·[·if·met] Ann: Hi"
  choice       | "[if·met]·[if·paid]·*·[if·not·met]·[if·paid] Go -> END"
  starred      | "*·[if·met] Go -> END"
  jump         | "[if·met]·[if·paid] -> END"
  command      | "[if·met]·[if·paid] ~ set met"
  entry        | "[if·met]·[if·paid] ~ entry dock"
  half_written | "[if·met]·[if·paid·or·met] Ann: Hi"
  in_speaker   | "Ann [·if·met]: Hi"
  in_words     | "[if·met] Ann: Hi [if·paid]"
  never_closed | "* Go [if·met -> END"
  after_arrow  | "* Go -> [·if·met] END"
}

test "in and between conditions, any mix of spaces is read as ordinary ones are" (
  line: Spaced,
  picks: [u8; 16],
) {
  var spaced = ""
  for at, piece in line.text.split_text("·") {
    if at > 0 { spaced.push_char(spaces[picks[at] % spaces.size]) }
    spaced.add(piece)
  }

  (found, plain) = (after_meeting([spaced]), after_meeting([line.text.replace("·", " ")]))
  expect marks(Analysis.new(found.texts())) == marks(Analysis.new(plain.texts()))

  (outline, expected) = (Outline.new(found.texts()), Outline.new(plain.texts()))
  expect outline.mistakes == expected.mistakes and outline.lines[4].tests == expected.lines[4].tests
  if outline.mistakes.is_empty() { expect outline.lines == expected.lines }
}

test "words keep their own spaces, with a condition or without" {
  (lead, space) = (each("", "[if met] "), each(spaces.filter(c => c > '\x7f')))
  words = "{space}[sighs]{space}Ça{space}va{space}"
  expect syntax.parse("{lead}{words}: {words}").statement == :speech(words, words)
  expect syntax.parse("* {lead}{words} -> END").statement == :choice(words, "END")
}

test "other brackets after the conditions are words" {
  (lead, aside) = (each("[if met]", "[if met] [if paid]"), each("[sighs]", "[iffy]", "[if]", "["))
  expect syntax.parse("{lead} {aside} Ann: Hi").statement == :speech("{aside} Ann", "Hi")
  expect syntax.parse("* {lead} {aside} Go -> END").statement == :choice("{aside} Go", "END")
  expect Outline.new(after_meeting(["* {lead} {aside} Go -> END"]).texts()).mistakes.is_empty()
}

test "the scans of a line's conditions differ just as their jobs do" {
  (line, is_read, words, typed) = each(
    ("[if a] [if b] A: Hi", true, "A: Hi", Typed.closed("A: Hi")),
    ("[if a] [sighs] A: Hi", true, "[sighs] A: Hi", Typed.closed("[sighs] A: Hi")),
    ("[sighs] A: Hi", false, "[sighs] A: Hi", Typed.closed("A: Hi")),
    ("\u{a0}[sighs] A: Hi", true, "\u{a0}[sighs] A: Hi", Typed.closed("A: Hi")),
    ("[if a] [if a or b] A: Hi", false, "[if a or b] A: Hi", Typed.closed("A: Hi")),
    ("[if a] [if b", false, "[if b", Typed.open("if b")),
    ("[if a] [", false, "[", Typed.open("")),
  )
  expect (syntax.parse(line).statement is not :malformed(_)) == is_read
  expect line[syntax.words_start(line)..] == words
  expect syntax.past_typed_conditions(line) == typed
}

test "a wide space before a star is only skipped on the way to a condition" {
  expect syntax.parse("\u{3000}* [if met] Go -> END").statement == :choice("Go", "END")
  expect syntax.parse("\u{3000}* Go -> END").statement == :malformed(:no_speaker)
}
