// A Session runs the view with no terminal.
import extra/tui { Frame }
import ./helpers { ferry, more_facts, nightfall, otter }
import ./keyboard {
  Modifier, backspace, ctrl, delete_key, down, end_key, escape, f1, holding, home, left, page_down,
  page_up, right, up,
}
import ./script_file

type Screen { app: App, session: ui.Session }

fn Screen.new(script: Str, size: (Int, Int) = (80, 24)) -> Screen {
  Screen { app: App.new(script_file.read(script)), session: ui.Session.new(size) }
}

fn Screen.press(edit self, pressed: Str) -> ignorable Frame {
  @session.send_keys(pressed)
  @session.render((edit provider) => with ui.View = edit provider { show(edit @app) })
}

// Returns whether a row has this text, however widely its words are spaced.
fn shows(frame: Frame, text: Str) -> Bool {
  frame.text().lines().any(line => line.words().list().join(" ").contains(text))
}

fn Screen.go_to(edit self, text: Str) -> ignorable Frame {
  row = @app.editor.document.lines.find_where(line => line.text.contains(text))
  @app.editor.move_to(@app.editor.end_of(row else panic("there's no such line")))
  @press("")
}

test "the marks keep up with what's typed" {
  var screen = Screen.new("")
  expect screen.press("== dock\rAnn").text().contains("  2 ! Ann")
  expect screen.press(": Hi").text().contains("  2 ■ Ann: Hi")
  expect screen.press("{up}{end_key}\r-> END").text().contains("  3 × Ann: Hi")
  expect screen.press(holding(:alt, down)).text().contains("  2   Ann: Hi")
  expect screen.press(ctrl('z')).text().contains("  3 × Ann: Hi")
}

test "a row can have two marks" {
  var screen = Screen.new("~ fact a\n== dock\n[if a] -> END")
  expect screen.press("").text().contains("  3■× [if a]")
}

test "Shift selects, and Ctrl-C copies without quitting" {
  var screen = Screen.new("== dock\nAnn: Hi")
  expect ui.highlighted_text(screen.press(down + holding(:shift, right).repeat(3))).ends_with("Ann")
  expect screen.press("{ctrl('c')}{end_key} {ctrl('v')}").text().contains("Ann: Hi Ann")
  expect not screen.session.has_quit()
}

test "cutting a heading from the last row leaves its jumps, but cutting its text is retyping" {
  (selecting, jump) = each(("", "  2 ■ -> b"), (holding(:shift, end_key), "  2   -> c"))
  var screen = Screen.new("== a\n-> b\n== b")
  expect screen.press("{down}{down}{selecting}{ctrl('x')}== c").text().contains(jump)
}

test "the script scrolls to show the caret" {
  var screen = Screen.new("// filler\n".repeat(50) + "// last")
  frame = screen.press(down.repeat(50) + end_key)
  (x, y) = frame.cursor else panic("the caret is hidden")
  expect frame.text().lines()[y][..x] == " 51   // last"
}

test "the inspector shows the facts at the caret, and the choices that lead there" {
  var screen = Screen.new(ferry, (each(120, 60), 24))
  frame = screen.go_to("Nobody has called")
  expect shows(frame, "in moved")
  expect shows(frame, "Always met_ferryman, knows_name")
  expect shows(frame, "Sometimes has_coin") and shows(frame, "Never -")
  expect shows(frame, "1. I'll ask at the inn.")
    and shows(frame, "2. I will.")
    and shows(frame, "3. Maren sends her love")
}

test "the side panel is beside the script from 72 columns up, and otherwise below it" {
  (columns, is_beside) = each((72, true), (71, false))
  var screen = Screen.new("~ fact met\n== a\nAnn: Hi.\n-> END", (columns, 24))
  frame = screen.go_to("Ann: Hi.")
  rows = frame.text().lines()
  top = rows.find_where(row => row.contains("L0001 in a")) else panic("there's no panel")
  expect if is_beside { rows[top].contains("~ fact met") } else { top >= 4 }
  expect shows(frame, "-> END") and shows(frame, "Never met")
}

test "the inspector shows why a condition never holds" {
  var screen = Screen.new(ferry)
  frame = screen.go_to("who are you")
  expect shows(frame, "× Unreachable") and shows(frame, "Always met_ferryman")
  expect not shows(frame, "Reached")
}

test "the inspector shows the way into a dead end that only some players meet" {
  var screen = Screen.new("~ fact a\n== s\n* [if not a] Ask -> t\n== t\n~ set a\n-> s")
  frame = screen.go_to("Ask")
  expect shows(frame, "Reached with no choices.") and shows(frame, "Stuck after 1 choice:")
}

// A story that comes to its last rows after this many choices.
fn long_way(facts: [Text], choices: Size, last_rows: Str) -> Text {
  passages = List.filled_by(choices, number => {
    "== p{number}\n* I will ask about it at the inn. -> p{number + 1}\n"
  })

  "{facts.map(name => "~ fact {name}\n").join("")}{passages.join("")}== p{choices}\n{last_rows}"
}

fn long_facts(count: Size) -> List<Text> {
  List.filled_by(count, number => "long_fact_no{(number + 1).zero_pad(2)}")
}

// Returns the rows inside the side panel's border.
fn panel_rows(frame: Frame) -> List<Text> {
  frame.text()
    .lines()
    .filter_map(line => (try line.split_text("│").get(1)).words().list().join(" "))
}

test "a long route is cut short, and the facts aren't" {
  var screen = Screen.new(long_way(["met"], 13, "Ann: Here.\n-> END"))
  rows = panel_rows(screen.go_to("Ann: Here."))
  expect rows[..5] == ["Always -", "Sometimes -", "Never met", "", "Reached after 13 choices:"]
  expect rows[5].starts_with("1. I will ask") and rows[5..].any(row => row.ends_with("…"))
  expect rows.last() != ""
}

test "a long route leaves room for a dead end's message and twelve facts" {
  var screen = Screen.new(long_way(long_facts(12), 100, "Ann: Here."))
  shown = panel_rows(screen.go_to("Ann: Here.")).join(" ")
  expect shown.starts_with("■ Dead end: the passage can run out here, with no jump or open choice.")
  expect shown.contains("Always - Sometimes - Never {long_facts(12).join(", ")} ")
  expect shown.ends_with("…")
}

// The caret goes on each one's last row.
table Ending | text: Str {
  speech     | "Ann: Here.\n* Bye. -> END"
  mistake    | "-> END\noops"
  runs_out   | "Ann: Here."
  two_marks  | "* Go -> END\n[if met] -> gone"
  in_a_loop  | "* Wait. -> wait\n== wait\n~ set met\n* [if met] Back. -> wait"
  some_stuck | "* On. -> ask\n== round\n~ set met\n-> ask\n== ask\n* [if not met] Ask. -> round"
}

fn is_route_heading(row: Str) -> Bool {
  ["Reached ", "Stuck ", "No playthrough "].any(start => row.starts_with(start))
}

test "on any screen, the messages and the facts are whole if they fit, and a cut route says so" (
  ending: Ending,
  counts: (u8, u8),
  size: (u8, u8),
) {
  facts = long_facts(10) + ["渡し守の名前を知っているかどうか", "met"]
  script = long_way(facts[counts.0 % facts.size..], counts.1 % 20, ending.text)
  columns = 40 + size.0 % 100
  shown = [6 + Int(size.1) % 40, 400].map(height => {
    var screen = Screen.new(script, (columns, height))
    panel_rows(screen.press(holding(:ctrl, end_key)))
  })

  (rows, whole) = (shown[0].filter(row => row != ""), shown[1].filter(row => row != ""))
  needed = whole.find_where(row => is_route_heading(row)) else whole.size
  if needed <= shown[0].size { expect rows.first_items(needed) == whole[..needed] }
  if rows != whole and shown[0].size > 0 and needed != shown[0].size {
    expect rows[if needed < shown[0].size { needed } else { 0 }..].any(row => row.ends_with("…"))
  }
}

test "the inspector states the limit on facts" {
  var screen = Screen.new(List.filled_by(13, number => "~ fact f{number}\n").join(""), (300, 24))
  expect shows(screen.press(""), "up to 12 facts. This script has 13.")
}

test "the panel's title says which rows are between conversations" {
  var screen = Screen.new(otter)
  for key in ["", down, down] { expect shows(screen.press(key), "Between conversations") }
  expect not shows(screen.press(down), "Between") and inspector.title(screen.app) == "dock"
}

test "the first row is between conversations only if the script has such a time" {
  (script, title) = each(
    ("~ fact met\n== a\n-> END", "No passage"),
    ("~ game night", "No passage"),
    ("[if ghost] ~ entry a\n== a", "No passage"),
    ("== a\n~ game night", "a"),
    ("~ game night\n== a", "Between conversations"),
    ("\n== a\n~ game night", "Between conversations"),
    ("~ entry a\n== a", "Between conversations"),
    ("~ entry gone", "Between conversations"),
    ("[if met] ~ entry a\n~ fact met\n== a", "Between conversations"),
    ("Ann: Misplaced.\n~ game night\n== a", "Between conversations"),
    ("~ entry a\n== a\n{more_facts(13)}", "Between conversations"),
    ("{more_facts(13)}~ entry a\n== a", "No passage"),
  )
  expect inspector.title(Screen.new(script).app) == title
}

test "names are suggested while typing, and Tab accepts one" {
  var screen = Screen.new(ferry)
  screen.go_to("finished yet")
  screen.press("\r[\tk\t] f\tHm.\r-> c")
  expect shows(screen.press(""), "cellar Tab") and shows(screen.press(down), "crossing Tab")

  frame = screen.press("\t")
  expect shows(frame, "29 [if knows_name] Ferryman: Hm.") and shows(frame, "30 -> crossing")
}

test "completing a condition in front of a line leaves the line's first word" {
  var screen = Screen.new("Ferryman: Hi\n~ fact met")
  screen.press("[if m\t] ")
  expect screen.app.editor.text(0) == "[if met] Ferryman: Hi"
}

test "Esc closes the suggestions, and Tab opens them again" {
  var screen = Screen.new("== dock")
  expect not shows(screen.press("{end_key}\r-> d{escape}"), "dock Tab")
  expect shows(screen.press("\t"), "dock Tab")
}

test "play starts at the caret, below the choices that lead there" {
  var screen = Screen.new(ferry)
  screen.go_to("Nobody has called")
  frame = screen.press(ctrl('p'))
  expect shows(frame, "1. I'll ask at the inn.") and shows(frame, "From line 31, after 3 choices")
  expect shows(frame, "Did she really keep the room?") and shows(frame, "The end.")
  expect shows(frame, "no has_coin") and shows(screen.press("f"), "yes has_coin")
  expect shows(screen.press(escape), "in moved")
}

test "choices are made by number or with the arrows, and can be taken back" {
  var screen = Screen.new(ferry)
  expect shows(screen.press("{ctrl('p')}1"), "Something glints")
  expect not shows(screen.press(backspace), "Something glints")
  expect shows(screen.press("{down}\r{down}\r"), "Dead end")
  expect shows(screen.press("e"), "in cellar") and screen.app.editor.revision == 0
}

test "a route that's longer than the screen can be read by scrolling back" {
  passages = List.filled_by(30, number => "== p{number}\n* Step {number} -> p{number + 1}\n")
  var screen = Screen.new(passages.join(""))
  screen.go_to("Step 29")
  expect not shows(screen.press(ctrl('p')), "1. Step 0")
  expect shows(screen.press(page_up), "1. Step 0")
}

test "play carries on between conversations, and entries and flips can be taken back" {
  var screen = Screen.new(nightfall, (80, 40))
  var frame = screen.press(ctrl('p'))
  expect shows(frame, "1. Start ferryman (line 5)") and shows(frame, "2. Flip night (line 4)")
  expect not shows(frame, "3. ") and shows(screen.press("1"), "Who are you?")

  frame = screen.press("12")
  expect shows(frame, "> Goodbye.") and shows(frame, "> The game makes night true")
  expect shows(frame, "1. Start ferryman") and shows(frame, "2. Start inn")

  frame = screen.press("231")
  expect shows(frame, "> Start inn") and shows(frame, "> The game makes night false")
  expect shows(frame, "You again.") and shows(frame, "1. Maren sent me.")
  expect shows(frame, "2. Goodbye.") and shows(screen.press("1"), "The end.")

  frame = screen.press(backspace.repeat(3))
  expect shows(frame, "yes night") and not shows(frame, "night false")
  expect shows(frame, "1. Start ferryman") and shows(frame, "2. Start inn")
}

test "play from a line tries the facts of later visits" {
  var screen = Screen.new(nightfall, (140, 24))
  screen.go_to("You again.")
  frame = screen.press(ctrl('p'))
  expect shows(frame, "1 of 4 possible") and shows(frame, "From line 9, after 3 steps")
}

test "play from an entry begins with that entry on offer" {
  var screen = Screen.new(nightfall)
  screen.go_to("~ entry inn")
  for key in [ctrl('p'), "f", "f", "f"] { expect shows(screen.press(key), "2. Start inn (line 6)") }
}

test "play from the last of 50 entries shows it, and Enter starts it" {
  var screen =
    Screen.new("~ game x\n" + "~ entry a\n".repeat(49) + "~ entry b\n== a\n== b\nBob: Hi")
  screen.go_to("~ entry b")
  expect shows(screen.press(ctrl('p') + each("", "f", "1{backspace}")), "50. Start b (line 51)")
  expect shows(screen.press("\r"), "Bob: Hi")
}

test "an entry to a missing passage is played as far as its dead end" {
  var screen = Screen.new("~ entry gone")
  expect shows(screen.press("{ctrl('p')}1"), "Dead end: there's nowhere")
}

test "with game facts but no entries, the first passage is offered once" {
  var screen = Screen.new("~ game night\n== a\n[if night] Ann: Late.\n-> END")
  var frame = screen.press(ctrl('p'))
  expect shows(frame, "1. Start a (line 2)") and shows(frame, "2. Flip night (line 1)")

  frame = screen.press("21")
  expect shows(frame, "> The game makes night true") and shows(frame, "> Start a")
  expect shows(frame, "Ann: Late.") and shows(frame, "The end.") and not shows(frame, "Flip")
}

test "game facts alone are nothing to play" {
  var screen = Screen.new("~ game night")
  expect shows(screen.press(ctrl('p')), "There's no passage to play yet.")
}

test "an unreachable line isn't played" {
  var screen = Screen.new(ferry)
  screen.go_to("who are you")
  expect shows(screen.press(ctrl('p')), "nothing to play") and screen.app.mode is :editing
}

test "with too many facts, nothing is played" {
  var screen = Screen.new(more_facts(13) + "== a\n-> END")
  expect shows(screen.press(ctrl('p')), "There are too many facts to find a route to play.")
}

test "a loop with no choice is marked, and is played once round" {
  var screen = Screen.new("== a\nAnn: Hi.\n-> a")
  frame = screen.press("")
  expect shows(frame, "1 ■ == a")
  expect panel_rows(frame).join(" ").contains("Dead end: no playthrough ever finishes.")

  played = screen.press(ctrl('p')).text()
  (before, some(after)) = played.cut_text("(to a)") else panic("the jump isn't shown")
  expect before.contains("Ann: Hi.") and played.count("Ann: Hi.") == 1
  expect after.contains("Dead end: this goes round for ever, with no choice.")
}

test "the rename form refuses a name that's taken, and then takes another" {
  var screen = Screen.new(ferry)
  screen.go_to("Something glints")
  expect shows(screen.press("{ctrl('r')}{ctrl('u')}inn\r"), "already a passage called inn")

  frame = screen.press("let\r")
  expect shows(frame, "== innlet") and not shows(frame, "reeds")
  expect summary(screen.app.analysis.value) == "■ 1 dead end  × 1 unreachable  3/12 facts"
}

test "Ctrl-R mends a malformed heading, and leaves the passage above alone" {
  var screen = Screen.new("== a\n-> dock\n== dock\n-> a")
  screen.go_to("== dock")
  screen.press(" side{each("", down)}{ctrl('r')}{ctrl('u')}quay\r")
  expect screen.app.editor.document.texts() == ["== a", "-> quay", "== quay", "-> a"]
}

test "Ctrl-R says when there were no jumps to change" {
  var screen = Screen.new("== a\n-> END")
  expect shows(screen.press("{ctrl('r')}b\r"), "Renamed. No jumps were changed.")
  expect screen.app.editor.document.texts() == ["== ab", "-> END"]
}

test "Ctrl-R says that no jumps followed a heading that shares its name" {
  var screen = Screen.new("== a\n-> a\n== a")
  frame = screen.press("{ctrl('r')}b\r")
  expect screen.app.editor.document.texts() == ["== ab", "-> a", "== a"]
  expect shows(frame, "No jumps followed, since another passage is called a.")
}

test "an entry follows Ctrl-R or retyping, Ctrl-G follows the entry, and undo puts both back" {
  var screen = Screen.new(nightfall)
  expect summary(screen.app.analysis.value) == "× 1 unreachable  4/12 facts"
  screen.go_to("== inn")
  screen.press(each("{ctrl('r')}{ctrl('u')}tavern\r", "{backspace.repeat(3)}tavern"))
  expect screen.app.editor.document.texts().join("\n") == nightfall.replace(" inn", " tavern")

  screen.go_to("~ entry tavern")
  screen.press(ctrl('g'))
  expect screen.app.editor.caret.row == 16

  screen.press(ctrl('z'))
  expect screen.app.editor.document.texts() == nightfall.lines()
}

test "Ctrl-N goes round the marks, and Ctrl-G follows a jump" {
  var screen = Screen.new(ferry)
  for passage in ["cellar", "moved", "cellar"] {
    expect shows(screen.press(ctrl('n')), "in {passage}")
  }

  screen.go_to("ask at the inn")
  screen.press(ctrl('g'))
  expect screen.app.editor.text(screen.app.editor.caret.row) == "== inn"
}

test "Ctrl-R, Ctrl-N and Ctrl-G say why they do nothing, until the next key" {
  (line, key, notice) = each(
    ("// top", ctrl('r'), "Move into the passage that you want to rename."),
    ("// top", ctrl('n'), "Nothing is marked."),
    ("-> END", ctrl('g'), "This line doesn't lead to a passage."),
  )
  var screen = Screen.new("// top\n== a\nAnn: Hi.\n-> END")
  screen.go_to(line)
  (caret, script) = (screen.app.editor.caret, copy screen.app.editor.document)
  frame = screen.press(key)
  expect shows(frame, notice) and not shows(frame, "F1 help")
  expect screen.app.editor.caret == caret and screen.app.editor.document == script

  next = screen.press(left)
  expect shows(next, "F1 help") and not shows(next, notice)
}

test "F1 shows the help, and typing there doesn't change the script" {
  var screen = Screen.new(ferry)
  expect shows(screen.press("{f1}x"), "Declares a fact")
  expect shows(screen.press(escape), "== dock") and screen.app.editor.revision == 0
}

// Every key that the view handles, and some text that changes the story.
fn all_keys() -> List<Text> {
  var keys: List<Text> = ["\r", "\t", backspace, delete_key, escape, f1, page_up, page_down]
  keys += ["1", "e", "f", "渡", "\u{301}", "-> ", "* a -> ", "== d", "[if ", "]", "~ set "]
  for letter in "acdgnprvxyz".bytes { keys.push(ctrl(letter)) }
  for modifier in Modifier.all {
    for key in [up, down, right, left, end_key, home] { keys.push(holding(modifier, key)) }
  }

  keys
}

test "after any keys on a screen of any size, the analysis is up to date" (
  picks: List<u8>,
  row: u8,
  size: (u8, u8),
) {
  set_time_limit(120s)
  var screen = Screen.new(ferry, (size.0 % 100, size.1 % 30))
  screen.app.editor.move_to(screen.app.editor.end_of(row % ferry.lines().size))
  known_keys = all_keys()
  for pick in picks { screen.press(known_keys[pick % known_keys.size]) }
  expect screen.app.analysis.value == Analysis.new(screen.app.editor.document.texts())
}
