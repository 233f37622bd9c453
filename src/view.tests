// A Session runs the view with no terminal.
import extra/tui { Frame }
import ./script_file

const up = "\x1b[A"
const down = "\x1b[B"
const end_key = "\x1b[F"
const shift_right = "\x1b[1;2C"
const alt_down = "\x1b[1;3B"

fn ctrl(letter: u8) -> Text { "{Char(letter - 'a' + 1)}" }

type Screen { app: App, session: ui.Session }

fn Screen.new(script: Str, size: (Int, Int) = (80, 24)) -> Screen {
  Screen { app: App.new(script_file.read(script)), session: ui.Session.new(size) }
}

fn Screen.press(edit self, pressed: Str) -> ignorable Frame {
  @session.send_keys(pressed)
  @session.render((edit provider) => with ui.View = edit provider { show(edit @app) })
}

test "the marks keep up with what's typed" {
  var screen = Screen.new("")
  expect screen.press("== dock\rAnn").text().contains("  2 ! Ann")
  expect screen.press(": Hi").text().contains("  2 ■ Ann: Hi")
  expect screen.press("{up}{end_key}\r-> END").text().contains("  3 × Ann: Hi")
  expect screen.press(alt_down).text().contains("  2   Ann: Hi")
  expect screen.press(ctrl('z')).text().contains("  3 × Ann: Hi")
}

test "a row can have two marks" {
  var screen = Screen.new("~ fact a\n== dock\n[if a] -> END")
  expect screen.press("").text().contains("  3■× [if a]")
}

test "Shift selects, and Ctrl-C copies without quitting" {
  var screen = Screen.new("== dock\nAnn: Hi")
  expect ui.highlighted_text(screen.press(down + shift_right.repeat(3))).ends_with("Ann")
  expect screen.press("{ctrl('c')}{end_key} {ctrl('v')}").text().contains("Ann: Hi Ann")
  expect not screen.session.has_quit()
}

test "the script scrolls to show the caret" {
  var screen = Screen.new("// filler\n".repeat(50) + "// last")
  frame = screen.press(down.repeat(50) + end_key)
  (x, y) = frame.cursor else panic("the caret is hidden")
  expect frame.text().lines()[y][..x] == " 51   // last"
}
