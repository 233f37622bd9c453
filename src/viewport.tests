fn wrapped(text: Str, columns: Size) -> List<Str> {
  wrap(text, 0, columns).map(strip => text[strip.start..strip.end])
}

test "lines break after spaces, and inside a word that's too long" {
  expect wrapped("one two three", 8) == ["one two ", "three"]
  expect wrapped("abcdefgh", 4) == ["abc", "def", "gh"]
  expect wrapped("渡し守です", 6) == ["渡し", "守で", "す"]
  expect wrapped("", 4) == [""]
}

test "the caret gets a row of its own after a full one" {
  expect wrapped("abc ", 4) == ["abc ", ""]
}

test "moving down goes through a wrapped line, and remembers its column past a short one" {
  lines = [Line { text: "one two three" }, Line { text: "" }, Line { text: "fourth" }]
  var viewport = Viewport { columns: 8 }
  var caret = Position { offset: 4 }
  var visited = List<(Size, Size)>()
  for _ in 0..4 {
    caret = viewport.move_vertically(lines, caret, 1)
    visited.push((caret.row, caret.offset))
  }

  expect visited == [(0, 12), (1, 0), (2, 4), (2, 4)]
}

test "wrapping loses nothing" (text: Text, columns: u8) {
  expect wrapped(text, columns).join("") == text
}

test "the caret is always in view" (
  first: Text,
  rest: List<Text>,
  carets: List<(u8, u8)>,
  size: (u8, u8),
) {
  lines = ([first] + rest).map(text => Line { text })
  var viewport = Viewport.new()
  for (line, at) in carets {
    row = line % lines.size
    caret = Position { row, offset: unicode.grapheme_start(lines[row].text, at) }
    expect viewport.lay_out(lines, caret, size.0, size.1 % 9 + 1).any(strip => strip.has(caret))
  }
}
