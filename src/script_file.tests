test "a plain script gains tags and a counter" {
  expect write(read("\u{feff}== a\r\nAnn: Hi\r\n")) == "== a\nAnn: Hi #id:L0001\n#next-id:L0002\n"
}

test "an empty file has one empty line" { expect read("").lines == [Line { text: "" }] }

test "the counter keeps a deleted line's identifier from being used again" {
  expect read("#next-id:L0009\nAnn: Hi").lines == [Line { text: "Ann: Hi", id: 9 }]
}

test "without a counter, new identifiers start above the highest tag" {
  expect read("Ann: New\nAnn: Old #id:L0005 ").lines.map(line => line.id) == [6, 5]
}

test "a tag that another editor copied stays with the first spoken line" {
  saved = "// Ann: Hi #id:L0001\nAnn: Hi #id:L0001\nAnn: Hi #id:L0001"
  expect read(saved).lines.map(line => line.id) == [none, 1, 2]
}

test "a line that's commented out keeps its tag, and one that's blank doesn't" {
  expect write(read("// Ann: Hi #id:L0001\n #id:L0002"))
    == "// Ann: Hi #id:L0001\n\n#next-id:L0003\n"
}

test "something that's almost a tag is just text" {
  text = each("// #id:7", "// #id:L", "// #id:L1 or so", "// #id:L99999999999999999999")
  expect read(text).lines == [Line { text }]
}

table Piece | text: Str {
  speaker   | "Ann: "
  comment   | "// "
  choice    | "* Go -> END"
  full_tag  | " #id:L0001"
  tight_tag | "#id:L0002"
  empty_tag | " #id:"
  last_line | "#next-id:L0007"
  space     | " "
  long_tag  | " #id:L1000000000000000"
  long_last | "#next-id:L1000000000000000"
  carriage  | "\r"
  mark      | "\u{feff}"
}

test "a script reads back the same, even if its text looks like tags" (
  first: List<Piece>,
  rest: List<List<Piece>>,
) {
  script = Document.new(([first] + rest).map(pieces => Line {
    text: pieces.map(piece => piece.text).join(""),
  }))

  expect read(write(script)) == script
}
