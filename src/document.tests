fn two_speeches() -> Document {
  Document.new([Line { text: "== dock" }, Line { text: "Ann: Hi" }, Line { text: "* Bye -> END" }])
}

fn Document.ids(self) -> List<Id?> { @lines.map(line => line.id) }

test "speech and choices get identifiers" { expect two_speeches().ids() == [none, 1, 2] }

test "lines keep their identifiers when they're reworded or change places" {
  var document = two_speeches()
  document.splice(1, 3, [document.lines[2], Line { text: "Ann", id: 1 }])
  expect document.ids() == [none, 2, 1]
}

test "a copy gets a new identifier, even above its original" {
  var document = two_speeches()
  document.splice(0, 0, [document.lines[1]])
  expect document.ids() == [3, none, 1, 2]
}

test "a deleted line's identifier isn't used again" {
  var document = two_speeches()
  document.splice(2, 3, [Line { text: "* Bye -> END" }])
  expect document.ids() == [none, 1, 3]
}

test "a line can't ask for an identifier that was never given out" {
  expect Document.new([Line { text: "Ann: Hi", id: 7 }]).ids() == [1]
}
