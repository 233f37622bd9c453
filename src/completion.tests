fn known_names() -> Outline {
  Outline.new(["~ fact met", "~ fact map", "== dock2", "Old Ann: Hi", "== dock", "-> island"])
}

fn offered(line: Str) -> List<Text> { at(known_names(), line, line.size)?.candidates else [] }

test "passages are offered after an arrow" {
  lead = each("-> ", "->", "* Go -> ", "[if met] -> ", "* [if met] Go -> ", "[if met] * Go -> ")
  expect offered(lead) == ["dock2", "dock", "END"]
  expect offered("{lead}e") == ["END"]
}

test "a finished name comes first, and isn't offered by itself" {
  expect offered("-> dock") == ["dock", "dock2"]
  expect offered("-> dock2").is_empty()
}

test "facts are offered in conditions and commands" {
  expect offered(each("[if m", "* [if met and not m", "~ set ", "[if map] ~ clear m"))
    == ["met", "map"]
  expect offered("[if ") == ["met", "map", "not "]
  expect offered("~ s") == ["set "]
}

test "entries and game facts are completed, and END isn't offered to an entry" {
  expect offered("~ g") == ["game "] and offered(each("~ e", "[if met] ~entry")) == ["entry "]
  expect offered(each("~ entry ", "[if met] ~ entry d")) == ["dock2", "dock"]

  outline = Outline.new(["~ game night", "~ entry nook"])
  line = each("[if ni", "~ set n", "~ clear n")
  expect at(outline, line, line.size)?.candidates == ["night"]
  expect at(outline, "== n", 4)?.candidates == ["nook"]
}

test "a heading is offered the passages that are still to be written" {
  expect offered("== i") == ["island"]
}

test "speakers are offered at the start of a line" {
  expect offered(each("o", "  Old A", "[if met] Old ")) == ["Old Ann: "]
  expect at(known_names(), "Ol: Hi", 2) is none
}

test "nothing is offered in the middle of prose" {
  expect offered(each("", "Old Ann:", "Ann: do", "Ann: -> d", "Ann: [if m", "* O", "// -> d"))
    .is_empty()
}

test "the whole of a name is replaced when the caret is inside it" {
  expect at(known_names(), "[if mex] Ann: Hi", 6)
    == Completion { start: 4, end: 7, candidates: ["met"] }
}

// Returns the line as each of the candidates would leave it.
fn completed(line: Str, offset: Size) -> List<Text> {
  found = at(known_names(), line, offset) else return []
  found.candidates.map(word => "{line[..found.start]}{word}{line[found.end..]}")
}

test "whatever is typed in front of a line's words, completing it leaves them whole" {
  keys = each("[if met and not map] ", "* [if met] Go -> dock", "-> dock", "~ set map", "== island")
  words = each("Ann: Hi", "Old Ann: Hi", "Ann [off]: Hi", "Never mind -> dock", "渡: [sighs]")
  for size in 1..=keys.size {
    typed = keys[..size]
    expect completed(typed + words, size).all(line => line.ends_with(words))
    expect completed(typed + words, size).size == offered(typed).size
  }
}

test "what's offered is the same after any number of conditions" {
  lead = each("[if map] ", "[if map][if not met] ")
  keys =
    each("[if met and not map] Old A", "[if met] -> do", "[if met] ~ set m", "* [if m] Go -> d")
  for size in 1..=keys.size {
    expect offered(lead + keys[..size]) == offered(keys[..size])
    if keys.starts_with("[") {
      expect offered("* {lead}{keys[..size]}") == offered("* {keys[..size]}")
    }
  }
}

test "what's offered in a condition is the same however it's spaced" {
  space = each("\u{a0}", "\u{3000}")
  keys = each("[if met and not map] [ if m", "[if map] * [if not met] [if m")
  for size in 1..=keys.size {
    if keys[..size].cut_last('[').1?.has(']') == false {
      expect offered(keys[..size].replace(" ", space)) == offered(keys[..size])
    }
  }

  expect completed("[if mex{space}and map] Ann: Hi", 6) == ["[if met{space}and map] Ann: Hi"]
}

test "nothing is offered in another kind of bracket after a condition" {
  expect offered(each("* [if met] [sighs a", "[if met] [sighs] O")).is_empty()
}

test "a speaker with a condition in the name isn't offered" {
  expect at(Outline.new(["Ann [if met]: Hi", "Ann [off]: Hi"]), "A", 1)?.candidates
    == ["Ann [off]: "]
}
