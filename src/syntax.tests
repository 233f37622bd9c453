test "each kind of line is read" {
  expect parse("  ").statement == :blank
  expect parse("// Ann: later").statement == :comment
  expect parse("== quai_é2 ").statement == :passage("quai_é2")
  expect parse("== नदी").statement == :passage("नदी")
  expect parse("~ fact met").statement == :fact("met")
  expect parse("~ game night").statement == :game_fact("night")
  expect parse(each("~ entry inn", "[if a]~entry\tinn ")).statement == :entry("inn")
  expect parse("~set met").statement == :assign("met", true)
  expect parse("~ clear met").statement == :assign("met", false)
  expect parse("  Old Ann: Rule one: row.").statement == :speech("Old Ann", "Rule one: row.")
  expect parse("* Go -> dock").statement == :choice("Go", "dock")
  expect parse("->END").statement == :jump("END")
}

test "an arrow among the words isn't a jump" {
  expect parse("Ann: this way -> dock").statement == :speech("Ann", "this way -> dock")
  expect parse("* a -> b -> dock").statement == :choice("a -> b", "dock")
}

test "a condition is a list of tests" {
  line =
    each("[if a and not b] Ann: Hi", "* [if a and not b] Go -> x", "[if a] * [if not b] Go -> x")
  expect parse(line).tests == [Test { fact: "a", value: true }, Test { fact: "b", value: false }]
  expect parse(line).statement.is_spoken()
}

test "a condition that's half written is malformed" {
  start = each("[if a", "[a]", "[]", "[if]", "[if a and]", "[if a or b]", "[if not not a]")
  expect parse("{start} Ann: Hi") == Parsed { statement: :malformed(:bad_condition) }
}

test "other malformed lines say what's wrong" {
  expect parse(each("Hello", ": Hello", "> dock", "= dock")).statement == :malformed(:no_speaker)
  expect parse(each("* Go", "* -> dock")).statement == :malformed(:bad_choice)
  expect parse(each("~", "~ set a b", "~ entry", "~ entryinn")).statement
    == :malformed(:bad_command)
  expect parse(each("==", "== a b", "* Go ->", "~ entry a b")).statement == :malformed(:bad_name)
  expect parse(each("== END", "~ fact not", "~ game and", "~ entry END")).statement
    == :malformed(:reserved_name)
  expect parse(each("[if a]", "[if a] == b")).statement == :malformed(:misplaced_condition)
}

test "any text can be read, and indenting it changes nothing" (line: Text) {
  expect parse("  {line} ") == parse(line)
}
