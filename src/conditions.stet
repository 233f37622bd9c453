// Finds and reads the conditions at the start of a line.
//
// A first bracket is meant for a condition, whatever is in it. A later one is only if it begins
// with `if`, since it may be words, such as [sighs]. Four scans go by that, and differ as their
// jobs do:
// - `read_conditions` says what a line means, so it fails at a condition that's written wrongly.
// - `words_start` is asked at every key, so it stops at such a one, and counts that among the
//   words.
// - `past_typed_conditions` sees only what's before the caret. It doesn't read what's in a bracket,
//   and takes any that could still become a condition for one.
// - `first_condition` is for coloring a line that has been read, so it checks nothing. Later
//   conditions get no color of their own, though no rule calls for that.
part of syntax

// Returns what's inside the bracket that begins the text, past any spaces, and what follows it if
// it's closed.
fn cut_bracket(text: Str) -> (Str, Str?)? { (try past_spaces(text).strip_prefix("[")).cut(']') }

// `unicode.words` would split at them all, but it isn't proved to return, which a rename relies on.
fn with_ordinary_spaces(text: Str) -> Text {
  claim result.size <= text.size

  var spaced = ""
  for c in text.chars {
    invariant spaced.size + _rest.size <= text.size

    spaced.push_char(if c.is_space() { ' ' } else { c })
  }

  spaced
}

fn read_tests(condition: Str) -> List<Test> {
  claim if succeeds { 0 < result.size <= condition.size }

  spaced = with_ordinary_spaces(condition)
  words = spaced.words().list()
  if words.first() != "if" { fail Flaw.bad_condition }

  var tests = List<Test>()
  for part in words[1..].split_where(word => word == "and") {
    tests.push(match part {
      ["not", name] => Test { fact: read_fact_name(name), value: false }
      [name] => Test { fact: read_fact_name(name), value: true }
      else => fail Flaw.bad_condition
    })
  }

  tests
}

// Returns the tests of any condition that begins the text, and the rest of the text. After a
// no-break or wide space, even a first bracket is words unless it begins with `if`.
fn read_condition(text: Str) -> (List<Test>, Str) {
  if not text.starts_with("[") and not opens_condition(text) { return ([], text) }
  some((inside, some(rest))) = cut_bracket(text) else fail Flaw.bad_condition
  (read_tests(inside), rest.trim())
}

fn read_conditions(text: Str) -> (List<Test>, Str) {
  claim succeeds == has_good_conditions(text)
  claim if succeeds { result.0.size + result.1.size <= text.size }
  claim if succeeds {
    result.0 == tests_in(text) and result.1 == after_conditions(text)
  }

  var tests = List<Test>(), rest = text
  loop {
    invariant tests.size + rest.size <= text.size
    invariant has_good_conditions(text) == has_good_conditions(rest)
    invariant tests_in(text) == tests + tests_in(rest)
    invariant after_conditions(text) == after_conditions(rest)
    decreases rest.size

    (more, after) = read_condition(rest)
    tests += more
    if not opens_condition(after) { return (tests, after) }
    rest = after
  }
}

// In a condition, and on the way to one, every Unicode space counts as an ordinary one. Elsewhere
// the others may be part of the words, so `trim` leaves them.
pub fn past_spaces(text: Str) -> Str {
  claim result == text.bytes[spaces_size(text)..]

  var rest = text
  loop {
    invariant spaces_size(text) == text.size - rest.size + spaces_size(rest)
    decreases rest.size

    var after = rest
    if not (after.next_char() is some(c) and c.is_space()) { return rest }
    rest = after
  }
}

// Returns whether the text begins with a bracket and the word `if`, however that's spaced and
// however it goes on.
pub fn opens_condition(text: Str) -> Bool {
  claim result == begins_with_if(text)

  past_spaces(text).strip_prefix("[") is some(inside)
    and past_spaces(inside).strip_prefix("if") is some(rest)
    and (rest.is_empty() or past_spaces(rest).size < rest.size)
}

pub fn mentions_condition(text: Str) -> Bool {
  claim result == holds_condition(text)

  for at, byte in text.bytes {
    if byte == '[' and opens_condition(text[at..]) { return true }
  }

  false
}

// Returns the offset at which a line goes on after its indentation and any conditions.
pub fn words_start(line: Str) -> Size {
  var text = line.trim_start()
  while cut_bracket(text) is some((inside, some(rest))) and is_condition(inside) {
    text = rest.trim_start()
  }

  line.size - text.size
}

fn is_condition(inside: Str) -> Bool {
  (not read_tests(inside).is_empty()) catch _ { false }
}

// What's typed so far ends inside a condition, or has this text after its last one.
pub type Typed = open(inside: Str) | closed(rest: Str)

pub fn past_typed_conditions(typed: Str) -> Typed {
  var text = typed.trim_start(), is_first = true
  while cut_bracket(text) is some((inside, after)) {
    is_just_opened = after is none and past_spaces(inside).is_empty()
    if not (is_first or is_just_opened or opens_condition(text)) { break }

    rest = after else return :open(inside)
    (text, is_first) = (rest.trim_start(), false)
  }

  :closed(text)
}

// Returns where the first condition begins and ends, in a line that's known to have one.
pub fn first_condition(line: Str) -> (Size, Size) {
  (line.cut('[').0.size, line.cut(']').0.size + 1)
}
