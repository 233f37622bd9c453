// Reads one line of a script. What a line says never depends on the lines around it.
part proofs/entries, proofs/spaces, proofs/syntax

import unicode

// A jump to this name ends the conversation.
pub const end_name = "END"

pub const arrow = "->"

// In a script's file, these come before a line's identifier, and before the next one to give out.
pub const tag = "#id:"
pub const counter = "#next-id:"

// One part of a condition, such as `not has_coin`.
pub data Test { fact: Text, value: Bool }

pub type Statement =
  | blank
  | comment
  | passage(name: Text)
  | fact(name: Text)
  | game_fact(name: Text)
  | assign(fact: Text, value: Bool)
  | speech(speaker: Text, words: Text)
  | choice(words: Text, target: Text)
  | jump(target: Text)
  | entry(target: Text)
  | malformed(Flaw)

// A line is played only if all of its tests pass.
pub data Parsed { statement: Statement, tests: List<Test> = [] }

pub table Flaw        | message: Str {
  no_speaker          | "Write a spoken line as Name: words"
  bad_choice          | "Write a choice as * words -> passage"
  bad_condition       | "Write a condition as [if fact and not other]"
  bad_command         | "After ~ write fact, game, entry, set or clear, and a name."
  bad_name            | "A name is one word of letters, digits and _."
  reserved_name       | "That name is reserved."
  misplaced_condition | "This kind of line can't have a condition."
  stray_condition     | "A condition goes at the start of the line, or just after a choice's *."
  stray_tag           | "Remove the #id: or #next-id: tag from this line."
}

// Category M has the combining marks, without which many languages can't spell a word.
pub fn is_name_char(c: Char) -> Bool {
  unicode.is_letter(c)
    or unicode.is_digit(c)
    or c == '_'
    or unicode.category(c).label.starts_with("M")
}

pub fn is_name(text: Str) -> Bool {
  not text.is_empty() and text.char_list().all(c => is_name_char(c))
}

pub spec fn is_passage_name(text: Str) -> Bool { is_name(text) and text != end_name }

fn read_name(text: Str) -> Text {
  claim succeeds == is_name(text.trim())
  claim if succeeds { result == text.trim() }

  name = text.trim()
  if not is_name(name) { fail Flaw.bad_name }
  name
}

pub fn read_passage_name(text: Str) -> Text {
  name = read_name(text)
  if name == end_name { fail Flaw.reserved_name }
  name
}

fn read_fact_name(text: Str) -> Text {
  name = read_name(text)
  if name == "and" or name == "not" { fail Flaw.reserved_name }
  name
}

// `unicode.words` would split at them all, but it isn't proved to return, which a rename relies on.
fn with_ordinary_spaces(text: Str) -> Text {
  claim result.size <= text.size

  var spaced = ""
  for c in text.chars {
    invariant spaced.size + _rest.size <= text.size

    spaced.push_char(if c.is_space() { ' ' } else { c })
  }

  spaced
}

fn read_tests(condition: Str) -> List<Test> {
  claim if succeeds { 0 < result.size <= condition.size }

  spaced = with_ordinary_spaces(condition)
  words = spaced.words().list()
  if words.first() != "if" { fail Flaw.bad_condition }

  var tests = List<Test>()
  for part in words[1..].split_where(word => word == "and") {
    tests.push(match part {
      ["not", name] => Test { fact: read_fact_name(name), value: false }
      [name] => Test { fact: read_fact_name(name), value: true }
      else => fail Flaw.bad_condition
    })
  }

  tests
}

// Returns the tests of any condition that begins the text, and the rest of the text.
fn read_condition(text: Str) -> (List<Test>, Str) {
  start = if opens_condition(text) { past_spaces(text) } else { text }
  opened = start.strip_prefix("[") else return ([], text)
  (inside, some(rest)) = opened.cut(']') else fail Flaw.bad_condition
  (read_tests(inside), rest.trim())
}

// The first bracket has to be a condition, but a later one may be words, such as [sighs].
fn read_conditions(text: Str) -> (List<Test>, Str) {
  claim succeeds == has_good_conditions(text)
  claim if succeeds { result.0.size + result.1.size <= text.size }
  claim if succeeds {
    result.0 == tests_in(text) and result.1 == after_conditions(text)
  }

  var tests = List<Test>(), rest = text
  loop {
    invariant tests.size + rest.size <= text.size
    invariant has_good_conditions(text) == has_good_conditions(rest)
    invariant tests_in(text) == tests + tests_in(rest)
    invariant after_conditions(text) == after_conditions(rest)
    decreases rest.size

    (more, after) = read_condition(rest)
    tests += more
    if not opens_condition(after) { return (tests, after) }
    rest = after
  }
}

// In a condition, and on the way to one, every Unicode space counts as an ordinary one. Elsewhere
// the others may be part of the words, so `trim` leaves them.
pub fn past_spaces(text: Str) -> Str {
  claim result == text.bytes[spaces_size(text)..]

  var rest = text
  loop {
    invariant spaces_size(text) == text.size - rest.size + spaces_size(rest)
    decreases rest.size

    var after = rest
    if not (after.next_char() is some(c) and c.is_space()) { return rest }
    rest = after
  }
}

// Returns whether the text begins with a bracket and the word `if`, however that's spaced and
// however it goes on.
pub fn opens_condition(text: Str) -> Bool {
  claim result == begins_with_if(text)

  past_spaces(text).strip_prefix("[") is some(inside)
    and past_spaces(inside).strip_prefix("if") is some(rest)
    and (rest.is_empty() or past_spaces(rest).size < rest.size)
}

// Returns what follows a choice's star.
fn past_star(text: Str) -> Str? {
  starred = try past_spaces(text).strip_prefix("*")
  if text.starts_with("*") or opens_condition(starred) { starred } else { none }
}

pub fn mentions_condition(text: Str) -> Bool {
  claim result == holds_condition(text)

  for at, byte in text.bytes {
    if byte == '[' and opens_condition(text[at..]) { return true }
  }

  false
}

fn mentions_tag(text: Str) -> Bool { text.contains(tag) or text.contains(counter) }

// Returns the offset at which a line goes on after its indentation and any conditions.
pub fn words_start(line: Str) -> Size {
  var text = line.trim_start()
  while has_condition(text) and text.cut(']').1 is some(rest) { text = rest.trim_start() }
  line.size - text.size
}

fn has_condition(text: Str) -> Bool {
  (not read_condition(text).0.is_empty()) catch _ { false }
}

fn read_command(text: Str) -> Statement {
  if text.trim().strip_prefix("entry") is some(name)
      and name.size > 0
      and name.bytes[0].is_space() {
    return :entry(read_passage_name(name))
  }

  match text.words().list() {
    ["fact", name] => :fact(read_fact_name(name))
    ["game", name] => :game_fact(read_fact_name(name))
    ["set", name] => :assign(read_fact_name(name), true)
    ["clear", name] => :assign(read_fact_name(name), false)
    else => fail Flaw.bad_command
  }
}

fn read_choice(text: Str) -> Statement {
  (words, some(target)) = text.cut_last_text(arrow) else fail Flaw.bad_choice
  if words.is_blank() { fail Flaw.bad_choice }
  if mentions_condition(target.trim()) { fail Flaw.stray_condition }
  :choice(words.trim(), read_name(target))
}

fn read_statement(text: Str) -> Statement {
  if text.is_empty() { return :blank }
  if text.starts_with("//") { return :comment }
  if text.strip_prefix("==") is some(name) { return :passage(read_passage_name(name)) }
  if text.strip_prefix(arrow) is some(target) { return :jump(read_name(target)) }
  if text.strip_prefix("~") is some(command) { return read_command(command) }

  (speaker, some(words)) = text.cut(':') else fail Flaw.no_speaker
  if speaker.is_blank() { fail Flaw.no_speaker }
  :speech(speaker.trim(), words.trim())
}

fn read_line(line: Str) -> Parsed {
  (tests, text) = read_conditions(line.trim())

  // A choice's conditions may stand on either side of its star.
  if past_star(text) is some(starred) {
    (later_tests, choice) = read_conditions(starred.trim())
    return Parsed { statement: read_choice(choice), tests: tests + later_tests }
  }

  statement = read_statement(text)
  if not tests.is_empty() and not statement.is_step() { fail Flaw.misplaced_condition }
  Parsed { statement, tests }
}

pub fn parse(line: Str) -> Parsed {
  claim if result.statement is :passage(name) { is_passage_name(name) }

  read_line(line) catch flaw {
    Parsed { statement: :malformed(if mentions_tag(line) { :stray_tag } else { flaw }) }
  }
}

// Returns whether this is something that happens in play.
pub fn Statement.is_step(self) -> Bool {
  match self {
    :assign(_, _) | :speech(_, _) | :choice(_, _) | :jump(_) | :entry(_) => true
    :blank | :comment | :passage(_) | :fact(_) | :game_fact(_) | :malformed(_) => false
  }
}

// A choice counts as spoken, since it's what the player says.
pub fn Statement.is_spoken(self) -> Bool { self is :speech(_, _) | :choice(_, _) }

// Such a line is still speech or a choice, so that it keeps its identifier and follows a rename.
pub fn Statement.has_stray_condition(self) -> Bool {
  match self {
    :speech(speaker, words) => mentions_condition(speaker) or mentions_condition(words)
    :choice(words, _) => mentions_condition(words)
    else => false
  }
}

// Such a line is still speech or a choice too. A tag's colon may be the one that ends the speaker.
pub fn Statement.has_stray_tag(self) -> Bool {
  match self {
    :speech(speaker, words) =>
      speaker.ends_with("#id") or speaker.ends_with("#next-id") or mentions_tag(words)
    :choice(words, _) => mentions_tag(words)
    else => false
  }
}

pub fn Statement.target(self) -> Str? {
  match self {
    :choice(_, target) | :jump(target) | :entry(target) => target
    else => none
  }
}

// No condition is among the words that a player would read.
pub spec fn shows_no_condition(statement: Statement) -> Bool {
  match statement {
    :speech(speaker, words) => not holds_condition(speaker) and not holds_condition(words)
    :choice(words, _) => not holds_condition(words)
    else => true
  }
}

// It has `[if `, or that with any other spaces.
spec fn holds_condition(words: Str) -> Bool {
  words.contains("[if ")
    or any at in 0..words.size { words[at] == '[' and begins_with_if(words.bytes[at..]) }
}

// No tag or counter is among the words that a player would read. A colon follows the speaker.
pub spec fn shows_no_tag(statement: Statement) -> Bool {
  match statement {
    :speech(speaker, words) =>
      not speaker.ends_with("#id") and not speaker.ends_with("#next-id") and is_tagless(words)
    :choice(words, _) => is_tagless(words)
    else => true
  }
}

spec fn is_tagless(words: Str) -> Bool {
  not words.contains("#id:") and not words.contains("#next-id:")
}

// These are the bytes that `trim` takes off.
pub spec fn is_gap(byte: u8) -> Bool {
  byte == ' ' or byte == '\t' or byte == '\n' or byte == '\r' or byte == 12
}

// The only difference between the two is the name after the last sign. Even its spaces are kept.
pub spec fn has_new_name(before: Str, now: Str, sign: Str, name: Str) -> Bool {
  before.cut_last_text(sign).1 is some(rest) and any start in 0..before.size + 1 {
    is_name_at(before, rest, start)
      and now == before.bytes[..start] + name + before.bytes[start + rest.trim().size..]
  }
}

spec fn is_name_at(line: [u8], rest: [u8], start: Int) -> Bool {
  end = start + rest.trim().size
  0 <= line.size - rest.size <= start
    and end <= line.size
    and line[start..end] == rest.trim()
    and every at in line.size - rest.size..line.size { start <= at < end or is_gap(line[at]) }
}

// The only difference between the two is the last word.
pub spec fn has_new_last_word(before: Str, now: Str, name: Str) -> Bool {
  end = before.trim_end().size
  before.bytes[..end].find_last_where(byte => is_gap(byte)) is some(gap)
    and now == before.bytes[..gap + 1] + name + before.bytes[end..]
}

// It's the same jump, choice or entry, with the same words and condition, and it leads to this
// name.
pub spec fn is_redirected(before: Parsed, now: Parsed, name: Str) -> Bool {
  now.tests == before.tests and match before.statement {
    :jump(_) => now.statement is :jump(target) and target == name
    :entry(_) => now.statement is :entry(target) and target == name
    :choice(words, _) => now.statement is :choice(kept, target) and kept == words and target == name
    else => false
  }
}
