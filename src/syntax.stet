// Reads one line of a script. What a line says never depends on the lines around it.
part conditions, proofs/entries, proofs/spaces, proofs/syntax, proofs/twins

import unicode

// A jump to this name ends the conversation.
pub const end_name = "END"

pub const arrow = "->"

// In a script's file, these come before a line's identifier, and before the next one to give out.
pub const tag = "#id:"
pub const counter = "#next-id:"

// One part of a condition, such as `not has_coin`.
pub data Test { fact: Text, value: Bool }

pub type Statement =
  | blank
  | comment
  | passage(name: Text)
  | fact(name: Text)
  | game_fact(name: Text)
  | assign(fact: Text, value: Bool)
  | speech(speaker: Text, words: Text)
  | choice(words: Text, target: Text)
  | jump(target: Text)
  | entry(target: Text)
  | malformed(Flaw)

// A line is played only if all of its tests pass.
pub data Parsed { statement: Statement, tests: List<Test> = [] }

pub table Flaw        | message: Str {
  no_speaker          | "Write a spoken line as Name: words"
  bad_choice          | "Write a choice as * words -> passage"
  bad_condition       | "Write a condition as [if fact and not other]"
  bad_command         | "After ~ write fact, game, entry, set or clear, and a name."
  bad_name            | "A name is one word of letters, digits and _."
  reserved_name       | "That name is reserved."
  misplaced_condition | "This kind of line can't have a condition."
  stray_condition     | "A condition goes at the start of the line, or just after a choice's *."
  stray_tag           | "Remove the #id: or #next-id: tag from this line."
}

// Category M has the combining marks, without which many languages can't spell a word.
pub fn is_name_char(c: Char) -> Bool {
  unicode.is_letter(c)
    or unicode.is_digit(c)
    or c == '_'
    or unicode.category(c).label.starts_with("M")
}

pub fn is_name(text: Str) -> Bool {
  not text.is_empty() and text.char_list().all(c => is_name_char(c))
}

pub spec fn is_passage_name(text: Str) -> Bool { is_name(text) and text != end_name }

fn read_name(text: Str) -> Text {
  claim succeeds == is_name(text.trim())
  claim if succeeds { result == text.trim() }

  name = text.trim()
  if not is_name(name) { fail Flaw.bad_name }
  name
}

pub fn read_passage_name(text: Str) -> Text {
  name = read_name(text)
  if name == end_name { fail Flaw.reserved_name }
  name
}

fn read_fact_name(text: Str) -> Text {
  name = read_name(text)
  if name == "and" or name == "not" { fail Flaw.reserved_name }
  name
}

// Returns what follows a choice's star. A no-break or wide space in front of the star is skipped
// only if a condition follows it, since only then is that space on the way to one. Otherwise it
// belongs to the line's words, and the line isn't a choice.
fn past_star(text: Str) -> Str? {
  starred = try past_spaces(text).strip_prefix("*")
  if text.starts_with("*") or opens_condition(starred) { starred } else { none }
}

fn mentions_tag(text: Str) -> Bool { text.contains(tag) or text.contains(counter) }

fn read_command(text: Str) -> Statement {
  if text.trim().strip_prefix("entry") is some(name)
      and name.size > 0
      and name.bytes[0].is_space() {
    return :entry(read_passage_name(name))
  }

  match text.words().list() {
    ["fact", name] => :fact(read_fact_name(name))
    ["game", name] => :game_fact(read_fact_name(name))
    ["set", name] => :assign(read_fact_name(name), true)
    ["clear", name] => :assign(read_fact_name(name), false)
    else => fail Flaw.bad_command
  }
}

fn read_choice(text: Str) -> Statement {
  (words, some(target)) = text.cut_last_text(arrow) else fail Flaw.bad_choice
  if words.is_blank() { fail Flaw.bad_choice }
  if mentions_condition(target.trim()) { fail Flaw.stray_condition }
  :choice(words.trim(), read_name(target))
}

fn read_statement(text: Str) -> Statement {
  if text.is_empty() { return :blank }
  if text.starts_with("//") { return :comment }
  if text.strip_prefix("==") is some(name) { return :passage(read_passage_name(name)) }
  if text.strip_prefix(arrow) is some(target) { return :jump(read_name(target)) }
  if text.strip_prefix("~") is some(command) { return read_command(command) }

  (speaker, some(words)) = text.cut(':') else fail Flaw.no_speaker
  if speaker.is_blank() { fail Flaw.no_speaker }
  :speech(speaker.trim(), words.trim())
}

fn read_line(line: Str) -> Parsed {
  (tests, text) = read_conditions(line.trim())

  // A choice's conditions may stand on either side of its star.
  if past_star(text) is some(starred) {
    (later_tests, choice) = read_conditions(starred.trim())
    return Parsed { statement: read_choice(choice), tests: tests + later_tests }
  }

  statement = read_statement(text)
  if not tests.is_empty() and not statement.is_step() { fail Flaw.misplaced_condition }
  Parsed { statement, tests }
}

pub fn parse(line: Str) -> Parsed {
  claim if result.statement is :passage(name) { is_passage_name(name) }

  read_line(line) catch flaw {
    Parsed { statement: :malformed(if mentions_tag(line) { :stray_tag } else { flaw }) }
  }
}

// Returns whether this is something that happens in play.
pub fn Statement.is_step(self) -> Bool {
  match self {
    :assign(_, _) | :speech(_, _) | :choice(_, _) | :jump(_) | :entry(_) => true
    :blank | :comment | :passage(_) | :fact(_) | :game_fact(_) | :malformed(_) => false
  }
}

// A choice counts as spoken, since it's what the player says.
pub fn Statement.is_spoken(self) -> Bool { self is :speech(_, _) | :choice(_, _) }

// Such a line is still speech or a choice, so that it keeps its identifier and follows a rename.
pub fn Statement.has_stray_condition(self) -> Bool {
  match self {
    :speech(speaker, words) => mentions_condition(speaker) or mentions_condition(words)
    :choice(words, _) => mentions_condition(words)
    else => false
  }
}

// Such a line is still speech or a choice too. A tag's colon may be the one that ends the speaker.
pub fn Statement.has_stray_tag(self) -> Bool {
  match self {
    :speech(speaker, words) =>
      speaker.ends_with("#id") or speaker.ends_with("#next-id") or mentions_tag(words)
    :choice(words, _) => mentions_tag(words)
    else => false
  }
}

pub fn Statement.target(self) -> Str? {
  match self {
    :choice(_, target) | :jump(target) | :entry(target) => target
    else => none
  }
}

// No condition is among the words that a player would read.
pub spec fn shows_no_condition(statement: Statement) -> Bool {
  match statement {
    :speech(speaker, words) => not holds_condition(speaker) and not holds_condition(words)
    :choice(words, _) => not holds_condition(words)
    else => true
  }
}

// It has `[if `, or that with any other spaces.
spec fn holds_condition(words: Str) -> Bool {
  words.contains("[if ")
    or any at in 0..words.size { words[at] == '[' and begins_with_if(words.bytes[at..]) }
}

// No tag or counter is among the words that a player would read. A colon follows the speaker.
pub spec fn shows_no_tag(statement: Statement) -> Bool {
  match statement {
    :speech(speaker, words) =>
      not speaker.ends_with("#id") and not speaker.ends_with("#next-id") and is_tagless(words)
    :choice(words, _) => is_tagless(words)
    else => true
  }
}

spec fn is_tagless(words: Str) -> Bool {
  not words.contains("#id:") and not words.contains("#next-id:")
}

// These are the bytes that `trim` takes off.
pub spec fn is_gap(byte: u8) -> Bool {
  byte == ' ' or byte == '\t' or byte == '\n' or byte == '\r' or byte == 12
}

// The only difference between the two is the name after the last sign. Even its spaces are kept.
pub spec fn has_new_name(before: Str, now: Str, sign: Str, name: Str) -> Bool {
  before.cut_last_text(sign).1 is some(rest) and any start in 0..before.size + 1 {
    is_name_at(before, rest, start)
      and now == before.bytes[..start] + name + before.bytes[start + rest.trim().size..]
  }
}

spec fn is_name_at(line: [u8], rest: [u8], start: Int) -> Bool {
  end = start + rest.trim().size
  0 <= line.size - rest.size <= start
    and end <= line.size
    and line[start..end] == rest.trim()
    and every at in line.size - rest.size..line.size { start <= at < end or is_gap(line[at]) }
}

// The only difference between the two is the last word.
pub spec fn has_new_last_word(before: Str, now: Str, name: Str) -> Bool {
  end = before.trim_end().size
  before.bytes[..end].find_last_where(byte => is_gap(byte)) is some(gap)
    and now == before.bytes[..gap + 1] + name + before.bytes[end..]
}

// It's the same jump, choice or entry, with the same words and condition, and it leads to this
// name.
pub spec fn is_redirected(before: Parsed, now: Parsed, name: Str) -> Bool {
  now.tests == before.tests and match before.statement {
    :jump(_) => now.statement is :jump(target) and target == name
    :entry(_) => now.statement is :entry(target) and target == name
    :choice(words, _) => now.statement is :choice(kept, target) and kept == words and target == name
    else => false
  }
}
