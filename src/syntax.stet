// Reads one line of a script. What a line says never depends on the lines around it.
import unicode

// A jump to this name ends the conversation.
pub const end_name = "END"

pub const arrow = "->"

// One part of a condition, such as `not has_coin`.
pub data Test { fact: Text, value: Bool }

pub type Statement =
  | blank
  | comment
  | passage(name: Text)
  | fact(name: Text)
  | assign(fact: Text, value: Bool)
  | speech(speaker: Text, words: Text)
  | choice(words: Text, target: Text)
  | jump(target: Text)
  | malformed(Flaw)

// A line is played only if all of its tests pass.
pub data Parsed { statement: Statement, tests: List<Test> = [] }

pub table Flaw        | message: Str {
  no_speaker          | "Write a spoken line as Name: words"
  bad_choice          | "Write a choice as * words -> passage"
  bad_condition       | "Write a condition as [if fact and not other]"
  bad_command         | "After ~ write fact, set or clear, and a name."
  bad_name            | "A name is one word of letters, digits and _."
  reserved_name       | "That name is reserved."
  misplaced_condition | "This kind of line can't have a condition."
}

// Category M has the combining marks, without which many languages can't spell a word.
pub fn is_name_char(c: Char) -> Bool {
  unicode.is_letter(c)
    or unicode.is_digit(c)
    or c == '_'
    or unicode.category(c).label.starts_with("M")
}

fn read_name(text: Str) -> Text {
  name = text.trim()
  if name.is_empty() or not name.char_list().all(c => is_name_char(c)) { fail Flaw.bad_name }
  name
}

pub fn read_passage_name(text: Str) -> Text {
  name = read_name(text)
  if name == end_name { fail Flaw.reserved_name }
  name
}

fn read_fact_name(text: Str) -> Text {
  name = read_name(text)
  if name == "and" or name == "not" { fail Flaw.reserved_name }
  name
}

// If the text begins with a condition, this adds its tests. It returns the rest of the text.
fn read_condition(text: Str, edit tests: List<Test>) -> Str {
  opened = text.strip_prefix("[") else return text
  (inside, some(rest)) = opened.cut(']') else fail Flaw.bad_condition
  words = inside.words().list()
  if words.first() != "if" { fail Flaw.bad_condition }

  for part in words[1..].split_where(word => word == "and") {
    tests.push(match part {
      ["not", name] => Test { fact: read_fact_name(name), value: false }
      [name] => Test { fact: read_fact_name(name), value: true }
      else => fail Flaw.bad_condition
    })
  }

  rest.trim()
}

fn read_command(text: Str) -> Statement {
  match text.words().list() {
    ["fact", name] => :fact(read_fact_name(name))
    ["set", name] => :assign(read_fact_name(name), true)
    ["clear", name] => :assign(read_fact_name(name), false)
    else => fail Flaw.bad_command
  }
}

fn read_choice(text: Str) -> Statement {
  (words, some(target)) = text.cut_last_text(arrow) else fail Flaw.bad_choice
  if words.is_blank() { fail Flaw.bad_choice }
  :choice(words.trim(), read_name(target))
}

fn read_statement(text: Str) -> Statement {
  if text.is_empty() { return :blank }
  if text.starts_with("//") { return :comment }
  if text.strip_prefix("==") is some(name) { return :passage(read_passage_name(name)) }
  if text.strip_prefix(arrow) is some(target) { return :jump(read_name(target)) }
  if text.strip_prefix("~") is some(command) { return read_command(command) }

  (speaker, some(words)) = text.cut(':') else fail Flaw.no_speaker
  if speaker.is_blank() { fail Flaw.no_speaker }
  :speech(speaker.trim(), words.trim())
}

fn read_line(line: Str) -> Parsed {
  var tests = List<Test>()
  text = read_condition(line.trim(), edit tests)

  // A choice's condition may stand on either side of its star.
  statement = if text.strip_prefix("*") is some(choice) {
    read_choice(read_condition(choice.trim(), edit tests))
  } else {
    read_statement(text)
  }

  if not tests.is_empty() and not statement.is_step() { fail Flaw.misplaced_condition }
  Parsed { statement, tests }
}

pub fn parse(line: Str) -> Parsed {
  read_line(line) catch flaw { Parsed { statement: :malformed(flaw) } }
}

// Returns whether this is something that happens in play.
pub fn Statement.is_step(self) -> Bool {
  match self {
    :assign(_, _) | :speech(_, _) | :choice(_, _) | :jump(_) => true
    :blank | :comment | :passage(_) | :fact(_) | :malformed(_) => false
  }
}

// A choice counts as spoken, since it's what the player says.
pub fn Statement.is_spoken(self) -> Bool { self is :speech(_, _) | :choice(_, _) }

pub fn Statement.target(self) -> Str? {
  match self {
    :choice(_, target) | :jump(target) => target
    else => none
  }
}
