// Reads a whole script: what its lines say, what its names refer to, and its mistakes.
import ./syntax { Flaw, Parsed, end_name }

pub type Mistake =
  | malformed(Flaw)
  | repeated_passage(Text)
  | repeated_fact(Text)
  | outside_passage
  | entry_in_passage
  | unknown_fact(Text)
  | unknown_passage(Text)

pub fn Mistake.message(self) -> Text {
  match self {
    :malformed(flaw) => flaw.message
    :repeated_passage(name) => "There's already a passage called {name}."
    :repeated_fact(name) => "There's already a fact called {name}."
    :outside_passage => "Start a passage above this line, with == name"
    :entry_in_passage => "An entry goes above the first passage."
    :unknown_fact(name) => "No such fact. Declare it with ~ fact {name}"
    :unknown_passage(name) => "Dead end: there's no passage called {name}."
  }
}

// A row is the position of a line in the script, counted from 0.
pub type Outline {
  pub readonly lines: List<Parsed>,
  // The row of each passage's heading.
  pub readonly passages: Map<Text, Size> = Map(),
  // The number of each fact, in the order that they're declared.
  pub readonly facts: Map<Text, Size> = Map(),
  // The row that declares each of those facts that the game can change.
  pub readonly game_facts: Map<Text, Size> = Map(),
  // The first mistake of each row that has any.
  pub readonly mistakes: Map<Size, Mistake> = Map(),
}

// Each passage's name is there, with the row of a heading that has it.
pub spec fn lists_passages(outline: Outline, count: Int) -> Bool {
  (every row, line in outline.lines {
    if row < count and line.statement is :passage(name) { outline.passages.has(name) }
  })
    and every name, row in outline.passages {
      row < outline.lines.size
        and outline.lines[row].statement is :passage(heading)
        and heading == name
    }
}

pub fn Outline.new(texts: [Str]) -> Outline {
  claim result.lines.size == texts.size
    and every row, text in texts { result.lines[row] == syntax.parse(text) }
  claim lists_passages(result, texts.size)
  claim every row, line in result.lines {
    syntax.shows_no_condition(line.statement)
      or result.mistakes.get(row) is some(:malformed(:stray_condition | :stray_tag))
  }

  claim every row, line in result.lines {
    syntax.shows_no_tag(line.statement) or result.mistakes.has(row)
  }

  var outline = Outline { lines: texts.map(text => syntax.parse(text)) }
  outline.declare_names()
  for row in 0..texts.size {
    if outline.misuse(row) is some(mistake) { outline.mistakes[row] = mistake }
  }

  outline
}

fn Outline.declare_names(edit self) {
  proved require @passages.is_empty()
  claim lists_passages(self, @lines.size) and @lines == old @lines

  for row, line in @lines {
    match line.statement {
      :passage(name) if @passages.has(name) => @mistakes[row] = :repeated_passage(name)
      :passage(name) => @passages[name] = row
      :fact(name) | :game_fact(name) if @facts.has(name) => @mistakes[row] = :repeated_fact(name)
      :fact(name) => @facts[name] = @facts.size
      :game_fact(name) => {
        @facts[name] = @facts.size
        @game_facts[name] = row
      }
      else => {}
    }
  }
}

fn Outline.misuse(self, row: Size) -> Mistake? {
  line = @lines[row]
  if line.statement is :malformed(flaw) { return :malformed(flaw) }
  if line.statement.has_stray_tag() { return :malformed(:stray_tag) }
  if line.statement.has_stray_condition() { return :malformed(:stray_condition) }
  if not line.statement.is_step() { return none }

  is_in_passage = @passages.any((_, heading) => heading < row)
  if line.statement is :entry(_) {
    if is_in_passage { return :entry_in_passage }
  } else if not is_in_passage {
    return :outside_passage
  }

  for test in line.tests {
    if not @facts.has(test.fact) { return :unknown_fact(test.fact) }
  }

  if line.statement is :assign(fact, _) and not @facts.has(fact) { return :unknown_fact(fact) }

  target = try line.statement.target()
  if target == end_name or @passages.has(target) { none } else { :unknown_passage(target) }
}

// Play skips a line that has a mistake, so that the rest of a draft can still be checked. But it
// follows a jump to a passage that isn't written yet, and stops there.
pub fn Outline.is_playable(self, row: Size) -> Bool {
  @lines[row].statement.is_step() and @mistakes.get(row) is none | some(:unknown_passage(_))
}

// An entry that play skips doesn't count.
pub fn Outline.has_entries(self) -> Bool {
  for row, line in @lines {
    if line.statement is :entry(_) and @is_playable(row) { return true }
  }

  false
}

pub fn Outline.is_heading(self, row: Size) -> Bool { @lines[row].statement is :passage(_) }

// Returns the name of the passage that this row is in.
pub fn Outline.passage_at(self, row: Size) -> Str? {
  heading = try @lines[..row + 1].last_where(line => line.statement is :passage(_))
  if heading.statement is :passage(name) { name } else { none }
}
