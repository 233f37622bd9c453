// Generates stories, and writes them out as scripts.
import random

// A story only uses this many facts, but its script may declare others among them.
pub const fact_count = 3

// Passages are numbered. -1 is END, and a number past the last passage is a missing one. A blank is
// any row that play passes over.
pub type Action =
  | heading(Int)
  | blank
  | say
  | assign(Size, Bool)
  | choice(Int)
  | jump(Int)
  | entry(Int)
  | game_fact(Size)

pub data Item { action: Action, tests: List<(Size, Bool)> = [] }

// What a story has above its first passage.
pub table Kind | has_entries: Bool | has_game_facts: Bool {
  plain        | false             | false
  entries      | true              | false
  game_facts   | false             | true
  both         | true              | true
}

pub fn generate(seed: Int, kind: Kind) -> List<Item> {
  var rng = random.new(seed), story = List<Item>()
  passages = 1 + rng.below(5)
  for number in 0..passages {
    story.push(Item { action: :heading(number) })
    for _ in 0..rng.below(8) {
      target = if rng.below(20) == 0 { passages } else { rng.below(passages + 1) - 1 }
      action: Action = match rng.below(10) {
        0 => :blank
        1 => :say
        2..=4 => :assign(rng.below(fact_count), rng.below(4) > 0)
        5..=8 => :choice(target)
        else => :jump(target)
      }

      story.push(Item { action, tests: if action is :blank { [] } else { draw_tests(edit rng) } })
    }
  }

  var top = List<Item>()
  if kind.has_entries {
    for _ in 0..=rng.below(4) {
      target = if rng.below(20) == 0 { passages } else { rng.below(passages) }
      top.push(Item { action: :entry(target), tests: draw_tests(edit rng) })
    }
  }

  if kind.has_game_facts {
    for fact in 0..=rng.below(2) { top.push(Item { action: :game_fact(fact) }) }
  }

  rng.shuffle(edit top)
  if top.is_empty() { story } else { [Item { action: :blank }] + top + story }
}

fn draw_tests(edit rng: random.Rng) -> List<(Size, Bool)> {
  count = [0, 0, 1, 1, 2][rng.below(5)]
  List.filled_by(count, _ => (Size(rng.below(fact_count)), rng.below(2) == 0))
}

pub fn passage_name(number: Int) -> Text {
  if number == -1 { "END" } else { "p{number}" }
}

// Each row says something different, in words that look like syntax or need escaping in JSON.
pub fn words_on(row: Size) -> Text { "\"Row {row}\": é \\ -> p0" }

pub fn speaker_on(row: Size) -> Text { "Guard {row % 3}" }

const harmless_rows: List<Text> = ["", "  ", "// -> END", "// == p0"]

const mistaken_rows: List<Text> = [
  "oops",
  "[if ghost] -> END",
  "~ set ghost",
  "* -> END",
  "== a b",
  "A: [if f0] Hi",
  "* Go [if f0] -> END",
  "~ entry END",
  "[if ghost] ~ entry p0",
  "[if f0] ~ game f2",
]

// The other facts are declared last, so that an item's position is its row. There are up to 12 in
// all, in any order.
pub fn script_of(story: [Item], seed: Int, has_mistakes: Bool = true) -> Text {
  var rng = random.new(seed), script = ""
  blanks = if has_mistakes { harmless_rows + mistaken_rows } else { harmless_rows }
  for row, item in story {
    tests = item.tests.map(((fact, value)) => if value { "f{fact}" } else { "not f{fact}" })
    link = [" and ", "] [if ", "][if "][rng.below(3)]
    condition = if tests.is_empty() { "" } else { "[if {tests.join(link)}] " }
    star = if rng.below(2) == 0 { "{condition}* " } else { "* {condition}" }
    script.add(match item.action {
      :heading(number) => "== {passage_name(number)}\n"
      :blank => "{blanks[rng.below(blanks.size)]}\n"
      :say => "{condition}{speaker_on(row)}: {words_on(row)}\n"
      :assign(fact, true) => "{condition}~ set f{fact}\n"
      :assign(fact, false) => "{condition}~ clear f{fact}\n"
      :choice(target) => "{star}{words_on(row)} -> {passage_name(target)}\n"
      :jump(target) => "{condition}-> {passage_name(target)}\n"
      :entry(target) => "{condition}~ entry {passage_name(target)}\n"
      :game_fact(fact) => "~ game f{fact}\n"
    })
  }

  var declarations = List
    .filled_by([fact_count, 7, 12][rng.below(3)], fact => Size(fact))
    .filter(fact => story.all(item => item.action != :game_fact(fact)))
    .map(fact => "~ fact f{fact}\n")
  rng.shuffle(edit declarations)
  script + declarations.join("")
}
