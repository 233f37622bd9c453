// Writes a script as JSON, for a game to load.
import json { Json }
import ./document { Document, Id }
import ./outline { Outline }
import ./refusal { refuse_mistakes }
import ./script_file
import ./syntax { Parsed }

// With no entries, play begins at the first passage.
data Story is Json {
  facts: List<Text>,
  game_facts: List<Text>?,
  entries: List<Jump>?,
  passages: List<Passage>,
}

data Passage is Json { name: Text, steps: List<Step> }

type Step = say(Say) | choice(Choice) | jump(Jump) | set(Assign)
Step is Json { tag = :member("type") }

data Say { id: Text, speaker: Text, text: Text, when: List<Test> }
data Choice { id: Text, text: Text, to: Text, when: List<Test> }
data Jump { to: Text, when: List<Test> }
data Assign { fact: Text, value: Bool, when: List<Test> }
data Test { fact: Text, value: Bool }

pub fn to_json(script: Document) -> Text {
  outline = Outline.new(script.texts())
  refuse_mistakes(outline)

  var passages = List<Passage>(), entries = List<Jump>()
  for row, line in outline.lines {
    if line.statement is :passage(name) { passages.push(Passage { name, steps: [] }) }
    if line.statement is :entry(to) { entries.push(Jump { to, when: tests_of(line) }) }
    if step_of(line, script.lines[row].id) is some(step) {
      passages[passages.size - 1].steps.push(step)
    }
  }

  story = Story {
    facts: outline.facts.keys(),
    game_facts: if outline.game_facts.is_empty() { none } else { outline.game_facts.keys() },
    entries: if entries.is_empty() { none } else { entries },
    passages,
  }

  json.pretty(json.encode(story)) + "\n"
}

fn tests_of(line: Parsed) -> List<Test> {
  line.tests.map(test => Test { fact: test.fact, value: test.value })
}

fn step_of(line: Parsed, id: Id?) -> Step? {
  when = tests_of(line)
  match line.statement {
    :speech(speaker, text) => :say(Say { id: label(id), speaker, text, when })
    :choice(text, to) => :choice(Choice { id: label(id), text, to, when })
    :jump(to) => :jump(Jump { to, when })
    :assign(fact, value) => :set(Assign { fact, value, when })
    :blank | :comment | :passage(_) | :fact(_) | :game_fact(_) | :entry(_) | :malformed(_) => none
  }
}

fn label(id: Id?) -> Text {
  script_file.id_text(id else panic("every spoken line has an identifier"))
}
