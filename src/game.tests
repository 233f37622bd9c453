// Plays a generated story's export as a game would, and compares that with the editor's
// playthrough. The game follows README.md, and shares no code with the program.
import json { Json }
import ./analysis { Analysis }
import ./export
import ./flow
import ./helpers { rows_of, written_backward }
import ./play { Playthrough, Status }
import ./refusal { Refusal }
import ./script_file
import ./stories { Item, Kind, fact_count, generate, script_of, speaker_on, words_on }

data Story is Json {
  facts: List<Text>,
  game_facts: List<Text> = [],
  entries: List<Entry> = [],
  passages: List<Passage>,
}

data Entry is Json { to: Text, when: List<Test> }
data Passage is Json { name: Text, steps: List<Step> }
data Test is Json { fact: Text, value: Bool }

data Step {
  kind: Text,
  when: List<Test>,
  id: Text = "",
  speaker: Text = "",
  text: Text = "",
  to: Text = "",
  fact: Text = "",
  value: Bool? = none,
}

Step is Json { kind as "type" }

// What the player hears, or is offered.
data Spoken { id: Text, speaker: Text, text: Text }

fn Step.spoken(self) -> Spoken { Spoken { id: @id, speaker: @speaker, text: @text } }

type Stop = menu(List<Step>) | between(open: List<Text>) | ended | ran_out | looping

type Game {
  story: Story,
  facts: Map<Text, Bool>,
  // This is END between conversations.
  passage: Text = "END",
  has_begun: Bool = false,
  next: Size = 0,
  heard: List<Spoken> = [],
}

fn Game.load(exported: Str) -> Game {
  story = json.decode_strict<Story>(exported)
  var game = Game { facts: Map.of(story.facts, fact => (fact, false)), story }
  if story.entries.is_empty() and story.game_facts.is_empty() { game.begin(story.passages[0].name) }
  game
}

fn Game.begin(edit self, passage: Str) { (@passage, @next, @has_begun) = (passage, 0, true) }

fn Game.between(self) -> Stop {
  entries = @story.entries
  if entries.is_empty() and not @has_begun { return :between([@story.passages[0].name]) }

  could_open = entries.any(entry => entry.when.all(test => {
    if @story.game_facts.has(test.fact) {
      not entry.when.has(Test { ..test, value: not test.value })
    } else {
      @facts[test.fact] == test.value
    }
  }))

  if not could_open { return :ended }
  :between(entries.filter(entry => @passes(entry.when)).map(entry => entry.to))
}

fn Game.passes(self, when: [Test]) -> Bool { when.all(test => @facts[test.fact] == test.value) }

fn Game.perform(edit self, step: Step) {
  if step.kind is "say" | "choice" { @heard.push(step.spoken()) }
  if step.kind is "choice" | "jump" { (@passage, @next) = (step.to, 0) }
  if step.kind == "set" { @facts[step.fact] = step.value else panic("it has no value") }
}

fn Game.play_on(edit self) -> Stop {
  for _ in 0..=@story.passages.sum(passage => passage.steps.size) << fact_count {
    if @passage == "END" { return @between() }
    passage = @story.passages.first_where(each => each.name == @passage) else panic("it's missing")
    steps = passage.steps[@next..]
    step = steps.first() else return :ran_out

    menu = steps[..steps.find_where(each => each.kind != "choice") else steps.size]
    offered = menu.filter(choice => @passes(choice.when))
    if not offered.is_empty() { return :menu(offered) }

    @next += 1
    if @passes(step.when) { @perform(step) }
  }

  :looping
}

// What a player should hear for these rows. The identifiers are those in the saved script.
fn spoken_on(story: [Item], saved: [Str], rows: [Size]) -> List<Spoken> {
  rows.filter(row => story[row].action is :say | :choice(_)).map(row => Spoken {
    id: saved[row].cut_last_text(" #id:").1 else panic("it has no tag"),
    speaker: if story[row].action is :say { speaker_on(row) } else { "" },
    text: words_on(row),
  })
}

test "a game that plays the export says what the playthrough does" (seed: Int, picks: [u8; 12]) {
  story = generate(seed, each(Kind.all))
  script = written_backward(script_of(story, seed, has_mistakes: false))
  missing = story.count(item => item.action is :heading(_))
  if story.find_where(item => item.action is :choice(to) | :jump(to) | :entry(to) and to == missing)
      is some(row) {
    expect export.to_json(script) fails Refusal { row, mistake: :unknown_passage(_) }
    return
  }

  saved = script_file.write(script)
  found = Analysis.new(script.texts())
  paths = found.paths else panic("too many facts")
  var playthrough = Playthrough.from_row(paths, 0) else panic("the start is reachable")
  var game = Game.load(export.to_json(script))
  declared = script.lines.map(line => line.text).filter(text => text.starts_with("~ game "))
  expect game.story.game_facts.map(fact => "~ game {fact}") == declared
  expect game.story.facts[..declared.size] == game.story.game_facts
  expect game.story.facts[declared.size..].map(fact => "~ fact {fact}")
    == script.lines[story.size..].map(line => line.text)

  for pick in picks {
    stop = game.play_on()
    heard = spoken_on(story, saved.lines(), rows_of(playthrough.transcript))
    if stop is :looping {
      expect playthrough.now.status is :looping and game.heard.first_items(heard.size) == heard
      return
    }

    expect game.heard == heard
    for name, number in found.outline.facts {
      expect game.facts[name] == flow.is_true(number, playthrough.now.state.facts)
    }

    if stop is :between(open) {
      names = open + game.story.game_facts
      expect playthrough.offers(paths.chart)
          .filter_map(row => script.lines[row].text.words().last().map(word => copy word))
        == names

      position = pick % names.size
      name = names[position]
      if position < open.size { game.begin(name) } else { game.facts[name] = not game.facts[name] }
      playthrough.choose(paths.chart, position)
      continue
    }

    :menu(offered) = stop else {
      expect playthrough.now.status == if stop is :ended { Status.ended } else { :dead_end }
      return
    }

    expect offered.map(choice => choice.spoken())
      == spoken_on(story, saved.lines(), playthrough.offers(paths.chart))
    game.perform(offered[pick % offered.size])
    playthrough.choose(paths.chart, pick % offered.size)
  }
}

test "the export has every spoken line once, even those that no player reaches" (seed: Int) {
  story = generate(seed, each(Kind.all))
  missing = story.count(item => item.action is :heading(_))
  script = written_backward(script_of(story, seed, has_mistakes: false) + "== p{missing}")
  steps = Game.load(export.to_json(script)).story.passages.flat_map(passage => passage.steps)
  expect steps.filter(step => step.id != "").map(step => step.spoken())
    == spoken_on(story, script_file.write(script).lines(), List.filled_by(story.size, row => row))
}
