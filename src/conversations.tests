// Entries and game facts, as the marks, facts and routes show them. Lines are counted from 1 here,
// as on the screen.
import ./analysis { Analysis }
import ./chart { Event }
import ./helpers { analyze, marks, nightfall }
import ./wording

const sample: Str = embed "../examples/nightfall.dlg"

fn in_words(found: Analysis, route: List<Event>?) -> List<Text> {
  events = route else panic("there's no route")
  events.map(event => "{wording.describe(found, event)} ({event.row + 1})")
}

fn route_to(found: Analysis, line: Int) -> List<Text> { in_words(found, found.route_to(line - 1)) }

fn route_into(found: Analysis, line: Int) -> List<Text> {
  in_words(found, found.route_into(line - 1, found.findings[line - 1][0]))
}

test "with no entries, the game sets its facts before the one conversation" {
  found = analyze(
    "~ game night / ~ fact met / == a / [if night] Ann: Late. / [if met] Ann: Again. / "
      + "~ set met / ~ clear night / [if night] Ann: Dark. / -> END"
  )
  expect marks(found) == "5× 8×"
  expect route_to(found, 4) == ["The game makes night true (1)", "Start a (3)"]
}

test "with no entries, the first heading is marked if the game can make it endless" {
  found = analyze("~ game night / == a / [if night] -> a / -> END")
  expect marks(found) == "2■"
  expect route_into(found, 2) == ["The game makes night true (1)", "Start a (2)"]
}

test "a fact's first declaration says whether it's the game's, on any row" {
  expect marks(analyze("~ fact x / ~ game x / == a / [if x] A: Hi / -> END")) == "2! 4×"
  expect marks(analyze("== a / [if x] A: Hi / -> END / ~ game x / ~ fact x")) == "5!"
}

test "a game fact counts toward the limit" {
  facts = List.filled_by(12, number => "~ fact f{number}").join(" / ")
  expect marks(analyze(each("{facts} / ~ game night", "~ game night / {facts}"))) == "13!"
}

test "marks and facts cover every order of conversations" {
  found = analyze(nightfall)
  expect marks(found) == "14×"

  // The facts are met, knows_name, crossed and night.
  expect found.knowledge_at(9 - 1)?.values() == [:always, :sometimes, :not_ever, :sometimes]
  expect found.knowledge_at(each(6, 18) - 1)?.values()
    == [:sometimes, :sometimes, :not_ever, :always]
  expect found.knowledge_at(13 - 1)?.values() == [:always, :always, :not_ever, :not_ever]
}

test "a route lists the game's changes, the entries and the choices" {
  expect route_to(analyze(nightfall), 13) == [
    "The game makes night true (4)",
    "Start inn (6)",
    "The game makes night false (4)",
    "Start ferryman (5)",
    "Maren sent me. (11)",
  ]
}

fn with_line_5(line: Str) -> Analysis {
  analyze(nightfall.replace("~ game night", "~ game night / {line}"))
}

test "an entry or a game fact with a mistake is skipped" {
  line = each("~ entry END", "~ game met", "[if met] ~ game rain", "[if nosuch] ~ entry crossing")
  expect marks(with_line_5(line)) == "5! 15×"
  expect marks(analyze("{nightfall} / ~ entry crossing")) == "14× 21!"
}

test "if every entry is skipped, the first passage is played once" {
  entry = each("~ entry END", "[if nosuch] ~ entry a")
  expect marks(analyze("{entry} / ~ fact x / == a / [if x] A: Hi / ~ set x / -> END")) == "1! 4×"
}

test "an entry that never opens is unreachable, and shows the facts between conversations" {
  found = with_line_5("[if crossed and not met] ~ entry inn")
  expect marks(found) == "5× 15×"
  expect found.knowledge_at(5 - 1)?.values() == [:sometimes, :sometimes, :sometimes, :sometimes]
}

test "an entry to a missing passage is a dead end" {
  expect marks(analyze(nightfall.cut_text("== inn").0)) == "6■ 11× 13× 14× 15× 16×"
  expect marks(analyze("~ entry gone / == a / -> END")) == "1■ 2× 3×"
}

test "an entry is marked if it can start a conversation that can never stop" {
  found = analyze(
    "~ fact met / ~ entry a / == a / [if met] -> spin / ~ set met / -> END / == spin / "
      + "* Again. -> spin"
  )
  expect marks(found) == "2■" and route_into(found, 2) == ["Start a (2)", "Start a (2)"]
}

test "of two entries to one passage, only the one that traps a player is marked" {
  script = "~ game x / [if x] ~ entry a / [if not x] ~ entry a / == a / [if x] -> a / -> END"
  expect marks(analyze(script)) == "2■"
}

test "a choice is marked, and not the entry, if the player could still have stopped" {
  found = analyze("~ entry a / == a / * Stay. -> spin / * Go. -> END / == spin / -> spin")
  expect marks(found) == "3■" and route_into(found, 3) == ["Start a (1)", "Stay. (3)"]
}

test "no conversation follows a dead end" {
  expect marks(analyze("~ fact x / ~ entry b / == a / -> END / == b / [if x] Ann: Back. / ~ set x"))
    == "3× 4× 6× 7■"
}

test "the second sample has no marks" { expect marks(Analysis.new(sample.lines())) == "" }
