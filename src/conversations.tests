// Entries and game facts, as the marks, facts and routes show them. Lines are counted from 1 here,
// as on the screen.
import ./analysis { Analysis }
import ./inspector
import ./chart { Event }
import ./styles

// The rows are separated by slashes.
fn analyze(script: Str) -> Analysis { Analysis.new(script.replace(" / ", "\n").lines()) }

fn marks(found: Analysis) -> Text {
  var shown = List<Text>()
  for row, findings in found.findings {
    for finding in findings { shown.push("{row + 1}{styles.sign(finding.kind())}") }
  }

  shown.join(" ")
}

fn in_words(found: Analysis, route: List<Event>?) -> List<Text> {
  events = route else panic("there's no route")
  events.map(event => "{inspector.describe(found, event)} ({event.row + 1})")
}

fn route_to(found: Analysis, line: Int) -> List<Text> { in_words(found, found.route_to(line - 1)) }

fn route_into(found: Analysis, line: Int) -> List<Text> {
  in_words(found, found.route_into(line - 1, found.findings[line - 1][0]))
}

test "with no entries, the game sets its facts before the one conversation" {
  found = analyze(
    "~ game night / ~ fact met / == a / [if night] Ann: Late. / [if met] Ann: Again. / "
      + "~ set met / ~ clear night / [if night] Ann: Dark. / -> END"
  )
  expect marks(found) == "5× 8×"
  expect route_to(found, 4) == ["The game makes night true (1)", "Start a (3)"]
}

test "with no entries, the first heading is marked if the game can make it endless" {
  found = analyze("~ game night / == a / [if night] -> a / -> END")
  expect marks(found) == "2■"
  expect route_into(found, 2) == ["The game makes night true (1)", "Start a (2)"]
}

test "a fact's first declaration says whether it's the game's, on any row" {
  expect marks(analyze("~ fact x / ~ game x / == a / [if x] A: Hi / -> END")) == "2! 4×"
  expect marks(analyze("== a / [if x] A: Hi / -> END / ~ game x / ~ fact x")) == "5!"
}

test "a game fact counts toward the limit" {
  facts = List.filled_by(12, number => "~ fact f{number}").join(" / ")
  expect marks(analyze(each("{facts} / ~ game night", "~ game night / {facts}"))) == "13!"
}
