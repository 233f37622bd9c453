// What several files of tests share.
import ./analysis { Analysis }
import ./chart { Event }
import ./document { Document }
import ./editor { Editor }
import ./script_file
import ./sheet
import ./styles

// Each character is a key of its own, where one `insert` would be a paste.
pub fn type_keys(edit editor: Editor, keys: Str) {
  for key in keys.chars { editor.insert("{key}") }
}

// The rows are separated by slashes or line breaks.
pub fn analyze(script: Str) -> Analysis { Analysis.new(script.replace(" / ", "\n").lines()) }

// Lists the marks as the gutter shows them, such as "3× 5■". Lines are counted from 1.
pub fn marks(found: Analysis) -> Text {
  var shown = List<Text>()
  for row, findings in found.findings {
    for finding in findings { shown.push("{row + 1}{styles.sign(finding.kind())}") }
  }

  shown.join(" ")
}

pub fn rows_of(events: [Event]) -> List<Size> { events.map(event => event.row) }

pub fn sheet_of(saved: Str) -> Text {
  sheet.to_csv(script_file.read(saved), script_file.first_unused_id(saved))
}

// The lines are written from the bottom up, so that their identifiers aren't in the order of rows.
pub fn written_backward(script: Str) -> Document {
  tagged = script_file.write(script_file.read(script.lines().reversed().join("\n") + "\n"))
  script_file.read(tagged.lines().reversed().join("\n"))
}

pub const ferry: Str = embed "../examples/ferry.dlg"

// Two conversations that share facts, and a fact that the game sets.
pub const nightfall = """
  ~ fact met
  ~ fact knows_name
  ~ fact crossed
  ~ game night
  [if not crossed] ~ entry ferryman
  [if night and not crossed] ~ entry inn
  == ferryman
  [if not met] Osk: Who are you?
  [if met] Osk: You again.
  ~ set met
  * [if knows_name and not night] Maren sent me. -> crossing
  * Goodbye. -> END
  == crossing
  [if night] Osk: Mind the dark.
  ~ set crossed
  -> END
  == inn
  Maren: My brother is called Osk.
  ~ set knows_name
  -> END
  """

// A saved script with one line that no player hears, and words that a spreadsheet needs quoted.
pub const otter = """
  ~ fact met
  ~ game night
  ~ entry dock
  == dock
  [if not met] Osk: Who are you? #id:L0004
  [if met] Osk: Well, well. #id:L0001
  ~ set met
  [if not met] Osk: Never said. #id:L0002
  * [if night] Is that the "Otter"? -> boat #id:L0003
  * Goodbye. -> END #id:L0007
  == boat
  // Keep it dry.
  Old Maren: [sighs] Ça va. #id:L0005
  -> END
  #next-id:L0008

  """

pub const otter_sheet = """
  id,speaker,passage,text
  L0004,Osk,dock,Who are you?
  L0001,Osk,dock,"Well, well."
  L0003,,dock,"Is that the ""Otter""?"
  L0007,,dock,Goodbye.
  L0005,Old Maren,boat,[sighs] Ça va.

  """

pub fn more_facts(count: Size) -> Text {
  List.filled_by(count, number => "~ fact extra{number}\n").join("")
}
