// Lists the lines that have to be recorded, as CSV.
import ./analysis { Analysis }
import ./document { Document, Id }
import ./export
import ./script_file

const header: Text = "id,speaker,passage,text\n"

// One line to record. A choice has no speaker.
data Cue { row: Size, id: Id, speaker: Text, passage: Text, words: Text }

pub data UnsavedId { row: Size }

pub UnsavedId is Shown {
  fn text(self) -> LogLine {
    "line {@row + 1}: its identifier isn't saved yet. Save the script in the editor, or run --export."
  }
}

// Refuses the scripts that an export does. It also won't give out an identifier that isn't saved,
// since that could later go to another line.
pub fn to_csv(script: Document, first_unsaved_id: Id) -> Text {
  found = Analysis.new(script.texts())
  export.refuse_mistakes(found.outline)

  var csv = header
  for cue in cues_of(script, found) {
    if cue.id >= first_unsaved_id { fail UnsavedId { row: cue.row } }

    fields = [script_file.id_text(cue.id), cue.speaker, cue.passage, cue.words]
    csv.add(fields.map(text => field(text)).join(",") + "\n")
  }

  csv
}

fn cues_of(script: Document, found: Analysis) -> List<Cue> {
  var cues = List<Cue>(), passage = ""
  for row, line in found.outline.lines {
    if line.statement is :passage(name) { passage = name }
    if found.findings[row].any(finding => finding.kind() is :unreachable) { continue }

    (speaker, words) = match line.statement {
      :speech(speaker, words) => (speaker[..], words[..])
      :choice(words, _) => ("", words[..])
      else => continue
    }

    id = script.lines[row].id else panic("every spoken line has an identifier")
    cues.push(Cue { row, id, speaker, passage, words })
  }

  cues
}

// Only a comma or a double quote calls for quotes. The csv library quotes more than that.
fn field(text: Str) -> Text {
  if text.has(',') or text.has('"') { `"` + text.replace(`"`, `""`) + `"` } else { text }
}
