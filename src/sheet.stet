// Lists the lines that have to be recorded, as CSV.
import ./analysis { Analysis, is_played }
import ./document { Document, Id }
import ./refusal { refuse_mistakes }
import ./script_file

const header: Text = "id,speaker,passage,text\n"

// One line to record. A choice has no speaker.
data Cue { row: Size, id: Id, speaker: Text, passage: Text, words: Text }

pub data UnsavedId { row: Size }

pub UnsavedId is Shown {
  fn text(self) -> LogLine {
    "line {@row + 1}: its identifier isn't saved yet. Save the script in the editor, or run --export."
  }
}

// Refuses the scripts that an export does. It also won't give out an identifier that isn't saved,
// since that could later go to another line.
pub fn to_csv(script: Document, first_unsaved_id: Id) -> Text {
  claim if succeeds {
    analyzed = Analysis.new(script.texts())
    every row, line in script.lines {
      if needs_recording(analyzed, row) { line.id is some(id) and id < first_unsaved_id }
    }
  }

  found = Analysis.new(script.texts())
  refuse_mistakes(found.outline)

  var csv = header
  for cue in cues_of(script, found) {
    if cue.id >= first_unsaved_id { fail UnsavedId { row: cue.row } }

    fields = [script_file.id_text(cue.id), cue.speaker, cue.passage, cue.words]
    csv.add(fields.map(text => field(text)).join(",") + "\n")
  }

  csv
}

// It's speech or a choice that some playthrough plays, or any such line if there are too many
// facts.
spec fn needs_recording(found: Analysis, row: Int) -> Bool {
  found.outline.lines.get(row) is some(line)
    and line.statement is :speech(_, _) | :choice(_, _)
    and if found.paths is some(paths) { is_played(paths.chart, row) } else { true }
}

fn cues_of(script: Document, found: Analysis) -> List<Cue> {
  proved require every row in 0..found.outline.lines.size { not found.outline.mistakes.has(row) }
  claim every row: Size {
    (any cue in result { cue.row == row }) == needs_recording(found, row)
  }

  claim every cue in result {
    script.lines.get(cue.row) is some(line) and line.id == cue.id
  }

  // They're in written order, so no line is listed twice.
  claim every i in 0..result.size {
    every j in 0..i { result[j].row < result[i].row }
  }

  var cues = List<Cue>(), passage = ""
  for row, line in found.outline.lines {
    if line.statement is :passage(name) { passage = name }
    if found.findings[row].any(finding => finding.kind() is :unreachable) { continue }

    (speaker, words) = match line.statement {
      :speech(speaker, words) => (speaker[..], words[..])
      :choice(words, _) => ("", words[..])
      else => continue
    }

    id = script.lines[row].id else panic("every spoken line has an identifier")
    cues.push(Cue { row, id, speaker, passage, words })
  }

  cues
}

// Only a comma or a double quote calls for quotes. The csv library quotes more than that.
fn field(text: Str) -> Text {
  if text.has(',') or text.has('"') { `"` + text.replace(`"`, `""`) + `"` } else { text }
}
