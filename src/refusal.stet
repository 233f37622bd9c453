// A script with a mistake is neither exported nor given a sheet, since the game would be missing a
// line or a passage.
import system
import ./outline { Mistake, Outline }

pub data Refusal { row: Size, mistake: Mistake }

pub Refusal is Shown {
  fn text(self) -> LogLine {
    "line {@row + 1}: {system.unquoted_line(@mistake.message())}"
  }
}

// Fails with the first mistake, if there is one.
pub fn refuse_mistakes(outline: Outline) {
  for row in 0..outline.lines.size {
    if outline.mistakes.get(row) is some(mistake) { fail Refusal { row, mistake } }
  }
}
