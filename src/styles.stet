// The colors and signs that the screens share. Nothing is told by its color alone.
import extra/tui { Style }
import ./analysis { FindingKind }

pub const muted = Style { dim: true }
pub const strong = Style { bold: true }
pub const heading = Style { color: :magenta, bold: true }
pub const speaker = Style { color: :cyan, bold: true }
pub const choice = Style { color: :green }
pub const jump = Style { color: :magenta }
pub const fact = Style { color: :yellow }
pub const alarm = Style { color: :red, bold: true }
pub const suggestion = Style { reverse: true }
pub const selected_suggestion = Style { color: :cyan, bold: true, reverse: true }

pub table sign(kind: FindingKind) -> Str {
  :mistake     => "!"
  :dead_end    => "■"
  :unreachable => "×"
}

pub table of_finding(kind: FindingKind) -> Style {
  :mistake or :dead_end => alarm
  :unreachable          => Style { color: :yellow, bold: true }
}
