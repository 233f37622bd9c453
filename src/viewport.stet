// Wraps a script's lines to the width of the screen, and scrolls to keep the caret in view.
import unicode
import extra/tui
import ./clips { Position }
import ./document { Line }

// The part of a line that's on one row of the screen, as a range of bytes.
pub data Strip { row: Size, start: Size, end: Size, is_last: Bool }

pub fn Strip.has(self, position: Position) -> Bool {
  position.row == @row and @start <= position.offset and (position.offset < @end or @is_last)
}

// A tab is shown as one space, so that a character's width doesn't depend on where it is.
pub fn as_shown(text: Str) -> Text { text.replace("\t", " ") }

pub fn width_of(text: Str) -> Size { tui.display_width(as_shown(text)) }

// Breaks a line after a space where it can. The last column is kept for that space or the caret.
fn wrap(text: Str, row: Size, columns: Size) -> List<Strip> {
  var strips = List<Strip>(), start: Size = 0, after_space: Size = 0, at: Size = 0, used = 0
  for grapheme in unicode.graphemes(text) {
    room = if grapheme == " " { columns } else { columns - 1 }
    while used + width_of(grapheme) > room and at > start {
      end = if after_space > start { after_space } else { at }
      strips.push(Strip { row, start, end, is_last: false })
      start = end
      used = width_of(text[start..at])
    }

    used += width_of(grapheme)
    at += grapheme.size
    if grapheme == " " { after_space = at }
  }

  if used >= columns and at > start {
    strips.push(Strip { row, start, end: at, is_last: false })
    start = at
  }

  strips + [Strip { row, start, end: at, is_last: true }]
}

pub type Viewport {
  pub readonly columns: Size = 80,
  pub readonly rows: Size = 24,
  top: Position = Position {},
  // Where the last move up or down ended, and the column that it aimed for.
  goal: (Position, Size)? = none,
}

pub fn Viewport.new() -> Viewport { Viewport {} }

fn Viewport.strip_at(self, lines: [Line], position: Position) -> Strip {
  strips = wrap(lines[position.row].text, position.row, @columns)
  strips.first_where(strip => strip.has(position)) else panic("a line's strips cover it")
}

// Returns the strip that's so many rows below this position, or above it if `distance` is negative.
// It stops at the ends of the script.
fn Viewport.strip_from(self, lines: [Line], position: Position, distance: Int) -> Strip {
  var row = position.row, strips = wrap(lines[row].text, row, @columns)
  var at = distance + strips.count(strip => strip.start <= position.offset) - 1
  while at < 0 and row > 0 {
    row -= 1
    strips = wrap(lines[row].text, row, @columns)
    at += strips.size
  }

  while at >= strips.size and row + 1 < lines.size {
    at -= strips.size
    row += 1
    strips = wrap(lines[row].text, row, @columns)
  }

  strips[at.clamp(0, strips.size - 1)]
}

pub fn Viewport.column_of(self, lines: [Line], position: Position) -> Size {
  width_of(lines[position.row].text[@strip_at(lines, position).start..position.offset])
}

// Returns where the caret goes if it moves so many rows down, or up if `distance` is negative.
pub fn Viewport.move_vertically(
  edit self,
  lines: [Line],
  caret: Position,
  distance: Int,
) -> Position {
  column = if @goal is some((last, aim)) and last == caret { aim } else { @column_of(lines, caret) }
  strip = @strip_from(lines, caret, distance)

  var position = Position { row: strip.row, offset: strip.start }, used = 0
  for grapheme in unicode.graphemes(lines[strip.row].text[strip.start..strip.end]) {
    used += width_of(grapheme)
    next = Position { ..position, offset: position.offset + grapheme.size }
    if used > column or not strip.has(next) { break }
    position = next
  }

  @goal = (position, column)
  position
}

// Takes on this size, scrolls just far enough to show the caret and a little around it, and returns
// the strips that are in view.
pub fn Viewport.lay_out(
  edit self,
  lines: [Line],
  caret: Position,
  columns: Size,
  rows: Size,
) -> List<Strip> {
  require rows > 0

  (@columns, @rows) = (columns, rows)

  margin = rows / 6
  highest = start_of(@strip_from(lines, caret, margin + 1 - rows))
  lowest = start_of(@strip_from(lines, caret, -margin))
  if @top < highest { @top = highest }
  if @top > lowest { @top = lowest }

  var strips = wrap(lines[@top.row].text, @top.row, columns)
  strips.retain(strip => strip.end > @top.offset or strip.is_last)
  for row in @top.row + 1..min(lines.size, @top.row + rows) {
    strips += wrap(lines[row].text, row, columns)
  }

  strips.truncate(rows)
  strips
}

fn start_of(strip: Strip) -> Position { Position { row: strip.row, offset: strip.start } }
