// Keeps the jumps to a passage pointing at it while its heading is rewritten.
import ./outline { Mistake, Outline }
import ./syntax { arrow }

// One change to a heading, however many keys it takes. The jumps are found once, before the first.
// Otherwise a name that's typed on the way to the new one could pick up another passage's jumps.
pub type Renaming {
  pub readonly heading: Size,
  // The rows of the jumps and choices that lead to the passage.
  pub readonly jumps: List<Size> = [],
  old_name: Text = "",
  // The last usable name that the heading had, by which it's known if its row is split.
  pub readonly latest_name: Text? = none,
  // It's frozen because each step of the history keeps a copy.
  other_names: Frozen<Set<Text>> = Frozen.of(Set()),
}

pub fn heading_name(text: Str) -> Text? {
  if syntax.parse(text).statement is :passage(name) { name } else { none }
}

pub fn Renaming.without_jumps(heading: Size, name: Str) -> Renaming {
  Renaming { heading, latest_name: name }
}

// No jumps follow a row that isn't a heading, or one whose name another passage has too, as a fresh
// copy's does.
pub fn Renaming.new(texts: [Str], heading: Size) -> Renaming {
  old_name = heading_name(texts[heading]) else return Renaming { heading }

  var jumps = List<Size>(), other_names = Set<Text>()
  for row, text in texts {
    statement = syntax.parse(text).statement
    if statement.target() == old_name { jumps.push(row) }
    if statement is :passage(name) and row != heading { other_names.add(name) }
  }

  if other_names.has(old_name) { return Renaming.without_jumps(heading, old_name) }
  Renaming { heading, jumps, old_name, latest_name: old_name, other_names: Frozen.of(other_names) }
}

// Returns the same change, once `added` rows have replaced those from `start` up to `end`, and left
// the heading on this row of these texts.
pub fn Renaming.after_splice(
  self,
  start: Size,
  end: Size,
  added: Size,
  texts: [Str],
  heading: Size,
) -> Renaming {
  above = @jumps.filter(row => row < start)
  below = @jumps.filter(row => row >= end).map(row => Size(row - end + start + added))
  other_names = (texts[..heading] + texts[heading + 1..]).filter_map(text => heading_name(text))
  Renaming { ..self, heading, jumps: above + below, other_names: Frozen.of(Set.of(other_names)) }
}

pub fn Renaming.note_name(edit self, heading_text: Str) {
  if @new_name(heading_text) is some(name) { @latest_name = name }
}

// Returns the name in the heading's text, unless it's malformed or taken.
fn Renaming.new_name(self, heading_text: Str) -> Text? {
  name = try heading_name(heading_text)
  if @other_names.has(name) { none } else { name }
}

// Returns whether there are jumps that can't follow until the heading's name is mended.
pub fn Renaming.is_waiting(self, heading_text: Str) -> Bool {
  @jumps.size > 0 and @new_name(heading_text) is none
}

// Returns what one of the jumps should say now. Until the new name is usable, it has the old one.
pub fn Renaming.follow(self, jump_text: Str, heading_text: Str) -> Text {
  with_name_after(arrow, jump_text, @new_name(heading_text) else @old_name)
}

// Returns the text of a heading with a new name, or fails if the passage can't have that name.
pub fn renamed_heading(texts: [Str], heading: Size, wanted: Str) -> Text {
  name = syntax.read_passage_name(wanted) catch flaw { fail Mistake.malformed(flaw) }
  if Outline.new(texts).passages.get(name) is some(row) and row != heading {
    fail Mistake.repeated_passage(name)
  }

  with_name_after("==", texts[heading], name)
}

// Replaces the name that ends a line, and leaves the spaces around it.
fn with_name_after(sign: Str, text: Str, name: Str) -> Text {
  (before, some(after)) = text.cut_last_text(sign) else panic("the line was parsed with this sign")
  "{before}{sign}{after.replace_first(after.trim(), name)}"
}
