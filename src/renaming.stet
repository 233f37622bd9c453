// Keeps the jumps to a passage pointing at it while its heading is rewritten. Here, choices and
// entries count as jumps.
import ./outline { Mistake, Outline }
import ./syntax { arrow, has_new_last_word, has_new_name, is_passage_name, is_redirected }

// One change to a heading, however many keys it takes. The jumps are found once, before the first.
// Otherwise a name that's typed on the way to the new one could pick up another passage's jumps.
pub type Renaming {
  pub readonly heading: Size,
  // The rows of the jumps that lead to the passage.
  pub readonly jumps: List<Size> = [],
  pub readonly old_name: Text = "",
  // The last usable name that the heading had, by which it's known if its row is split.
  pub readonly latest_name: Text? = none,
  // It's frozen because each step of the history keeps a copy.
  other_names: Frozen<Set<Text>> = Frozen.of(Set()),
  // The text of each of its jumps that has been run into the heading's row.
  joined_jumps: List<Text> = [],
  // If the row is two headings that have been run together, their names.
  pub readonly joined_names: List<Text> = [],
}
  claim @joined_jumps.is_empty() or is_passage_name(@old_name)
  claim not @jumps.has(@heading) and (@jumps.is_empty() or is_passage_name(@old_name))
  claim every i in 0..@jumps.size {
    every j in 0..i { @jumps[j] < @jumps[i] }
  }

pub fn heading_name(text: Str) -> Text? {
  if syntax.parse(text).statement is :passage(name) { name } else { none }
}

// Returns what stands for the name in a heading, even if that's malformed.
pub fn written_name(text: Str) -> Str? { (try text.trim().strip_prefix("==")).trim() }

pub fn target_of(text: Str) -> Text? {
  syntax.parse(text).statement.target().map(name => copy name)
}

// A heading on some other row has this name.
pub spec fn is_taken(texts: [Str], heading: Size, name: Str) -> Bool {
  any row in 0..texts.size { row != heading and heading_name(texts[row]) == name }
}

// The change holds every jump that leads to its heading in these texts, and no other row.
pub spec fn begins_in(renaming: Renaming, texts: [Str]) -> Bool {
  renaming.heading < texts.size
    and if heading_name(texts[renaming.heading]) is some(name)
        and not is_taken(texts, renaming.heading, name) {
          renaming.old_name == name
            and (every row: Size {
              renaming.jumps.has(row) == (row < texts.size and target_of(texts[row]) == name)
            })
            and every other: Text {
              renaming.other_names.has(other) == is_taken(texts, renaming.heading, other)
            }
        } else {
          renaming.jumps.is_empty()
        }
}

pub fn Renaming.without_jumps(heading: Size, name: Str) -> Renaming {
  Renaming { heading, latest_name: name }
}

pub fn Renaming.of_joined(heading: Size, take joined_names: List<Text>) -> Renaming {
  Renaming { heading, joined_names }
}

// No jumps follow a heading whose name another passage has too, as a fresh copy's does.
pub fn Renaming.new(texts: [Str], heading: Size) -> Renaming {
  claim result.heading == heading and begins_in(result, texts)

  old_name = heading_name(texts[heading]) else panic("only a heading is renamed")

  var jumps = List<Size>(), other_names = Set<Text>()
  for row, text in texts {
    invariant every at: Size {
      jumps.has(at) == (at < row and target_of(texts[at]) == old_name)
    }

    invariant every i in 0..jumps.size {
      jumps[i] < row and every j in 0..i { jumps[j] < jumps[i] }
    }

    invariant every name: Text {
      other_names.has(name)
        == any at in 0..row { at != heading and heading_name(texts[at]) == name }
    }

    statement = syntax.parse(text).statement
    if statement.target() == old_name { jumps.push(row) }
    if statement is :passage(name) and row != heading { other_names.add(name) }
  }

  if other_names.has(old_name) { return Renaming.without_jumps(heading, old_name) }
  Renaming { heading, jumps, old_name, latest_name: old_name, other_names: Frozen.of(other_names) }
}

// Returns which of these new rows is still the heading that this text was, if one is. None is if a
// joined jump comes free among them, since that has yet to follow.
pub fn Renaming.find_intact(self, heading_text: Str, added: [Str]) -> Size? {
  if added.any(text => @joined_jumps.has(text.trim())) { return none }
  added.find_where(text => text == heading_text or heading_name(text) == @latest_name)
}

// Returns the same change, once `added` has replaced these texts from `start` up to `end`, with the
// heading in `added[at]`. That may run jumps into the heading's row, or split them off it.
pub fn Renaming.after_replacing(
  self,
  texts: [Str],
  start: Size,
  end: Size,
  added: [Str],
  at: Size,
) -> Renaming {
  var before = copy self
  for (row, text) in [(start, added[0]), (end - 1, added[added.size - 1])] {
    if text.contains(texts[row].trim()) { before.note_joined(row, texts[row]) }
  }

  now = texts[..start] + added + texts[end..]
  var moved = before.after_splice(start, end, added.size, now, start + at)
  for offset, text in added { moved.note_split_off(start + offset, text) }
  moved
}

// Returns the same change, once `added` rows have replaced those from `start` up to `end`, and left
// the heading on this row of these texts.
fn Renaming.after_splice(
  self,
  start: Size,
  end: Size,
  added: Size,
  texts: [Str],
  heading: Size,
) -> Renaming {
  require start <= heading < start + added, start <= end
  claim result.heading == heading and result.old_name == @old_name
  claim every row: Size {
    result.jumps.has(row)
      == if row < start {
        @jumps.has(row)
      } else {
        row >= start + added and any jump in @jumps { jump - end == row - (start + added) }
      }
  }

  above = @jumps.filter(row => row < start)
  below = @jumps.filter(row => row >= end).map(row => Size(row - end + start + added))
  other_names = (texts[..heading] + texts[heading + 1..]).filter_map(text => heading_name(text))
  Renaming { ..self, heading, jumps: above + below, other_names: Frozen.of(Set.of(other_names)) }
}

// Notes that this row, whose text is kept, is about to be run into the heading's.
fn Renaming.note_joined(edit self, row: Size, text: Str) {
  if @jumps.has(row) { @joined_jumps.push(text.trim()) }
}

// If this row is one of the joined jumps, and has been split off, it follows the heading again.
fn Renaming.note_split_off(edit self, row: Size, text: Str) {
  if row == @heading { return }
  at = @joined_jumps.find_where(jump => jump == text.trim()) else return
  @joined_jumps.remove(at)
  @jumps = @jumps.filter(jump => jump < row) + [row] + @jumps.filter(jump => jump > row)
}

pub fn Renaming.note_name(edit self, heading_text: Str) {
  if @new_name(heading_text) is some(name) { @latest_name = name }
}

// Returns the name in the heading's text, unless it's malformed or taken.
fn Renaming.new_name(self, heading_text: Str) -> Text? {
  name = try heading_name(heading_text)
  if @other_names.has(name) { none } else { name }
}

// Returns whether there are jumps that can't follow until the heading's name is mended.
pub fn Renaming.is_waiting(self, heading_text: Str) -> Bool {
  (@jumps.size > 0 or @joined_jumps.size > 0) and @new_name(heading_text) is none
}

// Only the name in its text has changed, and if it was a jump it now leads there.
pub spec fn is_renamed_jump(before: Str, now: Str, name: Str) -> Bool {
  opaque

  is_entry = syntax.parse(before).statement is :entry(_)
  (if is_entry {
    has_new_last_word(before, now, name)
  } else {
    has_new_name(before, now, arrow, name)
  }) and (target_of(before) is none or is_redirected(syntax.parse(before), syntax.parse(now), name))
}

// A jump has the heading's name if that's usable, and otherwise the one from before the change.
pub spec fn has_followed(renaming: Renaming, heading_text: Str, before: Str, now: Str) -> Bool {
  if heading_name(heading_text) is some(name) and not renaming.other_names.has(name) {
    is_renamed_jump(before, now, name)
  } else {
    is_renamed_jump(before, now, renaming.old_name)
  }
}

// Returns what one of the jumps should say now. Until the new name is usable, it has the old one.
pub fn Renaming.follow(self, jump_text: Str, heading_text: Str) -> Text {
  claim @jumps.is_empty() or has_followed(self, heading_text, jump_text, result)

  name = @new_name(heading_text) else @old_name
  if syntax.parse(jump_text).statement is :entry(_) {
    entry = with_last_word(jump_text, name)
    proof syntax.renamed_entry_leads_to_name(jump_text, entry, name)
    return entry
  }

  text = with_name_after(arrow, jump_text, name)
  proof syntax.renamed_jump_leads_to_name(jump_text, text, name)
  text
}

pub spec fn can_be_named(texts: [Str], heading: Size, name: Str) -> Bool {
  is_passage_name(name) and not is_taken(texts, heading, name)
}

// Returns the text of a heading with a new name, or fails if the passage can't have that name.
pub fn renamed_heading(texts: [Str], heading: Size, wanted: Str) -> Text {
  claim if heading < texts.size
      and heading_name(texts[heading]) is some(old_name)
      and not is_taken(texts, heading, old_name) {
    succeeds == can_be_named(texts, heading, wanted.trim())
      and (fails or heading_name(result) is some(new_name) and new_name == wanted.trim())
  }

  name = syntax.read_passage_name(wanted) catch flaw { fail Mistake.malformed(flaw) }
  if Outline.new(texts).passages.get(name) is some(row) and row != heading {
    fail Mistake.repeated_passage(name)
  }

  if heading_name(texts[heading]) is none { return "== {name}" }

  text = with_name_after("==", texts[heading], name)
  proof syntax.renamed_heading_has_name(texts[heading], text, name)
  text
}

// Replaces the name that ends a line, and leaves the spaces around it.
fn with_name_after(sign: Str, text: Str, name: Str) -> Text {
  claim has_new_name(text, result, sign, name)

  rest = text.cut_last_text(sign).1 else panic("the line was parsed with this sign")
  start = text.size - rest.trim_start().size
  "{text[..start]}{name}{text[start + rest.trim().size..]}"
}

// An entry has no sign to look for, since its name may contain the word "entry".
fn with_last_word(text: Str, name: Str) -> Text {
  claim has_new_last_word(text, result, name)

  end = text.trim_end().size
  gap = text.bytes[..end].find_last_where(byte => byte.is_space())
    else panic("an entry has a space before its name")
  "{text[..gap + 1]}{name}{text[end..]}"
}
