// Suggests the names that could finish what's being typed.
import unicode
import ./outline { Outline }
import ./syntax { arrow, end_name, is_name_char, past_spaces, past_typed_conditions }

// Each candidate would replace the bytes of the line from `start` up to `end`.
pub data Completion { start: Size, end: Size, candidates: List<Text> } where candidates.size > 0

pub fn at(outline: Outline, line: Str, offset: Size) -> Completion? {
  require line.is_boundary(offset)

  (lead, typed) = unicode.split_suffix_where(line[..offset], c => is_name_char(c))
  (rest, after) = unicode.split_prefix_where(line[offset..], c => is_name_char(c))

  if names_after(outline, lead.trim()) is some(names) {
    end = if can_follow_name(after) { offset + rest.size } else { offset }
    return matching(names, typed, lead.size, end)
  }

  // A speaker's name can be several words.
  :closed(name) = past_typed_conditions(line[..offset]) else return none
  if name.is_empty() or name.has(':') or not rest.is_empty() or after.has(':') { return none }
  matching(speakers(outline), name, offset - name.size, offset)
}

// Only other names come between a name and the end of its condition or line. Anything else means
// that the writer is typing in front of a line's words, and those aren't the rest of the name.
fn can_follow_name(text: Str) -> Bool {
  unicode.words(text.cut(']').0).all(word => syntax.is_name(word))
}

// Returns the words that can come after this start of a line, or none if it isn't a place for one.
fn names_after(outline: Outline, lead: Str) -> List<Text>? {
  text = match past_typed_conditions(lead) {
    :open(inside) => return words_in_condition(outline, inside)
    :closed(rest) => rest
  }

  if past_spaces(text).strip_prefix("*") is some(starred)
      and past_typed_conditions(starred) is :open(inside) {
    return words_in_condition(outline, inside)
  }

  if text.starts_with("*") or text == arrow {
    return if text.ends_with(arrow) { outline.passages.keys() + [end_name] } else { [] }
  }

  if text == "==" { return missing_passages(outline) }

  match (try text.strip_prefix("~")).trim() {
    "" => ["set ", "clear ", "fact ", "game ", "entry "]
    "entry" => outline.passages.keys()
    "set" | "clear" => outline.facts.keys()
    else => []
  }
}

fn words_in_condition(outline: Outline, so_far: Str) -> List<Text> {
  match unicode.words(so_far).last() {
    none => ["if "]
    some("if" | "and") => outline.facts.keys() + ["not "]
    some("not") => outline.facts.keys()
    else => ["and "]
  }
}

fn missing_passages(outline: Outline) -> List<Text> {
  var names = Set<Text>()
  for _, mistake in outline.mistakes {
    if mistake is :unknown_passage(name) { names.add(name) }
  }

  names.keys()
}

fn speakers(outline: Outline) -> List<Text> {
  var names = Set<Text>()
  for line in outline.lines {
    if line.statement is :speech(speaker, _) and not syntax.mentions_condition(speaker) {
      names.add(speaker)
    }
  }

  names.map(name => "{name}: ")
}

// A name that's typed in full comes first, so that accepting it doesn't turn it into a longer one.
fn matching(names: [Text], typed: Str, start: Size, end: Size) -> Completion? {
  prefix = unicode.lower(typed)
  var candidates = names.filter(name => unicode.lower(name).starts_with(prefix))
  if candidates.all(name => name == typed) { return none }
  candidates.sort_by(name => name != typed)
  Completion { start, end, candidates }
}
