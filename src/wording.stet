// The words for what a player picks, which the side panel and the playthrough share.
import ./analysis { Analysis }
import ./chart { Event }
import ./flow

pub fn route_length(found: Analysis, route: [Event]) -> Text {
  if route.all(event => found.outline.lines[event.row].statement is :choice(_, _)) {
    route.size.with_noun("choice", "choices")
  } else {
    route.size.with_noun("step", "steps")
  }
}

pub fn numbered(position: Size, row: Size, words: Str) -> Text {
  "{position + 1}. {words} (line {row + 1})"
}

// Returns the words with which a menu offers this row.
pub fn offer(found: Analysis, row: Size) -> Text {
  match found.outline.lines[row].statement {
    :choice(words, _) => words
    :entry(name) | :passage(name) => "Start {name}"
    :game_fact(name) => "Flip {name}"
    else => panic("no menu offers that row")
  }
}

// Returns the words for something that was picked from a menu.
pub fn describe(found: Analysis, picked: Event) -> Text {
  :game_fact(name) = found.outline.lines[picked.row].statement else return offer(found, picked.row)
  "The game makes {name} {flow.is_true(found.outline.facts[name], picked.facts)}"
}
