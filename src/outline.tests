test "a name can be used above the line that declares it" {
  outline = Outline.new(["== dock", "[if met] -> boat", "~ fact met", "== boat", "-> END"])
  expect outline.mistakes.is_empty()
  expect outline.passages == Map.of_pairs([("dock", 0), ("boat", 3)])
  expect outline.facts.keys() == ["met"]
  expect outline.passage_at(2) == "dock" and outline.passage_at(3) == "boat"
}

test "the second declaration of a name is the mistake" {
  outline = Outline.new(["~ fact a", "~ fact a", "== a", "== a"])
  expect outline.mistakes.keys() == [1, 3]
  expect outline.mistakes.values() == [:repeated_fact("a"), :repeated_passage("a")]
}

test "a step has to be in a passage" {
  outline = Outline.new(["Ann: Hi", "== dock"])
  expect outline.mistakes.get(0) == :outside_passage and outline.passage_at(0) is none
}

test "a line that names an unknown fact is skipped" {
  outline = Outline.new(["== dock", each("~ set met", "[if not met] -> nowhere")])
  expect outline.mistakes.get(1) == :unknown_fact("met") and not outline.is_playable(1)
}

test "a jump to an unknown passage is still played" {
  outline = Outline.new(["== dock", each("-> boat", "* Go -> boat")])
  expect outline.mistakes.get(1) == :unknown_passage("boat") and outline.is_playable(1)
}

test "a malformed line is a mistake" {
  expect Outline.new(["== dock", "Ann"]).mistakes.get(1) == :malformed(:no_speaker)
}
