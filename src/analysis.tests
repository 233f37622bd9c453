import ./helpers { analyze, marks, rows_of }

const toll = """
  ~ fact met
  ~ fact coin
  ~ fact cursed
  == dock
  ~ set met
  * [if coin] Pay -> boat
  * [if not coin] Search -> reeds
  Ann: Never said.
  == reeds
  ~ set coin
  -> dock
  == boat
  [if cursed] Ann: Nor this.
  Ann: Off we go.
  == island
  """

test "the facts at a row are those of the players who get there" {
  analysis = analyze(toll)
  expect analysis.knowledge_at(4)?.values() == [:sometimes, :sometimes, :not_ever]
  expect analysis.knowledge_at(6)?.values() == [:always, :not_ever, :not_ever]
  expect analysis.knowledge_at(each(5, 11, 12, 13))?.values() == [:always, :always, :not_ever]
  expect analysis.knowledge_at(each(0, 7, 14)) is none
}

test "a reachable row comes with the choices that get there" {
  analysis = analyze(toll)
  expect analysis.route_to(4) == [] and analysis.route_to(5).map(rows_of) == [6]
  expect analysis.route_to(13).map(rows_of) == [6, 5]
  expect analysis.route_to(each(7, 12, 14)) is none
}

test "unreachable rows and dead ends are marked" {
  expect marks(analyze(toll)) == "8× 13× 14■ 15×"
  expect analyze(toll).findings[12] == [:condition_never_holds]
}

test "two facts that are each sometimes true may never be true together" {
  texts = [
    "~ fact a",
    "~ fact b",
    "== s",
    "* A -> a",
    "* B -> b",
    "== a",
    "~ set a",
    "-> t",
    "== b",
    "~ set b",
    "-> t",
    "== t",
    "[if a and b] X: Both",
    "-> END",
  ]
  expect marks(Analysis.new(texts)) == "13×"
}

test "a choice that shuts the only way out is a dead end, with a route into it" {
  texts = [
    "~ fact rude",
    "== s",
    "* [if not rude] Go -> END",
    "* Swear -> t",
    "== t",
    "~ set rude",
    "-> s",
  ]
  analysis = Analysis.new(texts)
  expect marks(analysis) == "4■"
  expect analysis.route_into(3, analysis.findings[3][0]).map(rows_of) == [3]
}

test "an empty passage, a missing one and a story with no end are dead ends" {
  expect marks(analyze("== s")) == "1■"
  expect marks(analyze("== s / -> t")) == "2■"
  expect marks(analyze(" / == s / -> s")) == "2■"
  expect marks(Analysis.new([""])) == ""
}

test "over the limit on facts, nothing is called reachable or unreachable" {
  script = List.filled_by(13, number => "~ fact f{number}\n").join("") + "== s\n-> END\nA: Hi"
  expect marks(analyze(script)) == "13!"
  expect analyze(script).route_to(13) is none
}

test "an updated analysis equals a fresh one" {
  edited = toll.replace("~ set coin", each("~ set coin\nAnn: A coin!", "~ set cursed"))
  expect analyze(toll).updated(edited.lines()) == analyze(edited)
}
