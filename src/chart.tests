fn chart_of(texts: [Str]) -> Chart { Chart.of(Outline.new(texts)) else panic("too many facts") }

test "speech, comments and mistakes don't change the forks" {
  plain = chart_of(["== a", "* Stay -> a", "* Go -> END"])
  expect chart_of(["== b", "A: Hi", "* Wait -> b", "", "// or", "oops", "* Go -> END"]).forks
    == plain.forks
}

test "choices in a row are one menu, and speech ends it" {
  chart = chart_of(["== a", "* 1 -> a", "* 2 -> END", "A: Hi", "* 3 -> b"])
  expect chart.sites[3..].map(site => site.exits) == [[1, 2], [4], []]
  expect chart.forks[3..].flat_map(fork => fork.exits.map(exit => exit.to)) == [3, ending, nowhere]
  expect chart.sites[5].falls_off == 4
}

test "only the exits from menus count as choices" {
  chart =
    chart_of(["~ fact f", "== a", "~ set f", "* [if not f] No -> a", "-> b", "== b", "* Go -> END"])
  expect chart.picks_along([0, 0, 1, 0, 0]) == [Event { row: 6, facts: 1 }]
}

test "there's a chart for 12 facts, and none for 13" {
  texts = List.filled_by(each(12, 13), number => "~ fact f{number}")
  expect (Chart.of(Outline.new(texts.map(text => text[..]))) is none) == (texts.size == 13)
}
