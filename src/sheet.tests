import ./helpers { more_facts, otter, otter_sheet, sheet_of }
import ./refusal { Refusal }

fn otter_sheet_without(ids: [Str]) -> Text {
  otter_sheet.lines().filter(row => not ids.has(row.cut(',').0)).join("\n") + "\n"
}

test "a sheet lists speech and choices in written order, without those that nobody hears" {
  expect sheet_of(otter) == otter_sheet
  expect sheet_of(otter.replace("~ game night", "~ fact night"))
    == otter_sheet_without(["L0003", "L0005"])
  expect sheet_of(otter.replace("~ entry dock\n", "")) == otter_sheet_without(["L0001"])
}

test "above 12 facts, no line is left out" {
  expect sheet_of(more_facts(10) + otter) == otter_sheet
  expect sheet_of(more_facts(11) + otter)
    == otter_sheet.replace("L0003", "L0002,Osk,dock,Never said.\nL0003")
}

test "a mistake or a missing passage stops a sheet, even where no player comes" {
  facts = more_facts(each(0, 11))
  expect sheet_of(otter.replace("-> boat", "-> gone") + facts) fails Refusal { row: 8, .. }
  expect sheet_of(otter + "oops\n" + facts) fails Refusal { row: 14, .. }
}

test "other dead ends don't stop a sheet" {
  expect sheet_of(otter.replace("\n-> END\n", each("\n", "\n-> boat\n"))) == otter_sheet
}

test "a script with nothing to record gives the first row alone" {
  expect sheet_of(each("== a\n-> END", "", "~ game night")) == "id,speaker,passage,text\n"
}

test "only a field with a comma or a double quote is quoted" {
  (line, row) = each(
    (`Ann, "the Eel": Hi`, `"Ann, ""the Eel""",a,Hi`),
    (`Ann: "`, `Ann,a,""""`),
    ("Ann:", "Ann,a,"),
    ("Ann: =1; it's\ta\rb \\", "Ann,a,=1; it's\ta\rb \\"),
    ("* [if not x] - a -> b -> END", ",a,- a -> b"),
  )
  expect sheet_of("~ fact x\n== a\n{line} #id:L12345") == "{header}L12345,{row}\n"
}

test "a line with no tag of its own stops a sheet, but only if it would be listed" {
  tag = each("", " #id:", " #id:L0004")
  expect sheet_of(otter.replace(" #id:L0007", tag)) fails UnsavedId { row: 9 }

  unheard = otter.replace(" #id:L0002", tag)
  expect sheet_of(unheard) == otter_sheet
  expect sheet_of(unheard + more_facts(11)) fails UnsavedId { row: 7 }
}

test "a tag is enough, even if the counter is missing or behind" {
  expect sheet_of(otter.replace("#next-id:L0008", each("", "#next-id:L0002"))) == otter_sheet
}
