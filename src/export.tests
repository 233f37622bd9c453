test "each kind of step is exported" {
  script = script_file.read("""
    ~ fact met
    == dock
    // A note to myself.
    [if not met] Ann: "Hi" #id:L0007
    ~ set met
    * Bye -> END
    -> dock
    """)
  steps = [
    `{"type":"say","id":"L0007","speaker":"Ann","text":"\"Hi\"","when":[{"fact":"met","value":false}]}`,
    `{"type":"set","fact":"met","value":true,"when":[]}`,
    `{"type":"choice","id":"L0008","text":"Bye","to":"END","when":[]}`,
    `{"type":"jump","to":"dock","when":[]}`,
  ]
  expected = `{"facts":["met"],"passages":[{"name":"dock","steps":[` + steps.join(",") + "]}]}"
  expect to_json(script).words().list().join("") == expected
}

test "a script with a mistake isn't exported" {
  expect to_json(script_file.read("== a\noops")) fails Refusal { row: 1, .. }
  expect to_json(script_file.read("== a\n-> b\noops")) fails Refusal {
    row: 1,
    mistake: :unknown_passage("b"),
  }
}

test "unreachable lines and dead ends are exported" {
  expect to_json(script_file.read("== a\n== b\nAnn: Hi")).contains("L0001")
}
