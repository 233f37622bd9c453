import ./helpers { ferry, nightfall }
import ./refusal { Refusal }

// This was written by the program before it had entries or game facts.
const ferry_export: Str = embed "../test/ferry.json"

test "each kind of step is exported" {
  script = script_file.read("""
    ~ fact met
    == dock
    // A note to myself.
    [if not met] Ann: "Hi" #id:L0007
    ~ set met
    * Bye -> END
    -> dock
    """)
  steps = [
    `{"type":"say","id":"L0007","speaker":"Ann","text":"\"Hi\"","when":[{"fact":"met","value":false}]}`,
    `{"type":"set","fact":"met","value":true,"when":[]}`,
    `{"type":"choice","id":"L0008","text":"Bye","to":"END","when":[]}`,
    `{"type":"jump","to":"dock","when":[]}`,
  ]
  expected = `{"facts":["met"],"passages":[{"name":"dock","steps":[` + steps.join(",") + "]}]}"
  expect to_json(script).words().list().join("") == expected
}

test "a script with a mistake isn't exported" {
  expect to_json(script_file.read("== a\noops")) fails Refusal { row: 1, .. }
  expect to_json(script_file.read("== a\n-> b\noops")) fails Refusal {
    row: 1,
    mistake: :unknown_passage("b"),
  }
}

test "unreachable lines and dead ends are exported" {
  expect to_json(script_file.read("== a\n== b\nAnn: Hi")).contains("L0001")
}

fn compact_export(script: Str) -> Text { to_json(script_file.read(script)).words().list().join("") }

test "entries and game facts are exported in written order, with no identifiers" {
  not_crossed = `{"fact":"crossed","value":false}`
  expect compact_export(nightfall).starts_with(
    `{"facts":["met","knows_name","crossed","night"],"game_facts":["night"],"entries":[`
      + `{"to":"ferryman","when":[`
      + not_crossed
      + `]},`
      + `{"to":"inn","when":[{"fact":"night","value":true},`
      + not_crossed
      + `]}],"passages":`
  )
  expect compact_export(nightfall).count(`"id":`) == 6
}

test "entries and game facts are each left out when there are none" {
  expect compact_export("~ game b\n~ game a")
    == `{"facts":["b","a"],"game_facts":["b","a"],"passages":[]}`
  expect compact_export("~ entry a\n== a")
    == `{"facts":[],"entries":[{"to":"a","when":[]}],"passages":[{"name":"a","steps":[]}]}`
  expect to_json(script_file.read(ferry)) == ferry_export
}

test "an entry that's misplaced, or leads to a missing passage, stops the export" {
  expect compact_export(nightfall.cut_text("== inn").0) fails Refusal {
    row: 5,
    mistake: :unknown_passage("inn"),
  }

  expect compact_export("== a\n~ entry a") fails Refusal { row: 1, mistake: :entry_in_passage }
}
