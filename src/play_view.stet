// The screen on which the writer plays the story.
import extra/term_ui as ui
import extra/tui { Run }
import ./analysis { Analysis, Paths }
import ./app { Game }
import ./chart { Event }
import ./flow
import ./inspector
import ./play { Playthrough }
import ./styles
import ./wording

pub fn show(found: Analysis, edit game: Game) {
  paths = found.paths else panic("a playthrough starts from a route")
  ui.row(height: :fill, () => {
    ui.column(width: :fill, padding: (1, 0), () => {
      show_transcript(found, paths, game.playthrough)
      ui.separator()
      show_prompt(found, paths, edit game)
    })

    ui.panel(
      "Facts",
      width: :percent(28),
      padding: (1, 0),
      () => show_facts(found, game.playthrough),
    )
  })

  before = game.playthrough.now
  ui.on_event(event => {
    match event {
      :key(:enter, _) => game.playthrough.choose(paths.chart, game.selected)
      :key(:char(digit), :plain) if digit is '1'..='9' =>
        game.playthrough.choose(paths.chart, Int(digit) - '1')
      :key(:backspace, _) => game.playthrough.take_back()
      :key(:char('f'), :plain) => game.playthrough.try_other_facts(paths)
      else => return false
    }

    if game.playthrough.now != before { game.reset_selection(found.outline, paths.chart) }
    true
  })
}

// The route that led to the first row comes above it, and can be scrolled back to.
fn show_transcript(found: Analysis, paths: Paths, playthrough: Playthrough) {
  route = paths.picks_to(playthrough.starting_visit())
  count = route.size + 1 + playthrough.transcript.size

  // With a new name, the list starts again at its end.
  ui.scroll_list("transcript {count}", count, follows_end: true, takes_focus: false, item => {
    if item < route.size {
      words = wording.describe(found, route[item])
      ui.text(wording.numbered(item, route[item].row, words), style: styles.muted)
    } else if item == route.size {
      ui.text(
        "── From line {playthrough.row + 1}, after {wording.route_length(found, route)} ──",
        style: styles.heading,
      )
    } else {
      ui.styled_text(narrate(found, playthrough.transcript[item - route.size - 1]))
    }
  })
}

fn narrate(found: Analysis, event: Event) -> List<Run> {
  match found.outline.lines[event.row].statement {
    :speech(speaker, words) => [
      Run { text: "{speaker}: ", style: styles.speaker },
      Run { text: words },
    ]
    :choice(_, _) | :entry(_) | :passage(_) | :game_fact(_) => [
      Run { text: "> {wording.describe(found, event)}", style: styles.choice },
    ]
    :assign(fact, value) => [Run { text: "  ({fact} is {value})", style: styles.muted }]
    :jump(target) => [Run { text: "  (to {target})", style: styles.muted }]
    else => panic("that row is never played")
  }
}

fn show_prompt(found: Analysis, paths: Paths, edit game: Game) {
  match game.playthrough.now.status {
    :ended => ui.text("The end.", style: styles.strong)
    :dead_end => ui.text("Dead end: there's nowhere to go from here.", style: styles.alarm)
    :looping => ui.text("Dead end: this goes round for ever, with no choice.", style: styles.alarm)
    :choosing(_) => {
      rows = game.playthrough.offers(paths.chart)
      game.selected = ui.list(
        "choices",
        rows.size,
        game.selected,
        takes_focus: false,
        height: :at_most(9),
        item => {
          words = wording.offer(found, rows[item])
          ui.text(wording.numbered(item, rows[item], words), style: styles.choice)
        },
      )
    }
  }
}

fn show_facts(found: Analysis, playthrough: Playthrough) {
  for name, number in found.outline.facts {
    if flow.is_true(number, playthrough.now.state.facts) {
      ui.label("yes {name}", style: styles.fact)
    } else {
      ui.label("no  {name}", style: styles.muted)
    }
  }

  ui.spacer()
  ui.text(
    "Starting facts: {playthrough.start_number + 1} of {playthrough.starts.size} possible",
    style: styles.muted,
  )
}
