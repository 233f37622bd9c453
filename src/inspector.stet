// The panel that describes the caret's line: what's wrong with it, what the player knows there, and
// how they get there.
import extra/term_ui as ui
import extra/tui { Run, Style }
import ./analysis { Analysis, Finding }
import ./app { App }
import ./chart { Event }
import ./flow { max_facts }
import ./reach { Certainty }
import ./script_file
import ./styles
import ./wording

table heading_for(certainty: Certainty) -> Str {
  :always    => "Always"
  :sometimes => "Sometimes"
  :not_ever  => "Never"
}

table style_for(certainty: Certainty) -> Style {
  :always    => Style { color: :green }
  :sometimes => Style { color: :yellow }
  :not_ever  => Style { color: :red }
}

pub fn title(app: App) -> Text {
  row = app.editor.caret.row
  if app.analysis.is_between_conversations(row) { return "Between conversations" }

  place = app.analysis.outline.passage_at(row) else "No passage"
  id = app.editor.document.lines[row].id else return place
  "{script_file.id_text(id)} in {place}"
}

const heading_width = 10

// The messages and the facts come first, and the routes only fill what they leave.
pub fn show(found: Analysis, row: Size) {
  findings = found.findings[row]
  knowledge = found.knowledge_at(row) else Map()
  ui.with_size((columns, rows) => {
    var heights = findings.map(finding => height_of(message(finding), columns))
    if not knowledge.is_empty() {
      heights.push(
        Certainty.all.sum(each => height_of(names_of(knowledge, each), columns - heading_width))
      )
    }

    // Each of those has a blank row below it, if that leaves a row for the routes.
    gap = if heights.sum() + heights.size < rows { 1 } else { 0 }
    rows_left = rows - heights.sum() - gap * heights.size
    ui.column(height: :fill, gap: gap, () => {
      for finding in findings {
        ui.text(message(finding), style: styles.of_finding(finding.kind()))
      }

      if not knowledge.is_empty() { show_knowledge(knowledge) }
      if rows_left > 0 {
        ui.column(height: :fixed(rows_left), gap: 1, () => show_routes(found, row))
      }
    })
  })
}

fn height_of(text: Str, columns: Int) -> Size { tui.wrap([Run { text }], max(columns, 1)).size }

fn message(finding: Finding) -> Text { "{styles.sign(finding.kind())} {finding.message()}" }

fn show_routes(found: Analysis, row: Size) {
  route = found.route_to(row)
  if route is some(picks) {
    show_route(found, "Reached", picks)
  } else if explain_no_route(found, row) is some(reason) {
    ui.text(reason, style: styles.muted)
  }

  for finding in found.findings[row] {
    if found.route_into(row, finding) is some(picks) and picks != route {
      show_route(found, "Stuck", picks)
    }
  }
}

// Returns none if one of the row's findings has said why.
fn explain_no_route(found: Analysis, row: Size) -> Text? {
  if found.paths is none {
    "Routes, facts and dead ends are only worked out for up to {max_facts} facts. This script has {found.outline.facts.size}."
  } else if found.outline.passage_at(row) is none {
    "Play starts at the first passage, which is a line such as == dock. F1 shows how to write the rest."
  } else if found.findings[row].any(finding => finding.kind() is :unreachable) {
    none
  } else {
    "No playthrough comes here."
  }
}

fn names_of(knowledge: Map<Text, Certainty>, certainty: Certainty) -> Text {
  names = knowledge.keys().filter(name => knowledge[name] == certainty)
  if names.is_empty() { "-" } else { names.join(", ") }
}

fn show_knowledge(knowledge: Map<Text, Certainty>) {
  ui.column(() => {
    for certainty in Certainty.all {
      ui.row(() => {
        ui.label(heading_for(certainty), style: style_for(certainty), width: :fixed(heading_width))
        ui.text(names_of(knowledge, certainty), width: :fill)
      })
    }
  })
}

fn show_route(found: Analysis, outcome: Str, picks: [Event]) {
  if picks.is_empty() {
    return ui.text("{outcome} with no choices.", style: styles.strong)
  }

  ui.column(() => {
    ui.text("{outcome} after {wording.route_length(found, picks)}:", style: styles.strong)
    for at, pick in picks {
      ui.text(wording.numbered(at, pick.row, wording.describe(found, pick)))
    }
  })
}
