// The top of the screen: the set's title, what needs saving, the shelf's width and a count of each
// kind of problem. They're counted here, since the lists below may have scrolled past them.
import extra/term_ui as ui
import extra/tui { Run, Style }
import ./app { App }
import ./layout { Layout }
import ./wording

const gap = 2
const warning = Style { color: :yellow }

pub type Heading {
  title: Text,
  // What follows the title on its row.
  details: List<Run>,
  // The verdict, if there's no room for it among those.
  later_rows: List<Run> = [],
}

pub fn Heading.of(app: App, layout: Layout, columns: Size) -> Heading {
  var details = List<Run>()
  if app.has_unsaved_changes() { details.push(Run { text: "unsaved", style: warning }) }
  if app.has_stale_reports { details.push(Run { text: "stale reports", style: warning }) }
  details.push(Run { text: "shelf {wording.mm(layout.shelf.width)}" })

  problems = wording.problems(layout)
  verdict = if problems.is_empty() {
    Run { text: "✓ no problems", style: Style { color: :green } }
  } else {
    Run { text: "✗ {problems.join(", ")}", style: Style { color: :red, bold: true } }
  }

  // The title gives way first, down to its ellipsis. After that the verdict gets rows of its own.
  one_row = details + [verdict]
  needed = 1 + one_row.sum(run => gap + tui.display_width(run.text))
  if needed <= columns { return Heading { title: app.plan.title, details: one_row } }

  later_rows =
    break_at_commas(verdict.text, columns).map(text => Run { text, style: verdict.style })
  Heading { title: app.plan.title, details, later_rows }
}

pub fn Heading.rows(self) -> Size { 1 + @later_rows.size }

pub fn Heading.draw(self) {
  ui.row(gap: gap, () => {
    ui.label(@title, style: Style { bold: true }, width: :fill)
    for run in @details { ui.label(run.text, style: run.style) }
  })

  for run in @later_rows { ui.label(run.text, style: run.style, align: :right) }
}

fn break_at_commas(list: Str, columns: Size) -> List<Text> {
  var lines = List<Text>(), rest = list
  loop {
    (item, after) = rest.cut_text(", ")
    piece = if after is none { Text(item) } else { "{item}," }
    if lines.last() is some(line) and tui.display_width("{line} {piece}") <= columns {
      lines[lines.size - 1].add(" {piece}")
    } else {
      lines.push(piece)
    }

    rest = after else return lines
  }
}
