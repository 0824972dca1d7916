// What the screen shows.
import extra/term_ui as ui
import extra/tui { Run, Style }
import ./app { App }
import ./area_list
import ./dialogs { Room }
import ./keys
import ./lanes
import ./layout { Layout }
import ./preview
import ./scaling
import ./wording

const warning = Style { color: :yellow }

// This runs several times for each key, so the state may only change inside a handler.
pub fn show(edit app: App, folder: Path) {
  ui.with_size((columns, rows) => show_at_size(edit app, folder, columns, rows))
}

fn show_at_size(edit app: App, folder: Path, columns: Size, rows: Size) {
  keys.clear_notice(edit app)
  layout = Layout.of(app.plan)
  heading_rows = heading(app, layout, columns)
  if app.is_shelf_large {
    ui.canvas((edit frame) => preview.draw(edit frame, app, layout))
  } else {
    ui.row(height: :weighted(4), gap: 2, () => {
      ui.canvas(width: :weighted(5), (edit frame) => preview.draw(edit frame, app, layout))
      ui.canvas(width: :weighted(3), (edit frame) => area_list.draw(edit frame, app, layout))
    })

    ui.canvas(height: :weighted(5), (edit frame) => lanes.draw(edit frame, app, layout))
  }

  has_shape_warning = shape_warning(app)
  match app.notice {
    some(:done(message)) => ui.text(message, style: Style { color: :green })
    some(:warning(message)) => ui.text(message, style: warning)
    some(:failed(message)) => ui.text(message, style: Style { color: :red, bold: true })
    none => ui.label(selection_details(app, layout))
  }

  ui.label(keys.hint(app.focus), style: Style { dim: true })

  keys.handle(edit app, folder)
  dialogs.show(edit app, folder, Room { screen_rows: rows, heading_rows, has_shape_warning })
}

// The problems are counted here, since the lists below may have scrolled past them. Returns
// how many rows it takes.
fn heading(app: App, layout: Layout, columns: Size) -> Size {
  var details = List<Run>()
  if app.has_unsaved_changes() { details.push(Run { text: "unsaved", style: warning }) }
  if app.has_stale_reports { details.push(Run { text: "stale reports", style: warning }) }
  details.push(Run { text: "shelf {wording.mm(layout.shelf.width)}" })

  problems = wording.problems(layout)
  verdict = if problems.is_empty() {
    Run { text: "✓ no problems", style: Style { color: :green } }
  } else {
    Run { text: "✗ {problems.join(", ")}", style: Style { color: :red, bold: true } }
  }

  // The title gives way first, down to its ellipsis. After that the verdict gets rows of its own.
  gap = 2
  needed = 1 + (details + [verdict]).sum(run => gap + tui.display_width(run.text))
  ui.row(gap: gap, () => {
    ui.label(app.plan.title, style: Style { bold: true }, width: :fill)
    for run in details { ui.label(run.text, style: run.style) }
    if needed <= columns { ui.label(verdict.text, style: verdict.style) }
  })

  if needed <= columns { return 1 }
  lines = break_at_commas(verdict.text, columns)
  for line in lines { ui.label(line, style: verdict.style, align: :right) }
  1 + lines.size
}

fn break_at_commas(list: Str, columns: Size) -> List<Text> {
  var lines = List<Text>(), rest = list
  loop {
    (item, after) = rest.cut_text(", ")
    piece = if after is none { Text(item) } else { "{item}," }
    if lines.last() is some(line) and tui.display_width("{line} {piece}") <= columns {
      lines[lines.size - 1].add(" {piece}")
    } else {
      lines.push(piece)
    }

    rest = after else return lines
  }
}

// Returns whether there is one.
fn shape_warning(app: App) -> Bool {
  picture = app.plan.picture
  if app.artwork is some(found) and not scaling.has_shape(picture, found.width, found.height) {
    sizes =
      "picture.ppm is {found.width}×{found.height}, options say {picture.width}×{picture.height}"
    ui.text("The shapes differ: {sizes}.", style: warning)
    return true
  }

  false
}

// A lane or the list of areas may have had to shorten these.
fn selection_details(app: App, layout: Layout) -> Text {
  if app.focus is :areas {
    area = app.plan.picture.areas.get(app.area) else return ""
    problem = wording.area_problem(layout, app.area)
    verdict = if problem.is_empty() { "whole" } else { problem }
    return "{area.name}: {area.left}–{area.left + area.width} px, {verdict}"
  }

  (volume, row) = (app.cursor.volume, app.cursor.row)
  story = app.plan.volumes[volume].stories.get(row) else return ""
  range = layout.books[volume].pages.stories[row]
  pin = if story.is_pinned { ", pinned" } else { "" }
  "{story.title}: volume {volume + 1}, pages {range.first}–{range.last}{pin}"
}
