// Lays out the main screen. keys.stet says what each key does there, and dialogs.stet has what
// opens over it.
import extra/term_ui as ui
import extra/tui { Style }
import ./app { App }
import ./area_list
import ./dialogs { Room }
import ./heading { Heading }
import ./keys
import ./lanes
import ./layout { Layout }
import ./preview
import ./scaling
import ./wording

const warning = Style { color: :yellow }

// This runs several times for each key, so the state may only change inside a handler.
pub fn show(edit app: App, folder: Path) {
  ui.with_size((columns, rows) => {
    keys.clear_notice(edit app)

    layout = Layout.of(app.plan)
    heading = Heading.of(app, layout, columns)
    about_shape = shape_warning(app)
    heading.draw()
    draw_panes(app, layout)
    draw_foot(app, layout, about_shape)

    keys.handle(edit app, folder)
    dialogs.show(edit app, folder, Room {
      screen_rows: rows,
      heading_rows: heading.rows(),
      has_shape_warning: about_shape is not none,
    })
  })
}

fn draw_panes(app: App, layout: Layout) {
  if app.is_shelf_large {
    return ui.canvas((edit frame) => preview.draw(edit frame, app, layout))
  }

  ui.row(height: :weighted(4), gap: 2, () => {
    ui.canvas(width: :weighted(5), (edit frame) => preview.draw(edit frame, app, layout))
    ui.canvas(width: :weighted(3), (edit frame) => area_list.draw(edit frame, app, layout))
  })

  ui.canvas(height: :weighted(5), (edit frame) => lanes.draw(edit frame, app, layout))
}

// dialogs.stet counts these rows, to keep them in view.
fn draw_foot(app: App, layout: Layout, about_shape: Text?) {
  if about_shape is some(message) { ui.text(message, style: warning) }
  match app.notice {
    some(:done(message)) => ui.text(message, style: Style { color: :green })
    some(:warning(message)) => ui.text(message, style: warning)
    some(:failed(message)) => ui.text(message, style: Style { color: :red, bold: true })
    none => ui.label(selection_details(app, layout))
  }

  ui.label(keys.hint(app.focus), style: Style { dim: true })
}

// Returns none if there's no picture.ppm, or it has the shape that the options give.
fn shape_warning(app: App) -> Text? {
  found = try app.artwork
  picture = app.plan.picture
  if scaling.has_shape(picture, found.width, found.height) { return none }
  sizes =
    "picture.ppm is {found.width}×{found.height}, options say {picture.width}×{picture.height}"
  "The shapes differ: {sizes}."
}

// A lane or the list of areas may have had to shorten these.
fn selection_details(app: App, layout: Layout) -> Text {
  if app.focus is :areas {
    area = app.plan.picture.areas.get(app.area) else return ""
    problem = wording.area_problem(layout, app.area)
    verdict = if problem.is_empty() { "whole" } else { problem }
    return "{area.name}: {area.left}–{area.left + area.width} px, {verdict}"
  }

  (volume, row) = (app.cursor.volume, app.cursor.row)
  story = app.plan.volumes[volume].stories.get(row) else return ""
  range = layout.books[volume].pages.stories[row]
  pin = if story.is_pinned { ", pinned" } else { "" }
  "{story.title}: volume {volume + 1}, pages {range.first}–{range.last}{pin}"
}
