// What the screen shows, and what each key does.
import extra/term_ui as ui
import extra/tui { Key, Style }
import ./app { App }
import ./lanes
import ./layout { Layout }

table Direction | arrow: Key | letter: Char | capital: Char | lanes: Int | rows: Int {
  left          | :left      | 'h'          | 'H'           | -1         | 0
  right         | :right     | 'l'          | 'L'           | 1          | 0
  up            | :up        | 'k'          | 'K'           | 0          | -1
  down          | :down      | 'j'          | 'J'           | 0          | 1
}

// This runs several times for each key, so the state may only change inside a handler.
pub fn show(edit app: App) {
  layout = Layout.of(app.plan)
  ui.label(app.plan.title, style: Style { bold: true })
  ui.canvas((edit frame) => lanes.draw(edit frame, app, layout))
  ui.label("←↑↓→ select  Shift+←↑↓→ move  u undo  q quit", style: Style { dim: true })

  lane_keys(edit app)
  if ui.is_pressed(:char('u')) { app.undo() }
  if ui.is_pressed(:char('r')) { app.redo() }
  if ui.is_pressed(:char('q')) { ui.quit() }
}

fn lane_keys(edit app: App) {
  for direction in Direction.all {
    if ui.is_pressed(direction.arrow) or ui.is_pressed(:char(direction.letter)) {
      app.select(app.cursor.volume + direction.lanes, app.cursor.row + direction.rows)
    }

    if ui.is_pressed(direction.arrow, mods: :shift) or ui.is_pressed(:char(direction.capital)) {
      app.move_story(direction.lanes, direction.rows)
    }
  }

  if ui.is_pressed(:home) { app.select(app.cursor.volume, 0) }
  if ui.is_pressed(:end) { app.select(app.cursor.volume, Int.max_value()) }
}
