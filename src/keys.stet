// Which key does what on the main screen, and the words that tell the designer so. A dialog reads
// its own keys.
import extra/term_ui as ui
import extra/tui { Key }
import ./app { App, Focus }

table Direction | arrow: Key | letter: Char | capital: Char | lanes: Int | rows: Int {
  left          | :left      | 'h'          | 'H'           | -1         | 0
  right         | :right     | 'l'          | 'L'           | 1          | 0
  up            | :up        | 'k'          | 'K'           | 0          | -1
  down          | :down      | 'j'          | 'J'           | 0          | 1
}

// Wider gaps wouldn't leave room for them all in 80 columns.
pub table hint(focus: Focus) -> Str {
  :stories => "Shift+←↑↓→ move·a add·e edit·p pin·f find·Tab areas·v shelf·s save·? help·q quit"
  :areas   => "↑↓ select·a add·e edit·x remove·f find·Tab stories·s save·? help·q quit"
}

pub const help = """
  ← ↑ ↓ →  h j k l       select a story
  Shift+arrow  H J K L   move it to another volume, or up or down
  p                      pin it to its volume (◆), or unpin it
  f                      find moves that leave no problems
  Tab                    go to the protected areas, and back
  a  e  x                add, edit or remove a story or an area
  n  t  X                add, retitle or remove a volume
  o                      options: picture, paper, lettering, limits
  v                      fill the screen with the shelf, and back
  u  r                   undo, redo
  s                      save the plan, contents and measurements
  q                      quit

  On the shelf, protected areas are outlined, and ✗ marks a cut.
  The mark below a spine says whether its title fits.
  Spare pages are the blank ones that fill a book's last section.
  """

// Any key clears the notice, even in a dialog, and then goes on to do its own job.
pub fn clear_notice(edit app: App) {
  ui.intercept_keys(_ => {
    app.notice = none
    false
  })
}

pub fn handle(edit app: App, folder: Path) {
  match app.focus {
    :stories => lane_keys(edit app)
    :areas => area_keys(edit app)
  }

  if ui.is_pressed(:tab) { app.switch_focus() }
  if ui.is_pressed(:char('v')) { app.is_shelf_large = not app.is_shelf_large }
  if ui.is_pressed(:char('o')) { app.open_form(:options) }
  if ui.is_pressed(:char('f')) { app.start_search(ui.elapsed()) }
  if ui.is_pressed(:char('?')) { app.dialog = :help }
  if ui.is_pressed(:char('u')) { app.undo() }
  if ui.is_pressed(:char('r')) { app.redo() }
  if ui.is_pressed(:char('s')) { _ = app.save(folder, :known(app.saved)) }
  if ui.is_pressed(:char('q')) {
    needs_saving = app.has_unsaved_changes() or app.has_stale_reports
    if needs_saving { app.dialog = :confirm_quit } else { ui.quit() }
  }
}

fn lane_keys(edit app: App) {
  for direction in Direction.all {
    if ui.is_pressed(direction.arrow) or ui.is_pressed(:char(direction.letter)) {
      app.select(app.cursor.volume + direction.lanes, app.cursor.row + direction.rows)
    }

    if ui.is_pressed(direction.arrow, mods: :shift) or ui.is_pressed(:char(direction.capital)) {
      app.move_story(direction.lanes, direction.rows)
    }
  }

  if ui.is_pressed(:home) { app.select(app.cursor.volume, 0) }
  if ui.is_pressed(:end) { app.select(app.cursor.volume, Int.max_value()) }
  if ui.is_pressed(:char('a')) { app.add_story() }
  if ui.is_pressed(:char('e')) or ui.is_pressed(:enter) { app.edit_story() }
  if ui.is_pressed(:char('x')) or ui.is_pressed(:delete) { app.remove_story() }
  if ui.is_pressed(:char('p')) { app.toggle_pin() }
  if ui.is_pressed(:char('n')) { app.open_form(:new_volume(app.cursor.volume + 1)) }
  if ui.is_pressed(:char('t')) { app.open_form(:volume(app.cursor.volume)) }
  if ui.is_pressed(:char('X')) { app.remove_volume() }
}

fn area_keys(edit app: App) {
  for direction in Direction.all {
    if ui.is_pressed(direction.arrow) or ui.is_pressed(:char(direction.letter)) {
      app.select_area(app.area + direction.rows)
    }
  }

  if ui.is_pressed(:char('a')) { app.open_form(:new_area) }
  if ui.is_pressed(:char('e')) or ui.is_pressed(:enter) { app.edit_area() }
  if ui.is_pressed(:char('x')) or ui.is_pressed(:delete) { app.remove_area() }
}
