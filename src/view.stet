// What the screen shows, and what each key does.
import io
import extra/term_ui as ui
import extra/tui { Key, Run, Style }
import ./answer_delay { AnswerDelay }
import ./app { App, Focus }
import ./area_list
import ./files
import ./forms { Form }
import ./lanes
import ./layout { Layout }
import ./preview
import ./proposal { Proposal }
import ./scaling
import ./wording

table Direction | arrow: Key | letter: Char | capital: Char | lanes: Int | rows: Int {
  left          | :left      | 'h'          | 'H'           | -1         | 0
  right         | :right     | 'l'          | 'L'           | 1          | 0
  up            | :up        | 'k'          | 'K'           | 0          | -1
  down          | :down      | 'j'          | 'J'           | 0          | 1
}

// Wider gaps wouldn't leave room for them all in 80 columns.
table key_hint(focus: Focus) -> Str {
  :stories => "Shift+←↑↓→ move·a add·e edit·p pin·f find·Tab areas·v shelf·s save·? help·q quit"
  :areas   => "↑↓ select·a add·e edit·x remove·f find·Tab stories·s save·? help·q quit"
}

const warning = Style { color: :yellow }

const help = """
  ← ↑ ↓ →  h j k l       select a story
  Shift+arrow  H J K L   move it to another volume, or up or down
  p                      pin it to its volume (◆), or unpin it
  f                      find moves that leave no problems
  Tab                    go to the protected areas, and back
  a  e  x                add, edit or remove a story or an area
  n  t  X                add, retitle or remove a volume
  o                      options: picture, paper, lettering, limits
  v                      fill the screen with the shelf, and back
  u  r                   undo, redo
  s                      save the plan, contents and measurements
  q                      quit

  On the shelf, protected areas are outlined, and ✗ marks a cut.
  The mark below a spine says whether its title fits.
  Spare pages are the blank ones that fill a book's last section.
  """

// This runs several times for each key, so the state may only change inside a handler.
pub fn show(edit app: App, folder: Path) {
  ui.with_size((columns, rows) => show_at_size(edit app, folder, columns, rows))
}

fn show_at_size(edit app: App, folder: Path, columns: Size, rows: Size) {
  ui.intercept_keys(_ => {
    app.notice = none
    false
  })

  layout = Layout.of(app.plan)
  heading_rows = heading(app, layout, columns)
  if app.is_shelf_large {
    ui.canvas((edit frame) => preview.draw(edit frame, app, layout))
  } else {
    ui.row(height: :weighted(4), gap: 2, () => {
      ui.canvas(width: :weighted(5), (edit frame) => preview.draw(edit frame, app, layout))
      ui.canvas(width: :weighted(3), (edit frame) => area_list.draw(edit frame, app, layout))
    })

    ui.canvas(height: :weighted(5), (edit frame) => lanes.draw(edit frame, app, layout))
  }

  has_shape_warning = shape_warning(app)
  match app.notice {
    some(:done(message)) => ui.text(message, style: Style { color: :green })
    some(:warning(message)) => ui.text(message, style: warning)
    some(:failed(message)) => ui.text(message, style: Style { color: :red, bold: true })
    none => ui.label(selection_details(app, layout))
  }

  ui.label(key_hint(app.focus), style: Style { dim: true })

  match app.focus {
    :stories => lane_keys(edit app)
    :areas => area_keys(edit app)
  }

  if ui.is_pressed(:tab) { app.switch_focus() }
  if ui.is_pressed(:char('v')) { app.is_shelf_large = not app.is_shelf_large }
  if ui.is_pressed(:char('o')) { app.open_form(:options) }
  if ui.is_pressed(:char('f')) { app.start_search(ui.elapsed()) }
  if ui.is_pressed(:char('?')) { app.dialog = :help }
  if ui.is_pressed(:char('u')) { app.undo() }
  if ui.is_pressed(:char('r')) { app.redo() }
  if ui.is_pressed(:char('s')) { _ = save(edit app, folder, :known(app.saved)) }
  if ui.is_pressed(:char('q')) {
    needs_saving = app.has_unsaved_changes() or app.has_stale_reports
    if needs_saving { app.dialog = :confirm_quit } else { ui.quit() }
  }

  // At 80 by 24, the options only all show if the form can have the row that's kept for the
  // warning.
  room = dialog_rows(rows, heading_rows, 3)
  form_room = if has_shape_warning { room } else { dialog_rows(rows, heading_rows, 2) }
  match app.dialog {
    some(:help) => help_dialog(edit app)
    some(:confirm_quit) => quit_dialog(edit app, folder)
    some(:confirm_overwrite) => overwrite_dialog(edit app, folder)
    some(:form(form)) => form_dialog(edit app, form, form_room)
    some(:searching(_, _)) => search_dialog(edit app)
    some(:proposal(proposal, is_best, delay)) => {
      proposal_dialog(edit app, copy proposal, is_best, delay, room)
    }
    none => {}
  }
}

// How tall a dialog in the middle of the screen may be, and leave so many rows in view above it and
// below it. On a screen of under 24 rows, the dialog comes first.
fn dialog_rows(screen_rows: Size, above: Size, below: Size) -> Size {
  max(screen_rows - max(2 * above, 2 * below - 1), 18)
}

// Returns whether everything was saved. If it wasn't, the screen says why.
fn save(edit app: App, folder: Path, replacing: files.Replacing) -> Bool {
  // A save that fails marks the reports, and only one that finishes clears the mark.
  claim result == (files.save returned _)
  claim app.has_stale_reports
    == ((files.save failed io.Error) or (old app.has_stale_reports and not result))

  app.dialog = none
  plan = app.plan
  app.is_saved_in_doubt = true
  files.save(folder, plan, replacing, () => {
    app.saved = plan
    app.is_saved_in_doubt = false
  }) catch e {
    match e {
      files.ChangedElsewhere(_) => app.dialog = :confirm_overwrite
      io.Error(problem) => {
        app.has_stale_reports = true
        app.notice = :failed("The save didn't finish: {problem}")
      }
    }

    return false
  }

  app.has_stale_reports = false
  app.notice = :done("Saved plan.json, contents.txt and slices.csv.")
  true
}

fn form_dialog(edit app: App, take form: Form, rows: Size) {
  label_columns = form.entries.map(entry => entry.field.label.size).max() else 0
  ui.dialog("form", copy form.heading, width: :fixed(64), height: :at_most(rows), () => {
    var is_submitted = false

    // On a short screen only the fields scroll, so that a mistake and the keys stay in view.
    ui.scroll("fields", takes_focus: false, height: :at_most(form.entries.size), () => {
      for edit entry in form.entries {
        ui.row(gap: 2, () => {
          ui.label(
            entry.field.label,
            style: Style { bold: ui.has_focus(entry.field.name) },
            width: :fixed(label_columns),
          )
          if ui.text_input(entry.field.name, edit entry.text) { is_submitted = true }
        })
      }
    })

    if form.mistake is some(mistake) { ui.text(mistake.message, style: Style { color: :red }) }
    ui.label("Enter accept  Tab next field  Ctrl-U clear  Esc cancel", style: Style { dim: true })

    app.dialog = :form(form)
    if is_submitted {
      app.submit(form)
      if app.dialog is some(:form(refused)) and refused.mistake is some(mistake) {
        ui.focus(mistake.field.name)
      }
    }

    if ui.is_pressed(:escape) { app.dialog = none }
  })
}

// The search takes its turns between events, so Ctrl-C and signals are handled as at any other
// time.
fn search_dialog(edit app: App) {
  ui.dialog("search", "Searching", width: :fixed(60), () => {
    ui.label("Looking for an arrangement…")
    ui.label("Esc stop", style: Style { dim: true })
    if ui.every("turn", 5ms) { app.continue_search(ui.elapsed()) }
    if ui.is_pressed(:escape) { app.stop_search() }
  })
}

// This appears when it's ready, so keys that come before it's seen were meant for the search.
fn proposal_dialog(
  edit app: App,
  proposal: Frozen<Proposal>,
  is_best: Bool,
  delay: AnswerDelay,
  rows: Size,
) {
  moves = proposal.moves
  doubt = if is_best { "" } else { " (may not be the best)" }
  title = "Move {moves.size.with_noun("story", "stories")}{doubt}"
  ui.dialog("proposal", title, width: :fixed(64), height: :at_most(rows), () => {
    ui.scroll_list("lines", moves.size + proposal.pages.size, height: :fit, line => {
      if moves.get(line) is some(move) {
        story = proposal.before.volumes[move.from.volume].stories[move.from.row]
        ui.text("{story.title} from {move.from.volume + 1} to {move.to + 1}", style: Style {
          bold: true,
        })
      } else {
        volume = line - moves.size
        ui.label("Volume {volume + 1}: {proposal.pages[volume]} pages")
      }
    })

    ui.label("Enter apply  ↑↓ scroll  Esc cancel", style: Style { dim: true })
    if ui.is_pressed(:enter) and delay.is_over() { app.apply(proposal) }
    if ui.is_pressed(:escape) and delay.is_over() { app.dialog = none }
  })
}

fn help_dialog(edit app: App) {
  ui.dialog("help", "Keys (Esc closes this)", width: :fixed(70), () => {
    for line in help.lines() { ui.label(line) }
    if ui.is_pressed(:escape) or ui.is_pressed(:char('?')) or ui.is_pressed(:char('q')) {
      app.dialog = none
    }
  })
}

fn quit_dialog(edit app: App, folder: Path) {
  ui.dialog("quit", "Save your changes?", width: :fixed(60), () => {
    if ui.is_pressed(:char('s'), help: "save and quit")
        and save(edit app, folder, :known(app.saved)) {
      ui.quit()
    }

    if ui.is_pressed(:char('d'), help: "discard them") { ui.quit() }
    if ui.is_pressed(:escape, help: "go back") { app.dialog = none }
    ui.key_help()
  })
}

// This appears unasked, so it's answered by a key that the designer wouldn't be typing anyway.
fn overwrite_dialog(edit app: App, folder: Path) {
  ui.dialog("overwrite", "plan.json has been changed by someone else", width: :fixed(66), () => {
    ui.text("To open the changed plan, quit without saving and start again.")
    if ui.is_pressed(:char('o'), mods: :ctrl, help: "overwrite their changes") {
      _ = save(edit app, folder, :anything)
    }

    if ui.is_pressed(:escape, help: "go back") { app.dialog = none }
    ui.key_help()
  })
}

// The problems are counted here, since the lists below may have scrolled past them. Returns
// how many rows it takes.
fn heading(app: App, layout: Layout, columns: Size) -> Size {
  var details = List<Run>()
  if app.has_unsaved_changes() { details.push(Run { text: "unsaved", style: warning }) }
  if app.has_stale_reports { details.push(Run { text: "stale reports", style: warning }) }
  details.push(Run { text: "shelf {wording.mm(layout.shelf.width)}" })

  problems = wording.problems(layout)
  verdict = if problems.is_empty() {
    Run { text: "✓ no problems", style: Style { color: :green } }
  } else {
    Run { text: "✗ {problems.join(", ")}", style: Style { color: :red, bold: true } }
  }

  // The title gives way first, down to its ellipsis. After that the verdict gets rows of its own.
  gap = 2
  needed = 1 + (details + [verdict]).sum(run => gap + tui.display_width(run.text))
  ui.row(gap: gap, () => {
    ui.label(app.plan.title, style: Style { bold: true }, width: :fill)
    for run in details { ui.label(run.text, style: run.style) }
    if needed <= columns { ui.label(verdict.text, style: verdict.style) }
  })

  if needed <= columns { return 1 }
  lines = break_at_commas(verdict.text, columns)
  for line in lines { ui.label(line, style: verdict.style, align: :right) }
  1 + lines.size
}

fn break_at_commas(list: Str, columns: Size) -> List<Text> {
  var lines = List<Text>(), rest = list
  loop {
    (item, after) = rest.cut_text(", ")
    piece = if after is none { Text(item) } else { "{item}," }
    if lines.last() is some(line) and tui.display_width("{line} {piece}") <= columns {
      lines[lines.size - 1].add(" {piece}")
    } else {
      lines.push(piece)
    }

    rest = after else return lines
  }
}

// Returns whether there is one.
fn shape_warning(app: App) -> Bool {
  picture = app.plan.picture
  if app.artwork is some(found) and not scaling.has_shape(picture, found.width, found.height) {
    sizes =
      "picture.ppm is {found.width}×{found.height}, options say {picture.width}×{picture.height}"
    ui.text("The shapes differ: {sizes}.", style: warning)
    return true
  }

  false
}

// A lane or the list of areas may have had to shorten these.
fn selection_details(app: App, layout: Layout) -> Text {
  if app.focus is :areas {
    area = app.plan.picture.areas.get(app.area) else return ""
    problem = wording.area_problem(layout, app.area)
    verdict = if problem.is_empty() { "whole" } else { problem }
    return "{area.name}: {area.left}–{area.left + area.width} px, {verdict}"
  }

  (volume, row) = (app.cursor.volume, app.cursor.row)
  story = app.plan.volumes[volume].stories.get(row) else return ""
  range = layout.books[volume].pages.stories[row]
  pin = if story.is_pinned { ", pinned" } else { "" }
  "{story.title}: volume {volume + 1}, pages {range.first}–{range.last}{pin}"
}

fn lane_keys(edit app: App) {
  for direction in Direction.all {
    if ui.is_pressed(direction.arrow) or ui.is_pressed(:char(direction.letter)) {
      app.select(app.cursor.volume + direction.lanes, app.cursor.row + direction.rows)
    }

    if ui.is_pressed(direction.arrow, mods: :shift) or ui.is_pressed(:char(direction.capital)) {
      app.move_story(direction.lanes, direction.rows)
    }
  }

  if ui.is_pressed(:home) { app.select(app.cursor.volume, 0) }
  if ui.is_pressed(:end) { app.select(app.cursor.volume, Int.max_value()) }
  if ui.is_pressed(:char('a')) { app.add_story() }
  if ui.is_pressed(:char('e')) or ui.is_pressed(:enter) { app.edit_story() }
  if ui.is_pressed(:char('x')) or ui.is_pressed(:delete) { app.remove_story() }
  if ui.is_pressed(:char('p')) { app.toggle_pin() }
  if ui.is_pressed(:char('n')) { app.open_form(:new_volume(app.cursor.volume + 1)) }
  if ui.is_pressed(:char('t')) { app.open_form(:volume(app.cursor.volume)) }
  if ui.is_pressed(:char('X')) { app.remove_volume() }
}

fn area_keys(edit app: App) {
  for direction in Direction.all {
    if ui.is_pressed(direction.arrow) or ui.is_pressed(:char(direction.letter)) {
      app.select_area(app.area + direction.rows)
    }
  }

  if ui.is_pressed(:char('a')) { app.open_form(:new_area) }
  if ui.is_pressed(:char('e')) or ui.is_pressed(:enter) { app.edit_area() }
  if ui.is_pressed(:char('x')) or ui.is_pressed(:delete) { app.remove_area() }
}
