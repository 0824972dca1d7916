// What the screen shows.
import extra/term_ui as ui
import extra/tui { Run, Style }
import ./answer_delay { AnswerDelay }
import ./app { App }
import ./area_list
import ./forms { Form }
import ./keys
import ./lanes
import ./layout { Layout }
import ./preview
import ./proposal { Proposal }
import ./scaling
import ./wording

const warning = Style { color: :yellow }

// This runs several times for each key, so the state may only change inside a handler.
pub fn show(edit app: App, folder: Path) {
  ui.with_size((columns, rows) => show_at_size(edit app, folder, columns, rows))
}

fn show_at_size(edit app: App, folder: Path, columns: Size, rows: Size) {
  keys.clear_notice(edit app)
  layout = Layout.of(app.plan)
  heading_rows = heading(app, layout, columns)
  if app.is_shelf_large {
    ui.canvas((edit frame) => preview.draw(edit frame, app, layout))
  } else {
    ui.row(height: :weighted(4), gap: 2, () => {
      ui.canvas(width: :weighted(5), (edit frame) => preview.draw(edit frame, app, layout))
      ui.canvas(width: :weighted(3), (edit frame) => area_list.draw(edit frame, app, layout))
    })

    ui.canvas(height: :weighted(5), (edit frame) => lanes.draw(edit frame, app, layout))
  }

  has_shape_warning = shape_warning(app)
  match app.notice {
    some(:done(message)) => ui.text(message, style: Style { color: :green })
    some(:warning(message)) => ui.text(message, style: warning)
    some(:failed(message)) => ui.text(message, style: Style { color: :red, bold: true })
    none => ui.label(selection_details(app, layout))
  }

  ui.label(keys.hint(app.focus), style: Style { dim: true })

  keys.handle(edit app, folder)

  // At 80 by 24, the options only all show if the form can have the row that's kept for the
  // warning.
  room = dialog_rows(rows, heading_rows, 3)
  form_room = if has_shape_warning { room } else { dialog_rows(rows, heading_rows, 2) }
  match app.dialog {
    some(:help) => help_dialog(edit app)
    some(:confirm_quit) => quit_dialog(edit app, folder)
    some(:confirm_overwrite) => overwrite_dialog(edit app, folder)
    some(:form(form)) => form_dialog(edit app, form, form_room)
    some(:searching(_, _)) => search_dialog(edit app)
    some(:proposal(proposal, is_best, delay)) => {
      proposal_dialog(edit app, copy proposal, is_best, delay, room)
    }
    none => {}
  }
}

// How tall a dialog in the middle of the screen may be, and leave so many rows in view above it and
// below it. On a screen of under 24 rows, the dialog comes first.
fn dialog_rows(screen_rows: Size, above: Size, below: Size) -> Size {
  max(screen_rows - max(2 * above, 2 * below - 1), 18)
}

fn form_dialog(edit app: App, take form: Form, rows: Size) {
  label_columns = form.entries.map(entry => entry.field.label.size).max() else 0
  ui.dialog("form", copy form.heading, width: :fixed(64), height: :at_most(rows), () => {
    var is_submitted = false

    // On a short screen only the fields scroll, so that a mistake and the keys stay in view.
    ui.scroll("fields", takes_focus: false, height: :at_most(form.entries.size), () => {
      for edit entry in form.entries {
        ui.row(gap: 2, () => {
          ui.label(
            entry.field.label,
            style: Style { bold: ui.has_focus(entry.field.name) },
            width: :fixed(label_columns),
          )
          if ui.text_input(entry.field.name, edit entry.text) { is_submitted = true }
        })
      }
    })

    if form.mistake is some(mistake) { ui.text(mistake.message, style: Style { color: :red }) }
    ui.label("Enter accept  Tab next field  Ctrl-U clear  Esc cancel", style: Style { dim: true })

    app.dialog = :form(form)
    if is_submitted {
      app.submit(form)
      if app.dialog is some(:form(refused)) and refused.mistake is some(mistake) {
        ui.focus(mistake.field.name)
      }
    }

    if ui.is_pressed(:escape) { app.dialog = none }
  })
}

// The search takes its turns between events, so Ctrl-C and signals are handled as at any other
// time.
fn search_dialog(edit app: App) {
  ui.dialog("search", "Searching", width: :fixed(60), () => {
    ui.label("Looking for an arrangement…")
    ui.label("Esc stop", style: Style { dim: true })
    if ui.every("turn", 5ms) { app.continue_search(ui.elapsed()) }
    if ui.is_pressed(:escape) { app.stop_search() }
  })
}

// This appears when it's ready, so keys that come before it's seen were meant for the search.
fn proposal_dialog(
  edit app: App,
  proposal: Frozen<Proposal>,
  is_best: Bool,
  delay: AnswerDelay,
  rows: Size,
) {
  moves = proposal.moves
  doubt = if is_best { "" } else { " (may not be the best)" }
  title = "Move {moves.size.with_noun("story", "stories")}{doubt}"
  ui.dialog("proposal", title, width: :fixed(64), height: :at_most(rows), () => {
    ui.scroll_list("lines", moves.size + proposal.pages.size, height: :fit, line => {
      if moves.get(line) is some(move) {
        story = proposal.before.volumes[move.from.volume].stories[move.from.row]
        ui.text("{story.title} from {move.from.volume + 1} to {move.to + 1}", style: Style {
          bold: true,
        })
      } else {
        volume = line - moves.size
        ui.label("Volume {volume + 1}: {proposal.pages[volume]} pages")
      }
    })

    ui.label("Enter apply  ↑↓ scroll  Esc cancel", style: Style { dim: true })
    if ui.is_pressed(:enter) and delay.is_over() { app.apply(proposal) }
    if ui.is_pressed(:escape) and delay.is_over() { app.dialog = none }
  })
}

fn help_dialog(edit app: App) {
  ui.dialog("help", "Keys (Esc closes this)", width: :fixed(70), () => {
    for line in keys.help.lines() { ui.label(line) }
    if ui.is_pressed(:escape) or ui.is_pressed(:char('?')) or ui.is_pressed(:char('q')) {
      app.dialog = none
    }
  })
}

fn quit_dialog(edit app: App, folder: Path) {
  ui.dialog("quit", "Save your changes?", width: :fixed(60), () => {
    if ui.is_pressed(:char('s'), help: "save and quit") and app.save(folder, :known(app.saved)) {
      ui.quit()
    }

    if ui.is_pressed(:char('d'), help: "discard them") { ui.quit() }
    if ui.is_pressed(:escape, help: "go back") { app.dialog = none }
    ui.key_help()
  })
}

// This appears unasked, so it's answered by a key that the designer wouldn't be typing anyway.
fn overwrite_dialog(edit app: App, folder: Path) {
  ui.dialog("overwrite", "plan.json has been changed by someone else", width: :fixed(66), () => {
    ui.text("To open the changed plan, quit without saving and start again.")
    if ui.is_pressed(:char('o'), mods: :ctrl, help: "overwrite their changes") {
      _ = app.save(folder, :anything)
    }

    if ui.is_pressed(:escape, help: "go back") { app.dialog = none }
    ui.key_help()
  })
}

// The problems are counted here, since the lists below may have scrolled past them. Returns
// how many rows it takes.
fn heading(app: App, layout: Layout, columns: Size) -> Size {
  var details = List<Run>()
  if app.has_unsaved_changes() { details.push(Run { text: "unsaved", style: warning }) }
  if app.has_stale_reports { details.push(Run { text: "stale reports", style: warning }) }
  details.push(Run { text: "shelf {wording.mm(layout.shelf.width)}" })

  problems = wording.problems(layout)
  verdict = if problems.is_empty() {
    Run { text: "✓ no problems", style: Style { color: :green } }
  } else {
    Run { text: "✗ {problems.join(", ")}", style: Style { color: :red, bold: true } }
  }

  // The title gives way first, down to its ellipsis. After that the verdict gets rows of its own.
  gap = 2
  needed = 1 + (details + [verdict]).sum(run => gap + tui.display_width(run.text))
  ui.row(gap: gap, () => {
    ui.label(app.plan.title, style: Style { bold: true }, width: :fill)
    for run in details { ui.label(run.text, style: run.style) }
    if needed <= columns { ui.label(verdict.text, style: verdict.style) }
  })

  if needed <= columns { return 1 }
  lines = break_at_commas(verdict.text, columns)
  for line in lines { ui.label(line, style: verdict.style, align: :right) }
  1 + lines.size
}

fn break_at_commas(list: Str, columns: Size) -> List<Text> {
  var lines = List<Text>(), rest = list
  loop {
    (item, after) = rest.cut_text(", ")
    piece = if after is none { Text(item) } else { "{item}," }
    if lines.last() is some(line) and tui.display_width("{line} {piece}") <= columns {
      lines[lines.size - 1].add(" {piece}")
    } else {
      lines.push(piece)
    }

    rest = after else return lines
  }
}

// Returns whether there is one.
fn shape_warning(app: App) -> Bool {
  picture = app.plan.picture
  if app.artwork is some(found) and not scaling.has_shape(picture, found.width, found.height) {
    sizes =
      "picture.ppm is {found.width}×{found.height}, options say {picture.width}×{picture.height}"
    ui.text("The shapes differ: {sizes}.", style: warning)
    return true
  }

  false
}

// A lane or the list of areas may have had to shorten these.
fn selection_details(app: App, layout: Layout) -> Text {
  if app.focus is :areas {
    area = app.plan.picture.areas.get(app.area) else return ""
    problem = wording.area_problem(layout, app.area)
    verdict = if problem.is_empty() { "whole" } else { problem }
    return "{area.name}: {area.left}–{area.left + area.width} px, {verdict}"
  }

  (volume, row) = (app.cursor.volume, app.cursor.row)
  story = app.plan.volumes[volume].stories.get(row) else return ""
  range = layout.books[volume].pages.stories[row]
  pin = if story.is_pinned { ", pinned" } else { "" }
  "{story.title}: volume {volume + 1}, pages {range.first}–{range.last}{pin}"
}
