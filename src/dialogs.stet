// The boxes that open over the main screen. Each draws itself and reads its own keys.
import extra/term_ui as ui
import extra/tui { Style }
import ./answer_delay { AnswerDelay }
import ./app { App }
import ./forms { Form }
import ./keys
import ./proposal { Proposal }

// The main screen ends with a row for the notice or the selection, and one of key hints. The
// warning about picture.ppm's shape goes above those.
const footer_rows = 2
const shape_warning_rows = 1

// This is what a screen of 24 rows has between a heading of three and as many at its foot. On a
// shorter screen a dialog may still be this tall, and cover them.
const least_room = 18

// What the main screen has at its top and its foot, which a tall dialog scrolls so as not to hide.
pub data Room { screen_rows: Size, heading_rows: Size, has_shape_warning: Bool }

// At 80 by 24, the options only all show if they can have the warning's row when it's unused.
fn Room.for_form(self) -> Size {
  @height_leaving(if @has_shape_warning { footer_rows + shape_warning_rows } else { footer_rows })
}

fn Room.for_proposal(self) -> Size { @height_leaving(footer_rows + shape_warning_rows) }

// How tall a dialog may be, and leave the heading and so many rows at the foot in view. It's
// centred, so the rows that it leaves are shared equally, with any odd one below it.
fn Room.height_leaving(self, foot_rows: Size) -> Size {
  rows_to_leave = max(2 * @heading_rows, 2 * foot_rows - 1)
  max(@screen_rows - rows_to_leave, least_room)
}

// Shows the dialog that's open, if there is one.
pub fn show(edit app: App, folder: Path, room: Room) {
  match app.dialog {
    some(:help) => help_dialog(edit app)
    some(:confirm_quit) => quit_dialog(edit app, folder)
    some(:confirm_overwrite) => overwrite_dialog(edit app, folder)
    some(:form(form)) => form_dialog(edit app, form, room.for_form())
    some(:searching(_, _)) => search_dialog(edit app)
    some(:proposal(proposal, is_best, delay)) => {
      proposal_dialog(edit app, copy proposal, is_best, delay, room.for_proposal())
    }
    none => {}
  }
}

fn form_dialog(edit app: App, take form: Form, rows: Size) {
  label_columns = form.entries.map(entry => entry.field.label.size).max() else 0
  ui.dialog("form", copy form.heading, width: :fixed(64), height: :at_most(rows), () => {
    var is_submitted = false

    // On a short screen only the fields scroll, so that a mistake and the keys stay in view.
    ui.scroll("fields", takes_focus: false, height: :at_most(form.entries.size), () => {
      for edit entry in form.entries {
        ui.row(gap: 2, () => {
          ui.label(
            entry.field.label,
            style: Style { bold: ui.has_focus(entry.field.name) },
            width: :fixed(label_columns),
          )
          if ui.text_input(entry.field.name, edit entry.text) { is_submitted = true }
        })
      }
    })

    if form.mistake is some(mistake) { ui.text(mistake.message, style: Style { color: :red }) }
    ui.label("Enter accept  Tab next field  Ctrl-U clear  Esc cancel", style: Style { dim: true })

    app.dialog = :form(form)
    if is_submitted {
      app.submit(form)
      if app.dialog is some(:form(refused)) and refused.mistake is some(mistake) {
        ui.focus(mistake.field.name)
      }
    }

    if ui.is_pressed(:escape) { app.dialog = none }
  })
}

// The search takes its turns between events, so Ctrl-C and signals are handled as at any other
// time.
fn search_dialog(edit app: App) {
  ui.dialog("search", "Searching", width: :fixed(60), () => {
    ui.label("Looking for an arrangement…")
    ui.label("Esc stop", style: Style { dim: true })
    if ui.every("turn", 5ms) { app.continue_search(ui.elapsed()) }
    if ui.is_pressed(:escape) { app.stop_search() }
  })
}

// This appears when it's ready, so keys that come before it's seen were meant for the search.
fn proposal_dialog(
  edit app: App,
  proposal: Frozen<Proposal>,
  is_best: Bool,
  delay: AnswerDelay,
  rows: Size,
) {
  moves = proposal.moves
  doubt = if is_best { "" } else { " (may not be the best)" }
  title = "Move {moves.size.with_noun("story", "stories")}{doubt}"
  ui.dialog("proposal", title, width: :fixed(64), height: :at_most(rows), () => {
    ui.scroll_list("lines", moves.size + proposal.pages.size, height: :fit, line => {
      if moves.get(line) is some(move) {
        story = proposal.before.volumes[move.from.volume].stories[move.from.row]
        ui.text("{story.title} from {move.from.volume + 1} to {move.to + 1}", style: Style {
          bold: true,
        })
      } else {
        volume = line - moves.size
        ui.label("Volume {volume + 1}: {proposal.pages[volume]} pages")
      }
    })

    ui.label("Enter apply  ↑↓ scroll  Esc cancel", style: Style { dim: true })
    if ui.is_pressed(:enter) and delay.is_over() { app.apply(proposal) }
    if ui.is_pressed(:escape) and delay.is_over() { app.dialog = none }
  })
}

fn help_dialog(edit app: App) {
  ui.dialog("help", "Keys (Esc closes this)", width: :fixed(70), () => {
    for line in keys.help.lines() { ui.label(line) }
    if ui.is_pressed(:escape) or ui.is_pressed(:char('?')) or ui.is_pressed(:char('q')) {
      app.dialog = none
    }
  })
}

fn quit_dialog(edit app: App, folder: Path) {
  ui.dialog("quit", "Save your changes?", width: :fixed(60), () => {
    if ui.is_pressed(:char('s'), help: "save and quit") and app.save(folder, :known(app.saved)) {
      ui.quit()
    }

    if ui.is_pressed(:char('d'), help: "discard them") { ui.quit() }
    if ui.is_pressed(:escape, help: "go back") { app.dialog = none }
    ui.key_help()
  })
}

// This appears unasked, so it's answered by a key that the designer wouldn't be typing anyway.
fn overwrite_dialog(edit app: App, folder: Path) {
  ui.dialog("overwrite", "plan.json has been changed by someone else", width: :fixed(66), () => {
    ui.text("To open the changed plan, quit without saving and start again.")
    if ui.is_pressed(:char('o'), mods: :ctrl, help: "overwrite their changes") {
      _ = app.save(folder, :anything)
    }

    if ui.is_pressed(:escape, help: "go back") { app.dialog = none }
    ui.key_help()
  })
}
