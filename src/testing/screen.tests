// Runs the view with no terminal, so that a test can set the state up and look inside it. A test
// that may save says `with machine`.
import extra/term_ui as ui
import extra/tui
import ../answer_delay { Idle, IdleClock }
import ../app { App }
import ../artwork { Artwork }
import ../plan { Plan }
import ../view
import ./samples { three_volumes }

pub data Screen { app: App, session: ui.Session, idle: Duration = 0s }

pub fn Screen.new(plan: Plan, size: (Int, Int) = (80, 24)) -> Screen {
  Screen { app: App.new(plan), session: ui.Session.new(size) }
}

pub fn Screen.press(edit self, keys: Str) -> tui.Frame {
  @session.send_keys(keys, uses_alt: false)
  @session.render(
    (edit provider) => with ui.View = edit provider, Idle = IdleClock { waited: @idle } {
      view.show(edit @app, "set")
    }
  )
}

// Lets a search take so many turns.
pub fn Screen.wait(edit self, turns: Int) -> tui.Frame {
  for _ in 0..turns {
    @session.advance(5ms)
    _ = @press("")
  }

  @press("")
}

// Gives the designer time to see what's on the screen, and then types.
pub fn Screen.answer(edit self, keys: Str) -> tui.Frame {
  @idle += 300ms
  @press(keys)
}

// Returns the screen of three_volumes() after these keys.
pub fn after_typing(keys: Str) -> tui.Frame {
  var screen = Screen(three_volumes())
  screen.press(keys)
}

// Returns the first letters of the stories, with a bar between volumes.
pub fn order_after(keys: Str) -> Text {
  var screen = Screen(three_volumes())
  _ = screen.press(keys)
  screen.app.plan.volumes
    .map(volume => volume.stories.map(story => story.title[..1]).join(""))
    .join("|")
}

// Returns the highlighted words, with one space between each.
pub fn selected(frame: tui.Frame) -> Text { ui.highlighted_text(frame).words().list().join(" ") }

// Returns one row of the screen, with one space between words. The last row is -1.
pub fn row_of(frame: tui.Frame, row: Int) -> Text {
  frame.runs()[row.floor_mod(frame.rows)].map(run => run.text).join("").words().list().join(" ")
}

pub fn blank_artwork(width: Int, height: Int) -> Frozen<Artwork> {
  Frozen.of(Artwork.from_ppm("P6 {width} {height} 255 {"...".repeat(width * height)}"))
}
