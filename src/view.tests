// A Session runs the view with no terminal.
import ./plan { Plan, Story, Volume }
import ./samples { three_volumes }

const up = "\x1b[A"
const down = "\x1b[B"
const right = "\x1b[C"
const end = "\x1b[F"

type Screen { app: App, session: ui.Session }

fn Screen.new(plan: Plan, size: (Int, Int) = (80, 24)) -> Screen {
  Screen { app: App.new(plan), session: ui.Session.new(size) }
}

fn Screen.press(edit self, keys: Str) -> tui.Frame {
  @session.send_keys(keys, uses_alt: false)
  @session.render((edit provider) => with ui.View = edit provider { show(edit @app) })
}

fn after_typing(keys: Str) -> tui.Frame {
  var screen = Screen(three_volumes())
  screen.press(keys)
}

// Returns the highlighted words, with one space between each.
fn selected(frame: tui.Frame) -> Text { ui.highlighted_text(frame).words().list().join(" ") }

test "each volume has a lane" {
  text = after_typing("").text()
  expect ["1 Early", "2 Middle", "3 Late", "Ash", "Elm"].all(word => text.contains(word))
}

test "a lane shows its book's pages and thickness" {
  lines = after_typing("").text().lines().map(line => line.words().list().join(" "))
  expect lines.has("│96 pp 10 mm │208 pp 15.6 mm │96 pp 10 mm")
  expect lines.has("│8 spare │2 spare │0 spare")
}

test "arrows and letters select the nearest story" {
  expect selected(after_typing(up)) == "Ash 31"
  expect selected(after_typing(down + down)) == "Birch 50"
  expect selected(after_typing(down + right)) == "Cedar 200"
  expect selected(after_typing("llllj")) == "Elm 80"
}

test "the lanes scroll to the selected story" {
  stories = List.filled_by(50, i => Story { title: "Tale {i}", pages: 3 })
  volumes = List.filled_by(12, i => Volume { title: "Part {i + 1}", stories })
  var screen = Screen(Plan { title: "Long", volumes })
  frame = screen.press("l".repeat(11) + end)
  expect selected(frame) == "Tale 49 3" and frame.text().contains("12 Part 12")
}

test "any plan can be drawn on a screen of any size" (plan: Plan, columns: u8, rows: u8) {
  var screen = Screen(plan, (Int(columns), Int(rows)))
  _ = screen.press("")
}
