// Saving from the screen, and the questions about quitting and overwriting. files.tests has what a
// save does on the disk.
import io
import extra/tui
import ./app { App }
import ./files
import ./plan { Plan }
import ./testing/keystrokes { ctrl_o, escape }
import ./testing/machine
import ./testing/samples { three_volumes }
import ./testing/screen { Screen }

with machine

test "s saves what the screen shows" {
  var screen = Screen(three_volumes())
  expect screen.press("L").text().contains("unsaved")
  text = screen.press("s").text()
  expect text.contains("Saved plan.json") and not text.contains("unsaved")
  expect files.read_plan("set") == screen.app.plan.value
  expect io.read_text("set/slices.csv").contains("spine,2,Middle,240,10.6,17.2,100,1060,1720,")
  expect io.read_text("set/contents.txt").contains("Middle\n\nContents\n\nAsh .")
  expect not screen.press("j").text().contains("Saved")
}

test "quitting asks first if there's unsaved work" {
  var screen = Screen(three_volumes())
  expect screen.press("Lq").text().contains("Save your changes?")
  _ = screen.press(escape)
  expect not screen.session.has_quit()

  answer = each("s", "d")
  _ = screen.press("q" + answer)
  expect screen.session.has_quit() and io.exists("set/plan.json") == (answer == "s")
}

test "a save that fails says so, and doesn't quit" {
  Fs.free_bytes = 0
  var screen = Screen(three_volumes())
  text = screen.press("Lqs").text()
  expect text.contains("The save didn't finish") and text.contains("unsaved")
  expect not screen.session.has_quit()
}

test "a save that fails may have replaced plan.json, so undo doesn't clear the warning" {
  var screen = Screen(three_volumes())
  _ = screen.press("sL")
  _ = simulate(replay: "error(Disk.close, 4, failed(other))", () => screen.press("s"))
  expect files.read_plan("set") == screen.app.plan.value
  expect screen.press("uq").text().contains("Save your changes?")
  _ = screen.press("s" + ctrl_o)
  expect files.read_plan("set") == three_volumes() and not screen.app.has_unsaved_changes()
}

test "someone else's changes are only overwritten after Ctrl-O" {
  var screen = Screen(three_volumes())
  _ = screen.press("s")
  theirs = each(Plan.new().to_json(), Text("half an edit"))
  io.save("set/plan.json", theirs)
  expect screen.press("Ls").text().contains("changed by someone else")
  _ = screen.press(escape)
  expect io.read_text("set/plan.json") == theirs

  _ = screen.press("s" + ctrl_o)
  expect files.read_plan("set") == screen.app.plan.value
}

test "a title that's typed just after a save doesn't overwrite someone else's changes" {
  var screen = Screen(three_volumes())
  io.make_folders("set")
  io.save("set/plan.json", Plan.new().to_json())
  _ = screen.press("Ls" + "aLow Tide")
  expect files.read_plan("set") == Plan.new()
}

// The question comes as a surprise, so the next keys were probably meant for something else.
test "no letter, and no key that has a use elsewhere, answers the question about overwriting" {
  var elsewhere = Screen(three_volumes(), (30, 6))
  _ = elsewhere.press(each("", "\t", "a", "?", "Lq"))
  letters = List.filled_by(95, i => tui.Event.key(:char(Char(u8(' ' + i))), :plain))
  io.make_folders("set")
  io.save("set/plan.json", Plan.new().to_json())
  for event in elsewhere.session.active_events() + letters {
    var screen = Screen(three_volumes(), (30, 6))
    _ = screen.press("s")
    expect screen.app.dialog is some(:confirm_overwrite)
    screen.session.send_event(event)
    _ = screen.press("")
    expect files.read_plan("set") == Plan.new()
  }
}

test "saving on the way out asks before it overwrites, even in a set that began as new" {
  var screen = Screen(three_volumes())
  if each(false, true) { screen.app = App.new(none) }
  theirs = Plan { ..three_volumes(), title: "Theirs" }.to_json()
  io.make_folders("set")
  io.save("set/plan.json", theirs)
  io.save("set/slices.csv", "their slices")
  expect screen.press("aFir\t12\rqs").text().contains("changed by someone else")
  expect not screen.session.has_quit()
  expect io.read_text("set/plan.json") == theirs
    and io.read_text("set/slices.csv") == "their slices"
}

test "if a report can't be saved, the screen says so, and the plan stays saved" {
  // The set's title is on every contents page, so contents.txt is the largest file.
  var screen = Screen(Plan { ..three_volumes(), title: "T".repeat(2000) })
  Fs.max_file_size = 5000
  text = screen.press("Lqs").text()
  expect text.contains("The save didn't finish") and not screen.session.has_quit()
  expect files.read_plan("set") == screen.app.plan.value and not text.contains("unsaved")
}

test "whatever fails in a save, the plan counts as unsaved unless plan.json has it" {
  io.make_folders("set")
  io.save("set/plan.json", three_volumes().to_json())
  var app = App.new(three_volumes())
  app.move_story(1, 0)
  _ = simulate(() => app.save("set", :known(app.saved)))

  found = files.read_plan("set")
  expect app.has_unsaved_changes() or found == app.plan.value
  app.undo()
  expect app.has_unsaved_changes() or found == app.plan.value
}
