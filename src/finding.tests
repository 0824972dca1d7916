// Finding an arrangement with f, and its proposal on the screen. search.tests has the search
// itself.
import io
import server/scenarios
import ./plan { Plan }
import ./testing/keystrokes { end, escape, set_limits }
import ./testing/machine
import ./testing/program { exit_after, heading, in_sample, press, proposed, saved_plan, start }
import ./testing/samples { one_heap, sea_stories, ten_books }
import ./testing/screen { Screen, blank_artwork, row_of }

fn volumes(pages: [Int]) -> Text {
  List.filled_by(pages.size, i => "Volume {i + 1}: {pages[i]} pages").join("; ")
}

fn titles(plan: Plan, volume: Size) -> Text {
  plan.volumes[volume - 1].stories.map(story => story.title).join("; ")
}

test "f solves the sample, in one step that can be undone" with scenarios {
  in_sample(() => {
    program = start()
    screen = press(program, "f")
    expect proposed(screen)
      == "Eight Bells from 4 to 1; The Lamp Trimmer from 4 to 3; Dead Reckoning from 4 to 5; "
        + volumes([544, 608, 704, 192, 544])
    expect not screen.contains("may not be the best")
    expect not press(program, escape).contains("unsaved")

    _ = press(program, "f")
    expect heading(press(program, "\r")).ends_with("shelf 232.4 mm  ✓ no problems")
    solved = saved_plan(program)
    expect titles(solved, 5).ends_with("Home on the Flood; Dead Reckoning")
    expect press(program, "f").contains("nothing to move")

    _ = press(program, "u")
    expect saved_plan(program) == sea_stories()
    _ = press(program, "r")
    expect saved_plan(program) == solved
  })
}

test "a pin outlasts an edit and a restart, and f works around it" with scenarios {
  in_sample(() => {
    first = start()
    expect press(first, "llljjjpL").contains("This story is pinned to its volume")
    expect press(first, "Ke!\r").contains("Dead Reckoning!: volume 4, pages 143–329, pinned")
    expect exit_after(first, "sq") == 0

    program = start()
    expect press(program, "").contains(" 187◆")
    expect proposed(press(program, "f"))
      == "Salt Horse from 2 to 4; The Grey Widow from 3 to 5; Fast Fish, Loose Fish from 3 to 5; "
        + volumes([480, 576, 192, 608, 704])
    _ = press(program, "\r")
    expect titles(saved_plan(program), 5).ends_with("The Grey Widow; Fast Fish, Loose Fish")
  })
}

test "f keeps to the page limits, or says that none exists" with scenarios {
  in_sample(() => {
    program = start()
    expect proposed(press(program, set_limits("224", "") + "f"))
      .ends_with("Middle Watch from 4 to 5; " + volumes([576, 608, 672, 224, 512]))
    _ = press(program, escape)
    expect press(program, set_limits("256", "") + "f").contains("none exists")
  })
}

test "the screen says that it's searching, and keys that are typed meanwhile change nothing"
    with machine {
  var screen = Screen(sea_stories())
  expect screen.press(each("f", "\tf", "vf") + "\rLxsq").text().contains("Searching")
  expect screen.wait(5).text().contains("Move 3 stories ─")
  expect screen.app.plan.value == sea_stories() and not io.exists("set/plan.json")
}

test "a search that's stopped, or runs out of time, proposes the best so far and says so" {
  var screen = Screen(one_heap())
  _ = screen.press("f")
  expect screen.wait(3).text().contains("Searching")
  is_stopped = each(false, true)
  if not is_stopped { screen.session.advance(9s) }
  expect screen.press(if is_stopped { escape } else { "" }).text().contains("may not be the best")

  expect not screen.press("").text().contains("Volume 10: ")
  expect screen.press(end).text().contains("Volume 10: ")
  expect row_of(screen.answer("\r"), 0).ends_with("✓ no problems")
}

test "a search that's stopped with nothing doesn't say that none exists" {
  var screen = Screen(ten_books())
  _ = screen.press("f")
  is_stopped = each(false, true)
  if not is_stopped { screen.session.advance(9s) }
  frame = screen.press(if is_stopped { escape } else { "" })
  expect row_of(frame, -2).ends_with("none found in time.") and screen.app.dialog is none
}

test "a proposal shows all of a long title, and hides no warning" {
  var plan = sea_stories()
  plan.volumes[3].stories[0].title = "Eight Bells ".repeat(200) + "Again"
  var screen = Screen(plan)
  screen.app.artwork = blank_artwork(150, 150)
  _ = screen.press("f")
  text = screen.wait(5).text()
  expect text.contains("✗ 1 area cut, 1 title too big") and text.contains("3000×2200.")
  expect screen.press(end).text().contains("Again from 4 to 1")
}

test "after a proposal is applied, the same story is selected" {
  var screen = Screen(sea_stories())
  _ = screen.press("l".repeat(each(0, 3)) + "j".repeat(each(0..6)) + "f")
  cursor = screen.app.cursor
  _ = screen.wait(5)
  title = sea_stories().volumes[cursor.volume].stories[cursor.row].title
  expect row_of(screen.answer("\r"), -2).starts_with("{title}: ")
  expect screen.app.has_unsaved_changes()
  _ = screen.press("u")
  expect screen.app.cursor == cursor and screen.app.plan.value == sea_stories()
}
