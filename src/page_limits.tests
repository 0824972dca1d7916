// The fewest and most pages in a book, on the screen and in slices.csv.
import server/scenarios
import ./files
import ./plan { Plan, Volume }
import ./testing/keystrokes { escape, set_height, set_limits, set_options }
import ./testing/machine
import ./testing/program { in_sample, press, saved_problems, start, unwrapped }
import ./testing/samples { three_volumes }
import ./testing/screen { Screen, row_of }

test "books outside the page limits are problems" with scenarios {
  in_sample(() => {
    program = start()
    expect press(program, set_limits("577", "576"))
      .contains("Fewest pages in a book must be no more than the most.")
    expect not press(program, escape).contains("unsaved")

    first_four = press(program, set_limits("480", "576"))
    expect first_four.count("pages too") == 1 and first_four.contains(" │32 pages too many ")
    last_four = press(program, "llll")
    expect last_four.count("pages too") == 2 and last_four.contains(" │128 pages too few")

    expect unwrapped(press(program, set_height(2085) + "s")).contains(
      "✗ 1 area cut, 1 title too big, 1 book too thin, 1 book too thick, picture 1 px short"
    )
    expect saved_problems()[2] == "32 pages too many; picture is 1 px short"
    expect saved_problems()[8]
      == "title is 11.6 mm too wide; 128 pages too few; picture is 1 px short"
  })
}

test "limits can be undone, and stop no move or save" with machine {
  var screen = Screen(three_volumes())
  text = screen.press("o").text()
  expect text.contains("Fewest pages in a book") and text.contains("Most pages in a book")
  expect row_of(screen.press(escape + set_limits("96", "208")), 0).ends_with("✓ no problems")
  expect row_of(screen.press("Ls"), 0).ends_with("1 book too thin, 1 book too thick")
  expect files.read_plan("set") == screen.app.plan.value
  _ = screen.press("uu")
  expect screen.app.plan.value == three_volumes()
}

test "a lane says all of a long count of pages" {
  volumes = List.filled(4, Volume { title: "Part" })
  var screen = Screen(Plan { title: "Long", volumes })
  frame = screen.press(set_limits("1000000", ""))
  expect frame.text().count("│999984 pages too") == 4 and frame.text().count("│few") == 4
}

test "a mistake in the lettering is reported before one in the page limits" with scenarios {
  in_sample(() => {
    screen = press(start(), set_options([(:line_height, "0"), (:most_pages, "0")]))
    expect screen.contains("Title line height (mm) must be") and screen.count("must be") == 1
  })
}
