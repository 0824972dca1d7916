import server/scenarios
import ./plan { Plan, Story, Volume }
import ./testing/keystrokes { down, end, home, right, up }
import ./testing/program { in_sample, press, start, unwrapped }
import ./testing/screen { Screen, after_typing, row_of, selected }

test "each volume has a lane" {
  text = after_typing("").text()
  expect ["1 Early", "2 Middle", "3 Late", "Ash", "Elm"].all(word => text.contains(word))
}

test "a lane shows its book's pages, thickness and slice" {
  lines = after_typing("").text().lines().map(line => line.words().list().join(" "))
  expect lines.has("│96 pp 10 mm │208 pp 15.6 mm │96 pp 10 mm")
  expect lines.has("│8 spare │2 spare │0 spare")
  expect lines.has("│0–1000 px │1220–2780 px │3000–4000 px")
}

test "arrows and letters select the nearest story" {
  expect selected(after_typing(up)) == "1✓ Ash 31"
  expect selected(after_typing(down + down)) == "1✓ Birch 50"
  expect selected(after_typing(down + right)) == "2✓ Cedar 200"
  expect selected(after_typing("llllj")) == "3✓ Elm 80"
}

test "the lanes scroll to the selected story" {
  stories = List.filled_by(50, i => Story { title: "Tale {i}", pages: 3 })
  volumes = List.filled_by(12, i => Volume { title: "Part {i + 1}", stories })
  var screen = Screen(Plan { title: "Long", volumes })
  frame = screen.press("l".repeat(11) + end)
  expect selected(frame) == "12✓ Tale 49 3" and frame.text().contains("12 Part 12")
}

test "a lane that has scrolled into view shows its own book's figures" {
  volumes = List.filled_by(12, i => Volume {
    title: "Part",
    stories: [Story { title: "Poem", pages: 1 }, Story { title: "Tale", pages: 16 * i + 1 }],
  })

  plan = Plan { title: "Long", volumes }
  var screen = Screen(plan)
  frame = screen.press("l".repeat(11) + end)
  slice = Layout.of(plan).shelf.slices[11]
  rows = List.filled_by(frame.rows, row => row_of(frame, row))
  for ending in ["│12 Part", "│192 pp 15.56 mm", "│7 spare", "│{slice.from}–3000 px"] {
    expect rows.any(row => row.ends_with(ending))
  }

  expect row_of(frame, -2) == "Tale: volume 12, pages 9–185"
  expect row_of(screen.press(home), -2) == "Poem: volume 12, pages 7–7"
}

test "a title stops fitting when its book gets too thin" {
  expect after_typing("").text().count("✓ title fits") == 3
  text = after_typing("lH").text()
  expect text.contains("✗ 2 mm too wide") and text.contains("1 title too big")
}

test "an arrow at either end of the lanes says that there are more" with scenarios {
  in_sample(() => {
    program = start()
    first = press(program, "")
    expect unwrapped(first)
      .contains("│1 Harbour Lights │2 The Long Swell │3 Whalers │4 Night Watches ▶ │")
    expect first.contains("▶\n") and not first.contains("◀")

    last = press(program, "llll")
    expect unwrapped(last)
      .contains("◀2 The Long Swell │3 Whalers │4 Night Watches │5 Wreckers, Pilot… │")
    expect last.contains("\n◀") and not last.contains("▶")
  })
}
