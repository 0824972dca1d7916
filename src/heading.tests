import ./plan { Area, Volume }
import ./testing/keystrokes { set_height }
import ./testing/samples { every_kind_of_cut, three_volumes }
import ./testing/screen { Screen, row_of, selected }

test "an area that's only trimmed at the head is a problem" {
  var plan = three_volumes()
  plan.picture.height = 11_000
  var screen = Screen(plan)
  expect row_of(screen.press(""), 0).ends_with("✓ no problems")
  frame = screen.press(set_height(11_001) + "\t")
  expect row_of(frame, 0) == "Tales unsaved shelf 40 mm ✗ 1 area cut"
  expect row_of(frame, -2) == "Moon: 1300–2300 px, cut at head"
}

test "the heading counts problems that are out of sight, however long the set's title is" {
  var plan = three_volumes()
  plan.title = "Tales".repeat(40)
  plan.volumes.extend(List.filled(20, Volume { title: "Thin" }))
  plan.picture.areas =
    List.filled(30, Area { name: "Dot", left: 0, top: 9999, width: 1, height: 1 })
  plan.picture.areas.push(Area { name: "Sea", left: 0, top: 9999, width: 4000, height: 1 })
  var screen = Screen(plan)
  frame = screen.press(each("J", "Jv"))
  expect row_of(frame, 0).ends_with("✗ 1 area cut, 20 titles too big")
  expect not frame.text().contains("Sea cut")

  if screen.app.is_shelf_large { _ = screen.press("v") }
  last = screen.press("\t" + "j".repeat(30))
  expect selected(last).ends_with("✗ Sea cut at 1|2, 2|3, 3|4, 4…")
  expect last.text().contains("–31 of 31")
}

test "the problems only leave the first row when the title can't give them room" {
  var screen = Screen(every_kind_of_cut(), (29, 24))
  expect row_of(screen.press(""), 0) == "… shelf 40 mm ✗ 4 areas cut"
  screen.session.resize((28, 24))
  frame = screen.press("")
  expect row_of(frame, 0) == "Tales shelf 40 mm" and row_of(frame, 1) == "✗ 4 areas cut"
}
