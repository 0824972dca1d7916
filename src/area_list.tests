import ./plan { Plan }
import ./testing/samples { every_kind_of_cut, three_volumes }
import ./testing/screen { Screen, after_typing, row_of }

test "an area is flagged when a move brings a gap through it, and cleared by undo" {
  expect ["✓ Moon", "✓ no problems"].all(words => after_typing("").text().contains(words))
  expect ["✗ Moon cut at 1|2", "✗ 1 area cut"].all(
    words => after_typing("lH").text().contains(words)
  )
  expect after_typing("lHu").text().contains("✓ Moon")
}

test "the list of areas names every cut" {
  var screen = Screen(every_kind_of_cut())
  frame = screen.press("")
  expect row_of(frame, 0) == "Tales shelf 40 mm ✗ 4 areas cut"
  for index, ending in [
    "✗ Sky cut at 1|2, 2|3, head",
    "✗ Star cut at head",
    "✓ Ship",
    "✗ Sea cut at 1|2, 2|3",
    "✗ Gull cut at 2|3",
  ] {
    expect row_of(frame, 2 + index).ends_with(ending)
  }
}

test "an area that's near a fold is red in the list" {
  var screen = Screen(Plan { ..three_volumes(), fold_margin_mm: 1 })
  runs = screen.press("").runs().flat_map(row => row)
  expect runs.first_where(run => run.text.contains("✗ Moon 0.8 mm from fold"))?.style.color == :red
}

test "the count of areas is whole, or ends in an ellipsis" {
  var plan = three_volumes()
  plan.picture.areas = List.filled(31, plan.picture.areas[0])
  var screen = Screen(plan, (each(50..=80), 24))
  row = row_of(screen.press(""), 1)
  expect row.ends_with(" of 31") or row.ends_with("…")
}
