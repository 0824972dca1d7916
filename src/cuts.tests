import ./plan { Picture }

// With a gap of 2 mm, the slices are 0 to 200, 220 to 680 and 700 to 1000, from row 500 down.
fn cuts_at(
  left: plan.Offset,
  width: plan.Count,
  top: plan.Offset = 500,
  gap: plan.Length = 2,
) -> Cuts {
  shelf = Shelf.of([20, 46, 30], gap, 150, Picture { width: 1000, height: 2000 })
  Cuts.through(Area { name: "Moon", left, top, width, height: 10 }, shelf)
}

test "an area may fill a spine, but not a pixel more" {
  expect cuts_at(220, 460).is_whole()
  expect cuts_at(219, 461).gaps == [0]
  expect cuts_at(220, 461).gaps == [1]
  expect cuts_at(0, 1000).gaps == [0, 1]
}

test "an area that falls into a gap is flagged" { expect cuts_at(205, 5).gaps == [0] }

test "books that touch still cut an area in two" {
  expect cuts_at(207, 2, gap: 0).gaps == [0]
  expect cuts_at(207, 1, gap: 0).is_whole() and cuts_at(208, 1, gap: 0).is_whole()
}

test "an area above the head of the spines is flagged" {
  expect cuts_at(220, 10, top: 499) == Cuts { gaps: [], is_trimmed: true }
}
