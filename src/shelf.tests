fn columns(strips: [Strip]) -> List<(Int, Int)> { strips.map(strip => (strip.from, strip.to)) }

test "slices and gaps share the picture in proportion" {
  shelf = Shelf.of([20, 46, 30], 2, 150, Picture { width: 1000, height: 2000 })
  expect shelf.width == 100
  expect columns(shelf.slices) == [(0, 200), (220, 680), (700, 1000)]
  expect columns(shelf.gaps) == [(200, 220), (680, 700)]
  expect shelf.top_row == 500
}

test "pixels that don't divide evenly are all used" {
  shelf = Shelf.of([10, 10, 10], 0, 150, Picture { width: 100 })
  expect columns(shelf.slices) == [(0, 33), (33, 67), (67, 100)]
  expect columns(shelf.gaps) == [(33, 33), (67, 67)]
}

test "one book takes the whole picture, which may not reach its head" {
  shelf = Shelf.of([25], 2, 150, Picture { width: 100, height: 500 })
  expect columns(shelf.slices) == [(0, 100)] and shelf.gaps.is_empty()
  expect shelf.top_row == -100
}

test "the widest books and the widest picture don't overflow" {
  shelf =
    Shelf.of(List.filled(10_000, Mm(15_000_000)), 10_000, 10_000, Picture { width: 1_000_000 })
  expect shelf.slices[9999].to == 1_000_000
}
