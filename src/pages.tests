fn of_lengths(lengths: [plan.Count], binding: Binding = Binding {}) -> Pagination {
  paginate(lengths.map(pages => Story { title: "A story", pages }), binding)
}

fn starts(pages: Pagination) -> List<Int> { pages.stories.map(range => range.first) }

test "a story with an odd number of pages is followed by a blank one" {
  pages = of_lengths([3, 4, 1, 1])
  expect pages.contents == PageRange { first: 5, last: 5 }
  expect starts(pages) == [7, 11, 15, 17]
  expect pages.total == 32 and pages.spare() == 15
}

test "one page too many costs a whole section" {
  expect of_lengths([26]).total == 32 and of_lengths([26]).spare() == 0
  expect of_lengths([27]).total == 48
}

test "an empty volume still has its front pages" {
  expect of_lengths([]).total == 16 and of_lengths([]).spare() == 11
}

test "long contents push the stories back" {
  binding = Binding { front_pages: 3, entries_per_contents_page: 2 }
  expect starts(of_lengths([2, 2, 2, 2], binding))[0] == 7
  expect starts(of_lengths([2, 2, 2, 2, 2], binding))[0] == 9
  expect of_lengths([2], Binding { front_pages: 0 }).contents.first == 1
}

test "contents that just fill a page don't take another" {
  expect of_lengths(List.filled(24, plan.Count(1))).contents == PageRange { first: 5, last: 5 }
  expect of_lengths(List.filled(25, plan.Count(1))).contents == PageRange { first: 5, last: 6 }
}

test "a spine is as wide as its leaves and its covers" {
  expect spine_width(320, Binding { leaf_mm: 0.105, covers_mm: 4.5 }) == 21.3
}
