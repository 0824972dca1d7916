import ./plan { Binding }
import ./testing/samples { every_kind_of_cut, three_volumes }

test "every cut is named" {
  expect Layout.of(every_kind_of_cut()).cuts.map(cuts => cuts_in_brief(cuts))
    == ["cut at 1|2, 2|3, head", "cut at head", "", "cut at 1|2, 2|3", "cut at 2|3"]
}

test "each cut area and each title that's too big is counted once" {
  expect problems(Layout.of(three_volumes())).is_empty()

  var plan = every_kind_of_cut()
  expect problems(Layout.of(plan)) == ["4 areas cut"]
  plan.lettering.line_height_mm = 9
  expect problems(Layout.of(plan)) == ["4 areas cut", "2 titles too big"]
}

test "areas that are near a fold are counted after those that are cut, and none is both" {
  var plan = every_kind_of_cut()
  plan.lettering.line_height_mm = 9
  plan.fold_margin_mm = 0.801
  expect problems(Layout.of(plan)) == ["4 areas cut", "1 area near a fold", "2 titles too big"]
  plan.picture.areas[1].top = 2000
  expect problems(Layout.of(plan)) == ["3 areas cut", "2 areas near a fold", "2 titles too big"]
}

test "a title's verdict says how much is missing" {
  expect title_fit(TitleFit { lines: [], spare_width: 0, spare_length: 0 }) == "title fits"
  expect title_fit(TitleFit { lines: [], spare_width: -0.001, spare_length: 9 })
    == "0.001 mm too wide"
  expect title_fit(TitleFit { lines: [], spare_width: each(Mm(9), Mm(-9)), spare_length: -10 })
    == "10 mm too long"
}

test "books outside the limits are counted after the titles, and the limits are inclusive" {
  var plan = every_kind_of_cut()
  plan.binding = Binding { ..plan.binding, fewest_pages: 96, most_pages: 208 }
  expect problems(Layout.of(plan)) == ["4 areas cut"]

  plan.binding = Binding { ..plan.binding, fewest_pages: 97, most_pages: 207 }
  plan.lettering.line_height_mm = 9
  expect problems(Layout.of(plan))
    == ["4 areas cut", "2 titles too big", "2 books too thin", "1 book too thick"]
}

test excess_pages {
  -1   => "1 page too few"
  -128 => "128 pages too few"
  1024 => "1024 pages too many"
}
