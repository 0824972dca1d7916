import ./samples { every_kind_of_cut, three_volumes }

test "every cut is named" {
  expect Layout.of(every_kind_of_cut()).cuts.map(cuts => cuts_in_brief(cuts))
    == ["cut at 1|2, 2|3, head", "cut at head", "", "cut at 1|2, 2|3", "cut at 2|3"]
}

test "each cut area and each title that's too big is counted once" {
  expect problems(Layout.of(three_volumes())).is_empty()

  var plan = every_kind_of_cut()
  expect problems(Layout.of(plan)) == ["4 areas cut"]
  plan.lettering.line_height_mm = 9
  expect problems(Layout.of(plan)) == ["4 areas cut", "2 titles too big"]
}

test "a title's verdict says how much is missing" {
  expect title_fit(TitleFit { lines: [], spare_width: 0, spare_length: 0 }) == "title fits"
  expect title_fit(TitleFit { lines: [], spare_width: -0.001, spare_length: 9 })
    == "0.001 mm too wide"
  expect title_fit(TitleFit { lines: [], spare_width: each(Mm(9), Mm(-9)), spare_length: -10 })
    == "10 mm too long"
}
