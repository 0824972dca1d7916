// A spine 60 mm high has room for ten of these letters, and each line takes 8 mm of its width.
const lettering = Lettering {
  line_height_mm: 8,
  letter_width_mm: 4,
  side_margin_mm: 3,
  end_margin_mm: 10,
}

fn fit(title: Str, spine: Mm) -> TitleFit { TitleFit.of(title, spine, 60, lettering) }

test "a title may touch its margins, but not cross them" {
  expect fit("Sea Change", 14).fits()
  expect fit("Sea Change", 13.999)
    == TitleFit { lines: ["Sea Change"], spare_width: -0.001, spare_length: 0 }
}

test "a long title needs a spine that's wide enough for two lines" {
  expect fit("Sea Changes", 22).lines == ["Sea", "Changes"]
  expect fit("Sea Changes", 22).fits() and not fit("Sea Changes", 21).fits()
}

test "a word is never broken" {
  expect fit("A Metamorphosis", 99).spare_length == -12 and not fit("A Metamorphosis", 99).fits()
}

test "a run of spaces counts as one, and a no-break space holds its words together" {
  expect fit("  Sea    Change ", 14) == fit("Sea Change", 14)
  expect fit("Sea\u{a0}Changes", 99).lines == ["Sea\u{a0}Changes"]
}

test "the longest line counts, wherever it is" {
  expect fit(each("Metamorphosis of a Man", "A Metamorphosis Told"), 99).spare_length == -12
}

test "margins that meet leave room for no title" {
  expect not TitleFit.of("I", 99, each(Mm(19), Mm(20), Mm(23.999)), lettering).fits()
  expect TitleFit.of("I", 99, 24, lettering).fits()
}

test "letters are counted as they're seen" {
  expect fit("E\u{301}te\u{301}", 14).spare_length == 28 and fit("雪国", 14).spare_length == 24
}

type WordSize = Int where 1 <= it <= 10

// Tries every place for the first break.
fn fewest_lines(sizes: [WordSize]) -> Int {
  var best = sizes.size
  for count in 1..=sizes.size {
    if sizes[..count].sum(size => Int(size)) + count - 1 <= 10 {
      best = min(best, 1 + fewest_lines(sizes[count..]))
    }
  }

  best
}

test "every word is kept, in the fewest lines that hold them" (sizes: [WordSize; 7]) {
  title = sizes.map(size => "abcdefghij".first_bytes(size)).join(" ")
  found = fit(title, 99)
  expect found.lines.join(" ") == title and found.fits()
  expect found.lines.size == fewest_lines(sizes)
}
