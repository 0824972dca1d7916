import ./plan { Binding }
import ./testing/samples { Sketch, three_volumes }
import ./shelf
import ./wording

// Whether any area is less than the margin from this strip, on either side of it.
fn is_crowded(strip: shelf.Strip, plan: Plan, layout: Layout) -> Bool {
  plan.picture.areas.any(area => {
    pixels = max(area.left - strip.to, strip.from - area.left - area.width)
    i128(max(pixels, 0)) * layout.shelf.width.units < plan.fold_margin_mm.units * plan.picture.width
  })
}

// Expects the puzzle to find just the problems that the layout has, kind by kind.
fn expect_agreement(plan: Plan) {
  (puzzle, layout) = (Puzzle.of(plan), Layout.of(plan))
  sections = puzzle.bins.map(bin => puzzle.sections(bin.load))
  for index, book in layout.books {
    expect sections[index] * plan.binding.section_pages == book.pages.total
    expect (puzzle.bins[index].sections.distance(sections[index]) == 0)
      == (book.title.fits() and book.excess == 0)
  }

  is_end_crowded = [0, Int(plan.picture.width)].any(side => {
    is_crowded(shelf.Strip { left: 0, width: 0, from: side, to: side }, plan, layout)
  })

  is_head_right = layout.shelf.top_row >= 0 and not layout.cuts.any(cuts => cuts.is_trimmed)
  expect (puzzle.totals.distance(sections.sum()) == 0) == (is_head_right and not is_end_crowded)

  for index, bin in puzzle.bins {
    expect puzzle.reach_on_shelf(index, sections.sum()).distance(sections[index]) == 0
      or bin.sections.distance(sections[index]) > 0
  }

  hazards = puzzle.hazards(sections.sum())
  var has_hazard = is_end_crowded
  for books in 1..sections.size {
    before = sections[..books].sum()
    is_hazard = layout.cuts.any(cuts => cuts.gaps.has(books - 1))
      or is_crowded(layout.shelf.gaps[books - 1], plan, layout)
    for starts in [Span.at(before), Span { low: 0, high: sections.sum() }] {
      expect hazards.safe_starts(books, Spans.of([starts])).meet(Span.at(before)) != is_hazard
    }

    expect (hazards.pages_to_clear(books, before) > 0.0) == is_hazard
    if is_hazard { has_hazard = true }
  }

  // The puzzle doesn't tell an area that's near a fold from one that's cut, but both are problems.
  if is_head_right {
    expect has_hazard == wording.problems(layout).any(problem => problem.contains("area"))
  }
}

test "the puzzle has the layout's problems, in any plan" (plan: Plan) { expect_agreement(plan) }

test "the puzzle has the layout's problems, where areas are often cut" (sketch: Sketch) {
  expect_agreement(sketch.plan())
}

type Tiny = Int where 1 <= it <= 6

// With lengths of a few thousandths, edges often land exactly halfway between pixels.
test "the puzzle rounds as the layout does" (sketch: Sketch, sizes: [Tiny; 8]) {
  var plan = sketch.plan()
  for edit volume in plan.volumes {
    for edit story in volume.stories { story.pages = story.pages % 5 + 1 }
  }

  plan.binding = Binding {
    section_pages: 2 * sizes[0],
    front_pages: sizes[1] - 1,
    entries_per_contents_page: sizes[2],
    leaf_mm: Mm(0.001) * sizes[3],
    covers_mm: Mm(0.001) * (sizes[4] - 1),
    gap_mm: Mm(0.001) * (sizes[5] - 1),
    spine_height_mm: Mm(0.02) * sizes[6],
  }

  plan.fold_margin_mm = Mm(0.001) * (sizes[7] - 1)
  expect_agreement(plan)
}

test "the puzzle agrees at each edge of a gap, of the head and of a title" {
  for offset in -1..=1 {
    var plan = three_volumes()
    match each(0..5) {
      0 => plan.picture.areas[0].left = 1220 + offset
      1 => plan.picture.areas[0].width = 1480 + offset
      2 => plan.picture.height = 10_000 + offset
      3 => plan.picture.height = 11_000 + offset
      else => plan.lettering.line_height_mm = Mm(8) + Mm(0.001) * offset
    }

    expect_agreement(plan)
  }
}

test "the puzzle agrees at the margin from each fold" {
  var plan = three_volumes()
  plan.fold_margin_mm = Mm(2) + Mm(0.001) * each(-1..=1)
  plan.picture.areas[0].width = 100
  plan.picture.areas[0].left = each(200, 700, 1420, 2480, 3200, 3700) + each(-1..=1)
  expect_agreement(plan)
}

test "every sum of some of the numbers is possible" (numbers: List<(u16, Bool)>, copies: Tiny) {
  all = List.filled(copies, numbers).flat_map(some_more => some_more)
  sum = all.sum(((number, is_chosen)) => if is_chosen { Int(number) } else { 0 })
  sums = possible_sums(all.map(((number, _)) => Int(number)).sorted())
  expect sums.meet(Span { low: sum, high: sum })
}
