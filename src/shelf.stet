// Lays the picture across the shelf. It's scaled in proportion to span the spines and the gaps
// between them, and it stands on the foot of the spines.
import ./plan { Count, Mm, Picture }

// The part of the shelf that a spine or a gap takes up, and the picture's columns from `from` up to
// but not including `to`, which fall there.
pub data Strip { left: Mm, width: Mm, from: Int, to: Int }

pub data Shelf {
  width: Mm,
  slices: List<Strip>,
  // gaps[i] is between slices[i] and slices[i + 1].
  gaps: List<Strip>,
  // The picture's row at the head of the spines. It's negative if the picture doesn't reach the
  // head.
  top_row: Int,
}

// How many more rows the picture would need, to reach the head of the spines.
pub fn Shelf.missing_rows(self) -> Int { max(-@top_row, 0) }

// Whether this is the nearest edge between pixels to a point on the shelf.
spec fn is_nearest(column: Int, point: Int, shelf_width: Int, picture_width: Int) -> Bool {
  -shelf_width < 2 * (column * shelf_width - point * picture_width) <= shelf_width
}

spec fn is_to_scale(strip: Strip, shelf_width: Int, picture_width: Int) -> Bool {
  strip.from <= strip.to
    and is_nearest(strip.from, strip.left.units, shelf_width, picture_width)
    and is_nearest(strip.to, strip.left.units + strip.width.units, shelf_width, picture_width)
}

spec fn meet(before: Strip, after: Strip) -> Bool {
  before.to == after.from and before.left.units + before.width.units == after.left.units
}

// Whether slices and gaps take turns from one side of the picture to the other, with nothing left
// out and no overlap, each in proportion to its width on the shelf.
pub spec fn Shelf.covers(self, picture_width: Int) -> Bool {
  last = @gaps.size
  @slices.size == last + 1
    and @slices[0].from == 0
    and @slices[0].left.units == 0
    and @slices[last].to == picture_width
    and @slices[last].left.units + @slices[last].width.units == @width.units
    and (every i in 0..last {
      meet(@slices[i], @gaps[i]) and meet(@gaps[i], @slices[i + 1])
    })
    and (every slice in @slices { is_to_scale(slice, @width.units, picture_width) })
    and (every gap in @gaps { is_to_scale(gap, @width.units, picture_width) })
}

// Whether spines of this height hold every row from `top_row` down, and couldn't hold one more.
pub spec fn Shelf.is_trimmed_to(self, height: Mm, picture: Picture) -> Bool {
  rows = picture.height - @top_row
  rows * @width.units <= height.units * picture.width < (rows + 1) * @width.units
}

// Whether spines of this height have room for a whole row more than the picture has.
pub spec fn Shelf.is_bare_at_head(self, height: Mm, picture: Picture) -> Bool {
  (picture.height + 1) * @width.units <= height.units * picture.width
}

pub proof fn bare_if_rows_are_missing(shelf: Shelf, height: Mm, picture: Picture) {
  require shelf.is_trimmed_to(height, picture)
  claim shelf.is_bare_at_head(height, picture) == (shelf.top_row < 0)
}

// Returns the strip that comes next on the shelf. Its right edge is rounded, and not its width, so
// that the errors can't add up.
fn Strip.next(self, width: Mm, shelf_width: Mm, picture_width: Count) -> Strip {
  require @left + @width >= 0 and width >= 0 and shelf_width > 0
  require @left + @width + width <= shelf_width
  claim meet(self, result) and result.width == width
  claim if is_to_scale(self, shelf_width.units, picture_width) {
    is_to_scale(result, shelf_width.units, picture_width)
  }

  claim if result.left + width == shelf_width { result.to == picture_width }

  left = @left + @width
  to = picture_width.mul_div((left + width).units, shelf_width.units, :half_up) else never
  Strip { left, width, from: @to, to }
}

pub fn Shelf.of(spines: [Mm], gap: plan.Length, height: plan.Extent, picture: Picture) -> Shelf {
  require spines.size >= 1 and spines.all(spine => spine > 0)
  claim result.covers(picture.width)
  claim result.slices.size == spines.size
  claim every i, slice in result.slices { slice.width == spines[i] }
  claim every strip in result.gaps { strip.width == gap }
  claim result.slices.sum(s => s.to - s.from) + result.gaps.sum(s => s.to - s.from) == picture.width
  claim result.is_trimmed_to(height, picture)

  width = spines.sum(spine => spine) + Mm(gap) * (spines.size - 1)
  left_edge = Strip { left: 0, width: 0, from: 0, to: 0 }
  var slices: List<Strip> = [left_edge.next(spines[0], width, picture.width)], gaps = List<Strip>()
  for i in 1..spines.size {
    invariant slices[i - 1].left.units + slices[i - 1].width.units
      == spines[..i].sum(spine => spine.units) + gap.units * (i - 1)
    invariant if slices[i - 1].left + slices[i - 1].width == width {
      slices[i - 1].to == picture.width
    }

    invariant slices.sum(s => s.to - s.from) + gaps.sum(s => s.to - s.from) == slices[i - 1].to

    gaps.push(slices[i - 1].next(gap, width, picture.width))
    slices.push(gaps[i - 1].next(spines[i], width, picture.width))
  }

  Shelf {
    width,
    slices,
    gaps,
    top_row: picture.height - height.units * picture.width / width.units,
  }
}
