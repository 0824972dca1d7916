// Finds where a protected area is cut.
import ./plan { Area }
import ./shelf { Shelf, Strip }

pub data Cuts {
  // The positions of the gaps that run through the area, from left to right.
  gaps: List<Size>,
  // The area reaches above the head of the spines.
  is_trimmed: Bool,
}

pub fn Cuts.is_whole(self) -> Bool { @gaps.is_empty() and not @is_trimmed }

pub spec fn holds(slice: Strip, area: Area) -> Bool {
  slice.from <= area.left and area.left + area.width <= slice.to
}

pub spec fn is_on_one_spine(area: Area, shelf: Shelf) -> Bool {
  area.top >= shelf.top_row and any slice in shelf.slices { holds(slice, area) }
}

// A gap with no width still cuts, since the area is then split between two books.
spec fn runs_through(gap: Strip, area: Area) -> Bool {
  gap.from < area.left + area.width and area.left < gap.to
}

// Whether these are all the places where the area is cut and no others, each given once, in order.
pub spec fn Cuts.are_exact(self, area: Area, shelf: Shelf) -> Bool {
  (every i in 0..shelf.gaps.size { @gaps.has(i) == runs_through(shelf.gaps[i], area) })
    and (every i in @gaps { i < shelf.gaps.size })
    and (every i in 1..@gaps.size { @gaps[i - 1] < @gaps[i] })
    and @is_trimmed == (area.top < shelf.top_row)
}

pub fn Cuts.through(area: Area, shelf: Shelf) -> Cuts {
  claim result.are_exact(area, shelf)

  var gaps = List<Size>()
  for i, gap in shelf.gaps {
    if gap.from < area.left + area.width and area.left < gap.to { gaps.push(i) }
  }

  Cuts { gaps, is_trimmed: area.top < shelf.top_row }
}

// No cut is missed, and there are no false alarms.
pub proof fn flagged_unless_on_one_spine(area: Area, shelf: Shelf, picture_width: Int) {
  require shelf.covers(picture_width) and area.left + area.width <= picture_width
  claim Cuts.through(area, shelf).is_whole() == is_on_one_spine(area, shelf)

  spec found = Cuts.through(area, shelf)
  prove if found.gaps.size > 0 { runs_through(shelf.gaps[found.gaps[0]], area) }
  held_or_cut(area, shelf, picture_width, shelf.gaps.size)
  prove every i in 0..shelf.slices.size {
    every j in 0..shelf.gaps.size {
      not (holds(shelf.slices[i], area) and runs_through(shelf.gaps[j], area))
    }
  } by {
    if j < i {
      in_order(shelf, picture_width, j + 1, i)
    } else {
      in_order(shelf, picture_width, i, j)
    }
  }
}

// An area that ends by the right edge of a slice is on one of the slices so far, or a gap cuts it.
proof fn held_or_cut(area: Area, shelf: Shelf, picture_width: Int, last: Int) {
  require shelf.covers(picture_width) and 0 <= last < shelf.slices.size
  require area.left + area.width <= shelf.slices[last].to
  claim (any slice in shelf.slices { holds(slice, area) })
    or (any gap in shelf.gaps { runs_through(gap, area) })

  if not holds(shelf.slices[last], area) and not runs_through(shelf.gaps[last - 1], area) {
    held_or_cut(area, shelf, picture_width, last - 1)
  }
}

pub proof fn in_order(shelf: Shelf, picture_width: Int, i: Int, j: Int) {
  require shelf.covers(picture_width) and 0 <= i <= j < shelf.slices.size
  claim shelf.slices[i].from <= shelf.slices[j].from and shelf.slices[i].to <= shelf.slices[j].to

  if i < j { in_order(shelf, picture_width, i, j - 1) }
}
