// Works out all that follows from a plan. The screen and the saved files both show this.
import ./cuts { Cuts }
import ./folds { NearFold }
import ./pages { Pagination }
import ./plan { Mm, Plan }
import ./shelf { Shelf }
import ./titles { TitleFit }

pub data Book {
  pages: Pagination,
  // The pages that it has above the limits. It's negative if it has too few.
  excess: Int,
  spine: Mm,
  title: TitleFit,
}

// There's a book, and a slice of the shelf, for each of the plan's volumes, and an entry in
// `cuts` and in `near_folds` for each of its areas.
pub data Layout { books: List<Book>, shelf: Shelf, cuts: List<Cuts>, near_folds: List<NearFold?> }

pub fn Layout.of(plan: Plan) -> Layout {
  claim result.books.size == plan.volumes.size
  claim every i, book in result.books {
    pages.is_paginated(book.pages, plan.volumes[i].stories, plan.binding)
      and pages.has_no_overlap(book.pages)
      and book.spine.units * 2
        == book.pages.total * plan.binding.leaf_mm.units + 2 * plan.binding.covers_mm.units
  }

  claim every book in result.books { book.excess == pages.excess(book.pages.total, plan.binding) }

  claim every i, book in result.books {
    book.title.judges(
      plan.volumes[i].title,
      book.spine,
      plan.binding.spine_height_mm,
      plan.lettering,
    )
  }

  claim result.shelf.covers(plan.picture.width) and result.shelf.slices.size == plan.volumes.size
  claim every i, slice in result.shelf.slices { slice.width == result.books[i].spine }
  claim every gap in result.shelf.gaps { gap.width == plan.binding.gap_mm }
  claim result.shelf.is_trimmed_to(plan.binding.spine_height_mm, plan.picture)

  claim result.cuts.size == plan.picture.areas.size
  claim every i, area in plan.picture.areas { result.cuts[i].are_exact(area, result.shelf) }
  claim every i, area in plan.picture.areas {
    result.cuts[i].is_whole() == cuts.is_on_one_spine(area, result.shelf)
  }

  claim result.near_folds.size == plan.picture.areas.size
  claim every i, area in plan.picture.areas {
    (result.near_folds[i] is not none)
      == (cuts.is_on_one_spine(area, result.shelf)
        and not folds.is_clear(area, result.shelf, plan.fold_margin_mm, plan.picture.width))
  }

  claim every i, area in plan.picture.areas {
    if result.near_folds[i] is some(near) { near.is_exact(area, result.shelf, plan.picture.width) }
  }

  claim if plan.fold_margin_mm == 0 {
    every near in result.near_folds { near is none }
  }

  // An area that isn't flagged is safe, and one that's safe isn't flagged.
  claim every i, area in plan.picture.areas {
    result.is_flagged(i)
      != folds.is_clear(area, result.shelf, plan.fold_margin_mm, plan.picture.width)
  }

  books = plan.volumes.map(volume => {
    pagination = pages.paginate(volume.stories, plan.binding)
    spine = pages.spine_width(pagination.total, plan.binding)
    title = TitleFit.of(volume.title, spine, plan.binding.spine_height_mm, plan.lettering)
    Book { pages: pagination, excess: pages.excess(pagination.total, plan.binding), spine, title }
  })

  spines = books.map(book => book.spine)
  shelf = Shelf.of(spines, plan.binding.gap_mm, plan.binding.spine_height_mm, plan.picture)
  area_cuts = plan.picture.areas.map(area => {
    proof cuts.flagged_unless_on_one_spine(area, shelf, plan.picture.width)
    Cuts.through(area, shelf)
  })

  near_folds = plan.picture.areas.map(area => {
    NearFold.of(area, shelf, plan.fold_margin_mm, plan.picture.width)
  })

  Layout { books, shelf, cuts: area_cuts, near_folds }
}

// Whether the area at this position is cut, or near a fold.
pub fn Layout.is_flagged(self, area: Size) -> Bool {
  not @cuts[area].is_whole() or @near_folds[area] is not none
}
